// Finds transactions that wait in a circle, and chooses which of them gives way.
import ./keys { Key }
import ./locks { Mode, TransactionId }
import ./transaction { Transaction }

pub data Wait { waiter: TransactionId, blocker: TransactionId, reason: Reason }

// Only the first of these can make a transaction wait for a younger one. So the youngest of a
// circle always holds a contested lock, and there's always a victim.
pub type Reason =
  | held(Key, wanted: Mode)  // The blocker holds the lock.
  | queued(Key)              // The blocker is ahead in the queue for it.
  | gave_way                 // The waiter was rewound, and resumes when the blocker ends.

// A transaction in a circle. It has no rewind if it holds no lock that the circle waits for.
pub data Member { id: TransactionId, steps: Size, rewind: Rewind? }

pub data Rewind { savepoint: Size, steps_lost: Int }

// Returns a shortest circle through `start`, beginning with the wait of `start` itself.
pub fn find_circle(start: TransactionId, waits_of: fn(TransactionId) -> List<Wait>) -> List<Wait>? {
  // This is a breadth-first search, and the map's order is its queue.
  var reached_by = Map<TransactionId, Wait>(), waiter = start, visited = 0
  loop {
    for wait in waits_of(waiter) {
      if wait.blocker == start { return path_ending_in(wait, reached_by) }
      _ = reached_by.get_or_insert(wait.blocker, wait)
    }

    if visited == reached_by.size { return none }
    waiter = reached_by.key_at(visited)
    visited += 1
  }
}

fn path_ending_in(last: Wait, reached_by: Map<TransactionId, Wait>) -> List<Wait> {
  var path: List<Wait> = [last]
  while reached_by.get(path[path.size - 1].waiter) is some(wait) { path.push(wait) }
  path.reversed()
}

// Works out how far the blocker of this wait would have to rewind. `work` is its transaction.
pub fn assess(wait: Wait, work: Transaction) -> Member {
  var member = Member { id: wait.blocker, steps: work.steps, rewind: none }
  if wait.reason is :held(key, wanted) {
    savepoint = work.latest_savepoint_freeing(key, wanted)
    member.rewind = Rewind { savepoint, steps_lost: work.steps - work.savepoints[savepoint].steps }
  }

  member
}

// Returns the member that loses the fewest steps, and the youngest of those if there's a tie. It's
// never the oldest member.
pub fn choose_victim(members: [Member]) -> Member? {
  oldest = try members.min_by(member => member.id)
  var victim: Member? = none
  for member in members {
    if member.id == oldest.id or member.rewind is none { continue }
    if victim is some(best) and not is_better_victim(member, best) { continue }
    victim = member
  }

  victim
}

fn is_better_victim(a: Member, b: Member) -> Bool {
  (some(first), some(second)) = (a.rewind, b.rewind) else return false
  first.steps_lost < second.steps_lost or (first.steps_lost == second.steps_lost and a.id > b.id)
}
