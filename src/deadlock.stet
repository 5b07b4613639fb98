// Finds transactions that wait in a circle, and chooses which of them gives way.
import ./keys { Key }
import ./locks { Mode, TransactionId }
import ./transaction { Transaction }

pub data Wait { waiter: TransactionId, blocker: TransactionId, reason: Reason }

// Only the first of these can make a transaction wait for a younger one. So the youngest of a
// circle always holds a contested lock, and there's always a victim.
pub type Reason =
  | held(Key, wanted: Mode)  // The blocker holds the lock.
  | queued(Key)              // The blocker is ahead in the queue for it.
  | gave_way                 // The waiter was rewound, and resumes when the blocker ends.

// A transaction in a circle. It has no rewind if it holds no lock that the circle waits for.
pub data Member { id: TransactionId, steps: Size, rewind: Rewind? }

pub data Rewind { savepoint: Size, steps_lost: Int }

// The member of a circle that the one at this position waits for.
pub spec fn next_in(circle: [TransactionId], at: Int) -> TransactionId {
  require 0 <= at < circle.size

  circle[if at + 1 == circle.size { 0 } else { at + 1 }]
}

// Returns a shortest circle that begins with `start`. Each waits for the next, and the last for the
// first. The last three closures only save time:
// - `exclusive_key_of` may give a key whose writers all wait for the same holders, but themselves.
//   Those are then listed once, and not for each member of the queue.
// - `count_blockers` says about how long a list of blockers would be.
// - `is_ruled_out` may show that there's no circle, with about as much effort as it's given. It's
//   asked each time that this search's own effort is about to double.
pub fn find_circle(
  start: TransactionId,
  blockers_of: fn(TransactionId) -> List<TransactionId>,
  exclusive_key_of: fn(TransactionId) -> Key?,
  count_blockers: fn(TransactionId) -> Int,
  is_ruled_out: fn(Int) -> Bool,
) -> List<TransactionId>? {
  proved require every a: TransactionId, b: TransactionId {
    if exclusive_key_of(a) is not none and exclusive_key_of(a) == exclusive_key_of(b) {
      every id in blockers_of(b) { id == a or blockers_of(a).has(id) }
    }
  }

  claim if result is some(circle) {
    circle.first() == start
      and every at in 0..circle.size { blockers_of(circle[at]).has(next_in(circle, at)) }
  }

  // If there's any such circle, it finds one, unless it was told that there's none.
  claim every circle: List<TransactionId> {
    if result is none
        and circle.first() == start
        and (every tried: Int { not is_ruled_out(tried) }) {
      any at in 0..circle.size { not blockers_of(circle[at]).has(next_in(circle, at)) }
    }
  }

  // This is a breadth-first search, and the map's order is its queue.
  var reached_from = Map<TransactionId, TransactionId>(), waiter = start, visited = 0
  var listed_keys = Set<Key>(), effort = 0, effort_when_asked = 8
  loop {
    invariant not reached_from.has(start) and 0 <= visited <= reached_from.size
    invariant waiter == if visited == 0 { start } else { reached_from.key_at(visited - 1) }
    invariant every id, from in reached_from {
      blockers_of(from).has(id) and (from == start or reached_from.has(from))
    }

    invariant if visited > 0 {
      every id in blockers_of(start) { reached_from.has(id) }
    }

    invariant every at in 0..visited - 1 {
      every id in blockers_of(reached_from.key_at(at)) { reached_from.has(id) }
    }

    invariant every id: TransactionId {
      if exclusive_key_of(id) is some(key) and listed_keys.has(key) {
        every blocker in blockers_of(id) { reached_from.has(blocker) }
      }
    }

    is_repeat = visited > 0 and exclusive_key_of(waiter) is some(key) and not listed_keys.put(key)
    if not is_repeat {
      effort += count_blockers(waiter)
      if effort > 2 * effort_when_asked {
        if is_ruled_out(effort) { return none }
        effort_when_asked = effort
      }

      blockers = blockers_of(waiter)
      if blockers.has(start) { return path_to(waiter, reached_from) }
      reach(edit reached_from, blockers, waiter)
    }

    if visited == reached_from.size {
      // No chain of waits leads out of the transactions that were reached.
      prove every from, _ in reached_from {
        every id in blockers_of(from) { reached_from.has(id) }
      }

      prove every chain: List<TransactionId> {
        if chain.first() == start {
          any at in 0..chain.size { not blockers_of(chain[at]).has(next_in(chain, at)) }
        }
      } by {
        stays_inside(chain, start, reached_from, chain.size)
      }

      return none
    }

    waiter = reached_from.key_at(visited)
    visited += 1
  }
}

// Adds the blockers that are new to the end of the search's queue.
fn reach(
  edit reached_from: Map<TransactionId, TransactionId>,
  blockers: [TransactionId],
  waiter: TransactionId,
) {
  claim every id: TransactionId {
    reached_from.get(id)
      == if blockers.has(id) and not (old reached_from).has(id) {
        waiter
      } else {
        (old reached_from).get(id)
      }
  }

  claim (old reached_from).entry_list().is_prefix_of(reached_from.entry_list())

  for blocker in blockers { _ = reached_from.get_or_insert(blocker, waiter) }
}

// A chain that begins at the start, and never steps outside what was reached, also ends there.
proof fn stays_inside(
  chain: [TransactionId],
  start: TransactionId,
  reached_from: Map<TransactionId, TransactionId>,
  count: Int,
) {
  require 0 <= count <= chain.size
  claim if count > 0
      and chain[0] == start
      and (every at in 0..chain.size {
        if chain[at] == start or reached_from.has(chain[at]) {
          reached_from.has(next_in(chain, at))
        }
      }) {
    reached_from.has(next_in(chain, count - 1))
  }

  if count > 0 { stays_inside(chain, start, reached_from, count - 1) }
}

fn path_to(
  last: TransactionId,
  reached_from: Map<TransactionId, TransactionId>,
) -> List<TransactionId> {
  claim result.last() == last and not reached_from.has(result[0])
  claim every at in 1..result.size { reached_from.get(result[at]) == result[at - 1] }

  var path: List<TransactionId> = [last]
  while reached_from.get(path[path.size - 1]) is some(earlier) {
    invariant every at in 1..path.size { reached_from.get(path[at - 1]) == path[at] }

    path.push(earlier)
  }

  path.reversed()
}

// Works out how far the blocker of this wait would have to rewind. `work` is its transaction.
pub fn assess(wait: Wait, work: Transaction) -> Member {
  claim result.id == wait.blocker and result.steps == work.steps
  claim (result.rewind is not none) == (wait.reason is :held(_, _))
  claim if wait.reason is :held(key, wanted) {
    result.rewind is some(rewind)
      and rewind.savepoint == work.latest_savepoint_freeing(key, wanted)
      and rewind.steps_lost == work.steps - work.savepoints[rewind.savepoint].steps
  }

  var member = Member { id: wait.blocker, steps: work.steps, rewind: none }
  if wait.reason is :held(key, wanted) {
    savepoint = work.latest_savepoint_freeing(key, wanted)
    member.rewind = Rewind { savepoint, steps_lost: work.steps - work.savepoints[savepoint].steps }
  }

  member
}

// Returns the member that loses the fewest steps, and the youngest of those if there's a tie. It's
// never the oldest member.
pub fn choose_victim(members: [Member]) -> Member? {
  // The victim is a member that can rewind, and some other member is older.
  claim if result is some(victim) {
    members.has(victim)
      and victim.rewind is not none
      and any other in members { other.id < victim.id }
  }

  // If a member could have been the victim, then there is one, and it loses no more than that.
  // If it loses just as much, it's no older.
  claim every member in members {
    if member.rewind is some(rewind) and (any other in members { other.id < member.id }) {
      result is some(victim)
        and victim.rewind is some(chosen)
        and chosen.steps_lost <= rewind.steps_lost
        and (chosen.steps_lost < rewind.steps_lost or victim.id >= member.id)
    }
  }

  oldest = try members.min_by(member => member.id)
  var victim: Member? = none
  for member in members {
    if member.id == oldest.id or member.rewind is none { continue }
    if victim is some(best) and not is_better_victim(member, best) { continue }
    victim = member
  }

  victim
}

fn is_better_victim(a: Member, b: Member) -> Bool {
  (some(first), some(second)) = (a.rewind, b.rewind) else return false
  first.steps_lost < second.steps_lost or (first.steps_lost == second.steps_lost and a.id > b.id)
}
