// Describes transactions that wait in a circle, and chooses which of them gives way.
import ./keys { Key }
import ./locks { Mode, TransactionId }
import ./transaction { Transaction }

pub data Wait { waiter: TransactionId, blocker: TransactionId, reason: Reason }

// Only the first of these can make a transaction wait for a younger one. So the youngest of a
// circle always holds a contested lock, and there's always a victim.
pub type Reason =
  | held(Key, wanted: Mode)  // The blocker holds the lock.
  | queued(Key)              // The blocker is ahead in the queue for it.
  | gave_way                 // The waiter was rewound, and resumes when the blocker ends.

// A transaction in a circle. It has no rewind if it holds no lock that the circle waits for.
pub data Member { id: TransactionId, steps: Size, rewind: Rewind? }

pub data Rewind { savepoint: Size, steps_lost: Int }

// The member of a circle that the one at this position waits for.
pub spec fn next_in(circle: [TransactionId], at: Int) -> TransactionId {
  require 0 <= at < circle.size

  circle[if at + 1 == circle.size { 0 } else { at + 1 }]
}

// Works out how far the blocker of this wait would have to rewind. `work` is its transaction.
pub fn assess(wait: Wait, work: Transaction) -> Member {
  claim result.id == wait.blocker and result.steps == work.steps
  claim (result.rewind is not none) == (wait.reason is :held(_, _))
  claim if wait.reason is :held(key, wanted) {
    result.rewind is some(rewind)
      and rewind.savepoint == work.latest_savepoint_freeing(key, wanted)
      and rewind.steps_lost == work.steps - work.savepoints[rewind.savepoint].steps
  }

  var member = Member { id: wait.blocker, steps: work.steps, rewind: none }
  if wait.reason is :held(key, wanted) {
    savepoint = work.latest_savepoint_freeing(key, wanted)
    member.rewind = Rewind { savepoint, steps_lost: work.steps - work.savepoints[savepoint].steps }
  }

  member
}

// Returns the member that loses the fewest steps, and the youngest of those if there's a tie. It's
// never the oldest member.
pub fn choose_victim(members: [Member]) -> Member? {
  // The victim is a member that can rewind, and some other member is older.
  claim if result is some(victim) {
    members.has(victim)
      and victim.rewind is not none
      and any other in members { other.id < victim.id }
  }

  // If a member could have been the victim, then there is one, and it loses no more than that.
  // If it loses just as much, it's no older.
  claim every member in members {
    if member.rewind is some(rewind) and (any other in members { other.id < member.id }) {
      result is some(victim)
        and victim.rewind is some(chosen)
        and chosen.steps_lost <= rewind.steps_lost
        and (chosen.steps_lost < rewind.steps_lost or victim.id >= member.id)
    }
  }

  oldest = try members.min_by(member => member.id)
  var victim: Member? = none
  for member in members {
    if member.id == oldest.id or member.rewind is none { continue }
    if victim is some(best) and not is_better_victim(member, best) { continue }
    victim = member
  }

  victim
}

fn is_better_victim(a: Member, b: Member) -> Bool {
  (some(first), some(second)) = (a.rewind, b.rewind) else return false
  first.steps_lost < second.steps_lost or (first.steps_lost == second.steps_lost and a.id > b.id)
}
