// Chooses which savepoint to drop, and says how far that can leave a lock from its savepoint.
part of transaction

// Returns the savepoint whose neighbors are the fewest steps apart, and never the first or the
// last. Dropping it keeps the rest spread over the whole transaction.
fn most_crowded(savepoints: [Savepoint]) -> Size {
  require savepoints.size >= 3
  claim 1 <= result < savepoints.size - 1
  claim if are_in_order(savepoints) {
    is_short(
      gap_without(savepoints, result),
      savepoints[savepoints.size - 1].steps,
      savepoints.size - 2,
    )
  }

  var best = 1
  for index in 2..savepoints.size - 1 {
    // The smallest gap so far is no more than their average, and they cover no step more than
    // twice.
    invariant gap_without(savepoints, best) * (index - 1)
      <= savepoints[index].steps + savepoints[index - 1].steps

    if gap_without(savepoints, index) < gap_without(savepoints, best) { best = index }
  }

  best
}

fn gap_without(savepoints: [Savepoint], index: Size) -> Int {
  savepoints[index + 1].steps - savepoints[index - 1].steps
}

// The step of each lock that a transaction has taken, and what it held just before.
spec data LockStep { before: Holds, step: Size }

type LockSteps = List<LockStep>

// For a key and a mode, the step at which a transaction last began to keep others from that lock.
spec fn blocking_since(locked_at: [LockStep], key: Key, wanted: Mode) -> Size {
  opaque

  last = locked_at.last() else return 0
  if not blocks(last.before, key, wanted) { return last.step }
  blocking_since(locked_at[..locked_at.size - 1], key, wanted)
}

spec fn with_lock(locked_at: LockSteps, before: Holds, step: Size) -> LockSteps {
  opaque

  claim every key: Key, wanted: Mode {
    blocking_since(result, key, wanted)
      == if blocks(before, key, wanted) { blocking_since(locked_at, key, wanted) } else { step }
  }

  locked_at + [LockStep { before, step }]
}

// Whether a number of steps is at most 2/limit of a transaction's length.
spec fn is_short(steps: Int, length: Int, limit: Int) -> Bool { steps * limit <= 2 * length }

// Whether the latest savepoint at or before this step is a short way back.
spec fn has_savepoint_near(savepoints: [Savepoint], step: Int, length: Int, limit: Int) -> Bool {
  savepoints.size >= 1
    and step <= savepoints[savepoints.size - 1].steps
    and every i in 1..savepoints.size {
      if savepoints[i - 1].steps <= step < savepoints[i].steps {
        is_short(step - savepoints[i - 1].steps, length, limit)
      }
    }
}

proof fn dropping_keeps_locks_near(
  before: [Savepoint],
  after: [Savepoint],
  dropped: Int,
  length: Int,
  limit: Int,
) {
  require 1 <= dropped < before.size - 1 and after.size == before.size - 1 and limit > 0
  require every i in 0..after.size {
    after[i].steps == before[if i < dropped { i } else { i + 1 }].steps
  }

  require is_short(before[dropped + 1].steps - before[dropped - 1].steps, length, limit)
  claim every step: Int {
    if has_savepoint_near(before, step, length, limit) {
      has_savepoint_near(after, step, length, limit)
    }
  }
}
