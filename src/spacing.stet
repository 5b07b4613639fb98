// Chooses which savepoint to drop, and says how far that can leave a lock from its savepoint.
part of transaction

// Returns the savepoint whose neighbors are the fewest steps apart, and never the first or the
// last. Dropping it keeps the rest spread over the whole transaction.
fn most_crowded(savepoints: [Savepoint]) -> Size {
  require savepoints.size >= 3
  claim 1 <= result < savepoints.size - 1
  claim if are_in_order(savepoints) {
    is_short(
      gap_without(savepoints, result),
      savepoints[savepoints.size - 1].steps,
      savepoints.size - 2,
    )
  }

  var best = 1
  for index in 2..savepoints.size - 1 {
    // The smallest gap so far is no more than their average, and they cover no step more than
    // twice.
    invariant gap_without(savepoints, best) * (index - 1)
      <= savepoints[index].steps + savepoints[index - 1].steps

    if gap_without(savepoints, index) < gap_without(savepoints, best) { best = index }
  }

  best
}

fn gap_without(savepoints: [Savepoint], index: Size) -> Int {
  savepoints[index + 1].steps - savepoints[index - 1].steps
}

// For a key and a mode, the step at which a transaction last began to keep others from that lock.
type LockSteps = SpecMap<(Key, Mode), Size>

spec fn blocking_since(locked_at: LockSteps, key: Key, wanted: Mode) -> Int {
  locked_at.get((key, wanted)) else 0
}

// Notes the step of a new lock, for each mode that it's the first to block.
spec fn with_lock(
  locked_at: LockSteps,
  holds: Map<Key, Hold>,
  key: Key,
  mode: Mode,
  step: Size,
) -> LockSteps {
  var noted = locked_at
  if not blocks(holds, key, :exclusive) { noted = noted.with_entry((key, :exclusive), step) }
  if mode is :exclusive { noted = noted.with_entry((key, :shared), step) }
  noted
}

// Whether a number of steps is at most 2/limit of a transaction's length.
spec fn is_short(steps: Int, length: Int, limit: Int) -> Bool { steps * limit <= 2 * length }

// Whether the latest savepoint at or before this step is a short way back.
spec fn has_savepoint_near(savepoints: [Savepoint], step: Int, length: Int, limit: Int) -> Bool {
  savepoints.size >= 1
    and step <= savepoints[savepoints.size - 1].steps
    and every i in 1..savepoints.size {
      if savepoints[i - 1].steps <= step < savepoints[i].steps {
        is_short(step - savepoints[i - 1].steps, length, limit)
      }
    }
}
