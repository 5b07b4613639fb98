// The terms that claims about a transaction use. None of this runs.
part of transaction

// Whether a savepoint's undo record leads back to it from these holds, and only weakens their
// locks.
spec fn undoes(point: Savepoint, later: Holds) -> Bool {
  every key: Key {
    hold_in(point.holds, key) == hold_before(point.undo, key, hold_in(later, key))
      and hold_in(point.holds, key).is_within(hold_in(later, key))
  }
}

spec fn protects_writes(holds: Holds) -> Bool {
  every key: Key { hold_in(holds, key).is_protected() }
}

pub spec fn has_nothing(holds: Holds) -> Bool {
  every key: Key { hold_in(holds, key) == Hold {} }
}

// Whether the undo records lead back from these holds through each savepoint, to holding nothing.
spec fn leads_back(savepoints: [Savepoint], holds: Holds) -> Bool {
  savepoints.size >= 1
    and has_nothing(savepoints[0].holds)
    and (every i in 1..savepoints.size { undoes(savepoints[i - 1], savepoints[i].holds) })
    and undoes(savepoints[savepoints.size - 1], holds)
}

// Whether a savepoint's undo record leads back to its variables from these.
spec fn restores(point: Savepoint, later: [Int]) -> Bool {
  point.variables.size == later.size
    and (every slot: Size {
      if point.undo.variables.values.get(slot) is not none { slot < later.size }
    })
    and every slot in 0..later.size {
      point.variables[slot] == (point.undo.variables.values.get(slot) else later[slot])
    }
}

spec fn restores_each(savepoints: [Savepoint], variables: [Int]) -> Bool {
  savepoints.size >= 1
    and (every i in 1..savepoints.size { restores(savepoints[i - 1], savepoints[i].variables) })
    and restores(savepoints[savepoints.size - 1], variables)
}

spec fn are_in_order(savepoints: [Savepoint]) -> Bool {
  every j in 0..savepoints.size {
    every i in 0..j {
      savepoints[i].steps < savepoints[j].steps
        and savepoints[i].printed_count <= savepoints[j].printed_count
    }
  }
}

// Whether a transaction is in just the state that a savepoint recorded.
pub spec fn is_at(work: Transaction, point: Savepoint) -> Bool {
  work.position == point.position
    and work.variables == point.variables
    and work.steps == point.steps
    and work.printed == point.printed
    and every key: Key { hold_in(work.holds, key) == hold_in(point.holds, key) }
}

// Whether two savepoints record the same state, whatever their undo records are.
pub spec fn is_same(a: Savepoint, b: Savepoint) -> Bool {
  a.position == b.position
    and a.variables == b.variables
    and a.steps == b.steps
    and a.printed == b.printed
    and identical(a.holds, b.holds)
}

pub spec fn are_same(a: [Savepoint], b: [Savepoint]) -> Bool {
  a.size == b.size and every i in 0..a.size { is_same(a[i], b[i]) }
}

// Whether a transaction is at the same place in its script, with the same variables and lines.
pub spec fn has_not_moved(before: Transaction, now: Transaction) -> Bool {
  now.position == before.position
    and now.variables == before.variables
    and now.steps == before.steps
    and now.printed == before.printed
    and now.savepoint_limit == before.savepoint_limit
}

// Whether a transaction has gained this lock, and its work is otherwise the same.
pub spec fn has_only_gained(before: Transaction, now: Transaction, key: Key, mode: Mode) -> Bool {
  has_not_moved(before, now)
    and hold_in(before.holds, key).mode().strength < mode.strength
    and every other: Key {
      had = hold_in(before.holds, other)
      gained = Hold { ..had, key: KeyHold { ..had.key, mode } }
      hold_in(now.holds, other) == if other == key { gained } else { had }
    }
}

// Whether these holds keep another transaction from having a lock.
pub spec fn blocks(holds: Holds, key: Key, wanted: Mode) -> Bool {
  not are_compatible(hold_in(holds, key).mode(), wanted)
}

// The spec's "latest savepoint that frees the contested lock". The start frees every lock.
pub spec fn latest_freeing(work: Transaction, key: Key, wanted: Mode) -> Int {
  claim 0 <= result < work.savepoints.size
    and not blocks(work.savepoints[result].holds, key, wanted)

  work.savepoints.find_last_where(point => not blocks(point.holds, key, wanted)) else 0
}

// Whether the savepoints are as they should be after a new or stronger lock.
pub spec fn has_saved(before: Transaction, savepoints: [Savepoint]) -> Bool {
  (count, limit) = (before.savepoints.size, before.savepoint_limit)

  // A savepoint is made and kept, unless the limit is 0 or there's already one at this step.
  if limit == 0 or before.savepoints[count - 1].steps == before.steps {
    return are_same(savepoints, before.savepoints)
  }

  // None is dropped while there's room, and only one when there isn't. The others are as they were.
  savepoints.size == min(count, limit) + 1
    and is_at(before, savepoints[savepoints.size - 1])
    and (count > limit or are_same(savepoints[..count], before.savepoints))
    and every i in 0..savepoints.size - 1 {
      is_same(savepoints[i], before.savepoints[i])
        or (i + 1 < count and is_same(savepoints[i], before.savepoints[i + 1]))
    }
}
