// The terms that the engine's claims use, and their lemmas. None of this runs.
part of engine

// What a transaction's own work says that it has of a key. One that isn't running has nothing.
spec fn own_hold(running: Transactions, id: TransactionId, key: Key) -> Hold {
  if running.get(id) is some(current) { hold_in(current.work.holds, key) } else { Hold {} }
}

spec fn own_mode(running: Transactions, id: TransactionId, key: Key) -> Mode {
  own_hold(running, id, key).mode()
}

// Whether the lock table gives a transaction just the locks of this hold.
spec fn is_recorded(lock_table: LockTable, key: Key, id: TransactionId, hold: Hold) -> Bool {
  lock_table.key_mode(key, id) == hold.key.mode and lock_table.span_mode(key, id) == hold.span_mode
}

spec fn is_in_state(running: Transactions, id: TransactionId, state: State) -> Bool {
  running.get(id) is some(current) and current.state == state
}

// Whether a transaction has been taken from the queue of those that are ready, for its turn.
spec fn Engine.has_turn(self, id: TransactionId) -> Bool {
  is_in_state(@running, id, :ready) and not @ready.items().has(id)
}

spec fn Engine.has_ended(self, id: TransactionId) -> Bool {
  Int(id) < @transactions_begun and not @running.has(id)
}

spec fn has_same_victims(before: Transactions, after: Transactions) -> Bool {
  every id: TransactionId, elder: TransactionId {
    is_in_state(after, id, :gave_way(elder)) == is_in_state(before, id, :gave_way(elder))
  }
}

// Whether a transaction's work and state are as they were, unless it got the lock that it wanted.
spec fn is_undisturbed(before: Transactions, after: Transactions, id: TransactionId) -> Bool {
  (some(was), some(now)) =
    (before.get(id), after.get(id)) else return before.has(id) == after.has(id)
  now.session == was.session
    and if was.state is :wants(key, mode) and now.state is :ready {
      transaction.has_only_gained(was.work, now.work, key, mode)
    } else {
      identical(now.work, was.work) and now.state == was.state
    }
}

// Whether one transaction has given way to another, wants a lock that it holds, or is a reader
// behind it in a queue.
spec fn waits_for(running: Transactions, waiter: TransactionId, other: TransactionId) -> Bool {
  current = running.get(waiter) else return false
  match current.state {
    :ready => false
    :gave_way(elder) => other == elder
    :wants(key, mode) => {
      (other != waiter and not are_compatible(own_mode(running, other, key), mode))
        or (mode is :shared
          and other < waiter
          and is_in_state(running, other, :wants(key, :exclusive)))
    }
  }
}

// Where the next member of a circle would have to rewind to, for the one at this position to get
// its lock. It's none if the next one doesn't hold that lock.
spec fn rewind_target(running: Transactions, circle: [TransactionId], at: Int) -> Savepoint? {
  require 0 <= at < circle.size

  (some(waiter), some(holder)) =
    (running.get(circle[at]), running.get(next_in(circle, at))) else return none
  :wants(key, wanted) = waiter.state else return none
  if not transaction.blocks(holder.work.holds, key, wanted) { return none }
  holder.work.savepoints[latest_freeing(holder.work, key, wanted)]
}

spec fn steps_of(running: Transactions, id: TransactionId) -> Int {
  if running.get(id) is some(current) { current.work.steps } else { 0 }
}

spec fn steps_lost(before: Transactions, after: Transactions, id: TransactionId) -> Int {
  steps_of(before, id) - steps_of(after, id)
}

// Whether each member that could have been the victim would lose more, or as much and is no
// younger.
spec fn is_cheapest(
  running: Transactions,
  circle: [TransactionId],
  victim: TransactionId,
  loss: Int,
) -> Bool {
  every at in 0..circle.size {
    rival = next_in(circle, at)
    if rewind_target(running, circle, at) is some(point) and (any id in circle { id < rival }) {
      rival_loss = steps_of(running, rival) - point.steps
      loss < rival_loss or (loss == rival_loss and victim >= rival)
    }
  }
}

// Whether a transaction is just as a savepoint recorded it, in its own work and in the lock table.
spec fn Engine.is_back_at(self, id: TransactionId, point: Savepoint) -> Bool {
  @running.get(id) is some(current) and is_at(current.work, point) and every key: Key {
    @locks.held_mode(key, id) == hold_in(point.holds, key).mode()
  }
}

// Whether a member says truly what the next one after this position would lose.
spec fn is_assessed(
  member: Member,
  running: Transactions,
  circle: [TransactionId],
  at: Int,
) -> Bool {
  require 0 <= at < circle.size

  member.id == next_in(circle, at)
    and running.get(member.id) is some(holder)
    and if rewind_target(running, circle, at) is some(point) {
      member.rewind is some(rewind)
        and rewind.savepoint < holder.work.savepoints.size
        and identical(holder.work.savepoints[rewind.savepoint], point)
        and rewind.steps_lost == holder.work.steps - point.steps
    } else {
      member.rewind is none
    }
}

// Whether each member of a chain waits for the next, and the last for the first, and none is left
// out.
spec fn closes(
  running: Transactions,
  chain: [TransactionId],
  left_out: Set<TransactionId>,
) -> Bool {
  every at in 0..chain.size {
    not left_out.has(chain[at]) and waits_for(running, chain[at], next_in(chain, at))
  }
}

// Whether a search has reached every transaction that this one waits for.
spec fn has_reached(
  running: Transactions,
  waiter: TransactionId,
  reached_from: Map<TransactionId, TransactionId>,
) -> Bool {
  every other, _ in running {
    if waits_for(running, waiter, other) { reached_from.has(other) }
  }
}

// A chain that begins at the start, and never steps outside what was reached, also ends there.
proof fn stays_inside(
  chain: [TransactionId],
  start: TransactionId,
  reached_from: Map<TransactionId, TransactionId>,
  count: Int,
) {
  require 0 <= count <= chain.size
  claim if count > 0
      and chain[0] == start
      and (every at in 0..chain.size {
        if chain[at] == start or reached_from.has(chain[at]) {
          reached_from.has(next_in(chain, at))
        }
      }) {
    reached_from.has(next_in(chain, count - 1))
  }

  if count > 0 { stays_inside(chain, start, reached_from, count - 1) }
}

// If a set has all who wait for its members, and the start of a circle, it has the whole circle.
proof fn stays_behind(
  running: Transactions,
  chain: [TransactionId],
  behind: Set<TransactionId>,
  from: Int,
) {
  require 0 <= from <= chain.size
  claim if from < chain.size
      and behind.has(chain[0])
      and (every at in 0..chain.size { waits_for(running, chain[at], next_in(chain, at)) })
      and (every id in behind {
        every other: TransactionId {
          if waits_for(running, other, id) { behind.has(other) }
        }
      }) {
    behind.has(next_in(chain, from))
  }

  if from < chain.size { stays_behind(running, chain, behind, from + 1) }
}
