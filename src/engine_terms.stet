// The terms that the engine's claims use. None of this runs.
part of engine

// The lock that a transaction's own work says that it has. One that isn't running has none.
spec fn own_mode(running: Map<TransactionId, Running>, id: TransactionId, key: Key) -> Mode {
  if running.get(id) is some(current) { hold_in(current.work.holds, key).mode() } else { :unlocked }
}

spec fn is_in_state(running: Map<TransactionId, Running>, id: TransactionId, state: State) -> Bool {
  running.get(id) is some(current) and current.state == state
}

// Whether a transaction has been taken from the queue of those that are ready, for its turn.
spec fn Engine.has_turn(self, id: TransactionId) -> Bool {
  is_in_state(@running, id, :ready) and not @ready.items().has(id)
}

// Whether a transaction is just as it was, unless it has been given the lock that it waited for.
spec fn is_undisturbed(
  before: Map<TransactionId, Running>,
  after: Map<TransactionId, Running>,
  id: TransactionId,
) -> Bool {
  identical(after.get(id), before.get(id))
    or (before.get(id) is some(was)
      and after.get(id) is some(now)
      and was.state is :wants(key, mode)
      and now.state is :ready
      and now.session == was.session
      and transaction.has_only_gained(was.work, now.work, key, mode))
}
