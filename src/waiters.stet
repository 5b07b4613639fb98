// Searches backward from a transaction, through those that wait for it. Few usually do, even when
// there's a crowd ahead of it, and then that crowd needn't be searched for a circle.
part of engine

// Whether it can be shown, by looking at about this many keys and transactions, that no circle
// passes through this one.
fn Engine.rules_out_circle(self, start: TransactionId, effort: Int) -> Bool {
  claim every chain: List<TransactionId> {
    if result and chain.first() == start {
      any at in 0..chain.size { not waits_for(@running, chain[at], next_in(chain, at)) }
    }
  }

  var behind = Set.of([start]), visited = 0, left = effort
  while visited < behind.size {
    waiters = @waiters_for(behind.key_at(visited), edit left) else return false
    if waiters.has(start) { return false }
    behind.extend(waiters)
    visited += 1
  }

  true
}

// Returns those that wait for a transaction, or none if there isn't enough effort left to find
// them.
fn Engine.waiters_for(self, id: TransactionId, edit effort: Int) -> List<TransactionId>? {
  claim if result is some(waiters) {
    every other: TransactionId {
      if waits_for(@running, other, id) { waiters.has(other) }
    }
  }

  current = @running[id]
  effort -= 1 + current.victims.size
  keys = try @keys_to_check(current, effort)
  effort -= keys.size
  var waiters = current.victims.filter(victim => @running.get(victim)?.state == :gave_way(id))
  for key in keys {
    queued = try @locks.waiters_for(key, id, effort)
    effort -= queued.size
    waiters.append(queued)
  }

  waiters
}

// Returns the keys whose queues a transaction could hold up: its own, or else all that have a
// queue, whichever are fewer. It's none if those are more than the limit.
fn Engine.keys_to_check(self, current: Running, limit: Int) -> List<Key>? {
  held = current.work.holds
  if not held.spans.is_empty() or held.keys.size >= @locks.queues.size {
    return if @locks.queues.size > limit { none } else { @locks.queues.keys() }
  }

  if held.keys.size > limit { return none }
  var own = held.keys.keys()
  if current.state is :wants(key, _) { own.push(key) }
  own
}
