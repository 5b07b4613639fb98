// Searches backward from a transaction, through those that wait for it. Few usually do, even when
// there's a crowd ahead of it, and then that crowd needn't be searched for a circle.
part of engine

// Whether it can be shown, by looking at about this many keys and transactions, that no circle
// passes through this one.
fn Engine.rules_out_circle(self, start: TransactionId, effort: Int) -> Bool {
  claim every chain: List<TransactionId> {
    if result and chain.first() == start {
      any at in 0..chain.size { not waits_for(@running, chain[at], next_in(chain, at)) }
    }
  }

  var behind = Set.of([start]), visited = 0, left = effort
  while visited < behind.size {
    invariant 0 <= visited <= behind.size and behind.has(start)
    invariant every at in 0..visited {
      every other: TransactionId {
        if waits_for(@running, other, behind.key_at(at)) { other != start and behind.has(other) }
      }
    }

    waiters = @waiters_for(behind.key_at(visited), edit left) else return false
    if waiters.has(start) { return false }
    behind.extend(waiters)
    visited += 1
  }

  prove every chain: List<TransactionId> {
    if chain.first() == start {
      any at in 0..chain.size { not waits_for(@running, chain[at], next_in(chain, at)) }
    }
  } by {
    stays_behind(@running, chain, behind, 0)
  }

  true
}

// If a set has all who wait for its members, and the start of a circle, it has the whole circle.
proof fn stays_behind(
  running: Transactions,
  chain: [TransactionId],
  behind: Set<TransactionId>,
  from: Int,
) {
  require 0 <= from <= chain.size
  claim if from < chain.size
      and behind.has(chain[0])
      and (every at in 0..chain.size { waits_for(running, chain[at], next_in(chain, at)) })
      and (every id in behind {
        every other: TransactionId {
          if waits_for(running, other, id) { behind.has(other) }
        }
      }) {
    behind.has(next_in(chain, from))
  }

  if from < chain.size { stays_behind(running, chain, behind, from + 1) }
}

// Returns those that wait for a transaction, or none if there isn't enough effort left to find
// them.
fn Engine.waiters_for(self, id: TransactionId, edit effort: Int) -> List<TransactionId>? {
  claim if result is some(waiters) {
    every other: TransactionId {
      if waits_for(@running, other, id) { waiters.has(other) }
    }
  }

  current = @running[id]
  effort -= 1 + current.victims.size
  keys = try @keys_to_check(id, effort)
  effort -= keys.size
  var waiters = current.victims.filter(victim => @running.get(victim)?.state == :gave_way(id))
  for at, key in keys {
    invariant every other: TransactionId {
      if is_in_state(@running, other, :gave_way(id)) { waiters.has(other) }
    }

    invariant every done in keys[..at] {
      every request: Request {
        if @locks.is_queued(done, request) and @locks.holds_up(done, request, id) {
          waiters.has(request.owner)
        }
      }
    }

    queued = try @locks.waiters_for(key, id, effort)
    effort -= queued.size
    waiters.append(queued)
  }

  prove every other, waiter in @running {
    if waiter.state is :wants(key, mode)
        and mode is not :unlocked
        and waits_for(@running, other, id) {
      @locks.is_queued(key, Request { owner: other, mode })
        and @locks.holds_up(key, Request { owner: other, mode }, id)
    }
  }

  waiters
}

// Returns the keys whose queues a transaction could hold up: its own, or else all that have a
// queue, if it has spans or those are fewer. It's none if they're more than the limit.
fn Engine.keys_to_check(self, id: TransactionId, limit: Int) -> List<Key>? {
  claim if result is some(keys) {
    every key: Key, request: Request {
      if @locks.is_queued(key, request) and @locks.holds_up(key, request, id) { keys.has(key) }
    }
  }

  current = @running[id]
  held = current.work.holds
  if not held.spans.is_empty() or held.keys.size >= @locks.queues.size {
    return if @locks.queues.size > limit { none } else { @locks.queues.keys() }
  }

  if held.keys.size > limit { return none }
  var own = held.keys.keys()
  if current.state is :wants(key, _) { own.push(key) }
  own
}
