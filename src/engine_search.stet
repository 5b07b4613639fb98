// Finds the circles that pass through a waiting transaction.
part of engine

// Returns circles through a waiter. Each is a shortest one without the victims of those before it.
fn Engine.circles_through(self, waiter: TransactionId) -> List<List<TransactionId>> {
  // If there's any circle through it, one is found.
  claim every chain: List<TransactionId> {
    if result.is_empty() and chain.first() == waiter { not @is_circle(chain) }
  }

  var circles = List<List<TransactionId>>(), victims = Set<TransactionId>()
  loop {
    invariant if circles.is_empty() { victims.is_empty() }

    found = deadlock.find_circle(
      waiter,
      id => if victims.has(id) { [] } else { @blockers_of(id) },
      id => if victims.has(id) { none } else { @exclusive_key_of(id) },
      id => if @running[id].state is :wants(key, mode) {
        @locks.count_blockers(key, mode)
      } else {
        1
      },
      // Looking backward costs several times as much for each key or transaction.
      effort => @rules_out_circle(waiter, effort / 8),
    )

    circle = found else return circles
    (_, members) = @assess_circle(circle)
    victim = deadlock.choose_victim(members) else panic("the youngest holds a contested lock")
    victims.add(victim.id)
    circles.push(circle)
  }
}

fn Engine.is_circle(self, members: [TransactionId]) -> Bool {
  claim result
    == every at in 0..members.size { @blockers_of(members[at]).has(next_in(members, at)) }

  for at, id in members {
    if not @blockers_of(id).has(members[(at + 1) % members.size]) { return false }
  }

  true
}

fn Engine.blockers_of(self, waiter: TransactionId) -> List<TransactionId> {
  claim every other, _ in @running { result.has(other) == waits_for(@running, waiter, other) }
  claim if @running.get(waiter)?.state is some(:wants(key, :exclusive)) {
    every other: TransactionId {
      result.has(other) == (other != waiter and @locks.held_mode(key, other) is not :unlocked)
    }
  }

  match @running[waiter].state {
    :ready => []
    :gave_way(blocker) => [blocker]
    :wants(key, mode) => {
      request = Request { owner: waiter, mode }
      @locks.conflicting_holders(key, request) + @locks.waiters_ahead(key, request)
    }
  }
}

// The key that a transaction is waiting to have exclusively.
fn Engine.exclusive_key_of(self, id: TransactionId) -> Key? {
  if @running.get(id)?.state is some(:wants(key, :exclusive)) { key } else { none }
}

// Whether it can be shown, by looking at about this many keys and transactions, that no circle
// passes through this one.
fn Engine.rules_out_circle(self, start: TransactionId, effort: Int) -> Bool {
  claim every chain: List<TransactionId> {
    if result and chain.first() == start {
      any at in 0..chain.size { not waits_for(@running, chain[at], next_in(chain, at)) }
    }
  }

  var behind = Set.of([start]), visited = 0, left = effort
  while visited < behind.size {
    invariant 0 <= visited <= behind.size and behind.has(start)
    invariant every at in 0..visited {
      every other: TransactionId {
        if waits_for(@running, other, behind.key_at(at)) { other != start and behind.has(other) }
      }
    }

    waiters = @waiters_for(behind.key_at(visited), edit left) else return false
    if waiters.has(start) { return false }
    behind.extend(waiters)
    visited += 1
  }

  prove every chain: List<TransactionId> {
    if chain.first() == start {
      any at in 0..chain.size { not waits_for(@running, chain[at], next_in(chain, at)) }
    }
  } by {
    stays_behind(@running, chain, behind, 0)
  }

  true
}

// If a set has all who wait for its members, and the start of a circle, it has the whole circle.
proof fn stays_behind(
  running: Transactions,
  chain: [TransactionId],
  behind: Set<TransactionId>,
  from: Int,
) {
  require 0 <= from <= chain.size
  claim if from < chain.size
      and behind.has(chain[0])
      and (every at in 0..chain.size { waits_for(running, chain[at], next_in(chain, at)) })
      and (every id in behind {
        every other: TransactionId {
          if waits_for(running, other, id) { behind.has(other) }
        }
      }) {
    behind.has(next_in(chain, from))
  }

  if from < chain.size { stays_behind(running, chain, behind, from + 1) }
}

// Returns those that wait for a transaction, or none if there isn't enough effort left to find
// them.
fn Engine.waiters_for(self, id: TransactionId, edit effort: Int) -> List<TransactionId>? {
  claim if result is some(waiters) {
    every other: TransactionId {
      if waits_for(@running, other, id) { waiters.has(other) }
    }
  }

  current = @running[id]
  effort -= 1 + current.victims.size
  keys = try @keys_to_check(id, effort)
  effort -= keys.size
  var waiters = current.victims.filter(victim => @running.get(victim)?.state == :gave_way(id))
  for at, key in keys {
    invariant every other: TransactionId {
      if is_in_state(@running, other, :gave_way(id)) { waiters.has(other) }
    }

    invariant every done in keys[..at] {
      every request: Request {
        if @locks.is_queued(done, request) and @locks.holds_up(done, request, id) {
          waiters.has(request.owner)
        }
      }
    }

    queued = try @locks.waiters_for(key, id, effort)
    effort -= queued.size
    waiters.append(queued)
  }

  prove every other, waiter in @running {
    if waiter.state is :wants(key, mode)
        and mode is not :unlocked
        and waits_for(@running, other, id) {
      @locks.is_queued(key, Request { owner: other, mode })
        and @locks.holds_up(key, Request { owner: other, mode }, id)
    }
  }

  waiters
}

// Returns the keys whose queues a transaction could hold up: its own, or else all that have a
// queue, if it has spans or those are fewer. It's none if they're more than the limit.
fn Engine.keys_to_check(self, id: TransactionId, limit: Int) -> List<Key>? {
  claim if result is some(keys) {
    every key: Key, request: Request {
      if @locks.is_queued(key, request) and @locks.holds_up(key, request, id) { keys.has(key) }
    }
  }

  current = @running[id]
  held = current.work.holds
  if not held.spans.is_empty() or held.keys.size >= @locks.queues.size {
    return if @locks.queues.size > limit { none } else { @locks.queues.keys() }
  }

  if held.keys.size > limit { return none }
  var own = held.keys.keys()
  if current.state is :wants(key, _) { own.push(key) }
  own
}
