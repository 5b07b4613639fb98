// Hands out locks and takes them back, and keeps each transaction in step with the lock table.
part of engine

// Locks what's free of a span. If it returns an index, the transaction has to queue for that next.
fn Engine.request_span(edit self, id: TransactionId, span: Span, mode: Mode) -> Int? {
  proved require @has_turn(id)
  claim if result is not none { @has_turn(id) }

  stop = @locks.lock_span(span, Request { owner: id, mode })
  passed = span.below(stop) else return stop
  is_gain = @running[id].work.acquire_span(passed, mode)

  // As with a `read`, locks that it already had don't cost it a turn.
  if stop is none {
    if is_gain { @ready.push_back(id) } else { @ready.push_front(id) }
  }

  stop
}

fn Engine.request_lock(
  edit self,
  id: TransactionId,
  key: Key,
  mode: Mode,
  committed: Values,
) -> List<Event> {
  proved require @has_turn(id)

  edit waiter = @running[id]
  request = Request { owner: id, mode }
  if @locks.try_lock(key, request) {
    // allow(slow-guard): it only looks up one key.
    waiter.work.acquire(key, mode)
    @ready.push_back(id)
    return []
  }

  waiter.state = :wants(key, mode)
  @locks.request(key, request)
  @grant(key)
  if @running[id].state is :ready { [] } else { @break_deadlocks(id, committed) }
}

fn Engine.unlock_all(edit self, ended: TransactionId, held: Holds) {
  proved require @has_ended(ended)
  proved require every key: Key { is_recorded(@locks, key, ended, hold_in(held, key)) }
  claim every key: Key { is_recorded(@locks, key, ended, Hold {}) }
  claim has_same_victims(old @running, @running)

  @locks.release_spans(ended, held.spans)
  awaited = held.spans.entries().flat_map(((span, mode)) => @locks.awaited_keys(span, mode))
  for key in awaited { @unlock(key, ended) }

  for key, _ in held.keys {
    invariant every other: Key { @locks.span_mode(other, ended) is :unlocked }
    invariant every other: Key {
      _rest.has(other) or @locks.key_mode(other, ended) is :unlocked
    }

    @unlock(key, ended)
  }
}

fn Engine.unlock(edit self, key: Key, ended: TransactionId) {
  proved require @has_ended(ended)
  claim @has_ended(ended) and has_same_victims(old @running, @running)
  claim locks.has_same_spans(@locks, old @locks)
  claim every other: Key {
    @locks.key_mode(other, ended)
      == if other == key { :unlocked } else { (old @locks).key_mode(other, ended) }
  }

  @locks.weaken(key, ended, :unlocked)
  @grant(key)
}

fn Engine.grant(edit self, key: Key) {
  claim every id: TransactionId { is_undisturbed(old @running, @running, id) }
  claim every held: Key, id: TransactionId {
    @running.has(id) or @locks.key_mode(held, id) == (old @locks).key_mode(held, id)
  }

  claim locks.has_same_spans(@locks, old @locks)

  granted = @locks.grant(key)
  prove every request in granted {
    is_in_state(@running, request.owner, :wants(key, request.mode))
  }

  for at, request in granted {
    invariant every id: TransactionId {
      @running.get(id)?.victims == (old @running).get(id)?.victims
    }

    invariant every id: TransactionId { is_undisturbed(old @running, @running, id) }
    invariant every i in 0..at { is_in_state(@running, granted[i].owner, :ready) }
    invariant every i in 0..at {
      every held: Key {
        is_recorded(@locks, held, granted[i].owner, own_hold(@running, granted[i].owner, held))
      }
    }

    invariant every id: TransactionId {
      identical(@running.get(id), (old @running).get(id))
        or any i in 0..at { granted[i].owner == id }
    }

    invariant every id: TransactionId {
      @ready.items().count_of(id) <= Int(is_in_state(@running, id, :ready))
    }

    edit waiter = @running[request.owner]

    // allow(slow-guard): it only looks up one key.
    waiter.work.acquire(key, request.mode)
    waiter.state = :ready
    @ready.push_back(request.owner)
  }
}
