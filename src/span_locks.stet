// The locks that a loop takes on every index that it passes, whether or not a key is there.
part of locks

type SpanLock = shared(sharers: Sharers) | exclusive(writer: TransactionId)

// Whether a `read` of this key would have to wait: it lacks the lock, and somebody else has one
// that conflicts, or it's a reader behind an older writer.
pub spec fn LockTable.would_wait(self, key: Key, request: Request) -> Bool {
  opaque

  claim if result {
    @span_mode(key, request.owner).strength < request.mode.strength
  }

  claim result or admits(@spans.value_of(key), request)

  @key_mode(key, request.owner).strength < request.mode.strength
    and @span_mode(key, request.owner).strength < request.mode.strength
    and any other: TransactionId { @is_blocked_by(key, request, other) }
}

// Locks a span in ascending order. If it reaches an index where a `read` would wait, it returns
// that, and has locked just those below it.
pub fn LockTable.lock_span(edit self, span: Span, request: Request) -> Int? {
  claim (old self).is_first_wait(span, request, result)
  claim has_same_queues(self, old self) and has_same_key_modes(self, old self)
  claim every key: Key, owner: TransactionId {
    had = (old self).span_mode(key, owner)
    is_passed = owner == request.owner and span.has_below(key, result)
    @span_mode(key, owner) == if is_passed { stronger(had, request.mode) } else { had }
  }

  stop = @first_wait(span, request)
  if span.below(stop) is some(passed) { strengthen(edit @spans, passed, request) }
  stop
}

// Lowers an owner's spans to these modes, where they're stronger.
pub fn LockTable.weaken_spans(edit self, owner: TransactionId, modes: SpanMap<Mode>) {
  claim has_same_queues(self, old self) and has_same_key_modes(self, old self)
  claim every key: Key, holder: TransactionId {
    had = (old self).span_mode(key, holder)
    @span_mode(key, holder)
      == if holder == owner and modes.value_of(key) is some(mode) { weaker(had, mode) } else { had }
  }

  @spans.merge(modes, (lock, mode) => weakened(lock, owner, mode))
}

// Takes these spans away from their owner.
pub fn LockTable.release_spans(edit self, owner: TransactionId, held: SpanMap<Mode>) {
  claim has_same_queues(self, old self) and has_same_key_modes(self, old self)
  claim every key: Key, holder: TransactionId {
    is_released = holder == owner and held.value_of(key) is not none
    @span_mode(key, holder)
      == if is_released { :unlocked } else { (old self).span_mode(key, holder) }
  }

  @spans.merge(held, (lock, _) => weakened(lock, owner, :unlocked))
}

// Returns, in ascending order, the keys whose queues a lock on this span may have held up.
pub fn LockTable.awaited_keys(self, span: Span, mode: Mode) -> List<Key> {
  @in_use.rivals_of(mode).keys_in(span).filter(key => @queues.has(key))
}

pub spec fn LockTable.is_first_wait(self, span: Span, request: Request, stop: Int?) -> Bool {
  (every key: Key {
    if span.has_below(key, stop) { not @would_wait(key, request) }
  })
    and if stop is some(index) {
      span.first <= index <= span.last and every key: Key {
        if span.has_at(key, index) { @would_wait(key, request) }
      }
    }
}

fn LockTable.first_wait(self, span: Span, request: Request) -> Int? {
  claim @is_first_wait(span, request, result)

  runs = @spans.runs(span)
  for at, run in runs {
    invariant every key: Key {
      if span.has_before(key, runs, at) { not @would_wait(key, request) }
    }

    // This keeps a transaction from looking at its own locks again each time that it passes them.
    if mode_of(run.value, request.owner).strength >= request.mode.strength { continue }
    if not admits(run.value, request) { return run.first }
    rivals = @in_use.rivals_of(request.mode)
    stop = rivals.find(span.part(run), index => @is_barred(span.key(index), request))
    if stop is not none { return stop }
  }

  none
}

// Whether the lock on this single key, or its queue, would make a request wait.
fn LockTable.is_barred(self, key: Key, request: Request) -> Bool {
  claim if admits(@spans.value_of(key), request)
      and @span_mode(key, request.owner).strength < request.mode.strength {
    result == @would_wait(key, request)
  }

  lock = @locks.get(key) else return false
  prove every holder in lock.holders { @key_mode(key, holder) == lock.mode }

  if lock.holders.has(request.owner) and lock.mode.strength >= request.mode.strength {
    return false
  }

  not lock.has_room_for(request)
    or (request.mode is :shared
      and @queues.get(key) is some(waiting)
      and waiting.has_writer_before(request.owner))
}

fn mode_of(lock: SpanLock?, owner: TransactionId) -> Mode {
  match lock {
    some(:shared(sharers)) if sharers.has(owner) => :shared
    some(:exclusive(writer)) if writer == owner => :exclusive
    else => :unlocked
  }
}

fn admits(lock: SpanLock?, request: Request) -> Bool {
  claim result == every other: TransactionId {
    other == request.owner or are_compatible(mode_of(lock, other), request.mode)
  }

  prove if lock is some(:exclusive(writer)) { mode_of(lock, writer) is :exclusive }

  match lock {
    none => true
    some(:shared(sharers)) => request.mode is :shared or sharers.is_only(request.owner)
    some(:exclusive(writer)) => writer == request.owner
  }
}

fn any_span_holder(lock: SpanLock?) -> TransactionId? {
  match try lock {
    :shared(sharers) => sharers.oldest()
    :exclusive(writer) => writer
  }
}

fn conflicting_span_holders(lock: SpanLock?, request: Request) -> List<TransactionId> {
  claim every other: TransactionId {
    result.has(other)
      == (other != request.owner and not are_compatible(mode_of(lock, other), request.mode))
  }

  match lock {
    some(:shared(sharers)) if request.mode is :exclusive => {
      var others = List<TransactionId>()
      sharers.list_others(request.owner, edit others)
      others
    }
    some(:exclusive(writer)) if writer != request.owner => [writer]
    else => []
  }
}

fn strengthen(edit span_locks: SpanMap<SpanLock>, span: Span, request: Request) {
  proved require every key: Key {
    if span.has(key) { admits(span_locks.value_of(key), request) }
  }

  claim every key: Key, owner: TransactionId {
    had = mode_of((old span_locks).value_of(key), owner)
    is_passed = owner == request.owner and span.has(key)
    mode_of(span_locks.value_of(key), owner)
      == if is_passed { stronger(had, request.mode) } else { had }
  }

  runs = span_locks.runs(span)
  for at, run in runs {
    invariant every key: Key, owner: TransactionId {
      had = mode_of((old span_locks).value_of(key), owner)
      is_done = owner == request.owner and span.has_before(key, runs, at)
      mode_of(span_locks.value_of(key), owner)
        == if is_done { stronger(had, request.mode) } else { had }
    }

    lock = strengthened(run.value, request)
    span_locks.update(span.part(run), _ => lock)
  }
}

fn strengthened(lock: SpanLock?, request: Request) -> SpanLock? {
  claim if admits(lock, request) {
    every owner: TransactionId {
      had = mode_of(lock, owner)
      mode_of(result, owner)
        == if owner == request.owner { stronger(had, request.mode) } else { had }
    }
  }

  if mode_of(lock, request.owner).strength >= request.mode.strength { return lock }
  if request.mode is :exclusive { return :exclusive(request.owner) }
  some(:shared(sharers)) = lock else return :shared(:one(request.owner))
  :shared(sharers.plus(request.owner))
}

fn weakened(lock: SpanLock?, owner: TransactionId, mode: Mode) -> SpanLock? {
  claim every holder: TransactionId {
    had = mode_of(lock, holder)
    mode_of(result, holder) == if holder == owner { weaker(had, mode) } else { had }
  }

  if mode_of(lock, owner).strength <= mode.strength { return lock }
  if mode is :shared { return :shared(:one(owner)) }
  some(:shared(sharers)) = lock else return none
  :shared(try sharers.minus(owner))
}
