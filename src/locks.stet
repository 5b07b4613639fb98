// Locks on keys, and on spans of them. A transaction keeps its locks until it ends or is rewound.
import ./key_index { Shapes }
import ./keys { Key }
import ./keys_in_use { KeysInUse }
import ./queue { Queue }
import ./sharers { Sharers }
import ./spans { Span, SpanMap }

part span_locks

// Transactions are numbered as they begin, so a lower id is an older one. A rewind keeps the id.
pub type TransactionId = distinct Int

// How strongly a key is locked.
pub table Mode | strength: Int {
  unlocked     | 0
  shared       | 1
  exclusive    | 2
}

pub fn stronger(a: Mode, b: Mode) -> Mode {
  if a.strength >= b.strength { a } else { b }
}

pub spec fn weaker(a: Mode, b: Mode) -> Mode {
  if a.strength <= b.strength { a } else { b }
}

// Whether two transactions can have these modes on one key at the same time.
pub table are_compatible(a: Mode, b: Mode) -> Bool {
  :unlocked | _         => true
  _         | :unlocked => true
  :shared   | :shared   => true
  _         | _         => false
}

// Two locks conflict just when both are held and one of them is exclusive.
claim every a: Mode, b: Mode {
  are_compatible(a, b)
    == (a is :unlocked or b is :unlocked or (a is not :exclusive and b is not :exclusive))
}

pub data Request { owner: TransactionId, mode: Mode } where mode is not :unlocked

pub spec fn is_oldest_first(requests: [Request]) -> Bool {
  every j in 0..requests.size {
    every i in 0..j { requests[i].owner < requests[j].owner }
  }
}

// The lock on one key. All of its holders have the same mode.
type Lock { mode: Mode = :shared, holders: Set<TransactionId> = Set() }
  claim @mode is :shared or (@mode is :exclusive and @holders.size <= 1)

// Only `grant` gives a lock to a queued request, so call it after each request, withdrawal or
// weakening. Nobody queues for a span: `lock_span` takes what's free of it, and says where to
// queue.
pub type LockTable {
  locks: Map<Key, Lock> = Map(),
  // Only the keys that somebody is waiting for have a queue.
  pub readonly queues: Map<Key, Queue> = Map(),
  spans: SpanMap<SpanLock> = SpanMap.new(),
  in_use: KeysInUse,  // the keys of `locks`, in order
}
  // No span conflicts with another transaction's lock on one of its keys.
  claim every key: Key, a: TransactionId, b: TransactionId {
    a == b or are_compatible(key_mode_in(@locks, key, a), mode_of(@spans.value_of(key), b))
  }
  claim every key, lock in @locks { @in_use.lists(key, lock.mode) }
  claim every key: Key, request: Request {
    if is_queued_in(@queues, key, request) { @locks.has(key) and @in_use.lists(key, request.mode) }
  }

// Only keys of these shapes can be in a span.
pub fn LockTable.new(shapes: Shapes) -> LockTable {
  claim every key: Key, owner: TransactionId { result.held_mode(key, owner) is :unlocked }
  claim every key: Key, request: Request { not result.is_queued(key, request) }

  LockTable { in_use: KeysInUse.new(shapes) }
}

// A transaction may have locked a key by itself, as part of a span, or both.
pub fn LockTable.mode(self, key: Key, owner: TransactionId) -> Mode {
  claim result == @held_mode(key, owner)

  stronger(key_mode_in(@locks, key, owner), mode_of(@spans.get(key), owner))
}

pub spec fn LockTable.held_mode(self, key: Key, owner: TransactionId) -> Mode {
  stronger(@key_mode(key, owner), @span_mode(key, owner))
}

pub spec fn LockTable.key_mode(self, key: Key, owner: TransactionId) -> Mode {
  key_mode_in(@locks, key, owner)
}

pub spec fn LockTable.span_mode(self, key: Key, owner: TransactionId) -> Mode {
  mode_of(@spans.value_of(key), owner)
}

fn key_mode_in(locks: Map<Key, Lock>, key: Key, owner: TransactionId) -> Mode {
  if locks.get(key) is some(lock) and lock.holders.has(owner) { lock.mode } else { :unlocked }
}

pub spec fn LockTable.is_queued(self, key: Key, request: Request) -> Bool {
  is_queued_in(@queues, key, request)
}

spec fn is_queued_in(queues: Map<Key, Queue>, key: Key, request: Request) -> Bool {
  queues.get(key) is some(waiting) and waiting.has(request)
}

pub spec fn has_same_modes(a: LockTable, b: LockTable) -> Bool {
  has_same_key_modes(a, b) and has_same_spans(a, b)
}

pub spec fn has_same_key_modes(a: LockTable, b: LockTable) -> Bool {
  every key: Key, owner: TransactionId { a.key_mode(key, owner) == b.key_mode(key, owner) }
}

pub spec fn has_same_spans(a: LockTable, b: LockTable) -> Bool { identical(a.spans, b.spans) }

pub spec fn has_same_queues(a: LockTable, b: LockTable) -> Bool {
  every key: Key, request: Request { a.is_queued(key, request) == b.is_queued(key, request) }
}

// While one transaction has a key exclusively, no other has any lock on it.
pub proof fn a_writer_is_alone(
  locks: LockTable,
  key: Key,
  writer: TransactionId,
  other: TransactionId,
) {
  claim if locks.held_mode(key, writer) is :exclusive and other != writer {
    locks.held_mode(key, other) is :unlocked
  }
}

// Gives a request its lock at once, if that's free and has no queue. Most requests then need none.
pub fn LockTable.try_lock(edit self, key: Key, request: Request) -> Bool {
  claim has_same_queues(self, old self) and has_same_spans(self, old self)
  claim every any_key: Key, owner: TransactionId {
    is_locked = result and any_key == key and owner == request.owner
    @key_mode(any_key, owner)
      == if is_locked { request.mode } else { (old self).key_mode(any_key, owner) }
  }

  if @queues.has(key) { return false }
  @in_use.add(key, request.mode)
  @locks.get_or_insert(key, Lock {}).admit(request, @spans.get(key))
}

pub fn LockTable.request(edit self, key: Key, request: Request) {
  proved require every other: Request {
    if @is_queued(key, other) { other.owner != request.owner }
  }

  claim has_same_modes(self, old self)
  claim every any_key: Key, other: Request {
    @is_queued(any_key, other)
      == ((old self).is_queued(any_key, other) or (any_key == key and other == request))
  }

  @in_use.add(key, request.mode)
  _ = @locks.get_or_insert(key, Lock {})
  @queues.get_or_insert(key, Queue.new()).add(request)
}

pub fn LockTable.withdraw(edit self, key: Key, owner: TransactionId) {
  claim has_same_modes(self, old self)
  claim every any_key: Key, request: Request {
    @is_queued(any_key, request)
      == ((old self).is_queued(any_key, request)
        and not (any_key == key and request.owner == owner))
  }

  if edit @queues.get(key) is some(waiting) { waiting.remove(owner) }
}

// Lowers an owner's lock on a single key to this mode, unless it's no stronger than that.
pub fn LockTable.weaken(edit self, key: Key, owner: TransactionId, mode: Mode) {
  claim has_same_queues(self, old self) and has_same_spans(self, old self)
  claim every any_key: Key, holder: TransactionId {
    had = (old self).key_mode(any_key, holder)
    @key_mode(any_key, holder)
      == if any_key == key and holder == owner { weaker(had, mode) } else { had }
  }

  if key_mode_in(@locks, key, owner).strength <= mode.strength { return }
  edit lock = @locks[key]
  if mode is :unlocked { lock.holders.swap_remove(owner) } else { lock.mode = mode }
}

// Grants and returns every request on this key that has nothing left to wait for.
pub fn LockTable.grant(edit self, key: Key) -> List<Request> {
  // Each of those was queued, and now has its lock.
  claim is_oldest_first(result)
  claim every request in result {
    (old self).is_queued(key, request) and @key_mode(key, request.owner) == request.mode
  }

  // No other lock changes, and every other request stays queued.
  claim has_same_spans(self, old self)
  claim every any_key: Key, owner: TransactionId {
    @key_mode(any_key, owner) == (old self).key_mode(any_key, owner)
      or (any_key == key and any request in result { request.owner == owner })
  }

  claim every any_key: Key, request: Request {
    @is_queued(any_key, request)
      == ((old self).is_queued(any_key, request) and not (any_key == key and result.has(request)))
  }

  edit lock = @locks.get(key) else return []
  var granted = List<Request>()
  if edit @queues.get(key) is some(waiting) {
    granted = lock.grant(edit waiting, @spans.get(key))
    if waiting.oldest() is not none { return granted }
    @queues.swap_remove(key)
  }

  if lock.holders.is_empty() {
    @locks.swap_remove(key)
    @in_use.remove(key)
  }

  granted
}

// Whether a request has to wait for another transaction, which either holds a conflicting lock or
// is ahead of it in the queue. A reader stays behind older writers, or else a stream of readers
// could keep a writer out for ever.
pub spec fn LockTable.is_blocked_by(
  self,
  key: Key,
  request: Request,
  other: TransactionId,
) -> Bool {
  (other != request.owner and not are_compatible(@held_mode(key, other), request.mode))
    or (request.mode is :shared
      and other < request.owner
      and @is_queued(key, Request { owner: other, mode: :exclusive }))
}

// Returns those that a queued request is blocked by, with the holders first.
pub fn LockTable.blockers(self, key: Key, request: Request) -> List<TransactionId> {
  claim every other: TransactionId { result.has(other) == @is_blocked_by(key, request, other) }

  holders = @conflicting_holders(key, request)
  if request.mode is :exclusive { return holders }
  holders + @queues[key].writers_before(request.owner)
}

// About how long that list would be, without making it.
pub fn LockTable.count_blockers(self, key: Key, mode: Mode) -> Int {
  if mode is :shared { return 1 + @queues[key].writer_count() }
  @locks[key].holders.size
    + if @spans.get(key) is some(:shared(sharers)) { sharers.size() } else { 1 }
}

fn LockTable.conflicting_holders(self, key: Key, request: Request) -> List<TransactionId> {
  claim every other: TransactionId {
    result.has(other)
      == (other != request.owner and not are_compatible(@held_mode(key, other), request.mode))
  }

  lock = @locks[key]
  span_holders = conflicting_span_holders(@spans.get(key), request)
  if are_compatible(lock.mode, request.mode) { return span_holders }
  lock.holders.filter_map(holder => if holder != request.owner { holder } else { none })
    + span_holders
}

// Returns those in a key's queue that are blocked by this transaction, or none if they may be more
// than the limit.
pub fn LockTable.queued_behind(
  self,
  key: Key,
  blocker: TransactionId,
  limit: Int,
) -> List<TransactionId>? {
  claim if result is some(owners) {
    every request: Request {
      if @is_queued(key, request) and @is_blocked_by(key, request, blocker) {
        owners.has(request.owner)
      }
    }
  }

  waiting = @queues.get(key) else return []
  held = @mode(key, blocker)
  var owners = List<TransactionId>()
  if held is not :unlocked { owners.append(try waiting.owners(:exclusive, limit)) }
  if held is :exclusive {
    owners.append(try waiting.owners(:shared, limit))
  } else if waiting.has(Request { owner: blocker, mode: :exclusive }) {
    owners.append(try waiting.owners(:shared, limit, from: blocker))
  }

  owners.filter(owner => owner != blocker)
}

spec fn Lock.mode_of(self, owner: TransactionId) -> Mode {
  if @holders.has(owner) { @mode } else { :unlocked }
}

// `span_lock` says who has the key as part of a span.
fn Lock.grant(edit self, edit waiting: Queue, span_lock: SpanLock?) -> List<Request> {
  claim is_oldest_first(result)
  claim every request in result {
    (old waiting).has(request)
      and @mode_of(request.owner) == request.mode
      and admits(span_lock, request)
  }

  claim every owner: TransactionId {
    @mode_of(owner) == (old self).mode_of(owner) or any request in result { request.owner == owner }
  }

  claim every request: Request {
    waiting.has(request) == ((old waiting).has(request) and not result.has(request))
  }

  claim if @holders.is_empty() and span_lock is none {
    every request: Request { not waiting.has(request) }
  }

  claim @mode == old @mode or any request in result { request.mode == @mode }

  var granted = List<Request>()
  while waiting.oldest() is some(request) and @admit(request, span_lock) {
    invariant is_oldest_first(granted)
    invariant every done in granted {
      (old waiting).has(done) and @mode_of(done.owner) == done.mode and admits(span_lock, done)
    }

    invariant every done in granted {
      every other: Request {
        if waiting.has(other) { done.owner < other.owner }
      }
    }

    invariant every other: Request {
      waiting.has(other) == ((old waiting).has(other) and not granted.has(other))
    }

    waiting.remove(request.owner)
    granted.push(request)
  }

  // Whatever holds up the oldest holds up the rest, except for a sole holder that wants to upgrade.
  holder = if @holders.is_empty() { any_span_holder(span_lock) } else { @holders.key_at(0) }
  upgrade = Request { owner: holder else return granted, mode: :exclusive }
  if waiting.has(upgrade) and @admit(upgrade, span_lock) {
    waiting.remove(upgrade.owner)
    granted.push(upgrade)
  }

  granted
}

// Gives a request its lock, unless somebody else's is in the way.
fn Lock.admit(edit self, request: Request, span_lock: SpanLock?) -> Bool {
  if not (@has_room_for(request) and admits(span_lock, request)) { return false }
  @holders.add(request.owner)
  @mode = request.mode
  true
}

fn Lock.has_room_for(self, request: Request) -> Bool {
  other_holders = @holders.size - Int(@holders.has(request.owner))
  other_holders == 0 or are_compatible(@mode, request.mode)
}
