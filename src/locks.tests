import random

const key = Key { name: "k" }
const shapes: Shapes = Map.of_pairs([("k", Set.of([1]))])

type Owner = Int where 1 <= it <= 4
type Move = ask(Owner, is_exclusive: Bool) | withdraw(Owner) | weaken(Owner, Mode)

fn LockTable.granted(edit self) -> List<Int> { @grant(key).map(request => Int(request.owner)) }

fn LockTable.ask(edit self, owner: Int, mode: Mode) -> List<Int> {
  @request(key, Request { owner: TransactionId(owner), mode })
  @granted()
}

fn LockTable.lower(edit self, owner: Int, mode: Mode) -> List<Int> {
  @weaken(key, TransactionId(owner), mode)
  @granted()
}

test "readers share, and a writer waits for the last of them" {
  var locks = LockTable.new(shapes)
  expect locks.ask(1, :shared) == [1] and locks.ask(2, :shared) == [2]
  expect locks.ask(3, :exclusive) == []
  expect locks.lower(1, :unlocked) == [] and locks.lower(2, :unlocked) == [3]
  expect locks.lower(3, :unlocked) == []
  expect locks.locks.is_empty() and locks.queues.is_empty()
}

test "the oldest waiter goes first" {
  var locks = LockTable.new(shapes)
  expect locks.ask(4, :exclusive) == [4]
  expect locks.ask(3, :exclusive) == [] and locks.ask(2, :exclusive) == []
  expect locks.lower(4, :unlocked) == [2]
}

test "a reader passes a younger writer, but not an older one" {
  var locks = LockTable.new(shapes)
  expect locks.ask(4, :shared) == [4] and locks.ask(2, :exclusive) == []
  expect locks.ask(1, :shared) == [1] and locks.ask(3, :shared) == []
  locks.withdraw(key, TransactionId(2))
  expect locks.granted() == [3]
}

test "the only reader can upgrade, and its downgrade lets readers in" {
  var locks = LockTable.new(shapes)
  expect locks.ask(3, :shared) == [3] and locks.ask(2, :exclusive) == []
  expect locks.ask(3, :exclusive) == [3] and locks.ask(1, :shared) == []
  expect locks.lower(3, :shared) == [1]
  expect locks.mode(key, TransactionId(3)) == :shared
}

// Goes through the whole queue, oldest first, and returns those that have nothing to wait for.
fn LockTable.due(self, waiting: Map<TransactionId, Mode>) -> List<Request> {
  var held = Map.of([1, 2, 3, 4], id => (TransactionId(id), @mode(key, TransactionId(id))))
  var due = List<Request>(), is_behind_writer = false
  for owner in waiting.keys().sorted() {
    mode = waiting[owner]
    is_free = held.all((other, theirs) => other == owner or are_compatible(theirs, mode))
    if is_free and (mode is :exclusive or not is_behind_writer) {
      held[owner] = mode
      due.push(Request { owner, mode })
    } else if mode is :exclusive {
      is_behind_writer = true
    }
  }

  due
}

test "a writer is alone, the oldest go first, and every waiter waits for somebody" (
  moves: List<Move>,
) {
  var locks = LockTable.new(shapes), waiting = Map<TransactionId, Mode>()
  for move in moves {
    match move {
      :ask(number, is_exclusive) => {
        owner = TransactionId(number)
        mode: Mode = if is_exclusive { :exclusive } else { :shared }
        if waiting.has(owner) or locks.mode(key, owner).strength >= mode.strength { continue }
        (request, due) = (Request { owner, mode }, locks.due(Map.of_pairs([(owner, mode)])))
        is_locked = locks.try_lock(key, request)
        expect is_locked == (waiting.is_empty() and due == [request])
        if not is_locked {
          locks.request(key, request)
          waiting[owner] = mode
        }
      }
      :withdraw(number) => if waiting.swap_remove(TransactionId(number)) is not none {
        locks.withdraw(key, TransactionId(number))
      }
      :weaken(number, mode) => locks.weaken(key, TransactionId(number), mode)
    }

    due = locks.due(waiting)
    expect locks.grant(key) == due
    for request in due {
      expect waiting.swap_remove(request.owner) == locks.mode(key, request.owner)
    }

    modes = [1, 2, 3, 4].map(number => locks.mode(key, TransactionId(number)))
    expect not modes.has(:exclusive) or modes.count(mode => mode is :unlocked) == 3
    for owner, mode in waiting { expect locks.blockers(key, Request { owner, mode }).size > 0 }
  }
}

const row = Span { family: key, first: 0, last: 7 }

// Asks for each key of a span in turn, and returns the index at which that's left waiting.
fn LockTable.read_each(edit self, span: Span, request: Request) -> Int? {
  for index in span.first..=span.last {
    if @mode(span.key(index), request.owner).strength >= request.mode.strength { continue }
    @request(span.key(index), request)
    if @grant(span.key(index)).is_empty() { return index }
  }

  none
}

test "a span locks, waits and lets others in just as a read of each index does" {
  var waits = 0, grants = 0
  for seed in 0..300 {
    var rng = random.new(seed), spanned = LockTable.new(shapes), plain = LockTable.new(Map())
    var waiting = Map<TransactionId, Int>()
    for _ in 0..40 {
      owner = TransactionId(rng.below(4))
      request = Request { owner, mode: if rng.chance(0.3) { :exclusive } else { :shared } }
      first = rng.below(8)
      span = Span { ..row, first, last: first + rng.below(8 - first) }
      var freed = List<Key>()
      if waiting.has(owner) and rng.chance(0.7) { continue }
      if waiting.swap_remove(owner) is some(index) {
        spanned.withdraw(row.key(index), owner)
        plain.withdraw(row.key(index), owner)
        freed.push(row.key(index))
      } else if rng.chance(0.3) {
        mode: Mode = if rng.chance(0.3) { :shared } else { :unlocked }
        var modes = SpanMap.new<Mode>()
        modes.update(span, _ => mode)
        spanned.weaken_spans(owner, modes)
        for index in span.first..=span.last {
          spanned.weaken(row.key(index), owner, mode)
          plain.weaken(row.key(index), owner, mode)
        }

        freed = spanned.awaited_keys(span, :exclusive)
      } else if rng.chance(0.5) {
        single = Span { ..span, last: first }
        stop = spanned.read_each(single, request)
        expect stop == plain.read_each(single, request)
        if stop is some(index) { waiting[owner] = index }
      } else {
        stop = spanned.lock_span(span, request)
        expect stop == plain.read_each(span, request)
        if stop is some(index) {
          spanned.request(row.key(index), request)
          waiting[owner] = index
          waits += Int(index > first)
        }
      }

      for index in row.first..=row.last {
        item = row.key(index)
        granted = plain.grant(item)
        expect spanned.grant(item) == granted and (granted.is_empty() or freed.has(item))
        grants += granted.size
        for id in 0..4 {
          expect spanned.mode(item, TransactionId(id)) == plain.mode(item, TransactionId(id))
        }
      }
    }
  }

  expect waits > 50 and grants > 50
}
