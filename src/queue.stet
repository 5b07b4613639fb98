// The requests that are waiting for one key. Joining, leaving and finding who is next take about
// the same time however long the queue is.
import sorted { SortedMap }
import ./locks { Mode, Request, TransactionId, are_compatible }
import ./spans

pub type Queue { readers: Line = Line {}, writers: Line = Line {} }
  claim every id: TransactionId { not (@readers.has(id) and @writers.has(id)) }

pub fn Queue.new() -> Queue {
  claim every request: Request { not result.has(request) }

  Queue {}
}

pub fn Queue.has(self, request: Request) -> Bool {
  if request.mode is :exclusive { @writers.has(request.owner) } else { @readers.has(request.owner) }
}

pub fn Queue.add(edit self, request: Request) {
  proved require every other: Request {
    if @has(other) { other.owner != request.owner }
  }

  claim every other: Request { @has(other) == ((old self).has(other) or other == request) }

  prove not @has(Request { ..request, mode: :shared })
    and not @has(Request { ..request, mode: :exclusive })
  edit line = if request.mode is :exclusive { @writers } else { @readers }
  line.add(request.owner)
}

pub fn Queue.remove(edit self, owner: TransactionId) {
  claim every other: Request {
    @has(other) == ((old self).has(other) and other.owner != owner)
  }

  @readers.remove(owner)
  @writers.remove(owner)
}

pub fn Queue.oldest(self) -> Request? {
  claim if result is some(first) { @has(first) }
  claim every other: Request {
    if @has(other) {
      result is some(first) and (first == other or first.owner < other.owner)
    }
  }

  if @readers.oldest() is some(owner) and not @has_writer_before(owner) {
    return Request { owner, mode: :shared }
  }

  @writers.oldest().map(owner => Request { owner, mode: :exclusive })
}

pub fn Queue.has_writer_before(self, id: TransactionId) -> Bool {
  claim result
    == any owner: TransactionId { owner < id and @has(Request { owner, mode: :exclusive }) }

  @writers.oldest() is some(owner) and owner < id
}

// They're oldest first.
pub fn Queue.writers_before(self, id: TransactionId) -> List<TransactionId> {
  claim every owner: TransactionId {
    result.has(owner) == (owner < id and @has(Request { owner, mode: :exclusive }))
  }

  @writers.ids.iter().less_than(Int(id)).map((owner, _) => TransactionId(owner))
}

pub fn Queue.writer_count(self) -> Size { @writers.ids.size }

// Whether a request waits for a transaction that has the key in this mode, and may be queued too.
pub spec fn Queue.is_held_up(self, request: Request, by: TransactionId, held: Mode) -> Bool {
  @has(request)
    and request.owner != by
    and (not are_compatible(held, request.mode)
      or (request.mode is :shared
        and by < request.owner
        and @has(Request { owner: by, mode: :exclusive })))
}

// Returns the owners of those requests, or none if they may be more than the limit.
pub fn Queue.held_up(self, by: TransactionId, held: Mode, limit: Int) -> List<TransactionId>? {
  claim if result is some(owners) {
    every request: Request {
      if @is_held_up(request, by, held) { owners.has(request.owner) }
    }
  }

  var owners = List<TransactionId>()
  if held is not :unlocked { owners.append(try @writers.at_least(Int.min_value(), limit)) }
  if held is :exclusive {
    owners.append(try @readers.at_least(Int.min_value(), limit))
  } else if @writers.has(by) {
    owners.append(try @readers.at_least(Int(by), limit))
  }

  owners.filter(owner => owner != by)
}

// Transactions in order of age.
type Line { ids: SortedMap<Int, ()> = SortedMap.new() }
  claim @ids.is_valid()

fn Line.has(self, id: TransactionId) -> Bool { @ids.has(Int(id)) }

fn Line.add(edit self, id: TransactionId) {
  claim every other: TransactionId { @has(other) == ((old self).has(other) or other == id) }

  _ = @ids.put(Int(id), ())
}

fn Line.remove(edit self, id: TransactionId) {
  claim every other: TransactionId { @has(other) == ((old self).has(other) and other != id) }

  _ = @ids.remove(Int(id))
}

// Returns those whose ids are at least this, or none if they may be more than the limit.
fn Line.at_least(self, first: Int, limit: Int) -> List<TransactionId>? {
  claim if result is some(ids) {
    every id: TransactionId {
      if @has(id) and Int(id) >= first { ids.has(id) }
    }
  }

  if spans.ceiling(@ids, first) is none { return [] }
  if @ids.size > limit { return none }
  @ids.iter().at_least(first).map((id, _) => TransactionId(id))
}

fn Line.oldest(self) -> TransactionId? {
  claim if result is some(first) { @has(first) }
  claim every other: TransactionId {
    if @has(other) { result is some(first) and first <= other }
  }

  TransactionId((try @ids.first()).key)
}
