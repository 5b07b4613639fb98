// The requests that are waiting for one key. Joining, leaving and finding who is next take about
// the same time however long the queue is.
import sorted { SortedMap }
import ./locks { Request, TransactionId }

pub type Queue { readers: Line = Line {}, writers: Line = Line {} }
  claim every id: TransactionId { not (@readers.has(id) and @writers.has(id)) }

pub fn Queue.new() -> Queue {
  claim every request: Request { not result.has(request) }

  Queue {}
}

pub fn Queue.has(self, request: Request) -> Bool {
  if request.mode is :exclusive { @writers.has(request.owner) } else { @readers.has(request.owner) }
}

pub fn Queue.add(edit self, request: Request) {
  proved require every other: Request {
    if @has(other) { other.owner != request.owner }
  }

  claim every other: Request { @has(other) == ((old self).has(other) or other == request) }

  edit line = if request.mode is :exclusive { @writers } else { @readers }
  line.add(request.owner)
}

pub fn Queue.remove(edit self, owner: TransactionId) {
  claim every other: Request {
    @has(other) == ((old self).has(other) and other.owner != owner)
  }

  @readers.remove(owner)
  @writers.remove(owner)
}

pub fn Queue.oldest(self) -> Request? {
  claim if result is some(first) { @has(first) }
  claim every other: Request {
    if @has(other) {
      result is some(first) and (first == other or first.owner < other.owner)
    }
  }

  if @readers.oldest() is some(owner) and not @has_writer_before(owner) {
    return Request { owner, mode: :shared }
  }

  @writers.oldest().map(owner => Request { owner, mode: :exclusive })
}

pub fn Queue.has_writer_before(self, id: TransactionId) -> Bool {
  claim result
    == any owner: TransactionId { owner < id and @has(Request { owner, mode: :exclusive }) }

  @writers.oldest() is some(owner) and owner < id
}

// They're oldest first.
pub fn Queue.writers_before(self, id: TransactionId) -> List<TransactionId> {
  claim every owner: TransactionId {
    result.has(owner) == (owner < id and @has(Request { owner, mode: :exclusive }))
  }

  @writers.ids.iter().less_than(Int(id)).map((owner, _) => TransactionId(owner))
}

// Transactions in order of age.
type Line { ids: SortedMap<Int, ()> = SortedMap.new() }
  claim @ids.is_valid()

fn Line.has(self, id: TransactionId) -> Bool { @ids.has(Int(id)) }

fn Line.add(edit self, id: TransactionId) {
  claim every other: TransactionId { @has(other) == ((old self).has(other) or other == id) }

  _ = @ids.put(Int(id), ())
}

fn Line.remove(edit self, id: TransactionId) {
  claim every other: TransactionId { @has(other) == ((old self).has(other) and other != id) }

  _ = @ids.remove(Int(id))
}

fn Line.oldest(self) -> TransactionId? {
  claim if result is some(first) { @has(first) }
  claim every other: TransactionId {
    if @has(other) { result is some(first) and first <= other }
  }

  TransactionId((try @ids.first()).key)
}
