// The requests that are waiting for one key. Joining, leaving and finding who is next take about
// the same time however long the queue is.
import ./locks { Mode, Request, TransactionId }
import ./ordered { OrderedSet }

// The lowest and highest ids, for a search that has no bound on one side.
const oldest_id = TransactionId(Int.min_value())
const youngest_id = TransactionId(Int.max_value())

// Those that want the key shared, and those that want it exclusively, each in order of age.
pub type Queue { readers: OrderedSet<TransactionId>, writers: OrderedSet<TransactionId> }
  claim every id: TransactionId { not (@readers.has(id) and @writers.has(id)) }

pub fn Queue.new() -> Queue {
  claim every request: Request { not result.has(request) }

  Queue { readers: OrderedSet.new(), writers: OrderedSet.new() }
}

pub fn Queue.has(self, request: Request) -> Bool {
  if request.mode is :exclusive { @writers.has(request.owner) } else { @readers.has(request.owner) }
}

pub fn Queue.add(edit self, request: Request) {
  proved require every other: Request {
    if @has(other) { other.owner != request.owner }
  }

  claim every other: Request { @has(other) == ((old self).has(other) or other == request) }

  prove not @has(Request { ..request, mode: :shared })
    and not @has(Request { ..request, mode: :exclusive })
  edit line = if request.mode is :exclusive { @writers } else { @readers }
  line.add(request.owner)
}

pub fn Queue.remove(edit self, owner: TransactionId) {
  claim every other: Request {
    @has(other) == ((old self).has(other) and other.owner != owner)
  }

  @readers.remove(owner)
  @writers.remove(owner)
}

pub fn Queue.oldest(self) -> Request? {
  claim if result is some(first) { @has(first) }
  claim every other: Request {
    if @has(other) {
      result is some(first) and (first == other or first.owner < other.owner)
    }
  }

  if @readers.first() is some(owner) and not @has_writer_before(owner) {
    return Request { owner, mode: :shared }
  }

  @writers.first().map(owner => Request { owner, mode: :exclusive })
}

pub fn Queue.has_writer_before(self, id: TransactionId) -> Bool {
  claim result
    == any owner: TransactionId { owner < id and @has(Request { owner, mode: :exclusive }) }

  @writers.first() is some(owner) and owner < id
}

// They're oldest first.
pub fn Queue.writers_before(self, id: TransactionId) -> List<TransactionId> {
  claim every owner: TransactionId {
    result.has(owner) == (owner < id and @has(Request { owner, mode: :exclusive }))
  }

  @writers.below(id)
}

pub fn Queue.writer_count(self) -> Size { @writers.size() }

// Returns those that want this mode and are no older than `from`, or none if they may be more than
// the limit.
pub fn Queue.owners(
  self,
  mode: Mode,
  limit: Int,
  from: TransactionId = oldest_id,
) -> List<TransactionId>? {
  claim if result is some(owners) {
    every request: Request {
      if @has(request) and request.mode == mode and request.owner >= from {
        owners.has(request.owner)
      }
    }
  }

  line = if mode is :exclusive { @writers } else { @readers }
  if line.first_from(from) is none { return [] }
  if line.size() > limit { return none }
  line.between(from, youngest_id)
}
