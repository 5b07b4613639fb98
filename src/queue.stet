// The requests that are waiting for one key. Joining, leaving and finding who is next take about
// the same time however long the queue is.
import ./locks { Mode, Request, TransactionId, are_compatible }
import ./ordered { OrderedSet }

// The lowest and highest ids, for a search that has no bound on one side.
const oldest_id = TransactionId(Int.min_value())
const youngest_id = TransactionId(Int.max_value())

// Those that want the key shared, and those that want it exclusively, each in order of age.
pub type Queue { readers: OrderedSet<TransactionId>, writers: OrderedSet<TransactionId> }
  claim every id: TransactionId { not (@readers.has(id) and @writers.has(id)) }

pub fn Queue.new() -> Queue {
  claim every request: Request { not result.has(request) }

  Queue { readers: OrderedSet.new(), writers: OrderedSet.new() }
}

pub fn Queue.has(self, request: Request) -> Bool {
  if request.mode is :exclusive { @writers.has(request.owner) } else { @readers.has(request.owner) }
}

pub fn Queue.add(edit self, request: Request) {
  proved require every other: Request {
    if @has(other) { other.owner != request.owner }
  }

  claim every other: Request { @has(other) == ((old self).has(other) or other == request) }

  prove not @has(Request { ..request, mode: :shared })
    and not @has(Request { ..request, mode: :exclusive })
  edit line = if request.mode is :exclusive { @writers } else { @readers }
  line.add(request.owner)
}

pub fn Queue.remove(edit self, owner: TransactionId) {
  claim every other: Request {
    @has(other) == ((old self).has(other) and other.owner != owner)
  }

  @readers.remove(owner)
  @writers.remove(owner)
}

pub fn Queue.oldest(self) -> Request? {
  claim if result is some(first) { @has(first) }
  claim every other: Request {
    if @has(other) {
      result is some(first) and (first == other or first.owner < other.owner)
    }
  }

  if @readers.first() is some(owner) and not @has_writer_before(owner) {
    return Request { owner, mode: :shared }
  }

  @writers.first().map(owner => Request { owner, mode: :exclusive })
}

pub fn Queue.has_writer_before(self, id: TransactionId) -> Bool {
  claim result
    == any owner: TransactionId { owner < id and @has(Request { owner, mode: :exclusive }) }

  @writers.first() is some(owner) and owner < id
}

// They're oldest first.
pub fn Queue.writers_before(self, id: TransactionId) -> List<TransactionId> {
  claim every owner: TransactionId {
    result.has(owner) == (owner < id and @has(Request { owner, mode: :exclusive }))
  }

  @writers.below(id)
}

pub fn Queue.writer_count(self) -> Size { @writers.size() }

// Whether a request waits for a transaction that has the key in this mode, and may be queued too.
pub spec fn Queue.is_held_up(self, request: Request, by: TransactionId, held: Mode) -> Bool {
  @has(request)
    and request.owner != by
    and (not are_compatible(held, request.mode)
      or (request.mode is :shared
        and by < request.owner
        and @has(Request { owner: by, mode: :exclusive })))
}

// Returns the owners of those requests, or none if they may be more than the limit.
pub fn Queue.held_up(self, by: TransactionId, held: Mode, limit: Int) -> List<TransactionId>? {
  claim if result is some(owners) {
    every request: Request {
      if @is_held_up(request, by, held) { owners.has(request.owner) }
    }
  }

  var owners = List<TransactionId>()
  if held is not :unlocked { owners.append(try at_least(@writers, oldest_id, limit)) }
  if held is :exclusive {
    owners.append(try at_least(@readers, oldest_id, limit))
  } else if @writers.has(by) {
    owners.append(try at_least(@readers, by, limit))
  }

  owners.filter(owner => owner != by)
}

// Returns those whose ids are at least this, or none if they may be more than the limit.
fn at_least(
  line: OrderedSet<TransactionId>,
  first: TransactionId,
  limit: Int,
) -> List<TransactionId>? {
  claim if result is some(ids) {
    every id: TransactionId {
      if line.has(id) and id >= first { ids.has(id) }
    }
  }

  if line.first_from(first) is none { return [] }
  if line.size() > limit { return none }
  line.between(first, youngest_id)
}
