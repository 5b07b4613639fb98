// The transactions that share a span. Neighboring spans mostly have the same readers, give
// or take one, so they're kept in a tree whose copies share all that they have in common.
import ./locks { TransactionId }

// It's never empty. The same readers always make the same tree, so `==` finds spans to join.
pub type Readers = one(TransactionId) | several(Frozen<Fork>)

// The bound is that of the Map of running transactions, and shows that a list has room for them.
pub type Count = Int where 1 <= it < 1 << 32

// It divides its readers at the highest bit in which their ids differ, so it's at most 64 deep.
// `size` comes first to make `==` quick.
pub type Fork {
  size: Count,
  oldest: TransactionId,
  youngest: TransactionId,
  older: Readers,
  younger: Readers,
}
  claim @size == @older.size() + @younger.size()
  claim @oldest == @older.oldest() and @youngest == @younger.youngest()
  claim @oldest <= @older.youngest() < @younger.oldest() <= @youngest

pub fn Readers.size(self) -> Count {
  match self {
    :one(_) => 1
    :several(fork) => fork.size
  }
}

pub fn Readers.oldest(self) -> TransactionId {
  match self {
    :one(id) => id
    :several(fork) => fork.oldest
  }
}

fn Readers.youngest(self) -> TransactionId {
  match self {
    :one(id) => id
    :several(fork) => fork.youngest
  }
}

pub spec fn Readers.includes(self, id: TransactionId) -> Bool {
  claim if result { @oldest() <= id <= @youngest() }
  claim if id == @oldest() or id == @youngest() { result }

  match self {
    :one(reader) => reader == id
    :several(fork) => fork.older.includes(id) or fork.younger.includes(id)
  }
}

pub fn Readers.has(self, id: TransactionId) -> Bool {
  claim result == @includes(id)

  match self {
    :one(reader) => reader == id
    :several(fork) => if id <= fork.older.youngest() {
      fork.older.has(id)
    } else {
      fork.younger.has(id)
    }
  }
}

pub fn Readers.is_only(self, id: TransactionId) -> Bool {
  claim result == every other: TransactionId { other == id or not @includes(other) }

  prove @includes(@oldest()) and @includes(@youngest())
  @oldest() == id and @youngest() == id
}

pub fn Readers.plus(self, id: TransactionId) -> Readers {
  claim every other: TransactionId { result.includes(other) == (@includes(other) or other == id) }
  claim result.oldest() == min(@oldest(), id) and result.youngest() == max(@youngest(), id)

  width = distance(@oldest(), @youngest())
  if id < @oldest() and (self is :one(_) or distance(id, @oldest()) > width) {
    return joined(:one(id), self)
  }

  if id > @youngest() and (self is :one(_) or distance(id, @youngest()) > width) {
    return joined(self, :one(id))
  }

  :several(fork) = self else return self
  (below, above) = (fork.older.youngest(), fork.younger.oldest())
  if id <= below or (id < above and distance(id, below) < distance(id, above)) {
    joined(fork.older.plus(id), fork.younger)
  } else {
    joined(fork.older, fork.younger.plus(id))
  }
}

// Returns none if nobody is left.
pub fn Readers.minus(self, id: TransactionId) -> Readers? {
  claim every other: TransactionId {
    (result is some(rest) and rest.includes(other)) == (@includes(other) and other != id)
  }

  claim if result is some(rest) {
    @oldest() <= rest.oldest() and rest.youngest() <= @youngest() and rest.size() <= @size()
  }

  :several(fork) = self else return if @oldest() == id { none } else { self }
  if id <= fork.older.youngest() {
    joined(fork.older.minus(id) else return fork.younger, fork.younger)
  } else {
    joined(fork.older, fork.younger.minus(id) else return fork.older)
  }
}

// Adds all but one of them to a list, oldest first.
pub fn Readers.list_others(self, left_out: TransactionId, edit ids: List<TransactionId>) {
  proved require ids.size + @size() < 1 << 32
  claim ids.size <= old ids.size + @size()
  claim every id: TransactionId {
    ids.has(id) == ((old ids).has(id) or (@includes(id) and id != left_out))
  }

  match self {
    :one(id) => if id != left_out { ids.push(id) }
    :several(fork) => {
      fork.older.list_others(left_out, edit ids)
      fork.younger.list_others(left_out, edit ids)
    }
  }
}

fn joined(take older: Readers, take younger: Readers) -> Readers {
  proved require older.youngest() < younger.oldest()

  size = older.size() + younger.size()
  :several(Frozen.of(Fork {
    size,
    oldest: older.oldest(),
    youngest: younger.youngest(),
    older,
    younger,
  }))
}

// Ids that differ in a higher bit are further apart.
fn distance(a: TransactionId, b: TransactionId) -> Int { Int(a) ^ Int(b) }
