// The transactions that hold a shared lock on a span. Neighboring spans mostly have the same
// sharers, give or take one, so they're kept in a tree whose copies share all that they have in
// common.
import ./locks { TransactionId }

// It's never empty. The same sharers always make the same tree, so `==` finds spans to join.
pub type Sharers = one(TransactionId) | several(Frozen<Fork>)

// The bound is that of the Map of running transactions, and shows that a list has room for them.
pub type Count = Int where 1 <= it < 1 << 32

// It divides its sharers at the highest bit in which their ids differ, so it's at most 64 deep.
// `size` comes first to make `==` quick.
pub type Fork {
  size: Count,
  oldest: TransactionId,
  youngest: TransactionId,
  older: Sharers,
  younger: Sharers,
}
  claim @size == @older.size() + @younger.size()
  claim @oldest == @older.oldest() and @youngest == @younger.youngest()
  claim @oldest <= @older.youngest() < @younger.oldest() <= @youngest

pub fn Sharers.size(self) -> Count {
  match self {
    :one(_) => 1
    :several(fork) => fork.size
  }
}

pub fn Sharers.oldest(self) -> TransactionId {
  match self {
    :one(id) => id
    :several(fork) => fork.oldest
  }
}

fn Sharers.youngest(self) -> TransactionId {
  match self {
    :one(id) => id
    :several(fork) => fork.youngest
  }
}

pub spec fn Sharers.includes(self, id: TransactionId) -> Bool {
  claim if result { @oldest() <= id <= @youngest() }
  claim if id == @oldest() or id == @youngest() { result }

  match self {
    :one(sharer) => sharer == id
    :several(fork) => fork.older.includes(id) or fork.younger.includes(id)
  }
}

pub fn Sharers.has(self, id: TransactionId) -> Bool {
  claim result == @includes(id)

  match self {
    :one(sharer) => sharer == id
    :several(fork) => if id <= fork.older.youngest() {
      fork.older.has(id)
    } else {
      fork.younger.has(id)
    }
  }
}

pub fn Sharers.is_only(self, id: TransactionId) -> Bool {
  claim result == every other: TransactionId { other == id or not @includes(other) }

  prove @includes(@oldest()) and @includes(@youngest())
  @oldest() == id and @youngest() == id
}

pub fn Sharers.plus(self, id: TransactionId) -> Sharers {
  claim every other: TransactionId { result.includes(other) == (@includes(other) or other == id) }
  claim result.oldest() == min(@oldest(), id) and result.youngest() == max(@youngest(), id)

  width = distance(@oldest(), @youngest())
  if id < @oldest() and (self is :one(_) or distance(id, @oldest()) > width) {
    return joined(:one(id), self)
  }

  if id > @youngest() and (self is :one(_) or distance(id, @youngest()) > width) {
    return joined(self, :one(id))
  }

  :several(fork) = self else return self
  (below, above) = (fork.older.youngest(), fork.younger.oldest())
  if id <= below or (id < above and distance(id, below) < distance(id, above)) {
    joined(fork.older.plus(id), fork.younger)
  } else {
    joined(fork.older, fork.younger.plus(id))
  }
}

// Returns none if nobody is left.
pub fn Sharers.minus(self, id: TransactionId) -> Sharers? {
  claim every other: TransactionId {
    (result is some(rest) and rest.includes(other)) == (@includes(other) and other != id)
  }

  claim if result is some(rest) {
    @oldest() <= rest.oldest() and rest.youngest() <= @youngest() and rest.size() <= @size()
  }

  :several(fork) = self else return if @oldest() == id { none } else { self }
  if id <= fork.older.youngest() {
    joined(fork.older.minus(id) else return fork.younger, fork.younger)
  } else {
    joined(fork.older, fork.younger.minus(id) else return fork.older)
  }
}

// Adds all but one of them to a list, oldest first.
pub fn Sharers.list_others(self, left_out: TransactionId, edit ids: List<TransactionId>) {
  proved require ids.size + @size() < 1 << 32
  claim ids.size <= old ids.size + @size()
  claim every id: TransactionId {
    ids.has(id) == ((old ids).has(id) or (@includes(id) and id != left_out))
  }

  match self {
    :one(id) => if id != left_out { ids.push(id) }
    :several(fork) => {
      fork.older.list_others(left_out, edit ids)
      fork.younger.list_others(left_out, edit ids)
    }
  }
}

fn joined(take older: Sharers, take younger: Sharers) -> Sharers {
  proved require older.youngest() < younger.oldest()

  size = older.size() + younger.size()
  :several(Frozen.of(Fork {
    size,
    oldest: older.oldest(),
    youngest: younger.youngest(),
    older,
    younger,
  }))
}

// Ids that differ in a higher bit are further apart.
fn distance(a: TransactionId, b: TransactionId) -> Int { Int(a) ^ Int(b) }
