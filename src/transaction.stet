// The unfinished work of one transaction. Nothing in it reaches the store before it commits.
import ./keys { Change, Key, Values }
import ./locks { Mode }

// What a transaction has of one key. A write is a kind of exclusive lock, so it can't outlive one.
pub type Hold = locked(Mode) | written(value: Int?)

pub fn Hold.mode(self) -> Mode {
  match self {
    :locked(mode) => mode
    :written(_) => :exclusive
  }
}

pub type Transaction {
  pub position: Size,  // of the next instruction
  pub variables: List<Int>,
  pub readonly steps: Size = 0,
  pub readonly holds: Map<Key, Hold> = Map(),
  pub readonly printed: List<Text> = [],  // These lines are shown when the transaction ends.
}

pub fn Transaction.new(position: Size, take variables: List<Int>) -> Transaction {
  Transaction { position, variables }
}

pub fn Transaction.hold(self, key: Key) -> Hold { @holds.get(key) else :locked(:unlocked) }

pub fn Transaction.has_lock(self, key: Key, mode: Mode) -> Bool {
  @hold(key).mode().strength >= mode.strength
}

// Records a lock that the transaction has been granted.
pub fn Transaction.acquire(edit self, key: Key, mode: Mode) {
  require not @has_lock(key, mode)

  @holds[key] = :locked(mode)
}

// A key that doesn't exist reads as 0.
pub fn Transaction.read_key(self, key: Key, committed: Values) -> Int {
  require @has_lock(key, :shared)

  value = if @hold(key) is :written(own) { own } else { committed.get(key) }
  value else 0
}

// A value of none deletes the key.
pub fn Transaction.write_key(edit self, key: Key, value: Int?) {
  require @has_lock(key, :exclusive)

  @holds[key] = :written(value)
}

pub fn Transaction.print(edit self, take line: Text) { @printed.push(line) }

pub fn Transaction.count_step(edit self) { @steps += 1 }

pub fn Transaction.changes(self) -> List<Change> {
  @holds.filter_map((key, hold) => if hold is :written(value) {
    Change { key, value }
  } else {
    none
  })
}
