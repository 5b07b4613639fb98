// The unfinished work of one transaction, and the savepoints that it can be rewound to. Nothing in
// it reaches the store before it commits.
import ./keys { Change, Key, Values }
import ./locks { Mode, are_compatible }

// What a transaction has of one key. A write is a kind of exclusive lock, so it can't outlive one.
pub type Hold = locked(Mode) | written(value: Int?)

pub fn Hold.mode(self) -> Mode {
  match self {
    :locked(mode) => mode
    :written(_) => :exclusive
  }
}

pub type Savepoint {
  pub readonly position: Size,
  pub readonly variables: List<Int>,
  pub readonly steps: Size,
  printed_count: Size,
  // What was held here, for each key that changed between this savepoint and the next. Copying
  // every hold would make a long transaction quadratic.
  undo: Map<Key, Hold> = Map(),
}

pub type Transaction {
  pub position: Size,  // of the next instruction
  pub variables: List<Int>,
  pub readonly steps: Size = 0,
  pub readonly holds: Map<Key, Hold> = Map(),
  pub readonly printed: List<Text> = [],     // These lines are shown when the transaction ends.
  pub readonly savepoints: List<Savepoint>,  // The first is the start, which is always kept.
  savepoint_limit: Size,                     // not counting the start
}

pub fn Transaction.new(position: Size, variables: [Int], savepoint_limit: Size) -> Transaction {
  start = Savepoint { position, variables, steps: 0, printed_count: 0 }
  Transaction { position, variables, savepoints: [start], savepoint_limit }
}

pub fn Transaction.hold(self, key: Key) -> Hold { @holds.get(key) else :locked(:unlocked) }

pub fn Transaction.has_lock(self, key: Key, mode: Mode) -> Bool {
  @hold(key).mode().strength >= mode.strength
}

// Records a lock that the transaction has been granted. Just before a lock is the latest point that
// frees it, so that's where savepoints are made.
pub fn Transaction.acquire(edit self, key: Key, mode: Mode) {
  require not @has_lock(key, mode)

  if @savepoint_limit > 0 and @savepoints[@savepoints.size - 1].steps < @steps { @save() }
  @set_hold(key, :locked(mode))
}

// A key that doesn't exist reads as 0.
pub fn Transaction.read_key(self, key: Key, committed: Values) -> Int {
  require @has_lock(key, :shared)

  value = if @hold(key) is :written(own) { own } else { committed.get(key) }
  value else 0
}

// A value of none deletes the key.
pub fn Transaction.write_key(edit self, key: Key, value: Int?) {
  require @has_lock(key, :exclusive)

  @set_hold(key, :written(value))
}

pub fn Transaction.print(edit self, take line: Text) { @printed.push(line) }

pub fn Transaction.count_step(edit self) { @steps += 1 }

pub fn Transaction.changes(self) -> List<Change> {
  @holds.filter_map((key, hold) => if hold is :written(value) {
    Change { key, value }
  } else {
    none
  })
}

// Returns the index of the latest savepoint at which another transaction could have had this lock.
pub fn Transaction.latest_savepoint_freeing(self, key: Key, wanted: Mode) -> Size {
  var hold = @hold(key)
  for index in reverse 1..@savepoints.size {
    hold = @savepoints[index].undo.get(key) else hold
    if are_compatible(hold.mode(), wanted) { return index }
  }

  0
}

// Returns to a savepoint, and keeps it. The result has every key whose lock may now be weaker.
pub fn Transaction.rewind(edit self, index: Size) -> List<Key> {
  require index < @savepoints.size

  var changed = List<Key>()
  for later in reverse index..@savepoints.size {
    for key, hold in @savepoints[later].undo {
      if hold == :locked(:unlocked) { @holds.swap_remove(key) } else { @holds[key] = hold }
      changed.push(key)
    }
  }

  @savepoints.truncate(index + 1)
  edit target = @savepoints[index]
  target.undo.clear()
  (@position, @variables, @steps) = (target.position, target.variables, target.steps)
  @printed.truncate(target.printed_count)
  changed
}

fn Transaction.set_hold(edit self, key: Key, hold: Hold) {
  previous = @hold(key)
  _ = @savepoints[@savepoints.size - 1].undo.get_or_insert(key, previous)
  @holds[key] = hold
}

fn Transaction.save(edit self) {
  @savepoints.push(Savepoint {
    position: @position,
    variables: @variables,
    steps: @steps,
    printed_count: @printed.size,
  })

  if @savepoints.size - 1 > @savepoint_limit { forget(edit @savepoints, most_crowded(@savepoints)) }
}

// Returns the savepoint whose neighbors are the fewest steps apart, and never the first or the
// last. Dropping it keeps the rest spread over the whole transaction: with a limit of n, no rewind
// overshoots its lock by more than 2/n of the steps taken.
fn most_crowded(savepoints: [Savepoint]) -> Size {
  var best = 1
  for index in 2..savepoints.size - 1 {
    if gap_without(savepoints, index) < gap_without(savepoints, best) { best = index }
  }

  best
}

fn gap_without(savepoints: [Savepoint], index: Size) -> Int {
  savepoints[index + 1].steps - savepoints[index - 1].steps
}

// Removes a savepoint. The one before it takes over its undo records, and keeps its own, older
// ones.
fn forget(edit savepoints: List<Savepoint>, index: Size) {
  dropped = savepoints.remove(index)
  for key, hold in dropped.undo { _ = savepoints[index - 1].undo.get_or_insert(key, hold) }
}
