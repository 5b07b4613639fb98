// The unfinished work of one transaction, and the savepoints that it can be rewound to. Nothing in
// it reaches the store before it commits.
import ./keys { Change, Key, Values }
import ./locks { Mode, are_compatible }

part spacing

// What a transaction has of one key. A write is a kind of exclusive lock, so it can't outlive one.
pub type Hold = locked(Mode) | written(value: Int?)

pub fn Hold.mode(self) -> Mode {
  claim self == :locked(result) or (self is :written(_) and result is :exclusive)

  match self {
    :locked(mode) => mode
    :written(_) => :exclusive
  }
}

pub type Savepoint {
  pub readonly position: Size,
  pub readonly variables: List<Int>,
  pub readonly steps: Size,
  printed_count: Size,
  // What was held here, for each key that changed between this savepoint and the next. Copying
  // every hold would make a long transaction quadratic.
  undo: Map<Key, Hold> = Map(),
  // The whole copies that the undo records and the count stand for. They're only in the proofs.
  pub readonly holds: ProofOnly<Map<Key, Hold>>,
  pub readonly printed: ProofOnly<List<Text>>,
}
  claim @printed_count == @printed.size

pub spec fn hold_in(holds: Map<Key, Hold>, key: Key) -> Hold {
  holds.get(key) else :locked(:unlocked)
}

// Whether a savepoint's undo records lead back to it from these holds.
spec fn undoes(point: Savepoint, later: Map<Key, Hold>) -> Bool {
  every key: Key {
    hold_in(point.holds, key) == (point.undo.get(key) else hold_in(later, key))
  }
}

// Whether the undo records lead back from these holds through each savepoint, to holding nothing.
spec fn leads_back(savepoints: [Savepoint], holds: Map<Key, Hold>) -> Bool {
  savepoints.size >= 1
    and savepoints[0].holds.is_empty()
    and (every i in 1..savepoints.size { undoes(savepoints[i - 1], savepoints[i].holds) })
    and undoes(savepoints[savepoints.size - 1], holds)
}

spec fn are_in_order(savepoints: [Savepoint]) -> Bool {
  every j in 0..savepoints.size {
    every i in 0..j {
      savepoints[i].steps < savepoints[j].steps
        and savepoints[i].printed_count <= savepoints[j].printed_count
    }
  }
}

// Whether a transaction is in just the state that a savepoint recorded.
pub spec fn is_at(work: Transaction, point: Savepoint) -> Bool {
  work.position == point.position
    and work.variables == point.variables
    and work.steps == point.steps
    and work.printed == point.printed
    and every key: Key { hold_in(work.holds, key) == hold_in(point.holds, key) }
}

// Whether two savepoints record the same state, whatever their undo records are.
pub spec fn is_same(a: Savepoint, b: Savepoint) -> Bool {
  a.position == b.position
    and a.variables == b.variables
    and a.steps == b.steps
    and a.printed == b.printed
    and identical(a.holds, b.holds)
}

pub spec fn are_same(a: [Savepoint], b: [Savepoint]) -> Bool {
  a.size == b.size and every i in 0..a.size { is_same(a[i], b[i]) }
}

// Whether a transaction is at the same place in its script, with the same variables and lines.
pub spec fn has_not_moved(before: Transaction, now: Transaction) -> Bool {
  now.position == before.position
    and now.variables == before.variables
    and now.steps == before.steps
    and now.printed == before.printed
    and now.savepoint_limit == before.savepoint_limit
}

// Whether a transaction has gained this lock, and its work is otherwise the same.
pub spec fn has_only_gained(before: Transaction, now: Transaction, key: Key, mode: Mode) -> Bool {
  has_not_moved(before, now)
    and hold_in(before.holds, key).mode().strength < mode.strength
    and every other: Key {
      hold_in(now.holds, other)
        == if other == key { :locked(mode) } else { hold_in(before.holds, other) }
    }
}

// Whether these holds keep another transaction from having a lock.
pub spec fn blocks(holds: Map<Key, Hold>, key: Key, wanted: Mode) -> Bool {
  not are_compatible(hold_in(holds, key).mode(), wanted)
}

// The spec's "latest savepoint that frees the contested lock". The start frees every lock.
pub spec fn latest_freeing(work: Transaction, key: Key, wanted: Mode) -> Int {
  claim 0 <= result < work.savepoints.size
    and not blocks(work.savepoints[result].holds, key, wanted)

  work.savepoints.find_last_where(point => not blocks(point.holds, key, wanted)) else 0
}

pub type Transaction {
  pub position: Size,  // of the next instruction
  pub variables: List<Int>,
  pub readonly steps: Size = 0,
  pub readonly holds: Map<Key, Hold> = Map(),
  pub readonly printed: List<Text> = [],     // These lines are shown when the transaction ends.
  pub readonly savepoints: List<Savepoint>,  // The first is the start, which is always kept.
  pub readonly savepoint_limit: Size,        // not counting the start
  // These two are only in the proofs. The first is the most steps that it has had, before any
  // rewind.
  pub readonly furthest: ProofOnly<Size> = proof_only(0),
  locked_at: ProofOnly<LockSteps> = proof_only(LockSteps()),
}
  claim leads_back(@savepoints, @holds)
  claim are_in_order(@savepoints)
  claim every point in @savepoints {
    point.steps <= @steps and point.printed.is_prefix_of(@printed)
  }
  claim @steps <= @furthest
  // Locks only get stronger, so a savepoint has just those that were taken before it.
  claim every point in @savepoints {
    every key: Key, wanted: Mode {
      blocks(point.holds, key, wanted)
        == (blocks(@holds, key, wanted) and blocking_since(@locked_at, key, wanted) < point.steps)
    }
  }
  claim every key: Key, wanted: Mode {
    if @savepoint_limit > 0 and blocks(@holds, key, wanted) {
      has_savepoint_near(
        @savepoints,
        blocking_since(@locked_at, key, wanted),
        @furthest,
        @savepoint_limit,
      )
    }
  }
  claim every method { @furthest == max(old @furthest, @steps) }
  claim @savepoints.size <= @savepoint_limit + 1
  claim every method { @savepoint_limit == old @savepoint_limit }
  claim every pub method except [acquire, rewind] { are_same(@savepoints, old @savepoints) }

pub fn Transaction.new(position: Size, variables: [Int], savepoint_limit: Size) -> Transaction {
  claim result.savepoints.size == 1 and is_at(result, result.savepoints[0])
  claim result.savepoint_limit == savepoint_limit and result.holds.is_empty()

  start = Savepoint {
    position,
    variables,
    steps: 0,
    printed_count: 0,
    holds: proof_only(Map()),
    printed: proof_only([]),
  }

  Transaction { position, variables, savepoints: [start], savepoint_limit }
}

pub fn Transaction.hold(self, key: Key) -> Hold { @holds.get(key) else :locked(:unlocked) }

pub fn Transaction.has_lock(self, key: Key, mode: Mode) -> Bool {
  @hold(key).mode().strength >= mode.strength
}

// Records a lock that the transaction has been granted. Just before a lock is the latest point that
// frees it, so that's where savepoints are made.
pub fn Transaction.acquire(edit self, key: Key, mode: Mode) {
  require not @has_lock(key, mode)
  claim has_only_gained(old self, self, key, mode)

  // A savepoint is made and kept, unless the limit is 0 or there's already one at this step.
  spec count = old @savepoints.size
  spec is_due = old @savepoint_limit > 0 and (old @savepoints)[count - 1].steps != old @steps
  claim if is_due {
    is_at(old self, @savepoints[@savepoints.size - 1])
  } else {
    are_same(@savepoints, old @savepoints)
  }

  // None is dropped while there's room, and only one when there isn't.
  claim if is_due { @savepoints.size == min(count, @savepoint_limit) + 1 }
  claim if count <= @savepoint_limit { are_same(@savepoints[..count], old @savepoints) }

  // Each savepoint is an earlier one, or records the state just before this lock.
  claim every point in @savepoints {
    is_at(old self, point) or any earlier in old @savepoints { is_same(point, earlier) }
  }

  if @savepoint_limit > 0 and @savepoints[@savepoints.size - 1].steps < @steps { @save() }
  @locked_at = proof_only(with_lock(@locked_at, @holds, key, mode, @steps))
  set_hold(edit @holds, edit @savepoints, key, :locked(mode))
}

// A key that doesn't exist reads as 0.
pub fn Transaction.read_key(self, key: Key, committed: Values) -> Int {
  require @has_lock(key, :shared)

  value = if @hold(key) is :written(own) { own } else { committed.get(key) }
  value else 0
}

// A value of none deletes the key.
pub fn Transaction.write_key(edit self, key: Key, value: Int?) {
  require @has_lock(key, :exclusive)
  claim every other: Key {
    hold_in(@holds, other)
      == if other == key { :written(value) } else { hold_in(old @holds, other) }
  }

  set_hold(edit @holds, edit @savepoints, key, :written(value))
}

pub fn Transaction.print(edit self, take line: Text) { @printed.push(line) }

pub fn Transaction.count_step(edit self) {
  @steps += 1
  @furthest = proof_only(max(@furthest, @steps))
}

pub fn Transaction.changes(self) -> List<Change> {
  // The harm to rule out is a commit that leaves out a write, or saves one that was rewound.
  claim every change: Change {
    result.has(change) == (hold_in(@holds, change.key) == :written(change.value))
  }

  @holds.filter_map((key, hold) => if hold is :written(value) {
    Change { key, value }
  } else {
    none
  })
}

// Returns the index of the latest savepoint at which another transaction could have had this lock.
pub fn Transaction.latest_savepoint_freeing(self, key: Key, wanted: Mode) -> Size {
  claim result < @savepoints.size
  claim result == latest_freeing(self, key, wanted)
  claim are_compatible(hold_in(@savepoints[result].holds, key).mode(), wanted)
  claim every later in result + 1..@savepoints.size {
    not are_compatible(hold_in(@savepoints[later].holds, key).mode(), wanted)
  }

  // With a limit of n, it's before the lock by at most 2/n of the furthest that the transaction
  // got.
  claim if blocks(@holds, key, wanted) {
    is_short(
      blocking_since(@locked_at, key, wanted) - @savepoints[result].steps,
      @furthest,
      @savepoint_limit,
    )
  }

  var hold = @hold(key)
  for index in reverse 1..@savepoints.size {
    invariant hold
      == if index == @savepoints.size { @hold(key) } else { hold_in(@savepoints[index].holds, key) }
    invariant every later in index..@savepoints.size {
      blocks(@savepoints[later].holds, key, wanted)
    }

    hold = @savepoints[index].undo.get(key) else hold
    if are_compatible(hold.mode(), wanted) { return index }
  }

  0
}

// Returns to a savepoint, and keeps it. The result has every key whose lock may now be weaker.
pub fn Transaction.rewind(edit self, index: Size) -> List<Key> {
  require index < @savepoints.size
  claim is_at(self, (old @savepoints)[index])
  claim are_same(@savepoints, (old @savepoints)[..index + 1])
  claim every key: Key {
    result.has(key) or hold_in(@holds, key) == hold_in(old @holds, key)
  }

  claim every key: Key {
    hold_in(@holds, key).mode().strength <= hold_in(old @holds, key).mode().strength
  }

  var changed = List<Key>()
  for later in reverse index..@savepoints.size {
    invariant every key: Key {
      hold_in(@holds, key)
        == if later == @savepoints.size {
          hold_in(old @holds, key)
        } else {
          hold_in(@savepoints[later].holds, key)
        }
    }

    restore(edit @holds, @savepoints[later].undo)
    changed.append(@savepoints[later].undo.keys())
  }

  @savepoints.truncate(index + 1)
  edit target = @savepoints[index]
  target.undo.clear()
  (@position, @variables, @steps) = (target.position, target.variables, target.steps)
  @printed.truncate(target.printed_count)
  changed
}

// The harm to rule out is a victim that loses its work and still blocks the other transaction.
pub proof fn a_rewind_frees_the_lock(work: Transaction, key: Key, wanted: Mode) {
  claim are_compatible(after_giving_up(work, key, wanted).hold(key).mode(), wanted)
}

// This is only for the proof above.
fn after_giving_up(take work: Transaction, key: Key, wanted: Mode) -> Transaction {
  _ = work.rewind(work.latest_savepoint_freeing(key, wanted))
  work
}

fn restore(edit holds: Map<Key, Hold>, undo: Map<Key, Hold>) {
  claim every key: Key {
    hold_in(holds, key) == (undo.get(key) else hold_in(old holds, key))
  }

  for key, hold in undo {
    if hold == :locked(:unlocked) { holds.swap_remove(key) } else { holds[key] = hold }
  }
}

fn set_hold(edit holds: Map<Key, Hold>, edit savepoints: List<Savepoint>, key: Key, hold: Hold) {
  previous = holds.put(key, hold) else :locked(:unlocked)
  _ = savepoints[savepoints.size - 1].undo.get_or_insert(key, previous)
}

fn Transaction.save(edit self) {
  require @savepoint_limit > 0
  proved require @savepoints[@savepoints.size - 1].steps < @steps
  claim has_not_moved(old self, self) and identical(@holds, old @holds)
  claim is_at(old self, @savepoints[@savepoints.size - 1])

  spec count = old @savepoints.size
  claim @savepoints.size == min(count, @savepoint_limit) + 1
  claim if count <= @savepoint_limit { are_same(@savepoints[..count], old @savepoints) }
  claim every i in 0..@savepoints.size - 1 {
    is_same(@savepoints[i], (old @savepoints)[i])
      or (i + 1 < count and is_same(@savepoints[i], (old @savepoints)[i + 1]))
  }

  @savepoints.push(Savepoint {
    position: @position,
    variables: @variables,
    steps: @steps,
    printed_count: @printed.size,
    holds: proof_only(@holds),
    printed: proof_only(@printed),
  })

  if @savepoints.size - 1 > @savepoint_limit { forget(edit @savepoints, most_crowded(@savepoints)) }
}

// Removes a savepoint. The one before it takes over its undo records, and keeps its own, older
// ones.
fn forget(edit savepoints: List<Savepoint>, index: Size) {
  require 1 <= index < savepoints.size
  claim savepoints.size == old savepoints.size - 1
  claim every i in 0..savepoints.size {
    i == index - 1 or identical(savepoints[i], (old savepoints)[if i < index { i } else { i + 1 }])
  }

  claim is_same(savepoints[index - 1], (old savepoints)[index - 1])
  claim every key: Key {
    savepoints[index - 1].undo.get(key)
      == ((old savepoints)[index - 1].undo.get(key) else (old savepoints)[index].undo.get(key))
  }

  dropped = savepoints.remove(index)
  add_missing(edit savepoints[index - 1].undo, dropped.undo)
}

fn add_missing(edit undo: Map<Key, Hold>, later: Map<Key, Hold>) {
  claim every key: Key { undo.get(key) == ((old undo).get(key) else later.get(key)) }

  for key, hold in later { _ = undo.get_or_insert(key, hold) }
}
