// The unfinished work of one transaction, and the savepoints that it can be rewound to. Nothing in
// it reaches the store before it commits.
import ./holds { Hold, Holds, KeyHold, hold_in, lacks_lock }
import ./keys { Change, Key, Values }
import ./locks { Mode, are_compatible, stronger }
import ./restart_estimate { RestartEstimate }
import ./spans { Span, SpanMap }
import ./undo { Undo, hold_before }

part spacing, transaction_terms

pub type Savepoint {
  pub readonly position: Size,
  pub readonly steps: Size,
  printed_count: Size,
  undo: Undo = Undo {},  // for the changes between this savepoint and the next
  // The whole copies that the undo records and the count stand for. They're only in the proofs.
  pub readonly holds: ProofOnly<Holds>,
  pub readonly variables: ProofOnly<List<Int>>,
  pub readonly printed: ProofOnly<List<Text>>,
}
  claim @printed_count == @printed.size

pub type Transaction {
  pub position: Size,  // of the next instruction
  pub readonly variables: List<Int>,
  pub readonly steps: Size = 0,
  pub readonly holds: Holds = Holds {},
  pub readonly printed: List<Text> = [],  // These lines are shown when the transaction ends.
  pub readonly savepoints: List<Savepoint>,  // The first is the start, which is always kept.
  pub readonly savepoint_limit: Size,  // not counting the start
  estimate: RestartEstimate = RestartEstimate.new(0),  // only for the report of the steps saved
  // These two are only in the proofs. The first is the most steps that it has had, before any
  // rewind.
  pub readonly furthest: ProofOnly<Size> = proof_only(0),
  locked_at: ProofOnly<LockSteps> = proof_only([]),
}
  claim leads_back(@savepoints, @holds)
  claim restores_each(@savepoints, @variables)
  claim protects_writes(@holds) and every point in @savepoints { protects_writes(point.holds) }
  claim are_in_order(@savepoints)
  claim every point in @savepoints {
    point.steps <= @steps and point.printed.is_prefix_of(@printed)
  }
  claim @steps <= @furthest
  // Locks only get stronger, so a savepoint has just those that were taken before it.
  claim every point in @savepoints {
    every key: Key, wanted: Mode {
      blocks(point.holds, key, wanted)
        == (blocks(@holds, key, wanted) and blocking_since(@locked_at, key, wanted) < point.steps)
    }
  }
  claim every key: Key, wanted: Mode {
    if @savepoint_limit > 0 and blocks(@holds, key, wanted) {
      has_savepoint_near(
        @savepoints,
        blocking_since(@locked_at, key, wanted),
        @furthest,
        @savepoint_limit,
      )
    }
  }
  claim every method { @furthest == max(old @furthest, @steps) }
  claim @savepoints.size <= @savepoint_limit + 1
  claim every method { @savepoint_limit == old @savepoint_limit }
  claim every pub method except [acquire, acquire_span, rewind] {
    are_same(@savepoints, old @savepoints)
  }

pub fn Transaction.new(
  position: Size,
  take variables: List<Int>,
  savepoint_limit: Size,
) -> Transaction {
  claim result.savepoints.size == 1 and is_at(result, result.savepoints[0])
  claim result.savepoint_limit == savepoint_limit and has_nothing(result.holds)

  start = Savepoint {
    position,
    steps: 0,
    printed_count: 0,
    holds: proof_only(Holds {}),
    variables: proof_only(variables),
    printed: proof_only([]),
  }

  Transaction { position, variables, savepoints: [start], savepoint_limit }
}

pub fn Transaction.hold(self, key: Key) -> Hold { @holds.get(key) }

pub fn Transaction.has_lock(self, key: Key, mode: Mode) -> Bool {
  @hold(key).mode().strength >= mode.strength
}

// Records a lock that the transaction has been granted. Just before a lock is the latest point that
// frees it, so that's where savepoints are made.
pub fn Transaction.acquire(edit self, key: Key, mode: Mode) {
  require not @has_lock(key, mode)
  claim has_only_gained(old self, self, key, mode)
  claim has_saved(old self, @savepoints)

  @save()
  @locked_at = proof_only(with_lock(@locked_at, @holds, @steps))
  previous = @holds.set_key(key, KeyHold { mode })
  @savepoints[@savepoints.size - 1].undo.keys.note(key, previous)
  @estimate.note_key(key, previous)
}

// Records a span in the same way. If each of its keys was already locked so strongly, it makes no
// savepoint and returns false.
pub fn Transaction.acquire_span(edit self, span: Span, mode: Mode) -> Bool {
  claim result == lacks_lock(old @holds, span, mode)
  claim has_not_moved(old self, self)
  claim every key: Key {
    had = hold_in(old @holds, key)
    hold_in(@holds, key)
      == if span.has(key) { Hold { ..had, span_mode: stronger(had.span_mode, mode) } } else { had }
  }

  claim if result {
    has_saved(old self, @savepoints)
  } else {
    are_same(@savepoints, old @savepoints)
  }

  is_gain = @holds.lacks_any(span, mode)
  if is_gain { @save() }
  @locked_at = proof_only(with_lock(@locked_at, @holds, @steps))
  @savepoints[@savepoints.size - 1].undo.note_span(span, @holds)
  @estimate.note_span(span, @holds)
  @holds.add_span(span, mode)
  is_gain
}

// Returns a key's value as this transaction would leave it.
pub fn Transaction.value(self, key: Key, committed: Values) -> Int? {
  if @holds.keys.get(key)?.write is some(:written(own)) { own } else { committed.get(key) }
}

// A key that doesn't exist reads as 0.
pub fn Transaction.read_key(self, key: Key, committed: Values) -> Int {
  require @has_lock(key, :shared)

  @value(key, committed) else 0
}

// A value of none deletes the key.
pub fn Transaction.write_key(edit self, key: Key, value: Int?) {
  require @has_lock(key, :exclusive)
  claim every other: Key {
    had = hold_in(old @holds, other)
    written = Hold { ..had, key: KeyHold { ..had.key, write: :written(value) } }
    hold_in(@holds, other) == if other == key { written } else { had }
  }

  hold = KeyHold { mode: @holds.keys.get(key)?.mode else :unlocked, write: :written(value) }
  previous = @holds.set_key(key, hold)
  @savepoints[@savepoints.size - 1].undo.keys.note(key, previous)
}

pub fn Transaction.set_variable(edit self, slot: Size, value: Int) {
  claim @variables == (old @variables).with_item_at(slot, value)

  previous = replace(edit @variables[slot], value)
  @savepoints[@savepoints.size - 1].undo.variables.note(slot, previous)
}

// Returns the transaction that follows this one in its session.
pub fn Transaction.successor(take self) -> Transaction {
  Transaction.new(@position, take @variables, @savepoint_limit)
}

pub fn Transaction.print(edit self, take line: Text) { @printed.push(line) }

pub fn Transaction.count_step(edit self) {
  @steps += 1
  @furthest = proof_only(max(@furthest, @steps))
}

pub fn Transaction.changes(self) -> List<Change> {
  // The harm to rule out is a commit that leaves out a write, or saves one that was rewound.
  claim every change: Change {
    result.has(change) == (hold_in(@holds, change.key).key.write == :written(change.value))
  }

  @holds.keys.filter_map((key, hold) => if hold.write is :written(value) {
    Change { key, value }
  } else {
    none
  })
}

// Returns the index of the latest savepoint at which another transaction could have had this lock.
pub fn Transaction.latest_savepoint_freeing(self, key: Key, wanted: Mode) -> Size {
  claim result < @savepoints.size
  claim result == latest_freeing(self, key, wanted)
  claim are_compatible(hold_in(@savepoints[result].holds, key).mode(), wanted)
  claim every later in result + 1..@savepoints.size {
    not are_compatible(hold_in(@savepoints[later].holds, key).mode(), wanted)
  }

  // With a limit of n, it's before the lock by at most 2/n of the furthest that the transaction
  // got.
  claim if blocks(@holds, key, wanted) {
    is_short(
      blocking_since(@locked_at, key, wanted) - @savepoints[result].steps,
      @furthest,
      @savepoint_limit,
    )
  }

  var hold = @hold(key)
  for index in reverse 1..@savepoints.size {
    invariant hold
      == if index == @savepoints.size { @hold(key) } else { hold_in(@savepoints[index].holds, key) }
    invariant every later in index..@savepoints.size {
      blocks(@savepoints[later].holds, key, wanted)
    }

    hold = @savepoints[index].undo.get(key, hold)
    if are_compatible(hold.mode(), wanted) { return index }
  }

  0
}

// Returns the steps that it would lose if it restarted to free this lock, and had done so each
// time.
pub fn Transaction.restart_loss(self, key: Key, wanted: Mode) -> Int {
  @estimate.loss(@steps, @holds, key, wanted)
}

// What a rewind gave up: the keys whose locks or writes it may have changed, and the spans that it
// weakened, with the modes that they went back to.
pub data GivenUp { keys: List<Key> = [], spans: SpanMap<Mode> = SpanMap.new() }

pub spec fn GivenUp.explains(self, before: Holds, now: Holds) -> Bool {
  every key: Key {
    (had, has) = (hold_in(before, key), hold_in(now, key))
    has.is_within(had)
      and has.span_mode == (@spans.value_of(key) else had.span_mode)
      and (@keys.has(key) or has.key == had.key)
  }
}

// Returns to a savepoint, and keeps it.
pub fn Transaction.rewind(edit self, index: Size) -> GivenUp {
  require index < @savepoints.size
  claim is_at(self, (old @savepoints)[index])
  claim are_same(@savepoints, (old @savepoints)[..index + 1])
  claim result.explains(old @holds, @holds)

  var given_up = GivenUp {}
  for later in reverse index..@savepoints.size {
    invariant every key: Key {
      hold_in(@holds, key)
        == if later == @savepoints.size {
          hold_in(old @holds, key)
        } else {
          hold_in(@savepoints[later].holds, key)
        }
    }

    invariant given_up.explains(old @holds, @holds)
    invariant @variables
      == if later == @savepoints.size { old @variables } else { @savepoints[later].variables }

    undo = @savepoints[later].undo
    undo.restore(edit @holds, edit @variables)
    given_up.keys.append(undo.keys.values.keys())
    given_up.spans.merge(undo.spans, (_, mode) => mode)
  }

  @savepoints.truncate(index + 1)
  edit target = @savepoints[index]
  target.undo = Undo {}
  (@position, @steps) = (target.position, target.steps)
  @printed.truncate(target.printed_count)
  @estimate = RestartEstimate.new(@steps)
  given_up
}

fn Transaction.save(edit self) {
  claim has_not_moved(old self, self) and identical(@holds, old @holds)
  claim has_saved(old self, @savepoints)
  claim @savepoint_limit == 0 or @savepoints[@savepoints.size - 1].steps == @steps

  if @savepoint_limit == 0 or @savepoints[@savepoints.size - 1].steps == @steps { return }
  @savepoints.push(Savepoint {
    position: @position,
    steps: @steps,
    printed_count: @printed.size,
    holds: proof_only(@holds),
    variables: proof_only(@variables),
    printed: proof_only(@printed),
  })

  if @savepoints.size - 1 > @savepoint_limit {
    spec before = @savepoints
    crowded = most_crowded(@savepoints)

    // The gap that this leaves is short, so each lock in it still has a savepoint near.
    prove is_short(gap_without(@savepoints, crowded), @furthest, @savepoint_limit)
    forget(edit @savepoints, crowded)
    proof dropping_keeps_locks_near(before, @savepoints, crowded, @furthest, @savepoint_limit)
  }
}

// Removes a savepoint. The one before it takes over its undo record.
fn forget(edit savepoints: List<Savepoint>, index: Size) {
  require 1 <= index < savepoints.size
  claim savepoints.size == old savepoints.size - 1
  claim every i in 0..savepoints.size {
    i == index - 1 or identical(savepoints[i], (old savepoints)[if i < index { i } else { i + 1 }])
  }

  claim is_same(savepoints[index - 1], (old savepoints)[index - 1])
  claim every key: Key, hold: Hold {
    between = hold_before((old savepoints)[index].undo, key, hold)
    hold_before(savepoints[index - 1].undo, key, hold)
      == hold_before((old savepoints)[index - 1].undo, key, between)
  }

  claim every slot: Size {
    savepoints[index - 1].undo.variables.values.get(slot)
      == ((old savepoints)[index - 1].undo.variables.values.get(slot)
        else (old savepoints)[index].undo.variables.values.get(slot))
  }

  dropped = savepoints.remove(index)
  savepoints[index - 1].undo.absorb(dropped.undo)
}
