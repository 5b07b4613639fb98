// Interleaves the sessions of a script, and breaks their deadlocks. It uses no files: it reads the
// committed values that it's given, and reports each commit for its caller to save. This file
// begins and ends transactions and gives them their turns, and its parts deal with those that need
// a lock.
import random
import ./deadlock { Member, Rewind, Wait, next_in }
import ./expressions { Fault }
import ./holds { Hold, Holds, hold_in }
import ./interpreter
import ./key_index { KeyIndex }
import ./keys { Change, Key, Values }
import ./locks { LockTable, Mode, Request, TransactionId, are_compatible, has_same_queues, weaker }
import ./script { Program }
import ./spans { Span }
import ./transaction { GivenUp, Savepoint, Transaction, is_at, latest_freeing }

part engine_locking, engine_search, engine_rewinding, engine_terms

// With a limit of 0, every victim restarts. With no seed, the sessions take turns in order.
pub data Settings { savepoint_limit: Size, seed: Int? = none }

pub type Event = ended(Ending) | deadlock(Deadlock)

pub data Ending { session: Text, outcome: Outcome, steps: Size, printed: List<Text> }

pub type Outcome = committed(List<Change>) | aborted | failed(line: Int, Fault)

// `members[i]` is the blocker of `waits[i]`, and `line` is where the victim will resume.
pub data Deadlock {
  waits: List<Wait>,
  members: List<Member>,
  names: Map<TransactionId, Text>,
  victim: TransactionId,
  line: Int,
}

pub data Totals {
  steps: Int = 0,  // including those that were lost
  commits: Int = 0,
  aborts: Int = 0,
  failures: Int = 0,
  deadlocks: Int = 0,
  steps_lost: Int = 0,
  steps_lost_by_restarts: Int = 0,  // if the same victims had gone back to their starts
}

type State = ready | wants(Key, Mode) | gave_way(to: TransactionId)

// The current transaction of a session. `victims` are those that have given way to it.
type Running {
  session: Size,
  work: Transaction,
  state: State = :ready,
  victims: List<TransactionId> = [],
}

type Transactions = Map<TransactionId, Running>

pub type Engine {
  pub readonly totals: Totals = Totals {},
  programs: [Program],
  savepoint_limit: Size,
  rng: random.Rng?,
  not_joined: List<Size>,  // The next session to join is last.
  running: Transactions = Map(),
  ready: Deque<TransactionId> = Deque(),
  locks: LockTable,
  // The keys that exist, counting unfinished writes, so a loop never has to pass its own deletes.
  existing: KeyIndex,
  transactions_begun: Int = 0,
}
  // The lock table agrees with each transaction until it ends, and has just their requests.
  claim every key: Key, id: TransactionId {
    is_recorded(@locks, key, id, own_hold(@running, id, key))
      or (Int(id) < @transactions_begun and not @running.has(id))
  }
  claim every key: Key, request: Request {
    @locks.is_queued(key, request)
      == is_in_state(@running, request.owner, :wants(key, request.mode))
  }
  // No id is used twice, and every transaction has the limit that was asked for.
  claim every id, current in @running {
    Int(id) < @transactions_begun and current.work.savepoint_limit == @savepoint_limit
  }
  // A transaction that's waiting, or has given way, gets no turn.
  claim every id: TransactionId {
    @ready.items().count_of(id) <= Int(is_in_state(@running, id, :ready))
  }
  // A victim is on the list of the transaction that it gave way to, whose end wakes it.
  claim every id, current in @running {
    if current.state is :gave_way(elder) {
      Int(elder) < @transactions_begun
        and if @running.get(elder) is some(awaited) { awaited.victims.has(id) }
    }
  }
  claim every method { @savepoint_limit == old @savepoint_limit }

// The harm to rule out is that somebody reads or overwrites unfinished work. Both need a lock.
pub proof fn unfinished_writes_are_private(
  engine: Engine,
  key: Key,
  writer: TransactionId,
  other: TransactionId,
) {
  claim if other != writer
      and engine.running.get(writer) is some(current)
      and hold_in(current.work.holds, key).key.write is :written(_) {
    own_mode(engine.running, other, key) is :unlocked
  }

  locks.a_writer_is_alone(engine.locks, key, writer, other)
}

// The harm to rule out is a key that appears, changes or vanishes where a loop has already looked.
pub proof fn nobody_else_writes_in_a_held_span(
  engine: Engine,
  key: Key,
  holder: TransactionId,
  other: TransactionId,
) {
  spec span_mode = own_hold(engine.running, holder, key).span_mode
  spec rival = own_hold(engine.running, other, key)
  claim if other != holder and span_mode is not :unlocked {
    rival.key.write is :unwritten and are_compatible(span_mode, rival.mode())
  }

  locks.a_writer_is_alone(engine.locks, key, other, holder)
  locks.a_writer_is_alone(engine.locks, key, holder, other)
}

pub fn Engine.new(programs: [Program], settings: Settings, committed: Values) -> Engine {
  from programs
  claim result.savepoint_limit == settings.savepoint_limit

  shapes = script.key_loop_shapes(programs)
  var existing = KeyIndex.new(shapes)
  for key, _ in committed { existing.add(key) }

  sessions = List.filled_by(programs.size, session => Size(session))
  Engine {
    programs,
    savepoint_limit: settings.savepoint_limit,
    rng: settings.seed.map(seed => random.new(seed)),
    not_joined: sessions.sorted_by(session => programs[session].delay).reversed(),
    locks: LockTable.new(shapes),
    existing,
  }
}

// Runs a whole script on a copy of the data.
pub fn rehearse(programs: [Program], settings: Settings, take values: Values) -> Totals {
  var engine = Engine.new(programs, settings, values)
  while not engine.is_finished() { _ = engine.rehearse_turn(edit values) }
  engine.totals
}

// Takes a turn, and applies any commit to data that's only in memory.
pub fn Engine.rehearse_turn(edit self, edit values: Values) -> List<Event> {
  events = @turn(values)
  for event in events {
    if event is :ended(Ending { outcome: :committed(changes), .. }) {
      keys.apply(edit values, changes)
    }
  }

  events
}

pub fn Engine.is_finished(self) -> Bool { @running.is_empty() and @not_joined.is_empty() }

// Gives one session a turn. A commit's changes have to be in `committed` by the next turn, since
// its locks are already released.
pub fn Engine.turn(edit self, committed: Values) -> List<Event> {
  require not @is_finished()
  claim never uses Transaction.rewind except [Engine.break_circle]

  @join_sessions()
  id = @next_ready()
  edit running = @running[id]
  code = @programs[running.session].code
  step = interpreter.step(code, edit running.work, committed, edit @existing) catch fault {
    return [@discard(id, :failed(code[running.work.position].line, fault), committed)]
  }

  if step is :ran | :committed | :aborted { @totals.steps += 1 }
  match step {
    :ran => {
      @ready.push_back(id)
      []
    }
    :needs_lock(key, mode) => @request_lock(id, key, mode, committed)
    :needs_span(span, mode) => {
      stop = @request_span(id, span, mode) else return []
      @request_lock(id, span.key(stop), mode, committed)
    }
    :committed => [@end(id, :committed(@running[id].work.changes()))]
    :aborted => [@discard(id, :aborted, committed)]
    :reached_end => @finish_session(id)
  }
}

// If nobody is running, the sessions that are due next join early.
fn Engine.join_sessions(edit self) {
  first = @not_joined.last() else return
  now = if @running.is_empty() { max(@totals.steps, @programs[first].delay) } else { @totals.steps }
  while @not_joined.last() is some(session) and @programs[session].delay <= now {
    @not_joined.pop()
    variables = List.filled(@programs[session].variable_count, 0)
    @begin(session, Transaction.new(0, variables, @savepoint_limit))
  }
}

fn Engine.begin(edit self, session: Size, take work: Transaction) {
  proved require work.savepoint_limit == @savepoint_limit and transaction.has_nothing(work.holds)

  id = TransactionId(@transactions_begun)
  @transactions_begun += 1
  @running[id] = Running { session, work }
  @ready.push_back(id)
}

fn Engine.next_ready(edit self) -> TransactionId {
  claim @has_turn(result)

  first = @ready.pop_front() else panic("every circle is broken, so somebody can run")
  if edit @rng is some(rng) {
    place = rng.below(@ready.size + 1)
    if place < @ready.size {
      spec others = @ready.items()
      chosen = replace(edit @ready[place], first)
      prove @ready.items() == others.with_item_at(place, first)

      return chosen
    }
  }

  first
}

fn Engine.wake(edit self, id: TransactionId) {
  proved require @running.get(id)?.state is some(:gave_way(_))

  @running[id].state = :ready
  @ready.push_back(id)
}

// The end of a session commits, unless its last transaction neither locked nor printed anything.
fn Engine.finish_session(edit self, id: TransactionId) -> List<Event> {
  proved require @has_turn(id)

  ended = @release(id)
  if ended.work.holds.is_empty() and ended.work.printed.is_empty() { return [] }
  [@record_ending(ended, :committed(ended.work.changes()))]
}

// Ends a transaction, and begins its session's next one unless it failed.
fn Engine.end(edit self, id: TransactionId, take outcome: Outcome) -> Event {
  proved require @has_turn(id)

  ended = @release(id)
  has_failed = outcome is :failed(_, _)
  event = @record_ending(ended, outcome)
  if not has_failed { @begin(ended.session, (take ended.work).successor()) }
  event
}

// Ends a transaction whose writes won't be saved.
fn Engine.discard(edit self, id: TransactionId, take outcome: Outcome, committed: Values) -> Event {
  proved require @has_turn(id)

  for key, hold in @running[id].work.holds.keys {
    if hold.write is :written(_) { @existing.set(key, committed.has(key)) }
  }

  @end(id, outcome)
}

fn Engine.record_ending(edit self, ended: Running, take outcome: Outcome) -> Event {
  match outcome {
    :committed(_) => @totals.commits += 1
    :aborted => @totals.aborts += 1
    :failed(_, _) => @totals.failures += 1
  }

  session = @programs[ended.session].name
  :ended(Ending { session, outcome, steps: ended.work.steps, printed: ended.work.printed })
}

// Removes a transaction, and wakes those that were only waiting for it.
fn Engine.release(edit self, id: TransactionId) -> Running {
  proved require @has_turn(id)
  claim every key: Key { @locks.held_mode(key, id) is :unlocked }
  claim every victim: TransactionId { not is_in_state(@running, victim, :gave_way(id)) }

  ended = @running.swap_remove(id) else panic("only a running transaction has turns")
  @unlock_all(id, ended.work.holds)
  for at, victim in ended.victims {
    invariant every other: TransactionId {
      if is_in_state(@running, other, :gave_way(id)) { ended.victims[at..].has(other) }
    }

    // It may have given way to another transaction since.
    if @running.get(victim)?.state == :gave_way(id) { @wake(victim) }
  }

  ended
}
