// Interleaves the sessions of a script, and breaks their deadlocks. It uses no files: it reads the
// committed values that it's given, and reports each commit for its caller to save.
import random
import ./deadlock { Member, Rewind, Wait, next_in }
import ./expressions { Fault }
import ./holds { Hold, Holds, Undo, hold_in }
import ./interpreter
import ./key_index { KeyIndex }
import ./keys { Change, Key, Values }
import ./locks { LockTable, Mode, Request, TransactionId, are_compatible, has_same_queues, weaker }
import ./script { Program }
import ./spans { Span }
import ./transaction { Savepoint, Transaction, Undone, is_at, latest_freeing }

part engine_terms, waiters

// With a limit of 0, every victim restarts. With no seed, the sessions take turns in order.
pub data Settings { savepoint_limit: Size, seed: Int? = none }

pub type Event = ended(Ending) | deadlock(Deadlock)

pub data Ending { session: Text, outcome: Outcome, steps: Size, printed: List<Text> }

pub type Outcome = committed(List<Change>) | aborted | failed(line: Int, Fault)

// `members[i]` is the blocker of `waits[i]`, and `line` is where the victim will resume.
pub data Deadlock {
  waits: List<Wait>,
  members: List<Member>,
  names: Map<TransactionId, Text>,
  victim: TransactionId,
  line: Int,
}

pub data Totals {
  steps: Int = 0,  // including those that were lost
  commits: Int = 0,
  aborts: Int = 0,
  failures: Int = 0,
  deadlocks: Int = 0,
  steps_lost: Int = 0,
  steps_lost_by_restarts: Int = 0,  // if the same victims had gone back to their starts
}

type State = ready | wants(Key, Mode) | gave_way(to: TransactionId)

// The current transaction of a session. `victims` are those that have given way to it.
type Running {
  session: Size,
  work: Transaction,
  state: State = :ready,
  victims: List<TransactionId> = [],
  kept: Kept? = none,
}

// What a victim had left after its last rewind. `modes` only has the keys and spans that it has
// asked for since, as its other locks are still the same.
type Kept { steps: Size, modes: Undo = Undo {} }

type Transactions = Map<TransactionId, Running>

pub type Engine {
  pub readonly totals: Totals = Totals {},
  programs: [Program],
  savepoint_limit: Size,
  rng: random.Rng?,
  not_joined: List<Size>,  // The next session to join is last.
  running: Transactions = Map(),
  ready: Deque<TransactionId> = Deque(),
  locks: LockTable,
  // The keys that exist, counting unfinished writes, so a loop never has to pass its own deletes.
  existing: KeyIndex,
  transactions_begun: Int = 0,
}
  // The lock table agrees with each transaction until it ends, and has just their requests.
  claim every key: Key, id: TransactionId {
    is_recorded(@locks, key, id, own_hold(@running, id, key))
      or (Int(id) < @transactions_begun and not @running.has(id))
  }
  claim every key: Key, request: Request {
    @locks.is_queued(key, request)
      == is_in_state(@running, request.owner, :wants(key, request.mode))
  }
  // No id is used twice, and every transaction has the limit that was asked for.
  claim every id, current in @running {
    Int(id) < @transactions_begun and current.work.savepoint_limit == @savepoint_limit
  }
  // A transaction that's waiting, or has given way, gets no turn.
  claim every id: TransactionId {
    @ready.items().count_of(id) <= Int(is_in_state(@running, id, :ready))
  }
  // A victim is on the list of the transaction that it gave way to, whose end wakes it.
  claim every id, current in @running {
    if current.state is :gave_way(elder) {
      Int(elder) < @transactions_begun
        and if @running.get(elder) is some(awaited) { awaited.victims.has(id) }
    }
  }
  claim every method { @savepoint_limit == old @savepoint_limit }

// The harm to rule out is that somebody reads or overwrites unfinished work. Both need a lock.
pub proof fn unfinished_writes_are_private(
  engine: Engine,
  key: Key,
  writer: TransactionId,
  other: TransactionId,
) {
  claim if other != writer
      and engine.running.get(writer) is some(current)
      and hold_in(current.work.holds, key).write is :written(_) {
    own_mode(engine.running, other, key) is :unlocked
  }

  locks.a_writer_is_alone(engine.locks, key, writer, other)
}

// The harm to rule out is a key that appears, changes or vanishes where a loop has already looked.
pub proof fn nobody_else_writes_in_a_swept_stretch(
  engine: Engine,
  key: Key,
  sweeper: TransactionId,
  other: TransactionId,
) {
  spec swept = own_hold(engine.running, sweeper, key).span_mode
  spec rival = own_hold(engine.running, other, key)
  claim if other != sweeper and swept is not :unlocked {
    rival.write is :unwritten and are_compatible(swept, rival.mode())
  }

  locks.a_writer_is_alone(engine.locks, key, other, sweeper)
  locks.a_writer_is_alone(engine.locks, key, sweeper, other)
}

pub fn Engine.new(programs: [Program], settings: Settings, committed: Values) -> Engine {
  from programs
  claim result.savepoint_limit == settings.savepoint_limit

  shapes = script.swept_shapes(programs)
  var existing = KeyIndex.new(shapes)
  for key, _ in committed { existing.add(key) }

  sessions = List.filled_by(programs.size, session => Size(session))
  Engine {
    programs,
    savepoint_limit: settings.savepoint_limit,
    rng: settings.seed.map(seed => random.new(seed)),
    not_joined: sessions.sorted_by(session => programs[session].delay).reversed(),
    locks: LockTable.new(shapes),
    existing,
  }
}

// Runs a whole script on a copy of the data.
pub fn rehearse(programs: [Program], settings: Settings, take values: Values) -> Totals {
  var engine = Engine.new(programs, settings, values)
  while not engine.is_finished() { _ = engine.rehearse_turn(edit values) }
  engine.totals
}

// Takes a turn, and applies any commit to data that's only in memory.
pub fn Engine.rehearse_turn(edit self, edit values: Values) -> List<Event> {
  events = @turn(values)
  for event in events {
    if event is :ended(Ending { outcome: :committed(changes), .. }) {
      keys.apply(edit values, changes)
    }
  }

  events
}

pub fn Engine.is_finished(self) -> Bool { @running.is_empty() and @not_joined.is_empty() }

// Gives one session a turn. A commit's changes have to be in `committed` by the next turn, since
// its locks are already released.
pub fn Engine.turn(edit self, committed: Values) -> List<Event> {
  require not @is_finished()
  claim never uses Transaction.rewind except [Engine.break_circle]

  @join_sessions()
  id = @next_ready()
  edit running = @running[id]
  code = @programs[running.session].code
  step = interpreter.step(code, edit running.work, committed, edit @existing) catch fault {
    return [@discard(id, :failed(code[running.work.position].line, fault), committed)]
  }

  if step is :ran | :committed | :aborted { @totals.steps += 1 }
  match step {
    :ran => {
      @ready.push_back(id)
      []
    }
    :needs_lock(key, mode) => @request_lock(id, key, mode, committed)
    :needs_span(span, mode) => {
      stop = @sweep(id, span, mode) else return []
      @request_lock(id, span.key(stop), mode, committed)
    }
    :committed => [@end(id, :committed(@running[id].work.changes()))]
    :aborted => [@discard(id, :aborted, committed)]
    :reached_end => @finish_session(id)
  }
}

// If nobody is running, the sessions that are due next join early.
fn Engine.join_sessions(edit self) {
  first = @not_joined.last() else return
  now = if @running.is_empty() { max(@totals.steps, @programs[first].delay) } else { @totals.steps }
  while @not_joined.last() is some(session) and @programs[session].delay <= now {
    @not_joined.pop()
    variables = List.filled(@programs[session].variable_count, 0)
    @begin(session, Transaction.new(0, variables, @savepoint_limit))
  }
}

fn Engine.begin(edit self, session: Size, take work: Transaction) {
  proved require work.savepoint_limit == @savepoint_limit and transaction.has_nothing(work.holds)

  id = TransactionId(@transactions_begun)
  @transactions_begun += 1
  @running[id] = Running { session, work }
  @ready.push_back(id)
}

fn Engine.next_ready(edit self) -> TransactionId {
  claim @has_turn(result)

  first = @ready.pop_front() else panic("every circle is broken, so somebody can run")
  if edit @rng is some(rng) {
    place = rng.below(@ready.size + 1)
    if place < @ready.size {
      spec others = @ready.items()
      chosen = replace(edit @ready[place], first)
      prove @ready.items() == others.with_item_at(place, first)

      return chosen
    }
  }

  first
}

fn Engine.wake(edit self, id: TransactionId) {
  proved require @running.get(id)?.state is some(:gave_way(_))

  @running[id].state = :ready
  @ready.push_back(id)
}

// The end of a session commits, unless its last transaction neither locked nor printed anything.
fn Engine.finish_session(edit self, id: TransactionId) -> List<Event> {
  proved require @has_turn(id)

  ended = @release(id)
  if ended.work.holds.is_empty() and ended.work.printed.is_empty() { return [] }
  [@record_ending(ended, :committed(ended.work.changes()))]
}

// Ends a transaction, and begins its session's next one unless it failed.
fn Engine.end(edit self, id: TransactionId, take outcome: Outcome) -> Event {
  proved require @has_turn(id)

  ended = @release(id)
  has_failed = outcome is :failed(_, _)
  event = @record_ending(ended, outcome)
  if not has_failed { @begin(ended.session, (take ended.work).successor()) }
  event
}

// Ends a transaction whose writes won't be saved.
fn Engine.discard(edit self, id: TransactionId, take outcome: Outcome, committed: Values) -> Event {
  proved require @has_turn(id)

  for key, hold in @running[id].work.holds.keys {
    if hold.write is :written(_) { @existing.set(key, committed.has(key)) }
  }

  @end(id, outcome)
}

fn Engine.record_ending(edit self, ended: Running, take outcome: Outcome) -> Event {
  match outcome {
    :committed(_) => @totals.commits += 1
    :aborted => @totals.aborts += 1
    :failed(_, _) => @totals.failures += 1
  }

  session = @programs[ended.session].name
  :ended(Ending { session, outcome, steps: ended.work.steps, printed: ended.work.printed })
}

// Removes a transaction, and wakes those that were only waiting for it.
fn Engine.release(edit self, id: TransactionId) -> Running {
  proved require @has_turn(id)
  claim every key: Key { @locks.held_mode(key, id) is :unlocked }
  claim every victim: TransactionId { not is_in_state(@running, victim, :gave_way(id)) }

  ended = @running.swap_remove(id) else panic("only a running transaction has turns")
  @unlock_all(id, ended.work.holds)
  for at, victim in ended.victims {
    invariant every other: TransactionId {
      if is_in_state(@running, other, :gave_way(id)) { ended.victims[at..].has(other) }
    }

    // It may have given way to another transaction since.
    if @running.get(victim)?.state == :gave_way(id) { @wake(victim) }
  }

  ended
}

fn Engine.unlock_all(edit self, ended: TransactionId, held: Holds) {
  proved require @has_ended(ended)
  proved require every key: Key { is_recorded(@locks, key, ended, hold_in(held, key)) }
  claim every key: Key { is_recorded(@locks, key, ended, Hold {}) }
  claim has_same_victims(old @running, @running)

  @locks.release_spans(ended, held.spans)
  awaited = held.spans.entries().flat_map(((span, mode)) => @locks.awaited_keys(span, mode))
  for key in awaited { @unlock(key, ended) }

  for key, _ in held.keys {
    invariant every other: Key { @locks.span_mode(other, ended) is :unlocked }
    invariant every other: Key {
      _rest.has(other) or @locks.key_mode(other, ended) is :unlocked
    }

    @unlock(key, ended)
  }
}

fn Engine.unlock(edit self, key: Key, ended: TransactionId) {
  proved require @has_ended(ended)
  claim @has_ended(ended) and has_same_victims(old @running, @running)
  claim locks.has_same_spans(@locks, old @locks)
  claim every other: Key {
    @locks.key_mode(other, ended)
      == if other == key { :unlocked } else { (old @locks).key_mode(other, ended) }
  }

  @locks.weaken(key, ended, :unlocked)
  @grant(key)
}

fn Engine.grant(edit self, key: Key) {
  claim every id: TransactionId { is_undisturbed(old @running, @running, id) }
  claim every held: Key, id: TransactionId {
    @running.has(id) or @locks.key_mode(held, id) == (old @locks).key_mode(held, id)
  }

  claim locks.has_same_spans(@locks, old @locks)

  granted = @locks.grant(key)
  prove every request in granted {
    is_in_state(@running, request.owner, :wants(key, request.mode))
  }

  for at, request in granted {
    invariant every id: TransactionId {
      @running.get(id)?.victims == (old @running).get(id)?.victims
    }

    invariant every id: TransactionId { is_undisturbed(old @running, @running, id) }
    invariant every i in 0..at { is_in_state(@running, granted[i].owner, :ready) }
    invariant every i in 0..at {
      every held: Key {
        is_recorded(@locks, held, granted[i].owner, own_hold(@running, granted[i].owner, held))
      }
    }

    invariant every id: TransactionId {
      identical(@running.get(id), (old @running).get(id))
        or any i in 0..at { granted[i].owner == id }
    }

    invariant every id: TransactionId {
      @ready.items().count_of(id) <= Int(is_in_state(@running, id, :ready))
    }

    edit waiter = @running[request.owner]

    // allow(slow-guard): it only looks up one key.
    waiter.work.acquire(key, request.mode)
    waiter.state = :ready
    @ready.push_back(request.owner)
  }
}

// Locks what's free of a span. If it returns an index, the transaction has to queue for that next.
fn Engine.sweep(edit self, id: TransactionId, span: Span, mode: Mode) -> Int? {
  proved require @has_turn(id)
  claim if result is not none { @has_turn(id) }

  stop = @locks.sweep(span, Request { owner: id, mode })
  passed = span.below(stop) else return stop
  edit sweeper = @running[id]
  if edit sweeper.kept is some(kept) { kept.modes.note_span(passed, sweeper.work.holds) }
  is_gain = sweeper.work.acquire_span(passed, mode)

  // As with a `read`, locks that it already had don't cost it a turn.
  if stop is none {
    if is_gain { @ready.push_back(id) } else { @ready.push_front(id) }
  }

  stop
}

fn Engine.request_lock(
  edit self,
  id: TransactionId,
  key: Key,
  mode: Mode,
  committed: Values,
) -> List<Event> {
  proved require @has_turn(id)

  edit waiter = @running[id]
  if edit waiter.kept is some(kept) { kept.modes.note_key(key, waiter.work.holds) }

  request = Request { owner: id, mode }
  if @locks.try_lock(key, request) {
    // allow(slow-guard): it only looks up one key.
    waiter.work.acquire(key, mode)
    @ready.push_back(id)
    return []
  }

  waiter.state = :wants(key, mode)
  @locks.request(key, request)
  @grant(key)
  if @running[id].state is :ready { [] } else { @break_deadlocks(id, committed) }
}

// A new circle has to pass through the transaction that just began to wait, or through a victim,
// which now waits for the oldest.
fn Engine.break_deadlocks(edit self, waiter: TransactionId, committed: Values) -> List<Event> {
  var events = List<Event>(), suspects: List<TransactionId> = [waiter]
  while suspects.pop() is some(suspect) {
    circles = @circles_through(suspect)

    // A later circle's victim may break an earlier circle too, but never the other way around.
    for circle in reverse circles {
      if not @is_circle(circle) { continue }
      broken = @break_circle(circle, committed)
      suspects.push(broken.victim)
      events.push(:deadlock(broken))
    }

    if not circles.is_empty() { suspects.push(suspect) }
  }

  events
}

// Returns circles through a waiter. Each is a shortest one without the victims of those before it.
fn Engine.circles_through(self, waiter: TransactionId) -> List<List<TransactionId>> {
  // If there's any circle through it, one is found.
  claim every chain: List<TransactionId> {
    if result.is_empty() and chain.first() == waiter { not @is_circle(chain) }
  }

  var circles = List<List<TransactionId>>(), victims = Set<TransactionId>()
  loop {
    invariant if circles.is_empty() { victims.is_empty() }

    found = deadlock.find_circle(
      waiter,
      id => if victims.has(id) { [] } else { @blockers_of(id) },
      id => if victims.has(id) { none } else { @exclusive_key_of(id) },
      id => if @running[id].state is :wants(key, mode) {
        @locks.count_blockers(key, mode)
      } else {
        1
      },
      // Looking backward costs several times as much for each key or transaction.
      effort => @rules_out_circle(waiter, effort / 8),
    )

    circle = found else return circles
    (_, members) = @assess_circle(circle)
    victim = deadlock.choose_victim(members) else panic("the youngest holds a contested lock")
    victims.add(victim.id)
    circles.push(circle)
  }
}

fn Engine.is_circle(self, members: [TransactionId]) -> Bool {
  claim result
    == every at in 0..members.size { @blockers_of(members[at]).has(next_in(members, at)) }

  for at, id in members {
    if not @blockers_of(id).has(members[(at + 1) % members.size]) { return false }
  }

  true
}

fn Engine.blockers_of(self, waiter: TransactionId) -> List<TransactionId> {
  claim every other, _ in @running { result.has(other) == waits_for(@running, waiter, other) }
  claim if @running.get(waiter)?.state is some(:wants(key, :exclusive)) {
    every other: TransactionId {
      result.has(other) == (other != waiter and @locks.held_mode(key, other) is not :unlocked)
    }
  }

  match @running[waiter].state {
    :ready => []
    :gave_way(blocker) => [blocker]
    :wants(key, mode) => {
      request = Request { owner: waiter, mode }
      @locks.conflicting_holders(key, request) + @locks.waiters_ahead(key, request)
    }
  }
}

// The key that a transaction is waiting to have exclusively.
fn Engine.exclusive_key_of(self, id: TransactionId) -> Key? {
  if @running.get(id)?.state is some(:wants(key, :exclusive)) { key } else { none }
}

// Says why one transaction waits for one of its blockers.
fn Engine.wait_between(self, waiter: TransactionId, blocker: TransactionId) -> Wait {
  :wants(key, mode) = @running[waiter].state else return Wait { waiter, blocker, reason: :gave_way }
  is_in_queue = are_compatible(@locks.mode(key, blocker), mode)
  Wait { waiter, blocker, reason: if is_in_queue { :queued(key) } else { :held(key, mode) } }
}

// Returns why each member waits for the next, and what that next one would lose by giving way.
fn Engine.assess_circle(self, circle: [TransactionId]) -> (List<Wait>, List<Member>) {
  claim result.1.size == circle.size
  claim every at in 0..circle.size { is_assessed(result.1[at], @running, circle, at) }
  claim every id in circle {
    any member in result.1 { member.id == id }
  }

  waits =
    List.filled_by(circle.size, at => @wait_between(circle[at], circle[(at + 1) % circle.size]))
  members = waits.map(wait => deadlock.assess(wait, @running[wait.blocker].work))
  prove every at in 0..circle.size { members[at].id == next_in(circle, at) }
  prove every at in 0..circle.size {
    members[if at == 0 { circle.size - 1 } else { at - 1 }].id == circle[at]
  }

  (waits, members)
}

fn Engine.break_circle(edit self, circle: [TransactionId], committed: Values) -> Deadlock {
  // Nobody loses work except in a real deadlock.
  proved require every at in 0..circle.size { @blockers_of(circle[at]).has(next_in(circle, at)) }

  // Only one transaction is rewound, and it isn't the oldest of the circle.
  claim Engine.give_way.calls.size <= 1
  claim before Engine.give_way(_, rewound_id, _, _, _) {
    circle.has(rewound_id) and any id in circle { id < rewound_id }
  }

  claim any id in circle { id < result.victim }

  // It's back at its latest savepoint that frees the contested lock.
  claim any at in 0..circle.size {
    next_in(circle, at) == result.victim
      and rewind_target(old @running, circle, at) is some(point)
      and @is_back_at(result.victim, point)
  }

  // No member but the oldest would have lost less, and no younger one would have lost the same.
  claim is_cheapest(
    old @running,
    circle,
    result.victim,
    steps_lost(old @running, @running, result.victim),
  )

  // It waits for the oldest, nobody else loses anything, and its loss is counted.
  claim circle.min() is some(elder) and is_in_state(@running, result.victim, :gave_way(elder))
  claim every id: TransactionId {
    id == result.victim or is_undisturbed(old @running, @running, id)
  }

  claim @totals.steps_lost
    == old @totals.steps_lost + steps_lost(old @running, @running, result.victim)

  // The harm to rule out is a victim that was in nobody's way, or that still is.
  claim any id in circle {
    waits_for(old @running, id, result.victim) and not waits_for(@running, id, result.victim)
  }

  (waits, members) = @assess_circle(circle)
  victim = deadlock.choose_victim(members) else panic("the youngest holds a contested lock")
  rewind = victim.rewind else panic("a victim has a rewind")
  oldest = circle.min() else panic("a circle isn't empty")
  spec place = members.find(victim) else 0
  prove place < circle.size and is_assessed(victim, @running, circle, place)
  spec victim_place = if place + 1 == circle.size { 0 } else { place + 1 }
  prove waits_for(@running, victim.id, next_in(circle, victim_place))

  @totals.deadlocks += 1
  @totals.steps_lost += rewind.steps_lost
  @totals.steps_lost_by_restarts += @restart_loss(victim.id, waits)

  @give_way(victim.id, rewind.savepoint, oldest, committed)
  prove circle[place] != victim.id and waits_for(old @running, circle[place], victim.id)
  prove not waits_for(@running, circle[place], victim.id)

  rewound = @running[victim.id]
  Deadlock {
    waits,
    members,
    names: Map.of(members, member => (member.id, @programs[@running[member.id].session].name)),
    victim: victim.id,
    line: @programs[rewound.session].code[rewound.work.position].line,
  }
}

// Returns what a circle's victim would lose by restarting. If its last rewind kept the contested
// lock, a restart would have freed that lock then, so the kept steps aren't counted a second time.
fn Engine.restart_loss(self, victim: TransactionId, waits: [Wait]) -> Int {
  some(:held(key, wanted)) = waits.first_where(wait => wait.blocker == victim)?.reason
    else panic("a victim holds a contested lock")
  work = @running[victim].work
  kept = @running[victim].kept else return work.steps
  kept_mode = kept.modes.get(key, work.hold(key)).mode()
  if are_compatible(kept_mode, wanted) { work.steps } else { work.steps - kept.steps }
}

// Rewinds the victim, and parks it until the oldest ends. A victim that resumed at once could take
// its locks back, and two transactions could then rewind each other for ever.
fn Engine.give_way(
  edit self,
  victim: TransactionId,
  savepoint: Size,
  oldest: TransactionId,
  committed: Values,
) {
  proved require not is_in_state(@running, victim, :ready)
  claim (old @running).get(victim) is some(was)
    and savepoint < was.work.savepoints.size
    and @is_back_at(victim, was.work.savepoints[savepoint])
  claim is_in_state(@running, victim, :gave_way(oldest))
  claim every id: TransactionId { id == victim or is_undisturbed(old @running, @running, id) }

  undone = @running[victim].work.rewind(savepoint)
  work = @running[victim].work
  for key in undone.keys { @existing.set(key, work.value(key, committed) is not none) }
  give_back(edit @locks, victim, undone, work)

  var keys = undone.spans.entries().flat_map(((span, _)) => @locks.awaited_keys(span, :exclusive))
  keys.append(undone.keys)
  if replace(edit @running[victim].state, :gave_way(oldest)) is :wants(key, _) {
    @locks.withdraw(key, victim)
    keys.push(key)
  }

  @running[victim].kept = Kept { steps: @running[victim].work.steps }
  @running[oldest].victims.push(victim)
  spec rewound = @running
  for key in keys {
    invariant every id: TransactionId { is_undisturbed(rewound, @running, id) }

    @grant(key)
  }
}

// Weakens a victim's locks to those that its rewind left it.
fn give_back(edit lock_table: LockTable, victim: TransactionId, undone: Undone, work: Transaction) {
  claim has_same_queues(lock_table, old lock_table)
  claim every key: Key, owner: TransactionId {
    had = (old lock_table).key_mode(key, owner)
    is_undone = owner == victim and undone.keys.has(key)
    lock_table.key_mode(key, owner)
      == if is_undone { weaker(had, hold_in(work.holds, key).key_mode) } else { had }
  }

  claim every key: Key, owner: TransactionId {
    had = (old lock_table).span_mode(key, owner)
    lock_table.span_mode(key, owner)
      == if owner == victim and undone.spans.value_of(key) is some(mode) {
        weaker(had, mode)
      } else {
        had
      }
  }

  for at, key in undone.keys {
    invariant every held: Key, owner: TransactionId {
      had = (old lock_table).key_mode(held, owner)
      is_done = owner == victim and undone.keys[..at].has(held)
      lock_table.key_mode(held, owner)
        == if is_done { weaker(had, hold_in(work.holds, held).key_mode) } else { had }
    }

    lock_table.weaken(key, victim, work.hold(key).key_mode)
  }

  lock_table.weaken_spans(victim, undone.spans)
}
