import ./model

// What a run did. `log` has its endings and rewinds in order.
data Run { log: List<Text>, values: Text, totals: Totals }

fn run(text: Str, savepoint_limit: Size = 16) -> Run {
  programs = script.parse(text)
  var engine = Engine.new(programs, Settings { savepoint_limit }, Values())
  var values = Values(), log = List<Text>()
  while not engine.is_finished() {
    for event in engine.rehearse_turn(edit values) {
      match event {
        :deadlock(broken) => log.push("{broken.names[broken.victim]} rewinds to line {broken.line}")
        :ended(ending) => log.push(([ending.session] + ending.printed).join(" "))
      }
    }
  }

  entries = values.map((key, value) => "{key}={value}")
  Run { log, values: entries.sorted().join(" "), totals: engine.totals }
}

const crossing = `
  session elder { write a = 1; for i in 1 to 50 {} write b = 1 }
  session younger {
    for i in 1 to 10 { read n = tally; write tally = n + 1; print n }
    write b = 2
    write a = 2
  }
  `

test "a victim keeps the work that it did before the contested lock" {
  result = run(crossing)
  expect result.log == ["younger rewinds to line 4", "elder", "younger 0 1 2 3 4 5 6 7 8 9"]
  expect result.values == "a=2 b=2 tally=10"
  expect result.totals
    == Totals { steps: 97, commits: 2, deadlocks: 1, steps_lost: 1, steps_lost_by_restarts: 42 }
}

test "with no savepoints it restarts, and prints nothing twice" {
  result = run(crossing, 0)
  expect result.log == ["younger rewinds to line 3", "elder", "younger 0 1 2 3 4 5 6 7 8 9"]
  expect result.values == "a=2 b=2 tally=10"
  expect result.totals.steps_lost == 42
}

test "the cheapest of three gives way, though the oldest would lose less" {
  result = run(`
    session elder { for i in 1 to 30 {} write a = 1; write b = 1 }
    session middle { for i in 1 to 20 {} write b = 2; for i in 1 to 20 {} write c = 2 }
    session younger { write c = 3; for i in 1 to 50 {} write a = 3 }
    `)
  expect result.log == ["middle rewinds to line 2", "elder", "younger", "middle"]
}

test "two readers that both upgrade lose no update" {
  result =
    run("session a \{ read n = k; write k = n + 1 } session b \{ read n = k; write k = n + 1 }")
  expect result.log == ["b rewinds to line 1", "a", "b"] and result.values == "k=2"
}

test "a victim is rewound further if the oldest needs another of its locks" {
  result = run(`
    session elder { write z = 1; for i in 1 to 9 {} write b = 1; write a = 1 }
    session younger {
      x = 1; write a = 2
      write b = 2; write z = 2
    }
    `)
  expect result.log
    == ["younger rewinds to line 4", "younger rewinds to line 3", "elder", "younger"]
  expect (result.totals.steps_lost, result.totals.steps_lost_by_restarts) == (2, 3)
}

// With full restarts, c loses 103 steps once. It only meets b because it has kept p.
test "a victim that's rewound further after it has resumed still counts as one restart" {
  text = `
    session a { write z = 1; for i in 1 to 200 {} write k = 1 }
    session b { for i in 1 to 201 {} write k = 2; write p = 2 }
    session c { for i in 1 to 100 {} write p = 3; write k = 3; write z = 3 }
    `
  totals = run(text).totals
  expect run(text, 0).totals.steps_lost == 103
  expect (totals.deadlocks, totals.steps_lost, totals.steps_lost_by_restarts) == (2, 2, 103)
}

test "a circle can pass through a queue" {
  result = run(`
    session writer { for i in 1 to 5 {} write k = 1 }
    session holder { read x = k; for i in 1 to 20 {} write j = 2 }
    session reader { write j = 3; for i in 1 to 10 {} read x = k; print x }
    `)
  expect result.log == ["reader rewinds to line 3", "holder", "writer", "reader 1"]
}

// The middle one has to give way to the elder, and that frees q too.
test "nobody is rewound for a circle that another victim breaks anyway" {
  result = run("""
    session elder \{ {each("", "x = 0;")} read x = k; for i in 1 to 3 \{} write p = 1 }
    session middle \{ write p = 2; write q = 2; for i in 1 to 200 \{} write k = 2 }
    session younger \{ read x = k; for i in 1 to 100 \{} write q = 3 }
    """)
  expect result.log.filter(line => line.contains("rewinds")) == ["middle rewinds to line 2"]
  expect result.totals.steps_lost == 203
}

test "age belongs to a transaction, and not to its session" {
  result = run(`
    session first { commit; write a = 1; for i in 1 to 5 {} write b = 1 }
    session second { write b = 2; for i in 1 to 5 {} write a = 2 }
    `)
  expect result.log == ["first", "first rewinds to line 1", "second", "first"]
}

test "an abort goes on with the session, and a fault ends it" {
  result = run(`
    session a { x = 5; write k = 1; abort; write j = x; commit; write k = 2; x = 1 / 0; write m = 1 }
    session b after 5 { read y = k; print y }
    `)
  expect result.log == ["a", "a", "a", "b 0"] and result.values == "j=5"
  expect result.totals == Totals { steps: 8, commits: 2, aborts: 1, failures: 1 }
}

test "a session that fails lets in its waiters and its victims, and they don't see its writes" {
  fault = each("1 / 0", "9223372036854775807 + 1")
  result = run("""
    session elder \{ write a = 1; for i in 1 to 5 \{} write b = 1; x = {fault} }
    session victim \{ read n = b exclusive; read m = a; write b = 2; print n, m }
    session waiter \{ read m = a; print m }
    """)
  expect result.log == ["victim rewinds to line 2", "elder", "waiter 0", "victim 0 0"]
  expect result.values == "b=2" and result.totals.failures == 1
}

test "readers that keep polling don't keep a writer out" {
  poll = "while 1 \{ read x = flag; if x \{ x = 1 / 0 } for i in 1 to 7 \{} commit }"
  result =
    run("session a \{{poll}} session b after 5 \{{poll}} session c after 20 \{ write flag = 1 }")
  expect result.values == "flag=1" and result.totals.failures == 2
}

test "a session joins early if nobody is running" {
  expect run("session a after 900 \{ print 1 } session b after 500 \{ print 2 }").log
    == ["b 2", "a 1"]
  expect run("").log == [] and run("session a \{}").log == []
}

test "a loop that finds no key is still a commit, unless its bounds are the wrong way around" {
  expect run("session a \{ for n of k \{} }").log == ["a"]
  expect run("session a \{ for n in 1 to 0 of k \{} }").log == []
}

// With one savepoint, a needless one in the loop would push out the one at line 4.
test "a test that passes only keys that are already locked makes no savepoint" {
  result = run(
    `
      session elder { write a = 1; for i in 1 to 50 {} write b = 1 }
      session younger {
        write k[1] = 1; delete k[2]; write k[3] = 1
        write b = 2
        for n in 1 to 3 of k {}
        read x = a
      }
      `,
    1,
  )
  expect result.log == ["younger rewinds to line 4", "elder", "younger"]
}

test "those that wait in a loop's span are let in from its low end" {
  result = run(`
    session audit { write k[5] = 0; for n of k {} for i in 1 to 50 {} }
    session high after 9 { write k[9] = 1 }
    session middle after 9 { write k[5] = 1 }
    session low after 9 { write k[1] = 1 }
    `)
  expect result.log == ["audit", "low", "middle", "high"]
}

// Each script is run with several limits, in turn and at random.
fn settings_for(seed: Int) -> Settings {
  Settings {
    savepoint_limit: [0, 1, 2, 3, 50][seed % 5],
    seed: if seed % 2 == 0 { seed } else { none },
  }
}

const max_turns = 20_000  // No random script needs a tenth of this.

table model_end(outcome: Outcome) -> model.End {
  :committed(_)                 => :committed
  :aborted                      => :aborted
  :failed(_, :overflow)         => :overflowed
  :failed(_, :division_by_zero) => :divided_by_zero
}

test "a run is the same as its transactions one after another" {
  (batch, has_key_loops) = (each(0..10), each(false, true))
  for seed in batch * 100..batch * 100 + 100 {
    var serial = model.generate(seed, has_key_loops), values = Values(), turns = 0
    programs = script.parse(serial.text)
    var engine = Engine.new(programs, settings_for(seed), values)
    while not engine.is_finished() {
      turns += 1
      expect turns < max_turns
      for event in engine.rehearse_turn(edit values) {
        :ended(ending) = event else continue
        expected = serial.run_transaction(ending.session)
        expect ending.printed == expected.printed
        expect model_end(ending.outcome) == expected.end
        expect Map.of_pairs(values.map((key, value) => (key.indexes[0], value))) == serial.values
      }
    }

    // Whatever wasn't reported did nothing.
    for name in serial.names() {
      expect serial.run_transaction(name) == model.Serial {} and serial.is_done(name)
    }
  }
}

// If victims resumed at once, b and c would take m from each other for ever: b is cheaper than c
// in the circle of all three, and older than c in the circle of those two.
test "two transactions don't rewind each other for ever" {
  result = run(`
    session a { write p = 1; for i in 1 to 5 {} write k = 1 }
    session b { write j = 2; for i in 1 to 40 {} write m = 2; write p = 2 }
    session c { write k = 3; for i in 1 to 20 {} write m = 3; write j = 3 }
    `)
  expect result.values == "j=3 k=3 m=3 p=2"
}

// A whole copy of each running transaction, for each number of steps that it has taken.
type Copies = Map<TransactionId, List<Transaction>>

// Within a loop's test, a transaction has more than the copy made at the start of that step.
data Waiting { holds: holds.Holds, savepoints: List<Size> }

// Random scripts only use these indexes, and the wide gaps that 99 and -99 stand for.
const probes = [Int.min_value(), -99, -1, 0, 1, 2, 3, 4, 5, 99, Int.max_value()]

fn probe(index: Int) -> Key { Key { name: "k", indexes: [index] } }

// What restarting the same victims would have lost. `kept` has the steps that each was left with at
// its last rewind.
data Restarts { steps_lost: Int = 0, kept: Map<TransactionId, Int> = Map() }

// How often the random runs reached the cases that matter.
data Coverage {
  partial: Int = 0,
  downgrades: Int = 0,
  choices: Int = 0,
  queued: Int = 0,
  gave_way: Int = 0,
  several_at_once: Int = 0,
  kept_locks: Int = 0,  // that cost a victim another rewind, after it had resumed
  new_locks: Int = 0,   // that cost it steps that it had kept
  rewinds_into_while: Int = 0,
  overflows: Int = 0,
  divisions_by_zero: Int = 0,
  failed_with_waiters: Int = 0,
  failed_with_victims: Int = 0,
  gaps_contested: Int = 0,
  rewinds_within_tests: Int = 0,
  spans_behind_writers: Int = 0,
}

fn blocks(held: Mode, wanted: Mode) -> Bool {
  held is :exclusive or (held is :shared and wanted is :exclusive)
}

// Checks a deadlock against the spec's words. `waiting` has each transaction as it waited. That and
// the copies of the victim are cut back to where it should now be.
fn check_deadlock(
  broken: Deadlock,
  edit waiting: Map<TransactionId, Waiting>,
  edit copies: Copies,
  edit restarts: Restarts,
  edit coverage: Coverage,
) {
  oldest = broken.waits.map(wait => wait.waiter).min()
  var options = List<(Int, TransactionId, Size)>()
  for index, wait in broken.waits {
    expect wait.blocker == broken.waits[(index + 1) % broken.waits.size].waiter
    history = copies[wait.blocker]
    now = history.size - 1
    if wait.reason is :queued(key) {
      expect waiting[wait.blocker].holds.get(key).mode() is not :exclusive
      coverage.queued += 1
    }

    coverage.gave_way += Int(wait.reason is :gave_way)
    :held(key, wanted) = wait.reason else continue
    expect blocks(waiting[wait.blocker].holds.get(key).mode(), wanted)
    freeing = waiting[wait.blocker].savepoints.filter(steps => {
      steps <= now and not blocks(history[steps].hold(key).mode(), wanted)
    })

    target = freeing.max() else panic("the start frees every lock")
    if wait.blocker != oldest { options.push((now - target, wait.blocker, target)) }
    if wait.blocker == broken.victim {
      coverage.gaps_contested += Int(not waiting[wait.blocker].holds.keys.has(key))
      coverage.rewinds_within_tests += Int(target == now)
      coverage.downgrades += Int(history[target].hold(key).mode() is :shared)

      // A restart would have freed a lock that it kept, and has lost the kept steps already.
      kept = restarts.kept.put(broken.victim, target) else 0
      was_kept = blocks(history[kept].hold(key).mode(), wanted)
      restarts.steps_lost += if was_kept { now - kept } else { now }
      coverage.kept_locks += Int(was_kept and now > kept)
      coverage.new_locks += Int(not was_kept and target < kept)
    }
  }

  (_, victim, target) = options.min_by(option => (option.0, -Int(option.1))) else panic("no victim")
  expect broken.victim == victim
  copies[victim].truncate(target + 1)
  waiting[victim].holds = copies[victim][target].holds
  coverage.partial += Int(target > 0)
  coverage.choices += Int(options.size > 1)
}

// Checks that the lock table agrees with the transactions, that no two of them hold conflicting
// locks, and that all of them could finish in some order.
fn Engine.check_locks(self) {
  for index in probes {
    key = probe(index)
    for id, running in @running {
      mode = running.work.hold(key).mode()
      expect @locks.mode(key, id) == mode
      expect mode is :unlocked
        or @running.all(
          (other, rival) => other == id or not blocks(rival.work.hold(key).mode(), mode)
        )
    }
  }

  var stuck = @running.keys()
  while stuck.find_where(id => stuck.all(other => not @is_behind(id, other))) is some(index) {
    _ = stuck.remove(index)
  }

  expect stuck.is_empty()
  for id, running in @running {
    expect @ready.count(each => each == id) == Int(running.state is :ready)
    expect running.state is :ready or @running.any((other, _) => @is_behind(id, other))
  }
}

fn Engine.is_behind(self, id: TransactionId, other: TransactionId) -> Bool {
  match @running[id].state {
    :ready => false
    :gave_way(to) => to == other
    :wants(key, mode) => {
      (other != id and blocks(@running[other].work.hold(key).mode(), mode))
        or (other < id and mode is :shared and @running[other].state == :wants(key, :exclusive))
    }
  }
}

// A `while` ends with the only kind of jump that goes backward.
fn is_inside_while(code: [script.Instruction], position: Size) -> Bool {
  code[position..].any(instruction => instruction.action is :jump(top) and top < position)
}

// Counts a session's failure. `states` are those of the transactions just before it.
fn Coverage.count_failure(
  edit self,
  fault: Fault,
  states: Map<TransactionId, State>,
  after: Engine,
) {
  woken = after.running.filter_map((id, running) => if running.state is :ready {
    states[id]
  } else {
    none
  })

  @overflows += Int(fault is :overflow)
  @divisions_by_zero += Int(fault is :division_by_zero)
  @failed_with_waiters += Int(woken.any(state => state is :wants(_, _)))
  @failed_with_victims += Int(woken.any(state => state is :gave_way(_)))
}

// If the next turn asks for a span, this takes it as far as its wait, and checks it index by index.
fn Engine.check_next_span(edit self, values: Values, edit coverage: Coverage) {
  id = @next_ready()
  var before = copy @running[id].work
  step = interpreter.step(
    @programs[@running[id].session].code,
    edit before,
    values,
    edit @existing,
  ) catch _ {
    return
  }

  :needs_span(span, mode) = step else return
  stop = @request_span(id, span, mode)

  var expected_stop: Int? = none, has_gained = false
  for index in probes {
    key = probe(index)
    is_wanted =
      span.first <= index <= span.last and expected_stop is none and not before.has_lock(key, mode)
    is_held =
      @running.any((other, rival) => other != id and blocks(rival.work.hold(key).mode(), mode))
    is_behind = mode is :shared
      and @running.any((other, rival) => other < id and rival.state == :wants(key, :exclusive))
    if is_wanted and (is_held or is_behind) { expected_stop = index }
    is_gained = is_wanted and expected_stop is none
    expect @running[id].work.hold(key).mode()
      == if is_gained { mode } else { before.hold(key).mode() }
    has_gained = has_gained or is_gained
    coverage.spans_behind_writers += Int(is_wanted and is_behind and not is_held)

    // It passes no key that it should have stopped at.
    if span.first <= index < span.last and expected_stop is none {
      expect before.value(key, values) is none
    }
  }

  expect stop == expected_stop
  latest = if has_gained and @savepoint_limit > 0 {
    before.steps
  } else {
    before.savepoints.last()?.steps
  }

  expect @running[id].work.savepoints.last()?.steps == latest
}

fn audit(seed: Int, has_key_loops: Bool, edit coverage: Coverage) {
  programs = script.parse(model.generate(seed, has_key_loops).text)
  settings = settings_for(seed)
  var engine = Engine.new(programs, settings, Values())
  var values = Values()
  var copies = Copies()
  var turns = 0
  var restarts = Restarts {}
  while not engine.is_finished() {
    turns += 1
    expect turns < max_turns
    engine.join_sessions()
    states = Map.of_pairs(engine.running.map((id, running) => (id, running.state)))
    var waiting = Map<TransactionId, Waiting>(), ahead = copy engine
    ahead.check_next_span(values, edit coverage)
    for id, running in engine.running {
      edit history = copies.get_or_insert(id, [])
      if history.size == running.work.steps { history.push(running.work) }
      work = ahead.running[id].work
      waiting[id] = Waiting {
        holds: work.holds,
        savepoints: work.savepoints.map(point => point.steps),
      }

      expect work.savepoints.size <= settings.savepoint_limit + 1
    }

    var victims = List<TransactionId>()
    for event in engine.rehearse_turn(edit values) {
      match event {
        :ended(ending) => if ending.outcome is :failed(_, fault) {
          coverage.count_failure(fault, states, engine)
        }
        :deadlock(broken) => {
          check_deadlock(broken, edit waiting, edit copies, edit restarts, edit coverage)
          victims.push(broken.victim)
        }
      }
    }

    coverage.several_at_once += Int(victims.size > 1)
    for victim in victims {
      (now, then) = (engine.running[victim].work, copies[victim][copies[victim].size - 1])
      expect (now.position, now.variables, now.steps, now.holds.keys, now.printed)
        == (then.position, then.variables, then.steps, then.holds.keys, then.printed)
      expect probes.all(index => now.hold(probe(index)).mode() == then.hold(probe(index)).mode())
      code = programs[engine.running[victim].session].code
      coverage.rewinds_into_while += Int(is_inside_while(code, now.position))
    }

    engine.check_locks()
  }

  totals = engine.totals
  expect totals.steps_lost_by_restarts == restarts.steps_lost
  expect totals.steps_lost <= totals.steps_lost_by_restarts
  expect settings.savepoint_limit > 0 or totals.steps_lost == totals.steps_lost_by_restarts
}

test "every deadlock of a random run is found, and broken by the rules" {
  set_time_limit(120s)
  var coverage = Coverage {}
  for seed in 0..1500 { audit(seed, false, edit coverage) }
  Coverage { partial, downgrades, choices, queued, gave_way, several_at_once, .. } = coverage
  expect [partial, downgrades, choices, queued, gave_way, several_at_once].all(count => count > 0)
  expect coverage.rewinds_into_while > 20
  expect coverage.kept_locks > 20 and coverage.new_locks > 20
  expect coverage.overflows > 20 and coverage.divisions_by_zero > 20
  expect coverage.failed_with_waiters > 20 and coverage.failed_with_victims > 20
}

test "with loops over keys too, each span and each deadlock of a random run keeps to the rules" {
  set_time_limit(120s)
  var coverage = Coverage {}
  for seed in 0..700 { audit(seed, true, edit coverage) }
  expect coverage.gaps_contested > 20 and coverage.rewinds_within_tests > 20
  expect coverage.spans_behind_writers > 20 and coverage.downgrades > 20
  expect coverage.kept_locks > 20 and coverage.new_locks > 20 and coverage.failed_with_waiters > 20
}

// Returns an engine with the transactions 0 to 7, given pairs of a transaction and a key's index.
// The holders share their keys, and the writers are waiting for theirs.
fn stalled(holders: [(Int, Int)], writers: [(Int, Int)]) -> Engine {
  var engine = Engine.new([], Settings { savepoint_limit: 0 }, Values())
  for _ in 0..8 { engine.begin(0, Transaction.new(0, [], 0)) }
  for (id, index) in holders {
    _ = engine.request_lock(TransactionId(id), probe(index), :shared, Values())
  }

  for (id, index) in writers {
    engine.running[TransactionId(id)].state = :wants(probe(index), :exclusive)
    engine.locks.request(probe(index), Request { owner: TransactionId(id), mode: :exclusive })
  }

  engine
}

// Returns the waiters of the circle through 0, in a graph of (waiter, blocker) pairs.
fn circle_in(edges: [(Int, Int)]) -> List<Int>? {
  engine = stalled(
    holders: edges.map(((waiter, blocker)) => (blocker, waiter)),
    writers: Set.of(edges.map(edge => edge.0)).map(waiter => (waiter, waiter)),
  )

  var effort = Effort {}
  found = try engine.find_circle(TransactionId(0), Set(), edit effort)
  found.map(id => Int(id))
}

test "the shortest circle through the start is found" {
  expect circle_in([(0, 1), (1, 2), (2, 0)]) == [0, 1, 2]
  expect circle_in([(0, 1), (1, 2), (2, 0), (0, 3), (3, 0)]) == [0, 3]
  expect circle_in([(0, 1), (0, 2), (1, 3), (2, 3)]) is none
  expect circle_in([(0, 1), (1, 2), (2, 1)]) is none
}

// 0 waits for the writers 1 to 6, who take turns between two keys that 7 holds.
test "a key's holders are listed once, wherever its writers come in the search" {
  writers = [1, 2, 3, 4, 5, 6]
  engine = stalled(
    holders: writers.map(id => (id, 9)) + [(7, 0), (7, 1)],
    writers: writers.map(id => (id, id % 2)) + [(0, 9)],
  )

  var effort = Effort {}
  expect engine.find_circle(TransactionId(0), Set(), edit effort) is none
  expect effort.spent == [0, 1, 2, 7].sum(id => engine.count_blockers(TransactionId(id)))
}

test "the search looks backward each time that its effort doubles" {
  var effort = Effort {}
  expect [16, 1, 17, 1, 765].map(count => effort.spend(count)) == [none, 2, none, 4, 100]
}

fn Engine.is_in_circle(self, start: TransactionId) -> Bool {
  var ahead = @running.keys().filter(id => @is_behind(start, id))
  while @running.keys()
        .first_where(id => not ahead.has(id) and ahead.any(near => @is_behind(near, id)))
      is some(id) {
    ahead.push(id)
  }

  ahead.has(start)
}

// If the next turn asks for a lock, this takes it as far as its wait, and breaks no circle.
fn Engine.begin_next_wait(edit self, values: Values) -> Bool {
  @join_sessions()
  id = @next_ready()
  code = @programs[@running[id].session].code
  step = interpreter.step(code, edit @running[id].work, values, edit @existing) catch _ {
    return false
  }

  (key, mode) = match step {
    :needs_lock(key, mode) => (key, mode)
    :needs_span(span, mode) => (span.key(@request_span(id, span, mode) else return false), mode)
    else => return false
  }

  @running[id].state = :wants(key, mode)
  @locks.request(key, Request { owner: id, mode })
  @grant(key)
  @running[id].state is not :ready
}

// Random runs are too small for the engine to look backward much by itself.
test "looking backward rules out a circle just where there's none, if it has the budget" {
  var circles = 0, given_up = 0
  for seed in 0..200 {
    programs = script.parse(model.generate(seed, seed % 4 >= 2).text)
    var engine = Engine.new(programs, settings_for(seed), Values()), values = Values()
    while not engine.is_finished() {
      var ahead = copy engine
      if ahead.begin_next_wait(values) {
        for id, _ in ahead.running {
          (is_in_circle, is_quickly_ruled_out) =
            (ahead.is_in_circle(id), ahead.rules_out_circle(id, 5))
          expect ahead.rules_out_circle(id, 1000) == not is_in_circle
          expect not (is_in_circle and is_quickly_ruled_out)
          circles += Int(is_in_circle)
          given_up += Int(not is_in_circle and not is_quickly_ruled_out)
        }
      }

      _ = engine.rehearse_turn(edit values)
    }
  }

  expect circles > 100 and given_up > 100
}

// Returns a script in which the last wait of `hub` closes several circles at once. They have no
// other member in common, and their lengths, their members' ages and their costs are random.
fn circles_with_a_hub(seed: Int) -> Text {
  var rng = random.new(seed), sessions = List<Text>(), hub = ""
  for circle in 0..2 + rng.below(3) {
    size = 1 + rng.below(3)
    for at in 0..size {
      lock = if at == 0 { "read x = shared" } else { "write k[{circle}][{at}] = 1" }
      wait = "write k[{circle}][{at + 1}] = 1"
      body = "{idle(rng.below(10))} {lock} {idle(60 + rng.below(100))} {wait}"
      sessions.push("session s{circle}_{at} \{ {body} }")
    }

    hub.add("write k[{circle}][{size}] = 1 {idle(rng.below(10))} ")
  }

  // The gate holds the hub back until the others are waiting.
  sessions.push("session hub \{ {hub} {idle(rng.below(150))} read x = gate; write shared = 1 }")
  rng.shuffle(edit sessions)
  "session gate \{ write gate = 1 {idle(200)} } {sessions.join("\n")}"
}

fn idle(rounds: Int) -> Text { "for i in 1 to {rounds} \{}" }

test "when one wait closes several circles, each of them loses just one member's work" {
  var by_hub = 0, by_others = 0
  for seed in 0..300 {
    programs = script.parse(circles_with_a_hub(seed))
    var engine = Engine.new(programs, Settings { savepoint_limit: [0, 1, 16][seed % 3] }, Values())
    var broken = List<Deadlock>()
    while broken.is_empty() {
      for event in engine.turn(Values()) {
        if event is :deadlock(circle) { broken.push(circle) }
      }
    }

    engine.check_locks()
    victims = broken.map(circle => circle.victim)
    for circle in broken {
      expect circle.members.count(member => victims.has(member.id)) == 1
    }

    if victims.size == 1 { by_hub += 1 } else { by_others += 1 }
  }

  expect by_hub > 20 and by_others > 20
}
