import ./model

// What a run did. `log` has its endings and rewinds in order.
data Run { log: List<Text>, values: Text, totals: Totals }

fn run(text: Str, savepoint_limit: Size = 16) -> Run {
  programs = script.parse(text)
  var engine = Engine.new(programs, Settings { savepoint_limit })
  var values = Values(), log = List<Text>()
  while not engine.is_finished() {
    for event in engine.turn(values) {
      match event {
        :deadlock(broken) => log.push("{broken.names[broken.victim]} rewinds to line {broken.line}")
        :ended(ending) => {
          if ending.outcome is :committed(changes) { keys.apply(edit values, changes) }
          log.push(([ending.session] + ending.printed).join(" "))
        }
      }
    }
  }

  entries = values.map((key, value) => "{key}={value}")
  Run { log, values: entries.sorted().join(" "), totals: engine.totals }
}

const crossing = `
  session elder { write a = 1; for i in 1 to 50 {} write b = 1 }
  session younger {
    for i in 1 to 10 { read n = tally; write tally = n + 1; print n }
    write b = 2
    write a = 2
  }
  `

test "a victim keeps the work that it did before the contested lock" {
  result = run(crossing)
  expect result.log == ["younger rewinds to line 4", "elder", "younger 0 1 2 3 4 5 6 7 8 9"]
  expect result.values == "a=2 b=2 tally=10"
  expect result.totals
    == Totals { steps: 97, commits: 2, deadlocks: 1, steps_lost: 1, steps_lost_by_restarts: 42 }
}

test "with no savepoints it restarts, and prints nothing twice" {
  result = run(crossing, 0)
  expect result.log == ["younger rewinds to line 3", "elder", "younger 0 1 2 3 4 5 6 7 8 9"]
  expect result.values == "a=2 b=2 tally=10"
  expect result.totals.steps_lost == 42
}

test "the cheapest of three gives way, though the oldest would lose less" {
  result = run(`
    session elder { for i in 1 to 30 {} write a = 1; write b = 1 }
    session middle { for i in 1 to 20 {} write b = 2; for i in 1 to 20 {} write c = 2 }
    session younger { write c = 3; for i in 1 to 50 {} write a = 3 }
    `)
  expect result.log == ["middle rewinds to line 2", "elder", "younger", "middle"]
}

test "two readers that both upgrade lose no update" {
  result =
    run("session a \{ read n = k; write k = n + 1 } session b \{ read n = k; write k = n + 1 }")
  expect result.log == ["b rewinds to line 1", "a", "b"] and result.values == "k=2"
}

test "a victim is rewound further if the oldest needs another of its locks" {
  result = run(`
    session elder { write z = 1; for i in 1 to 9 {} write b = 1; write a = 1 }
    session younger {
      x = 1; write a = 2
      write b = 2; write z = 2
    }
    `)
  expect result.log
    == ["younger rewinds to line 4", "younger rewinds to line 3", "elder", "younger"]
  expect (result.totals.steps_lost, result.totals.steps_lost_by_restarts) == (2, 3)
}

test "a circle can pass through a queue" {
  result = run(`
    session writer { for i in 1 to 5 {} write k = 1 }
    session holder { read x = k; for i in 1 to 20 {} write j = 2 }
    session reader { write j = 3; for i in 1 to 10 {} read x = k; print x }
    `)
  expect result.log == ["reader rewinds to line 3", "holder", "writer", "reader 1"]
}

test "age belongs to a transaction, and not to its session" {
  result = run(`
    session first { commit; write a = 1; for i in 1 to 5 {} write b = 1 }
    session second { write b = 2; for i in 1 to 5 {} write a = 2 }
    `)
  expect result.log == ["first", "first rewinds to line 1", "second", "first"]
}

test "an abort goes on with the session, and a fault ends it" {
  result = run(`
    session a { x = 5; write k = 1; abort; write j = x; commit; write k = 2; x = 1 / 0; write m = 1 }
    session b after 5 { read y = k; print y }
    `)
  expect result.log == ["a", "a", "a", "b 0"] and result.values == "j=5"
  expect result.totals == Totals { steps: 8, commits: 2, aborts: 1, failures: 1 }
}

test "readers that keep polling don't keep a writer out" {
  poll = "while 1 \{ read x = flag; if x \{ x = 1 / 0 } for i in 1 to 7 \{} commit }"
  result =
    run("session a \{{poll}} session b after 5 \{{poll}} session c after 20 \{ write flag = 1 }")
  expect result.values == "flag=1" and result.totals.failures == 2
}

test "a session joins early if nobody is running" {
  expect run("session a after 900 \{ print 1 } session b after 500 \{ print 2 }").log
    == ["b 2", "a 1"]
  expect run("").log == [] and run("session a \{}").log == []
}

// Each script is run with several limits, in turn and at random.
fn settings_for(seed: Int) -> Settings {
  Settings {
    savepoint_limit: [0, 1, 2, 3, 50][seed % 5],
    seed: if seed % 2 == 0 { seed } else { none },
  }
}

const max_turns = 20_000  // No random script needs a tenth of this.

test "a run is the same as its transactions one after another" {
  batch = each(0..10)
  for seed in batch * 100..batch * 100 + 100 {
    var serial = model.generate(seed), values = Values(), turns = 0
    programs = script.parse(serial.text)
    var engine = Engine.new(programs, settings_for(seed))
    while not engine.is_finished() {
      turns += 1
      expect turns < max_turns
      for event in engine.turn(values) {
        :ended(ending) = event else continue
        expected = serial.run_transaction(ending.session)
        expect ending.printed == expected.printed
        expect (ending.outcome is :aborted) == expected.is_aborted
        if ending.outcome is :committed(changes) { keys.apply(edit values, changes) }
        expect Map.of_pairs(values.map((key, value) => (key.indexes[0], value))) == serial.values
      }
    }

    // Whatever wasn't reported did nothing.
    for name in serial.names() {
      expect serial.run_transaction(name) == model.Serial {} and serial.is_done(name)
    }
  }
}
