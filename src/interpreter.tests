import ./keys { Change }

fn key(name: Str) -> Key { Key { name } }

// Runs statements up to the end of their first transaction, and grants each lock that they need.
fn run_alone(statements: Str) -> (Transaction, Step) {
  program = script.parse("session a \{ {statements} }")[0]
  committed = Map.of_pairs([(key("ten"), 10)])
  var work = Transaction.new(0, List.filled(program.variable_count, 0), 0)
  var existing = KeyIndex.new(script.key_loop_shapes([program]))
  loop {
    match step(program.code, edit work, committed, edit existing) {
      :ran => {}
      :needs_lock(wanted, mode) => work.acquire(wanted, mode)
      :needs_span(span, mode) => _ = work.acquire_span(span, mode)
      ending => return (work, ending)
    }
  }
}

fn printed(statements: Str) -> Text { run_alone(statements).0.printed.join(", ") }

test "loops" {
  expect printed("for i in 1 to 2 \{ for j in i to 2 \{ print i, j } }") == "1 1, 1 2, 2 2"
  expect printed("for i in 2 to 1 \{ print i }") == ""
  expect printed("n = 2; for i in 1 to n \{ n = 9; print i }") == "1, 2"
  expect printed("top = 9223372036854775807; for i in top to top \{ print i - top }") == "0"
  expect printed("n = 3; while n \{ if n == 2 \{ print 0 } else \{ print n } n = n - 1 }")
    == "3, 0, 1"
}

test "a loop over keys works out its bounds and indexes once" {
  keys = "write k[1][2] = 0; write k[1][3] = 0; write k[1][4] = 0; write k[2][9] = 0; n = 1"
  expect printed("{keys}; for n in n to n + 2 of k[n] \{ print n } print n") == "2, 3, 3"
  expect printed("{keys}; for n in 5 to 9 of k[n] \{ print 0 } print n") == "1"
  expect run_alone("for n in 2 to 1 of k[1 / 0] \{}") fails :division_by_zero
}

test "a loop over keys reaches both ends of the numbers, and `of` is still a name" {
  keys = "of = 9223372036854775807; write of[of][of] = 1; write of[of][-of - 1] = 1"
  expect printed("{keys}; for of {each("", "in -of - 1 to of")} of of[of] \{ print of }")
    == "-9223372036854775808, 9223372036854775807"
}

test "a test locks up to the key that it finds, or else its upper bound" {
  for (text, modes) in [
    ("for n in 1 to 4 of k \{ commit }", "usuuuu"),
    ("for n in 1 to 4 of k exclusive \{}", "ueeeuu"),
    ("for n in 4 to 1 of k \{}", "uuuuuu"),
  ] {
    (work, _) = run_alone("write k[2] = 0; {text}")
    held = [0, 1, 3, 4, 5, 99].map(index => work.hold(Key { name: "k", indexes: [index] }).mode())
    expect held.map(mode => "{mode.name[..1]}").join("") == modes
  }
}

test "only the first branch that holds is taken" {
  branches = `if i < 2 { print "low" } else if i < 3 { print "middle" } else { print "high" }`
  expect printed("for i in 1 to 3 \{ {branches} }") == "low, middle, high"
}

test "a transaction reads its own writes, and a missing key is 0" {
  expect printed("read x = ten; read y = other; print x, y") == "10 0"
  expect printed("write ten = 11; read x = ten; delete ten; read y = ten; print x, y") == "11 0"
}

test "each statement takes the weakest lock that it needs" {
  (work, _) =
    run_alone("read x = a; read x = b exclusive; read x = c; write c = 1; read x = c; delete d")
  expect ["a", "b", "c", "d", "e"].map(name => work.hold(key(name)).mode())
    == [:shared, :exclusive, :exclusive, :exclusive, :unlocked]
  expect work.changes()
    == [Change { key: key("c"), value: 1 }, Change { key: key("d"), value: none }]
}

test "statements and tests are steps, and jumps aren't" {
  expect run_alone("for i in 1 to 3 \{ write k = i }").0.steps == 7
  expect run_alone("n = 2; while n \{ n = n - 1 }").0.steps == 6
}

test "the ways to end" {
  expect run_alone("commit; x = 1").1 == :committed
  expect run_alone("abort").1 == :aborted
  expect run_alone("").1 == :reached_end
  expect run_alone("write k[1 / 0] = 1") fails :division_by_zero
}
