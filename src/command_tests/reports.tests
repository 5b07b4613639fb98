// What `run` and `compare` say about deadlocks, and about the steps that were saved.
import server/scenarios { run_command, write_file }
import ../main { printed, with_tool }
import ../model

test "the example reports each rewind, and the steps saved" with scenarios {
  with_tool(() => {
    expect run_command("run db setup -q")
      == printed("2,001 steps, 0 deadlocks: 1 committed, 0 aborted, 0 failed")
    expect run_command("run db interest") == printed(`
      deadlock: interest waits for fees on account[557], fees waits for interest on account[556]
        interest is the oldest
        fees rewinds to line 12, and loses 4 of 1,778 steps
      deadlock: interest waits for fees on account[558], fees has given way to interest
        interest is the oldest
        fees rewinds to line 12, and loses 148 of 1,774 steps
      deadlock: interest waits for fees on account[595], fees has given way to interest
        interest is the oldest
        fees rewinds to line 12, and loses 128 of 1,626 steps
      interest committed 600 writes after 1,801 steps
      fees: took 1000
      fees committed 501 writes after 2,004 steps
      4,085 steps, 3 deadlocks: 2 committed, 0 aborted, 0 failed
      rewinds lost 280 steps where restarting the same victims would have lost 1,778: 1,498 steps saved
      `)

    accounts = List.filled_by(1000, index => {
      number = index + 1
      "account[{number}] = {if number <= 500 { 505 } else if number <= 600 { 503 } else { 498 }}\n"
    })

    expect run_command("show db") == printed("{accounts.join("")}income = 1000")
  })
}

test "a run says that its estimate is for restarting the same victims" with scenarios {
  text = `
    session elder { write a = 1; for i in 1 to 5 {} write b = 1 }
    session younger {
      for i in 1 to 2 {}
      write b = 2
      write a = 2
    }
    `
  with_tool(() => {
    expect run_command("run db -", input: text) == printed(`
      deadlock: elder waits for younger on b, younger waits for elder on a
        elder is the oldest
        younger rewinds to line 4, and loses 1 of 4 steps
      elder committed 2 writes after 8 steps
      younger committed 2 writes after 5 steps
      14 steps, 1 deadlock: 2 committed, 0 aborted, 0 failed
      rewinds lost 1 step where restarting the same victims would have lost 4: 3 steps saved
      `)
  })
}

test "the report says what each member of a circle would lose" with scenarios {
  text = `
    session a { for i in 1 to 5 {} write k = 1 }
    session b { read x = k; for i in 1 to 20 {} write j = 2 }
    session c { write j = 3; for i in 1 to 10 {} read x = k }
    `
  with_tool(() => {
    lines = run_command("run db -", input: text).stdout.lines().map(line => "{line}")
    expect lines[..4] == [
      "deadlock: b waits for c on j, c queues behind a on k, a waits for b on k",
      "  a is the oldest",
      "  b would lose 22 of 22 steps",
      "  c rewinds to line 3, and loses 12 of 12 steps",
    ]
  })
}

test "compare runs both ways from the saved data, and saves nothing" with scenarios {
  with_tool(() => {
    _ = run_command("run db setup")
    before = run_command("show db")
    expect run_command("compare db interest") == printed(`
      with rewinds:  4,085 steps, 3 deadlocks: 2 committed, 0 aborted, 0 failed
      with restarts: 5,583 steps, 1 deadlock: 2 committed, 0 aborted, 0 failed
      rewinds lost 280 steps and full restarts lost 1,778: 1,498 steps saved
      `)
    expect run_command("show db") == before

    // This loops once for each unit of a saved balance, and then again for its own commit.
    text =
      "session a \{ read n = account[1]; write k = n; commit; read n = k; for i in 1 to n \{} }"
    expect run_command("compare db -", input: text).stdout.starts_with("with rewinds:  505 steps")
  })
}

// Returns the number that follows these words in a report's last line.
fn figure_after(report: Str, words: Str) -> Int? {
  rest = try (try report.lines().last()).cut_text(words).1
  (try rest.words().first()).replace(",", "").trim_suffix(":").to_int()
}

test "only compare gives a cost of full restarts, and it's what they really lose" with scenarios {
  with_tool(() => {
    var misestimated = 0
    for seed in 0..40 {
      write_file("drawn", model.generate(seed).text)
      for folder in ["rewound", "restarted"] { _ = run_command("run {folder}{seed} -") }
      compared = run_command("compare rewound{seed} drawn").stdout
      rewound = run_command("run rewound{seed} drawn -q").stdout
      restarted = run_command("run restarted{seed} drawn -q --savepoints 0").stdout

      measured = figure_after(restarted, "rewinds lost") else continue
      expect figure_after(compared, "full restarts lost") == measured
      expect not rewound.contains("full restarts")
      estimate = figure_after(rewound, "restarting the same victims would have lost")
      expect estimate is not none
      misestimated += Int(estimate != measured)
    }

    expect misestimated > 3
  })
}

test "more savepoints lose less, and a seed repeats its run" with scenarios {
  with_tool(() => {
    expect run_command("compare db interest --savepoints 0").stdout.ends_with(": 0 steps saved\n")
    expect run_command("compare db interest --savepoints 1000").stdout.contains("lost 176 steps")

    seeded = run_command("compare db interest --seed 7")
    expect seeded == run_command("compare db interest --seed 7")
    expect seeded != run_command("compare db interest --seed 6")
  })
}

test "the steps that a victim kept aren't counted again if it's rewound further" with scenarios {
  text = `
    session a { write z = 1; for i in 1 to 20 {} write k = 1 }
    session b { for i in 1 to 21 {} write k = 2; write p = 2 }
    session c { for i in 1 to 10 {} write p = 3; write k = 3; write z = 3 }
    `
  with_tool(() => {
    expect run_command("run db -", input: text) == printed(`
      deadlock: a waits for c on k, c waits for a on z
        a is the oldest
        c rewinds to line 3, and loses 1 of 13 steps
      a committed 2 writes after 23 steps
      deadlock: b waits for c on p, c waits for b on k
        b is the oldest
        c rewinds to line 3, and loses 1 of 12 steps
      b committed 2 writes after 24 steps
      c committed 3 writes after 14 steps
      63 steps, 2 deadlocks: 3 committed, 0 aborted, 0 failed
      rewinds lost 2 steps where restarting the same victims would have lost 13: 11 steps saved
      `)
    expect run_command("compare db -", input: text) == printed(`
      with rewinds:  63 steps, 2 deadlocks: 3 committed, 0 aborted, 0 failed
      with restarts: 74 steps, 1 deadlock: 3 committed, 0 aborted, 0 failed
      rewinds lost 2 steps and full restarts lost 13: 11 steps saved
      `)
  })
}
