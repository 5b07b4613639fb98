// These tests run the real main on a simulated machine.
import server/scenarios {
  CommandResult, check_all_or_nothing, check_concurrent, main_host, power_loss, run_command,
  write_file,
}
import ./model

const setup: [u8] = embed "../examples/setup.txt"
const interest: [u8] = embed "../examples/interest.txt"
const log_files: List<Text> = ["db/commits.0", "db/commits.1"]

// Runs a test's commands on a machine with the example scripts, and an empty database in db.
fn with_tool(scene: fn()) {
  scenarios.run(main, autostart: false, files: [("setup", setup), ("interest", interest)], () => {
    expect run_command("run db -").exit_code == 0
    scene()
  })
}

fn printed(lines: Str) -> CommandResult { CommandResult { stdout: "{lines}\n" } }

fn refused(exit_code: Int, message: Str) -> CommandResult {
  CommandResult { exit_code, stderr: "rewind: {message}\n" }
}

test "the example reports each rewind, and the steps saved" with scenarios {
  with_tool(() => {
    expect run_command("run db setup -q")
      == printed("2,001 steps, 0 deadlocks: 1 committed, 0 aborted, 0 failed")
    expect run_command("run db interest") == printed(`
      deadlock: interest waits for fees on account[557], fees waits for interest on account[556]
        interest is the oldest
        fees rewinds to line 12, and loses 4 of 1,778 steps
      deadlock: interest waits for fees on account[558], fees has given way to interest
        interest is the oldest
        fees rewinds to line 12, and loses 148 of 1,774 steps
      deadlock: interest waits for fees on account[595], fees has given way to interest
        interest is the oldest
        fees rewinds to line 12, and loses 128 of 1,626 steps
      interest committed 600 writes after 1,801 steps
      fees: took 1000
      fees committed 501 writes after 2,004 steps
      4,085 steps, 3 deadlocks: 2 committed, 0 aborted, 0 failed
      rewinds lost 280 steps where restarting the same victims would have lost 1,778: 1,498 steps saved
      `)

    accounts = List.filled_by(1000, index => {
      number = index + 1
      "account[{number}] = {if number <= 500 { 505 } else if number <= 600 { 503 } else { 498 }}\n"
    })

    expect run_command("show db") == printed("{accounts.join("")}income = 1000")
  })
}

test "a run says that its estimate is for restarting the same victims" with scenarios {
  text = `
    session elder { write a = 1; for i in 1 to 5 {} write b = 1 }
    session younger {
      for i in 1 to 2 {}
      write b = 2
      write a = 2
    }
    `
  with_tool(() => {
    expect run_command("run db -", input: text) == printed(`
      deadlock: elder waits for younger on b, younger waits for elder on a
        elder is the oldest
        younger rewinds to line 4, and loses 1 of 4 steps
      elder committed 2 writes after 8 steps
      younger committed 2 writes after 5 steps
      14 steps, 1 deadlock: 2 committed, 0 aborted, 0 failed
      rewinds lost 1 step where restarting the same victims would have lost 4: 3 steps saved
      `)
  })
}

test "the report says what each member of a circle would lose" with scenarios {
  text = `
    session a { for i in 1 to 5 {} write k = 1 }
    session b { read x = k; for i in 1 to 20 {} write j = 2 }
    session c { write j = 3; for i in 1 to 10 {} read x = k }
    `
  with_tool(() => {
    lines = run_command("run db -", input: text).stdout.lines().map(line => "{line}")
    expect lines[..4] == [
      "deadlock: b waits for c on j, c queues behind a on k, a waits for b on k",
      "  a is the oldest",
      "  b would lose 22 of 22 steps",
      "  c rewinds to line 3, and loses 12 of 12 steps",
    ]
  })
}

test "a queue is served oldest first, and not in the order that it was joined" with scenarios {
  text = `
    session first { write till = 1; for i in 1 to 20 {} }
    session slow { for i in 1 to 8 {} read t = till exclusive; write till = t * 10 + 2; print t }
    session middle { for i in 1 to 4 {} read t = till exclusive; write till = t * 10 + 3; print t }
    session quick { read t = till exclusive; write till = t * 10 + 4; print t }
    session last after 100 { read t = till; print t }
    `
  with_tool(() => {
    expect run_command("run db -", input: text) == printed(`
      first committed 1 write after 22 steps
      slow: 1
      slow committed 1 write after 12 steps
      middle: 12
      middle committed 1 write after 8 steps
      quick: 123
      quick committed 1 write after 3 steps
      last: 1234
      last committed 0 writes after 2 steps
      47 steps, 0 deadlocks: 5 committed, 0 aborted, 0 failed
      `)
  })
}

test "a writer gets in after the readers before it, and before those behind it" with scenarios {
  report = "for n of account \{ read b = account[n] }"
  teller = "read b = account[n] exclusive; write account[n] = b - f; print b, f"
  text = """
    session open \{ write fee = 1; for i in 1 to 8 \{ write account[i] = 100 } }
    session r1 after 1000 \{ {report} }
    session r2 after 1000 \{ {report} }
    session t1 after 1000 \{ read f = fee; for j in 1 to 4 \{} n = 1 % 2 + 1; {teller} }
    session t2 after 1000 \{ read f = fee; for j in 1 to 4 \{} n = 2 % 2 + 1; {teller} }
    session t3 after 1000 \{ read f = fee; for j in 1 to 4 \{} n = 3 % 2 + 1; {teller} }
    session boss after 1000 \{ for j in 1 to 5 \{} write fee = 3 }
    session q1 after 1000 \{ for j in 1 to 7 \{} read f = fee; print f }
    session q2 after 1000 \{ for j in 1 to 7 \{} read f = fee; print f }
    """
  with_tool(() => {
    expect run_command("run db -", input: text) == printed(`
      open committed 9 writes after 18 steps
      r1 committed 0 writes after 17 steps
      r2 committed 0 writes after 17 steps
      t2: 100 1
      t2 committed 1 write after 10 steps
      t1: 100 1
      t1 committed 1 write after 10 steps
      t3: 99 1
      t3 committed 1 write after 10 steps
      boss committed 1 write after 7 steps
      q1: 3
      q1 committed 0 writes after 10 steps
      q2: 3
      q2 committed 0 writes after 10 steps
      109 steps, 0 deadlocks: 9 committed, 0 aborted, 0 failed
      `)
  })
}

test "a session that fails loses only its open transaction" with scenarios {
  text = "session a \{ write k = 1; commit; write k = 2; abort\n write j = 3; print 4; x = 1 / 0 }"
  with_tool(() => {
    expect run_command("run db -", input: text) == CommandResult {
      exit_code: 1,
      stdout: `
        a committed 1 write after 2 steps
        a aborted after 2 steps
        a: 4
        a failed at line 2: division by zero
        6 steps, 0 deadlocks: 1 committed, 1 aborted, 1 failed

        `,
    }

    expect run_command("show db") == printed("k = 1")
  })
}

test "a bad script or option runs nothing, and makes no database" with scenarios {
  with_tool(() => {
    expect run_command("run new -", input: "session a \{ write k = 1; commit; write }")
      == refused(2, "-:1:40: expected a key")
    expect run_command("run new -", input: [0xff]) == refused(2, "-: it isn't UTF-8")
    expect run_command("run new nothing") == refused(2, "nothing: no such file or folder")
    expect run_command("run new setup --savepoints=-1").exit_code == 2
    expect run_command("show new") == refused(3, "new: there's no database there")
  })
}

test "a lone carriage return ends a comment, and counts as a line" with scenarios {
  opening = "# Opens two accounts.\rsession open \{\r  write account[1] = 100 # the first\r"
    + "  write account[2] = 50\r}\r"
  transfer = "session move \{\r\n  read a = account[1]; read b = account[2]\n"
    + "  write account[1] = a - 30 # out\r  write account[2] = b + 30 # in\r\n  commit\n\r"
    + "  read b = account[2]; print \"has\", b; commit\r  print b / 0\n}\n"
  with_tool(() => {
    expect run_command("run db -", input: opening) == printed(`
      open committed 2 writes after 2 steps
      2 steps, 0 deadlocks: 1 committed, 0 aborted, 0 failed
      `)
    expect run_command("run db -", input: transfer) == CommandResult {
      exit_code: 1,
      stdout: `
        move committed 2 writes after 5 steps
        move: has 80
        move committed 0 writes after 3 steps
        move failed at line 8: division by zero
        8 steps, 0 deadlocks: 2 committed, 0 aborted, 1 failed

        `,
    }

    expect run_command("run db -", input: "# A value is missing.\rsession a \{\r\n  write k =\r}\r")
      == refused(2, "-:4:1: expected a value")
    expect run_command("show db") == printed("account[1] = 70\naccount[2] = 80")
  })
}

test "a loop whose body sets its variable is a mistake, and nothing runs" with scenarios {
  with_tool(() => {
    write_file(
      "job",
      `
        session a {
          for i in 1 to 3 {
            write branch[i] = 1
            for i in 1 to 5 { write account[i] = 1 }
          }
        }
        `,
    )
    expect run_command("run db job")
      == refused(2, "job:4:9: `i` is the variable of the loop on line 2")

    never_run = `
      session fine { print 1 }
      session a {
        for i in 1 to 3 {
          for j in 1 to 2 {
            while 0 { read i = k[j] }
          }
        }
      }
      `
    expect run_command("run db -", input: never_run)
      == refused(2, "-:5:22: `i` is the variable of the loop on line 3")

    skipping = `
      session a {
        for n in 1 to 9 {
          if n > 0 { print n } else { n = n + 3 }
        }
      }
      `
    expect run_command("{each("run", "compare")} db -", input: skipping)
      == refused(2, "-:3:33: `n` is the variable of the loop on line 2")
    expect run_command("show db") == CommandResult {}
  })
}

test "a loop's variable can be set around it, be in its bounds and serve a later loop"
    with scenarios {
  text = `
    session a {
      i = 2; n = 3
      for i in i to n { n = 9; print i }
      i = i + 10
      print i
      for i in 1 to 1 { for j in i to 2 { print i, j } }
    }
    `
  with_tool(() => {
    expect run_command("run db -", input: text) == printed(`
      a: 2
      a: 3
      a: 13
      a: 1 1
      a: 1 2
      a committed 0 writes after 18 steps
      18 steps, 0 deadlocks: 1 committed, 0 aborted, 0 failed
      `)
  })
}

test "a loop over keys visits those with its name, its indexes and one more" with scenarios {
  accounts = `
    session setup {
      write account[4000000017] = 300; write account[-5] = 0; write account[12] = 100
      write account[9223372036854775807] = 7; write account[40] = 1
      write account = 1; write account[13][1] = 1; write accounts[14] = 1
      write entry[12][20270105] = 60; write entry[12][20270201] = 40; write entry[4000000017][20270131] = 300
      commit
      delete account[40]
      for n of account { read b = account[n]; print n, b }
      print "last", n
    }
    `
  january = `
    session january {
      for n in 0 to 9999999999 of account {
        of = n
        for day in 20270101 to 20270131 of entry[of] { of = 0; print n, day }
      }
      for n of entry { print "never" }
      for n in 13 to 12 of account { print "never" }
      print n, day
    }
    `
  with_tool(() => {
    expect run_command("run db -", input: accounts) == printed(`
      setup committed 11 writes after 12 steps
      setup: -5 0
      setup: 12 100
      setup: 4000000017 300
      setup: 9223372036854775807 7
      setup: last 9223372036854775807
      setup committed 1 write after 15 steps
      27 steps, 0 deadlocks: 2 committed, 0 aborted, 0 failed
      `)
    expect run_command("run db -", input: january) == printed(`
      january: 12 20270105
      january: 4000000017 20270131
      january: 4000000017 20270131
      january committed 0 writes after 16 steps
      16 steps, 0 deadlocks: 1 committed, 0 aborted, 0 failed
      `)
  })
}

test "a loop over keys sees its body's writes, and goes on after a commit or an abort"
    with scenarios {
  text = `
    session a {
      write job[10] = 1; write job[20] = 1; write job[30] = 1
      for n of job exclusive {
        print n
        if n == 10 { write job[5] = 1; write job[15] = 1; delete job[20]; commit }
        if n == 15 { write job[16] = 1; delete job[30]; abort }
      }
    }
    `
  with_tool(() => {
    expect run_command("run db -", input: text) == printed(`
      a: 10
      a committed 5 writes after 10 steps
      a: 15
      a aborted after 8 steps
      a: 30
      a committed 0 writes after 5 steps
      23 steps, 0 deadlocks: 2 committed, 1 aborted, 0 failed
      `)
  })
}

test "a loop over keys holds the gaps behind it, and waits for unfinished writes ahead"
    with scenarios {
  text = `
    session setup { write account[10] = 1; write account[20] = 1 }
    session audit after 100 {
      for n of account { print n; for i in 1 to 100 {} }
    }
    session behind after 100 { for i in 1 to 30 {} write account[9] = 1 }
    session ahead after 100 { for i in 1 to 50 {} write account[11] = 1 }
    session unsure after 100 { write account[15] = 1; delete account[20]; for i in 1 to 600 {} abort }
    `
  with_tool(() => {
    expect run_command("run db -", input: text) == printed(`
      setup committed 2 writes after 2 steps
      ahead committed 1 write after 52 steps
      unsure aborted after 604 steps
      audit: 10
      audit: 11
      audit: 20
      audit committed 0 writes after 310 steps
      behind committed 1 write after 32 steps
      1,000 steps, 0 deadlocks: 4 committed, 1 aborted, 0 failed
      `)
  })
}

test "a victim gives up the gaps after its savepoint, and finds a key that's put there"
    with scenarios {
  text = `
    session setup { for i in 1 to 5 { write account[i * 1000000000] = 100 } }
    session teller after 100 {
      write account[5000000000] = 60
      for i in 1 to 100 {}
      write account[3500000000] = 40
    }
    session audit after 100 {
      sum = 0
      for n of account {
        read b = account[n]
        sum = sum + b
      }
      print sum
    }
    `
  with_tool(() => {
    expect run_command("run db -", input: text) == printed(`
      setup committed 5 writes after 11 steps
      deadlock: teller waits for audit on account[3500000000], audit waits for teller on account[5000000000]
        teller is the oldest
        audit rewinds to line 9, and loses 3 of 13 steps
      teller committed 2 writes after 103 steps
      audit: 500
      audit committed 0 writes after 21 steps
      138 steps, 1 deadlock: 3 committed, 0 aborted, 0 failed
      rewinds lost 3 steps where restarting the same victims would have lost 13: 10 steps saved
      `)
  })
}

test "two sessions can't both book a stretch that they found empty" with scenarios {
  text = `
    session first {
      taken = 0
      for t in 900 to 1000 of booking { taken = t }
      for i in 1 to 100 {}
      if taken { print "taken at", taken } else { write booking[930] = 1 }
    }
    session second {
      taken = 0
      for t in 900 to 1000 of booking { taken = t }
      for i in 1 to 30 {}
      if taken { print "taken at", taken } else { write booking[945] = 2 }
    }
    `
  with_tool(() => {
    expect run_command("run db -", input: text) == printed(`
      deadlock: first waits for second on booking[930], second waits for first on booking[945]
        first is the oldest
        second rewinds to line 9, and loses 33 of 34 steps
      first committed 1 write after 105 steps
      second: taken at 930
      second committed 0 writes after 37 steps
      175 steps, 1 deadlock: 2 committed, 0 aborted, 0 failed
      rewinds lost 33 steps where restarting the same victims would have lost 34: 1 step saved
      `)
  })
}

test "a victim keeps the separate stretches that it locked before its savepoint" with scenarios {
  text = `
    session elder { write total = 0; for i in 1 to 30 {} write booking[31] = 7 }
    session books {
      for d in 1 to 4 {
        taken = 0
        for t in d*10 to d*10+3 of booking { taken = 1 }
        if not taken { write booking[d*10+2] = 1 }
      }
      read x = total
      for t of booking { print t }
    }
    `
  with_tool(() => {
    expect run_command("run db -", input: text) == printed(`
      deadlock: elder waits for books on booking[31], books waits for elder on total
        elder is the oldest
        books rewinds to line 5, and loses 9 of 21 steps
      elder committed 2 writes after 33 steps
      books: 12
      books: 22
      books: 31
      books: 42
      books committed 3 writes after 32 steps
      74 steps, 1 deadlock: 2 committed, 0 aborted, 0 failed
      rewinds lost 9 steps where restarting the same victims would have lost 21: 12 steps saved
      `)
  })
}

test "a victim goes back into an earlier loop, with that loop's bounds and indexes" with scenarios {
  text = `
    session open { for i in 1 to 3 { for d in 1 to 3 { write entry[i][d] = d } } }
    session elder after 100 { write log = 1; for i in 1 to 20 {} read e = entry[2][2]; print e }
    session purge after 100 {
      for d of entry[1] exclusive { delete entry[1][d] }
      for d in 1 to 2 of entry[2] exclusive { delete entry[2][d] }
      for d of entry[3] exclusive { read x = log; delete entry[3][d] }
      for i in 1 to 3 { for d of entry[i] { print i, d } }
    }
    `
  with_tool(() => {
    expect run_command("run db -", input: text) == printed(`
      open committed 9 writes after 25 steps
      deadlock: elder waits for purge on entry[2][2], purge waits for elder on log
        elder is the oldest
        purge rewinds to line 5, and loses 4 of 13 steps
      elder: 2
      elder committed 1 write after 24 steps
      purge: 2 3
      purge committed 8 writes after 31 steps
      84 steps, 1 deadlock: 3 committed, 0 aborted, 0 failed
      rewinds lost 4 steps where restarting the same victims would have lost 13: 9 steps saved
      `)
  })
}

test "a victim that's waiting within a test loses no steps" with scenarios {
  text = `
    session setup { write k[10] = 1; write k[20] = 1; write k[90] = 1 }
    session elder after 100 {
      for n in 50 to 99 of k { print n }
      for i in 1 to 100 {}
      for n in 30 to 40 of k { print n }
    }
    session sweep after 100 {
      for i in 1 to 30 {}
      for n of k exclusive { print n }
    }
    `
  with_tool(() => {
    expect run_command("run db -", input: text) == printed(`
      setup committed 3 writes after 3 steps
      deadlock: elder waits for sweep on k[30], sweep waits for elder on k[50]
        elder is the oldest
        sweep rewinds to line 9, and loses 0 of 35 steps
      elder: 90
      elder committed 0 writes after 105 steps
      sweep: 10
      sweep: 20
      sweep: 90
      sweep committed 0 writes after 38 steps
      146 steps, 1 deadlock: 3 committed, 0 aborted, 0 failed
      rewinds lost 0 steps where restarting the same victims would have lost 35: 35 steps saved
      `)
  })
}

test "the body of a loop over keys can't set its variable" with scenarios {
  text = `
    session a {
      for n of account {
        read n = account[n]
      }
    }
    `
  with_tool(() => {
    expect run_command("run db -", input: text)
      == refused(2, "-:3:10: `n` is the variable of the loop on line 2")
  })
}

test "a loop over keys works with compare, any seed and any limit" with scenarios {
  text = `
    session teller { delete account[700]; for i in 1 to 9000 {} write account[600] = 1000 }
    session fees { for n of account exclusive { read b = account[n]; write account[n] = b - 2 } }
    `
  with_tool(() => {
    _ = run_command("run db setup")
    compared = run_command("compare db - --savepoints 1000", input: text).stdout
    expect compared.ends_with("lost 300 steps and full restarts lost 2,097: 1,797 steps saved\n")

    options = "--savepoints {each(0, 1, 16)}{each("", " --seed 7")}"
    expect run_command("run db - {options}", input: text).stdout
      .contains(" 1 deadlock: 2 committed")
    accounts = List.filled_by(1000, index => match index + 1 {
      600 => "account[600] = 998\n"
      700 => ""
      number => "account[{number}] = 498\n"
    })

    expect run_command("show db").stdout == accounts.join("")
  })
}

test "compare runs both ways from the saved data, and saves nothing" with scenarios {
  with_tool(() => {
    _ = run_command("run db setup")
    before = run_command("show db")
    expect run_command("compare db interest") == printed(`
      with rewinds:  4,085 steps, 3 deadlocks: 2 committed, 0 aborted, 0 failed
      with restarts: 5,583 steps, 1 deadlock: 2 committed, 0 aborted, 0 failed
      rewinds lost 280 steps and full restarts lost 1,778: 1,498 steps saved
      `)
    expect run_command("show db") == before

    // This loops once for each unit of a saved balance, and then again for its own commit.
    text =
      "session a \{ read n = account[1]; write k = n; commit; read n = k; for i in 1 to n \{} }"
    expect run_command("compare db -", input: text).stdout.starts_with("with rewinds:  505 steps")
  })
}

// Returns the number that follows these words in a report's last line.
fn figure_after(report: Str, words: Str) -> Int? {
  rest = try (try report.lines().last()).cut_text(words).1
  (try rest.words().first()).replace(",", "").trim_suffix(":").to_int()
}

test "only compare gives a cost of full restarts, and it's what they really lose" with scenarios {
  with_tool(() => {
    var misestimated = 0
    for seed in 0..40 {
      write_file("drawn", model.generate(seed).text)
      for folder in ["rewound", "restarted"] { _ = run_command("run {folder}{seed} -") }
      compared = run_command("compare rewound{seed} drawn").stdout
      rewound = run_command("run rewound{seed} drawn -q").stdout
      restarted = run_command("run restarted{seed} drawn -q --savepoints 0").stdout

      measured = figure_after(restarted, "rewinds lost") else continue
      expect figure_after(compared, "full restarts lost") == measured
      expect not rewound.contains("full restarts")
      estimate = figure_after(rewound, "restarting the same victims would have lost")
      expect estimate is not none
      misestimated += Int(estimate != measured)
    }

    expect misestimated > 3
  })
}

test "more savepoints lose less, and a seed repeats its run" with scenarios {
  with_tool(() => {
    expect run_command("compare db interest --savepoints 0").stdout.ends_with(": 0 steps saved\n")
    expect run_command("compare db interest --savepoints 1000").stdout.contains("lost 176 steps")

    seeded = run_command("compare db interest --seed 7")
    expect seeded == run_command("compare db interest --seed 7")
    expect seeded != run_command("compare db interest --seed 6")
  })
}

test "a group's commits are reported one by one, and a failed session undoes none of them"
    with scenarios {
  opening = `
    session open {
      for i in 1 to 5 { write account[i] = 100 * i; print "opened", i; commit }
    }
    `
  moving = `
    session move {
      read a = account[5]; write account[6] = a; delete account[5]; commit
      read b = account[6]; write account[5] = b / 5; delete account[1]; commit
      write account[2] = 0; abort
      write account[3] = 1; write account[4] = b / 0
    }
    session audit after 100 {
      for n of account { read b = account[n]; print n, b }
    }
    `
  with_tool(() => {
    expect run_command("run db - --group 2", input: opening) == printed(`
      open: opened 1
      open committed 1 write after 4 steps
      open: opened 2
      open committed 1 write after 4 steps
      open: opened 3
      open committed 1 write after 4 steps
      open: opened 4
      open committed 1 write after 4 steps
      open: opened 5
      open committed 1 write after 4 steps
      21 steps, 0 deadlocks: 5 committed, 0 aborted, 0 failed
      `)
    expect run_command("run db - --group 1000 --quiet", input: moving) == CommandResult {
      exit_code: 1,
      stdout: `
        move failed at line 5: division by zero
        audit: 2 200
        audit: 3 300
        audit: 4 400
        audit: 5 100
        audit: 6 500
        27 steps, 0 deadlocks: 3 committed, 1 aborted, 1 failed

        `,
    }

    expect run_command("show db") == printed(`
      account[2] = 200
      account[3] = 300
      account[4] = 400
      account[5] = 100
      account[6] = 500
      `)
  })
}

test "deadlocks and aborts keep their places among a group's lines" with scenarios {
  text = `
    session early { write c = 1; print "first" }
    session elder { write a = 1; for i in 1 to 10 {} write b = 1; commit; write c = 2; abort }
    session younger {
      for i in 1 to 4 {}
      write b = 2
      read x = a
      print "a is", x
    }
    session reader after 100 { read x = b; read y = c; print x, y }
    `
  with_tool(() => {
    expect run_command("run db - --group 3", input: text) == printed(`
      early: first
      early committed 1 write after 2 steps
      deadlock: elder waits for younger on b, younger waits for elder on a
        elder is the oldest
        younger rewinds to line 5, and loses 1 of 6 steps
      elder committed 2 writes after 14 steps
      elder aborted after 2 steps
      younger: a is 1
      younger committed 1 write after 8 steps
      reader: 2 1
      reader committed 0 writes after 3 steps
      30 steps, 1 deadlock: 4 committed, 1 aborted, 0 failed
      rewinds lost 1 step where restarting the same victims would have lost 6: 5 steps saved
      `)
  })
}

test "each commit of a group reads what the one before it wrote" with scenarios {
  text = `
    session fees {
      for i in 1 to 20000 { read t = income exclusive; write income = t + 2; write last = i; commit }
      read t = income; print t
    }
    `
  with_tool(() => {
    expect run_command("run db - --quiet --group 300", input: text)
      == printed("fees: 40000\n100,003 steps, 0 deadlocks: 20,001 committed, 0 aborted, 0 failed")
    expect run_command("show db") == printed("income = 40000\nlast = 20000")
  })
}

test "only a run takes a group, and it has to be an integer of at least 1" with scenarios {
  with_tool(() => {
    expect run_command("run --help").stdout.contains("--group N")
    arguments = each(
      "run new setup --group 0",
      "run new setup --group -1",
      "run new setup --group 1.5",
      "run new setup --group many",
      "run new setup --group 9223372036854775808",
      "run new setup --group",
      "compare db setup --group 2",
      "show db --group 2",
    )
    result = run_command(arguments)
    expect (result.exit_code, result.stdout) == (2, "") and result.stderr.contains("--group")
    expect run_command("show new") == refused(3, "new: there's no database there")
  })
}

// Each database is used again for the next script, and the grouped one with another size.
test "a drawn script prints, exits and saves the same whatever its group is" with scenarios {
  with_tool(() => {
    batch = each(0..4)
    for seed in batch * 30..batch * 30 + 30 {
      write_file("drawn", model.generate(seed, seed % 2 == 0).text)
      options = ["", " -q", " --seed {seed}", " --savepoints 1 --seed {seed}"][seed / 2 % 4]
      group_size = [2, 3, 1, 5, Int.max_value()][seed % 5]
      single = run_command("run single drawn{options}")
      grouped = run_command("run grouped drawn{options} --group {group_size}")
      expect (grouped.exit_code, grouped.stdout) == (single.exit_code, single.stdout)
      expect single.exit_code <= 1 and run_command("show grouped") == run_command("show single")
    }
  })
}

test "whatever fails, a commit is saved whole or not at all" with scenarios {
  with_tool(() => {
    _ = run_command("run db -", input: "session a \{ write a = 1; write b = 2 }")
    write_file("change", "session a \{ delete a; write b = 20; write c = 30 }")
    check_all_or_nothing("run db change", reads: ["show db"])
  })
}

// The two sessions deadlock, and each commit adds 1 to both keys.
const counting = `
  session a { for i in 1 to 2 { read n = x; write x = n + 1; read n = y; write y = n + 1; commit } }
  session b { read n = y; write y = n + 1; read n = x; write x = n + 1 }
  `

// Runs a script under faults. Each of its three commits adds 1 to x and to y, which begin at 0.
// `others` is what `show` prints above those.
fn check_three_commits(text: Str, others: Str, group_size: Int = 1) {
  result = simulate(() => run_command("run db - --group {group_size}", input: text))
  reported = result.stdout.lines().count(line => line.contains(" writes after "))
  expect result.exit_code != 0 or reported == 3

  // The next run has to build on what's really on the disk.
  expect run_command("run db -", input: "session a \{ write z = 1 }").exit_code == 0
  power_loss()
  shown = run_command("show db")

  // The group that was under way may have been saved, unless the tool said that it wasn't.
  is_in_doubt = result.exit_code != 0 and not result.stderr.contains("wasn't saved")
  with_next = min(reported + group_size, 3)
  expect shown == printed("{others}x = {reported}\ny = {reported}\nz = 1")
    or (is_in_doubt and shown == printed("{others}x = {with_next}\ny = {with_next}\nz = 1"))
}

test "whatever fails, each commit that was reported is kept" with scenarios {
  with_tool(() => {
    _ = run_command("run db -", input: "session a \{ write x = 0; write y = 0 }")
    check_three_commits(counting, "")
  })
}

test "whatever fails, each group that was reported is kept, and none is half saved" with scenarios {
  with_tool(() => {
    _ = run_command("run db -", input: "session a \{ write x = 0; write y = 0 }")
    check_three_commits(counting, "", group_size: each(2, 1000))
  })
}

fn count_syncs(arguments: Str, input: Str) -> Int {
  plenty = 1000
  main_host().edit_disk(disk => { disk.syncs_before_failure = plenty })
  expect run_command(arguments, input).exit_code == 0
  left = main_host().edit_disk(disk => disk.syncs_before_failure) else panic("it was set above")
  plenty - left
}

test "a run syncs once for each group of commits that write, and once for the rest" with scenarios {
  // Twelve commits write or delete. As many only read, and as many are aborted.
  text = `
    session a { for i in 1 to 7 { write a[i] = i; commit; read n = a[i]; commit } }
    session b { for i in 1 to 5 { delete b[i]; commit; print i; commit } }
    session c { for i in 1 to 12 { write c = i; abort } }
    `
  with_tool(() => {
    opening = count_syncs("run db -", "")
    (option, syncs) = each(
      ("", 12),
      (" --group 1", 12),
      (" --group 4", 3),
      (" --group 5", 3),
      (" --group 11", 2),
      (" --group 12", 1),
      (" --group 13", 1),
    )
    expect count_syncs("run db -{option}", text) == opening + syncs
    expect count_syncs("run db -{option}", "session a \{ read n = c }") == opening
  })
}

// The fourth commit is too large for the disk.
test "if a group can't be saved, the run names it, and prints nothing from its start on"
    with scenarios {
  text = """
    session a \{ write k = 1; commit; write k = 2 }
    session b after 100 \{ write k = 3; commit; print 0; abort }
    session c after 200 \{ read n = k; print n; commit; write k = 4; {padding(100_000)} }
    """
  lines = [
    "a committed 1 write after 2 steps",
    "a committed 1 write after 1 step",
    "b committed 1 write after 2 steps",
    "b: 0",
    "b aborted after 2 steps",
    "c: 3",
    "c committed 0 writes after 3 steps",
  ]
  with_tool(() => {
    main_host().edit_disk(disk => { disk.free_bytes = 50_000 })
    (group_size, unsaved, line_count, shown) = each(
      (1, "The commit of c", 7, "k = 3\n"),
      (2, "The group of 2 commits that b began", 2, "k = 2\n"),
      (3, "The commit of c", 7, "k = 3\n"),
      (4, "The group of 4 commits that a began", 0, ""),
      (5, "The group of 4 commits that a began", 0, ""),
    )
    result = run_command("run db - --group {group_size}", input: text)
    expect result.exit_code == 3 and result.stderr.ends_with(". {unsaved} wasn't saved\n")
    expect result.stdout.lines() == lines[..line_count]
    expect run_command("show db").stdout == shown
  })
}

table Concurrent | arguments: Str {
  add            | "run db add"
  double         | "run db double"
  add_in_group   | "run db add --group 2"
  show           | "show db"
}

test "two commands at once act as if one ran after the other" (
  first: Concurrent,
  second: Concurrent,
) with scenarios {
  with_tool(() => {
    write_file("add", "session a \{ read n = k; write k = n + 1; write j = n }")
    write_file("double", "session a \{ read n = k; write k = n * 2; delete j }")
    _ = run_command("run db add")
    check_concurrent(first.arguments, second.arguments, reads: ["show db"], busy: ["another run"])
  })
}

test "a damaged log is refused" with scenarios {
  with_tool(() => {
    _ = run_command("run db -", input: "session a \{ write needle = 1; commit; write b = 2 }")
    for path in log_files {
      log = scenarios.read_file_bytes(path) else continue
      write_file(path, log.replace("needle", "noodle"))
    }

    expect run_command("show db") == refused(3, "db: the database is damaged")
    expect run_command("run db setup") == refused(3, "db: the database is damaged")
  })
}

test "a damaged last commit is refused, but a log that's cut short looks like a crash"
    with scenarios {
  with_tool(() => {
    text = "session a \{ write a = 1; commit; write second = 2; commit; write third = 3 }"
    _ = run_command("run db -", input: text)
    log = scenarios.read_file_bytes(log_files[0]) else panic("a new log is in the first file")

    write_file(log_files[0], log.replace("third", "THIRD"))
    expect run_command("show db") == refused(3, "db: the database is damaged")

    write_file(log_files[0], log.cut_bytes("second").0)
    expect run_command("show db") == printed("a = 1")
  })
}

test "a database with one file missing is incomplete, and a run can still use it" with scenarios {
  with_tool(() => {
    _ = run_command("run db -", input: "session a \{ write k = 1 }")
    scenarios.remove_file("db/commits.1")
    expect run_command("show db")
      == refused(3, "db: the database is incomplete: commits.1 is missing")
    expect run_command("run db -").exit_code == 0
    expect run_command("show db") == printed("k = 1")

    write_file("first/commits.0", "x\n")
    expect run_command("show first")
      == refused(3, "first: the database is incomplete: commits.1 is missing")
    write_file("second/commits.1", "x\n")
    expect run_command("compare second -", input: "session a \{}")
      == refused(3, "second: the database is incomplete: commits.0 is missing")
    write_file("other/other.txt", "x\n")
    expect run_command("show other") == refused(3, "other: there's no database there")
  })
}

const readers: List<Text> = ["show new", "compare new setup"]

// Returns what a reader has to say of the folder `new`, or none if it has both of the log's files.
fn absence(has_first: Bool, has_second: Bool) -> CommandResult? {
  match (has_first, has_second) {
    (false, false) => refused(3, "new: there's no database there")
    (true, false) => refused(3, "new: the database is incomplete: commits.1 is missing")
    (false, true) => refused(3, "new: the database is incomplete: commits.0 is missing")
    (true, true) => none
  }
}

type Contents = absent | empty | junk | log_in_use | idle_log | folder | unreadable

fn put_log_file(path: Str, contents: Contents) {
  main_host().edit_disk(disk => match contents {
    :absent => {}
    :empty => disk.files[path] = []
    :junk => disk.files[path] = ['x']
    :log_in_use => disk.files[path] = disk.files[log_files[0]]
    :idle_log => disk.files[path] = disk.files[log_files[1]]
    :folder => disk.files["{path}/inner"] = []
    :unreadable => {
      disk.files[path] = []
      disk.denied.push(path)
    }
  })
}

test "whatever the log's files hold, a reader says which are missing, and changes nothing"
    with scenarios {
  with_tool(() => {
    _ = run_command("run db -", input: "session a \{ write k = 1 }")
    (first, second) = (each(Contents.all), each(Contents.all))
    write_file("new/other", "")
    put_log_file("new/commits.0", first)
    put_log_file("new/commits.1", second)

    before = main_host().edit_disk(disk => (disk.files, disk.changes_tried))
    for reader in readers {
      result = run_command(reader)
      match absence(first is not :absent, second is not :absent) {
        some(expected) => expect result == expected
        none =>
          expect not result.stderr.contains("no database") and not result.stderr.contains("missing")
      }
    }

    expect main_host().edit_disk(disk => (disk.files, disk.changes_tried)) == before
  })
}

test "wherever the first run is cut off, a reader says which files it left" with scenarios {
  with_tool(() => {
    _ = simulate(() => run_command("run new -"))
    has = [0, 1].map(number => scenarios.read_file_bytes("new/commits.{number}") is not none)
    expect run_command("show new") == (absence(has[0], has[1]) else CommandResult {})
  })
}

test "a failing disk doesn't make a reader say that there's no database" with scenarios {
  with_tool(() => {
    scenarios.remove_file(each(log_files))
    failing_call = each(0..30)
    main_host().edit_disk(disk => { disk.failing_calls = [failing_call] })
    result = run_command("show db")
    expect result.exit_code == 3 and not result.stderr.contains("no database")
  })
}

test "a reader doesn't call a database incomplete because it was created as it looked"
    with scenarios {
  with_tool(() => {
    write_file("add", "session a \{ write k = 1 }")
    check_concurrent("show new", "run new add", reads: ["show new"])
  })
}

fn log_size() -> Int {
  log_files.sum(path => scenarios.read_file_bytes(path)?.size else 0)
}

// Returns a statement that adds this much to the log, and changes no data.
fn padding(bytes: Size) -> Text { "delete {"p".repeat(bytes)}" }

const compaction_size = 4 * 1024 * 1024

// Runs a test's commands on a log that a commit with `padding(2000)` will have compacted. The
// script "compact" is such a commit.
fn with_compaction_near(scene: fn()) {
  with_tool(() => {
    filler = padding(compaction_size - 1000)
    fill = "session a \{ write x = 0; write y = 0; write kept = 7; {filler} }"
    expect run_command("run db -", input: fill).exit_code == 0
    expect log_size() > compaction_size - 1000

    write_file("compact", "session a \{ delete x; write y = 20; write z = 30; {padding(2000)} }")
    scene()
  })
}

test "a compaction shrinks the log, and keeps the data" with scenarios {
  with_compaction_near(() => {
    expect run_command("run db compact").exit_code == 0
    expect log_size() < 1000
    expect run_command("show db") == printed("kept = 7\ny = 20\nz = 30")
  })
}

test "show and compare can read beside a compaction" with scenarios {
  with_compaction_near(() => {
    write_file("count", "session a \{ read n = y; read m = kept; for i in 1 to n + m \{} }")
    (reader, writer) = (each("show db", "compare db count"), "run db compact")
    (paused, other) = each((reader, writer), (writer, reader))
    check_concurrent(paused, other, reads: ["show db"])
  })
}

// The log takes turns between two files, so the reader's file then holds a different log.
test "show can read beside two compactions" with scenarios {
  with_compaction_near(() => {
    filler = padding(compaction_size)
    write_file("twice", "session a \{ write y = 20; {filler}; commit; {filler} }")
    check_concurrent("show db", "run db twice", reads: ["show db"])
  })
}

// Which of the log's two files is in use depends on when a compaction was cut off.
test "whatever fails in a compaction, its commit is saved whole or not at all" with scenarios {
  with_compaction_near(() => {
    check_all_or_nothing("run db compact", reads: ["show db"], ignored_files: log_files)
  })
}

test "whatever fails in a compaction, the commits around it are kept" with scenarios {
  // The second of these three commits is the one that compacts.
  add = "read n = x; write x = n + 1; read n = y; write y = n + 1"
  text = "session a \{ {add}; commit; {add}; {padding(2000)}; commit; {add} }"
  with_compaction_near(() => check_three_commits(text, "kept = 7\n"))
}

test "whatever fails in a compaction, the groups around it are kept" with scenarios {
  // The first commit is large enough to compact, but that has to wait until its group is saved.
  add = "read n = x; write x = n + 1; read n = y; write y = n + 1"
  text = "session a \{ {add}; {padding(2000)}; commit; {add}; commit; {add} }"
  with_compaction_near(() => check_three_commits(text, "kept = 7\n", group_size: 2))
}
