// Loops over keys: what they visit, what they lock, and how they are rewound.
import server/scenarios { run_command }
import ../main { printed, refused, with_tool }

test "a loop over keys visits those with its name, its indexes and one more" with scenarios {
  accounts = `
    session setup {
      write account[4000000017] = 300; write account[-5] = 0; write account[12] = 100
      write account[9223372036854775807] = 7; write account[40] = 1
      write account = 1; write account[13][1] = 1; write accounts[14] = 1
      write entry[12][20270105] = 60; write entry[12][20270201] = 40; write entry[4000000017][20270131] = 300
      commit
      delete account[40]
      for n of account { read b = account[n]; print n, b }
      print "last", n
    }
    `
  january = `
    session january {
      for n in 0 to 9999999999 of account {
        of = n
        for day in 20270101 to 20270131 of entry[of] { of = 0; print n, day }
      }
      for n of entry { print "never" }
      for n in 13 to 12 of account { print "never" }
      print n, day
    }
    `
  with_tool(() => {
    expect run_command("run db -", input: accounts) == printed(`
      setup committed 11 writes after 12 steps
      setup: -5 0
      setup: 12 100
      setup: 4000000017 300
      setup: 9223372036854775807 7
      setup: last 9223372036854775807
      setup committed 1 write after 15 steps
      27 steps, 0 deadlocks: 2 committed, 0 aborted, 0 failed
      `)
    expect run_command("run db -", input: january) == printed(`
      january: 12 20270105
      january: 4000000017 20270131
      january: 4000000017 20270131
      january committed 0 writes after 16 steps
      16 steps, 0 deadlocks: 1 committed, 0 aborted, 0 failed
      `)
  })
}

test "a loop over keys sees its body's writes, and goes on after a commit or an abort"
    with scenarios {
  text = `
    session a {
      write job[10] = 1; write job[20] = 1; write job[30] = 1
      for n of job exclusive {
        print n
        if n == 10 { write job[5] = 1; write job[15] = 1; delete job[20]; commit }
        if n == 15 { write job[16] = 1; delete job[30]; abort }
      }
    }
    `
  with_tool(() => {
    expect run_command("run db -", input: text) == printed(`
      a: 10
      a committed 5 writes after 10 steps
      a: 15
      a aborted after 8 steps
      a: 30
      a committed 0 writes after 5 steps
      23 steps, 0 deadlocks: 2 committed, 1 aborted, 0 failed
      `)
  })
}

test "a loop over keys holds the gaps behind it, and waits for unfinished writes ahead"
    with scenarios {
  text = `
    session setup { write account[10] = 1; write account[20] = 1 }
    session audit after 100 {
      for n of account { print n; for i in 1 to 100 {} }
    }
    session behind after 100 { for i in 1 to 30 {} write account[9] = 1 }
    session ahead after 100 { for i in 1 to 50 {} write account[11] = 1 }
    session unsure after 100 { write account[15] = 1; delete account[20]; for i in 1 to 600 {} abort }
    `
  with_tool(() => {
    expect run_command("run db -", input: text) == printed(`
      setup committed 2 writes after 2 steps
      ahead committed 1 write after 52 steps
      unsure aborted after 604 steps
      audit: 10
      audit: 11
      audit: 20
      audit committed 0 writes after 310 steps
      behind committed 1 write after 32 steps
      1,000 steps, 0 deadlocks: 4 committed, 1 aborted, 0 failed
      `)
  })
}

test "a victim gives up the gaps after its savepoint, and finds a key that's put there"
    with scenarios {
  text = `
    session setup { for i in 1 to 5 { write account[i * 1000000000] = 100 } }
    session teller after 100 {
      write account[5000000000] = 60
      for i in 1 to 100 {}
      write account[3500000000] = 40
    }
    session audit after 100 {
      sum = 0
      for n of account {
        read b = account[n]
        sum = sum + b
      }
      print sum
    }
    `
  with_tool(() => {
    expect run_command("run db -", input: text) == printed(`
      setup committed 5 writes after 11 steps
      deadlock: teller waits for audit on account[3500000000], audit waits for teller on account[5000000000]
        teller is the oldest
        audit rewinds to line 9, and loses 3 of 13 steps
      teller committed 2 writes after 103 steps
      audit: 500
      audit committed 0 writes after 21 steps
      138 steps, 1 deadlock: 3 committed, 0 aborted, 0 failed
      rewinds lost 3 steps where restarting the same victims would have lost 13: 10 steps saved
      `)
  })
}

test "two sessions can't both book a span that they found empty" with scenarios {
  text = `
    session first {
      taken = 0
      for t in 900 to 1000 of booking { taken = t }
      for i in 1 to 100 {}
      if taken { print "taken at", taken } else { write booking[930] = 1 }
    }
    session second {
      taken = 0
      for t in 900 to 1000 of booking { taken = t }
      for i in 1 to 30 {}
      if taken { print "taken at", taken } else { write booking[945] = 2 }
    }
    `
  with_tool(() => {
    expect run_command("run db -", input: text) == printed(`
      deadlock: first waits for second on booking[930], second waits for first on booking[945]
        first is the oldest
        second rewinds to line 9, and loses 33 of 34 steps
      first committed 1 write after 105 steps
      second: taken at 930
      second committed 0 writes after 37 steps
      175 steps, 1 deadlock: 2 committed, 0 aborted, 0 failed
      rewinds lost 33 steps where restarting the same victims would have lost 34: 1 step saved
      `)
  })
}

test "a victim keeps the separate spans that it locked before its savepoint" with scenarios {
  text = `
    session elder { write total = 0; for i in 1 to 30 {} write booking[31] = 7 }
    session books {
      for d in 1 to 4 {
        taken = 0
        for t in d*10 to d*10+3 of booking { taken = 1 }
        if not taken { write booking[d*10+2] = 1 }
      }
      read x = total
      for t of booking { print t }
    }
    `
  with_tool(() => {
    expect run_command("run db -", input: text) == printed(`
      deadlock: elder waits for books on booking[31], books waits for elder on total
        elder is the oldest
        books rewinds to line 5, and loses 9 of 21 steps
      elder committed 2 writes after 33 steps
      books: 12
      books: 22
      books: 31
      books: 42
      books committed 3 writes after 32 steps
      74 steps, 1 deadlock: 2 committed, 0 aborted, 0 failed
      rewinds lost 9 steps where restarting the same victims would have lost 21: 12 steps saved
      `)
  })
}

test "a victim goes back into an earlier loop, with that loop's bounds and indexes" with scenarios {
  text = `
    session open { for i in 1 to 3 { for d in 1 to 3 { write entry[i][d] = d } } }
    session elder after 100 { write log = 1; for i in 1 to 20 {} read e = entry[2][2]; print e }
    session purge after 100 {
      for d of entry[1] exclusive { delete entry[1][d] }
      for d in 1 to 2 of entry[2] exclusive { delete entry[2][d] }
      for d of entry[3] exclusive { read x = log; delete entry[3][d] }
      for i in 1 to 3 { for d of entry[i] { print i, d } }
    }
    `
  with_tool(() => {
    expect run_command("run db -", input: text) == printed(`
      open committed 9 writes after 25 steps
      deadlock: elder waits for purge on entry[2][2], purge waits for elder on log
        elder is the oldest
        purge rewinds to line 5, and loses 4 of 13 steps
      elder: 2
      elder committed 1 write after 24 steps
      purge: 2 3
      purge committed 8 writes after 31 steps
      84 steps, 1 deadlock: 3 committed, 0 aborted, 0 failed
      rewinds lost 4 steps where restarting the same victims would have lost 13: 9 steps saved
      `)
  })
}

test "a victim that's waiting within a test loses no steps" with scenarios {
  text = `
    session setup { write k[10] = 1; write k[20] = 1; write k[90] = 1 }
    session elder after 100 {
      for n in 50 to 99 of k { print n }
      for i in 1 to 100 {}
      for n in 30 to 40 of k { print n }
    }
    session sweep after 100 {
      for i in 1 to 30 {}
      for n of k exclusive { print n }
    }
    `
  with_tool(() => {
    expect run_command("run db -", input: text) == printed(`
      setup committed 3 writes after 3 steps
      deadlock: elder waits for sweep on k[30], sweep waits for elder on k[50]
        elder is the oldest
        sweep rewinds to line 9, and loses 0 of 35 steps
      elder: 90
      elder committed 0 writes after 105 steps
      sweep: 10
      sweep: 20
      sweep: 90
      sweep committed 0 writes after 38 steps
      146 steps, 1 deadlock: 3 committed, 0 aborted, 0 failed
      rewinds lost 0 steps where restarting the same victims would have lost 35: 35 steps saved
      `)
  })
}

test "the body of a loop over keys can't set its variable" with scenarios {
  text = `
    session a {
      for n of account {
        read n = account[n]
      }
    }
    `
  with_tool(() => {
    expect run_command("run db -", input: text)
      == refused(2, "-:3:10: `n` is the variable of the loop on line 2")
  })
}

test "a loop over keys works with compare, any seed and any limit" with scenarios {
  text = `
    session teller { delete account[700]; for i in 1 to 9000 {} write account[600] = 1000 }
    session fees { for n of account exclusive { read b = account[n]; write account[n] = b - 2 } }
    `
  with_tool(() => {
    _ = run_command("run db setup")
    compared = run_command("compare db - --savepoints 1000", input: text).stdout
    expect compared.ends_with("lost 300 steps and full restarts lost 2,097: 1,797 steps saved\n")

    options = "--savepoints {each(0, 1, 16)}{each("", " --seed 7")}"
    expect run_command("run db - {options}", input: text).stdout
      .contains(" 1 deadlock: 2 committed")
    accounts = List.filled_by(1000, index => match index + 1 {
      600 => "account[600] = 998\n"
      700 => ""
      number => "account[{number}] = 498\n"
    })

    expect run_command("show db").stdout == accounts.join("")
  })
}
