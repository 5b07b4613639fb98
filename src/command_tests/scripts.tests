// Mistakes in a script, faults as it runs, line ends and counting loops.
import server/scenarios { CommandResult, run_command, write_file }
import ../main { printed, refused, with_tool }

test "a session that fails loses only its open transaction" with scenarios {
  text = "session a \{ write k = 1; commit; write k = 2; abort\n write j = 3; print 4; x = 1 / 0 }"
  with_tool(() => {
    expect run_command("run db -", input: text) == CommandResult {
      exit_code: 1,
      stdout: `
        a committed 1 write after 2 steps
        a aborted after 2 steps
        a: 4
        a failed at line 2: division by zero
        6 steps, 0 deadlocks: 1 committed, 1 aborted, 1 failed

        `,
    }

    expect run_command("show db") == printed("k = 1")
  })
}

test "a bad script or option runs nothing, and makes no database" with scenarios {
  with_tool(() => {
    expect run_command("run new -", input: "session a \{ write k = 1; commit; write }")
      == refused(2, "-:1:40: expected a key")
    expect run_command("run new -", input: [0xff]) == refused(2, "-: it isn't UTF-8")
    expect run_command("run new nothing") == refused(2, "nothing: no such file or folder")
    expect run_command("run new setup --savepoints=-1").exit_code == 2
    expect run_command("show new") == refused(3, "new: there's no database there")
  })
}

test "a lone carriage return ends a comment, and counts as a line" with scenarios {
  opening = "# Opens two accounts.\rsession open \{\r  write account[1] = 100 # the first\r"
    + "  write account[2] = 50\r}\r"
  transfer = "session move \{\r\n  read a = account[1]; read b = account[2]\n"
    + "  write account[1] = a - 30 # out\r  write account[2] = b + 30 # in\r\n  commit\n\r"
    + "  read b = account[2]; print \"has\", b; commit\r  print b / 0\n}\n"
  with_tool(() => {
    expect run_command("run db -", input: opening) == printed(`
      open committed 2 writes after 2 steps
      2 steps, 0 deadlocks: 1 committed, 0 aborted, 0 failed
      `)
    expect run_command("run db -", input: transfer) == CommandResult {
      exit_code: 1,
      stdout: `
        move committed 2 writes after 5 steps
        move: has 80
        move committed 0 writes after 3 steps
        move failed at line 8: division by zero
        8 steps, 0 deadlocks: 2 committed, 0 aborted, 1 failed

        `,
    }

    expect run_command("run db -", input: "# A value is missing.\rsession a \{\r\n  write k =\r}\r")
      == refused(2, "-:4:1: expected a value")
    expect run_command("show db") == printed("account[1] = 70\naccount[2] = 80")
  })
}

test "a loop whose body sets its variable is a mistake, and nothing runs" with scenarios {
  with_tool(() => {
    write_file(
      "job",
      `
        session a {
          for i in 1 to 3 {
            write branch[i] = 1
            for i in 1 to 5 { write account[i] = 1 }
          }
        }
        `,
    )
    expect run_command("run db job")
      == refused(2, "job:4:9: `i` is the variable of the loop on line 2")

    never_run = `
      session fine { print 1 }
      session a {
        for i in 1 to 3 {
          for j in 1 to 2 {
            while 0 { read i = k[j] }
          }
        }
      }
      `
    expect run_command("run db -", input: never_run)
      == refused(2, "-:5:22: `i` is the variable of the loop on line 3")

    skipping = `
      session a {
        for n in 1 to 9 {
          if n > 0 { print n } else { n = n + 3 }
        }
      }
      `
    expect run_command("{each("run", "compare")} db -", input: skipping)
      == refused(2, "-:3:33: `n` is the variable of the loop on line 2")
    expect run_command("show db") == CommandResult {}
  })
}

test "a loop's variable can be set around it, be in its bounds and serve a later loop"
    with scenarios {
  text = `
    session a {
      i = 2; n = 3
      for i in i to n { n = 9; print i }
      i = i + 10
      print i
      for i in 1 to 1 { for j in i to 2 { print i, j } }
    }
    `
  with_tool(() => {
    expect run_command("run db -", input: text) == printed(`
      a: 2
      a: 3
      a: 13
      a: 1 1
      a: 1 2
      a committed 0 writes after 18 steps
      18 steps, 0 deadlocks: 1 committed, 0 aborted, 0 failed
      `)
  })
}

test "numbers round toward 0 and never wrap, and keys are shown in order" with scenarios {
  text = `
    session a {
      print -7 / 2, -7 % 2, 7 % -2, not 1 < 2 or 3 > 2
      write seat[10] = 1; write seat[9][1] = 2; write seat[-1] = 3; write seat = 4; commit
      write seat[9] = 5
      top = 9223372036854775807; write seat[10] = top + 1
    }
    session b after 50 { for n of seat { read x = seat[n]; print n, x } }
    `
  with_tool(() => {
    expect run_command("run db -", input: text) == CommandResult {
      exit_code: 1,
      stdout: `
        a: -3 -1 1 1
        a committed 4 writes after 6 steps
        a failed at line 5: a number doesn't fit in 64 bits
        b: -1 3
        b: 10 1
        b committed 0 writes after 7 steps
        15 steps, 0 deadlocks: 2 committed, 0 aborted, 1 failed

        `,
    }

    expect run_command("show db") == printed(`
      seat = 4
      seat[-1] = 3
      seat[9][1] = 2
      seat[10] = 1
      `)
  })
}
