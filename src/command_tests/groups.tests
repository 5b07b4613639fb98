// Commits that are saved in groups.
import server/scenarios { CommandResult, main_host, run_command, write_file }
import ../main { padding, printed, refused, with_tool }
import ../model

test "a group's commits are reported one by one, and a failed session undoes none of them"
    with scenarios {
  opening = `
    session open {
      for i in 1 to 5 { write account[i] = 100 * i; print "opened", i; commit }
    }
    `
  moving = `
    session move {
      read a = account[5]; write account[6] = a; delete account[5]; commit
      read b = account[6]; write account[5] = b / 5; delete account[1]; commit
      write account[2] = 0; abort
      write account[3] = 1; write account[4] = b / 0
    }
    session audit after 100 {
      for n of account { read b = account[n]; print n, b }
    }
    `
  with_tool(() => {
    expect run_command("run db - --group 2", input: opening) == printed(`
      open: opened 1
      open committed 1 write after 4 steps
      open: opened 2
      open committed 1 write after 4 steps
      open: opened 3
      open committed 1 write after 4 steps
      open: opened 4
      open committed 1 write after 4 steps
      open: opened 5
      open committed 1 write after 4 steps
      21 steps, 0 deadlocks: 5 committed, 0 aborted, 0 failed
      `)
    expect run_command("run db - --group 1000 --quiet", input: moving) == CommandResult {
      exit_code: 1,
      stdout: `
        move failed at line 5: division by zero
        audit: 2 200
        audit: 3 300
        audit: 4 400
        audit: 5 100
        audit: 6 500
        27 steps, 0 deadlocks: 3 committed, 1 aborted, 1 failed

        `,
    }

    expect run_command("show db") == printed(`
      account[2] = 200
      account[3] = 300
      account[4] = 400
      account[5] = 100
      account[6] = 500
      `)
  })
}

test "deadlocks and aborts keep their places among a group's lines" with scenarios {
  text = `
    session early { write c = 1; print "first" }
    session elder { write a = 1; for i in 1 to 10 {} write b = 1; commit; write c = 2; abort }
    session younger {
      for i in 1 to 4 {}
      write b = 2
      read x = a
      print "a is", x
    }
    session reader after 100 { read x = b; read y = c; print x, y }
    `
  with_tool(() => {
    expect run_command("run db - --group 3", input: text) == printed(`
      early: first
      early committed 1 write after 2 steps
      deadlock: elder waits for younger on b, younger waits for elder on a
        elder is the oldest
        younger rewinds to line 5, and loses 1 of 6 steps
      elder committed 2 writes after 14 steps
      elder aborted after 2 steps
      younger: a is 1
      younger committed 1 write after 8 steps
      reader: 2 1
      reader committed 0 writes after 3 steps
      30 steps, 1 deadlock: 4 committed, 1 aborted, 0 failed
      rewinds lost 1 step where restarting the same victims would have lost 6: 5 steps saved
      `)
  })
}

test "each commit of a group reads what the one before it wrote" with scenarios {
  text = `
    session fees {
      for i in 1 to 20000 { read t = income exclusive; write income = t + 2; write last = i; commit }
      read t = income; print t
    }
    `
  with_tool(() => {
    expect run_command("run db - --quiet --group 300", input: text)
      == printed("fees: 40000\n100,003 steps, 0 deadlocks: 20,001 committed, 0 aborted, 0 failed")
    expect run_command("show db") == printed("income = 40000\nlast = 20000")
  })
}

test "only a run takes a group, and it has to be an integer of at least 1" with scenarios {
  with_tool(() => {
    expect run_command("run --help").stdout.contains("--group N")
    arguments = each(
      "run new setup --group 0",
      "run new setup --group -1",
      "run new setup --group 1.5",
      "run new setup --group many",
      "run new setup --group 9223372036854775808",
      "run new setup --group",
      "compare db setup --group 2",
      "show db --group 2",
    )
    result = run_command(arguments)
    expect (result.exit_code, result.stdout) == (2, "") and result.stderr.contains("--group")
    expect run_command("show new") == refused(3, "new: there's no database there")
  })
}

// Each database is used again for the next script, and the grouped one with another size.
test "a drawn script prints, exits and saves the same whatever its group is" with scenarios {
  with_tool(() => {
    batch = each(0..4)
    for seed in batch * 30..batch * 30 + 30 {
      write_file("drawn", model.generate(seed, seed % 2 == 0).text)
      options = ["", " -q", " --seed {seed}", " --savepoints 1 --seed {seed}"][seed / 2 % 4]
      group_size = [2, 3, 1, 5, Int.max_value()][seed % 5]
      single = run_command("run single drawn{options}")
      grouped = run_command("run grouped drawn{options} --group {group_size}")
      expect (grouped.exit_code, grouped.stdout) == (single.exit_code, single.stdout)
      expect single.exit_code <= 1 and run_command("show grouped") == run_command("show single")
    }
  })
}

fn count_syncs(arguments: Str, input: Str) -> Int {
  plenty = 1000
  main_host().edit_disk(disk => { disk.syncs_before_failure = plenty })
  expect run_command(arguments, input).exit_code == 0
  left = main_host().edit_disk(disk => disk.syncs_before_failure) else panic("it was set above")
  plenty - left
}

test "a run syncs once for each group of commits that write, and once for the rest" with scenarios {
  // Twelve commits write or delete. As many only read, and as many are aborted.
  text = `
    session a { for i in 1 to 7 { write a[i] = i; commit; read n = a[i]; commit } }
    session b { for i in 1 to 5 { delete b[i]; commit; print i; commit } }
    session c { for i in 1 to 12 { write c = i; abort } }
    `
  with_tool(() => {
    opening = count_syncs("run db -", "")
    (option, syncs) = each(
      ("", 12),
      (" --group 1", 12),
      (" --group 4", 3),
      (" --group 5", 3),
      (" --group 11", 2),
      (" --group 12", 1),
      (" --group 13", 1),
    )
    expect count_syncs("run db -{option}", text) == opening + syncs
    expect count_syncs("run db -{option}", "session a \{ read n = c }") == opening
  })
}

// The fourth commit is too large for the disk.
test "if a group can't be saved, the run names it, and prints nothing from its start on"
    with scenarios {
  text = """
    session a \{ write k = 1; commit; write k = 2 }
    session b after 100 \{ write k = 3; commit; print 0; abort }
    session c after 200 \{ read n = k; print n; commit; write k = 4; {padding(100_000)} }
    """
  lines = [
    "a committed 1 write after 2 steps",
    "a committed 1 write after 1 step",
    "b committed 1 write after 2 steps",
    "b: 0",
    "b aborted after 2 steps",
    "c: 3",
    "c committed 0 writes after 3 steps",
  ]
  with_tool(() => {
    main_host().edit_disk(disk => { disk.free_bytes = 50_000 })
    (group_size, unsaved, line_count, shown) = each(
      (1, "The commit of c", 7, "k = 3\n"),
      (2, "The group of 2 commits that b began", 2, "k = 2\n"),
      (3, "The commit of c", 7, "k = 3\n"),
      (4, "The group of 4 commits that a began", 0, ""),
      (5, "The group of 4 commits that a began", 0, ""),
    )
    result = run_command("run db - --group {group_size}", input: text)
    expect result.exit_code == 3 and result.stderr.ends_with(". {unsaved} wasn't saved\n")
    expect result.stdout.lines() == lines[..line_count]
    expect run_command("show db").stdout == shown
  })
}
