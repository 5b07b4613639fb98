// Kills, power cuts, disk faults and commands that run at once, with and without a compaction.
import server/scenarios {
  check_all_or_nothing, check_concurrent, power_loss, run_command, write_file,
}
import ../main { log_files, padding, printed, with_tool }

test "whatever fails, a commit is saved whole or not at all" with scenarios {
  with_tool(() => {
    _ = run_command("run db -", input: "session a \{ write a = 1; write b = 2 }")
    write_file("change", "session a \{ delete a; write b = 20; write c = 30 }")
    check_all_or_nothing("run db change", reads: ["show db"])
  })
}

// The two sessions deadlock, and each commit adds 1 to both keys.
const counting = `
  session a { for i in 1 to 2 { read n = x; write x = n + 1; read n = y; write y = n + 1; commit } }
  session b { read n = y; write y = n + 1; read n = x; write x = n + 1 }
  `

// Runs a script under faults. Each of its three commits adds 1 to x and to y, which begin at 0.
// `others` is what `show` prints above those.
fn check_three_commits(text: Str, others: Str, group_size: Int = 1) {
  result = simulate(() => run_command("run db - --group {group_size}", input: text))
  reported = result.stdout.lines().count(line => line.contains(" writes after "))
  expect result.exit_code != 0 or reported == 3

  // The next run has to build on what's really on the disk.
  expect run_command("run db -", input: "session a \{ write z = 1 }").exit_code == 0
  power_loss()
  shown = run_command("show db")

  // The group that was under way may have been saved, unless the tool said that it wasn't.
  is_in_doubt = result.exit_code != 0 and not result.stderr.contains("wasn't saved")
  with_next = min(reported + group_size, 3)
  expect shown == printed("{others}x = {reported}\ny = {reported}\nz = 1")
    or (is_in_doubt and shown == printed("{others}x = {with_next}\ny = {with_next}\nz = 1"))
}

test "whatever fails, each commit that was reported is kept" with scenarios {
  with_tool(() => {
    _ = run_command("run db -", input: "session a \{ write x = 0; write y = 0 }")
    check_three_commits(counting, "")
  })
}

test "whatever fails, each group that was reported is kept, and none is half saved" with scenarios {
  with_tool(() => {
    _ = run_command("run db -", input: "session a \{ write x = 0; write y = 0 }")
    check_three_commits(counting, "", group_size: each(2, 1000))
  })
}

table Concurrent | arguments: Str {
  add            | "run db add"
  double         | "run db double"
  add_in_group   | "run db add --group 2"
  show           | "show db"
}

test "two commands at once act as if one ran after the other" (
  first: Concurrent,
  second: Concurrent,
) with scenarios {
  with_tool(() => {
    write_file("add", "session a \{ read n = k; write k = n + 1; write j = n }")
    write_file("double", "session a \{ read n = k; write k = n * 2; delete j }")
    _ = run_command("run db add")
    check_concurrent(first.arguments, second.arguments, reads: ["show db"], busy: ["another run"])
  })
}

fn log_size() -> Int {
  log_files.sum(path => scenarios.read_file_bytes(path)?.size else 0)
}

const compaction_size = 4 * 1024 * 1024

// Runs a test's commands on a log that a commit with `padding(2000)` will have compacted. The
// script "compact" is such a commit.
fn with_compaction_near(scene: fn()) {
  with_tool(() => {
    filler = padding(compaction_size - 1000)
    fill = "session a \{ write x = 0; write y = 0; write kept = 7; {filler} }"
    expect run_command("run db -", input: fill).exit_code == 0
    expect log_size() > compaction_size - 1000

    write_file("compact", "session a \{ delete x; write y = 20; write z = 30; {padding(2000)} }")
    scene()
  })
}

test "a compaction shrinks the log, and keeps the data" with scenarios {
  with_compaction_near(() => {
    expect run_command("run db compact").exit_code == 0
    expect log_size() < 1000
    expect run_command("show db") == printed("kept = 7\ny = 20\nz = 30")
  })
}

test "show and compare can read beside a compaction" with scenarios {
  with_compaction_near(() => {
    write_file("count", "session a \{ read n = y; read m = kept; for i in 1 to n + m \{} }")
    (reader, writer) = (each("show db", "compare db count"), "run db compact")
    (paused, other) = each((reader, writer), (writer, reader))
    check_concurrent(paused, other, reads: ["show db"])
  })
}

// The log takes turns between two files, so the reader's file then holds a different log.
test "show can read beside two compactions" with scenarios {
  with_compaction_near(() => {
    filler = padding(compaction_size)
    write_file("twice", "session a \{ write y = 20; {filler}; commit; {filler} }")
    check_concurrent("show db", "run db twice", reads: ["show db"])
  })
}

// Which of the log's two files is in use depends on when a compaction was cut off.
test "whatever fails in a compaction, its commit is saved whole or not at all" with scenarios {
  with_compaction_near(() => {
    check_all_or_nothing("run db compact", reads: ["show db"], ignored_files: log_files)
  })
}

test "whatever fails in a compaction, the commits around it are kept" with scenarios {
  // The second of these three commits is the one that compacts.
  add = "read n = x; write x = n + 1; read n = y; write y = n + 1"
  text = "session a \{ {add}; commit; {add}; {padding(2000)}; commit; {add} }"
  with_compaction_near(() => check_three_commits(text, "kept = 7\n"))
}

test "whatever fails in a compaction, the groups around it are kept" with scenarios {
  // The first commit is large enough to compact, but that has to wait until its group is saved.
  add = "read n = x; write x = n + 1; read n = y; write y = n + 1"
  text = "session a \{ {add}; {padding(2000)}; commit; {add}; commit; {add} }"
  with_compaction_near(() => check_three_commits(text, "kept = 7\n", group_size: 2))
}
