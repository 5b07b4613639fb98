// What the commands do if a file of the log is damaged, cut short or missing.
import server/scenarios { CommandResult, check_concurrent, main_host, run_command, write_file }
import ../main { log_files, printed, refused, with_tool }

test "a damaged log is refused" with scenarios {
  with_tool(() => {
    _ = run_command("run db -", input: "session a \{ write needle = 1; commit; write b = 2 }")
    for path in log_files {
      log = scenarios.read_file_bytes(path) else continue
      write_file(path, log.replace("needle", "noodle"))
    }

    expect run_command("show db") == refused(3, "db: the database is damaged")
    expect run_command("run db setup") == refused(3, "db: the database is damaged")
  })
}

test "a damaged last commit is refused, but a log that's cut short looks like a crash"
    with scenarios {
  with_tool(() => {
    text = "session a \{ write a = 1; commit; write second = 2; commit; write third = 3 }"
    _ = run_command("run db -", input: text)
    log = scenarios.read_file_bytes(log_files[0]) else panic("a new log is in the first file")

    write_file(log_files[0], log.replace("third", "THIRD"))
    expect run_command("show db") == refused(3, "db: the database is damaged")

    write_file(log_files[0], log.cut_bytes("second").0)
    expect run_command("show db") == printed("a = 1")
  })
}

test "a database with one file missing is incomplete, and a run can still use it" with scenarios {
  with_tool(() => {
    _ = run_command("run db -", input: "session a \{ write k = 1 }")
    scenarios.remove_file("db/commits.1")
    expect run_command("show db")
      == refused(3, "db: the database is incomplete: commits.1 is missing")
    expect run_command("run db -").exit_code == 0
    expect run_command("show db") == printed("k = 1")

    write_file("first/commits.0", "x\n")
    expect run_command("show first")
      == refused(3, "first: the database is incomplete: commits.1 is missing")
    write_file("second/commits.1", "x\n")
    expect run_command("compare second -", input: "session a \{}")
      == refused(3, "second: the database is incomplete: commits.0 is missing")
    write_file("other/other.txt", "x\n")
    expect run_command("show other") == refused(3, "other: there's no database there")
  })
}

const readers: List<Text> = ["show new", "compare new setup"]

// Returns what a reader has to say of the folder `new`, or none if it has both of the log's files.
fn absence(has_first: Bool, has_second: Bool) -> CommandResult? {
  match (has_first, has_second) {
    (false, false) => refused(3, "new: there's no database there")
    (true, false) => refused(3, "new: the database is incomplete: commits.1 is missing")
    (false, true) => refused(3, "new: the database is incomplete: commits.0 is missing")
    (true, true) => none
  }
}

type Contents = absent | empty | junk | log_in_use | idle_log | folder | unreadable

fn put_log_file(path: Str, contents: Contents) {
  main_host().edit_disk(disk => match contents {
    :absent => {}
    :empty => disk.files[path] = []
    :junk => disk.files[path] = ['x']
    :log_in_use => disk.files[path] = disk.files[log_files[0]]
    :idle_log => disk.files[path] = disk.files[log_files[1]]
    :folder => disk.files["{path}/inner"] = []
    :unreadable => {
      disk.files[path] = []
      disk.denied.push(path)
    }
  })
}

test "whatever the log's files hold, a reader says which are missing, and changes nothing"
    with scenarios {
  with_tool(() => {
    _ = run_command("run db -", input: "session a \{ write k = 1 }")
    (first, second) = (each(Contents.all), each(Contents.all))
    write_file("new/other", "")
    put_log_file("new/commits.0", first)
    put_log_file("new/commits.1", second)

    before = main_host().edit_disk(disk => (disk.files, disk.changes_tried))
    for reader in readers {
      result = run_command(reader)
      match absence(first is not :absent, second is not :absent) {
        some(expected) => expect result == expected
        none =>
          expect not result.stderr.contains("no database") and not result.stderr.contains("missing")
      }
    }

    expect main_host().edit_disk(disk => (disk.files, disk.changes_tried)) == before
  })
}

test "wherever the first run is cut off, a reader says which files it left" with scenarios {
  with_tool(() => {
    _ = simulate(() => run_command("run new -"))
    has = [0, 1].map(number => scenarios.read_file_bytes("new/commits.{number}") is not none)
    expect run_command("show new") == (absence(has[0], has[1]) else CommandResult {})
  })
}

test "a failing disk doesn't make a reader say that there's no database" with scenarios {
  with_tool(() => {
    scenarios.remove_file(each(log_files))
    failing_call = each(0..30)
    main_host().edit_disk(disk => { disk.failing_calls = [failing_call] })
    result = run_command("show db")
    expect result.exit_code == 3 and not result.stderr.contains("no database")
  })
}

test "a reader doesn't call a database incomplete because it was created as it looked"
    with scenarios {
  with_tool(() => {
    write_file("add", "session a \{ write k = 1 }")
    check_concurrent("show new", "run new add", reads: ["show new"])
  })
}
