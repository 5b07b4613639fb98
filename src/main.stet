// The command line of the engine. README.md describes it.
import cli
import error
import io
import system
import ./engine { Ending, Engine, Settings }
import ./keys { Values }
import ./outbox { Outbox }
import ./report
import ./script { Program }
import ./store { GroupSize, Store }

// Runs interleaved transactions, and breaks their deadlocks by rewinding one just enough.
type Command =
  | run(database: cli.File, script: cli.FileOrDash, Options, Saving, Output)  // run a script
  | compare(database: cli.File, script: cli.FileOrDash, Options)  // try it against full restarts
  | show(database: cli.File)  // print every key and its value

data Options {
  savepoints: Size = 16,  // the most that a transaction keeps
  seed: Int?,             // interleave at random, and not in turn
}

data Saving {
  group: GroupSize = 1,  // save N commits at a time, and only then report them
}

data Output {
  quiet: Bool,  // don't list the commits, aborts and deadlocks
}

Command is cli.Cli
Options is cli.Cli
Saving is cli.Cli
Output is cli.Cli { quiet as "-q --quiet" }

const session_failed: u8 = 1
const bad_script: u8 = 2
const database_failed: u8 = 3

// Ends a command with a message.
data Stop { exit_code: u8, message: Text }

fn Options.settings(self) -> Settings { Settings { savepoint_limit: @savepoints, seed: @seed } }

fn read_script(file: cli.FileOrDash) -> List<Program> {
  bytes = io.reader_or_stdin(file.path()).read_all() catch e {
    fail Stop { exit_code: bad_script, message: "{e.unquoted()}" }
  }

  text = bytes.utf8()
    else fail Stop { exit_code: bad_script, message: "{file.text()}: it isn't UTF-8" }
  script.parse(text) catch e {
    fail Stop { exit_code: bad_script, message: "{file.text()}:{e.line}:{e.column}: {e.message}" }
  }
}

fn database_stop(database: cli.File, failure: error.Error) -> Stop {
  reason = match failure.cause {
    :missing => "there's no database there"
    :busy => "another run is using the database"
    :damaged => "the database is damaged"
    else => "{failure.reason}"
  }

  Stop { exit_code: database_failed, message: "{database.text()}: {reason}" }
}

fn load(database: cli.File) -> Values {
  store.load(database.path()) catch e {
    fail match e {
      store.Incomplete(folder) => Stop {
        exit_code: database_failed,
        message: "{database.text()}: the database is incomplete: {folder.missing_file} is missing",
      }
      error.Error(failure) => database_stop(database, failure)
    }
  }
}

fn run(
  database: cli.File,
  programs: [Program],
  settings: Settings,
  group_size: GroupSize,
  is_quiet: Bool,
) -> u8 {
  claim never uses Console except [Outbox.print_if_saved]
  claim if succeeds { Store.flush returned _ }
  claim Store.flush.calls.size <= 1

  var saved = store.open(database.path(), group_size) catch e { fail database_stop(database, e) }
  var sessions = Engine.new(programs, settings, saved.values)
  var outbox = Outbox.new()
  while not sessions.is_finished() {
    for event in sessions.turn(saved.values) {
      match event {
        :deadlock(broken) => if not is_quiet {
          for line in report.deadlock_lines(broken) { outbox.add(line, saved) }
        }
        :ended(ending) => {
          conclude(edit saved, edit outbox, ending, is_quiet) catch e {
            fail unsaved_stop(database, e)
          }
        }
      }
    }
  }

  saved.flush() catch e { fail unsaved_stop(database, e) }
  for line in report.summary_lines(sessions.totals) { outbox.add(line, saved) }
  if sessions.totals.failures > 0 { session_failed } else { 0 }
}

fn unsaved_stop(database: cli.File, unsaved: store.GroupNotSaved) -> Stop {
  group = if unsaved.commits == 1 {
    "The commit of {unsaved.first_session}"
  } else {
    "The group of {unsaved.commits.with_commas()} commits that {unsaved.first_session} began"
  }

  verdict = if unsaved.failure.had_no_effect() { "wasn't saved" } else { "may not have been saved" }
  var stop = database_stop(database, unsaved.failure)
  stop.message.add(". {group} {verdict}")
  stop
}

// Gives a transaction to the store if it committed, and tells the user about it once it's saved.
fn conclude(edit saved: Store, edit outbox: Outbox, ending: Ending, is_quiet: Bool) {
  claim before Console.print(_) {
    if ending.outcome is :committed(writes) { Store.commit(changes: writes) returned _ }
  }

  claim if saved.unsaved_commits > 0 { Console.print never called }

  if ending.outcome is :committed(changes) { saved.commit(ending.session, changes) }
  for line in ending.printed { outbox.add("{ending.session}: {line}", saved) }
  if not is_quiet or ending.outcome is :failed(_, _) {
    outbox.add(report.ending_line(ending), saved)
  }

  outbox.print_if_saved(saved)
  _ = Stdout.flush()
}

fn compare(database: cli.File, programs: [Program], settings: Settings) -> u8 {
  values = load(database)
  rewinding = engine.rehearse(programs, settings, copy values)
  restarting = engine.rehearse(programs, Settings { ..settings, savepoint_limit: 0 }, values)
  print_lines(report.comparison_lines(rewinding, restarting))
  if rewinding.failures + restarting.failures > 0 { session_failed } else { 0 }
}

fn show(database: cli.File) -> u8 {
  values = load(database)
  for (key, value) in values.into_list().sorted_by(entry => entry.0) {
    Console.print("{key} = {value}")
  }

  0
}

fn print_lines(lines: [Text]) {
  for line in lines { Console.print(line) }
}

fn main() -> u8 {
  command = cli.read<Command>("rewind") catch e { return cli.report(e) }
  {
    match command {
      :run(database, file, options, saving, output) => {
        run(database, read_script(file), options.settings(), saving.group, output.quiet)
      }
      :compare(database, file, options) => compare(database, read_script(file), options.settings())
      :show(database) => show(database)
    }
  } catch stop {
    io.report(stop.exit_code, "rewind: {system.unquoted_line(stop.message)}")
  }
}
