// The command line of the engine. README.md describes it.
import cli
import error
import io
import system
import ./store

// Runs interleaved transactions, and breaks their deadlocks by rewinding one just enough.
type Command =
  | show(database: cli.File)  // print every key and its value

Command is cli.Cli

fn show(database: Path) {
  for (key, value) in store.load(database).into_list().sorted_by(entry => entry.0) {
    Console.print("{key} = {value}")
  }
}

fn report_error(exit_code: u8, message: Str) -> u8 {
  io.report(exit_code, "rewind: {system.unquoted_line(message)}")
}

fn report_database_error(database: cli.File, failure: error.Error) -> u8 {
  reason = match failure.cause {
    :missing => "there's no database there"
    :busy => "another run is using the database"
    else => "{failure.reason}"
  }

  report_error(3, "{database.text()}: {reason}")
}

fn main() -> u8 {
  command = cli.read<Command>("rewind") catch e { return cli.report(e) }
  match command {
    :show(database) => show(database.path()) catch e { return report_database_error(database, e) }
  }

  0
}
