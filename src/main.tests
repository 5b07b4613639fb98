// Helpers for the tests in command_tests/, which run the real main on a simulated machine.
import server/scenarios { CommandResult, run_command }

const setup: [u8] = embed "../examples/setup.txt"
const interest: [u8] = embed "../examples/interest.txt"
pub const log_files: List<Text> = ["db/commits.0", "db/commits.1"]

// Runs a test's commands on a machine with the example scripts, and an empty database in db.
pub fn with_tool(scene: fn()) {
  scenarios.run(main, autostart: false, files: [("setup", setup), ("interest", interest)], () => {
    expect run_command("run db -").exit_code == 0
    scene()
  })
}

pub fn printed(lines: Str) -> CommandResult { CommandResult { stdout: "{lines}\n" } }

pub fn refused(exit_code: Int, message: Str) -> CommandResult {
  CommandResult { exit_code, stderr: "rewind: {message}\n" }
}

// Returns a statement that adds this much to the log, and changes no data.
pub fn padding(bytes: Size) -> Text { "delete {"p".repeat(bytes)}" }
