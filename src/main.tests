// These tests run the real main on a simulated machine.
import server/scenarios { CommandResult, run_command }

fn with_tool(scene: fn()) { scenarios.run(main, autostart: false, scene) }

test "a missing database is an error" with scenarios {
  with_tool(() => {
    expect run_command("show db")
      == CommandResult { exit_code: 3, stderr: "rewind: db: there's no database there\n" }
  })
}
