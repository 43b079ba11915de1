// Helpers that run the real main on a simulated machine. The tests that use them are in command/,
// with a file for each subject.
import server/scenarios { CommandResult, run_command }

pub const strip = "channels 3\nreuse 2\ndemand 1 at 0,0 to 3,0\ndemand 3 at 1,0\npin 2 at 0,0\n"

pub fn with_tool(scene: fn()) {
  scenarios.run(main, autostart: false, files: [("strip", strip)], scene)
}

pub fn refused(exit_code: u8, message: Str) -> CommandResult {
  CommandResult { exit_code, stderr: "hexplan: {message}\n" }
}

// Plans a scenario afresh, and expects just this list.
pub fn expect_plan(input: Str, stdout: Str) {
  with_tool(() => {
    expect run_command("--list", input: input) == CommandResult { stdout }
  })
}

// Re-plans a scenario from this air, and expects just this list.
pub fn expect_replan(options: Str, air: Str, input: Str, stdout: Str) {
  with_tool(() => {
    scenarios.write_file("air.txt", air)
    expect run_command("--list --from air.txt {options}", input: input) == CommandResult { stdout }
  })
}
