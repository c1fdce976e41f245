// Runs the real main on a simulated machine, for the tests in commands/. Each subject has a file
// there.
import server/scenarios { CommandResult, run_command, write_file }

pub fn with_tool(scene: fn()) { scenarios.run(main, autostart: false, scene) }

// Runs encode or explain.
pub fn run_on(command: Str, original: Str, plan: Str) -> CommandResult {
  write_file("result", original)
  write_file("plan", plan)
  run_command("{command} result plan")
}

pub fn printed(line: Str) -> CommandResult { CommandResult { stdout: "{line}\n" } }

pub fn refusal(reason: Str) -> CommandResult {
  CommandResult { exit_code: 1, stderr: "deferred: the plan: {reason}\n" }
}

pub fn bad_line(number: Int, reason: Str) -> CommandResult {
  CommandResult { exit_code: 1, stderr: "deferred: line {number}: {reason}\n" }
}
