// Runs the real main on a simulated machine. A test that uses this needs `with scenarios`.
import server/scenarios { CommandResult, run_command }
import ../main as program

// For a test that gives the tool files, or runs it very many times.
pub fn with_tool(files: [(Str, [u8])] = [], scene: fn()) {
  scenarios.run(program.main, autostart: false, files: files, scene)
}

// What the tool does with these options, given a listing on standard input.
pub fn answer(options: Str, input: [u8]) -> CommandResult {
  var result = CommandResult {}
  with_tool(() => { result = run_command(options, input: input) })
  result
}

// The answer of a run that has nothing to redo, and prints this.
pub fn passing_with(stdout: Str) -> CommandResult { CommandResult { stdout } }

// The same, for several frames and nothing that's worth a look.
pub fn passing(count: Int) -> CommandResult {
  passing_with("Checked {count} frames. Nothing to redo.\n")
}

pub fn redoing(stdout: Str) -> CommandResult { CommandResult { exit_code: 1, stdout } }

pub fn refusal(message: Str) -> CommandResult {
  CommandResult { exit_code: 2, stderr: "badframes: {message}\n" }
}
