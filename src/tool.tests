// Helpers for the tests that run the real main on a simulated machine.
import server/scenarios { CommandResult }
import ./main

// Inside the scene, `run_command` runs the tool. Each file is a path and what it holds.
pub fn with_tool(files: [(Str, [u8])] = [], scene: fn()) {
  scenarios.run(main.main, autostart: false, files: files, scene)
}

// What the tool does with bad input.
pub fn refusal(message: Str) -> CommandResult {
  CommandResult { exit_code: 2, stderr: "barriers: {message}\n" }
}
