// Helpers for the tests that run the real main on a simulated machine.
import server/scenarios { CommandResult }
import ./main

const bank: Str = embed "../examples/bank.ir"
pub const unsafe: Str = embed "../examples/unsafe.ir"
pub const examples: List<(Str, [u8])> = [("bank.ir", bank), ("unsafe.ir", unsafe)]

// Inside the scene, `run_command` runs the tool. Each file is a path and what it holds.
pub fn with_tool(files: [(Str, [u8])] = [], scene: fn()) {
  scenarios.run(main.main, autostart: false, files: files, scene)
}

// What the tool does with bad input.
pub fn refusal(message: Str) -> CommandResult {
  CommandResult { exit_code: 2, stderr: "barriers: {message}\n" }
}
