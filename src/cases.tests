// Runs the real main on a simulated machine, for every test of the whole program.
import server/scenarios { CommandResult, run_command }
import ./main

// Plays the scene on a new machine that has just these files.
pub fn with_files(files: [(Str, [u8])], scene: fn()) {
  scenarios.run(main.main, autostart: false, files: files, scene)
}

pub fn run_on(args: Str, files: [(Str, [u8])]) -> CommandResult {
  var outcome: CommandResult? = none
  with_files(files, () => { outcome = run_command(args) })
  outcome else panic("the scene was played")
}

pub fn run_budget(terms: Str, budget: Str, args: Str = "terms.txt budget.txt") -> CommandResult {
  run_on(args, [("terms.txt", terms.bytes), ("budget.txt", budget.bytes)])
}

pub fn printed(report: Str) -> CommandResult { CommandResult { stdout: "{report}\n" } }

pub fn refused(message: Str) -> CommandResult {
  CommandResult { exit_code: 1, stderr: "overhead: {message}\n" }
}
