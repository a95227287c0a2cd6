// Runs one of the owner's cases through the real main.
import server/scenarios { CommandResult, run_command }
import ./main

pub fn expect_run(args: Str, terms: Str, budget: Str, expected: CommandResult) {
  files = [("terms.txt", terms.bytes), ("budget.txt", budget.bytes)]
  scenarios.run(main.main, autostart: false, files: files, () => {
    expect run_command(args) == expected
  })
}

pub fn printed(report: Str) -> CommandResult { CommandResult { stdout: "{report}\n" } }

pub fn refused(message: Str) -> CommandResult {
  CommandResult { exit_code: 1, stderr: "overhead: {message}\n" }
}
