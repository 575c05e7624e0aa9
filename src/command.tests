// Runs the whole command for other tests.
import server/scenarios { CommandResult, run_command }
import ./main

// Runs the real main on a new simulated machine, whose disk has `files`.
pub fn run(input: Str, arguments: Str = "", files: [(Str, [u8])] = []) -> CommandResult {
  var outcome: CommandResult? = none
  scenarios.run(main.main, autostart: false, files: files, () => {
    outcome = run_command(arguments, input: input)
  })

  outcome else panic("the command wasn't run")
}

// What the command does with input that it can't use.
pub fn complained(message: Str) -> CommandResult {
  CommandResult { exit_code: 2, stderr: "sheetpile: {message}\n" }
}
