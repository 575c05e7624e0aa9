// Runs the whole command for other tests, and says what each kind of answer looks like.
import server/scenarios { CommandResult, run_command }
import ./main

// Runs the real main on a new simulated machine, whose disk has `files`.
pub fn run(input: Str, arguments: Str = "", files: [(Str, [u8])] = []) -> CommandResult {
  var outcome: CommandResult? = none
  scenarios.run(main.main, autostart: false, files: files, () => {
    outcome = run_command(arguments, input: input)
  })

  outcome else panic("the command wasn't run")
}

const reports = embed "reports/"

// All that the command should print for one of the owner's worked walls, from reports/NAME.txt.
fn report(name: Str) -> Text {
  found = reports.first_where(file => file.0 == "{name}.txt") else panic("there's no such report")
  found.1.utf8() else panic("the report isn't text")
}

pub fn designed(report_name: Str) -> CommandResult {
  CommandResult { exit_code: 0, stdout: report(report_name) }
}

pub fn refused(report_name: Str, reasons: Str) -> CommandResult {
  stderr = "sheetpile: the wall is refused: {reasons}\n"
  CommandResult { exit_code: 1, stdout: report(report_name), stderr }
}

// What the command does with input that it can't use.
pub fn complained(message: Str) -> CommandResult {
  CommandResult { exit_code: 2, stderr: "sheetpile: {message}\n" }
}
