// sheetpile [FILE]
//
// Reads a wall's description, and prints its design.
import cli
import io
import system
import ./design
import ./load_case
import ./report
import ./wall_file

// Designs an anchored sheet pile wall from the JSON in FILE, or on standard input.
data Options { file: cli.FileOrDash? }

Options is cli.Cli { file as "FILE" }

const exit_refused: u8 = 1
const exit_bad_input: u8 = 2
const exit_lost_output: u8 = 3

fn complain(exit_code: u8, message: Str) -> u8 {
  io.report(exit_code, "sheetpile: {system.unquoted_line(message)}")
}

fn main() -> u8 {
  options = cli.read<Options>("sheetpile") catch e { return cli.report(e) }
  source = io.reader_or_stdin(options.file?.path()).read_all() catch e {
    return complain(exit_bad_input, "{e}")
  }

  described = wall_file.parse(source) catch e { return complain(exit_bad_input, e.message) }
  cases = load_case.all_of(described) catch e {
    fault = "the pressure at {report.metres(e.slice)} m is too great to calculate with"
    return complain(exit_bad_input, wall_file.complaint(described, e.case_name, fault).message)
  }

  solution = design.solve(described, cases)
  text = match solution.best {
    some(best) => report.design_text(cases, solution.trials, best)
    none => report.refusal_text(cases, solution.trials)
  }

  io.write_stdout(text) catch e {
    return complain(exit_lost_output, "the output is incomplete: {e}")
  }

  if solution.best is none {
    reasons = report.refusal_reason(cases, solution.trials)
    return complain(exit_refused, "the wall is refused: {reasons}")
  }

  0
}
