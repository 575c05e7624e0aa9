// sheetpile [FILE]
//
// Reads a wall's description, and prints its design.
import cli
import io
import system
import ./report
import ./wall

// Designs an anchored sheet pile wall from the JSON in FILE, or on standard input.
data Options { file: cli.FileOrDash? }

Options is cli.Cli { file as "FILE" }

const exit_bad_input: u8 = 2
const exit_lost_output: u8 = 3

fn complain(exit_code: u8, message: Str) -> u8 {
  io.report(exit_code, "sheetpile: {system.unquoted_line(message)}")
}

fn main() -> u8 {
  options = cli.read<Options>("sheetpile") catch e { return cli.report(e) }
  source = io.reader_or_stdin(options.file?.path()).read_all() catch e {
    return complain(exit_bad_input, "{e}")
  }

  described = wall.parse(source) catch e { return complain(exit_bad_input, e.message) }
  io.with_stdout(add => add(report.text(described))) catch e {
    return complain(exit_lost_output, "the output is incomplete: {e}")
  }

  0
}
