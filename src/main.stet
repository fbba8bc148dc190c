// The command line: reads the table, and writes what was found in it.
import cli
import io
import system
import ./report
import ./segments

// Finds which kinds of district nest inside which.
data Options {
  file: cli.FileOrDash,  // a CSV file with a row for each street segment, or - for standard input
}

Options is cli.Cli { file as "TABLE" }

fn report_error(exit_code: u8, message: Str) -> u8 {
  io.report(exit_code, "nest: {system.unquoted_line(message)}")
}

fn main() -> u8 {
  options = cli.read<Options>("nest") catch e { return cli.report(e) }
  bytes = io.reader_or_stdin(options.file.path()).read_all() catch e {
    return report_error(2, "{e}")
  }

  input = segments.parse(bytes) catch problem { return report_error(1, problem.message()) }
  io.with_stdout(add => add(report.write(input))) catch e {
    return report_error(3, "couldn't write the output: {e}")
  }

  0
}
