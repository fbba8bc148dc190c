// The command line: reads the table, and writes what was found in it.
import cli
import io
import system
import ./columns { Choice }
import ./hierarchy
import ./near_misses
import ./report
import ./segments

// Finds which kinds of district nest inside which.
data Options {
  file: cli.FileOrDash,  // a CSV file with a row for each street segment, or - for standard input
  tolerance: near_misses.Percent = 5,  // how many of the segments may stray in a near miss
  kind: List<Text>,  // treat this column as a kind of district
  address: List<Text>,  // treat this column as part of the address
  ignore: List<Text>,  // leave this column out
}

Options is cli.Cli {
  file as "TABLE",
  tolerance as "--tolerance PERCENT",
  kind as "--kind COLUMN",
  address as "--address COLUMN",
  ignore as "--ignore COLUMN"
}

fn Options.column_choices(self) -> List<Choice> {
  @kind.map(heading => Choice { heading, role: :kind })
    + @address.map(heading => Choice { heading, role: :address })
    + @ignore.map(heading => Choice { heading, role: :ignored })
}

fn report_error(exit_code: u8, message: Str) -> u8 {
  io.report(exit_code, "nest: {system.unquoted_line(message)}")
}

fn main() -> u8 {
  options = cli.read<Options>("nest") catch e { return cli.report(e) }
  bytes = io.reader_or_stdin(options.file.path()).read_all() catch e {
    return report_error(2, "{e}")
  }

  input = segments.parse(bytes, options.column_choices()) catch problem {
    return report_error(1, problem.message())
  }

  found = hierarchy.discover(input.kinds)
  misses = near_misses.find(input.kinds, found, options.tolerance)
  io.with_stdout(add => add(report.write(input, found, misses))) catch e {
    return report_error(3, "couldn't write the output: {e}")
  }

  0
}
