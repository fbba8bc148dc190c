// The command line: reads the table, and writes what was found in it.
import cli
import io
import system
import ./columns { Choice }
import ./hierarchy
import ./near_misses
import ./parents { Per }
import ./picture
import ./report
import ./segments

// No file is written until both checks have said that it isn't the table.
claim never uses files except [files.read, io.save_or_print]

claim before io.save_or_print(out, _) {
  any read_table(_, checked) returned bytes {
    checked == out and holds_table(out, bytes) returned false
  }
}

// Finds which kinds of district nest inside which, and draws them as SVG.
data Options {
  file: cli.FileOrDash,  // a CSV file with a row for each street segment, or - for standard input
  out: cli.File?,  // save to this file instead of printing
  text: Bool,  // write a full report in plain text instead of the picture
  tolerance: near_misses.Percent = 5,  // how many of the segments may stray in a near miss
  kind: List<Text>,  // treat this column as a kind of district
  address: List<Text>,  // treat this column as part of the address
  ignore: List<Text>,  // leave this column out
  per: List<KindAndParent>,  // as in Ward=City, if each city names its own wards
}

type KindAndParent = Text where it.has('='), "has to be like Ward=City"

Options is cli.Cli {
  file as "TABLE",
  out as "-o --out FILE",
  tolerance as "--tolerance PERCENT",
  kind as "--kind COLUMN",
  address as "--address COLUMN",
  ignore as "--ignore COLUMN",
  per as "--per KIND=PARENT"
}

fn Options.column_choices(self) -> List<Choice> {
  @kind.map(heading => Choice { heading, role: :kind })
    + @address.map(heading => Choice { heading, role: :address })
    + @ignore.map(heading => Choice { heading, role: :ignored })
}

fn Options.pers(self) -> List<Per> {
  @per.map(value => {
    (kind, some(parent)) = value.cut('=') else panic("its type has an equals sign")
    Per { kind, parent }
  })
}

fn report_error(exit_code: u8, message: Str) -> u8 {
  io.report(exit_code, "nest: {system.unquoted_line(message)}")
}

type WouldOverwrite {}

// Refuses a table that the output would replace, even one that was redirected to standard input.
fn read_table(source: Path?, out: Path?) -> List<u8> {
  if source is some(path) {
    if out is some(target) and io.is_same_file(path, target) { fail WouldOverwrite {} }
    return io.reader(path).read_all()
  }

  redirected = io.open_stdin() else return io.read_stdin()
  if out is some(target) and io.stat(target) is some(existing) {
    if existing.is_same_file(redirected.stat()) { fail WouldOverwrite {} }
  }

  redirected.read_all()
}

// A pipe doesn't say which file fed it, so all that can give that file away is what's in it.
fn holds_table(out: Path?, bytes: [u8]) -> Bool {
  target = out else return false
  existing = io.stat(target) else return false
  existing.kind == :file and existing.size == bytes.size and io.read(target) == bytes
}

// The picture reports blanks too, but whoever runs the command may not be the one who looks at it.
fn warn_of_blanks(input: segments.Table) {
  for summary in input.empty_kind_summaries()
      + input.kinds.filter_map(kind => kind.blank_summary()) {
    Log.line("nest: {system.unquoted_line(summary)}")
  }
}

fn main() -> u8 {
  options = cli.read<Options>("nest") catch e { return cli.report(e) }
  bytes = read_table(options.file.path(), options.out?.path()) catch e {
    return match e {
      WouldOverwrite(_) => report_error(2, "--out is the table itself")
      io.Error(reason) => report_error(2, "{reason}")
    }
  }

  input = parents.apply(
    segments.parse(bytes, options.column_choices()),
    options.pers(),
  ) catch problem {
    return report_error(1, problem.message())
  }

  is_table = holds_table(options.out?.path(), bytes) catch e {
    return report_error(3, "couldn't write the output: {e}")
  }

  if is_table {
    return report_error(2, "--out is the table itself, or a copy of it")
  }

  for at in input.unheaded_columns {
    Log.line("nest: column {at + 1} has no heading, and is left out")
  }

  for row in input.repeated_heading_rows {
    Log.line("nest: row {row} repeats the headings, and is left out")
  }

  if not options.text { warn_of_blanks(input) }
  found = hierarchy.discover(input.kinds)
  misses = near_misses.find(input.kinds, found, options.tolerance)
  output = if options.text {
    report.write(input, found, misses)
  } else {
    picture.draw(input, found, misses)
  }

  io.save_or_print(options.out?.path(), add => add(output)) catch e {
    return report_error(3, "couldn't write the output: {e}")
  }

  0
}
