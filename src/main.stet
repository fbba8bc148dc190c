// The command line: reads the table, and writes what was found in it.
import cli
import io
import system
import ./columns { Choice }
import ./hierarchy
import ./near_misses
import ./parents { ParentProblem, Per }
import ./picture
import ./problems { Problem }
import ./reading
import ./report
import ./segments
import ./strays

// No file is written until both checks have said that it isn't the table.
claim never uses files except [files.read, io.save_or_print]

claim before io.save_or_print(out, _) {
  any read_table(path, _) returned source {
    is_source(path, source.redirected, out) returned false
      and holds_table(out, source.bytes) returned false
  }
}

// Finds which kinds of district nest inside which, and draws them as SVG.
data Options {
  file: cli.FileOrDash,  // a CSV file with a row for each street segment, or - for standard input
  out: cli.File?,  // save to this file instead of printing
  text: Bool,  // write a full report in plain text instead of the picture
  strays: cli.FileOrDash?,  // also save the stray segments to this CSV file
  tolerance: near_misses.Percent = 5,  // how many of the segments may stray in a near miss
  kind: List<Text>,  // treat this column as a kind of district
  address: List<Text>,  // treat this column as part of the address
  ignore: List<Text>,  // leave this column out
  per: List<KindAndParent>,  // as in Ward=City, if each city names its own wards
}

type KindAndParent = Text where it.has('='), "has to be like Ward=City"

Options is cli.Cli {
  file as "TABLE",
  out as "-o --out FILE",
  strays as "--strays FILE",
  tolerance as "--tolerance PERCENT",
  kind as "--kind COLUMN",
  address as "--address COLUMN",
  ignore as "--ignore COLUMN",
  per as "--per KIND=PARENT"
}

fn Options.column_choices(self) -> List<Choice> {
  @kind.map(heading => Choice { heading, role: :kind })
    + @address.map(heading => Choice { heading, role: :address })
    + @ignore.map(heading => Choice { heading, role: :ignored })
}

fn Options.pers(self) -> List<Per> {
  @per.map(value => {
    (kind, some(parent)) = value.cut('=') else panic("its type has an equals sign")
    Per { kind, parent }
  })
}

fn report_error(exit_code: u8, message: Str) -> u8 {
  io.report(exit_code, "nest: {system.unquoted_line(message)}")
}

type WouldOverwrite {}

// The table as it was read. `redirected` is the file behind standard input, as after `< t.csv`.
type Source { bytes: List<u8>, redirected: io.Stat? = none }

// Whether an output is the table's own file, even one that was redirected to standard input.
fn is_source(table_path: Path?, redirected: io.Stat?, out: Path?) -> Bool {
  target = out else return false
  if table_path is some(path) { return io.is_same_file(path, target) }
  redirected is some(file) and io.stat(target) is some(existing) and existing.is_same_file(file)
}

// Refuses a table that the picture or report would replace.
fn read_table(table_path: Path?, out: Path?) -> Source {
  file = if table_path is none { io.open_stdin() } else { none }
  redirected: io.Stat? = if file is some(opened) { opened.stat() } else { none }
  if is_source(table_path, redirected, out) { fail WouldOverwrite {} }

  if table_path is some(path) { return Source { bytes: io.reader(path).read_all() } }
  if file is some(opened) { return Source { bytes: opened.read_all(), redirected } }
  Source { bytes: io.read_stdin() }
}

// A pipe doesn't say which file fed it, so all that can give that file away is what's in it.
fn holds_table(out: Path?, bytes: [u8]) -> Bool {
  target = out else return false
  existing = io.stat(target) else return false
  existing.kind == :file and existing.size == bytes.size and io.read(target) == bytes
}

// Whether two outputs lead to one file or pipe, where none is standard output. A terminal or
// /dev/null keeps neither, so it can be shared.
fn are_one_output(first: Path?, second: Path?) -> Bool {
  a: Path = first else "/dev/stdout"
  b: Path = second else "/dev/stdout"
  match (io.stat(a), io.stat(b)) {
    (some(x), some(y)) => x.is_same_file(y) and x.kind != :char_device
    // A path that can't be followed can't be saved to either, and is reported then.
    (none, none) => (io.is_within(a, b) and io.is_within(b, a)) catch _ { false }
    else => false
  }
}

table Clash  | message: Str {
  table_file | "--strays is the table itself"
  table_copy | "--strays is the table itself, or a copy of it"
  output     | "--strays goes to the same place as the picture or report"
}

type ListTarget =
  | unwanted
  | checked(Path?)        // none is standard output
  | unwritable(io.Error)  // it couldn't be checked, which mustn't stop the picture or report

// Fails with a Clash if the list would spoil something by going where --strays says.
fn check_list_target(options: Options, source: Source) -> ListTarget {
  given = options.strays else return :unwanted
  target = given.path()
  {
    if is_source(options.file.path(), source.redirected, target) { fail Clash.table_file }
    if holds_table(target, source.bytes) { fail Clash.table_copy }
    if are_one_output(options.out?.path(), target) { fail Clash.output }
  } catch io.Error(error) {
    return :unwritable(error)
  }

  :checked(target)
}

fn report_unwritten_list(reason: Str) -> u8 {
  report_error(3, "couldn't write the list of strays: {reason}")
}

// Saves or prints the list if it was asked for, and returns the exit code.
fn write_list(
  target: ListTarget,
  out: Path?,
  input: segments.Table,
  misses: [near_misses.NearMiss],
) -> u8 {
  path = match target {
    :unwanted => return 0
    :unwritable(error) => return report_unwritten_list("{error}")
    :checked(checked) => checked
  }

  {
    // A link may only lead to the picture or report now that it has been saved.
    if are_one_output(out, path) { return report_unwritten_list(Clash.output.message) }
    io.save_or_print(path, add => add(strays.write(input, misses)))
  } catch e {
    return report_unwritten_list("{e}")
  }

  0
}

// Saves or prints the picture or report, and returns the exit code.
fn write_output(out: Path?, output: Str) -> u8 {
  io.save_or_print(out, add => add(output)) catch e {
    return report_error(3, "couldn't write the output: {e}")
  }

  0
}

// The picture reports blanks too, but whoever runs the command may not be the one who looks at it.
fn warn_of_blanks(input: segments.Table) {
  for summary in input.empty_kind_summaries()
      + input.kinds.filter_map(kind => kind.blank_summary()) {
    Log.line("nest: {system.unquoted_line(summary)}")
  }
}

fn main() -> u8 {
  // A run that exits with 1 or 2 saves nothing.
  claim if result == 1 or result == 2 { io.save_or_print never called }

  options = cli.read<Options>("nest") catch e { return cli.report(e) }
  if options.strays is some(target) and target.path() is none and options.out is none {
    return report_error(2, "--strays - prints the list, so the picture or report needs --out")
  }

  source = read_table(options.file.path(), options.out?.path()) catch e {
    return match e {
      WouldOverwrite(_) => report_error(2, "--out is the table itself")
      io.Error(reason) => report_error(2, "{reason}")
    }
  }

  input = parents.apply(
    reading.parse(source.bytes, options.column_choices()),
    options.pers(),
  ) catch e {
    return match e {
      Problem(problem) => report_error(1, problem.message())
      ParentProblem(problem) => report_error(1, problem.message())
    }
  }

  is_table = holds_table(options.out?.path(), source.bytes) catch e {
    return report_error(3, "couldn't write the output: {e}")
  }

  if is_table {
    return report_error(2, "--out is the table itself, or a copy of it")
  }

  list_target = check_list_target(options, source) catch clash {
    return report_error(2, clash.message)
  }

  for at in input.unheaded_columns {
    Log.line("nest: column {at + 1} has no heading, and is left out")
  }

  for row in input.repeated_heading_rows {
    Log.line("nest: row {row} repeats the headings, and is left out")
  }

  if not options.text { warn_of_blanks(input) }
  found = hierarchy.discover(input.kinds)
  misses = near_misses.find(input.kinds, found, options.tolerance)
  output = if options.text {
    report.write(input, found, misses)
  } else {
    picture.draw(input, found, misses)
  }

  // What's printed goes last, since a reader that stops early ends the program.
  if options.out is none {
    list_code = write_list(list_target, none, input, misses)
    max(list_code, write_output(none, output))
  } else {
    output_code = write_output(options.out?.path(), output)
    max(output_code, write_list(list_target, options.out?.path(), input, misses))
  }
}
