// The command line: reads the table, and writes what was found in it.
import cli
import io
import system
import ./columns { Choice }
import ./hierarchy
import ./near_misses
import ./outputs { Clash, Output, Plan, Unwritten }
import ./parents { ParentProblem, Per }
import ./picture
import ./problems { Problem }
import ./reading
import ./report
import ./segments { Table }
import ./source { Source, holds_table, is_source }
import ./strays

// No file is written until both checks have said that it isn't the table.
claim never uses files except [files.read, io.save_or_print]

claim before io.save_or_print(out, _) {
  any Source.read_all(origin) returned bytes {
    is_source(origin.path, origin.redirected, out) returned false
      and holds_table(out, bytes) returned false
  }
}

// Finds which kinds of district nest inside which, and draws them as SVG.
data Options {
  file: cli.FileOrDash,  // a CSV file with a row for each street segment, or - for standard input
  out: cli.File?,  // save to this file instead of printing
  text: Bool,  // write a full report in plain text instead of the picture
  strays: cli.FileOrDash?,  // also save the stray segments to this CSV file
  tolerance: near_misses.Percent = 5,  // how many of the segments may stray in a near miss
  kind: List<Text>,  // treat this column as a kind of district
  address: List<Text>,  // treat this column as part of the address
  ignore: List<Text>,  // leave this column out
  per: List<KindAndParent>,  // as in Ward=City, if each city names its own wards
}

type KindAndParent = Text where it.has('='), "has to be like Ward=City"

Options is cli.Cli {
  file as "TABLE",
  out as "-o --out FILE",
  strays as "--strays FILE",
  tolerance as "--tolerance PERCENT",
  kind as "--kind COLUMN",
  address as "--address COLUMN",
  ignore as "--ignore COLUMN",
  per as "--per KIND=PARENT"
}

fn Options.column_choices(self) -> List<Choice> {
  @kind.map(heading => Choice { heading, role: :kind })
    + @address.map(heading => Choice { heading, role: :address })
    + @ignore.map(heading => Choice { heading, role: :ignored })
}

fn Options.pers(self) -> List<Per> {
  @per.map(value => {
    (kind, some(parent)) = value.cut('=') else panic("its type has an equals sign")
    Per { kind, parent }
  })
}

// Where the picture or report goes, and the list if it's wanted.
fn Options.outputs(self) -> (Output, Output?) {
  out = Output { role: :findings, path: @out?.path() }
  given = @strays else return (out, none)
  list = Output { role: :list, path: given.path() }
  if out.path is none and list.path is none { fail Clash.both_printed }
  (out, list)
}

fn report_error(exit_code: u8, message: Str) -> u8 {
  io.report(exit_code, "nest: {system.unquoted_line(message)}")
}

fn warn_of_left_out(input: Table) {
  for at in input.unheaded_columns {
    Log.line("nest: column {at + 1} has no heading, and is left out")
  }

  for row in input.repeated_heading_rows {
    Log.line("nest: row {row} repeats the headings, and is left out")
  }
}

// The picture reports blanks too, but whoever runs the command may not be the one who looks at it.
fn warn_of_blanks(input: Table) {
  for summary in input.empty_kind_summaries()
      + input.kinds.filter_map(kind => kind.blank_summary()) {
    Log.line("nest: {system.unquoted_line(summary)}")
  }
}

// Every step that can refuse a run. Their order decides which error is reported when there are two.
fn read_and_check(options: Options) -> (Table, Plan) {
  (out, list) = options.outputs()
  origin = source.open(options.file.path())
  out.check_is_not_file(origin)
  bytes = origin.read_all()
  input = parents.apply(reading.parse(bytes, options.column_choices()), options.pers())
  (input, outputs.check(out, list, origin, bytes))
}

fn main() -> u8 {
  // A run that exits with 1 or 2 saves nothing.
  claim if result == 1 or result == 2 { io.save_or_print never called }

  options = cli.read<Options>("nest") catch e { return cli.report(e) }
  (input, plan) = read_and_check(options) catch e {
    return match e {
      Problem(problem) => report_error(1, problem.message())
      ParentProblem(problem) => report_error(1, problem.message())
      Clash(clash) => report_error(2, clash.message())
      io.Error(unreadable) => report_error(2, "{unreadable}")
      Unwritten(unwritten) => report_error(3, unwritten.message())
    }
  }

  warn_of_left_out(input)
  if not options.text { warn_of_blanks(input) }

  found = hierarchy.discover(input.kinds)
  misses = near_misses.find(input.kinds, found, options.tolerance)
  findings = if options.text {
    report.write(input, found, misses)
  } else {
    picture.draw(input, found, misses)
  }

  is_all_written = plan.write(
    findings,
    make_list: () => strays.write(input, misses),
    report: unwritten => { _ = report_error(3, unwritten.message()) },
  )

  if is_all_written { 0 } else { 3 }
}
