import ./samples

fn report_of(columns: [Text], tolerance: near_misses.Percent = 5) -> Text {
  input = samples.table_of(columns)
  found = hierarchy.discover(input.kinds)
  write(input, found, near_misses.find(input.kinds, found, tolerance))
}

fn section_of(report: Str, heading: Str) -> List<Text> {
  rest = report.cut_text("\n{heading}\n").1 else panic("the report has every section")
  rest.cut_text("\n\n").0.lines().map(line => copy line.trim()).filter(line => line != "none")
}

fn segments_with(column: Str, cell: u8) -> List<Int> {
  List.filled_by(column.size, at => at).filter(at => column[at] == cell)
}

fn address(segment: Int) -> Text { "S{segment} (row {segment + 2})" }

// What the report should say of one district that doesn't fit, and how many strays that has.
fn model_exception(columns: [Text], smaller: Int, district: u8, larger: Int) -> (Int, List<Text>) {
  name = "K{smaller} {Char(district)}"
  members = segments_with(columns[smaller], district)
  cuts = samples.touched(district, columns[smaller], columns[larger]).keys()
  if cuts.is_empty() {
    return (members.size, ["{name} has no K{larger}"] + members.map(segment => address(segment)))
  }

  // The biggest part comes first, and a tie goes to the one that's first in the table.
  parts = cuts
    .map(cut => (cut, members.filter(segment => columns[larger][segment] == cut)))
    .sorted_by(((_, segments)) => (-segments.size, segments[0]))
  var lines: List<Text> = ["{name} is split"], strays = 0
  for at, (cut, segments) in parts {
    lines.push("{segments.size.with_noun("segment", "segments")} in K{larger} {Char(cut)}")
    if at == 0 { continue }
    strays += segments.size
    lines.append(segments.map(segment => address(segment)))
  }

  (strays, lines)
}

test "each near miss, drawn or not, lists every district responsible and every stray segment" {
  set_time_limit(120s)
  for seed in 0..300 {
    columns = samples.random_columns(seed)
    input = samples.table_of(columns)
    found = hierarchy.discover(input.kinds)
    misses = near_misses.find(input.kinds, found, tolerance: 25)
    var expected = List<Text>()
    for at, miss in misses {
      (a, b) = (miss.smaller_kind, miss.larger_kind)
      mark = if miss.standing == :implied { "Implied:" } else { "{at + 1}." }
      expected.push("{mark} {miss.title(input.kinds)}. {miss.summary(input.kinds)}")
      listed = samples.model_responsible(columns[a], columns[b])
        .map(district => model_exception(columns, a, district, b))
      for (_, lines) in listed.sorted_by(((strays, _)) => -strays) { expected.append(lines) }
    }

    expect section_of(write(input, found, misses), "Near misses") == expected
  }
}

test "every blank is listed, and nothing else is" {
  for seed in 0..300 {
    columns = samples.random_columns(seed)
    var expected = List<Text>()
    for kind, column in columns {
      blanks = segments_with(column, '.')
      if blanks.is_empty() { continue }
      expected.push("K{kind} is blank on {blanks.size.with_noun("segment", "segments")}")
      expected.append(blanks.map(segment => address(segment)))
    }

    expect section_of(report_of(columns), "Blank assignments") == expected
  }
}

test "a chain of solid links that misleads is called out" {
  expect section_of(report_of(["111234", "A..ABC", "XYZXYY"], tolerance: 0), "Near misses")[0]
    == "1. K0 doesn't nest in K2. 1 of 4 districts doesn't fit, by 2 segments. "
      + "Blanks hide this from the solid links."
}
