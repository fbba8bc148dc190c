import ./reading
import ./samples
import ./steps { Findings, findings_in, findings_of }

fn report_on(findings: Findings) -> Text { write(findings.input, findings.found, findings.misses) }

fn report_of(columns: [Text], tolerance: near_misses.Percent = 5) -> Text {
  report_on(findings_in(columns, tolerance))
}

fn section_of(report: Str, heading: Str) -> List<Text> {
  rest = report.cut_text("\n{heading}\n").1 else panic("the report has every section")
  rest.cut_text("\n\n").0.lines().map(line => copy line.trim()).filter(line => line != "none")
}

// What the report should say of one district that doesn't fit.
fn model_exception(
  columns: [Text],
  smaller: Int,
  district: u8,
  larger: Int,
  is_local: Bool,
) -> List<Text> {
  name = "K{smaller} {Char(district)}"
  parts = samples.model_parts(district, columns[smaller], columns[larger])
  if parts.is_empty() {
    return ["{name} has no K{larger}"] + samples.addresses_with(columns[smaller], district)
  }

  var lines: List<Text> = ["{name} is split"]
  outside = samples.model_outside(district, columns[smaller], columns[larger])
  outside_line = "{outside.size.with_noun("segment", "segments")} with no K{larger}"
  is_outside_main =
    is_local and samples.model_is_mostly_outside(district, columns[smaller], columns[larger])
  if is_outside_main { lines.push(outside_line) }
  for at, (cut, addresses) in parts {
    lines.push("{addresses.size.with_noun("segment", "segments")} in K{larger} {Char(cut)}")
    if at > 0 or is_outside_main { lines.append(addresses) }
  }

  if not outside.is_empty() and not is_outside_main {
    lines.push(outside_line)
    lines.append(outside)
  }

  lines
}

test "each near miss, drawn or not, lists every district responsible and every stray segment" {
  set_time_limit(120s)
  for seed in 0..300 {
    columns = samples.random_columns(seed)
    Findings { input, found, misses } = findings_in(columns, tolerance: 25)
    var expected = List<Text>()
    for at, miss in misses {
      (a, b) = (miss.smaller_kind, miss.larger_kind)
      mark = if miss.standing == :implied { "Implied:" } else { "{at + 1}." }
      expected.push("{mark} {miss.title(input.kinds)}. {miss.summary(input.kinds)}")
      expect miss.title(input.kinds).ends_with(" where there is one") == miss.is_local
      (responsible, strays) = if miss.is_local {
        (
          samples.model_crossing(columns[a], columns[b]),
          samples.model_local_strays(columns[a], columns[b]),
        )
      } else {
        (
          samples.model_responsible(columns[a], columns[b]),
          samples.model_strays(columns[a], columns[b]),
        )
      }

      expect miss.summary(input.kinds).starts_with("{responsible.size} of ")
      expect miss.summary(input.kinds).contains(" by {strays} segment")
      for district in responsible {
        expected.append(model_exception(columns, a, district, b, miss.is_local))
      }
    }

    expect section_of(write(input, found, misses), "Near misses") == expected
  }
}

test "every blank is listed, and nothing else is" {
  for seed in 0..300 {
    columns = samples.random_columns(seed)
    var expected = List<Text>()
    for kind, column in columns {
      blanks = samples.addresses_with(column, '.')
      if blanks.is_empty() { continue }
      expected.push("K{kind} is blank on {blanks.size.with_noun("segment", "segments")}")
      expected.append(blanks)
    }

    expect section_of(report_of(columns), "Blank assignments") == expected
  }
}

test "a chain of solid links that misleads is called out" {
  columns = samples.lengthened(["111234", "A..ABC", "XYZXYY"])
  expect section_of(report_of(columns, tolerance: 0), "Near misses")[0]
    == "1. K0 doesn't nest in K2. 1 of 5 districts doesn't fit, by 2 segments. "
      + "Blanks hide this from the solid links."
}

test "every merged kind and every solid link is listed" {
  report = report_of(["1234", "aabc", "ppqr", "ssut", "xxxy", "zzzz", "wwww"])
  expect section_of(report, "Equivalent kinds") == ["K1 = K2 = K3", "K5 = K6"]
  expect section_of(report, "Solid links")
    == ["K0 nests in K1 = K2 = K3", "K1 = K2 = K3 nests in K4", "K4 nests in K5 = K6"]
}

test "a split is reported even if an equivalent kind is blank where it strays" {
  report = report_of(["11122.334", "AAABBBC.D", "NNSSSNNNS"], tolerance: 25)
  expect section_of(report, "Equivalent kinds") == ["K0 = K1"]
  expect section_of(report, "Near misses").first_items(9) == [
    "1. K1 almost nests in K2. 2 of 4 districts don't fit, by 2 segments.",
    "K1 A is split",
    "2 segments in K2 N",
    "1 segment in K2 S",
    "S2 (row 4)",
    "K1 B is split",
    "2 segments in K2 S",
    "1 segment in K2 N",
    "S5 (row 7)",
  ]
}

test "two districts whose names differ only by the kind's are told apart" {
  input = reading.parse("Precinct,Ward\n1,3\n1,3\n1,Ward 3\n2,4\n3,4\n4,3\n")
  report = report_on(findings_of(input))
  expect section_of(report, "Near misses")[1..]
    == ["Precinct 1 is split", "2 segments in Ward \"3\"", "1 segment in Ward \"Ward 3\"", "row 4"]
}

test "local links are named by their boxes, and have no section if there are none" {
  report = report_of(["112233", "aabbcc", "AAAA..", "XXXX.."])
  expect section_of(report, "Local links") == ["K0 = K1 nests in K2 = K3 where there is one"]
  expect not report_of(["1122..", "AAAA.."]).contains("Local")
}
