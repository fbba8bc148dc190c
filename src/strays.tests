import csv
import ./reading
import ./report
import ./samples
import ./steps { Findings, findings_in, findings_of }

// The list, and then the report.
fn outputs_of(findings: Findings) -> (Text, Text) {
  Findings { input, found, misses } = findings
  (write(input, misses), report.write(input, found, misses))
}

// Copies the strays out of a report, as someone would by hand.
fn rows_from(text: Str) -> List<List<Text>> {
  rest = text.cut_text("\nNear misses\n").1 else panic("the report has every section")
  var rows = List<List<Text>>(), mark = "", district = "", stray_in = ""
  var main_part: Text? = none
  for indented in rest.cut_text("\n\n").0.lines() {
    line = indented.trim_start()
    if not indented.starts_with("    ") {
      mark = line.cut(' ').0.trim_suffix(".").trim_suffix(":")
    } else if line.strip_suffix(" is split") is some(name) {
      district = name
      main_part = none
    } else if line.cut_text(" has no ") is (name, some(kind)) {
      district = name
      stray_in = "no {kind}"
      main_part = ""
    } else if line.cut_text(" (row ") is (address, some(row)) {
      main = main_part else panic("a split starts with its main part")
      rows.push([mark, district, row.trim_suffix(")"), address, stray_in, main])
    } else {
      stray_in = line.cut_text(" in ").1 else line.cut_text(" with ").1 else panic("it's a part")
      if main_part is none { main_part = stray_in }
    }
  }

  rows
}

test "the list has exactly the report's strays, in the same order" {
  set_time_limit(120s)
  var seen = Set<Text>()
  for seed in 0..300 {
    columns = if seed % 2 == 0 {
      samples.random_columns(seed)
    } else {
      samples.columns_with_twins(seed)
    }

    (list, text) = outputs_of(findings_in(columns, tolerance: 25))
    rows = csv.rows(list, ',')[1..]
    expect rows == rows_from(text)
    for row in rows {
      if row[0] == "Implied" { seen.add("implied") }
      if row[5] == "" { seen.add("unplaced") }
      if row[5].starts_with("no ") { seen.add("mostly outside") }
      if row[4].starts_with("no ") and row[5] != "" { seen.add("partly outside") }
    }
  }

  expect seen.size == 4
}

test "a cell is quoted only if it has a comma or a quote" {
  (text, expected) = each(
    ("", ""),
    ("Oak St; rear", "Oak St; rear"),
    ("Oak St, rear", "\"Oak St, rear\""),
    ("\"Old\" Rd", "\"\"\"Old\"\" Rd\""),
    ("\u{feff}Oak St", "\u{feff}Oak St"),
    ("=Oak St", "=Oak St"),
    ("Oak\nSt\u{1b}[2J", "Oak\u{fffd}St\u{fffd}[2J"),
  )
  expect cell(text) == expected
}

test "any address reads as in the report, and stays in its cell" (name: Text) {
  address = "Oak {name.replace("\"", "\"\"")} St"
  input = reading.parse(
    "Street,Precinct,Ward\nA,1,1\nB,1,1\n\"{address}\",1,2\nD,2,1\nE,3,2\nF,3,2\nG,4,2\nH,4,2\n"
  )
  (list, text) = outputs_of(findings_of(input))
  rows = csv.rows(list, ',')
  expect list.count("\n") == 2 and rows.size == 2
  expect rows[1] == ["1", "Precinct 1", "4", rows[1][3], "Ward 2", "Ward 1"]
  expect text.contains("\n        {rows[1][3]} (row 4)\n")
}

test "districts that would look alike keep the report's quotes, and rows its numbers" {
  input = reading.parse("Precinct,Ward\n1,3\n1,3\n,\nPrecinct,Ward\n1,Ward 3\n2,4\n3,4\n4,3\n")
  expect outputs_of(findings_of(input)).0
    == headings + `1,Precinct 1,6,,"Ward ""Ward 3""","Ward ""3"""` + "\n"
}
