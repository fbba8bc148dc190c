import printf
import random
import tasks

test "districts are numbered as they appear, and segments keep their addresses and rows" {
  found = parse("Street,From,To,Ward\nOak St,1,99,B\n\n,,,\n\"Elm, Old\",,98,A\n,,,B\n")
  expect found.kinds == [Kind { name: "Ward", districts: ["B", "A"], district_of: [0, 1, 0] }]
  expect found.address_columns == ["Street", "From", "To"]
  expect found.segments.map(segment => segment.label())
    == ["Oak St 1–99 (row 2)", "Elm, Old 98 (row 5)", "row 6"]
}

test "a blank is never a district" {
  blank = each("", " ", "\t", "\u{a0}", "\"\"")
  ward = parse("Street,Ward\nOak,{blank}\nElm,1\nAsh,{blank}\n").kinds[0]
  expect ward.districts == ["1"]
  expect ward.blanks() == [0, 2]
}

test "a kind is partial if it's blank on more than one segment, and on more than 5% of them" {
  (blanks, total, is_partial) = each(
    (0, 2, false),
    (1, 2, false),
    (2, 3, true),
    (2, 39, true),
    (2, 40, false),
    (50, 1000, false),
    (51, 1000, true),
  )

  // Empty rows aren't segments.
  text = "Street,City\n" + "Oak,\n,\n".repeat(blanks) + "Elm,Avon\n".repeat(total - blanks)
  expect parse(text).kinds[0].is_partial == is_partial
}

test "a district's label names its kind once" {
  ward = parse("Ward\n3\nWard 4\n").kinds[0]
  expect (ward.label(0), ward.label(1)) == ("Ward 3", "Ward 4")
}

test "a kind that is blank throughout is set aside" {
  found = parse("Ward,Fire\n1,\n2, \n")
  expect found.kinds.map(kind => kind.name) == ["Ward"]
  expect found.empty_kinds == ["Fire"]
}

test "names differ by case and leading zeros, but not by padding or how an accent was typed" {
  ward = parse("Ward\n1\n 1 \n01\na\nA\nPe\u{f1}a\nPen\u{303}a\n").kinds[0]
  expect ward.districts == ["1", "01", "a", "A", "Peña"]
}

test "a spreadsheet's separators, line endings and byte-order mark are accepted" {
  separator = each(",", ";", "\t", "|")
  found = parse("\u{feff}Ward{separator}Zone\r\n1{separator}N\r\n")
  expect found.kinds.map(kind => kind.name) == ["Ward", "Zone"]
}

test "a table that can't be trusted is refused" {
  expect parse("") fails :no_segments
  expect parse("Street,Ward\n") fails :no_segments
  expect parse("Street,Ward\nOak,\n") fails :no_kinds
  expect parse([0xff]) fails :not_utf8
  expect parse("Ward,ward\n1,2\n") fails :repeated_heading("ward")
  expect parse("Ward,Zone\n1,N\n2\n") fails :wrong_cell_count(3, 1, 2)
  expect parse("Ward,Zone\n1,N\n2,N,S\n") fails :wrong_cell_count(3, 3, 2)
  expect parse("Ward,Zone\n1,\"N\n") fails :not_csv(_)
}

test "a damaged table is read or refused, with no panic or hang" (position: u16, new_byte: u8?) {
  var input = copy "Street,From,To,Ward,Zone\r\n\"Oak, Old\",1,9,Peña,\nElm,2,8,B,N\n".bytes
  index = Int(position) % input.size
  if new_byte is some(byte) { input[index] = byte } else { input.truncate(index) }
  _ = tasks.isolated(
    limits: tasks.Limits { cpu: :total(1s), memory: 1 << 28 },
    () => parse(input).kinds.size catch _ { 0 },
  )
}

// What a browser shows of a label. It closes up spaces, and some characters take no room.
fn as_seen(label: Str) -> Text {
  shown = printf.replace_control_chars(label).replace("\u{200b}", "").replace("\u{a0}", " ")
  shown.words().list().join(" ")
}

const name_pieces: List<Text> = [
  "",
  "Ward",
  "3",
  " ",
  "\u{a0}",
  "\u{200b}",
  "\t",
  "\n",
  "\u{fffd}",
  "\"",
  "<U+0020>",
  "<U+200B>",
]

test "no two districts look alike, and none looks nameless" {
  set_time_limit(120s)
  (before, after) = each(("", ""), ("", "3"), ("Ward", "3"), ("3", "3"))
  cells = name_pieces.flat_map(a => name_pieces.map(b => "{before}{a}{b}{after}"))
  for at, first in cells {
    for second in cells[..at] + ["3"] {
      quoted = [first, second].map(cell => "\"{cell.replace("\"", "\"\"")}\"")
      ward = parse("Ward,Zone\n{quoted[0]},N\n{quoted[1]},N\n4,N\n").kinds[0]
      seen = List.filled_by(ward.districts.size, district => as_seen(ward.label(district)))
      expect Set.of(seen).size == seen.size and not seen.has("Ward")
    }
  }
}

test "headings that look alike are refused" {
  gap = each("  ", "\u{a0}", " \u{200b}")
  expect parse("School zone,School{gap}zone\n1,2\n") fails :repeated_heading(_)
}

expect parse("A\u{1}B,A\u{fffd}B\n1,2\n") fails :repeated_heading(_)

const joined_headings: List<Text> = ["Street", "", "School zone", "Peña ward", "Notes"]

// The ways that another town's file may write the same heading.
fn respellings(heading: Str) -> List<Text> {
  [
    heading,
    heading.upper_ascii().replace("ñ", "Ñ"),
    heading.replace("ñ", "n\u{303}"),
    heading.replace(" ", ""),
    " {heading.replace(" ", "  ")}\t",
    heading.replace(" ", "\u{a0}"),
    "\u{200b}{heading.replace("e", "e\u{ad}")}\u{1a}",
    "\"{heading}\"",
    "\"{heading.replace(" ", "\n")}\"",
  ]
}

// Three towns' files, with this row before the second and the third.
fn joined(row: Str, separator: Str) -> Table {
  first = joined_headings.join(",")
  text = "{first}\r\nAsh,,N,1,\r\n{row}\r\nElm,,N,2,\r\nFir,,,3,\r\n{row}\r\nGum,,S,4,\r\n"
  parse(text.replace(",", separator), [columns.Choice { heading: "Notes", role: :ignored }])
}

test "joined files read as if their later headings were empty rows, however those are written" {
  separator = each(",", ";")
  mark = each("", "\u{feff}")
  (first, rest) = (each(0..9), each(0..9))
  cells = [respellings(joined_headings[0])[first]]
    + joined_headings[1..].map(heading => respellings(heading)[rest])
  (found, expected) = (joined(mark + cells.join(","), separator), joined("", separator))
  expect (found.segments, found.kinds) == (expected.segments, expected.kinds)
  expect found.unheaded_columns == [] and found.repeated_heading_rows == [3, 6]
}

test "a row that differs from the headings in any one cell is a segment" {
  at = each(0..5)
  var cells = copy joined_headings
  cells[at] = each("{cells[at]} 2", "{cells[at]}.", if cells[at].is_empty() { "x" } else { "" })
  expect joined(cells.join(","), ",").segments.map(segment => segment.row) == [2, 3, 4, 5, 6, 7]
}

// Why a table is refused, or none if it isn't.
fn refusal(text: Str) -> Text? {
  _ = parse(text) catch problem { return problem.message() }
  none
}

test "joined files are read only if every cell stays under its own heading" (seed: Int) {
  var rng = random.new(seed), text = "", first_mixed_row: Int? = none
  separator = [",", ";", "\t", "|"][rng.below(4)]
  headings = rng.sample(joined_headings + [""], rng.between(1, 4)) + ["Precinct"]
  for file in 0..4 {
    var order = copy headings
    if file > 0 and rng.chance(0.4) { rng.shuffle(edit order) }
    if order != headings and first_mixed_row is none { first_mixed_row = 2 * file + 1 }

    written = order.map(heading => respellings(heading)[rng.below(9)].replace("\t", ""))
    if rng.chance(0.5) { text.add("\u{feff}") }
    text.add("{(if file == 0 { order } else { written }).join(separator)}\n")
    text.add("{order.map(heading => "{heading} {file}").join(separator)}\n")
  }

  if first_mixed_row is some(row) {
    expect refusal(text) == "row {row} has the headings in a different order"
  } else {
    for kind in parse(text).kinds {
      expect kind.districts == List.filled_by(4, file => "{kind.name} {file}")
    }
  }
}

test "a row of headings' names is a segment unless it has each of them just once" {
  words = ["Street", "Ward", "Zone", ""]
  cells = [each("Street", "Ward", "Zone"), words[each(0..4)], words[each(0..4)]]
  if cells.sorted() != ["Street", "Ward", "Zone"] {
    expect parse("Street,Ward,Zone\nAsh,1,N\n{cells.join(",")}\n").segments.size == 2
  }
}

test "a byte order mark before a quote is only forgiven in a repeated row of headings" {
  expect parse("Street,Ward\nAsh,1\n\u{feff}\"Street\",\"Zone\"\nElm,N\n") fails :not_csv(_)
  expect parse("Ward\n\"1\n\u{feff}\"\n").kinds[0].districts == ["1\n\u{feff}"]
}

expect parse("Street,Ward\nstreet,ward\n") fails :no_segments

const separators_in_order: List<Text> = ["\t", ";", "|", ","]

// Headings and some segments, whose cells may have any of the separators in them.
fn random_grid(edit rng: random.Rng) -> List<List<Text>> {
  extras = List.filled_by(rng.between(2, 4), _ => rng.sample(separators_in_order, rng.below(3)))
  List.filled_by(rng.between(2, 6), row => {
    List.filled_by(extras.size, column => {
      name = if row == 0 { "K{column}" } else { "d{rng.below(3)}" }
      name + extras[column].filter(_ => rng.chance(0.8)).map(extra => "{extra} x").join("")
    })
  })
}

// Each row's text. A cell is only quoted if it has to be, or if the headings and the next row would
// otherwise fit a separator that comes earlier in README.md's order.
fn lines_of(grid: [List<Text>], separator: Str) -> List<Text> {
  (headings, next) = (grid[0].join(""), grid[1].join(""))
  earlier = separators_in_order[..separators_in_order.find(separator) else panic("it's listed")]
  unsafe = earlier.filter(
    other => 0 < headings.count(other) and headings.count(other) == next.count(other)
  ) + [separator]
  grid.map(row => {
    row
      .map(cell => if unsafe.any(other => cell.contains(other)) { "\"{cell}\"" } else { cell })
      .join(separator)
  })
}

fn empty_row(edit rng: random.Rng, separator: Str) -> Text {
  if rng.chance(0.4) { return ["", " ", "\t", "\u{a0}", " \t \t"][rng.below(5)] }
  List.filled_by(rng.between(2, 4), _ => ["", "", " ", "\t", "\"\""][rng.below(5)]).join(separator)
}

fn mark_or_not(edit rng: random.Rng) -> Text {
  if rng.chance(0.3) { "\u{feff}" } else { "" }
}

// A file with these rows, and empty ones anywhere among them. Also gives each row's number. A byte
// order mark may begin any row that could have begun a file: an empty one, or the headings.
fn file_with_empty_rows(edit rng: random.Rng, lines: [Text], separator: Str) -> (Text, List<Size>) {
  var rows = List<Text>(), numbers = List<Size>()
  for at, line in lines {
    while rng.chance(0.4) {
      rows.push(mark_or_not(edit rng) + empty_row(edit rng, separator))
    }

    rows.push(if at == 0 { mark_or_not(edit rng) + line } else { line })
    numbers.push(rows.size)
  }

  ending = if rng.chance(0.5) { "\n" } else { "\r\n" }
  (rows.join(ending) + ending, numbers)
}

fn expect_read_as(text: Str, grid: [List<Text>], row_numbers: [Size]) {
  expect refusal(text) is none
  found = parse(text)
  expect found.kinds.map(kind => kind.name) == grid[0]
  for column, kind in found.kinds {
    expect kind.district_of.filter_map(district => district.map(at => kind.districts[at]))
      == grid[1..].map(row => row[column])
  }

  expect found.segments.map(segment => segment.row) == row_numbers
}

test "a table is read as it was written, whatever its separator and its cells" (seed: Int) {
  var rng = random.new(seed)
  for separator in separators_in_order {
    grid = random_grid(edit rng)
    (text, numbers) = file_with_empty_rows(edit rng, lines_of(grid, separator), separator)
    expect_read_as(text, grid, numbers[1..])
  }
}

test "a table is read the same when it's cut into files and joined" (seed: Int) {
  var rng = random.new(seed)
  for separator in separators_in_order {
    grid = random_grid(edit rng)
    lines = lines_of(grid, separator)

    // A file may have no segments.
    var files: List<List<Text>> = [[lines[0]]]
    for line in lines[1..] {
      while rng.chance(0.4) { files.push([lines[0]]) }
      files[files.size - 1].push(line)
    }

    var joined = "", row_numbers = List<Size>()
    for file in files {
      (text, numbers) = file_with_empty_rows(edit rng, file, separator)
      row_numbers.append(numbers[1..].map(number => number + joined.count("\n")))
      joined.add(text)
    }

    expect_read_as(joined, grid, row_numbers)
  }
}

// What's read from a table, or why it's refused, apart from row numbers.
fn outcome(text: Str) -> (List<Kind>, Problem?) {
  found = parse(text) catch problem {
    if problem is :wrong_cell_count(_, cells, expected) {
      return ([], Problem.wrong_cell_count(0, cells, expected))
    }

    return ([], problem)
  }

  (found.kinds, none)
}

test "empty rows change nothing, even if no separator fits the first rows" (seed: Int) {
  var rng = random.new(seed)
  for separator in separators_in_order {
    lines = List.filled_by(rng.between(2, 5), row => {
      cell_count = rng.between(if row == 0 { 2 } else { 1 }, 3)
      List.filled_by(cell_count, column => "R{row}C{column}").join(separator)
    })

    (text, _) = file_with_empty_rows(edit rng, lines, separator)
    expect outcome(text) == outcome(lines.join("\n"))
  }
}

test "of the separators that fit, tab comes first, and then semicolon, bar and comma" {
  (first, second) = (each(0..4), each(0..4))
  if first < second {
    (winner, loser) = (separators_in_order[first], separators_in_order[second])
    text = "A{loser}B{loser}C{winner}D\n1{winner}2{loser}3{loser}4\n"
    expect parse(text).kinds.map(kind => kind.name) == ["A{loser}B{loser}C", "D"]
  }
}

test "if no separator fits the first two rows, it's guessed from the others" {
  expect parse("Ward\nA;1\nB\n").kinds[0].districts == ["A;1", "B"]
  expect parse(";\nWard\n1\n").kinds[0].districts == ["1"]
  expect parse("Street|Precinct|Ward\nOak|1\nElm|2|A\n") fails :wrong_cell_count(2, 2, 3)
  expect parse("Street index\nStreet;Ward\nOak;1\n") fails :wrong_cell_count(2, 2, 1)
  expect parse("Street;Ward\n") fails :no_segments
}

test "a byte order mark in a segment is kept, even where its cell looks like rows of a file" {
  inner = each("", ",", "\"\"", "\"\",\"\"", "Ward,Zone")
  name = "1\n\u{feff}{inner}\n2"
  text = "Ward,Zone\n\"{name.replace("\"", "\"\"")}\",N\n\u{feff}\"\"\n\u{feff},S\n,\u{feff}\n"
  found = parse(text)
  expect found.kinds.map(kind => kind.districts) == [[name, "\u{feff}"], ["N", "S", "\u{feff}"]]
  expect parse("Ward\n\"1\n\u{feff}\"\"\n2\"\n").kinds[0].districts == ["1\n\u{feff}\"\n2"]
}

// Writes a heading's words as one program or another would.
fn styled(edit rng: random.Rng, words: [Text]) -> Text {
  match rng.below(3) {
    0 => words.join(" ")
    1 => words.join("_").upper_ascii()
    else => words.map(word => word[..1].upper_ascii() + word[1..]).join("")
  }
}

test "a dash joins just the two ends of one range, however the columns are ordered" (seed: Int) {
  var rng = random.new(seed)
  low_words: List<Text> = ["from", "low", "lo", "start", "first", "min"]
  high_words: List<Text> = ["to", "high", "hi", "end", "last", "max"]
  ranges: List<Text> = ["", "left", "right", "left num", "end", "1", "2", "side 12"]

  // Range 3 runs from 301 to 399, and so on.
  var cells: List<(Text, Int)> = [("Segment ID", 7)]
  is_end_first = rng.chance(0.5)
  for at, range in rng.sample(ranges, rng.between(1, 3)) {
    for (choices, number) in [(low_words, 100 * at + 101), (high_words, 100 * at + 199)] {
      end: List<Text> = [choices[rng.below(6)]]
      rest = range.words().map(word => "{word}")
      cells.push((styled(edit rng, if is_end_first { end + rest } else { rest + end }), number))
    }
  }

  if rng.chance(0.7) { rng.shuffle(edit cells) }
  var expected = "Oak"
  for at, (_, number) in cells {
    expected.add(if at > 0 and number == cells[at - 1].1 + 98 { "–{number}" } else { " {number}" })
  }

  headings = cells.map(cell => cell.0).join(",")
  numbers = cells.map(cell => "{cell.1}").join(",")
  expect parse("Street,{headings},Ward\nOak,{numbers},1\n").segments[0].address == expected
}

test "a range needs headings that differ in just one place, and a number at its low end" {
  (headings, cells, address) = each(
    ("From,To", "1,9", "1–9"),
    ("From,To", "1,9A", "1–9A"),
    ("From,To", "1A,9", "1A 9"),
    ("From,To", "1,", "1"),
    ("From,Side,To", "1,,9", "1 9"),
    ("From,Zone,To", "1,N,9", "1–9"),
    ("From left,Left to", "1,9", "1 9"),
    ("From min,To max", "1,9", "1 9"),
    ("From min,From max,To min,To max", "1,3,7,9", "1–3 7–9"),
  )

  expect parse("{headings},Ward\n{cells},1\n").segments[0].address == address
}
