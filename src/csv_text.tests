import random
import ./reading { parse, refusal }
import ./segments { Kind }

test "a spreadsheet's separators, line endings and byte-order mark are accepted" {
  separator = each(",", ";", "\t", "|")
  found = parse("\u{feff}Ward{separator}Zone\r\n1{separator}N\r\n")
  expect found.kinds.map(kind => kind.name) == ["Ward", "Zone"]
}

const separators_in_order: List<Text> = ["\t", ";", "|", ","]

test "of the separators that fit, tab comes first, and then semicolon, bar and comma" {
  (first, second) = (each(0..4), each(0..4))
  if first < second {
    (winner, loser) = (separators_in_order[first], separators_in_order[second])
    text = "A{loser}B{loser}C{winner}D\n1{winner}2{loser}3{loser}4\n"
    expect parse(text).kinds.map(kind => kind.name) == ["A{loser}B{loser}C", "D"]
  }
}

test "if no separator fits the first two rows, it's guessed from the others" {
  expect parse("Ward\nA;1\nB\n").kinds[0].districts == ["A;1", "B"]
  expect parse(";\nWard\n1\n").kinds[0].districts == ["1"]
  expect parse("Street|Precinct|Ward\nOak|1\nElm|2|A\n") fails :wrong_cell_count(2, 2, 3)
  expect parse("Street index\nStreet;Ward\nOak;1\n") fails :wrong_cell_count(2, 2, 1)
  expect parse("Street;Ward\n") fails :no_segments
}

// Headings and some segments, whose cells may have any of the separators in them.
fn random_grid(edit rng: random.Rng) -> List<List<Text>> {
  extras = List.filled_by(rng.between(2, 4), _ => rng.sample(separators_in_order, rng.below(3)))
  List.filled_by(rng.between(2, 6), row => {
    List.filled_by(extras.size, column => {
      name = if row == 0 { "K{column}" } else { "d{rng.below(3)}" }
      name + extras[column].filter(_ => rng.chance(0.8)).map(extra => "{extra} x").join("")
    })
  })
}

// Each row's text. A cell is only quoted if it has to be, or if the headings and the next row would
// otherwise fit a separator that comes earlier in README.md's order.
fn lines_of(grid: [List<Text>], separator: Str) -> List<Text> {
  (headings, next) = (grid[0].join(""), grid[1].join(""))
  earlier = separators_in_order[..separators_in_order.find(separator) else panic("it's listed")]
  unsafe = earlier.filter(
    other => 0 < headings.count(other) and headings.count(other) == next.count(other)
  ) + [separator]
  grid.map(row => {
    row
      .map(cell => if unsafe.any(other => cell.contains(other)) { "\"{cell}\"" } else { cell })
      .join(separator)
  })
}

fn empty_row(edit rng: random.Rng, separator: Str) -> Text {
  if rng.chance(0.4) { return ["", " ", "\t", "\u{a0}", " \t \t"][rng.below(5)] }
  List.filled_by(rng.between(2, 4), _ => ["", "", " ", "\t", "\"\""][rng.below(5)]).join(separator)
}

fn mark_or_not(edit rng: random.Rng) -> Text {
  if rng.chance(0.3) { "\u{feff}" } else { "" }
}

// A file with these rows, and empty ones anywhere among them. Also gives each row's number. A byte
// order mark may begin any row that could have begun a file: an empty one, or the headings.
fn file_with_empty_rows(edit rng: random.Rng, lines: [Text], separator: Str) -> (Text, List<Size>) {
  var rows = List<Text>(), numbers = List<Size>()
  for at, line in lines {
    while rng.chance(0.4) {
      rows.push(mark_or_not(edit rng) + empty_row(edit rng, separator))
    }

    rows.push(if at == 0 { mark_or_not(edit rng) + line } else { line })
    numbers.push(rows.size)
  }

  ending = if rng.chance(0.5) { "\n" } else { "\r\n" }
  (rows.join(ending) + ending, numbers)
}

fn expect_read_as(text: Str, grid: [List<Text>], row_numbers: [Size]) {
  expect refusal(text) is none
  found = parse(text)
  expect found.kinds.map(kind => kind.name) == grid[0]
  for column, kind in found.kinds {
    expect kind.district_of.filter_map(district => district.map(at => kind.districts[at]))
      == grid[1..].map(row => row[column])
  }

  expect found.segments.map(segment => segment.row) == row_numbers
}

test "a table is read as it was written, whatever its separator and its cells" (seed: Int) {
  var rng = random.new(seed)
  for separator in separators_in_order {
    grid = random_grid(edit rng)
    (text, numbers) = file_with_empty_rows(edit rng, lines_of(grid, separator), separator)
    expect_read_as(text, grid, numbers[1..])
  }
}

test "a table is read the same when it's cut into files and joined" (seed: Int) {
  var rng = random.new(seed)
  for separator in separators_in_order {
    grid = random_grid(edit rng)
    lines = lines_of(grid, separator)

    // A file may have no segments.
    var files: List<List<Text>> = [[lines[0]]]
    for line in lines[1..] {
      while rng.chance(0.4) { files.push([lines[0]]) }
      files[files.size - 1].push(line)
    }

    var joined = "", row_numbers = List<Size>()
    for file in files {
      (text, numbers) = file_with_empty_rows(edit rng, file, separator)
      row_numbers.append(numbers[1..].map(number => number + joined.count("\n")))
      joined.add(text)
    }

    expect_read_as(joined, grid, row_numbers)
  }
}

// What's read from a table, or why it's refused, apart from row numbers.
fn outcome(text: Str) -> (List<Kind>, Problem?) {
  found = parse(text) catch problem {
    if problem is :wrong_cell_count(_, cells, expected) {
      return ([], Problem.wrong_cell_count(0, cells, expected))
    }

    return ([], problem)
  }

  (found.kinds, none)
}

test "empty rows change nothing, even if no separator fits the first rows" (seed: Int) {
  var rng = random.new(seed)
  for separator in separators_in_order {
    lines = List.filled_by(rng.between(2, 5), row => {
      cell_count = rng.between(if row == 0 { 2 } else { 1 }, 3)
      List.filled_by(cell_count, column => "R{row}C{column}").join(separator)
    })

    (text, _) = file_with_empty_rows(edit rng, lines, separator)
    expect outcome(text) == outcome(lines.join("\n"))
  }
}

test "a byte order mark before a quote is refused in a segment, but kept inside a quoted cell" {
  expect parse("Street,Ward\nAsh,1\n\u{feff}\"Street\",\"Zone\"\nElm,N\n") fails :not_csv(_)
  expect parse("Ward\n\"1\n\u{feff}\"\n").kinds[0].districts == ["1\n\u{feff}"]
}

test "a byte order mark in a segment is kept, even where its cell looks like rows of a file" {
  inner = each("", ",", "\"\"", "\"\",\"\"", "Ward,Zone")
  name = "1\n\u{feff}{inner}\n2"
  text = "Ward,Zone\n\"{name.replace("\"", "\"\"")}\",N\n\u{feff}\"\"\n\u{feff},S\n,\u{feff}\n"
  found = parse(text)
  expect found.kinds.map(kind => kind.districts) == [[name, "\u{feff}"], ["N", "S", "\u{feff}"]]
  expect parse("Ward\n\"1\n\u{feff}\"\"\n2\"\n").kinds[0].districts == ["1\n\u{feff}\"\n2"]
}
