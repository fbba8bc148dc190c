import random
import ./columns
import ./reading { parse, refusal }
import ./segments { Table }

test "headings that look alike are refused" {
  gap = each("  ", "\u{a0}", " \u{200b}")
  expect parse("School zone,School{gap}zone\n1,2\n") fails :repeated_heading(_)
}

expect parse("A\u{1}B,A\u{fffd}B\n1,2\n") fails :repeated_heading(_)

const joined_headings: List<Text> = ["Street", "", "School zone", "Peña ward", "Notes"]

// The ways that another town's file may write the same heading.
fn respellings(heading: Str) -> List<Text> {
  [
    heading,
    heading.upper_ascii().replace("ñ", "Ñ"),
    heading.replace("ñ", "n\u{303}"),
    heading.replace(" ", ""),
    " {heading.replace(" ", "  ")}\t",
    heading.replace(" ", "\u{a0}"),
    "\u{200b}{heading.replace("e", "e\u{ad}")}\u{1a}",
    "\"{heading}\"",
    "\"{heading.replace(" ", "\n")}\"",
  ]
}

// Three towns' files, with this row before the second and the third.
fn joined(row: Str, separator: Str) -> Table {
  first = joined_headings.join(",")
  text = "{first}\r\nAsh,,N,1,\r\n{row}\r\nElm,,N,2,\r\nFir,,,3,\r\n{row}\r\nGum,,S,4,\r\n"
  parse(text.replace(",", separator), [columns.Choice { heading: "Notes", role: :ignored }])
}

test "joined files read as if their later headings were empty rows, however those are written" {
  separator = each(",", ";")
  mark = each("", "\u{feff}")
  (first, rest) = (each(0..9), each(0..9))
  cells = [respellings(joined_headings[0])[first]]
    + joined_headings[1..].map(heading => respellings(heading)[rest])
  (found, expected) = (joined(mark + cells.join(","), separator), joined("", separator))
  expect (found.segments, found.kinds) == (expected.segments, expected.kinds)
  expect found.unheaded_columns == [] and found.repeated_heading_rows == [3, 6]
}

test "a row that differs from the headings in any one cell is a segment" {
  at = each(0..5)
  var cells = copy joined_headings
  cells[at] = each("{cells[at]} 2", "{cells[at]}.", if cells[at].is_empty() { "x" } else { "" })
  expect joined(cells.join(","), ",").segments.map(segment => segment.row) == [2, 3, 4, 5, 6, 7]
}

test "joined files are read only if every cell stays under its own heading" (seed: Int) {
  var rng = random.new(seed), text = "", first_mixed_row: Int? = none
  separator = [",", ";", "\t", "|"][rng.below(4)]
  headings = rng.sample(joined_headings + [""], rng.between(1, 4)) + ["Precinct"]
  for file in 0..4 {
    var order = copy headings
    if file > 0 and rng.chance(0.4) { rng.shuffle(edit order) }
    if order != headings and first_mixed_row is none { first_mixed_row = 2 * file + 1 }

    written = order.map(heading => respellings(heading)[rng.below(9)].replace("\t", ""))
    if rng.chance(0.5) { text.add("\u{feff}") }
    text.add("{(if file == 0 { order } else { written }).join(separator)}\n")
    text.add("{order.map(heading => "{heading} {file}").join(separator)}\n")
  }

  if first_mixed_row is some(row) {
    expect refusal(text) == "row {row} has the headings in a different order"
  } else {
    for kind in parse(text).kinds {
      expect kind.districts == List.filled_by(4, file => "{kind.name} {file}")
    }
  }
}

test "a row of headings' names is a segment unless it has each of them just once" {
  words = ["Street", "Ward", "Zone", ""]
  cells = [each("Street", "Ward", "Zone"), words[each(0..4)], words[each(0..4)]]
  if cells.sorted() != ["Street", "Ward", "Zone"] {
    expect parse("Street,Ward,Zone\nAsh,1,N\n{cells.join(",")}\n").segments.size == 2
  }
}

expect parse("Street,Ward\nstreet,ward\n") fails :no_segments
