import printf
import ./reading { parse }

test "a kind is partial if it's blank on more than one segment, and on more than 5% of them" {
  (blanks, total, is_partial) = each(
    (0, 2, false),
    (1, 2, false),
    (2, 3, true),
    (2, 39, true),
    (2, 40, false),
    (50, 1000, false),
    (51, 1000, true),
  )

  // Empty rows aren't segments.
  text = "Street,City\n" + "Oak,\n,\n".repeat(blanks) + "Elm,Avon\n".repeat(total - blanks)
  expect parse(text).kinds[0].is_partial == is_partial
}

test "a district's label names its kind once" {
  ward = parse("Ward\n3\nWard 4\n").kinds[0]
  expect (ward.label(0), ward.label(1)) == ("Ward 3", "Ward 4")
}

// What a browser shows of a label. It closes up spaces, and some characters take no room.
fn as_seen(label: Str) -> Text {
  shown = printf.replace_control_chars(label).replace("\u{200b}", "").replace("\u{a0}", " ")
  shown.words().list().join(" ")
}

const name_pieces: List<Text> = [
  "",
  "Ward",
  "3",
  " ",
  "\u{a0}",
  "\u{200b}",
  "\t",
  "\n",
  "\u{fffd}",
  "\"",
  "<U+0020>",
  "<U+200B>",
]

test "no two districts look alike, and none looks nameless" {
  set_time_limit(120s)
  (before, after) = each(("", ""), ("", "3"), ("Ward", "3"), ("3", "3"))
  cells = name_pieces.flat_map(a => name_pieces.map(b => "{before}{a}{b}{after}"))
  for at, first in cells {
    for second in cells[..at] + ["3"] {
      quoted = [first, second].map(cell => "\"{cell.replace("\"", "\"\"")}\"")
      ward = parse("Ward,Zone\n{quoted[0]},N\n{quoted[1]},N\n4,N\n").kinds[0]
      seen = List.filled_by(ward.districts.size, district => as_seen(ward.label(district)))
      expect Set.of(seen).size == seen.size and not seen.has("Ward")
    }
  }
}
