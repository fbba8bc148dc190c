import random
import ./reading { parse }

// Writes a heading's words as one program or another would.
fn styled(edit rng: random.Rng, words: [Text]) -> Text {
  match rng.below(3) {
    0 => words.join(" ")
    1 => words.join("_").upper_ascii()
    else => words.map(word => word[..1].upper_ascii() + word[1..]).join("")
  }
}

test "a dash joins just the two ends of one range, however the columns are ordered" (seed: Int) {
  var rng = random.new(seed)
  low_words: List<Text> = ["from", "low", "lo", "start", "first", "min"]
  high_words: List<Text> = ["to", "high", "hi", "end", "last", "max"]
  ranges: List<Text> = ["", "left", "right", "left num", "end", "1", "2", "side 12"]

  // Range 3 runs from 301 to 399, and so on.
  var cells: List<(Text, Int)> = [("Segment ID", 7)]
  is_end_first = rng.chance(0.5)
  for at, range in rng.sample(ranges, rng.between(1, 3)) {
    for (choices, number) in [(low_words, 100 * at + 101), (high_words, 100 * at + 199)] {
      end: List<Text> = [choices[rng.below(6)]]
      rest = range.words().map(word => "{word}")
      cells.push((styled(edit rng, if is_end_first { end + rest } else { rest + end }), number))
    }
  }

  if rng.chance(0.7) { rng.shuffle(edit cells) }
  var expected = "Oak"
  for at, (_, number) in cells {
    expected.add(if at > 0 and number == cells[at - 1].1 + 98 { "–{number}" } else { " {number}" })
  }

  headings = cells.map(cell => cell.0).join(",")
  numbers = cells.map(cell => "{cell.1}").join(",")
  expect parse("Street,{headings},Ward\nOak,{numbers},1\n").segments[0].address == expected
}

test "a range needs headings that differ in just one place, and a number at its low end" {
  (headings, cells, address) = each(
    ("From,To", "1,9", "1–9"),
    ("From,To", "1,9A", "1–9A"),
    ("From,To", "1A,9", "1A 9"),
    ("From,To", "1,", "1"),
    ("From,Side,To", "1,,9", "1 9"),
    ("From,Zone,To", "1,N,9", "1–9"),
    ("From left,Left to", "1,9", "1 9"),
    ("From min,To max", "1,9", "1 9"),
    ("From min,From max,To min,To max", "1,3,7,9", "1–3 7–9"),
  )

  expect parse("{headings},Ward\n{cells},1\n").segments[0].address == address
}
