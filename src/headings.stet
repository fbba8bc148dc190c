// Reads the row of headings, and tells whether an option or another row matches them. Every match
// is apart from case, spacing and invisible characters.
import unicode
import ./names
import ./problems { Problem }

// Puts a wrapped heading on one line. A line break and any whitespace around it become one space.
fn unwrapped(heading: Str) -> Text {
  var text = ""
  for char in heading.chars {
    is_line_break = char is '\n'..='\r' | '\u{85}' | '\u{2028}' | '\u{2029}'
    text.push_char(if is_line_break { '\n' } else { char })
  }

  text.lines().map(line => unicode.trim(line)).filter(line => not line.is_empty()).join(" ")
}

// The same for two texts that differ only in case, spacing and invisible characters.
fn key_of(text: Str) -> Text {
  var printed = ""
  for char in text.chars {
    if char.is_space() or char.is_unsafe_to_print() or unicode.is_default_ignorable(char) {
      continue
    }

    printed.push_char(char)
  }

  unicode.name_key(printed)
}

// A quick way to tell that most cells don't have this key. It only judges plain ASCII.
fn starts_unlike(cell: Str, key: Str) -> Bool {
  cell.get(0) is some('!'..='~')
    and key.get(0) is some('!'..='~')
    and cell[0].lower_ascii() != key[0]
}

// Whether what the user typed names the column with this heading.
pub fn is_same_heading(typed: Str, heading: Str) -> Bool { key_of(typed) == key_of(heading) }

// Refuses an option that names no column.
pub fn check_is_heading(typed: Str, headings: [Text]) {
  if not headings.any(heading => is_same_heading(typed, heading)) {
    fail Problem.no_such_column(typed)
  }
}

// Each column's heading as it's shown, which is empty if it has none, and its key for matching.
pub type Headings { pub readonly cells: List<Text>, keys: List<Text> }

pub fn Headings.new(row: [Text]) -> Headings {
  cells = row.map(cell => names.tidy(unwrapped(cell)))
  Headings { cells, keys: cells.map(cell => key_of(cell)) }
}

// An option couldn't tell apart two headings with one key, nor a reader two with one look.
pub fn Headings.check_distinct(self) {
  var keys = Set<Text>(), looks = Set<Text>()
  for at, heading in @cells {
    if heading.is_empty() { continue }
    look = unicode.name_key(names.appearance(heading))
    if not keys.add(@keys[at]) or not looks.add(look) { fail Problem.repeated_heading(heading) }
  }
}

pub type Likeness =
  | repeated   // each cell repeats its column's heading
  | reordered  // the row has all the headings, in another order
  | different

// Every row is compared, so most are ruled out cheaply, by their first cell.
pub fn Headings.compare(self, row: [Text]) -> Likeness {
  has_only_headings = row.size == @keys.size
    and not @keys.all(key => starts_unlike(row[0], key))
    and row.all(cell => @keys.has(key_of(cell)))
  if not has_only_headings { return :different }

  keys = row.map(cell => key_of(cell))
  if keys == @keys { return :repeated }
  if keys.sorted() == @keys.sorted() { :reordered } else { :different }
}

test "no cell starts unlike its own key" (rest: Text) {
  first = each("", " ", "\u{feff}", "W", "7", "N\u{303}", "İ", "\u{212a}", "<\u{338}")
  expect not starts_unlike(first + rest, key_of(first + rest))
}
