// Gets the table's bytes ready for the CSV reader: decodes them, chooses the separator, and finds
// the row of headings.
import csv
import unicode
import ./headings { Headings }
import ./problems { Problem }

const mark = "\u{feff}"

// The first of these that fits is used.
const separators: List<csv.Separator> = ['\t', ';', '|', ',']

// How many rows csv.guess_separator looks at.
const guess_row_count = 20

// Drops byte order marks from the start. Each of the files that were joined may begin with one.
fn without_marks(text: Str) -> Str {
  var rest = text
  while rest.strip_prefix(mark) is some(after) { rest = after }
  rest
}

// Spreadsheets save an empty row as ",,,", after a byte order mark if it's the first.
pub fn is_empty(cells: [Text]) -> Bool {
  for at, cell in cells {
    if not unicode.trim(if at == 0 { without_marks(cell) } else { cell }).is_empty() {
      return false
    }
  }

  true
}

// Gives each row's text with its line break, whatever the separator is.
type RowTexts { rest: Str }

RowTexts is Iterator {
  fn next(edit self) -> Str? {
    if @rest.is_empty() { return none }

    var end = @rest.size, is_quoted = false
    for at, byte in @rest.bytes {
      if byte == '"' { is_quoted = not is_quoted }
      if byte == '\n' and not is_quoted {
        end = at + 1
        break
      }
    }

    row = @rest[..end]
    @rest = @rest[end..]
    row
  }
}

// One row's cells, or none if it isn't valid with this separator.
fn cells_of(row: Str, separator: csv.Separator) -> List<Text>? {
  var reader = csv.reader(row, separator)
  _ = reader.next() catch _ { return none }
  reader.row
}

fn cell_count(row: Str, separator: csv.Separator) -> Size { cells_of(row, separator)?.size else 0 }

// The row of headings is the first that none of the possible separators would make empty.
fn find_heading_row(text: Str, possible: [csv.Separator]) -> Str {
  RowTexts { rest: text }.first_where(row => {
    not possible.any(separator => cells_of(row, separator) is some(cells) and is_empty(cells))
  }) else ""
}

// A row that can't be read has no headings. The CSV reader reports it later, with its line in the
// whole table.
fn headings_in(row: Str, separator: csv.Separator) -> Headings {
  Headings((cells_of(row, separator) else []).map(cell => copy without_marks(cell)))
}

// The first few rows, less those that any possible separator would make empty or repeated headings.
fn first_rows(text: Str, heading_row: Str, possible: [csv.Separator], count: Size) -> List<Str> {
  readings = possible.map(separator => (separator, headings_in(heading_row, separator)))
  var found = List<Str>()
  for row in (RowTexts { rest: text }) {
    is_left_out = readings.any(((separator, headings)) => {
      cells_of(row, separator) is some(cells)
        and (is_empty(cells) or (found.has(heading_row) and headings.compare(cells) == :repeated))
    })

    if not is_left_out { found.push(row) }
    if found.size == count { break }
  }

  found
}

// Goes by the headings and the segments alone, so that empty rows and joins make no difference.
fn separator_of(text: Str) -> csv.Separator {
  heading_row = find_heading_row(text, separators)
  splitting = separators.filter(separator => cell_count(heading_row, separator) >= 2)
  possible = splitting + [',']  // A table with one column has no separator to go by.
  if first_rows(text, heading_row, possible, 2) is [_, next] {
    for separator in splitting {
      if cell_count(next, separator) == cell_count(heading_row, separator) { return separator }
    }
  }

  csv.guess_separator(first_rows(text, heading_row, possible, guess_row_count).join(""))
}

// The CSV reader refuses a quote that follows a byte order mark, except at the very start. If
// joined files have any such, this gives their text without the marks that begin empty rows or
// headings.
fn without_later_marks(text: Str, separator: csv.Separator, headings: Headings) -> Text? {
  if not text.contains("\n{mark}\"") { return none }

  var unmarked = ""
  for row in (RowTexts { rest: text }) {
    begins_file = row.starts_with(mark)
      and cells_of(row, separator) is some(cells)
      and (is_empty(cells) or headings.compare(cells) != :different)
    unmarked.add(if begins_file { without_marks(row) } else { row })
  }

  unmarked
}

pub type CsvText {
  text: Str,
  unmarked: Text?,  // what's read in its place, if it has marks that the CSV reader would refuse
  separator: csv.Separator,
  pub readonly headings: Headings,
}

pub fn decode(bytes: [u8]) -> CsvText {
  text = bytes.utf8() else fail Problem.not_utf8
  separator = separator_of(text)

  // A row that was passed over as empty with another separator may not be empty with this one.
  headings = headings_in(find_heading_row(text, [separator]), separator)
  CsvText { text, unmarked: without_later_marks(text, separator, headings), separator, headings }
}

// Starts at the top of the text, so that rows and lines have their true numbers.
pub fn CsvText.reader(self) -> csv.Reader { csv.reader(@unmarked else @text, @separator) }
