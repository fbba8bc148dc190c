// Tells which of the table's rows are empty or hold its headings, and what separates their cells.
import csv
import unicode
import ./headings { Headings }

const mark = "\u{feff}"

// The first of these that fits is used.
const separators: List<csv.Separator> = ['\t', ';', '|', ',']

// How many rows csv.guess_separator looks at.
const guess_row_count = 20

// Drops byte order marks from the start. Each of the files that were joined may begin with one.
pub fn without_marks(text: Str) -> Str {
  var rest = text
  while rest.strip_prefix(mark) is some(after) { rest = after }
  rest
}

// Spreadsheets save an empty row as ",,,", after a byte order mark if it's the first.
pub fn is_empty(cells: [Text]) -> Bool {
  for at, cell in cells {
    if not unicode.trim(if at == 0 { without_marks(cell) } else { cell }).is_empty() {
      return false
    }
  }

  true
}

// Gives each row's text with its line break, whatever the separator is.
type RowTexts { rest: Str }

RowTexts is Iterator {
  fn next(edit self) -> Str? {
    if @rest.is_empty() { return none }

    var end = @rest.size, is_quoted = false
    for at, byte in @rest.bytes {
      if byte == '"' { is_quoted = not is_quoted }
      if byte == '\n' and not is_quoted {
        end = at + 1
        break
      }
    }

    row = @rest[..end]
    @rest = @rest[end..]
    row
  }
}

// One row's cells, or none if it isn't valid with this separator.
fn cells_of(row: Str, separator: csv.Separator) -> List<Text>? {
  var reader = csv.reader(row, separator)
  _ = reader.next() catch _ { return none }
  reader.row
}

fn is_empty_with(row: Str, separator: csv.Separator) -> Bool {
  cells_of(row, separator) is some(cells) and is_empty(cells)
}

pub fn headings_of(cells: [Text]) -> Headings {
  Headings(cells.map(cell => copy without_marks(cell)))
}

fn repeats_with(row: Str, headings: Str, separator: csv.Separator) -> Bool {
  cells_of(row, separator) is some(cells)
    and cells_of(headings, separator) is some(heading_cells)
    and headings_of(heading_cells).compare(cells) == :repeated
}

fn cell_count(row: Str, separator: csv.Separator) -> Size { cells_of(row, separator)?.size else 0 }

// The first few rows, less those that any possible separator would make empty or repeated headings.
fn first_rows(text: Str, headings: Str, possible: [csv.Separator], count: Size) -> List<Str> {
  var found = List<Str>()
  for row in (RowTexts { rest: text }) {
    is_left_out = possible.any(separator => {
      is_empty_with(row, separator)
        or (found.has(headings) and repeats_with(row, headings, separator))
    })

    if not is_left_out { found.push(row) }
    if found.size == count { break }
  }

  found
}

// Goes by the headings and the segments alone, so that empty rows and joins make no difference.
pub fn separator_of(text: Str) -> csv.Separator {
  headings = RowTexts { rest: text }.first_where(row => {
    not separators.any(separator => is_empty_with(row, separator))
  }) else ""

  splitting = separators.filter(separator => cell_count(headings, separator) >= 2)
  possible = splitting + [',']  // A table with one column has no separator to go by.
  if first_rows(text, headings, possible, 2) is [_, next] {
    for separator in splitting {
      if cell_count(next, separator) == cell_count(headings, separator) { return separator }
    }
  }

  csv.guess_separator(first_rows(text, headings, possible, guess_row_count).join(""))
}

// The CSV reader refuses a quote that follows a byte order mark, except at the very start. If
// joined files have any such, this gives their text without the marks that begin empty rows or
// headings.
pub fn without_later_marks(text: Str, separator: csv.Separator) -> Text? {
  if not text.contains("\n{mark}\"") { return none }

  // A row that can't be read is reported later, with its line in the whole table.
  first = RowTexts { rest: text }.first_where(row => not is_empty_with(row, separator)) else ""
  headings = headings_of(cells_of(first, separator) else [])
  var unmarked = ""
  for row in (RowTexts { rest: text }) {
    begins_file = row.starts_with(mark)
      and cells_of(row, separator) is some(cells)
      and (is_empty(cells) or headings.compare(cells) != :different)
    unmarked.add(if begins_file { without_marks(row) } else { row })
  }

  unmarked
}
