// Goes through the rows that are street segments. It leaves out those that are empty or repeat the
// headings, and refuses those that don't fit the headings.
import csv
import ./csv_text { CsvText }
import ./headings { Headings }
import ./problems { Problem }

pub type SegmentRows {
  pub readonly reader: csv.Reader,  // has the current row's cells and number
  headings: Headings,
  pub readonly repeated_heading_rows: List<Size> = [],  // the numbers of those left out so far
}

// Moves to the next row that has anything in it.
fn next_filled(edit reader: csv.Reader) -> Bool {
  loop {
    has_row = reader.next() catch e { fail Problem.not_csv("{e}") }
    if not has_row { return false }
    if not csv_text.is_empty(reader.row) { return true }
  }
}

// Starts just past the row of headings.
pub fn SegmentRows.new(text: CsvText) -> SegmentRows {
  var reader = text.reader()
  if not next_filled(edit reader) { fail Problem.no_segments }
  SegmentRows { reader, headings: text.headings }
}

// Moves to the next segment, or returns false if there are no more.
pub fn SegmentRows.next(edit self) -> Bool {
  while next_filled(edit @reader) {
    if @reader.row.size != @headings.cells.size {
      fail Problem.wrong_cell_count(@reader.row_number, @reader.row.size, @headings.cells.size)
    }

    match @headings.compare(@reader.row) {
      :different => return true
      :repeated => @repeated_heading_rows.push(@reader.row_number)
      :reordered => fail Problem.reordered_headings(@reader.row_number)
    }
  }

  false
}
