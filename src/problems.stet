// Says why a table can't be read, or doesn't suit the options that choose its columns.

pub type Problem =
  | not_utf8
  | no_segments
  | no_kinds
  | not_csv(Text)
  | repeated_heading(Text)
  | no_such_column(Text)
  | two_roles(Text)
  | reordered_headings(row: Size)
  | wrong_cell_count(row: Size, found: Size, expected: Size)

pub fn Problem.message(self) -> Text {
  match self {
    :not_utf8 => "the table isn't UTF-8 text, so save it as \"CSV UTF-8\""
    :no_segments => "the table needs a row of headings and at least one street segment"
    :no_kinds => "no column assigns a segment to a district"
    :not_csv(reason) => reason
    :repeated_heading(heading) => "two columns have the heading \"{heading}\""
    :no_such_column(heading) => "no column has the heading \"{heading}\""
    :two_roles(heading) =>
      "\"{heading}\" was given to more than one of --kind, --address and --ignore"
    :reordered_headings(row) => "row {row} has the headings in a different order"
    :wrong_cell_count(row, found, expected) => {
      "row {row} has {found.with_noun("cell", "cells")}, but the row of headings has {expected}"
    }
  }
}
