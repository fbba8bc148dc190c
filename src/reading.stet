// Reads the table that assigns each street segment to one district of every kind.
import ./columns
import ./csv_rows { SegmentRows }
import ./csv_text
import ./kind_columns { KindColumn, has_real_districts, into_kinds, is_all_blank, is_read_from }
import ./names { is_blank }
import ./problems { Problem }
import ./segments { Kind, Row, Segment, Table, has_many_blanks }

pub fn parse(bytes: [u8], choices: [columns.Choice] = []) -> Table {
  claim if succeeds { result.rows.size == result.segments.size }

  // Each kind is read from the column with its name, where a blank is never a district.
  claim if succeeds {
    every kind in result.kinds {
      has_real_districts(kind) and any at, heading in result.headings.cells {
        heading == kind.name and is_read_from(kind, result.rows, at)
      }
    }
  }

  // A kind is partial if it's blank on more than one segment, and on more than 5% of them all.
  claim if succeeds {
    every kind in result.kinds { kind.is_partial == has_many_blanks(kind) }
  }

  // A kind is only set aside if all of its cells are blank.
  claim if succeeds {
    every name in result.empty_kinds {
      any at, heading in result.headings.cells { heading == name and is_all_blank(result.rows, at) }
    }
  }

  text = csv_text.decode(bytes)
  var segment_rows = SegmentRows(text)
  text.headings.check_distinct()
  headings = text.headings.cells
  roles = columns.assign_roles(headings, choices)

  var segments = List<Segment>(), kind_columns = roles.kinds.map(at => KindColumn(at))
  var is_filled = List.filled(headings.size, false)
  var rows: ProofOnly<List<Row>> = proof_only([])
  while segment_rows.next() {
    invariant every column in kind_columns { column.has_read(rows) }

    cells = segment_rows.reader.row
    segments.push(Segment { row: segment_rows.reader.row_number, address: roles.address_of(cells) })
    for at in roles.unheaded { is_filled[at] = is_filled[at] or not is_blank(cells[at]) }
    for at, edit column in kind_columns {
      invariant every i in 0..at { kind_columns[i].has_read(rows + [Row { cells }]) }

      column.add(cells[column.at])
    }

    rows = proof_only(rows + [Row { cells }])
  }

  (kinds, empty_kinds) = into_kinds(kind_columns, headings)
  if segments.is_empty() { fail Problem.no_segments }
  if kinds.is_empty() { fail Problem.no_kinds }
  Table {
    segments,
    kinds,
    empty_kinds,
    address_columns: roles.address_headings(headings),
    unheaded_columns: roles.unheaded.filter(at => is_filled[at]),
    repeated_heading_rows: segment_rows.repeated_heading_rows,
    headings: Row { cells: headings },
    rows,
  }
}
