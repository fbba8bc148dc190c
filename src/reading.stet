// Reads the table that assigns each street segment to one district of every kind.
import unicode
import ./columns
import ./csv_rows { SegmentRows }
import ./csv_text
import ./headings { check_is_heading }
import ./names { tidy }
import ./problems { Problem }
import ./segments { Kind, Row, Segment, Table, has_many_blanks }

fn is_blank(cell: Str) -> Bool {
  claim result == every char in cell.chars { char.is_space() }

  cell.chars.all(char => char.is_space())
}

type KindColumn { at: Size, numbers: Map<Text, Size> = Map(), district_of: List<Size?> = [] }
  // Districts are numbered in order, and each has a segment.
  claim every number, entry in @numbers.entry_list() { entry.value == number }
  claim every number in 0..@numbers.size {
    any assigned in @district_of { assigned is some(district) and district == number }
  }

// `ends_range` is whether it ends a range that the address column before it starts.
type AddressColumn { at: Size, ends_range: Bool }

fn KindColumn.add(edit self, cell: Str) {
  claim @at == old @at and @district_of.size == old @district_of.size + 1
  claim @district_of[..old @district_of.size] == old @district_of
  claim every name, number in old @numbers { @numbers.get(name) == number }
  claim match @district_of[old @district_of.size] {
    none => is_blank(cell)
    some(number) => not is_blank(cell) and @numbers.get(tidy(cell)) == number
  }

  if is_blank(cell) {
    @district_of.push(none)
    return
  }

  next_number = @numbers.size
  number = @numbers.get_or_insert(tidy(cell), next_number)
  @district_of.push(number)
}

// Joins a row's address cells, as in "Oak St 100–198 even".
fn address_of(cells: [Text], address_columns: [AddressColumn]) -> Text {
  var address = "", follows_number = false
  for column in address_columns {
    cell = unicode.trim(cells[column.at])
    if not cell.is_empty() {
      if not address.is_empty() {
        address.add(if column.ends_range and follows_number { "–" } else { " " })
      }

      address.add(cell)
    }

    follows_number = cell.to_int() is not none
  }

  address
}

fn check_choices(choices: [columns.Choice], headings: [Text]) {
  for choice in choices {
    check_is_heading(choice.heading, headings)
    if choices.any(other => other.is_for(choice.heading) and other.role != choice.role) {
      fail Problem.two_roles(choice.heading)
    }
  }
}

// Each segment has no district if its cell in this column is blank, and else the one that it names.
spec fn is_read_from(kind: Kind, rows: [Row], column: Int) -> Bool {
  kind.district_of.size == rows.size and every segment, row in rows {
    row.cells.get(column) is some(cell) and match kind.district_of[segment] {
      none => is_blank(cell)
      some(district) => not is_blank(cell) and kind.districts.get(district) == tidy(cell)
    }
  }
}

spec fn KindColumn.has_read(self, rows: [Row]) -> Bool {
  @district_of.size == rows.size and every segment, row in rows {
    row.cells.get(@at) is some(cell) and match @district_of[segment] {
      none => is_blank(cell)
      some(number) => not is_blank(cell) and @numbers.get(tidy(cell)) == number
    }
  }
}

spec fn is_all_blank(rows: [Row], column: Int) -> Bool {
  every row in rows { row.cells.get(column) is some(cell) and is_blank(cell) }
}

// Each district has a name of its own, and at least one segment.
spec fn has_real_districts(kind: Kind) -> Bool {
  (every j in 0..kind.districts.size {
    every i in 0..j { kind.districts[i] != kind.districts[j] }
  })
    and every number in 0..kind.districts.size {
      any assigned in kind.district_of { assigned is some(district) and district == number }
    }
}

pub fn parse(bytes: [u8], choices: [columns.Choice] = []) -> Table {
  claim if succeeds { result.rows.size == result.segments.size }

  // Each kind is read from the column with its name, where a blank is never a district.
  claim if succeeds {
    every kind in result.kinds {
      has_real_districts(kind) and any at, heading in result.headings.cells {
        heading == kind.name and is_read_from(kind, result.rows, at)
      }
    }
  }

  // A kind is partial if it's blank on more than one segment, and on more than 5% of them all.
  claim if succeeds {
    every kind in result.kinds { kind.is_partial == has_many_blanks(kind) }
  }

  // A kind is only set aside if all of its cells are blank.
  claim if succeeds {
    every name in result.empty_kinds {
      any at, heading in result.headings.cells { heading == name and is_all_blank(result.rows, at) }
    }
  }

  text = csv_text.decode(bytes)
  var segment_rows = SegmentRows(text)
  text.headings.check_distinct()
  headings = text.headings.cells
  check_choices(choices, headings)

  var kind_columns = List<KindColumn>(), address_columns = List<AddressColumn>()
  for at, heading in headings {
    match columns.role_of(heading, choices) {
      :kind => kind_columns.push(KindColumn { at })
      :address => {
        ends_range =
          address_columns.last() is some(before) and columns.are_range(headings[before.at], heading)
        address_columns.push(AddressColumn { at, ends_range })
      }
      :ignored => {}
    }
  }

  var segments = List<Segment>(), is_filled = List.filled(headings.size, false)
  var rows: ProofOnly<List<Row>> = proof_only([])
  while segment_rows.next() {
    invariant every column in kind_columns { column.has_read(rows) }

    reader = segment_rows.reader
    for at, edit filled in is_filled { filled = filled or not is_blank(reader.row[at]) }

    address = address_of(reader.row, address_columns)
    segments.push(Segment { row: reader.row_number, address })
    for at, edit column in kind_columns {
      invariant every i in 0..at { kind_columns[i].has_read(rows + [Row { cells: reader.row }]) }

      column.add(reader.row[column.at])
    }

    rows = proof_only(rows + [Row { cells: reader.row }])
  }

  var kinds = List<Kind>(), empty_kinds = List<Text>()
  for column in take kind_columns {
    name = headings[column.at]
    if column.numbers.is_empty() {
      empty_kinds.push(name)
    } else {
      kinds.push(Kind.new(name, column.numbers.keys(), column.district_of))
    }
  }

  if segments.is_empty() { fail Problem.no_segments }
  if kinds.is_empty() { fail Problem.no_kinds }
  Table {
    segments,
    kinds,
    empty_kinds,
    address_columns: address_columns.map(column => headings[column.at]),
    unheaded_columns: List<Size>.filled_by(headings.size, at => at).filter(at => {
      is_filled[at] and headings[at].is_empty() and not choices.any(choice => choice.is_for(""))
    }),
    repeated_heading_rows: segment_rows.repeated_heading_rows,
    headings: Row { cells: headings },
    rows,
  }
}
