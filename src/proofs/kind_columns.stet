// The terms that only proofs use.
part of kind_columns

pub spec fn KindColumn.has_read(self, rows: [Row]) -> Bool {
  @district_of.size == rows.size and every segment, row in rows {
    row.cells.get(@at) is some(cell) and match @district_of[segment] {
      none => is_blank(cell)
      some(number) => not is_blank(cell) and @numbers.get(tidy(cell)) == number
    }
  }
}

pub spec fn KindColumn.became(self, kind: Kind) -> Bool {
  kind.districts == @numbers.keys() and kind.district_of == @district_of
}

pub spec fn KindColumn.has_no_districts(self) -> Bool { @numbers.size == 0 }

// Each segment has no district if its cell in this column is blank, and else the one that it names.
pub spec fn is_read_from(kind: Kind, rows: [Row], column: Int) -> Bool {
  kind.district_of.size == rows.size and every segment, row in rows {
    row.cells.get(column) is some(cell) and match kind.district_of[segment] {
      none => is_blank(cell)
      some(district) => not is_blank(cell) and kind.districts.get(district) == tidy(cell)
    }
  }
}

pub spec fn is_all_blank(rows: [Row], column: Int) -> Bool {
  every row in rows { row.cells.get(column) is some(cell) and is_blank(cell) }
}

// Each district has a name of its own, and at least one segment.
pub spec fn has_real_districts(kind: Kind) -> Bool {
  (every j in 0..kind.districts.size {
    every i in 0..j { kind.districts[i] != kind.districts[j] }
  })
    and every number in 0..kind.districts.size {
      any assigned in kind.district_of { assigned is some(district) and district == number }
    }
}
