// Builds the kinds of district from their columns' cells, a row at a time.
part proofs/kind_columns

import ./names { is_blank, tidy }
import ./segments { Kind, Row, has_many_blanks }

pub type KindColumn {
  pub readonly at: Size,
  numbers: Map<Text, Size> = Map(),
  district_of: List<Size?> = [],
}
  // Districts are numbered in order, and each has a segment.
  claim every number, entry in @numbers.entry_list() { entry.value == number }
  claim every number in 0..@numbers.size {
    any assigned in @district_of { assigned is some(district) and district == number }
  }

pub fn KindColumn.new(at: Size) -> KindColumn { KindColumn { at } }

pub fn KindColumn.add(edit self, cell: Str) {
  claim @at == old @at and @district_of.size == old @district_of.size + 1
  claim @district_of[..old @district_of.size] == old @district_of
  claim every name, number in old @numbers { @numbers.get(name) == number }
  claim match @district_of[old @district_of.size] {
    none => is_blank(cell)
    some(number) => not is_blank(cell) and @numbers.get(tidy(cell)) == number
  }

  if is_blank(cell) {
    @district_of.push(none)
    return
  }

  next_number = @numbers.size
  number = @numbers.get_or_insert(tidy(cell), next_number)
  @district_of.push(number)
}

// Gives the kinds that have districts, and the names of those that are blank on every segment.
pub fn into_kinds(take columns: List<KindColumn>, headings: [Text]) -> (List<Kind>, List<Text>) {
  claim every kind in result.0 {
    has_real_districts(kind)
      and kind.is_partial == has_many_blanks(kind)
      and any column in old columns { headings.get(column.at) == kind.name and column.became(kind) }
  }

  claim every name in result.1 {
    any column in old columns {
      headings.get(column.at) == name and column.has_no_districts()
    }
  }

  var kinds = List<Kind>(), empty_kinds = List<Text>()
  for column in take columns {
    name = headings[column.at]
    if column.numbers.is_empty() {
      empty_kinds.push(name)
    } else {
      kinds.push(Kind.new(name, column.numbers.keys(), column.district_of))
    }
  }

  (kinds, empty_kinds)
}
