// The table that assigns each street segment to one district of every kind, once it has been read.
part wording

import ./names

// A kind with more blanks than this, and more than one, is taken to cover only part of the map.
pub const max_unknown_percent = 5

// One column of assignments. Segments and districts are known by their positions.
pub data Kind {
  name: Text,
  districts: List<Text>,     // in the order that they first appear
  district_of: List<Size?>,  // for each segment, or none where the cell is blank
  has_lookalikes: Bool = false,
  is_partial: Bool = false,  // its blanks mean "outside", where any other kind's mean "unknown"
  parent: Text? = none,      // the kind in each of whose districts this one's names start again
  homes: List<Text?> = [],   // if it has one, the label of what each district is named within
}

pub fn Kind.new(
  name: Str,
  take districts: List<Text>,
  take district_of: List<Size?>,
  take parent: Text? = none,
  take homes: List<Text?> = [],
) -> Kind {
  has_lookalikes = names.has_lookalikes(name, districts, homes)
  blank_count = district_of.count(district => district is none)
  is_partial = blank_count > 1 and 100 * blank_count > max_unknown_percent * district_of.size
  Kind { name, districts, district_of, has_lookalikes, is_partial, parent, homes }
}

// `row` is the number that a spreadsheet shows.
pub data Segment { row: Size, address: Text }

pub data Row { cells: List<Text> }

pub data Table {
  segments: List<Segment>,
  kinds: List<Kind>,        // each has at least one district
  empty_kinds: List<Text>,  // the names of those that are blank on every segment
  address_columns: List<Text>,
  unheaded_columns: List<Size>,  // those that are left out for lack of a heading, and aren't empty
  repeated_heading_rows: List<Size>,  // the numbers of the rows that are left out for that
  headings: Row,
  rows: ProofOnly<List<Row>>,  // each segment's cells, as the CSV reader gave them
}

// The segments that have no district of this kind.
pub fn Kind.blanks(self) -> List<Size> {
  claim every segment, district in @district_of { result.has(segment) == (district is none) }

  var blanks = List<Size>()
  for segment, district in @district_of {
    if district is none { blanks.push(segment) }
  }

  blanks
}

pub spec fn has_many_blanks(kind: Kind) -> Bool {
  blank_count = kind.district_of.count(district => district is none)
  blank_count > 1 and 20 * blank_count > kind.district_of.size
}
