// Tables and graphs for tests, and a slow model of nesting that works on their text.
import random
import ./hierarchy { Link }
import ./ranks { Edge, Stroke }
import ./reading
import ./segments { Table }

// A column is a Text with a character for each segment, where "." is a blank. The kinds are named
// K0, K1 and so on.
pub fn table_of(columns: [Text]) -> Table {
  var text = "Street"
  for at in 0..columns.size { text.add(",K{at}") }
  for segment in 0..columns[0].size {
    text.add("\nS{segment}")
    for column in columns { text.add(",{column[segment..segment + 1].replace(".", "")}") }
  }

  reading.parse(text) catch e { panic("a sample is a valid table: {e.message()}") }
}

// Adds a district of its own to every kind, so that the table is long enough for two blanks to
// mean "unknown".
pub fn lengthened(columns: [Text], size: Size = 40) -> List<Text> {
  columns.map(column => column.pad_end(size, 'z'))
}

// Blanks some kinds outside a few of another's districts, as wards are outside their cities.
fn confine_some(edit rng: random.Rng, edit columns: List<List<u8>>) {
  guide = copy columns[rng.below(columns.size)]
  inside = guide.filter(_ => rng.chance(0.2)) + [guide[0]]
  for edit column in columns {
    if rng.chance(0.5) { continue }
    for segment, cell in guide {
      if not inside.has(cell) { column[segment] = '.' }
    }
  }
}

// Independent columns seldom nest, so most of these coarsen an earlier one. A few cells are then
// changed or blanked, but never the first, so that no kind is left out.
pub fn random_columns(seed: Int) -> List<Text> {
  var rng = random.new(seed), columns = List<List<u8>>()
  segment_count = rng.between(2, 30)
  for _ in 0..rng.between(1, 9) {
    district_count = rng.between(1, 12)
    merged = List.filled_by(26, _ => u8('a' + rng.below(district_count)))
    parent = if rng.chance(0.8) { rng.choice(columns) } else { none }
    var column = List.filled_by(segment_count, segment => {
      if parent is some(cells) and cells[segment] != '.' {
        merged[cells[segment] - 'a']
      } else {
        merged[rng.below(26)]
      }
    })

    while rng.chance(0.3) { column[rng.below(segment_count)] = u8('a' + rng.below(12)) }
    while rng.chance(0.4) { column[1 + rng.below(segment_count - 1)] = '.' }
    columns.push(column)
  }

  while rng.chance(0.3) { confine_some(edit rng, edit columns) }
  lengthened(columns.map(column => column.utf8_lossy()), size: [0, 0, 40, 60][rng.below(4)])
}

// Random columns, and a copy of two of them. A copy and its original get blanks of their own, so
// they often share a box without being filled in on the same segments.
pub fn columns_with_twins(seed: Int) -> List<Text> {
  var rng = random.new(seed), columns = random_columns(seed).map(column => copy column.bytes)
  for _ in 0..2 {
    original = rng.below(columns.size)
    columns.push(columns[original])
    for at in [original, columns.size - 1] { columns[at][1 + rng.below(columns[0].size - 1)] = '.' }
  }

  columns.map(column => column.utf8_lossy())
}

// "Blank on more than one segment and on more than 5% of all segments."
pub fn model_is_partial(column: Str) -> Bool {
  column.count(".") > 1 and column.count(".") * 100 > column.size * 5
}

// The larger districts that one smaller district touches.
pub fn touched(district: u8, smaller: Str, larger: Str) -> Set<u8> {
  var found = Set<u8>()
  for segment in 0..smaller.size {
    if smaller[segment] == district and larger[segment] != '.' { found.add(larger[segment]) }
  }

  found
}

// The addresses of a smaller district that are outside a partial larger kind.
pub fn model_outside(district: u8, smaller: Str, larger: Str) -> List<Text> {
  if not model_is_partial(larger) { return [] }
  List
    .filled_by(smaller.size, at => at)
    .filter(at => smaller[at] == district and larger[at] == '.')
    .map(at => address(at))
}

// "A district lies within one of a partial kind's districts only if every one of its segments is
// assigned to that one."
pub fn model_fits(district: u8, smaller: Str, larger: Str) -> Bool {
  touched(district, smaller, larger).size == 1
    and model_outside(district, smaller, larger).is_empty()
}

// "Every smaller district lies within exactly one larger district."
pub fn model_nests(smaller: Str, larger: Str) -> Bool {
  Set.of(smaller.bytes).all(district => district == '.' or model_fits(district, smaller, larger))
}

// It "doesn't nest in it, yet each of its districts lies within one of that kind's districts or
// wholly outside them all, and at least one lies within".
pub fn model_nests_locally(smaller: Str, larger: Str) -> Bool {
  districts = Set.of(smaller.replace(".", "").bytes)
  model_is_partial(larger)
    and not model_nests(smaller, larger)
    and districts.all(each => {
      model_fits(each, smaller, larger) or touched(each, smaller, larger).is_empty()
    })
    and districts.any(each => model_fits(each, smaller, larger))
}

// The smaller districts that don't fit, with the worst first.
pub fn model_responsible(smaller: Str, larger: Str) -> List<u8> {
  Set.of(smaller.bytes)
    .keys()
    .filter(district => district != '.' and not model_fits(district, smaller, larger))
    .sorted_by(district => {
      parts = model_parts(district, smaller, larger)
      if parts.is_empty() {
        -addresses_with(smaller, district).size
      } else {
        -parts[1..].sum(part => part.1.size) - model_outside(district, smaller, larger).size
      }
    })
}

fn address(segment: Int) -> Text { "S{segment} (row {segment + 2})" }

pub fn addresses_with(column: Str, cell: u8) -> List<Text> {
  List.filled_by(column.size, at => at).filter(at => column[at] == cell).map(at => address(at))
}

// The addresses that a smaller district shares with each larger one. The biggest part comes first,
// and a tie goes to the one that's first in the table.
pub fn model_parts(district: u8, smaller: Str, larger: Str) -> List<(u8, List<Text>)> {
  members = addresses_with(smaller, district)
  touched(district, smaller, larger)
    .keys()
    .map(cut => (cut, addresses_with(larger, cut).filter(each => members.has(each))))
    .sorted_by(part => -part.1.size)
}

// How many segments are outside the larger district that holds most of their smaller one.
pub fn model_strays(smaller: Str, larger: Str) -> Int {
  var strays = 0
  for district in Set.of(smaller.bytes) {
    if district == '.' { continue }
    var cells = List<u8>()
    for segment in 0..smaller.size {
      if smaller[segment] == district { cells.push(larger[segment]) }
    }

    filled = cells.filter(cell => cell != '.')
    strays += match filled.map(cell => filled.count(other => other == cell)).max() {
      some(most) => if model_is_partial(larger) { cells.size - most } else { filled.size - most }
      none => cells.size
    }
  }

  strays
}

// "A district's outside segments are its main part if they outnumber each other part."
pub fn model_is_mostly_outside(district: u8, smaller: Str, larger: Str) -> Bool {
  outside = model_outside(district, smaller, larger)
  model_parts(district, smaller, larger).all(part => outside.size > part.1.size)
}

// In a local near miss, a district's strays are all but its biggest piece, inside or outside.
fn local_strays_of(district: u8, smaller: Str, larger: Str) -> Int {
  sizes = model_parts(district, smaller, larger).map(part => Int(part.1.size))
    + [Int(model_outside(district, smaller, larger).size)]
  sizes.sum() - (sizes.max() else panic("there's a size for what's outside"))
}

// The districts that cross a boundary of a partial kind, with the worst first.
pub fn model_crossing(smaller: Str, larger: Str) -> List<u8> {
  Set.of(smaller.replace(".", "").bytes)
    .keys()
    .filter(district => local_strays_of(district, smaller, larger) > 0)
    .sorted_by(district => -local_strays_of(district, smaller, larger))
}

pub fn model_local_strays(smaller: Str, larger: Str) -> Int {
  model_crossing(smaller, larger).sum(district => local_strays_of(district, smaller, larger))
}

pub fn model_has_main_part_inside(smaller: Str, larger: Str) -> Bool {
  Set.of(smaller.replace(".", "").bytes)
    .any(each => not model_is_mostly_outside(each, smaller, larger))
}

pub fn solid(smaller: Size, larger: Size) -> Edge {
  Edge { link: Link { smaller, larger }, stroke: :solid }
}

pub fn dashed(smaller: Size, larger: Size) -> Edge {
  Edge { link: Link { smaller, larger }, stroke: :dashed }
}

pub fn dotted(smaller: Size, larger: Size) -> Edge {
  Edge { link: Link { smaller, larger }, stroke: :dotted }
}

// A number of boxes, and at least one edge at each of them. The edges may form cycles.
pub fn random_edges(seed: Int) -> (Size, List<Edge>) {
  var rng = random.new(seed), edges = List<Edge>()
  box_count = rng.between(2, 9)
  for box in 0..box_count + rng.below(5) {
    smaller = box % box_count
    larger = (smaller + 1 + rng.below(box_count - 1)) % box_count
    stroke: Stroke = if rng.chance(0.7) { :solid } else if box % 2 == 0 { :dashed } else { :dotted }
    edges.push(Edge { link: Link { smaller, larger }, stroke })
  }

  (box_count, edges)
}
