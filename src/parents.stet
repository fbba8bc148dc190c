// Tells apart the districts of a kind whose names start again in each district of another kind, its
// parent, as wards do in each city.
import ./columns
import ./segments { Kind, Problem, Table }

// The headings of a kind and its parent, as the user typed them.
pub data Per { kind: Text, parent: Text }

// The district that a segment's district is named within.
type Home = within(ancestor: Size, district: Size) | alone | unknown

fn check_is_kind(heading: Str, kinds: [Kind], headings: [Text]) {
  if kinds.any(kind => columns.is_same_heading(heading, kind.name)) { return }
  is_column = headings.any(other => columns.is_same_heading(heading, other))
  fail if is_column { Problem.not_a_kind(heading) } else { Problem.no_such_column(heading) }
}

fn parent_of(child: Kind, kinds: [Kind], pers: [Per]) -> Size? {
  var parent: Size? = none
  for per in pers {
    if not columns.is_same_heading(per.kind, child.name) { continue }
    for at, kind in kinds {
      if not columns.is_same_heading(per.parent, kind.name) { continue }
      if parent is some(other) and other != at { fail Problem.two_parents(child.name) }
      parent = at
    }
  }

  parent
}

// A kind's parent, that one's parent, and so on.
fn ancestors_of(kind: Size, parents: [Size?], kinds: [Kind]) -> List<Size> {
  var ancestors = List<Size>(), next = parents[kind]
  while next is some(at) {
    if ancestors.has(at) { fail Problem.own_ancestor(kinds[at].name) }
    ancestors.push(at)
    next = parents[at]
  }

  ancestors
}

fn home_of(segment: Size, ancestors: [Size], kinds: [Kind]) -> Home {
  for at in ancestors {
    if kinds[at].district_of[segment] is some(district) { return :within(at, district) }
    if not kinds[at].is_partial and not kinds[at].districts.is_empty() { return :unknown }
  }

  :alone
}

fn Home.label(self, kinds: [Kind]) -> Text? {
  if self is :within(ancestor, district) { kinds[ancestor].label(district) } else { none }
}

// Gives a kind a district for each of its names in each home. Its ancestors have to be done first.
fn told_apart(kind: Kind, ancestors: [Size], kinds: [Kind]) -> Kind {
  var numbers = Map<(Size, Home), Size>(), district_of = List<Size?>()
  for segment, assigned in kind.district_of {
    home = home_of(segment, ancestors, kinds)
    if assigned is some(name) and home != :unknown {
      next_number = numbers.size
      number = numbers.get_or_insert((name, home), next_number)
      district_of.push(number)
    } else {
      district_of.push(none)
    }
  }

  keys = numbers.keys()
  Kind.new(
    kind.name,
    keys.map(key => kind.districts[key.0]),
    district_of,
    parent: kinds[ancestors[0]].name,
    homes: keys.map(key => key.1.label(kinds)),
  )
}

fn tell_all_apart(edit kinds: List<Kind>, lineages: [List<Size>]) {
  for generation in 1..kinds.size {
    for at, ancestors in lineages {
      if ancestors.size == generation { kinds[at] = told_apart(kinds[at], ancestors, kinds) }
    }
  }
}

pub fn apply(take input: Table, pers: [Per]) -> Table {
  if pers.is_empty() { return input }

  // A kind that's blank throughout can still be a parent, and have one.
  all_blank = List<Size?>.filled(input.segments.size, none)
  var kinds = take input.kinds
  kinds.append(input.empty_kinds.map(name => Kind.new(name, [], all_blank)))
  for per in pers {
    check_is_kind(per.kind, kinds, input.headings.cells)
    check_is_kind(per.parent, kinds, input.headings.cells)
  }

  parents = kinds.map(kind => parent_of(kind, kinds, pers))
  lineages = List.filled_by(kinds.size, kind => ancestors_of(kind, parents, kinds))
  tell_all_apart(edit kinds, lineages)

  var empty_kinds = kinds.filter(kind => kind.districts.is_empty()).map(kind => kind.name)
  empty_kinds.sort_by(name => input.headings.cells.find(name) else panic("a kind has a heading"))
  kinds.retain(kind => not kind.districts.is_empty())
  Table { ..input, kinds, empty_kinds }
}
