// Tells apart the districts of a kind whose names start again in each district of another kind, its
// parent, as wards do in each city.
part proofs/parents

import ./headings { check_is_heading, is_same_heading }
import ./segments { Kind, Table }

// The headings of a kind and its parent, as the user typed them.
pub data Per { kind: Text, parent: Text }

// Why --per doesn't suit the table.
pub type ParentProblem = not_a_kind(Text) | two_parents(Text) | own_ancestor(Text)

pub fn ParentProblem.message(self) -> Text {
  match self {
    :not_a_kind(heading) => "\"{heading}\" was given to --per, but isn't a kind of district"
    :two_parents(heading) => "--per gives \"{heading}\" two different parents"
    :own_ancestor(heading) => "--per makes \"{heading}\" its own ancestor"
  }
}

// The district that a segment's district is named within.
type Home = within(ancestor: Size, district: Size) | alone | unknown

fn check_is_kind(heading: Str, kinds: [Kind], headings: [Text]) {
  if kinds.any(kind => is_same_heading(heading, kind.name)) { return }
  check_is_heading(heading, headings)
  fail ParentProblem.not_a_kind(heading)
}

fn parent_of(child: Kind, kinds: [Kind], pers: [Per]) -> Size? {
  claim if succeeds {
    (result is not some(at) or at < kinds.size)
      and every at, kind in kinds { is_given(pers, child.name, kind.name) == (result == at) }
  }

  var parent: Size? = none
  for per in pers {
    if not is_same_heading(per.kind, child.name) { continue }
    for at, kind in kinds {
      if not is_same_heading(per.parent, kind.name) { continue }
      if parent is some(other) and other != at { fail ParentProblem.two_parents(child.name) }
      parent = at
    }
  }

  parent
}

// A kind's parent, that one's parent, and so on.
fn ancestors_of(kind: Size, parents: [Size?], kinds: [Kind]) -> List<Size> {
  claim if succeeds { is_chain(result, parents[kind], parents) }

  var ancestors = List<Size>(), next = parents[kind]
  while next is some(at) {
    invariant (ancestors.get(0) else next) == parents[kind]
    invariant every i, ancestor in ancestors {
      ancestor < parents.size and parents[ancestor] == (ancestors.get(i + 1) else next)
    }

    if ancestors.has(at) { fail ParentProblem.own_ancestor(kinds[at].name) }
    ancestors.push(at)
    next = parents[at]
  }

  ancestors
}

fn lineages_of(kinds: [Kind], pers: [Per]) -> List<List<Size>> {
  claim if succeeds { are_lineages(result, kinds, pers) }

  var parents = List<Size?>(), lineages = List<List<Size>>()
  for kind in kinds { parents.push(parent_of(kind, kinds, pers)) }
  for kind in 0..kinds.size {
    invariant lineages.size == kind
      and every done, its in lineages { is_chain(its, parents[done], parents) }

    lineages.push(ancestors_of(kind, parents, kinds))
  }

  prove every ancestors in lineages {
    every i, ancestor in ancestors {
      ancestor < lineages.size and lineages[ancestor] == ancestors[i + 1..]
    }
  } by {
    chains_agree(lineages[ancestor], ancestors[i + 1..], parents[ancestor], parents)
  }

  lineages
}

fn home_of(segment: Size, ancestors: [Size], kinds: [Kind]) -> Home {
  proved require is_in_order(ancestors, kinds)
  claim is_home(result, segment, ancestors, kinds)

  for at in ancestors {
    if kinds[at].district_of[segment] is some(district) { return :within(at, district) }
    if not kinds[at].is_partial and not kinds[at].districts.is_empty() { return :unknown }
  }

  :alone
}

fn Home.label(self, kinds: [Kind]) -> Text? {
  if self is :within(ancestor, district) { kinds[ancestor].label(district) } else { none }
}

// Gives a kind a district for each of its names in each home. Its ancestors have to be done first.
fn told_apart(kind: Kind, ancestors: [Size], kinds: [Kind]) -> Kind {
  proved require is_in_order(ancestors, kinds)
  claim is_told_apart(result, kind, ancestors, kinds)
  claim is_sound(result)

  var numbers = Map<(Size, Home), Size>(), district_of = List<Size?>()
  for segment, assigned in kind.district_of {
    invariant district_of.size == segment
    invariant every number, entry in numbers.entry_list() { entry.value == number }
    invariant every number in 0..numbers.size {
      any done in district_of { done is some(district) and district == number }
    }

    invariant every at, done in district_of {
      match done {
        none => kind.district_of[at] is none or has_unknown_ancestor(at, ancestors, kinds)
        some(number) => numbers.keys().get(number) is some(key)
          and kind.district_of[at] == key.0
          and key.1 != :unknown
          and is_home(key.1, at, ancestors, kinds)
      }
    }

    home = home_of(segment, ancestors, kinds)
    if assigned is some(name) and home != :unknown {
      next_number = numbers.size
      number = numbers.get_or_insert((name, home), next_number)
      district_of.push(number)
    } else {
      district_of.push(none)
    }
  }

  keys = numbers.keys()
  prove every i, first in district_of {
    every j, second in district_of {
      if first is some(a) and second is some(b) {
        (keys[a].1 == keys[b].1) == share_ancestors(i, j, ancestors, kinds)
      }
    }
  } by {
    if first is some(a) and second is some(b) {
      homes_agree(keys[a].1, i, keys[b].1, j, ancestors, kinds)
    }
  }

  Kind.new(
    kind.name,
    keys.map(key => kind.districts[key.0]),
    district_of,
    parent: kinds[ancestors[0]].name,
    homes: keys.map(key => key.1.label(kinds)),
  )
}

fn tell_all_apart(edit kinds: List<Kind>, lineages: [List<Size>]) {
  proved require lineages.size == kinds.size and are_consistent(lineages)
  claim are_all_done(kinds, old kinds, lineages)

  most = lineages.map(ancestors => ancestors.size).max() else 0
  for generation in 1..most + 1 {
    invariant every k, its in lineages {
      if its.size < generation {
        is_done(kinds[k], (old kinds)[k], its, kinds)
      } else {
        kinds[k] == (old kinds)[k]
      }
    }

    for at, ancestors in lineages {
      invariant every k, its in lineages {
        if its.size < generation or (its.size == generation and k < at) {
          is_done(kinds[k], (old kinds)[k], its, kinds)
        } else {
          kinds[k] == (old kinds)[k]
        }
      }

      if ancestors.size == generation { kinds[at] = told_apart(kinds[at], ancestors, kinds) }
    }
  }
}

pub fn apply(take input: Table, pers: [Per]) -> Table {
  claim if pers.is_empty() { succeeds and result == old input }

  // Each kind's districts are told apart by its ancestors, and then those with none are left out.
  claim if succeeds and not pers.is_empty() {
    any cells: List<Kind> {
      any lineages: List<List<Size>> {
        any told: List<Kind> {
          has_every_kind(cells, old input)
            and are_lineages(lineages, cells, pers)
            and are_all_done(told, cells, lineages)
            and has_these_kinds(result, told)
        }
      }
    }
  }

  // Segments in different cities never share a ward, and likewise for any parent.
  claim if succeeds {
    every kind in result.kinds {
      every parent in result.kinds {
        if is_given(pers, kind.name, parent.name) { stays_within(kind, parent) }
      }
    }
  }

  if pers.is_empty() { return input }

  // A kind that's blank throughout can still be a parent, and have one.
  all_blank = List<Size?>.filled(input.segments.size, none)
  var kinds = take input.kinds
  kinds.append(input.empty_kinds.map(name => Kind.new(name, [], all_blank)))
  for per in pers {
    check_is_kind(per.kind, kinds, input.headings.cells)
    check_is_kind(per.parent, kinds, input.headings.cells)
  }

  lineages = lineages_of(kinds, pers)
  spec cells = kinds
  tell_all_apart(edit kinds, lineages)
  spec told = kinds
  proof all_stay_within_parents(told, cells, lineages, pers)

  var empty_kinds = kinds.filter(kind => kind.districts.is_empty()).map(kind => kind.name)
  empty_kinds.sort_by(name => input.headings.cells.find(name) else panic("a kind has a heading"))
  kinds.retain(kind => not kind.districts.is_empty())
  output = Table { ..input, kinds, empty_kinds }
  prove has_every_kind(cells, old input)
  prove are_lineages(lineages, cells, pers) and are_all_done(told, cells, lineages)
  prove has_these_kinds(output, told)
  output
}
