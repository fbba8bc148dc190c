// Lemmas, and the terms that only proofs use.
part of parents

spec fn is_given(pers: [Per], child: Str, parent: Str) -> Bool {
  any per in pers {
    is_same_heading(per.kind, child) and is_same_heading(per.parent, parent)
  }
}

// The list starts with this parent, has each one's parent after it, and ends with one that has
// none.
spec fn is_chain(ancestors: [Size], parent: Size?, parents: [Size?]) -> Bool {
  ancestors.get(0) == parent and every i, ancestor in ancestors {
    ancestor < parents.size and parents[ancestor] == ancestors.get(i + 1)
  }
}

proof fn chains_agree(a: [Size], b: [Size], parent: Size?, parents: [Size?]) {
  require is_chain(a, parent, parents), is_chain(b, parent, parents)
  claim a == b

  if a.size > 0 { chains_agree(a[1..], b[1..], parents[a[0]], parents) }
}

// Each ancestor's own ancestors are those that come after it.
spec fn are_consistent(lineages: [List<Size>]) -> Bool {
  every ancestors in lineages {
    every i, ancestor in ancestors {
      ancestor < lineages.size and lineages[ancestor] == ancestors[i + 1..]
    }
  }
}

spec fn is_unknown_at(kind: Kind, segment: Int) -> Bool {
  kind.district_of.get(segment) is some(none) and not kind.is_partial and kind.districts.size > 0
}

// No district of the first kind has segments that differ in the second, even by being outside it.
spec fn stays_within(kind: Kind, ancestor: Kind) -> Bool {
  every i in 0..kind.district_of.size {
    every j in 0..kind.district_of.size {
      if kind.district_of[i] is not none and kind.district_of[i] == kind.district_of[j] {
        ancestor.district_of.get(i) == ancestor.district_of.get(j)
      }
    }
  }
}

// It has no district where the ancestor is unknown, and none that spans two of the ancestor's.
spec fn respects(kind: Kind, ancestor: Kind) -> Bool {
  stays_within(kind, ancestor) and every segment, assigned in kind.district_of {
    if is_unknown_at(ancestor, segment) { assigned is none }
  }
}

spec fn is_in_order(ancestors: [Size], kinds: [Kind]) -> Bool {
  (every ancestor in ancestors { ancestor < kinds.size }) and every far in 0..ancestors.size {
    every near in 0..far { respects(kinds[ancestors[near]], kinds[ancestors[far]]) }
  }
}

spec fn has_unknown_ancestor(segment: Int, ancestors: [Size], kinds: [Kind]) -> Bool {
  any at in ancestors {
    kinds.get(at) is some(ancestor) and is_unknown_at(ancestor, segment)
  }
}

spec fn share_ancestors(i: Int, j: Int, ancestors: [Size], kinds: [Kind]) -> Bool {
  every at in ancestors {
    kinds.get(at) is some(ancestor) and ancestor.district_of.get(i) == ancestor.district_of.get(j)
  }
}

// What a segment's home should be: the first ancestor that has a district there or is unknown.
spec fn is_home(home: Home, segment: Int, ancestors: [Size], kinds: [Kind]) -> Bool {
  match home {
    :unknown => has_unknown_ancestor(segment, ancestors, kinds)
    :alone => not has_unknown_ancestor(segment, ancestors, kinds) and every at in ancestors {
      kinds.get(at) is some(ancestor) and ancestor.district_of.get(segment) is some(none)
    }
    :within(nearest, district) => not has_unknown_ancestor(segment, ancestors, kinds)
      and any i, at in ancestors {
        at == nearest
          and kinds.get(at) is some(ancestor)
          and ancestor.district_of.get(segment) is some(some(own))
          and own == district
          and every nearer in 0..i {
            kinds.get(ancestors[nearer]) is some(passed)
              and passed.district_of.get(segment) is some(none)
          }
      }
  }
}

proof fn homes_agree(first: Home, i: Int, second: Home, j: Int, ancestors: [Size], kinds: [Kind]) {
  require is_in_order(ancestors, kinds), first != :unknown, second != :unknown
  require is_home(first, i, ancestors, kinds), is_home(second, j, ancestors, kinds)
  claim (first == second) == share_ancestors(i, j, ancestors, kinds)
}

// A segment is blank just if its cell is, or an ancestor is unknown there, and otherwise has the
// name in its cell.
spec fn keeps_cells(kind: Kind, cells: Kind, ancestors: [Size], kinds: [Kind]) -> Bool {
  kind.district_of.size == cells.district_of.size and every segment, assigned in kind.district_of {
    match assigned {
      none => cells.district_of[segment] is none or has_unknown_ancestor(segment, ancestors, kinds)
      some(district) => cells.district_of[segment] is some(name)
        and not has_unknown_ancestor(segment, ancestors, kinds)
        and kind.districts.get(district) == cells.districts.get(name)
    }
  }
}

// Two segments share a district just if they share its name, and their place in every ancestor.
spec fn joins_namesakes(kind: Kind, cells: Kind, ancestors: [Size], kinds: [Kind]) -> Bool {
  every i, first in kind.district_of {
    every j, second in kind.district_of {
      if first is not none and second is not none {
        (first == second)
          == (cells.district_of.get(i) == cells.district_of.get(j)
            and share_ancestors(i, j, ancestors, kinds))
      }
    }
  }
}

spec fn is_told_apart(kind: Kind, cells: Kind, ancestors: [Size], kinds: [Kind]) -> Bool {
  kind.name == cells.name
    and keeps_cells(kind, cells, ancestors, kinds)
    and joins_namesakes(kind, cells, ancestors, kinds)
}

// Its districts are just those that its segments have, and it's partial by the usual rule.
spec fn is_sound(kind: Kind) -> Bool {
  kind.is_partial == segments.has_many_blanks(kind)
    and (every assigned in kind.district_of {
      if assigned is some(district) { district < kind.districts.size }
    })
    and every number in 0..kind.districts.size {
      any assigned in kind.district_of { assigned is some(district) and district == number }
    }
}

spec fn is_done(kind: Kind, cells: Kind, ancestors: [Size], kinds: [Kind]) -> Bool {
  if ancestors.size == 0 {
    kind == cells
  } else {
    is_told_apart(kind, cells, ancestors, kinds) and is_sound(kind)
  }
}

spec fn are_all_done(kinds: [Kind], cells: [Kind], lineages: [List<Size>]) -> Bool {
  kinds.size == cells.size
    and lineages.size == cells.size
    and every at, ancestors in lineages { is_done(kinds[at], cells[at], ancestors, kinds) }
}

// Each kind's ancestors start with the parent that it was given, if any, and go on with that one's.
spec fn are_lineages(lineages: [List<Size>], kinds: [Kind], pers: [Per]) -> Bool {
  lineages.size == kinds.size and are_consistent(lineages) and every child, ancestors in lineages {
    every at, kind in kinds {
      is_given(pers, kinds[child].name, kind.name) == (ancestors.get(0) == at)
    }
  }
}

// They're the table's kinds, and then those that it left out as blank.
spec fn has_every_kind(kinds: [Kind], input: Table) -> Bool {
  kinds.size == input.kinds.size + input.empty_kinds.size
    and kinds[..input.kinds.size] == input.kinds
    and every at, name in input.empty_kinds {
      kind = kinds[input.kinds.size + at]
      kind.name == name
        and kind.districts.size == 0
        and every assigned in kind.district_of { assigned is none }
    }
}

// The table has those that have districts, and names the others as left out.
spec fn has_these_kinds(output: Table, kinds: [Kind]) -> Bool {
  output.kinds == kinds.filter(kind => kind.districts.size > 0)
    and (every kind in kinds { kind.districts.size > 0 or output.empty_kinds.has(kind.name) })
    and every name in output.empty_kinds {
      any kind in kinds { kind.name == name and kind.districts.size == 0 }
    }
}

proof fn all_stay_within_parents(told: [Kind], cells: [Kind], lineages: [List<Size>], pers: [Per]) {
  require are_lineages(lineages, cells, pers), are_all_done(told, cells, lineages)
  claim every kind in told {
    every parent in told {
      if is_given(pers, kind.name, parent.name) { stays_within(kind, parent) }
    }
  }

  prove every at, kind in told { kind.name == cells[at].name }
}
