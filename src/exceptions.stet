// Finds the districts that keep one kind from nesting in another.
part proofs/exceptions

import ./segments { Kind }

// The segments of a smaller district that are in one larger district, or, where that's none, that
// are outside a partial kind.
pub data Piece { district: Size?, segments: List<Size> }

// `split_of` chooses the main piece and orders the strays, and every output shows them as they are.
pub type Fault =
  | split(main: Piece, strays: List<Piece>)
  | unplaced(segments: List<Size>)  // the larger kind is blank on all of them

pub data Exception { district: Size, fault: Fault }

// The segments outside the district's main part, or all of them if it lies in no larger one.
pub fn Exception.stray_count(self) -> Int {
  match @fault {
    :split(_, strays) => strays.sum(piece => piece.segments.size)
    :unplaced(segments) => segments.size
  }
}

// The segments that `stray_count` counts, piece by piece.
pub fn Exception.strays(self) -> List<Size> {
  claim every smaller: Kind {
    every larger: Kind {
      if is_true_of(@fault, smaller, @district, larger) {
        every segment: Size {
          result.has(segment)
            == (is_in(smaller, segment, @district) and is_astray(@fault, larger, segment))
        }
      }
    }
  }

  match @fault {
    :split(_, strays) => strays.flat_map(piece => piece.segments)
    :unplaced(segments) => segments
  }
}

// The segments in each of a kind's districts.
pub fn members_of(kind: Kind) -> List<List<Size>> {
  claim lists_members(result, kind)

  var members = List.filled(kind.districts.size, List<Size>())
  for segment, assigned in kind.district_of {
    if assigned is some(district) { members[district].push(segment) }
  }

  members
}

fn are_all_outside(segments: [Size], larger: Kind) -> Bool {
  segments.all(segment => larger.is_partial and larger.district_of[segment] is none)
}

// The biggest piece inside is the main part, and the others follow by size, with ties in the
// table's order. What's outside comes last, except that in a local near miss it's the main part if
// it outnumbers each other piece.
fn split_of(take inside: List<Piece>, take outside: List<Size>, is_local: Bool) -> Fault {
  claim result is :split(main, strays)
    and (is_local
      or main.district is not none
      or any piece in old inside { piece.district is none })
    and is_permutation([main] + strays, with_outside(old inside, old outside))

  var pieces = inside
  pieces.sort_by(piece => -piece.segments.size)
  if is_local and outside.size > pieces[0].segments.size {
    return :split(Piece { district: none, segments: outside }, pieces)
  }

  main = pieces.remove(0)
  if not outside.is_empty() { pieces.push(Piece { district: none, segments: outside }) }
  :split(main, pieces)
}

fn fault_of(segments: [Size], larger: Kind, is_local: Bool) -> Fault? {
  claim if result is some(:split(main, _)) { is_local or main.district is not none }
  claim every smaller: Kind {
    every district: Size {
      if are_members(segments, smaller, district) {
        match result {
          none => is_excused(smaller, district, larger, is_local)
          some(fault) => not is_excused(smaller, district, larger, is_local)
            and is_true_of(fault, smaller, district, larger)
        }
      }
    }
  }

  if is_local and are_all_outside(segments, larger) { return none }

  first = segments.first_where(segment => larger.district_of[segment] is not none)
    else return :unplaced(segments)
  container = larger.district_of[first]
  outside = segments.filter(segment => larger.is_partial and larger.district_of[segment] is none)
  is_whole = outside.is_empty() and segments.all(segment => {
    larger.district_of[segment] is none or larger.district_of[segment] == container
  })

  if is_whole { return none }

  prove every smaller: Kind {
    every district: Size {
      if are_members(segments, smaller, district) {
        not is_excused(smaller, district, larger, is_local)
      }
    }
  }

  var segments_in = Map<Size, List<Size>>()
  for at, segment in segments {
    invariant every district, shared in segments_in {
      shared.size > 0
        and every member in shared { segments.has(member) and is_in(larger, member, district) }
    }

    invariant every done in segments[..at] {
      is_blank_at(larger, done)
        or (larger.district_of.get(done) is some(some(district))
          and segments_in.get(district) is some(shared)
          and shared.has(done))
    }

    if larger.district_of[segment] is some(district) {
      segments_in.get_or_insert(district, []).push(segment)
    }
  }

  inside = segments_in.map((district, shared) => Piece { district, segments: shared })
  spec pieces = with_outside(inside, outside)
  fault = split_of(inside, outside, is_local)
  prove every smaller: Kind {
    every district: Size {
      if are_members(segments, smaller, district) { is_true_of(fault, smaller, district, larger) }
    }
  } by {
    if are_members(segments, smaller, district) and fault is :split(main, strays) {
      order_is_free([main] + strays, pieces, smaller, district, larger)
    }
  }

  fault
}

// Lists the exceptions among the districts that have these members, with the worst first. It gives
// up and returns none once they have more than `max_strays`, as unrelated kinds soon do.
pub fn find(
  members: [List<Size>],
  larger: Kind,
  max_strays: Int,
  is_local: Bool = false,
) -> List<Exception>? {
  claim if result is some(listed) {
    every smaller: Kind {
      if lists_members(members, smaller) { are_responsible(listed, smaller, larger, is_local) }
    }
  }

  claim if result is some(listed) {
    every smaller: Kind {
      if lists_members(members, smaller) {
        every exception in listed {
          is_true_of(exception.fault, smaller, exception.district, larger)
        }
      }
    }
  }

  claim if result is some(listed) { are_main_parts_allowed(listed, is_local) }
  claim if max_strays == Int.max_value() { result is not none }

  var found = List<Exception>(), stray_count = 0
  for district, segments in members {
    invariant every exception in found { exception.district < district }
    invariant every j in 0..found.size {
      every i in 0..j { found[i].district != found[j].district }
    }

    invariant every smaller: Kind {
      if lists_members(members, smaller) {
        (every exception in found {
          not is_excused(smaller, exception.district, larger, is_local)
        })
          and every done in 0..district {
            is_excused(smaller, done, larger, is_local)
              or any exception in found { exception.district == done }
          }
      }
    }

    fault = fault_of(segments, larger, is_local) else continue
    exception = Exception { district, fault }
    stray_count += exception.stray_count()
    if stray_count > max_strays { return none }
    found.push(exception)
  }

  found.sort_by(exception => -exception.stray_count())
  found
}

// Whether some district has its main part in a larger one, given the local exceptions.
pub fn has_main_part_inside(members: [List<Size>], larger: Kind, listed: [Exception]) -> Bool {
  members.count(segments => not are_all_outside(segments, larger))
    > listed.count(exception => exception.fault is :split(main, _) and main.district is none)
}

pub fn unplaced_districts(listed: [Exception]) -> Set<Size> {
  claim are_unplaced(result, listed)

  var districts = Set<Size>()
  for exception in listed {
    if exception.fault is :unplaced(_) { districts.add(exception.district) }
  }

  districts
}
