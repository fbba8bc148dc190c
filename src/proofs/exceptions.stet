// Lemmas, and the terms that only proofs use.
part of exceptions

// The segment is assigned to this district.
pub spec fn is_in(kind: Kind, segment: Int, district: Int) -> Bool {
  kind.district_of.get(segment) is some(some(assigned)) and assigned == district
}

pub spec fn is_blank_at(kind: Kind, segment: Int) -> Bool {
  kind.district_of.get(segment) is some(none)
}

pub spec fn is_outside(kind: Kind, segment: Int) -> Bool {
  kind.is_partial and is_blank_at(kind, segment)
}

spec fn is_unknown(kind: Kind, segment: Int) -> Bool {
  not kind.is_partial and is_blank_at(kind, segment)
}

// The segment is in this district, or outside them all if that's none.
spec fn lies_in(kind: Kind, segment: Int, place: Size?) -> Bool {
  if place is some(district) { is_in(kind, segment, district) } else { is_outside(kind, segment) }
}

// This smaller district lies within exactly one larger district.
pub spec fn fits(smaller: Kind, district: Int, larger: Kind) -> Bool {
  any i in 0..smaller.district_of.size {
    is_in(smaller, i, district)
      and larger.district_of.get(i) is some(some(container))
      and every j in 0..smaller.district_of.size {
        if is_in(smaller, j, district) { is_unknown(larger, j) or is_in(larger, j, container) }
      }
  }
}

spec fn is_wholly_outside(smaller: Kind, district: Int, larger: Kind) -> Bool {
  every i in 0..smaller.district_of.size {
    if is_in(smaller, i, district) { is_outside(larger, i) }
  }
}

// Where nesting only has to hold locally, a district that's wholly outside is no exception either.
pub spec fn is_excused(smaller: Kind, district: Int, larger: Kind, is_local: Bool) -> Bool {
  fits(smaller, district, larger) or (is_local and is_wholly_outside(smaller, district, larger))
}

// These are the district's segments, and no others.
spec fn are_members(segments: [Size], kind: Kind, district: Int) -> Bool {
  (every segment in segments { is_in(kind, segment, district) })
    and every segment in 0..kind.district_of.size {
      if is_in(kind, segment, district) {
        any member in segments { member == segment }
      }
    }
}

// Every district that isn't excused is listed once, and no other is.
pub spec fn are_responsible(
  listed: [Exception],
  smaller: Kind,
  larger: Kind,
  is_local: Bool,
) -> Bool {
  (every exception in listed {
    exception.district < smaller.districts.size
      and not is_excused(smaller, exception.district, larger, is_local)
  })
    and (every district in 0..smaller.districts.size {
      is_excused(smaller, district, larger, is_local)
        or any exception in listed { exception.district == district }
    })
    and every j in 0..listed.size {
      every i in 0..j { listed[i].district != listed[j].district }
    }
}

// There's one piece for each larger district that cuts this one, and one for anything that's
// outside. Each has just the segments that lie there.
spec fn are_pieces(pieces: [Piece], smaller: Kind, district: Int, larger: Kind) -> Bool {
  (every piece in pieces {
    piece.segments.size > 0 and every segment in piece.segments {
      is_in(smaller, segment, district) and lies_in(larger, segment, piece.district)
    }
  })
    and (every segment in 0..smaller.district_of.size {
      if is_in(smaller, segment, district) and not is_unknown(larger, segment) {
        any piece in pieces {
          any member in piece.segments { member == segment }
        }
      }
    })
    and every j in 0..pieces.size {
      every i in 0..j { pieces[i].district != pieces[j].district }
    }
}

// What the fault says of the district is so in the table.
pub spec fn is_true_of(fault: Fault, smaller: Kind, district: Int, larger: Kind) -> Bool {
  match fault {
    :split(main, strays) =>
      strays.size > 0 and are_pieces([main] + strays, smaller, district, larger)
    :unplaced(segments) => are_members(segments, smaller, district)
      and every segment in segments { is_blank_at(larger, segment) }
  }
}

// A segment of the district is known to lie apart from its main part, if it has one.
spec fn is_astray(fault: Fault, larger: Kind, segment: Int) -> Bool {
  match fault {
    :split(main, _) =>
      not lies_in(larger, segment, main.district) and not is_unknown(larger, segment)
    :unplaced(_) => true
  }
}

// Only a local near miss can have a main part that's outside.
pub spec fn are_main_parts_allowed(listed: [Exception], is_local: Bool) -> Bool {
  every exception in listed {
    if exception.fault is :split(main, _) { is_local or main.district is not none }
  }
}

pub spec fn lists_members(members: [List<Size>], kind: Kind) -> Bool {
  members.size == kind.districts.size
    and (every assigned in kind.district_of {
      if assigned is some(district) { district < members.size }
    })
    and every district, segments in members { are_members(segments, kind, district) }
}

proof fn order_is_free(
  ordered: [Piece],
  pieces: [Piece],
  smaller: Kind,
  district: Int,
  larger: Kind,
) {
  require is_permutation(ordered, pieces), are_pieces(pieces, smaller, district, larger)
  claim are_pieces(ordered, smaller, district, larger)
}

// The pieces inside, and one more for what's outside if there's any.
spec fn with_outside(inside: [Piece], outside: [Size]) -> [Piece] {
  if outside.size == 0 { inside } else { inside + [Piece { district: none, segments: outside }] }
}

pub spec fn are_unplaced(districts: Set<Size>, listed: [Exception]) -> Bool {
  every district in districts {
    any exception in listed {
      exception.district == district and exception.fault is :unplaced(_)
    }
  }
}
