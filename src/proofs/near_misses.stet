// Lemmas, and the terms that only proofs use.
part of near_misses

// Its kinds don't nest, and its exceptions are the districts responsible, as the table has them.
spec fn has_true_exceptions(miss: NearMiss, kinds: [Kind]) -> Bool {
  kinds.get(miss.smaller_kind) is some(smaller)
    and kinds.get(miss.larger_kind) is some(larger)
    and not lies_within(smaller, larger)
    and (every assigned in smaller.district_of {
      if assigned is some(district) { district < smaller.districts.size }
    })
    and exceptions.are_responsible(miss.exceptions, smaller, larger, miss.is_local)
    and exceptions.are_main_parts_allowed(miss.exceptions, miss.is_local)
    and (not miss.is_local or (larger.is_partial and miss.exceptions.size > 0))
    and exceptions.are_unplaced(miss.unplaced, miss.exceptions)
    and every exception in miss.exceptions {
      exceptions.is_true_of(exception.fault, smaller, exception.district, larger)
    }
}

// The outer fault has the inner one's trouble: it parts each stray from a segment of the main part,
// or it has no larger district for any of the segments.
spec fn takes_in(outer: Fault, inner: Fault, outside_is_part: Bool) -> Bool {
  match inner {
    :unplaced(segments) => every segment in segments { has_no_district(outer, segment) }
    :split(main, strays) => parts_strays(outer, main, strays, outside_is_part)
  }
}

spec fn parts_strays(
  fault: Fault,
  main_part: Piece,
  strays: [Piece],
  outside_is_part: Bool,
) -> Bool {
  any main in main_part.segments {
    every piece in strays {
      every stray in piece.segments { are_parted(fault, main, stray, outside_is_part) }
    }
  }
}

spec fn has_no_district(fault: Fault, segment: Size) -> Bool {
  match fault {
    :unplaced(segments) => segments.has(segment)
    :split(main, strays) => any piece in [main] + strays {
      piece.district is none and piece.segments.has(segment)
    }
  }
}

// The two segments are in different pieces of a split. The first may only be the one that's outside
// if that counts as a part, as it does for a local near miss.
spec fn are_parted(fault: Fault, a: Size, b: Size, outside_is_part: Bool) -> Bool {
  match fault {
    :unplaced(_) => false
    :split(main, strays) => any first in [main] + strays {
      first.segments.has(a)
        and (outside_is_part or first.district is not none)
        and any second in [main] + strays {
          second.segments.has(b) and first.district != second.district
        }
    }
  }
}

spec fn follows_from(hidden: NearMiss, shown: NearMiss) -> Bool {
  every inner in hidden.exceptions {
    any outer in shown.exceptions { takes_in(outer.fault, inner.fault, hidden.is_local) }
  }
}

spec fn follows_from_drawn(hidden: NearMiss, misses: [NearMiss]) -> Bool {
  any other in misses {
    other.standing != :implied and other.is_local == hidden.is_local and follows_from(hidden, other)
  }
}

spec fn is_dashed(misses: [NearMiss], smaller: Int, larger: Int) -> Bool {
  any miss in misses {
    miss.link.smaller == smaller and miss.link.larger == larger and miss.standing != :implied
  }
}

// It compares a kind from the box at each end, and lists just the districts that keep one out of
// the other.
spec fn is_accurate(miss: NearMiss, kinds: [Kind], groups: [Group]) -> Bool {
  groups.get(miss.link.smaller) is some(lower)
    and lower.has(miss.smaller_kind)
    and groups.get(miss.link.larger) is some(upper)
    and upper.has(miss.larger_kind)
    and has_true_exceptions(miss, kinds)
}

// The definitions of nesting and of fitting agree, so a dashed link never lacks an inset.
pub proof fn has_an_exception(miss: NearMiss, kinds: [Kind]) {
  require has_true_exceptions(miss, kinds)
  require kinds[miss.smaller_kind].district_of.size == kinds[miss.larger_kind].district_of.size
  claim miss.exceptions.size > 0

  smaller = kinds[miss.smaller_kind]
  larger = kinds[miss.larger_kind]
  if miss.exceptions.size == 0 {
    prove every assigned in smaller.district_of {
      if assigned is some(district) { exceptions.fits(smaller, district, larger) }
    }
  }
}

// The two segments share a smaller district, and the second is in another larger one, or outside.
spec fn is_cut(smaller: Kind, larger: Kind, a: Size, b: Size) -> Bool {
  smaller.district_of.get(a) is some(some(district))
    and exceptions.is_in(smaller, b, district)
    and larger.district_of.get(a) is some(some(first))
    and (exceptions.is_outside(larger, b)
      or (larger.district_of.get(b) is some(some(second)) and first != second))
}

proof fn outside_is_listed(miss: NearMiss, kinds: [Kind], district: Size, segments: [Size]) {
  require has_true_exceptions(miss, kinds), not miss.is_local, segments.size > 0
  require every segment in segments {
    exceptions.is_in(kinds[miss.smaller_kind], segment, district)
      and exceptions.is_outside(kinds[miss.larger_kind], segment)
  }

  claim any own in miss.exceptions {
    every segment in segments { has_no_district(own.fault, segment) }
  }
}

// Only the standing differs, and one that contradicts the solid links still does.
spec fn is_same_finding(now: NearMiss, was: NearMiss) -> Bool {
  now == NearMiss { ..was, standing: now.standing }
    and (now.standing == :contradicts) == (was.standing == :contradicts)
}

spec fn is_contradicted(misses: [NearMiss], smaller: Int, larger: Int) -> Bool {
  any miss in misses {
    miss.link.smaller == smaller and miss.link.larger == larger and miss.standing == :contradicts
  }
}

// If solid links lead along its link, it's marked as contradicting them.
spec fn is_marked_by(miss: NearMiss, leads: [List<Bool>]) -> Bool {
  if leads.get(miss.link.smaller) is some(row) and row.get(miss.link.larger) == true {
    miss.standing == :contradicts
  } else {
    true
  }
}
