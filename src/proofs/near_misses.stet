// Lemmas, and the terms that only proofs use.
part of near_misses

// The definitions of nesting and of fitting agree, so a dashed link never lacks an inset.
pub proof fn has_an_exception(miss: NearMiss, kinds: [Kind]) {
  require has_true_exceptions(miss, kinds)
  require kinds[miss.smaller_kind].district_of.size == kinds[miss.larger_kind].district_of.size
  claim miss.exceptions.size > 0

  smaller = kinds[miss.smaller_kind]
  larger = kinds[miss.larger_kind]
  if miss.exceptions.size == 0 {
    prove every assigned in smaller.district_of {
      if assigned is some(district) { exceptions.fits(smaller, district, larger) }
    }
  }
}

// The two segments share a smaller district, and the second is in another larger one, or outside.
spec fn is_cut(smaller: Kind, larger: Kind, a: Size, b: Size) -> Bool {
  smaller.district_of.get(a) is some(some(district))
    and exceptions.is_in(smaller, b, district)
    and larger.district_of.get(a) is some(some(first))
    and (exceptions.is_outside(larger, b)
      or (larger.district_of.get(b) is some(some(second)) and first != second))
}

proof fn outside_is_listed(miss: NearMiss, kinds: [Kind], district: Size, segments: [Size]) {
  require has_true_exceptions(miss, kinds), not miss.is_local, segments.size > 0
  require every segment in segments {
    exceptions.is_in(kinds[miss.smaller_kind], segment, district)
      and exceptions.is_outside(kinds[miss.larger_kind], segment)
  }

  claim any own in miss.exceptions {
    every segment in segments { has_no_district(own.fault, segment) }
  }
}

// Only the standing differs, and one that contradicts the solid links still does.
spec fn is_same_finding(now: NearMiss, was: NearMiss) -> Bool {
  now == NearMiss { ..was, standing: now.standing }
    and (now.standing == :contradicts) == (was.standing == :contradicts)
}

spec fn is_contradicted(misses: [NearMiss], smaller: Int, larger: Int) -> Bool {
  any miss in misses {
    miss.link.smaller == smaller and miss.link.larger == larger and miss.standing == :contradicts
  }
}

// If solid links lead along its link, it's marked as contradicting them.
spec fn is_marked_by(miss: NearMiss, leads: [List<Bool>]) -> Bool {
  if leads.get(miss.link.smaller) is some(row) and row.get(miss.link.larger) == true {
    miss.standing == :contradicts
  } else {
    true
  }
}
