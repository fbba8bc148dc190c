// Decides whether one kind of district nests inside another.
import ./segments { Kind }

// No two segments share a smaller district but lie in different larger ones.
pub spec fn none_is_split(smaller: [Size?], larger: [Size?]) -> Bool {
  every i in 0..smaller.size {
    every j in 0..smaller.size {
      if smaller[i] is not none and smaller[i] == smaller[j] {
        larger[i] is none or larger[j] is none or larger[i] == larger[j]
      }
    }
  }
}

// Each smaller district has a segment that lies in some larger one.
pub spec fn all_are_placed(smaller: [Size?], larger: [Size?]) -> Bool {
  every i in 0..smaller.size {
    smaller[i] is none
      or any j in 0..smaller.size { smaller[j] == smaller[i] and larger[j] is not none }
  }
}

// The larger kind has a district on each segment where the smaller one does.
pub spec fn none_is_outside(smaller: [Size?], larger: [Size?]) -> Bool {
  every i in 0..smaller.size { smaller[i] is none or larger[i] is not none }
}

// Every smaller district lies within exactly one larger district: at most one, and at least one,
// with none of it outside a partial kind.
pub spec fn lies_within(smaller: Kind, larger: Kind) -> Bool {
  smaller.district_of.size == larger.district_of.size
    and none_is_split(smaller.district_of, larger.district_of)
    and all_are_placed(smaller.district_of, larger.district_of)
    and (not larger.is_partial or none_is_outside(smaller.district_of, larger.district_of))
}

pub fn nests(smaller: Kind, larger: Kind) -> Bool {
  require smaller.district_of.size == larger.district_of.size
  claim result == lies_within(smaller, larger)

  // For each smaller district, a segment that shows which larger district it's in.
  var example_of = List<Size?>.filled(smaller.districts.size, none)
  for segment, assigned in smaller.district_of {
    invariant every district, example in example_of {
      if example is some(at) {
        at < segment and smaller.district_of[at] == district and larger.district_of[at] is not none
      }
    }

    invariant every done in 0..segment {
      if smaller.district_of[done] is some(district) and larger.district_of[done] is not none {
        district < example_of.size
          and example_of[district] is some(at)
          and larger.district_of[at] == larger.district_of[done]
      }
    }

    district = assigned else continue
    container = larger.district_of[segment] else {
      if larger.is_partial { return false }
      continue
    }

    match example_of[district] {
      none => example_of[district] = segment
      some(example) => if larger.district_of[example] != container { return false }
    }
  }

  smaller.district_of.all(
    assigned => assigned is not some(district) or example_of[district] is not none
  )
}

// Segments that share a smaller district share a larger one too, or else both have none.
pub spec fn none_crosses(smaller: [Size?], larger: [Size?]) -> Bool {
  every i in 0..smaller.size {
    every j in 0..smaller.size {
      if smaller[i] is not none and smaller[i] == smaller[j] { larger[i] == larger[j] }
    }
  }
}

// It doesn't nest in this partial kind, yet each of its districts lies within one of that kind's or
// wholly outside them all, and at least one lies within.
pub spec fn lies_locally(smaller: Kind, larger: Kind) -> Bool {
  smaller.district_of.size == larger.district_of.size
    and larger.is_partial
    and not lies_within(smaller, larger)
    and none_crosses(smaller.district_of, larger.district_of)
    and any i in 0..smaller.district_of.size {
      smaller.district_of[i] is not none and larger.district_of[i] is not none
    }
}

pub fn nests_locally(smaller: Kind, larger: Kind) -> Bool {
  require smaller.district_of.size == larger.district_of.size
  claim result == lies_locally(smaller, larger)

  if not larger.is_partial { return false }

  // For each smaller district, a segment that shows which larger district it's in, if any.
  var example_of = List<Size?>.filled(smaller.districts.size, none)
  var has_inside = false, has_outside = false
  for segment, assigned in smaller.district_of {
    invariant every district, example in example_of {
      if example is some(at) { at < segment and smaller.district_of[at] == district }
    }

    invariant every done in 0..segment {
      if smaller.district_of[done] is some(district) {
        district < example_of.size
          and example_of[district] is some(at)
          and larger.district_of[at] == larger.district_of[done]
      }
    }

    invariant has_inside == any done in 0..segment {
      smaller.district_of[done] is not none and larger.district_of[done] is not none
    }

    invariant has_outside == any done in 0..segment {
      smaller.district_of[done] is not none and larger.district_of[done] is none
    }

    district = assigned else continue
    container = larger.district_of[segment]
    if container is none { has_outside = true } else { has_inside = true }
    match example_of[district] {
      none => example_of[district] = segment
      some(example) => if larger.district_of[example] != container { return false }
    }
  }

  has_inside and has_outside
}
