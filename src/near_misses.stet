// Finds the nesting that almost holds, and decides which of it earns a dashed link.
part proofs/near_misses

import ./exceptions { Exception, Fault, Piece }
import ./hierarchy { Group, Hierarchy, Link, leads_to }
import ./nesting { lies_within }
import ./segments { Kind }

pub type Hundredths = Decimal(2)
pub type Percent = Hundredths where 0 <= it <= 100, "has to be from 0 to 100"

pub type Standing =
  | drawn
  | implied      // it follows from a drawn one and the solid links
  | contradicts  // solid links suggest that it holds, so it's drawn however far off it is

pub data NearMiss {
  link: Link,
  smaller_kind: Size,
  larger_kind: Size,
  exceptions: List<Exception>,
  unplaced: Set<Size>,  // the districts of the exceptions that lie in no larger one
  standing: Standing,
  is_local: Bool,  // it only has to hold where the larger kind, which is partial, has a district
}

pub fn NearMiss.is_drawn(self) -> Bool { @standing != :implied }

fn NearMiss.compared(self) -> (Size, Size) { (@smaller_kind, @larger_kind) }

pub fn NearMiss.title(self, kinds: [Kind]) -> Text {
  verb = if @standing == :contradicts { "doesn't nest" } else { "almost nests" }
  title = "{kinds[@smaller_kind].name} {verb} in {kinds[@larger_kind].name}"
  if @is_local { title + " where there is one" } else { title }
}

pub fn NearMiss.summary(self, kinds: [Kind]) -> Text {
  districts = kinds[@smaller_kind].districts.size.with_noun("district", "districts")
  verb = if @exceptions.size == 1 { "doesn't" } else { "don't" }
  strays = @exceptions.sum(exception => exception.stray_count()).with_noun("segment", "segments")
  summary = "{@exceptions.size.with_commas()} of {districts} {verb} fit, by {strays}."
  if @standing == :contradicts {
    summary + " Blanks hide this from the solid links."
  } else {
    summary
  }
}

// Each group and kind, group by group. A group's kind whose blanks can hide the least comes first.
fn fullest_first(kinds: [Kind], groups: [Group]) -> List<(Size, Size)> {
  claim every (at, kind) in result { groups.get(at) is some(group) and group.has(kind) }
  claim every at in 0..groups.size {
    any (own, _) in result { own == at }
  }

  var order = List<(Size, Size)>()
  for at, group in groups {
    for kind in group.sorted_by(each => kinds[each].blanks().size) { order.push((at, kind)) }
  }

  order
}

// The most stray segments that a near miss may have. One is forgiven even in a small table, unless
// the nesting holds the other way, or every small ward would almost nest in its biggest precinct.
fn allowance(smaller: Kind, larger: Kind, tolerance: Percent, nests_in_reverse: Bool) -> Int {
  var compared = 0
  for segment, district in smaller.district_of {
    if district is not none and larger.district_of[segment] is not none { compared += 1 }
  }

  share = compared * tolerance.units / 10_000
  if tolerance == 0 or compared == 0 or nests_in_reverse { share } else { max(share, 1) }
}

// A segment to stand for a main part. For a local near miss, it may be outside if they all are.
fn stand_in(smaller: Kind, larger: Kind, main_part: [Size], is_local: Bool) -> Size? {
  inside = main_part.first_where(segment => {
    smaller.district_of[segment] is not none and larger.district_of[segment] is not none
  })

  if inside is some(segment) { return segment }
  if not (is_local and larger.is_partial) { return none }
  main_part.first_where(segment => smaller.district_of[segment] is not none)
}

// Whether the strays share the main segment's smaller district, and are known not to share its
// larger one.
fn are_cut_off(smaller: Kind, larger: Kind, main: Size, strays: [Size]) -> Bool {
  strays.all(stray => {
    smaller.district_of[stray] == smaller.district_of[main]
      and (larger.is_partial or larger.district_of[stray] is not none)
      and larger.district_of[stray] != larger.district_of[main]
  })
}

// Whether one of a near miss's exceptions parts all of these strays from the main part.
fn NearMiss.cuts_off(
  self,
  kinds: [Kind],
  main_part: Piece,
  strays: [Piece],
  is_local: Bool,
) -> Bool {
  proved require has_true_exceptions(self, kinds)
  proved require strays.size > 0 and strays[0].segments.size > 0
  claim if result {
    any own in @exceptions { parts_strays(own.fault, main_part, strays, is_local) }
  }

  smaller = kinds[@smaller_kind]
  larger = kinds[@larger_kind]
  main = stand_in(smaller, larger, main_part.segments, is_local) else return false
  prove every stray: Size {
    if is_cut(smaller, larger, main, stray) or (is_local and is_cut(smaller, larger, stray, main)) {
      any own in @exceptions {
        smaller.district_of[main] == own.district and are_parted(own.fault, main, stray, is_local)
      }
    }
  }

  strays.all(piece => are_cut_off(smaller, larger, main, piece.segments))
}

// Whether a near miss has an exception that takes in this one, which is from another near miss. It
// has to part the same strays from the same main part, or else lack a district on the same
// segments.
fn NearMiss.explains(self, kinds: [Kind], exception: Exception, is_local: Bool) -> Bool {
  proved require has_true_exceptions(self, kinds)
  proved require if exception.fault is :split(_, strays) {
    strays.size > 0 and strays[0].segments.size > 0
  }

  claim if result {
    any own in @exceptions { takes_in(own.fault, exception.fault, is_local) }
  }

  smaller = kinds[@smaller_kind]
  larger = kinds[@larger_kind]
  match exception.fault {
    :unplaced(segments) => {
      district = smaller.district_of[segments[0]] else return false
      if not segments.all(segment => smaller.district_of[segment] == district) { return false }
      if @unplaced.has(district) { return true }

      are_outside = not @is_local
        and larger.is_partial
        and segments.all(segment => larger.district_of[segment] is none)
      proof if are_outside { outside_is_listed(self, kinds, district, segments) }
      are_outside
    }
    :split(main, strays) => @cuts_off(kinds, main, strays, is_local)
  }
}

// If wards almost nest in school zones, it's no news that the precincts inside them do too. The
// links alone can't tell, since a precinct may stray just where its ward is blank.
fn is_implied(kinds: [Kind], miss: NearMiss, misses: [NearMiss], leads: [List<Bool>]) -> Bool {
  proved require has_true_exceptions(miss, kinds)
  proved require every other in misses { has_true_exceptions(other, kinds) }
  claim if result {
    any other in misses {
      other.compared() != miss.compared()
        and other.standing != :implied
        and other.is_local == miss.is_local
        and follows_from(miss, other)
    }
  }

  misses.any(other => {
    other.compared() != miss.compared()
      and other.is_drawn()
      and other.is_local == miss.is_local
      and leads[miss.link.smaller][other.link.smaller]
      and leads[other.link.larger][miss.link.larger]
      and miss.exceptions.all(exception => other.explains(kinds, exception, miss.is_local))
  })
}

// The kinds in a box have the same exceptions, except where their blanks differ.
fn is_repeat(kinds: [Kind], miss: NearMiss, misses: [NearMiss]) -> Bool {
  proved require has_true_exceptions(miss, kinds)
  proved require every other in misses { has_true_exceptions(other, kinds) }
  claim if result {
    any other in misses { other.link == miss.link and follows_from(miss, other) }
  }

  misses.any(other => {
    other.link == miss.link
      and miss.exceptions.all(exception => other.explains(kinds, exception, miss.is_local))
  })
}

// They're marked one at a time, since in a cycle two of them may each imply the other.
fn mark_implied(kinds: [Kind], edit misses: List<NearMiss>, leads: [List<Bool>]) {
  proved require every miss in misses { has_true_exceptions(miss, kinds) }
  claim every miss in misses {
    miss.standing != :implied or follows_from_drawn(miss, misses)
  }

  claim misses.size == old misses.size
    and every at, miss in misses { is_same_finding(miss, (old misses)[at]) }

  for at in 0..misses.size {
    if misses[at].standing == :drawn and is_implied(kinds, misses[at], misses, leads) {
      misses[at].standing = :implied
    }
  }

  // The one that it followed from may have been marked since, and blanks can break such a chain.
  for at in 0..misses.size {
    invariant every i in 0..at {
      misses[i].standing != :implied or follows_from_drawn(misses[i], misses)
    }

    if misses[at].standing == :implied and not is_implied(kinds, misses[at], misses, leads) {
      misses[at].standing = :drawn
    }
  }
}

// The exceptions of a local near miss, if the kind with these members has one.
fn local_exceptions(members: [List<Size>], larger: Kind, max_strays: Int) -> List<Exception>? {
  if not larger.is_partial { return none }
  listed = try exceptions.find(members, larger, max_strays, is_local: true)
  if listed.is_empty() or not exceptions.has_main_part_inside(members, larger, listed) {
    return none
  }

  listed
}

// Compares each kind with every one that it doesn't nest in. The local near misses come last, and
// none is marked as implied yet.
fn compare_all(
  kinds: [Kind],
  found: Hierarchy,
  leads: [List<Bool>],
  tolerance: Percent,
) -> List<NearMiss> {
  proved require hierarchy.has_all_nesting(found, kinds)
  proved require leads.size == found.groups.size and every row in leads { row.size == leads.size }
  claim every miss in result { is_accurate(miss, kinds, found.groups) }
  claim every i in 0..found.groups.size {
    every j in 0..found.groups.size {
      if leads[i][j] and not found.nests[i][j] { is_contradicted(result, i, j) }
    }
  }

  order = fullest_first(kinds, found.groups)

  var misses = List<NearMiss>(), local = List<NearMiss>()
  for lower, (smaller, smaller_kind) in order {
    members = exceptions.members_of(kinds[smaller_kind])
    for upper, (larger, larger_kind) in order {
      invariant every miss in misses { is_accurate(miss, kinds, found.groups) }
      invariant every miss in local { is_accurate(miss, kinds, found.groups) }
      invariant every miss in misses { is_marked_by(miss, leads) }
      invariant every a, (i, _) in order {
        every b, (j, _) in order {
          if (a < lower or (a == lower and b < upper)) and leads[i][j] and not found.nests[i][j] {
            is_contradicted(misses, i, j)
          }
        }
      }

      if found.nests[smaller][larger] { continue }

      is_suggested = leads[smaller][larger]
      max_strays = if is_suggested {
        Int.max_value()
      } else {
        allowance(kinds[smaller_kind], kinds[larger_kind], tolerance, found.nests[larger][smaller])
      }

      usual = exceptions.find(members, kinds[larger_kind], max_strays)
      is_local = usual is none
      listed = usual else local_exceptions(members, kinds[larger_kind], max_strays) else continue
      candidate = NearMiss {
        link: Link { smaller, larger },
        smaller_kind,
        larger_kind,
        unplaced: exceptions.unplaced_districts(listed),
        exceptions: listed,
        standing: if is_suggested { :contradicts } else { :drawn },
        is_local,
      }

      if is_local {
        local.push(candidate)
      } else if not is_repeat(kinds, candidate, misses) {
        misses.push(candidate)
      }
    }
  }

  for candidate in take local {
    if not is_repeat(kinds, candidate, misses) { misses.push(candidate) }
  }

  misses
}

// Returns those that are drawn, and then those that are implied, with the local ones last in each.
pub fn find(kinds: [Kind], found: Hierarchy, tolerance: Percent) -> List<NearMiss> {
  proved require hierarchy.has_all_nesting(found, kinds)

  // One kind nests in another exactly when solid links lead from its box to the other's, which may
  // be the same box, and no dashed link does.
  claim every i, lower in found.groups {
    every j, upper in found.groups {
      every a in lower {
        every b in upper {
          lies_within(kinds[a], kinds[b])
            == (leads_to(found.links, i, j) and not is_dashed(result, i, j))
        }
      }
    }
  }

  // A near miss doesn't nest, and its exceptions are all the districts responsible, and no others.
  claim every miss in result { is_accurate(miss, kinds, found.groups) }

  // Nothing is hidden by leaving one out: its exceptions are all part of those of one that's drawn,
  // which is local if and only if it is.
  claim every miss in result {
    miss.standing != :implied or follows_from_drawn(miss, result)
  }

  group_count = found.groups.size
  leads = List.filled_by(group_count, group => hierarchy.reached(group_count, found.links, group))
  var misses = compare_all(kinds, found, leads, tolerance)
  mark_implied(kinds, edit misses, leads)
  misses.sort_by(miss => not miss.is_drawn())
  misses
}
