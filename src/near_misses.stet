// Finds the nesting that almost holds, and decides which of it earns a dashed link. `find` comes
// first, and its steps follow in the order that they're called.
part proofs/near_misses

import ./exceptions { Exception, Fault, Piece }
import ./hierarchy { Group, Hierarchy, Link, leads_to }
import ./nesting { lies_within }
import ./segments { Kind }

pub type Hundredths = Decimal(2)
pub type Percent = Hundredths where 0 <= it <= 100, "has to be from 0 to 100"

pub type Standing =
  | drawn
  | implied      // it follows from a drawn one and the solid links
  | contradicts  // solid links suggest that it holds, so it's drawn however far off it is

pub data NearMiss {
  link: Link,
  smaller_kind: Size,
  larger_kind: Size,
  exceptions: List<Exception>,
  unplaced: Set<Size>,  // the districts of the exceptions that lie in no larger one
  standing: Standing,
  is_local: Bool,  // it only has to hold where the larger kind, which is partial, has a district
}

pub fn NearMiss.is_drawn(self) -> Bool { @standing != :implied }

fn NearMiss.compared(self) -> (Size, Size) { (@smaller_kind, @larger_kind) }

pub fn NearMiss.title(self, kinds: [Kind]) -> Text {
  verb = if @standing == :contradicts { "doesn't nest" } else { "almost nests" }
  title = "{kinds[@smaller_kind].name} {verb} in {kinds[@larger_kind].name}"
  if @is_local { title + " where there is one" } else { title }
}

pub fn NearMiss.summary(self, kinds: [Kind]) -> Text {
  districts = kinds[@smaller_kind].districts.size.with_noun("district", "districts")
  verb = if @exceptions.size == 1 { "doesn't" } else { "don't" }
  strays = @exceptions.sum(exception => exception.stray_count()).with_noun("segment", "segments")
  summary = "{@exceptions.size.with_commas()} of {districts} {verb} fit, by {strays}."
  if @standing == :contradicts {
    summary + " Blanks hide this from the solid links."
  } else {
    summary
  }
}

// Returns those that are drawn, and then those that are implied, with the local ones last in each.
pub fn find(kinds: [Kind], found: Hierarchy, tolerance: Percent) -> List<NearMiss> {
  proved require hierarchy.has_all_nesting(found, kinds)

  // One kind nests in another exactly when solid links lead from its box to the other's, which may
  // be the same box, and no dashed link does.
  claim every i, lower in found.groups {
    every j, upper in found.groups {
      every a in lower {
        every b in upper {
          lies_within(kinds[a], kinds[b])
            == (leads_to(found.links, i, j) and not is_dashed(result, i, j))
        }
      }
    }
  }

  // A near miss doesn't nest, and its exceptions are all the districts responsible, and no others.
  claim every miss in result { is_accurate(miss, kinds, found.groups) }

  // Nothing is hidden by leaving one out: its exceptions are all part of those of one that's drawn,
  // which is local if and only if it is.
  claim every miss in result {
    miss.standing != :implied or follows_from_drawn(miss, result)
  }

  group_count = found.groups.size
  leads = List.filled_by(group_count, group => hierarchy.reached(group_count, found.links, group))
  var misses = compare_all(kinds, found, leads, tolerance)
  mark_implied(kinds, edit misses, leads)
  misses.sort_by(miss => not miss.is_drawn())
  misses
}

// Compares each kind with every one that it doesn't nest in. The local near misses come last, and
// none is marked as implied yet.
fn compare_all(
  kinds: [Kind],
  found: Hierarchy,
  leads: [List<Bool>],
  tolerance: Percent,
) -> List<NearMiss> {
  proved require hierarchy.has_all_nesting(found, kinds)
  proved require leads.size == found.groups.size and every row in leads { row.size == leads.size }
  claim every miss in result { is_accurate(miss, kinds, found.groups) }
  claim every i in 0..found.groups.size {
    every j in 0..found.groups.size {
      if leads[i][j] and not found.nests[i][j] { is_contradicted(result, i, j) }
    }
  }

  order = fullest_first(kinds, found.groups)

  // The local ones wait for the rest. They mustn't displace or renumber an ordinary one, and may
  // repeat one that's found later. An ordinary repeat is dropped at once, since it can be large.
  var misses = List<NearMiss>(), local = List<NearMiss>()
  for lower, (smaller, smaller_kind) in order {
    members = exceptions.members_of(kinds[smaller_kind])
    for upper, (larger, larger_kind) in order {
      invariant every miss in misses { is_accurate(miss, kinds, found.groups) }
      invariant every miss in local { is_accurate(miss, kinds, found.groups) }
      invariant every miss in misses { is_marked_by(miss, leads) }
      invariant every a, (i, _) in order {
        every b, (j, _) in order {
          if (a < lower or (a == lower and b < upper)) and leads[i][j] and not found.nests[i][j] {
            is_contradicted(misses, i, j)
          }
        }
      }

      if found.nests[smaller][larger] { continue }

      pair = Pair {
        link: Link { smaller, larger },
        smaller_kind,
        larger_kind,
        is_suggested: leads[smaller][larger],
        nests_in_reverse: found.nests[larger][smaller],
      }

      candidate = compare(kinds, pair, members, tolerance) else continue
      if candidate.is_local {
        local.push(candidate)
      } else if not is_repeat(kinds, candidate, misses) {
        misses.push(candidate)
      }
    }
  }

  for candidate in take local {
    if not is_repeat(kinds, candidate, misses) { misses.push(candidate) }
  }

  misses
}

// Each group and kind, group by group. A group's kind whose blanks can hide the least comes first.
fn fullest_first(kinds: [Kind], groups: [Group]) -> List<(Size, Size)> {
  claim every (at, kind) in result { groups.get(at) is some(group) and group.has(kind) }
  claim every at in 0..groups.size {
    any (own, _) in result { own == at }
  }

  var order = List<(Size, Size)>()
  for at, group in groups {
    for kind in group.sorted_by(each => kinds[each].blanks().size) { order.push((at, kind)) }
  }

  order
}

// Two kinds that don't nest, and what the hierarchy says of their groups.
type Pair {
  link: Link,
  smaller_kind: Size,
  larger_kind: Size,
  is_suggested: Bool,  // solid links lead from the smaller to the larger
  nests_in_reverse: Bool,
}

// The pair's ordinary near miss, or failing that its local one. `members` are the smaller kind's.
fn compare(kinds: [Kind], pair: Pair, members: [List<Size>], tolerance: Percent) -> NearMiss? {
  claim if pair.is_suggested {
    result is some(miss)
      and miss.link == pair.link
      and miss.standing == :contradicts
      and not miss.is_local
  }

  larger = kinds[pair.larger_kind]
  max_strays = allowance(kinds, pair, tolerance)
  ordinary = exceptions.find(members, larger, max_strays)
  is_local = ordinary is none
  listed = ordinary else try local_exceptions(members, larger, max_strays)
  NearMiss {
    link: pair.link,
    smaller_kind: pair.smaller_kind,
    larger_kind: pair.larger_kind,
    unplaced: exceptions.unplaced_districts(listed),
    exceptions: listed,
    standing: if pair.is_suggested { :contradicts } else { :drawn },
    is_local,
  }
}

// The most stray segments that a near miss may have. One is forgiven even in a small table, unless
// the nesting holds the other way, or every small ward would almost nest in its biggest precinct.
fn allowance(kinds: [Kind], pair: Pair, tolerance: Percent) -> Int {
  // Solid links that mislead have to be corrected, however far off they are.
  if pair.is_suggested { return Int.max_value() }

  larger = kinds[pair.larger_kind]
  var compared = 0
  for segment, district in kinds[pair.smaller_kind].district_of {
    if district is not none and larger.district_of[segment] is not none { compared += 1 }
  }

  share = compared * tolerance.units / 10_000
  if tolerance == 0 or compared == 0 or pair.nests_in_reverse { share } else { max(share, 1) }
}

// The exceptions of a local near miss, if the kind with these members has one.
fn local_exceptions(members: [List<Size>], larger: Kind, max_strays: Int) -> List<Exception>? {
  if not larger.is_partial { return none }
  listed = try exceptions.find(members, larger, max_strays, is_local: true)
  if listed.is_empty() or not exceptions.has_main_part_inside(members, larger, listed) {
    return none
  }

  listed
}

// The kinds in a box have the same exceptions, except where their blanks differ.
fn is_repeat(kinds: [Kind], miss: NearMiss, misses: [NearMiss]) -> Bool {
  proved require has_true_exceptions(miss, kinds)
  proved require every other in misses { has_true_exceptions(other, kinds) }
  claim if result {
    any other in misses { other.link == miss.link and follows_from(miss, other) }
  }

  misses.any(other => other.link == miss.link and other.explains_all(kinds, miss))
}

// They're marked one at a time, since in a cycle two of them may each imply the other.
fn mark_implied(kinds: [Kind], edit misses: List<NearMiss>, leads: [List<Bool>]) {
  proved require every miss in misses { has_true_exceptions(miss, kinds) }
  claim every miss in misses {
    miss.standing != :implied or follows_from_drawn(miss, misses)
  }

  claim misses.size == old misses.size
    and every at, miss in misses { is_same_finding(miss, (old misses)[at]) }

  for at in 0..misses.size {
    if misses[at].standing == :drawn and is_implied(kinds, misses[at], misses, leads) {
      misses[at].standing = :implied
    }
  }

  // The one that it followed from may have been marked since, and blanks can break such a chain.
  for at in 0..misses.size {
    invariant every i in 0..at {
      misses[i].standing != :implied or follows_from_drawn(misses[i], misses)
    }

    if misses[at].standing == :implied and not is_implied(kinds, misses[at], misses, leads) {
      misses[at].standing = :drawn
    }
  }
}

// If wards almost nest in school zones, it's no news that the precincts inside them do too. The
// links alone can't tell, since a precinct may stray just where its ward is blank.
fn is_implied(kinds: [Kind], miss: NearMiss, misses: [NearMiss], leads: [List<Bool>]) -> Bool {
  proved require has_true_exceptions(miss, kinds)
  proved require every other in misses { has_true_exceptions(other, kinds) }
  claim if result {
    any other in misses {
      other.compared() != miss.compared()
        and other.standing != :implied
        and other.is_local == miss.is_local
        and follows_from(miss, other)
    }
  }

  misses.any(other => {
    other.compared() != miss.compared()
      and other.is_drawn()
      and other.is_local == miss.is_local
      and leads[miss.link.smaller][other.link.smaller]
      and leads[other.link.larger][miss.link.larger]
      and other.explains_all(kinds, miss)
  })
}

// Whether each of another near miss's exceptions is taken in by one of this one's.
//
// It's `hidden` that decides whether what's outside counts as one more part, and so may be the main
// one. The two are both local or both ordinary, except where `is_repeat` asks whether a local near
// miss adds anything to an ordinary one.
fn NearMiss.explains_all(self, kinds: [Kind], hidden: NearMiss) -> Bool {
  proved require has_true_exceptions(self, kinds), has_true_exceptions(hidden, kinds)
  claim if result { follows_from(hidden, self) }

  hidden.exceptions.all(exception => @explains(kinds, exception, outside_is_part: hidden.is_local))
}

// Whether a near miss has an exception that takes in this one, which is from another near miss. It
// has to part the same strays from the same main part, or else lack a district on the same
// segments.
fn NearMiss.explains(self, kinds: [Kind], exception: Exception, outside_is_part: Bool) -> Bool {
  proved require has_true_exceptions(self, kinds)
  proved require if exception.fault is :split(_, strays) {
    strays.size > 0 and strays[0].segments.size > 0
  }

  claim if result {
    any own in @exceptions { takes_in(own.fault, exception.fault, outside_is_part) }
  }

  smaller = kinds[@smaller_kind]
  larger = kinds[@larger_kind]
  match exception.fault {
    :unplaced(segments) => {
      district = smaller.district_of[segments[0]] else return false
      if not segments.all(segment => smaller.district_of[segment] == district) { return false }
      if @unplaced.has(district) { return true }

      // An ordinary near miss shows all that's outside, but a local one excuses whole districts.
      are_outside = not @is_local
        and larger.is_partial
        and segments.all(segment => larger.district_of[segment] is none)
      proof if are_outside { outside_is_listed(self, kinds, district, segments) }
      are_outside
    }
    :split(main, strays) => @cuts_off(kinds, main, strays, outside_is_part)
  }
}

// Whether one of a near miss's exceptions parts all of these strays from the main part.
fn NearMiss.cuts_off(
  self,
  kinds: [Kind],
  main_part: Piece,
  strays: [Piece],
  outside_is_part: Bool,
) -> Bool {
  proved require has_true_exceptions(self, kinds)
  proved require strays.size > 0 and strays[0].segments.size > 0
  claim if result {
    any own in @exceptions { parts_strays(own.fault, main_part, strays, outside_is_part) }
  }

  smaller = kinds[@smaller_kind]
  larger = kinds[@larger_kind]
  main = stand_in(smaller, larger, main_part.segments, outside_is_part) else return false
  prove every stray: Size {
    if is_cut(smaller, larger, main, stray)
        or (outside_is_part and is_cut(smaller, larger, stray, main)) {
      any own in @exceptions {
        smaller.district_of[main] == own.district
          and are_parted(own.fault, main, stray, outside_is_part)
      }
    }
  }

  strays.all(piece => are_cut_off(smaller, larger, main, piece.segments))
}

// A segment to stand for a main part. If what's outside is a part, it may be there if they all are.
fn stand_in(smaller: Kind, larger: Kind, main_part: [Size], outside_is_part: Bool) -> Size? {
  inside = main_part.first_where(segment => {
    smaller.district_of[segment] is not none and larger.district_of[segment] is not none
  })

  if inside is some(segment) { return segment }
  if not (outside_is_part and larger.is_partial) { return none }
  main_part.first_where(segment => smaller.district_of[segment] is not none)
}

// Whether the strays share the main segment's smaller district, and are known not to share its
// larger one.
fn are_cut_off(smaller: Kind, larger: Kind, main: Size, strays: [Size]) -> Bool {
  strays.all(stray => {
    smaller.district_of[stray] == smaller.district_of[main]
      and (larger.is_partial or larger.district_of[stray] is not none)
      and larger.district_of[stray] != larger.district_of[main]
  })
}
