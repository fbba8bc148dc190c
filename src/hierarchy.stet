// Merges equivalent kinds into groups, and links the groups that nest.
//
// Blanks mean that nesting isn't transitive. A precinct can be split between two council districts
// just where its ward is blank, though precincts nest in wards and wards in council districts. So
// nothing here infers nesting, and links may even form a cycle.
import graph
import ./local_links
import ./nesting { lies_within }
import ./segments { Kind }

// Positions in the table's kinds.
pub type Group = List<Size> where it.size > 0

pub fn name_of(kinds: [Kind], group: Group) -> Text {
  group.map(kind => kinds[kind].name).join(" = ")
}

// Positions in the hierarchy's groups.
pub data Link { smaller: Size, larger: Size }

pub fn Link.reversed(self) -> Link { Link { smaller: @larger, larger: @smaller } }

pub data Hierarchy {
  groups: List<Group>,
  links: List<Link>,
  nests: List<List<Bool>>,  // whether one group nests in another, linked or not
  local_links: List<Link>,  // all of them, however many others they follow from
}

pub fn Hierarchy.describe(self, kinds: [Kind], link: Link) -> Text {
  "{name_of(kinds, @groups[link.smaller])} nests in {name_of(kinds, @groups[link.larger])}"
}

pub fn Hierarchy.describe_local(self, kinds: [Kind], link: Link) -> Text {
  "{@describe(kinds, link)} where there is one"
}

fn nesting_matrix(kinds: [Kind]) -> List<List<Bool>> {
  claim result.size == kinds.size and every row in result { row.size == kinds.size }
  claim every a in 0..kinds.size {
    every b in 0..kinds.size { result[a][b] == lies_within(kinds[a], kinds[b]) }
  }

  kinds.map(smaller => kinds.map(larger => nesting.nests(smaller, larger)))
}

spec fn agree(nests: [List<Bool>], a: Int, b: Int) -> Bool {
  every other in 0..nests.size {
    nests[a][other] == nests[b][other] and nests[other][a] == nests[other][b]
  }
}

// Two kinds that nest in each other can still differ about a third, where one of them is blank.
// Merging those would give one of them a link that only the other has earned.
fn are_equivalent(nests: [List<Bool>], a: Size, b: Size) -> Bool {
  proved require a < nests.size and b < nests.size and every row in nests { row.size == nests.size }
  claim result == agree(nests, a, b)

  nests[a] == nests[b] and nests.all(row => row[a] == row[b])
}

// Each of this many kinds is in exactly one group, and is there once.
spec fn is_partition(groups: [Group], kind_count: Int) -> Bool {
  (every group in groups {
    every kind in group { kind < kind_count }
  })
    and (every kind in 0..kind_count {
      any group in groups {
        any member in group { member == kind }
      }
    })
    and (every a in 0..groups.size {
      every b in 0..a {
        every kind in groups[a] { not groups[b].has(kind) }
      }
    })
    and (every group in groups {
      every j in 0..group.size {
        every i in 0..j { group[i] < group[j] }
      }
    })
}

fn merge_equivalent(nests: [List<Bool>]) -> List<Group> {
  proved require every row in nests { row.size == nests.size }
  claim every group in result {
    every kind in group { kind < nests.size and agree(nests, group[0], kind) }
  }

  claim is_partition(result, nests.size)
  claim every a in 0..result.size {
    every b in 0..a { not agree(nests, result[b][0], result[a][0]) }
  }

  var groups = List<Group>()
  for kind in 0..nests.size {
    match groups.find_where(group => are_equivalent(nests, group[0], kind)) {
      some(at) => groups[at].push(kind)
      none => groups.push([kind])
    }
  }

  groups
}

fn every_link(nests: [List<Bool>]) -> List<Link> {
  claim every link in result {
    link.smaller < nests.size
      and link.larger < nests[link.smaller].size
      and nests[link.smaller][link.larger]
  }

  claim every a, row in nests {
    every b, does_nest in row {
      if does_nest and a != b {
        any link in result { link.smaller == a and link.larger == b }
      }
    }
  }

  var links = List<Link>()
  for smaller, row in nests {
    for larger, does_nest in row {
      if does_nest and smaller != larger { links.push(Link { smaller, larger }) }
    }
  }

  links
}

// No link leads out of the groups that are flagged.
pub spec fn is_closed(flags: [Bool], links: [Link]) -> Bool {
  every link in links {
    if flags.get(link.smaller) == true { flags.get(link.larger) == true }
  }
}

// A chain of zero or more links goes from one group to the other. In other words, any set of groups
// that has the first, and that no link leads out of, has the second too.
pub spec fn leads_to(links: [Link], from: Int, to: Int) -> Bool {
  every flags: List<Bool> {
    if is_closed(flags, links) and flags.get(from) == true { flags.get(to) == true }
  }
}

// A flag for each group, which is set if it's `start` or if links lead up to it from there.
pub fn reached(group_count: Size, links: [Link], start: Size) -> List<Bool> {
  claim result.size == group_count
  claim every group, is_reached in result { is_reached == leads_to(links, start, group) }

  upward = graph.Graph.from_edges(group_count, links.map(link => (link.smaller, link.larger)))
    else panic("links join groups")

  // allow(slow-guard): the list that it checks has one item
  order = upward.reachable([start])
  var flags = List.filled(group_count, false)
  for at, group in order {
    invariant every g, flag in flags {
      flag == any i in 0..at { order[i] == g }
    }

    invariant every i in 0..at { leads_to(links, start, order[i]) }

    flags[group] = true
  }

  prove is_closed(flags, links)
  flags
}

// The other links lead from this one's smaller group to its larger one.
spec fn is_spare(link: Link, links: [Link]) -> Bool {
  leads_to(links.filter(other => other != link), link.smaller, link.larger)
}

proof fn more_links_lead_on(few: [Link], many: [Link], from: Int, to: Int) {
  require every link in few { many.has(link) }
  claim if leads_to(few, from, to) { leads_to(many, from, to) }
}

// Links go one at a time, since in a cycle two of them may each imply the other. A pair that goes
// both ways stays, to show that its groups would have been merged but for their blanks.
fn without_implied(group_count: Size, links: [Link]) -> List<Link> {
  claim every link in result { links.has(link) }

  claim every flags: List<Bool> {
    if is_closed(flags, result) { is_closed(flags, links) }
  }

  claim every link in result { links.has(link.reversed()) or not is_spare(link, result) }

  var kept = copy links
  for at, link in links {
    invariant every done in links[..at] {
      links.has(done.reversed()) or not kept.has(done) or not is_spare(done, kept)
    }

    if links.has(link.reversed()) { continue }
    others = kept.filter(other => other != link)
    if reached(group_count, others, link.smaller)[link.larger] {
      prove every done in links {
        if is_spare(done, others) { is_spare(done, kept) }
      } by {
        more_links_lead_on(
          others.filter(other => other != done),
          kept.filter(other => other != done),
          done.smaller,
          done.larger,
        )
      }

      kept = others
    }
  }

  kept
}

// They nest in the same kinds, and the same kinds nest in them.
spec fn are_alike(kinds: [Kind], a: Kind, b: Kind) -> Bool {
  every other in kinds {
    lies_within(a, other) == lies_within(b, other)
      and lies_within(other, a) == lies_within(other, b)
  }
}

// So only blanks can keep apart two kinds that nest in each other.
pub proof fn alike_without_blanks(kinds: [Kind], a: Kind, b: Kind) {
  require lies_within(a, b), lies_within(b, a)
  require every district in a.district_of + b.district_of { district is not none }
  claim are_alike(kinds, a, b)
}

// `nests` is right for every kind in every group, and links lead wherever it's true.
pub spec fn has_all_nesting(found: Hierarchy, kinds: [Kind]) -> Bool {
  found.nests.size == found.groups.size
    and (every row in found.nests { row.size == found.groups.size })
    and (every group in found.groups {
      every kind in group { kind < kinds.size }
    })
    and (every i, lower in found.groups {
      every j, upper in found.groups {
        every a in lower {
          every b in upper { found.nests[i][j] == lies_within(kinds[a], kinds[b]) }
        }
      }
    })
    and every i, row in found.nests {
      every j, does_nest in row {
        if does_nest { leads_to(found.links, i, j) }
      }
    }
}

// The outer kind has a district wherever the inner one does.
spec fn covers(outer: Kind, inner: Kind) -> Bool {
  every segment, assigned in inner.district_of {
    assigned is none or outer.district_of.get(segment) is some(some(_))
  }
}

pub fn discover(kinds: [Kind]) -> Hierarchy {
  // Every kind is in exactly one box.
  claim is_partition(result.groups, kinds.size)

  // Two kinds share a box exactly when they're equivalent.
  claim every i, first in result.groups {
    every j, second in result.groups {
      every a in first {
        every b in second { (i == j) == are_alike(kinds, kinds[a], kinds[b]) }
      }
    }
  }

  // Kinds share a box only if each nests in the other.
  claim every group in result.groups {
    every a in group {
      every b in group { lies_within(kinds[a], kinds[b]) }
    }
  }

  // A solid link holds for every kind in the boxes at its two ends.
  claim every link in result.links {
    every smaller in result.groups[link.smaller] {
      every larger in result.groups[link.larger] { lies_within(kinds[smaller], kinds[larger]) }
    }
  }

  // A kind nests in a partial kind only if none of its districts has a segment outside that kind.
  claim every i, lower in result.groups {
    every j, upper in result.groups {
      every a in lower {
        every b in upper {
          if result.nests[i][j] and kinds[b].is_partial { covers(kinds[b], kinds[a]) }
        }
      }
    }
  }

  // No nesting is lost: links lead from a kind's box to the box of each kind that it nests in.
  claim has_all_nesting(result, kinds)

  // No link is implied by the others, unless its boxes nest both ways.
  claim every link in result.links {
    result.nests[link.larger][link.smaller] or not is_spare(link, result.links)
  }

  // Two boxes have a local link exactly when each kind in one nests locally in each in the other.
  claim local_links.are_all_local(result.local_links, kinds, result.groups)

  kinds_nest = nesting_matrix(kinds)
  groups = merge_equivalent(kinds_nest)
  nests = groups.map(smaller => groups.map(larger => kinds_nest[smaller[0]][larger[0]]))
  links = without_implied(groups.size, every_link(nests))
  local = local_links.find(kinds, groups)
  Hierarchy { groups, links, nests, local_links: local }
}
