// Links the groups that nest in a partial kind wherever there is one.
import ./exceptions
import ./hierarchy { Group, Hierarchy, Link, leads_to }
import ./nesting { lies_locally }
import ./segments { Kind }

// Each kind of the one group nests locally in each kind of the other.
pub spec fn holds_locally(kinds: [Kind], lower: Group, upper: Group) -> Bool {
  every a in lower {
    every b in upper {
      kinds.get(a) is some(smaller)
        and kinds.get(b) is some(larger)
        and lies_locally(smaller, larger)
    }
  }
}

// One kind can't stand for its group here, since its blanks may hide another's crossing.
fn group_nests_locally(kinds: [Kind], lower: Group, upper: Group) -> Bool {
  claim result == holds_locally(kinds, lower, upper)

  lower.all(a => upper.all(b => nesting.nests_locally(kinds[a], kinds[b])))
}

// The links join just the groups that nest locally.
pub spec fn are_all_local(links: [Link], kinds: [Kind], groups: [Group]) -> Bool {
  (every link in links {
    groups.get(link.smaller) is some(lower)
      and groups.get(link.larger) is some(upper)
      and holds_locally(kinds, lower, upper)
  })
    and every i, lower in groups {
      every j, upper in groups {
        if holds_locally(kinds, lower, upper) {
          any link in links { link.smaller == i and link.larger == j }
        }
      }
    }
}

pub fn find(kinds: [Kind], groups: [Group]) -> List<Link> {
  claim are_all_local(result, kinds, groups)

  // None of a link's smaller districts crosses a boundary of the larger kind, even its outer edge.
  claim every link in result {
    every a in groups[link.smaller] {
      every b in groups[link.larger] {
        every district: Size {
          exceptions.is_excused(kinds[a], district, kinds[b], is_local: true)
        }
      }
    }
  }

  var links = List<Link>()
  for smaller, lower in groups {
    for larger, upper in groups {
      if group_nests_locally(kinds, lower, upper) { links.push(Link { smaller, larger }) }
    }
  }

  links
}

// Solid links lead from the link's smaller group to one with a dotted link to the same larger one.
spec fn is_shown_by(link: Link, dotted: [Link], solid: [Link]) -> Bool {
  any other in dotted {
    other.larger == link.larger and leads_to(solid, link.smaller, other.smaller)
  }
}

// The local links that the picture draws. They go one at a time, since in a cycle two of them may
// each follow from the other.
pub fn dotted(found: Hierarchy) -> List<Link> {
  claim every link in result { found.local_links.has(link) }
  claim every link in found.local_links { is_shown_by(link, result, found.links) }

  var kept = copy found.local_links
  for link in found.local_links {
    leads = hierarchy.reached(found.groups.size, found.links, link.smaller)
    others = kept.filter(other => other != link)
    if others.any(other => other.larger == link.larger and leads[other.smaller]) { kept = others }
  }

  kept
}
