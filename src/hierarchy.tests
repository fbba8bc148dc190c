import ./samples
import ./steps { discover_in, pairs }

test "a link that two others imply is removed" {
  expect pairs(discover_in(["1234", "aabc", "xxxy"]).links) == [(0, 1), (1, 2)]
}

test "both sides of a diamond are kept" {
  expect pairs(discover_in(["1234", "aabb", "xyxy", "zzzz"]).links)
    == [(0, 1), (0, 2), (1, 3), (2, 3)]
}

test "kinds that differ only in their names or a harmless blank are merged" {
  found = discover_in(["12344", "aabbb", "yyxx."])
  expect found.groups == [[0], [1, 2]]
  expect pairs(found.links) == [(0, 1)]
}

test "kinds that disagree about a third are linked both ways, and not merged" {
  found = discover_in(["aabb", "x.yy", "1233"])
  expect found.groups == [[0], [1], [2]]
  expect pairs(found.links) == [(0, 1), (1, 0), (1, 2), (2, 0)]
}

// Whether links lead from one group to another, by Warshall's algorithm.
fn model_paths(group_count: Size, links: [Link]) -> List<List<Bool>> {
  var leads = List.filled_by(group_count, a => List.filled_by(group_count, b => a == b))
  for link in links { leads[link.smaller][link.larger] = true }
  for via in 0..group_count {
    for a in 0..group_count {
      for b in 0..group_count {
        if leads[a][via] and leads[via][b] { leads[a][b] = true }
      }
    }
  }

  leads
}

test "every nesting can be followed along links, and no one-way link is spare" {
  for seed in 0..1000 {
    columns = samples.random_columns(seed)
    found = discover_in(columns)
    expect found.groups.flat_map(group => group).sorted() == List.filled_by(columns.size, at => at)

    leads = model_paths(found.groups.size, found.links)
    for a, lower in found.groups {
      for b, upper in found.groups {
        expect lower.all(smaller => upper.all(larger => {
          samples.model_nests(columns[smaller], columns[larger]) == found.nests[a][b]
        }))

        expect leads[a][b] or not found.nests[a][b]
      }
    }

    for link in found.links {
      if found.nests[link.larger][link.smaller] { continue }
      others = found.links.filter(other => other != link)
      expect not model_paths(found.groups.size, others)[link.smaller][link.larger]
    }
  }
}

test "without blanks, kinds that nest in each other are always merged" {
  for seed in 0..1000 {
    found = discover_in(samples.random_columns(seed).map(column => column.replace(".", "a")))
    for a, row in found.nests {
      for b, does_nest in row { expect a == b or not (does_nest and found.nests[b][a]) }
    }
  }
}

test "no box or chain of solid links puts a segment in a partial kind that it's outside" {
  var inside_count = 0
  for seed in 0..1000 {
    columns = samples.random_columns(seed)
    found = discover_in(columns)
    leads = model_paths(found.groups.size, found.links)
    for a, lower in found.groups {
      for b, upper in found.groups {
        if not leads[a][b] { continue }
        for larger in upper.filter(kind => samples.model_is_partial(columns[kind])) {
          if a != b { inside_count += 1 }
          outside = samples.addresses_with(columns[larger], '.')
          for smaller in lower {
            expect Set.of(samples.addresses_with(columns[smaller], '.')).has_all(Set.of(outside))
          }
        }
      }
    }
  }

  expect inside_count > 100
}
