import ./samples

fn pairs(links: [Link]) -> List<(Int, Int)> { links.map(link => (link.smaller, link.larger)) }

fn discover_in(columns: [Text]) -> hierarchy.Hierarchy {
  hierarchy.discover(samples.table_of(columns).kinds)
}

test "a box has no local link if one of its kinds crosses where another is blank" {
  (first, second) = each(("1.223344", "aabbccdd"), ("aabbccdd", "1.223344"))
  found = discover_in([first, second, "ABBBBB.."])
  expect found.groups == [[0, 1], [2]] and found.local_links == []
  expect pairs(discover_in([first, second, "AABBBB.."]).local_links) == [(0, 1)]
}

test "the local links are those that hold for each kind in both boxes, in order" {
  set_time_limit(120s)
  var count = 0
  for seed in 0..500 {
    for columns in [samples.random_columns(seed), samples.columns_with_twins(seed)] {
      found = discover_in(columns)
      var expected = List<(Int, Int)>()
      for i, lower in found.groups {
        for j, upper in found.groups {
          if lower.all(a => upper.all(b => samples.model_nests_locally(columns[a], columns[b]))) {
            expected.push((i, j))
          }
        }
      }

      expect pairs(found.local_links) == expected
      count += expected.size
    }
  }

  expect count > 200
}
