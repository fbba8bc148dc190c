import ./samples
import ./steps { discover_in, pairs }

test "a box has no local link if one of its kinds crosses where another is blank" {
  (first, second) = each(("1.223344", "aabbccdd"), ("aabbccdd", "1.223344"))
  found = discover_in([first, second, "ABBBBB.."])
  expect found.groups == [[0, 1], [2]] and found.local_links == []
  expect pairs(discover_in([first, second, "AABBBB.."]).local_links) == [(0, 1)]
}

test "the local links are those that hold for each kind in both boxes, in order" {
  set_time_limit(120s)
  var count = 0
  for seed in 0..500 {
    for columns in [samples.random_columns(seed), samples.columns_with_twins(seed)] {
      found = discover_in(columns)
      var expected = List<(Int, Int)>()
      for i, lower in found.groups {
        for j, upper in found.groups {
          if lower.all(a => upper.all(b => samples.model_nests_locally(columns[a], columns[b]))) {
            expected.push((i, j))
          }
        }
      }

      expect pairs(found.local_links) == expected
      count += expected.size
    }
  }

  expect count > 200
}

test "a local link isn't drawn if it follows from a dotted one of a box that it nests in" {
  found = discover_in(["123456", "aabbcc", "AAAA.."])
  expect pairs(found.local_links) == [(0, 2), (1, 2)]
  expect pairs(dotted(found)) == [(1, 2)]
}

test "a local link is drawn even if the larger box of another nests in its own" {
  expect pairs(dotted(discover_in(["11223344", "aaaabb..", "AAAAAA.."]))) == [(0, 1), (0, 2)]
}

test "of two boxes that nest in each other, one keeps its dotted link" {
  found = discover_in(["aabbcc", "x.yyzz", "123344", "AAAA.."])
  expect pairs(found.local_links) == [(0, 3), (1, 3), (2, 3)]
  expect dotted(found).size == 1
}
