import ./samples

fn find_in(columns: [Text], tolerance: Percent = 5) -> List<(Int, Int, Standing)> {
  kinds = samples.table_of(columns).kinds
  misses = find(kinds, hierarchy.discover(kinds), tolerance)
  misses.map(miss => (miss.smaller_kind, miss.larger_kind, miss.standing))
}

// Four precincts of 25 segments, in two zones, where the first precinct has some strays.
fn hundred_segments(strays: Size) -> List<Text> {
  precincts = "1".repeat(25) + "2".repeat(25) + "3".repeat(25) + "4".repeat(25)
  [precincts, "S".repeat(strays) + "N".repeat(50 - strays) + "S".repeat(50)]
}

test "a near miss may have exactly the tolerance, and no more" {
  expect find_in(hundred_segments(strays: 5)) == [(0, 1, :drawn)]
  expect find_in(hundred_segments(strays: 6)) == []
  expect find_in(hundred_segments(strays: 6), tolerance: 5.99) == []
  expect find_in(hundred_segments(strays: 6), tolerance: 6) == [(0, 1, :drawn)]
}

test "one stray segment is a near miss even in a small table, unless the tolerance is 0" {
  expect find_in(["11223344", "NNNNNSSS"]) == [(0, 1, :drawn)]
  expect find_in(["11223344", "NNNNNSSS"], tolerance: 0) == []
}

test "the reverse of a solid link has to be within the tolerance" {
  expect find_in(["123", "AAB"]) == []
  expect find_in(["1".repeat(20) + "23", "A".repeat(21) + "B"]) == [(1, 0, :drawn)]
}

test "kinds that are never filled in together are no near miss" {
  expect find_in(["1.", ".A"]) == []
}

test "only the tightest near miss is drawn" {
  expect find_in(["112233445566", "AAAABBBBCCCC", "NNNNNNNSSSSS"])
    == [(1, 2, :drawn), (0, 2, :implied)]
}

test "a chain of solid links that misleads gets a dashed link, whatever the tolerance" {
  expect find_in(["111234", "A..ABC", "XYZXYY"], tolerance: 0) == [(0, 2, :contradicts)]
}

test "the kind with the fewest blanks stands for its group" {
  expect find_in(["11.23344", "aabbccdd", "NNNNNSSS"]) == [(1, 2, :drawn)]
}

test "a kind nests just where solid links lead and no dashed link does" {
  tolerance: Percent = each(0, 5, 100)
  for seed in 0..1000 {
    columns = samples.random_columns(seed)
    kinds = samples.table_of(columns).kinds
    found = hierarchy.discover(kinds)
    dashed = find(kinds, found, tolerance).filter(miss => miss.is_drawn()).map(miss => miss.link)
    for smaller, lower in found.groups {
      leads = hierarchy.reached(found.groups.size, found.links, smaller)
      for larger, upper in found.groups {
        is_dashed = dashed.has(Link { smaller, larger })
        nests = samples.model_nests(columns[lower[0]], columns[upper[0]])
        expect nests == (leads[larger] and not is_dashed)
        expect not (nests and is_dashed)
      }
    }
  }
}

test "every pair within the tolerance is found, and is drawn or follows from one that is" {
  for seed in 0..1000 {
    columns = samples.random_columns(seed).map(column => column.replace(".", "a"))
    kinds = samples.table_of(columns).kinds
    found = hierarchy.discover(kinds)
    misses = find(kinds, found, tolerance: 50)
    for smaller, lower in found.groups {
      for larger, upper in found.groups {
        strays = samples.model_strays(columns[lower[0]], columns[upper[0]])
        is_near = 0 < strays <= columns[0].size / 2
        expect misses.any(miss => miss.link == Link { smaller, larger }) == is_near
        expect not is_near or misses.any(miss => {
          miss.is_drawn()
            and found.nests[smaller][miss.link.smaller]
            and found.nests[miss.link.larger][larger]
        })
      }
    }
  }
}
