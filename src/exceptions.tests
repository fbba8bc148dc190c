import ./samples

fn find_in(smaller: Text, larger: Text, max_strays: Int = 99) -> List<Exception>? {
  kinds = samples.table_of([smaller, larger]).kinds
  find(members_of(kinds[0]), kinds[1], max_strays)
}

fn inside(district: Size, segments: [Size]) -> Piece { Piece { district, segments } }

fn outside(segments: [Size]) -> Piece { Piece { district: none, segments } }

test "a split district lists its parts, biggest first and without its blanks" {
  fault = Fault.split(inside(1, [2, 4]), [inside(0, [1])])
  expect find_in("12222", "AAB.B") == [Exception { district: 1, fault }]
}

test "a district that is blank throughout is unplaced" {
  columns = samples.lengthened(["122", "A.."])
  expect find_in(columns[0], columns[1]) == [Exception { district: 1, fault: :unplaced([1, 2]) }]
}

test "what's outside a partial kind strays, and is never the main part" {
  fault = Fault.split(inside(0, [3]), [outside([0, 1, 2])])
  expect find_in("11112", "...AA") == [Exception { district: 0, fault }]
  expect find_in("11112", "...AA", max_strays: 2) is none
}

test "a district that is wholly outside a partial kind is unplaced" {
  expect find_in("1122", "AA..") == [Exception { district: 1, fault: :unplaced([2, 3]) }]
}

test "the worst exception comes first" {
  expect find_in("112222", "ABAABB")?.map(exception => exception.district) == [1, 0]
}

test "the search gives up just past the limit" {
  expect find_in("112222", "ABAABB", max_strays: 3) is not none
  expect find_in("112222", "ABAABB", max_strays: 2) is none
}

test "the exceptions are the districts that aren't in exactly one larger district" {
  for seed in 0..300 {
    columns = samples.random_columns(seed)
    kinds = samples.table_of(columns).kinds
    for a, smaller in columns {
      for b, larger in columns {
        found = find(members_of(kinds[a]), kinds[b], smaller.size) else panic("there's no limit")
        expected =
          kinds[a].districts.filter(name => not samples.model_fits(name[0], smaller, larger))
        expect found.map(each => kinds[a].districts[each.district]).sorted() == expected.sorted()
        expect found.sum(each => each.stray_count()) == samples.model_strays(smaller, larger)
      }
    }
  }
}

fn local_faults(smaller: Text, larger: Text) -> List<Fault> {
  kinds = samples.table_of([smaller, larger]).kinds
  found =
    find(members_of(kinds[0]), kinds[1], 99, is_local: true) else panic("there are few strays")
  found.map(exception => exception.fault)
}

test "locally, a district that is wholly outside is no exception" {
  expect local_faults("1122", "AA..") == []
}

test "locally, what's outside is the main part if it outnumbers each other part, but not on a tie" {
  (first, second) = (inside(0, [0, 1]), inside(1, [2, 3]))
  expect local_faults("1111111", "AABB...") == [:split(outside([4, 5, 6]), [first, second])]
  expect local_faults("1111112", "AABB...") == [:split(first, [second, outside([4, 5])])]
}

test "the local exceptions are the districts that cross a boundary of a partial kind" {
  for seed in 0..300 {
    columns = samples.random_columns(seed)
    kinds = samples.table_of(columns).kinds
    for a, smaller in columns {
      members = members_of(kinds[a])
      for b, larger in columns {
        if not samples.model_is_partial(larger) { continue }
        strays = samples.model_local_strays(smaller, larger)
        found =
          find(members, kinds[b], strays, is_local: true) else panic("there are no more strays")
        expect found.sum(each => each.stray_count()) == strays
        expect found.map(each => kinds[a].districts[each.district][0])
          == samples.model_crossing(smaller, larger)
        expect has_main_part_inside(members, kinds[b], found)
          == samples.model_has_main_part_inside(smaller, larger)
      }
    }
  }
}
