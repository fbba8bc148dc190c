import ./samples
import ./steps { Findings, findings_in }

// Each near miss's kinds, and its standing.
fn outlines(misses: [NearMiss]) -> List<(Int, Int, Standing)> {
  misses.map(miss => (miss.smaller_kind, miss.larger_kind, miss.standing))
}

fn find_in(columns: [Text], tolerance: Percent = 5) -> List<(Int, Int, Standing)> {
  outlines(findings_in(columns, tolerance).misses)
}

fn local_in(columns: [Text], tolerance: Percent = 5) -> List<(Int, Int, Standing)> {
  outlines(findings_in(columns, tolerance).misses.filter(miss => miss.is_local))
}

// Four precincts of 25 segments, in two zones, where the first precinct has some strays.
fn hundred_segments(strays: Size) -> List<Text> {
  precincts = "1".repeat(25) + "2".repeat(25) + "3".repeat(25) + "4".repeat(25)
  [precincts, "S".repeat(strays) + "N".repeat(50 - strays) + "S".repeat(50)]
}

test "a near miss may have exactly the tolerance, and no more" {
  expect find_in(hundred_segments(strays: 5)) == [(0, 1, :drawn)]
  expect find_in(hundred_segments(strays: 6)) == []
  expect find_in(hundred_segments(strays: 6), tolerance: 5.99) == []
  expect find_in(hundred_segments(strays: 6), tolerance: 6) == [(0, 1, :drawn)]
}

test "one stray segment is a near miss even in a small table, unless the tolerance is 0" {
  expect find_in(["11223344", "NNNNNSSS"]) == [(0, 1, :drawn)]
  expect find_in(["11223344", "NNNNNSSS"], tolerance: 0) == []
}

test "the reverse of a solid link has to be within the tolerance" {
  expect find_in(["123", "AAB"]) == []
  expect find_in(["1".repeat(20) + "23", "A".repeat(21) + "B"]) == [(1, 0, :drawn)]
}

test "kinds that are never filled in together are no near miss" {
  expect find_in(["1.", ".A"]) == []
}

test "only the tightest near miss is drawn" {
  expect find_in(["112233445566", "AAAABBBBCCCC", "NNNNNNNSSSSS"])
    == [(1, 2, :drawn), (0, 2, :implied)]
}

test "a split that a blank hides from the drawn near misses is drawn too" {
  expect find_in(["11123344", "AA.ABBBB", "NNSNSSSN"], tolerance: 25)
    == [(0, 2, :drawn), (1, 2, :drawn), (2, 1, :drawn)]
}

test "a district that lies in no larger one is drawn, unless the one around it lies in none" {
  unknown = samples.lengthened(["1122334455", "AAAAAABBBB", "NNNN..SSSN"])
  expect find_in(unknown, tolerance: 40).has((0, 2, :drawn))
  for size in [0, 40] {
    columns = samples.lengthened(["11223344", "AAAABBCC", "NNNNNN.."], size)
    expect find_in(columns, tolerance: 40).has((0, 2, :implied))
  }
}

test "segments outside a partial kind are implied by a drawn inset that shows them outside" {
  cities = each("NNNN..SSSN", "N.N.NNSSSS")
  misses = find_in(["1122334455", "AAAAAABBBB", cities], tolerance: 40)
  expect misses.has((1, 2, :drawn)) and misses.has((0, 2, :implied))
}

test "a segment outside a partial kind is drawn if a blank hides it from the other insets" {
  expect find_in(["1122334455", "A.AAAABBBB", "N.N.NNSSSS"], tolerance: 40).has((0, 2, :drawn))
}

test "a blank in the main part of a split doesn't keep it from being implied" {
  expect find_in(["1122334445566", "AAAABB.BBCCCC", "NNNNNNNNSSSSS"])
    == [(1, 2, :drawn), (0, 2, :implied)]
}

test "a near miss is drawn after all if the only one that it follows from is implied" {
  expect find_in(["abc", "xyy", "12.", "zzz"], tolerance: 100).last_items(3)
    == [(3, 0, :drawn), (3, 2, :drawn), (3, 1, :implied)]
}

test "a chain of solid links that misleads gets a dashed link, whatever the tolerance" {
  columns = samples.lengthened(["111234", "A..ABC", "XYZXYY"])
  expect find_in(columns, tolerance: 0) == [(0, 2, :contradicts)]
}

test "the kind with the fewest blanks stands for its group" {
  expect find_in(["11.23344", "aabbccdd", "NNNNNSSS"]) == [(1, 2, :drawn)]
}

test "two kinds in a box each get a dashed link if each has an exception that the other lacks" {
  expect find_in(["11122.33", "AA.BBBCC", "NNSSSNNN"]) == [(0, 2, :drawn), (1, 2, :drawn)]
}

test "a kind nests just where solid links lead and no dashed link does" {
  tolerance: Percent = each(0, 5, 100)
  for seed in 0..1000 {
    columns = samples.random_columns(seed)
    Findings { found, misses, .. } = findings_in(columns, tolerance)
    dashed = misses.filter(miss => miss.is_drawn()).map(miss => miss.link)
    for smaller, lower in found.groups {
      leads = hierarchy.reached(found.groups.size, found.links, smaller)
      for larger, upper in found.groups {
        is_dashed = dashed.has(Link { smaller, larger })
        nests = samples.model_nests(columns[lower[0]], columns[upper[0]])
        expect nests == (leads[larger] and not is_dashed)
        expect not (nests and is_dashed)
      }
    }
  }
}

test "every pair within the tolerance is found, and is drawn or follows from one that is" {
  for seed in 0..1000 {
    columns = samples.random_columns(seed).map(column => column.replace(".", "a"))
    Findings { found, misses, .. } = findings_in(columns, tolerance: 50)
    for smaller, lower in found.groups {
      for larger, upper in found.groups {
        strays = samples.model_strays(columns[lower[0]], columns[upper[0]])
        is_near = 0 < strays <= columns[0].size / 2
        expect misses.any(miss => miss.link == Link { smaller, larger }) == is_near
        expect not is_near or misses.any(miss => {
          miss.is_drawn()
            and found.nests[smaller][miss.link.smaller]
            and found.nests[miss.link.larger][larger]
        })
      }
    }
  }
}

// The most strays that README.md and NOTES.md allow a near miss.
fn model_allowance(smaller: Str, larger: Str, percent: Int) -> Int {
  compared =
    List.filled_by(smaller.size, at => at).count(at => smaller[at] != '.' and larger[at] != '.')
  share = compared * percent / 100
  has_grace = percent > 0 and compared > 0 and not samples.model_nests(larger, smaller)
  if has_grace and share == 0 { 1 } else { share }
}

test "with blanks, a pair is listed once if it's within the tolerance or the solid links mislead" {
  set_time_limit(120s)
  percent = each(0, 5, 25)
  for seed in 0..500 {
    columns = samples.random_columns(seed)
    Findings { found, misses, .. } = findings_in(columns, Percent(Hundredths(percent)))
    fullest = found.groups.map(group => group.sorted_by(kind => columns[kind].count("."))[0])
    for smaller, a in fullest {
      leads = hierarchy.reached(found.groups.size, found.links, smaller)
      for larger, b in fullest {
        strays = samples.model_strays(columns[a], columns[b])
        is_near = strays <= model_allowance(columns[a], columns[b], percent)
        listed = misses.filter(miss => miss.link == Link { smaller, larger })
        expect listed.count(miss => miss.compared() == (a, b) and not miss.is_local)
          == Int(strays > 0 and (is_near or leads[larger]))
        expect Set.of(listed.map(miss => miss.exceptions)).size == listed.size
        for miss in listed { expect (miss.standing == :contradicts) == leads[larger] }
      }
    }
  }
}

// A split's main part, and then the rest.
fn pieces_of(exception: Exception) -> List<Piece> {
  if exception.fault is :split(main, strays) { [main] + strays } else { [] }
}

// Whether an inset for `shown` has the same trouble on the same segments. It reads only the two
// exceptions, where the code reads the table.
fn model_takes_in(shown: Exception, hidden: Exception) -> Bool {
  outer = pieces_of(shown)
  match (shown.fault, hidden.fault) {
    (:unplaced(own), :unplaced(inner)) => inner.all(segment => own.has(segment))
    (:split(_, _), :unplaced(inner)) => outer.any(piece => {
      piece.district is none and inner.all(segment => piece.segments.has(segment))
    })
    (:split(_, _), :split(main, strays)) => outer.any(home => {
      elsewhere = outer.filter(piece => piece != home).flat_map(piece => piece.segments)
      home.district is not none
        and main.segments.any(segment => home.segments.has(segment))
        and strays.flat_map(piece => piece.segments).all(stray => elsewhere.has(stray))
    })
    else => false
  }
}

// The same, where `hidden` is from a local near miss, so what's outside is one more part.
fn model_takes_in_local(shown: Exception, hidden: Exception) -> Bool {
  (outer, inner) = (pieces_of(shown), pieces_of(hidden))
  outer.any(home => {
    elsewhere = outer.filter(piece => piece != home).flat_map(piece => piece.segments)
    inner[0].segments.any(segment => home.segments.has(segment))
      and inner[1..].flat_map(piece => piece.segments).all(stray => elsewhere.has(stray))
  })
}

test "with blanks, every exception of an implied near miss is part of one that is drawn" {
  set_time_limit(120s)
  tolerance: Percent = each(5, 25, 100)
  var implied_count = 0, local_count = 0
  for seed in 0..500 {
    misses = findings_in(samples.random_columns(seed), tolerance).misses
    expect misses.map(miss => (not miss.is_drawn(), miss.is_local)).is_sorted()
    for miss in misses.filter(miss => not miss.is_drawn()) {
      if miss.is_local { local_count += 1 } else { implied_count += 1 }
      shown = misses
        .filter(other => other.is_drawn() and other.is_local == miss.is_local)
        .flat_map(other => other.exceptions)
      for hidden in miss.exceptions {
        expect shown.any(each => if miss.is_local {
          model_takes_in_local(each, hidden)
        } else {
          model_takes_in(each, hidden)
        })
      }
    }
  }

  expect implied_count > 50 and local_count > 5
}

test "sharing a box hides none of a kind's exceptions" {
  set_time_limit(120s)
  percent = each(0, 5, 25)
  for seed in 0..300 {
    columns = samples.columns_with_twins(seed)
    Findings { input, found, misses } = findings_in(columns, Percent(Hundredths(percent)))
    for smaller, lower in found.groups {
      leads = hierarchy.reached(found.groups.size, found.links, smaller)
      for larger, upper in found.groups {
        listed = misses.filter(miss => miss.link == Link { smaller, larger } and not miss.is_local)
        shown = listed.flat_map(miss => miss.exceptions)
        for a in lower {
          for b in upper {
            strays = samples.model_strays(columns[a], columns[b])
            if strays > model_allowance(columns[a], columns[b], percent) and not leads[larger] {
              expect not listed.any(miss => (miss.smaller_kind, miss.larger_kind) == (a, b))
              continue
            }

            own = exceptions.find(exceptions.members_of(input.kinds[a]), input.kinds[b], strays)
              else panic("the model counts the same strays")
            for exception in own { expect shown.any(other => model_takes_in(other, exception)) }
          }
        }
      }
    }
  }
}

test "a local near miss may have the tolerance of the segments inside, or a single stray" {
  precincts = "1".repeat(57) + "2".repeat(43) + "3".repeat(100)
  annexed = ["A".repeat(60) + ".".repeat(140), "A".repeat(58) + ".".repeat(142)]
  expect local_in([precincts, annexed[0]]) == [(0, 1, :drawn)]
  expect local_in([precincts, annexed[0]], tolerance: 4.99) == []
  expect local_in([precincts, annexed[1]], tolerance: 0.01) == [(0, 1, :drawn)]
  expect local_in([precincts, annexed[1]], tolerance: 0) == []
}

test "a local near miss needs some district's main part to be inside" {
  expect local_in(["111222", "A..A.."], tolerance: 100) == []
  expect local_in(["11122", "A..A."], tolerance: 100) == [(0, 1, :drawn)]
}

test "a local near miss is implied by another, whichever side of the line its main part is on" {
  cities = each("AAAAAAA.............", "AAAAAAAA............")
  columns: List<Text> = ["11122233344455566677", "aaaaaabbbbbbcccccccc", cities]
  expect local_in(columns, tolerance: 30) == [(1, 2, :drawn), (0, 2, :implied)]
}

test "a local near miss is implied by one that has its main part outside a smaller kind" {
  columns: List<Text> = ["0112222333444", "aaab.........", "AAAABBBBBB..."]
  expect local_in(columns) == [(0, 1, :drawn), (0, 2, :implied)]
}

test "a local near miss isn't implied by one that isn't local" {
  columns: List<Text> = ["1122334455", "aabbcccc..", "AAAAAAA..."]
  expect find_in(columns) == [(1, 2, :drawn), (0, 2, :drawn)]
}

test "a pair with no other near miss has a local one just if it's within the tolerance" {
  set_time_limit(120s)
  percent = each(0, 5, 25)
  var count = 0
  for seed in 0..300 {
    for columns in [samples.random_columns(seed), samples.columns_with_twins(seed)] {
      Findings { input, found, misses } = findings_in(columns, Percent(Hundredths(percent)))
      for a, smaller in columns {
        for b, larger in columns {
          allowed = model_allowance(smaller, larger, percent)
          is_near = samples.model_is_partial(larger)
            and samples.model_strays(smaller, larger) > allowed
            and 0 < samples.model_local_strays(smaller, larger) <= allowed
            and samples.model_has_main_part_inside(smaller, larger)
          own_count = misses.count(miss => miss.is_local and miss.compared() == (a, b))
          expect own_count <= Int(is_near)
          count += own_count
          if not is_near or own_count == 1 { continue }

          // It can only be missing if its boxes have another near miss that shows the same.
          shown = misses
            .filter(
              miss => found.groups[miss.link.smaller].has(a)
                and found.groups[miss.link.larger].has(b)
            )
            .flat_map(miss => miss.exceptions)
          own = exceptions.find(
            exceptions.members_of(input.kinds[a]),
            input.kinds[b],
            allowed,
            is_local: true,
          ) else panic("the model counts the same strays")
          for exception in own {
            expect shown.any(other => model_takes_in_local(other, exception))
          }
        }
      }
    }
  }

  expect if percent == 0 { count == 0 } else { count > 100 }
}

test "the kinds in a box don't repeat each other's local near miss" {
  expect local_in(["1112222333", "aaabbbbccc", "AAAA......"]) == [(0, 2, :drawn)]
}
