import ./samples

fn columns_nest(smaller: Text, larger: Text) -> Bool {
  kinds = samples.table_of([smaller, larger]).kinds
  nests(kinds[0], kinds[1])
}

test "precincts nest in wards, and wards don't nest in precincts" {
  expect columns_nest("112233", "AAAABB")
  expect not columns_nest("AAAABB", "112233")
}

test "a single exception prevents nesting, wherever it is" {
  before = each(0, 5000, 9999)
  expect not columns_nest("1".repeat(10_000), "A".repeat(before) + "B" + "A".repeat(9999 - before))
}

test "a blank that means unknown doesn't split a district" {
  columns = samples.lengthened(["1122", ".AB."])
  expect columns_nest(columns[0], columns[1])
}

test "a single segment outside a partial kind prevents nesting, unless the smaller kind lacks it too" {
  expect not columns_nest("1122.", "AAB..")
  expect columns_nest("112..", "AAB..")
}

test "blanks aren't a smaller district that could be split" { expect columns_nest("1..2", "AABB") }

test "blanks aren't a larger district to lie in" {
  columns = samples.lengthened(["1122", "AA.."], size: each(4, 40))
  expect not columns_nest(columns[0], columns[1])
}

test "nesting agrees with the model" {
  for seed in 0..300 {
    columns = samples.random_columns(seed)
    for smaller in columns {
      for larger in columns {
        expect columns_nest(smaller, larger) == samples.model_nests(smaller, larger)
      }
    }
  }
}

fn columns_nest_locally(smaller: Text, larger: Text) -> Bool {
  kinds = samples.table_of([smaller, larger]).kinds
  nests_locally(kinds[0], kinds[1])
}

test "a kind nests locally if some districts are inside a partial kind, and the rest outside" {
  expect columns_nest_locally("112233", "AABB..")
  expect not columns_nest_locally("1122..", "AABB..")
  expect not columns_nest_locally("....33", "AABB..")
  expect not columns_nest_locally("11223", "AABB.")
}

test "a single crossing prevents local nesting, even of the outer edge" {
  larger = each("BAAA....", "AAAB....", ".AAA....", "AAA.....", "AAAAA...", "AAAA...A")
  expect not columns_nest_locally("11112222", larger)
}
