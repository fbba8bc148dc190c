import random
import ./reading
import ./samples

// Each of `pers` is like "Ward=City".
fn read(text: Str, pers: [Text]) -> Table {
  apply(
    reading.parse(text),
    pers.map(per => {
      (kind, some(parent)) = per.cut('=') else panic("a test names a parent")
      Per { kind, parent }
    }),
  )
}

// For each segment, its district's label, or "." if it's blank.
fn labels(kind: Kind) -> List<Text> {
  kind.district_of.map(assigned => assigned.map(district => kind.label(district)) else ".")
}

const chain: List<Text> = ["Precinct=Ward", "Ward=City"]

test "a district is named within its nearest ancestor that it isn't outside, in any order" {
  text = "Precinct,Ward,City\n2,1,Avon\n2,1,Bexley\n1,,Corry\n1,,\n1,1,\n2,1,Avon\n"
  precinct = read(text, each(copy chain, chain.reversed())).kinds[0]
  expect precinct.district_summary() == "5 districts, per Ward"
  expect labels(precinct) == [
    "Precinct 2 of Ward 1 of City Avon",
    "Precinct 2 of Ward 1 of City Bexley",
    "Precinct 1 of City Corry",
    "Precinct 1",
    "Precinct 1 of Ward 1",
    "Precinct 2 of Ward 1 of City Avon",
  ]
}

test "a parent that's blank everywhere is passed over, even on a single segment" {
  found = read("Precinct,Ward,City\n1,,Avon\n", chain)
  expect labels(found.kinds[0]) == ["Precinct 1 of City Avon"]
  expect found.empty_kinds == ["Ward"]
}

test "an unknown parent makes a blank, which counts towards being partial" {
  found = read("Precinct,Ward,City\n1,1,Avon\n1,2,\n1,,Avon\n", chain)
  expect found.kinds[1].district_summary() == "1 district, per City, partial"
  expect labels(found.kinds[0])
    == ["Precinct 1 of Ward 1 of City Avon", ".", "Precinct 1 of City Avon"]
}

test "a kind that's only filled in where its parent is unknown is left out, in its place" {
  found = read("Precinct,Ward,Fire,City\n1,1,,\n1,,,Avon\n", chain)
  expect found.empty_kinds == ["Ward", "Fire"]
  expect labels(found.kinds[0]) == [".", "Precinct 1 of City Avon"]
}

test "names are quoted only if they'd look alike with their parents' too" {
  (rows, first, second) = each(
    ("3,Avon\nWard 3,Bexley", "Ward 3 of City Avon", "Ward 3 of City Bexley"),
    ("3,Avon\nWard 3,Avon", "Ward \"3\" of City Avon", "Ward \"Ward 3\" of City Avon"),
    ("3,Avon\n3,City Avon", "Ward 3 of City \"Avon\"", "Ward 3 of City \"City Avon\""),
    ("3,Avon\n3 of City Avon,", "Ward \"3\" of City Avon", "Ward \"3 of City Avon\""),
    ("3,Avon\n\u{200b},Avon", "Ward \"3\" of City Avon", "Ward \"<U+200B>\" of City Avon"),
  )
  ward = read("Ward,City\n{rows}\n9,\n9,\n", ["Ward=City"]).kinds[0]
  expect labels(ward)[..2] == [first, second]
}

test "a parent that can't be used is refused, and its column is named" {
  text = "Street,Precinct,Ward,City,Fire\nAsh,1,1,Avon,\n"
  expect read(text, ["Wards=City"]) fails :no_such_column("Wards")
  expect read(text, ["Ward=Town"]) fails :no_such_column("Town")
  expect read(text, ["Street=City"]) fails :not_a_kind("Street")
  expect read(text, ["Ward=Street"]) fails :not_a_kind("Street")
  expect read(text, ["Ward=City", "WARD=Fire"]) fails :two_parents("Ward")
  expect read(text, ["Ward=ward"]) fails :own_ancestor("Ward")
  expect read(text, ["Fire=Fire"]) fails :own_ancestor("Fire")
  expect read(text, chain + ["City=Ward"]) fails :own_ancestor("Ward")
  expect read(text, ["Ward=City", " ward =CITY"]).kinds == read(text, ["Ward=City"]).kinds
}

// A district is its name within the nearest ancestor that it isn't outside, and is blank if one on
// the way is unknown. This model works on labels alone.
fn model_labels(kind: Int, columns: [Text], parents: [Size?]) -> List<Text> {
  var above = List<List<Text>>(), next = parents[kind]
  while next is some(at) {
    above.push(model_labels(at, columns, parents))
    next = parents[at]
  }

  List.filled_by(columns[kind].size, segment => {
    if columns[kind][segment] == '.' { return "." }
    name = "K{kind} {Char(columns[kind][segment])}"
    for parent in above {
      if parent[segment] != "." { return "{name} of {parent[segment]}" }
      blanks = parent.map(label => if label == "." { "." } else { "x" }).join("")
      if blanks.contains("x") and not samples.model_is_partial(blanks) { return "." }
    }

    name
  })
}

test "on random tables, districts are as the model has them, and none spans two of an ancestor's" {
  set_time_limit(120s)
  for seed in 0..300 {
    var rng = random.new(seed), columns = samples.random_columns(seed)
    if rng.chance(0.3) { columns.push(".".repeat(columns[0].size)) }

    // Each kind's parent comes before it in a random order, so there's no cycle.
    var order = List<Size>.filled_by(columns.size, at => at), pers = List<Per>()
    var parents = List<Size?>.filled(columns.size, none)
    rng.shuffle(edit order)
    for at in 1..order.size {
      if rng.chance(0.2) { continue }
      parent = order[if rng.chance(0.5) { at - 1 } else { rng.below(at) }]
      parents[order[at]] = parent
      pers.push(Per { kind: "K{order[at]}", parent: "K{parent}" })
    }

    rng.shuffle(edit pers)
    found = apply(samples.table_of(columns), pers)
    for at in 0..columns.size {
      expected = model_labels(at, columns, parents)
      districts = Set.of(expected.filter(label => label != "."))
      expect found.empty_kinds.has("K{at}") == districts.is_empty()
      kind = found.kinds.first_where(each => each.name == "K{at}") else continue
      expect labels(kind) == expected and kind.districts.size == districts.size

      for ancestor in ancestors_of(at, parents, found.kinds) {
        larger = found.kinds.first_where(each => each.name == "K{ancestor}") else continue
        pairs = List.filled_by(expected.size, s => (expected[s], larger.district_of[s] else -1))
        expect Set.of(pairs.filter(pair => pair.0 != ".")).size == districts.size
      }
    }
  }
}
