import ./samples

fn draw_columns(columns: [Text]) -> Text {
  input = samples.table_of(columns)
  found = hierarchy.discover(input.kinds)
  draw(input, found, near_misses.find(input.kinds, found, tolerance: 5))
}

// The titles of the links of one class, apart from the key's sample.
fn links(svg: Str, class: Str) -> List<Text> {
  var titles = List<Text>()
  for line in svg.lines() {
    rest = line.strip_prefix("<g class=\"{class}\"><title>K") else continue
    titles.push("K{rest.cut('<').0}")
  }

  titles
}

test "a merged box names all of its kinds, and implied links aren't drawn" {
  svg = draw_columns(["12344", "aabbb", "yyxx.", "zzzzz"])
  expect links(svg, "solid") == ["K0 nests in K1 = K2", "K1 = K2 nests in K3"]
  expect svg.contains(">K1</text>") and svg.contains(">= K2</text>")
  expect svg.contains(">K2: 1 blank</text>")
  expect not svg.contains("Not linked")
}

test "a single exception makes a link dashed, and an implied near miss isn't drawn" {
  svg = draw_columns(["112233445566", "AAAABBBBCCCC", "NNNNNNNSSSSS"])
  expect links(svg, "solid") == ["K0 nests in K1"]
  expect svg.contains("1 more near miss follows")
  expect links(svg, "dashed") == ["K1 almost nests in K2"]
  for line in svg.lines() {
    expect line.starts_with("<g class=\"dashed\">") == line.contains("stroke-dasharray=\"7 5\"")
  }
}

test "an arrowhead is at the larger kind" {
  points: List<Point> = [Point { x: 0, y: 0 }, Point { x: 0, y: 50 }]
  route = Route { points, larger_is_above: true, is_on_trunk: false }
  expect diagram.arrow(route, true, "").text().contains("d=\"M0 0L-5 10H5Z\"")
  expect diagram.arrow(Route { ..route, larger_is_above: false }, true, "")
    .text()
    .contains("d=\"M0 50L-5 40H5Z\"")
}

test "kinds with no links are still shown" {
  svg = draw_columns(["1122", "abab"])
  expect links(svg, "solid") == []
  expect svg.contains("Not linked") and svg.contains(">K0</text>") and svg.contains(">K1</text>")
}

test "any table can be drawn, with a line for each link and a number on each dashed one" {
  set_time_limit(120s)
  for seed in 0..60 {
    input = samples.table_of(samples.random_columns(seed))
    found = hierarchy.discover(input.kinds)
    misses = near_misses.find(input.kinds, found, tolerance: 10)
    svg = draw(input, found, misses)
    dashed = misses.filter(miss => miss.is_drawn())
    expect links(svg, "solid").size == found.links.size
    expect links(svg, "dashed").size == dashed.size
    for number in 1..=dashed.size {
      badges = svg.lines().filter(line => line.starts_with("<circle"))

      // the link and its inset
      expect badges.count(line => line.ends_with(">{number}</text>")) >= 2
    }
  }
}
