import ./local_links
import ./parents { Per }
import ./samples
import ./steps { Findings, findings_in }
import ./svg_reader { Arrow, Card, Page, Spot }

fn draw_columns(columns: [Text], tolerance: near_misses.Percent = 5) -> Text {
  Findings { input, found, misses } = findings_in(columns, tolerance)
  draw(input, found, misses)
}

// The titles of the links of one class, apart from the key's sample.
fn links(svg: Str, class: Str) -> List<Text> {
  var titles = List<Text>()
  for line in svg.lines() {
    rest = line.strip_prefix("<g class=\"{class}\"><title>K") else continue
    titles.push("K{rest.cut('<').0}")
  }

  titles
}

test "a merged box names all of its kinds, and implied links aren't drawn" {
  svg = draw_columns(["12344", "aabbb", "yyxx.", "zzzzz"])
  expect links(svg, "solid") == ["K0 nests in K1 = K2", "K1 = K2 nests in K3"]
  expect svg.contains(">K1</text>") and svg.contains(">= K2</text>")
  expect svg.contains(">K2: 1 blank</text>")
  expect not svg.contains("Not linked")
}

test "a single exception makes a link dashed, and an implied near miss isn't drawn" {
  svg = draw_columns(["112233445566", "AAAABBBBCCCC", "NNNNNNNSSSSS"])
  expect links(svg, "solid") == ["K0 nests in K1"]
  expect svg.contains("1 more near miss follows")
  expect links(svg, "dashed") == ["K1 almost nests in K2"]
  for line in svg.lines() {
    expect line.starts_with("<g class=\"dashed\">") == line.contains("stroke-dasharray=\"7 5\"")
  }
}

test "an arrowhead is at the larger kind" {
  points: List<Point> = [Point { x: 0, y: 0 }, Point { x: 0, y: 50 }]
  route = Route { points, larger_is_above: true, is_on_trunk: false }
  expect diagram.arrow(route, :solid, "").text().contains("d=\"M0 0L-5 10H5Z\"")
  expect diagram.arrow(Route { ..route, larger_is_above: false }, :solid, "")
    .text()
    .contains("d=\"M0 50L-5 40H5Z\"")
}

test "a local link is dotted, and the key explains it just when there is one" {
  svg = draw_columns(["11223344", "AAAABB.."], tolerance: 50)
  expect links(svg, "dotted") == ["K0 nests in K1 where there is one"]
  expect links(svg, "dashed").has("K0 almost nests in K1")
  expect svg.contains(">Nests where there is one: ") and not svg.contains("Not linked")
  expect not draw_columns(["1122..", "AAAA.."]).contains("dotted")
}

test "kinds with no links are still shown" {
  svg = draw_columns(["1122", "abab"])
  expect links(svg, "solid") == []
  expect svg.contains("Not linked") and svg.contains(">K0</text>") and svg.contains(">K1</text>")
}

test "the word partial is explained just when a box has it, even if there are no links" {
  linked = draw_columns(["1122", "A..."])
  unlinked = draw_columns(["11..", "..AA"])
  for svg in [linked, unlinked] {
    expect svg.contains(">1 district, partial<") and svg.contains(">Partial: ")
    expect not svg.contains("split one,")
  }

  expect not draw_columns(["1122", "AAA."]).lower_ascii().contains("partial")
}

// The text of each box, where K0 and K1 may be per K2.
fn boxes_with_parent(children: [Text]) -> List<Text> {
  pers = children.map(kind => Per { kind, parent: "K2" })
  input = parents.apply(samples.table_of(["1212..", "abcd..", "AABB.."]), pers)
  page = svg_reader.read_page(draw(input, hierarchy.discover(input.kinds), []))
  page.cards
    .filter(card => not card.is_inset)
    .map(box => box.lines.map(line => line.text).join(" "))
}

test "a box names its kinds' parent, and says whose it is if they differ" {
  blanks = "K0: 2 blanks K1: 2 blanks"
  expect boxes_with_parent(["K0", "K1"])[0] == "K0 = K1 4 districts, per K2, partial {blanks}"
  expect boxes_with_parent(["K0"])[0] == "K0 = K1 4 districts, partial K0: per K2 {blanks}"
  expect boxes_with_parent(["K1"])[1] == "K1 4 districts, per K2, partial 2 blanks"
}

test "any table can be drawn, with a line for each link and a number on each dashed one" {
  set_time_limit(120s)
  for seed in 0..60 {
    Findings { input, found, misses } = findings_in(samples.random_columns(seed), tolerance: 10)
    svg = draw(input, found, misses)
    dashed = misses.filter(miss => miss.is_drawn())
    expect links(svg, "solid").size == found.links.size
    expect links(svg, "dotted").size == local_links.dotted(found).size
    expect links(svg, "dashed").size == dashed.size
    expect svg.contains(">{misses.size - dashed.size} more near miss")
      == (misses.size > dashed.size)
    for number in 1..=dashed.size {
      badges = svg.lines().filter(line => line.starts_with("<circle"))

      // the link and its inset
      expect badges.count(line => line.ends_with(">{number}</text>")) >= 2
    }
  }
}

// The kinds that a box names.
fn kinds_in(box: Card) -> List<Int> {
  box.lines.filter_map(line => line.text.trim_prefix("= ").strip_prefix("K")?.to_int())
}

// The boxes at an arrow's tail and at its tip.
fn ends_of(arrow: Arrow, boxes: [Card]) -> (Size, Size) {
  tail = boxes.find_where(box => box.holds(arrow.points[0])) else panic("an arrow starts at a box")
  tip = boxes.find_where(box => box.holds(arrow.points[arrow.points.size - 1]))
    else panic("an arrow ends at a box")
  (tail, tip)
}

// Whether a card reaches into the rectangle between two spots.
fn overlaps(card: Card, a: Spot, b: Spot) -> Bool {
  card.left <= max(a.x, b.x)
    and min(a.x, b.x) <= card.right
    and card.top < max(a.y, b.y)
    and min(a.y, b.y) < card.bottom
}

// The boxes and arrows show all the nesting in the table and no other, and a local link is dotted
// unless it follows from one that is.
fn expect_true_links(page: Page, columns: [Text]) {
  boxes = page.cards.filter(card => not card.is_inset)
  expect boxes.flat_map(box => kinds_in(box)).sorted() == List.filled_by(columns.size, at => at)

  solid = page.arrows.filter(arrow => arrow.pattern == :solid).map(arrow => ends_of(arrow, boxes))
  dashed = page.arrows.filter(arrow => arrow.pattern == :dashed).map(arrow => ends_of(arrow, boxes))
  dotted = page.arrows.filter(arrow => arrow.pattern == :dotted).map(arrow => ends_of(arrow, boxes))
  expect not solid.any(ends => dashed.has(ends))
  for a, lower in boxes {
    var above = Set.of([a])
    for _ in boxes {
      for (tail, tip) in solid {
        if above.has(tail) { above.add(tip) }
      }
    }

    for b, upper in boxes {
      looks_nested = above.has(b) and not dashed.has((a, b))
      for smaller in kinds_in(lower) {
        for larger in kinds_in(upper) {
          expect looks_nested == samples.model_nests(columns[smaller], columns[larger])
        }
      }

      is_local = kinds_in(lower).all(smaller => kinds_in(upper).all(larger => {
        samples.model_nests_locally(columns[smaller], columns[larger])
      }))

      follows = dotted.any(((tail, tip)) => tail != a and above.has(tail) and tip == b)
      expect dotted.count(ends => ends == (a, b)) == Int(is_local and not follows)
    }
  }
}

// Every blank is reported, and isn't counted as a district.
fn expect_true_counts(page: Page, columns: [Text]) {
  lines = page.cards.flat_map(card => card.lines.map(line => line.text))
  for box in page.cards.filter(card => not card.is_inset) {
    for kind in kinds_in(box) {
      districts = Set.of(columns[kind].replace(".", "").bytes).size
      mark = if samples.model_is_partial(columns[kind]) { ", partial" } else { "" }
      expect box.lines.any(line => line.text == districts.with_noun("district", "districts") + mark)

      count = columns[kind].count(".")
      prefix = if kinds_in(box).size > 1 { "K{kind}: " } else { "" }
      expect box.lines.any(line => line.text == prefix + count.with_noun("blank", "blanks"))
        == (count > 0)
      expect lines.has("K{kind} is blank on {count.with_noun("segment", "segments")}")
        == (count > 0)
    }
  }
}

fn first_three(addresses: [Text]) -> List<Text> {
  if addresses.size <= 3 { addresses } else { addresses[..3] + ["and {addresses.size - 3} more"] }
}

// What an inset should say of one district that doesn't fit.
fn model_exception(
  columns: [Text],
  smaller: Int,
  district: u8,
  larger: Int,
  is_local: Bool,
) -> List<Text> {
  var lines: List<Text> = ["K{smaller} {Char(district)}"]
  parts = samples.model_parts(district, columns[smaller], columns[larger])
  if parts.is_empty() {
    lines.push("has no K{larger} on any of its segments")
    lines.append(first_three(samples.addresses_with(columns[smaller], district)))
  }

  outside = samples.model_outside(district, columns[smaller], columns[larger])
  outside_line = "{outside.size.with_noun("segment", "segments")} with no K{larger}"
  is_outside_main =
    is_local and samples.model_is_mostly_outside(district, columns[smaller], columns[larger])
  if is_outside_main { lines.push(outside_line) }
  for at, (cut, addresses) in parts {
    lines.push("K{larger} {Char(cut)}: {addresses.size.with_noun("segment", "segments")}")
    if at > 0 or is_outside_main { lines.append(first_three(addresses)) }
  }

  if not parts.is_empty() and not outside.is_empty() and not is_outside_main {
    lines.push(outside_line)
    lines.append(first_three(outside))
  }

  lines
}

// An inset's title, which may be wrapped, and its text after the summary.
fn title_and_body(inset: Card) -> (Text, List<Text>) {
  summary = inset.lines.find_where(line => not line.is_bold) else panic("an inset has a summary")
  rest = inset.lines[summary..]
  start = rest.find_where(line => line.is_bold) else panic("an inset names a district")
  (inset.lines[..summary].map(line => line.text).join(" "), rest[start..].map(line => line.text))
}

// A dashed link's insets show every district that is responsible, and no others. This finds them as
// a reader would, by the number that's on the link.
fn expect_true_insets(page: Page, columns: [Text]) {
  boxes = page.cards.filter(card => not card.is_inset)
  dashed = page.arrows.filter(arrow => arrow.pattern == :dashed)
  expect page.badges.size == dashed.size
  expect Set.of(page.badges.map(badge => badge.0))
    == Set.of(page.cards.filter_map(card => card.number))
  for at, (number, spot) in page.badges {
    points = dashed[at].points
    expect any step in 1..points.size {
      (from, to) = (points[step - 1], points[step])
      min(from.x, to.x) <= spot.x <= max(from.x, to.x)
        and min(from.y, to.y) <= spot.y <= max(from.y, to.y)
    }

    panels = page.cards.filter(card => card.number == number)
    title = title_and_body(panels[0]).0
    expect panels.all(panel => title_and_body(panel).0 == title)
    [smaller, larger] = title.words().filter_map(word => word.strip_prefix("K")?.to_int())
      else panic("an inset's title names two kinds")
    (tail, tip) = ends_of(dashed[at], boxes)
    expect kinds_in(boxes[tail]).has(smaller) and kinds_in(boxes[tip]).has(larger)

    is_local = title.ends_with(" where there is one")
    responsible = if is_local {
      samples.model_crossing(columns[smaller], columns[larger])
    } else {
      samples.model_responsible(columns[smaller], columns[larger])
    }

    expect not responsible.is_empty()
    expect panels.flat_map(panel => title_and_body(panel).1) == responsible.flat_map(
      district => model_exception(columns, smaller, district, larger, is_local)
    )
  }
}

// The trunk is straight and central, no boxes overlap, and no link passes through a box.
fn expect_clear_layout(page: Page) {
  for card in page.cards {
    expect 0 <= card.left
      and card.right <= page.width
      and 0 <= card.top
      and card.bottom <= page.height
    corners = (Spot { x: card.left, y: card.top }, Spot { x: card.right, y: card.bottom })
    expect page.cards.count(other => overlaps(other, corners.0, corners.1)) == 1
    expect not card.is_highlighted or card.left + card.right == page.width
  }

  expect page.cards.any(card => card.is_highlighted) == not page.arrows.is_empty()
  expect page.arrows.any(arrow => arrow.is_thick)
    == page.arrows.any(arrow => arrow.pattern == :solid)
  for arrow in page.arrows {
    expect not arrow.is_thick or arrow.points.all(point => 2 * point.x == page.width)
    for step in 1..arrow.points.size {
      expect not page.cards.any(card => overlaps(card, arrow.points[step - 1], arrow.points[step]))
    }
  }
}

fn expect_true_picture(columns: [Text], tolerance: near_misses.Percent) {
  page = svg_reader.read_page(draw_columns(columns, tolerance))
  expect_true_links(page, columns)
  expect_true_counts(page, columns)
  expect_true_insets(page, columns)
  expect_clear_layout(page)
}

test "the picture, read back from its shapes, is true of a random table" {
  set_time_limit(120s)
  seed = each(0..80)
  expect_true_picture(samples.random_columns(seed), if seed % 2 == 0 { 0 } else { 10 })
}

test "the picture is true where blanks hide a split, mislead or form a cycle" {
  expect_true_picture(["11123344", "AA.ABBBB", "NNSNSSSN"], tolerance: 25)
  expect_true_picture(samples.lengthened(["111234", "A..ABC", "XYZXYY"]), tolerance: 0)
  expect_true_picture(["abc", "xyy", "12.", "zzz"], tolerance: 100)
}

test "the picture is true where local links follow from others, or form a cycle" {
  expect_true_picture(["12345678", "aabbccdd", "xxxxyy..", "AAAAAA.."], tolerance: 40)
  expect_true_picture(["aabbcc", "x.yyzz", "123344", "AAAA.."], tolerance: 0)
  expect_true_picture(["1122..", "..AABB"], tolerance: 0)
  expect_true_picture(["112233", "AABB.."], tolerance: 0)
}

test "the picture is true where the kinds in a box have exceptions of their own" {
  set_time_limit(120s)
  expect_true_picture(["11122.33", "AA.BBBCC", "NNSSSNNN"], tolerance: 5)
  for seed in 0..10 {
    expect_true_picture(samples.columns_with_twins(seed), tolerance: 5)
  }
}

test "the picture is true where one link needs several insets" {
  expect_true_picture(["aabbccddeeffggzz", "NSNSNSNSNSNSNNSS"], tolerance: 40)
  expect_true_picture(
    ["abcdefghijklmnopqrstuvwxyz".repeat(3), "N".repeat(26) + "S".repeat(26) + "E".repeat(26)],
    tolerance: 100,
  )
}
