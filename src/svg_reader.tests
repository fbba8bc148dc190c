// Reads a finished picture back as the shapes that a person would see, in the page's own pixels.
// It knows nothing of the layout, only that the SVG has one mark on each line.

pub data Spot { x: Int, y: Int }
pub data Words { text: Text, is_bold: Bool }

// A box or an inset, with the text that's in it.
pub data Card {
  left: Int,
  top: Int,
  right: Int,
  bottom: Int,
  is_inset: Bool,
  is_highlighted: Bool,
  number: Int? = none,
  lines: List<Words> = [],
}

// Its points run from its tail to the tip of its arrowhead.
pub data Arrow { points: List<Spot>, pattern: Pattern, is_thick: Bool }
pub type Pattern = solid | dotted | dashed

pub data Page {
  width: Int,
  height: Int,
  cards: List<Card> = [],
  arrows: List<Arrow> = [],
  badges: List<(Int, Spot)> = [],  // those that aren't in an inset
}

fn attribute(tag: Str, name: Str) -> Str {
  rest = tag.cut_text(" {name}=\"").1 else panic("{tag} has no {name}")
  rest.cut('"').0
}

fn numbers_in(text: Str) -> List<Int> {
  text.split_in(ascii_set(" ()LHZ")).filter_map(word => word.to_int())
}

fn number(tag: Str, name: Str) -> Int { numbers_in(attribute(tag, name))[0] }

fn content(line: Str) -> Text {
  line.trim_suffix("</text>").cut_last('>').1 else panic("text is in a tag")
}

fn read_arrow(line: Str, origin: Spot) -> Arrow {
  [_, shaft, head] = line.split_text("<path") else panic("an arrow has a shaft and a head")
  var points = List<Spot>()
  for step in (attribute(shaft, "d") + attribute(head, "d")).split_in(ascii_set("MVC")) {
    match numbers_in(step) {
      [] => {}
      [y] => points.push(Spot { x: points[points.size - 1].x, y: origin.y + y })
      [x, y] | [x, y, _, _, _] | [_, _, _, _, x, y] =>
        points.push(Spot { x: origin.x + x, y: origin.y + y })
      else => panic("{step} isn't part of an arrow")
    }
  }

  pattern: Pattern = match attribute(shaft, "stroke-dasharray").cut(' ').0.to_float() {
    none => :solid
    some(length) if length < 1.0 and attribute(shaft, "stroke-linecap") == "round" => :dotted
    some(_) => :dashed
  }

  Arrow { points, pattern, is_thick: pattern != :dotted and number(shaft, "stroke-width") > 2 }
}

fn read_card(line: Str, origin: Spot) -> Card {
  Card {
    left: origin.x,
    top: origin.y,
    right: origin.x + number(line, "width"),
    bottom: origin.y + number(line, "height"),
    is_inset: not line.contains("stroke-width"),
    is_highlighted: line.contains("stroke-width=\"2\""),
  }
}

pub fn Card.holds(self, spot: Spot) -> Bool {
  @left <= spot.x <= @right and @top <= spot.y <= @bottom
}

pub fn read_page(svg: Str) -> Page {
  var page = Page { width: number(svg, "width"), height: number(svg, "height") }
  var origins: List<Spot> = [Spot { x: 0, y: 0 }]
  for line in svg.lines() {
    origin = origins[origins.size - 1]
    if line.starts_with("<g transform") {
      shift = numbers_in(attribute(line, "transform"))
      origins.push(Spot { x: origin.x + shift[0], y: origin.y + shift[1] })
    } else if line == "</g>" {
      _ = origins.pop()
    } else if line.starts_with("<g class") and not line.contains("<title>Example<") {
      page.arrows.push(read_arrow(line, origin))
    } else if line.starts_with("<rect") and line.contains(" rx=") {
      page.cards.push(read_card(line, origin))
    } else if line.starts_with("<circle") {
      spot = Spot { x: origin.x + number(line, "cx"), y: origin.y + number(line, "cy") }
      shown = numbers_in(content(line))[0]
      match page.cards.find_where(card => card.holds(spot)) {
        some(at) => page.cards[at].number = shown
        none => page.badges.push((shown, spot))
      }
    } else if line.starts_with("<text") {
      spot = Spot { x: origin.x + number(line, "x"), y: origin.y + number(line, "y") }
      at = page.cards.find_where(card => card.holds(spot)) else continue
      page.cards[at].lines.push(Words { text: content(line), is_bold: line.contains("\"bold\"") })
    }
  }

  page
}
