// Draws the small panels below the hierarchy, which show the districts behind each dashed link,
// and the blanks.
import markup
import ./drawing { Block, badge_radius, orange, purple }
import ./exceptions { Exception, Piece }
import ./near_misses { NearMiss }
import ./segments { Kind, Table }

const panel_width = 288
const padding = 12
const inner_width = panel_width - 2 * padding
const panel_gap = 18

// A near miss with more exceptions than this continues in another panel.
const exceptions_per_panel = 4

// The text report lists all of them.
const addresses_shown = 3

const bar_height = 14
const indent = 16

fn panel(content: Block, border: Str) -> Block {
  height = content.height + 2 * padding
  var block = Block { width: panel_width, height }
  block.marks.push("""
    <rect width="{panel_width}" height="{height}" rx="8" fill="#fcfbf9" stroke="{border}"/>

    """)
  block.place(content, padding, padding)
  block
}

fn write_addresses(edit block: Block, input: Table, segments: [Size], at_indent: Int) {
  for segment in segments.first_items(addresses_shown) {
    block.write(input.segments[segment].label(), :aside, at_indent)
  }

  rest = segments.size - addresses_shown
  if rest > 0 {
    block.write("and {rest.with_commas()} more", :aside, at_indent)
  }
}

// The main part is blue, and the strays are shades of orange.
fn piece_color(at: Size) -> Text {
  if at == 0 { "#9dbfe0" } else if at % 2 == 1 { "#e0701f" } else { "#f3b27a" }
}

// Shares out the bar's width by segments, after giving each piece enough to be seen.
fn bar_widths(counts: [Int]) -> List<Int> {
  least = min(6, inner_width / (2 * counts.size))
  spare = inner_width - least * counts.size
  total = counts.sum()
  var widths = List<Int>(), done = 0
  for count in counts {
    start = spare * done / total
    done += count
    widths.push(least + spare * done / total - start)
  }

  widths
}

fn swatch(x: Int, y: Int, width: Int, height: Int, color: Str) -> Html {
  "<rect x=\"{x}\" y=\"{y}\" width=\"{width}\" height=\"{height}\" fill=\"{color}\"/>\n"
}

// What's outside the larger kind is left hollow, since it's no district.
fn hollow(x: Int, y: Int, width: Int, height: Int) -> Html {
  """
    <path d="M{x}.5 {y}.5h{width - 1}v{height - 1}h{1 - width}Z" fill="none" stroke="{purple}"/>

    """
}

fn piece_mark(piece: Piece, at: Size, x: Int, y: Int, width: Int, height: Int) -> Html {
  if piece.district is none {
    hollow(x, y, width, height)
  } else {
    swatch(x, y, width, height, piece_color(at))
  }
}

// `at` is the piece's position in the bar.
fn write_key(edit block: Block, larger: Kind, piece: Piece, at: Size) {
  count = piece.segments.size.with_noun("segment", "segments")
  block.marks.push(piece_mark(piece, at, 0, block.height + 3, 10, 10))
  match piece.district {
    some(district) => block.write("{larger.label(district)}: {count}", :body, indent)
    none => block.write("{count} with no {larger.name}", :blank, indent)
  }
}

// The bar is the smaller district, with its main piece first.
fn draw_split(edit block: Block, input: Table, larger: Kind, main: Piece, strays: [Piece]) {
  var x = 0
  counts = [Int(main.segments.size)] + strays.map(piece => Int(piece.segments.size))
  for at, width in bar_widths(counts) {
    piece = if at == 0 { main } else { strays[at - 1] }
    block.marks.push(piece_mark(piece, at, x, block.height + 2, width, bar_height))
    x += width
  }

  block.height += bar_height + 6
  write_key(edit block, larger, main, 0)
  for at, piece in strays {
    write_key(edit block, larger, piece, at + 1)
    write_addresses(edit block, input, piece.segments, indent)
  }
}

fn draw_exception(edit block: Block, input: Table, miss: NearMiss, exception: Exception) {
  block.height += 10
  block.write(input.kinds[miss.smaller_kind].label(exception.district), :subheading)
  larger = input.kinds[miss.larger_kind]
  match exception.fault {
    :split(main, strays) => draw_split(edit block, input, larger, main, strays)
    :unplaced(segments) => {
      block.write("has no {larger.name} on any of its segments", :blank)
      write_addresses(edit block, input, segments, indent)
    }
  }
}

pub fn of_near_misses(input: Table, dashed: [NearMiss]) -> List<Block> {
  var panels = List<Block>()
  for at, miss in dashed {
    var is_first = true
    for listed in miss.exceptions.chunks(exceptions_per_panel) {
      var content = Block { width: inner_width, marks: [drawing.badge(at + 1, badge_radius, 9)] }
      content.write(miss.title(input.kinds), :miss_heading, indent: 28)
      content.write(
        if is_first { miss.summary(input.kinds) } else { "Continued" },
        :aside,
        indent: 28,
      )
      for exception in listed { draw_exception(edit content, input, miss, exception) }
      panels.push(panel(content, border: orange))
      is_first = false
    }
  }

  panels
}

pub fn of_blanks(input: Table) -> Block? {
  var list = Block { width: inner_width }
  for summary in input.empty_kind_summaries() {
    list.height += 10
    list.write(summary, :subheading)
  }

  for kind in input.kinds {
    summary = kind.blank_summary() else continue
    list.height += 10
    list.write(summary, :subheading)
    write_addresses(edit list, input, kind.blanks(), indent)
  }

  if list.height == 0 { return none }

  var content = Block { width: inner_width }
  content.write("Blank assignments", :blank_heading)
  meaning = if input.kinds.any(kind => kind.is_partial) {
    "A partial kind's blanks are outside it. Any other blank can't split a district"
  } else {
    "It can't split one"
  }

  content.write("A blank is no district. {meaning}, but it may hide a split.", :aside)
  content.append(list, gap: 0)
  panel(content, border: purple)
}

// Adds each panel to the column that is shortest so far.
pub fn in_columns(panels: [Block], max_width: Int) -> Block {
  pitch = panel_width + panel_gap
  var tops = List.filled(min((max_width + panel_gap) / pitch, panels.size), 0)
  var block = Block { width: tops.size * pitch - panel_gap }
  for each in panels {
    column = tops.find_min_by(top => top) else panic("the page is wider than a panel")
    block.place(each, column * pitch, tops[column])
    tops[column] += each.height + panel_gap
  }

  block
}
