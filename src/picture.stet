// Puts the whole page together as an SVG file.
import markup
import ./diagram
import ./drawing { Block, font_family }
import ./hierarchy { Hierarchy }
import ./insets
import ./layout { Point, Route }
import ./near_misses { NearMiss }
import ./ranks { Stroke }
import ./segments { Table, max_unknown_percent }

const margin = 32
const min_width = 900
const key_width = 280

fn heading(input: Table, width: Int) -> Block {
  kinds = input.kinds.size.with_noun("kind of district", "kinds of district")
  var summary =
    "{kinds} across {input.segments.size.with_noun("street segment", "street segments")}"
  if not input.address_columns.is_empty() {
    summary.add(" (address columns: {input.address_columns.join(", ")})")
  }

  var block = Block { width }
  block.write_centered("Which districts nest", :title)
  block.height += 4
  block.write_centered(summary, :aside)
  block
}

table meaning_of(stroke: Stroke) -> Str {
  :solid  => "Nests: every district lies within exactly one district of the kind that it points to."
  :dotted => "Nests where there is one: every district lies within one district of the kind that it points to, or wholly outside them all."
  :dashed => "Doesn't quite nest: the inset with its number shows the districts responsible."
}

fn key_entry(stroke: Stroke) -> Block {
  sample = Route {
    points: [Point { x: 8, y: 0 }, Point { x: 8, y: 32 }],
    larger_is_above: true,
    is_on_trunk: false,
  }

  var block = Block { width: key_width, marks: [diagram.arrow(sample, stroke, title: "Example")] }
  block.write(meaning_of(stroke), :aside, indent: 24)
  block
}

fn key(has_dotted: Bool, has_dashed: Bool) -> Block {
  var strokes: List<Stroke> = [:solid]
  if has_dotted { strokes.push(:dotted) }
  if has_dashed { strokes.push(:dashed) }

  if strokes.size == 1 { return key_entry(:solid) }

  pitch = key_width + margin
  var block = Block { width: strokes.size * pitch - margin }
  for at, stroke in strokes { block.place(key_entry(stroke), at * pitch, 0) }
  block
}

pub fn draw(input: Table, found: Hierarchy, misses: [NearMiss]) -> Text {
  dashed = misses.filter(miss => miss.is_drawn())
  linked = diagram.linked(input.kinds, found, dashed)
  legend = key(has_dotted: not found.local_links.is_empty(), has_dashed: not dashed.is_empty())
  var page = Block { width: max(max(linked.width, legend.width), min_width) }
  page.append(heading(input, page.width), gap: 0)
  if linked.height > 0 {
    page.append(linked, gap: 28)
    page.append(legend, gap: 28)
  }

  if diagram.unlinked(input.kinds, found, dashed, page.width) is some(shelves) {
    page.append(shelves, gap: 28)
  }

  if input.kinds.any(kind => kind.is_partial) {
    page.height += 16
    page.write_centered(
      "Partial: blank on more than one segment and more than {max_unknown_percent}% of all segments, "
        + "so taken to cover only part of the map. Its blanks mean “outside”.",
      :aside,
    )
  }

  var panels = insets.of_near_misses(input, dashed)
  if insets.of_blanks(input) is some(blanks) { panels.push(blanks) }
  if not panels.is_empty() { page.append(insets.in_columns(panels, page.width), gap: 28) }

  implied_count = misses.size - dashed.size
  if implied_count > 0 {
    implied = implied_count.with_noun("more near miss follows", "more near misses follow")
    page.height += 16
    page.write_centered("{implied} from those shown. See the text report.", :aside)
  }

  (width, height) = (page.width + 2 * margin, page.height + 2 * margin)
  svg: Html = """
    <svg xmlns="http://www.w3.org/2000/svg" width="{width}" height="{height}" viewBox="0 0 {width} {height}" font-family="{font_family}">
    <title>Which districts nest</title>
    <rect width="{width}" height="{height}" fill="#fff"/>
    <g transform="translate({margin} {margin})">
    {page.marks}</g>
    </svg>

    """
  svg.xml()
}
