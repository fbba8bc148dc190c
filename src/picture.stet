// Puts the whole page together as an SVG file.
import markup
import ./diagram
import ./drawing { Block, font_family }
import ./hierarchy { Hierarchy }
import ./layout { Point, Route }
import ./ranks { Edge }
import ./segments { Table }

const margin = 32
const min_width = 900

fn heading(input: Table, width: Int) -> Block {
  kinds = input.kinds.size.with_noun("kind of district", "kinds of district")
  var summary =
    "{kinds} across {input.segments.size.with_noun("street segment", "street segments")}"
  if not input.address_columns.is_empty() {
    summary.add(" (address columns: {input.address_columns.join(", ")})")
  }

  var block = Block { width }
  block.write_centered("Which districts nest", :title)
  block.height += 4
  block.write_centered(summary, :aside)
  block
}

fn key() -> Block {
  sample = Route {
    points: [Point { x: 8, y: 0 }, Point { x: 8, y: 32 }],
    larger_is_above: true,
    is_on_trunk: false,
  }

  var block = Block { width: 280, marks: [diagram.arrow(sample, "A solid link")] }
  block.write(
    "Nests: every district lies within exactly one district of the kind that it points to.",
    :aside,
    indent: 24,
  )
  block
}

pub fn draw(input: Table, found: Hierarchy) -> Text {
  edges = found.links.map(link => Edge { link, is_solid: true })
  linked = diagram.linked(input.kinds, found.groups, edges)
  var page = Block { width: max(linked.width, min_width) }
  page.append(heading(input, page.width), gap: 0)
  if not edges.is_empty() {
    page.append(linked, gap: 28)
    page.append(key(), gap: 28)
  }

  if diagram.unlinked(input.kinds, found.groups, edges, page.width) is some(shelves) {
    page.append(shelves, gap: 28)
  }

  (width, height) = (page.width + 2 * margin, page.height + 2 * margin)
  svg: Html = """
    <svg xmlns="http://www.w3.org/2000/svg" width="{width}" height="{height}" viewBox="0 0 {width} {height}" font-family="{font_family}">
    <title>Which districts nest</title>
    <rect width="{width}" height="{height}" fill="#fff"/>
    <g transform="translate({margin} {margin})">
    {page.marks}</g>
    </svg>

    """
  svg.xml()
}
