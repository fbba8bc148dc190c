// Draws the hierarchy's boxes and links.
import markup
import ./badges
import ./drawing { Block, green, navy, orange, slate }
import ./hierarchy { Group, Hierarchy, Link }
import ./lanes { box_width }
import ./layout { Node, Point, Route }
import ./local_links
import ./near_misses { NearMiss }
import ./ranks { Edge, Stroke }
import ./segments { Kind }

const padding = 10
const shelf_gap = 20

fn label(kinds: [Kind], group: Group) -> Block {
  var block = Block { width: box_width - 2 * padding }
  for at, kind in group {
    block.write_centered(if at == 0 { kinds[kind].name } else { "= {kinds[kind].name}" }, :name)
  }

  // A kind only shares a box with a partial one if it has the same blanks, and so is partial too.
  share_parent = group.all(kind => kinds[kind].parent == kinds[group[0]].parent)
  block.write_centered(kinds[group[0]].district_summary(with_parent: share_parent), :aside)
  for kind in group {
    if not share_parent and kinds[kind].parent is some(parent) {
      block.write_centered("{kinds[kind].name}: per {parent}", :aside)
    }
  }

  for kind in group {
    count = kinds[kind].blanks().size
    if count == 0 { continue }
    blanks = count.with_noun("blank", "blanks")
    block.write_centered(
      if group.size == 1 { blanks } else { "{kinds[kind].name}: {blanks}" },
      :blank,
    )
  }

  block
}

fn box(text: Block, height: Int, is_on_trunk: Bool) -> Block {
  (fill, stroke, weight) = if is_on_trunk { ("#e2edf8", navy, 2) } else { ("#fff", slate, 1) }
  var block = Block { width: box_width, height }
  block.marks.push("""
    <rect width="{box_width}" height="{height}" rx="8" fill="{fill}" stroke="{stroke}" stroke-width="{weight}"/>

    """)
  block.place(text, padding, (height - text.height) / 2)
  block
}

fn path_through(points: [Point]) -> Text {
  var path = "M{points[0].x} {points[0].y}"
  for step in 1..points.size {
    (from, to) = (points[step - 1], points[step])
    middle = (from.y + to.y) / 2
    path.add(
      if from.x == to.x { "V{to.y}" } else { "C{from.x} {middle} {to.x} {middle} {to.x} {to.y}" }
    )
  }

  path
}

// A line with an arrowhead at the larger kind. The title shows when a pointer rests on it.
pub fn arrow(route: Route, stroke: Stroke, title: Str) -> Html {
  var points = if route.larger_is_above { route.points.reversed() } else { copy route.points }
  tip = points[points.size - 1]
  base_y = tip.y + if route.larger_is_above { 10 } else { -10 }
  points[points.size - 1].y = base_y

  (color, weight, dashes) = match stroke {
    :solid if route.is_on_trunk => (navy, 4, "none")
    :solid => (slate, 2, "none")
    :dotted => (green, 3, "0.1 6")
    :dashed => (orange, 2, "7 5")
  }

  // Round caps turn the shortest of dashes into dots.
  path = path_through(points)
  shaft: Html = if stroke == :dotted {
    """
      <path d="{path}" fill="none" stroke="{color}" stroke-width="{weight}" stroke-dasharray="{dashes}" stroke-linecap="round"/>
      """
  } else {
    """
      <path d="{path}" fill="none" stroke="{color}" stroke-width="{weight}" stroke-dasharray="{dashes}"/>
      """
  }

  head = "M{tip.x} {tip.y}L{tip.x - 3 - weight} {base_y}H{tip.x + 3 + weight}Z"
  """
    <g class="{stroke.name}"><title>{title}</title>{shaft}<path d="{head}" fill="{color}"/></g>

    """
}

// The solid links, then the dotted ones, and then the dashed ones.
fn edges_of(found: Hierarchy, dashed: [NearMiss]) -> List<Edge> {
  found.links.map(link => Edge { link, stroke: :solid })
    + local_links.dotted(found).map(link => Edge { link, stroke: :dotted })
    + dashed.map(miss => Edge { link: miss.link, stroke: :dashed })
}

fn arrows(
  kinds: [Kind],
  found: Hierarchy,
  dashed: [NearMiss],
  edges: [Edge],
  routes: [Route],
) -> List<Html> {
  first_dashed = edges.size - dashed.size
  var marks = List<Html>()
  for at, edge in edges {
    title = match edge.stroke {
      :solid => found.describe(kinds, edge.link)
      :dotted => found.describe_local(kinds, edge.link)
      :dashed => dashed[at - first_dashed].title(kinds)
    }

    marks.push(arrow(routes[at], edge.stroke, title))
  }

  for at, spot in badges.place(routes, first_dashed) {
    marks.push(drawing.badge(at + 1, spot.x, spot.y))
  }

  marks
}

// The groups that have links, with the trunk down the middle.
pub fn linked(kinds: [Kind], found: Hierarchy, dashed: [NearMiss]) -> Block {
  edges = edges_of(found, dashed)
  shown = List<Size>.filled_by(found.groups.size, at => at).filter(group => is_linked(group, edges))
  labels = shown.map(group => label(kinds, found.groups[group]))
  nodes = List.filled_by(shown.size, at => Node {
    district_count: kinds[found.groups[shown[at]][0]].districts.size,
    height: labels[at].height + 2 * padding,
  })

  laid = layout.arrange(nodes, edges.map(edge => renumbered(edge, shown)))

  var centered = Block { width: 0, marks: arrows(kinds, found, dashed, edges, laid.routes) }
  for at, frame in laid.frames {
    centered.place(
      box(labels[at], frame.height, frame.is_on_trunk),
      frame.x - box_width / 2,
      frame.top,
    )
  }

  var block = Block { width: 2 * laid.half_width }
  block.place(centered, laid.half_width, 0)
  block
}

fn is_linked(group: Size, edges: [Edge]) -> Bool {
  edges.any(edge => edge.link.smaller == group or edge.link.larger == group)
}

fn renumbered(edge: Edge, shown: [Size]) -> Edge {
  smaller = shown.find(edge.link.smaller) else panic("a linked group is shown")
  larger = shown.find(edge.link.larger) else panic("a linked group is shown")
  Edge { ..edge, link: Link { smaller, larger } }
}

// The groups that have no links go on shelves, where their height can't suggest a rank.
pub fn unlinked(kinds: [Kind], found: Hierarchy, dashed: [NearMiss], width: Int) -> Block? {
  edges = edges_of(found, dashed)
  var labels = List<Block>()
  for at, group in found.groups {
    if not is_linked(at, edges) { labels.push(label(kinds, group)) }
  }

  tallest = try labels.map(text => text.height).max()
  var block = Block { width }
  block.write_centered("Not linked to any other box", :subheading)
  pitch = box_width + shelf_gap
  for row in labels.chunks((width + shelf_gap) / pitch) {
    var shelf = Block { width: row.size * pitch - shelf_gap }
    for at, text in row {
      shelf.place(box(text, tallest + 2 * padding, false), at * pitch, 0)
    }

    block.append(shelf, gap: 12)
  }

  block
}
