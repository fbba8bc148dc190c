// The last step of the layout: turns rows and lanes into boxes and routes, in pixels.
//
// The trunk is at x = 0, and the top row at y = 0. Routes only bend in the gaps between rows.
import ./lanes { Lanes, box_width }
import ./ranks { Edge, Ranks }

// Routes meet boxes head on for this long, which leaves room for an arrowhead.
const stub = 12

pub data Node { district_count: Int, height: Int }
pub data Point { x: Int, y: Int }

// A box is `box_width` wide, and `x` is its middle.
pub data Frame { x: Int, top: Int, height: Int, is_on_trunk: Bool }

// Its points go downward, and each is joined to the next by a curve that is vertical at both ends.
pub data Route { points: List<Point>, larger_is_above: Bool, is_on_trunk: Bool }

pub data Layout { frames: List<Frame>, routes: List<Route>, half_width: Int, height: Int }

type Row { top: Int, height: Int }

fn Row.bottom(self) -> Int { @top + @height }

// A gap is taller when its edges are many or travel far, so that they stay easy to tell apart.
fn gap_below(row: Int, ranked: Ranks, arranged: Lanes) -> Int {
  var edge_count = 0, travel = 0
  for edge, span in ranked.spans {
    if not (ranked.row_of[span.upper] <= row < ranked.row_of[span.lower]) { continue }
    sideways = arranged.x_in_row(ranked, edge, row) - arranged.x_in_row(ranked, edge, row + 1)
    edge_count += 1
    travel = max(travel, sideways.abs())
  }

  56 + 4 * edge_count + travel / 8
}

fn stack_rows(nodes: [Node], ranked: Ranks, arranged: Lanes) -> List<Row> {
  var rows = List<Row>(), top = 0
  for row in 0..ranked.row_count() {
    var height = 0
    for box, node in nodes {
      if ranked.row_of[box] == row { height = max(height, node.height) }
    }

    rows.push(Row { top, height })
    top += height + gap_below(row, ranked, arranged)
  }

  rows
}

// Where an edge meets one side of a box. The edges there are spread in the order of where they're
// heading, around the one that goes straight on, if there is one.
fn port_x(ranked: Ranks, arranged: Lanes, edge: Size, at_upper_box: Bool) -> Int {
  span = ranked.spans[edge]
  box = if at_upper_box { span.upper } else { span.lower }
  next_row = ranked.row_of[box] + if at_upper_box { 1 } else { -1 }
  box_x = arranged.box_x[box]

  var neighbors = List<(Int, Bool, Int)>()
  for other, its in ranked.spans {
    if box != if at_upper_box { its.upper } else { its.lower } { continue }
    neighbors.push((arranged.x_in_row(ranked, other, next_row), not ranked.trunk.has(other), other))
  }

  neighbors.sort()
  place = neighbors.find_where(neighbor => neighbor.2 == edge) else panic("an edge meets its box")
  last = neighbors.size - 1

  // These count in half steps, since the middle may be between two edges.
  middle =
    neighbors.find_where(neighbor => neighbor.0 == box_x).map(straight => 2 * straight) else last
  farthest = max(max(middle, 2 * last - middle), 1)
  reach = min(12 * farthest, box_width / 2 - 14)
  box_x + (2 * place - middle) * reach / farthest
}

fn route_points(ranked: Ranks, arranged: Lanes, rows: [Row], edge: Size) -> List<Point> {
  first = ranked.row_of[ranked.spans[edge].upper]
  last = ranked.row_of[ranked.spans[edge].lower]
  var x = port_x(ranked, arranged, edge, at_upper_box: true)
  var points: List<Point> = [Point { x, y: rows[first].bottom() }]
  for row in first + 1..=last {
    points.push(Point { x, y: rows[row - 1].bottom() + stub })
    x = if row == last {
      port_x(ranked, arranged, edge, at_upper_box: false)
    } else {
      arranged.lane_x[edge]
    }

    points.push(Point { x, y: rows[row].top - stub })
  }

  points.push(Point { x, y: rows[last].top })
  points
}

// Returns a frame for each node and a route for each edge.
pub fn arrange(nodes: [Node], edges: [Edge]) -> Layout {
  ranked = ranks.assign(nodes.map(node => node.district_count), edges)
  arranged = lanes.arrange(ranked)
  rows = stack_rows(nodes, ranked, arranged)
  frames = List.filled_by(nodes.size, box => {
    row = rows[ranked.row_of[box]]
    Frame {
      x: arranged.box_x[box],
      top: row.top,
      height: row.height,
      is_on_trunk: ranked.is_on_trunk(box),
    }
  })

  routes = List.filled_by(edges.size, edge => Route {
    points: route_points(ranked, arranged, rows, edge),
    larger_is_above: ranked.spans[edge].upper == edges[edge].link.larger,
    is_on_trunk: ranked.trunk.has(edge),
  })

  extents = arranged.box_x.map(x => x.abs() + box_width / 2) + arranged.lane_x.map(x => x.abs())
  Layout { frames, routes, half_width: extents.max() else 0, height: rows.last()?.bottom() else 0 }
}
