import ./samples { dashed, solid }

// Whether the rectangle between two points, which holds the curve between them, enters a frame.
fn enters(from: Point, to: Point, frame: Frame) -> Bool {
  max(from.x, to.x) >= frame.x - box_width / 2
    and min(from.x, to.x) <= frame.x + box_width / 2
    and to.y > frame.top
    and from.y < frame.top + frame.height
}

fn is_within_width(point: Point, frame: Frame) -> Bool { (point.x - frame.x).abs() < box_width / 2 }

fn expect_sound_frames(nodes: [Node], laid: Layout) {
  for at, frame in laid.frames {
    expect frame.height >= nodes[at].height
    expect frame.x.abs() + box_width / 2 <= laid.half_width
    expect 0 <= frame.top and frame.top + frame.height <= laid.height
    expect frame.is_on_trunk == (frame.x == 0)

    corner = Point { x: frame.x - box_width / 2, y: frame.top }
    opposite = Point { x: frame.x + box_width / 2, y: frame.top + frame.height }
    expect laid.frames.count(other => enters(corner, opposite, other)) == 1
  }
}

fn expect_sound_route(edge: Edge, route: Route, laid: Layout) {
  (smaller, larger) = (laid.frames[edge.link.smaller], laid.frames[edge.link.larger])
  (upper, lower) = if route.larger_is_above { (larger, smaller) } else { (smaller, larger) }
  (start, end) = (route.points[0], route.points[route.points.size - 1])
  expect is_within_width(start, upper) and start.y == upper.top + upper.height
  expect is_within_width(end, lower) and end.y == lower.top
  expect route.points.all(point => point.x.abs() <= laid.half_width)
  expect route.is_on_trunk == route.points.all(point => point.x == 0)
  for step in 1..route.points.size {
    expect route.points[step - 1].y < route.points[step].y
    expect not laid.frames.any(frame => enters(route.points[step - 1], route.points[step], frame))
  }
}

test "the trunk is straight, boxes are apart, and routes join their own boxes and avoid others" {
  set_time_limit(120s)
  for seed in 0..100 {
    (box_count, edges) = samples.random_edges(seed)
    nodes =
      List.filled_by(box_count, box => Node { district_count: box, height: 50 + box % 3 * 20 })
    laid = arrange(nodes, edges)
    expect_sound_frames(nodes, laid)
    for at, edge in edges { expect_sound_route(edge, laid.routes[at], laid) }
    expect Set.of(laid.routes.map(route => route.points[0])).size == edges.size
  }
}

test "an edge back down the trunk runs beside it" {
  node = Node { district_count: 1, height: 50 }
  laid = arrange([node, node], [solid(0, 1), dashed(1, 0)])
  expect laid.routes.map(route => (route.points[0].x, route.larger_is_above))
    == [(0, true), (24, false)]
}

expect arrange([], []) == Layout { frames: [], routes: [], half_width: 0, height: 0 }
