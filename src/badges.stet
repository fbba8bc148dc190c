// Finds a place on each dashed link for the number that ties it to its inset.
import ./drawing { badge_radius }
import ./layout { Point, Route }

// A badge this far from everything else is plainly on its own link.
const clearance = 2 * badge_radius + 4

// How far along a stretch a badge may go, in sixteenths, with the best places first.
const stops = [8, 7, 9, 6, 10, 5, 11, 4, 12, 3, 13]

// The point that is some sixteenths of the way along the curve between two points of a route.
fn along(from: Point, to: Point, done: Int) -> Point {
  left = 16 - done
  across = done * done * (done + 3 * left)
  down = done * done * done + 24 * done * left
  Point { x: from.x + (to.x - from.x) * across / 4096, y: from.y + (to.y - from.y) * down / 4096 }
}

fn distance(a: Point, b: Point) -> Int { ((a.x - b.x).pow(2) + (a.y - b.y).pow(2)).isqrt() }

// Measures to straight pieces of the route, and looks no farther than `clearance`.
fn distance_to_route(spot: Point, route: Route) -> Int {
  var nearest = clearance
  for step in 1..route.points.size {
    (from, to) = (route.points[step - 1], route.points[step])
    if not (from.y <= spot.y <= to.y) { continue }
    if not (min(from.x, to.x) - clearance < spot.x < max(from.x, to.x) + clearance) { continue }
    for piece in 0..16 {
      (start, end) = (along(from, to, piece), along(from, to, piece + 1))
      nearest = min(nearest, distance_to_line(spot, start, end))
    }
  }

  nearest
}

fn distance_to_line(spot: Point, start: Point, end: Point) -> Int {
  (dx, dy) = (end.x - start.x, end.y - start.y)
  squared = max(dx * dx + dy * dy, 1)
  share = ((spot.x - start.x) * dx + (spot.y - start.y) * dy).clamp(0, squared)
  distance(spot, Point { x: start.x + dx * share / squared, y: start.y + dy * share / squared })
}

fn best_spot(routes: [Route], own: Size, placed: [Point]) -> Point {
  points = routes[own].points
  var best = points[0], most_room = Int.min_value()
  for stop in stops {
    // The stubs at the two ends are too close to their boxes.
    for step in 2..points.size - 1 {
      spot = along(points[step - 1], points[step], stop)
      var room = clearance
      for badge in placed { room = min(room, distance(spot, badge) - 2 * badge_radius) }
      for at, route in routes {
        if at != own { room = min(room, distance_to_route(spot, route)) }
      }

      if room == clearance { return spot }
      if room > most_room {
        best = spot
        most_room = room
      }
    }
  }

  best
}

// Returns a place for each route from `first_dashed` on.
pub fn place(routes: [Route], first_dashed: Size) -> List<Point> {
  var placed = List<Point>()
  for own in first_dashed..routes.size { placed.push(best_spot(routes, own, placed)) }
  placed
}
