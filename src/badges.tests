fn crossing(from_x: Int, to_x: Int) -> Route {
  points = [(from_x, 0), (from_x, 12), (to_x, 112), (to_x, 124)].map(((x, y)) => Point { x, y })
  Route { points, larger_is_above: true, is_on_trunk: false }
}

test "a badge goes halfway along its link" {
  expect place([crossing(0, 200)], first_dashed: 0) == [Point { x: 100, y: 62 }]
}

test "badges keep away from a crossing, and from each other" {
  routes = [crossing(0, 200), crossing(200, 0)]
  spots = place(routes, first_dashed: 0)
  expect distance(spots[0], spots[1]) > 2 * badge_radius
  for at, spot in spots {
    expect distance_to_route(spot, routes[at]) <= 1
    expect distance_to_route(spot, routes[1 - at]) > badge_radius
  }
}
