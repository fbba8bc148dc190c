import ./samples { dashed, dotted, solid }

test "the trunk is the longest chain of solid edges" {
  edges: List<Edge> = [solid(0, 4), solid(4, 3), solid(0, 1), solid(1, 2), solid(2, 3)]
  ranks = assign([9, 7, 5, 1, 4], edges)
  expect ranks.trunk == [2, 3, 4]
  expect ranks.row_of == [3, 2, 1, 0, 1]
}

test "dashed edges extend the trunk, but never displace a solid one" {
  expect assign([4, 3, 2, 1], [dashed(0, 1), dashed(1, 2), solid(0, 3)]).trunk == [2]
  expect assign([4, 3, 2], [dashed(0, 1), solid(1, 2)]).trunk == [0, 1]
  expect assign([4, 3, 2], [dashed(0, 1), dashed(1, 2)]).trunk == [0, 1]
}

test "dotted edges extend the trunk too, and point upward unless a solid one disagrees" {
  expect assign([4, 3, 2, 1], [dotted(0, 1), dotted(1, 2), solid(0, 3)]).trunk == [2]
  expect assign([4, 3, 2], [dotted(0, 1), solid(1, 2)]).trunk == [0, 1]
  expect assign([2, 9], [dashed(1, 0), dotted(0, 1)]).row_of == [1, 0]
  expect assign([2, 9], [dotted(1, 0), solid(0, 1)]).row_of == [1, 0]
}

test "a box with nothing above it sits just over what's in it" {
  expect assign([4, 3, 2, 1], [solid(0, 1), solid(1, 2), solid(0, 3)]).row_of == [2, 1, 0, 1]
}

test "when edges go both ways, the solid one or the coarser kind decides which box is above" {
  expect assign([2, 9], [dashed(1, 0), solid(0, 1)]).row_of == [1, 0]
  expect assign([2, 9], [dashed(0, 1), dashed(1, 0)]).row_of == [0, 1]
}

test "every edge joins two rows, even in a cycle, and the trunk is one chain" {
  for seed in 0..300 {
    (box_count, edges) = samples.random_edges(seed)
    ranks = assign(List.filled(box_count, 1), edges)
    expect ranks.spans.all(span => ranks.row_of[span.upper] < ranks.row_of[span.lower])
    expect not ranks.trunk.is_empty()
    for step in 1..ranks.trunk.size {
      expect edges[ranks.trunk[step - 1]].link.larger == edges[ranks.trunk[step]].link.smaller
    }
  }
}
