import ./samples { solid }

test "a lone chain stays on the trunk" {
  lanes = arrange(ranks.assign([3, 2, 1], [solid(0, 1), solid(1, 2)]))
  expect lanes.box_x == [0, 0, 0]
}

test "two branches go to opposite sides, without crossing" {
  trunk: List<ranks.Edge> = [solid(0, 1), solid(1, 2), solid(2, 3), solid(3, 4)]
  branches: List<ranks.Edge> = [
    solid(0, 5),
    solid(5, 6),
    solid(6, 4),
    solid(0, 7),
    solid(7, 8),
    solid(8, 4),
  ]
  ranked = ranks.assign(List.filled(9, 1), trunk + branches)
  lanes = arrange(ranked)
  expect lanes.box_x[..5] == [0, 0, 0, 0, 0]
  expect lanes.box_x[5] * lanes.box_x[7] < 0
  expect gaps(ranked, lanes).sum(gap => crossings(gap)) == 0
}

test "edges that only share an end don't cross" {
  expect crossings([(0, 0), (0, 100), (100, 100)]) == 0
  expect crossings([(0, 0), (-100, 100)]) == 1
}
