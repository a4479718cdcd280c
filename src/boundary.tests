import ./grid { Steps, shortest_steps }
import ./model
import ./samples { Small, at, box, farthest, points, unit_grid }

expect Boundary.around([]) is none
expect Boundary.around([at(1, 1), at(1, 1), at(1, 1)]) is none
expect Boundary.around([at(0, 0), at(4, 2), at(2, 1)]) is none

expect Boundary.around([at(4, 4), at(1, 1), at(0, 4), at(2, 0), at(4, 0), at(0, 0)])?.corners
  == [at(0, 0), at(4, 0), at(4, 4), at(0, 4)]

test "a boundary holds the same points and spots as the model" (
  triangle: [(Small, Small); 3],
  more: List<(Small, Small)>,
  vectors: [(Small, Small); 3],
) {
  corners = points(triangle) + points(more)
  fences = model.fences(corners)
  boundary = Boundary.around(corners) else {
    expect fences.is_empty()
    return
  }

  [origin, a, b] = points(vectors) else panic("there are three vectors")
  steps = shortest_steps(a, b) else Steps { along: at(1, 0), across: at(0, 1) }
  grid = Grid { origin, steps }
  var expected = List<Offset>()
  for x in -10..=10 {
    for y in -10..=10 {
      is_within = model.is_within(fences, at(x, y))
      expect boundary.contains(at(x, y)) == is_within
      if is_within and grid.locate(at(x, y)) is some(offset) { expected.push(offset) }
    }
  }

  expect boundary.spots(grid) == expected.sorted_by(offset => (offset.rows, offset.positions))
  expect boundary.count_spots(grid) == expected.size
}

test "the spots of the largest boundary are counted exactly" {
  square = Boundary.around(box(-farthest, -farthest, farthest, farthest))
  expect square?.count_spots(unit_grid) == i128(2 * farthest + 1) * (2 * farthest + 1)
}

test "a long, thin boundary's few spots are found without visiting its rows" {
  sliver = Boundary.around([at(0, 0), at(0, 1), at(1, farthest), at(1, farthest - 1)])
  expect sliver?.spots(unit_grid).map(offset => unit_grid.spot(offset))
    == [at(0, 0), at(0, 1), at(1, farthest - 1), at(1, farthest)]
}
