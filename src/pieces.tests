import ./boundary { Boundary }
import ./grid { shortest_steps }
import ./model
import ./ring_model
import ./rings { edges_of }
import ./samples { Short, Small, at, box, farthest, relisted, rings_from, unit_grid }

fn cut(rings: [List<Vector>], grid: Grid) -> CutField {
  CutField.of(rings.flat_map(ring => edges_of(ring)), grid.steps.along)
}

// Short steps put many spots on edges and corners.
test "a field has the model's spots, on any grid" (
  seed: u32,
  origin: (Small, Small),
  a: (Short, Short),
  b: (Short, Short),
) {
  steps = shortest_steps(at(a.0, a.1), at(b.0, b.1)) else unit_grid.steps
  grid = Grid { origin: at(origin.0, origin.1), steps }
  rings = rings_from(seed)
  var expected = List<Offset>()
  for x in -9..=9 {
    for y in -9..=9 {
      (positions, rows) =
        model.count_steps(grid.origin, steps.along, steps.across, at(x, y)) else continue
      if ring_model.is_in_field(rings, at(x, y)) { expected.push(Offset { rows, positions }) }
    }
  }

  field = cut(relisted(rings, seed), grid)
  expect field.spots(grid) == expected.sorted_by(offset => (offset.rows, offset.positions))
  expect field.count_spots(grid) == expected.size
  for count in [0, expected.size / 2, expected.size, expected.size + 1] {
    expect field.has_spots(grid, count) == (count <= expected.size)
  }
}

test "the spots of the largest field are counted exactly" {
  frame = cut(
    [
      box(-farthest, -farthest, farthest, farthest),
      box(1 - farthest, 1 - farthest, farthest - 2, farthest - 2),
    ],
    unit_grid,
  )
  (outer, inner) = (i128(2 * farthest + 1), i128(2 * farthest - 4))
  expect frame.count_spots(unit_grid) == outer * outer - inner * inner
}

test "a long, thin field's few spots are found without visiting its rows" {
  sliver = cut([[at(0, 0), at(1, farthest - 1), at(1, farthest), at(0, 1)]], unit_grid)
  expect sliver.spots(unit_grid).map(offset => unit_grid.spot(offset))
    == [at(0, 0), at(0, 1), at(1, farthest - 1), at(1, farthest)]
}

type End = Int where -1 <= it <= 1

// A convex ring's spots are counted in another way.
test "a triangle that spans the range has as many spots as that boundary, on a grid of any size" (
  picks: [(End, Small, End, Small); 6],
) {
  near = picks.map(((x, dx, y, dy)) => at(x * (farthest - 9) + dx, y * (farthest - 9) + dy))
  triangle = Boundary.around(near[..3]) else return
  steps = shortest_steps(near[4].minus(near[3]), near[5].minus(near[3])) else return
  grid = Grid { origin: near[3], steps }
  expect cut([triangle.corners], grid).count_spots(grid) == triangle.count_spots(grid)
}
