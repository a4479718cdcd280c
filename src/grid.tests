import ./model
import ./samples { Small, at }

expect shortest_steps(at(4, 7), at(9, 8)) == Steps { along: at(5, 1), across: at(-1, 6) }
expect shortest_steps(at(0, -3), at(-3, 0)) == Steps { along: at(3, 0), across: at(0, 3) }
expect shortest_steps(at(4, 0), at(-2, 5)) == Steps { along: at(4, 0), across: at(2, 5) }
expect shortest_steps(at(2, 1), at(-6, -3)) is none
expect shortest_steps(at(0, 0), at(1, 0)) is none

test "very long steps are reduced exactly" {
  far = 1_999_999_999_999_998
  expect shortest_steps(at(far, far - 1), at(far - 1, far - 2))
    == Steps { along: at(1, 0), across: at(0, 1) }
}

test "the reduced steps give the same grid, and none of its steps is shorter" (
  ax: Small,
  ay: Small,
  bx: Small,
  by: Small,
) {
  given = Steps { along: at(ax, ay), across: at(bx, by) }
  steps = shortest_steps(given.along, given.across) else {
    expect ax * by == ay * bx
    return
  }

  for x in -13..=13 {
    for y in -13..=13 {
      point = at(x, y)
      found = Grid { origin: at(0, 0), steps }.locate(point)
      expect (found is none) == (Grid { origin: at(0, 0), steps: given }.locate(point) is none)
      offset = found else continue
      if offset.positions != 0 {
        expect point.squared_length() >= steps.along.squared_length()
      }

      if offset.rows != 0 {
        expect point.squared_length() >= steps.across.squared_length()
      }
    }
  }
}

test "the reduced steps are the model's, down to which comes first and how they point" (
  a: (Small, Small),
  b: (Small, Small),
) {
  steps = shortest_steps(at(a.0, a.1), at(b.0, b.1)) else {
    expect a.0 * b.1 == a.1 * b.0
    return
  }

  expect steps == model.shortest_pair(at(a.0, a.1), at(b.0, b.1))
}

test "every pair of steps for one grid reduces to the same pair" (
  ax: Small,
  ay: Small,
  bx: Small,
  by: Small,
  shears: [Small; 4],
) {
  var a = at(ax, ay), b = at(bx, by)
  expected = shortest_steps(a, b)
  for shear in shears {
    a = a.times(-1).plus(b.times(shear))
    swap(edit a, edit b)
    expect shortest_steps(a, b) == expected
  }
}

test "only exact spots are located, and they share the origin's phase" (
  rows: Small,
  positions: Small,
) {
  grid = Grid { origin: at(10, -20), steps: Steps { along: at(-1, 4), across: at(6, 1) } }
  spot = at(10 - positions + 6 * rows, -20 + 4 * positions + rows)
  expect grid.spot(Offset { rows, positions }) == spot
  expect grid.locate(spot) == Offset { rows, positions }
  expect grid.steps.phase(spot) == grid.steps.phase(grid.origin)

  beside = spot.plus(each(at(1, 0), at(0, -1), at(3, 2)))
  expect grid.locate(beside) is none
  expect grid.steps.phase(beside) != grid.steps.phase(grid.origin)
}
