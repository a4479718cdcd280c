// Lemmas for the claims in grid.stet.
part of grid

pub proof fn one_offset_leads(
  grid: Grid,
  rows: Int,
  positions: Int,
  other_rows: Int,
  other_positions: Int,
  point: Vector,
) {
  require is_independent(grid.steps)

  claim if leads_to(grid, rows, positions, point)
      and leads_to(grid, other_rows, other_positions, point) {
    rows == other_rows and positions == other_positions
  }

  if leads_to(grid, rows, positions, point) and leads_to(grid, other_rows, other_positions, point) {
    spec cell = exact_cross(grid.steps.along, grid.steps.across)
    factor_cancels(rows, other_rows, cell)
    factor_cancels(positions, other_positions, cell)  // The same, for the other count.
  }
}

proof fn factor_cancels(a: Int, b: Int, factor: Int) {
  require factor != 0, a * factor == b * factor

  claim a == b
}

spec fn is_mix(point: Vector, a: Vector, b: Vector, mix: Mix) -> Bool {
  point.x == mix.of_a * a.x + mix.of_b * b.x and point.y == mix.of_a * a.y + mix.of_b * b.y
}

proof fn reached_by(point: Vector, a: Vector, b: Vector, mix: Mix) {
  require is_mix(point, a, b, mix)

  claim reaches(a, b, point)
}

spec fn is_shear(changed: Vector, step: Vector, other: Vector, count: Int, sign: Int) -> Bool {
  (sign == 1 or sign == -1)
    and changed.x == sign * (step.x - count * other.x)
    and changed.y == sign * (step.y - count * other.y)
}

proof fn shear_loses_nothing(
  changed: Vector,
  step: Vector,
  other: Vector,
  count: Int,
  sign: Int,
  point: Vector,
) {
  require is_shear(changed, step, other, count, sign)

  claim if reaches(step, other, point) { reaches(changed, other, point) }

  prove every mix: Mix {
    if is_mix(point, step, other, mix) { reaches(changed, other, point) }
  } by {
    reached_by(point, changed, other, Mix {
      of_a: sign * mix.of_a,
      of_b: mix.of_b + count * mix.of_a,
    })
  }
}

// Taking a whole number of one step from the other, or turning it round, leaves the grid as it was.
proof fn shear_keeps_grid(changed: Vector, step: Vector, other: Vector, count: Int, sign: Int) {
  require is_shear(changed, step, other, count, sign)

  claim is_same_grid(changed, other, step, other)

  prove every point: Vector {
    reaches(changed, other, point) == reaches(step, other, point)
  } by {
    shear_loses_nothing(changed, step, other, count, sign, point)
    shear_loses_nothing(step, changed, other, -sign * count, sign, point)
  }
}

proof fn swap_keeps_grid(a: Vector, b: Vector) {
  claim is_same_grid(a, b, b, a)

  prove every point: Vector { reaches(a, b, point) == reaches(b, a, point) } by {
    swap_loses_nothing(a, b, point)
    swap_loses_nothing(b, a, point)  // The same, in the other direction.
  }
}

proof fn swap_loses_nothing(a: Vector, b: Vector, point: Vector) {
  claim if reaches(a, b, point) { reaches(b, a, point) }

  prove every mix: Mix {
    if is_mix(point, a, b, mix) { reaches(b, a, point) }
  } by {
    reached_by(point, b, a, Mix { of_a: mix.of_b, of_b: mix.of_a })
  }
}

// The squared length of i * a + j * b, where `aa`, `ab` and `bb` are the steps' dot products.
proof fn reduced_form_is_least(aa: Int, ab: Int, bb: Int, i: Int, j: Int) {
  require 0 <= aa <= bb, -aa <= 2 * ab <= aa

  spec length = i * i * aa + 2 * i * j * ab + j * j * bb
  claim if i != 0 { length >= aa }
  claim if j != 0 { length >= bb }

  spec overlap = (i * j).abs()
  prove 2 * i * j * ab >= -overlap * aa

  // The cross term takes back less than the two squares give.
  prove if i != 0 or j != 0 { i * i - overlap + j * j >= 1 }
}

proof fn reduced_pair_is_shortest(a: Vector, b: Vector) {
  require exact_dot(a, a) <= exact_dot(b, b), 2 * exact_dot(a, b).abs() <= exact_dot(a, a)

  claim is_shortest_pair(a, b)

  prove every mix: Mix {
    (mix.of_a == 0 or squared_length_of(mix, a, b) >= exact_dot(a, a))
      and (mix.of_b == 0 or squared_length_of(mix, a, b) >= exact_dot(b, b))
  } by {
    spec i = mix.of_a
    spec j = mix.of_b
    reduced_form_is_least(exact_dot(a, a), exact_dot(a, b), exact_dot(b, b), i, j)
  }
}

spec fn is_sheared_by(changed: Vector, step: Vector, other: Vector, count: Int) -> Bool {
  is_shear(changed, step, other, count, 1) or is_shear(changed, step, other, count, -1)
}

proof fn sheared_step(changed: Vector, step: Vector, other: Vector, count: Int) {
  require is_sheared_by(changed, step, other, count)

  spec shared = exact_dot(step, other)
  spec unit = exact_dot(other, other)
  claim is_same_grid(changed, other, step, other)
  claim exact_cross(other, changed).abs() == exact_cross(other, step).abs()
  claim exact_dot(other, changed).abs() == (shared - count * unit).abs()
  claim exact_dot(changed, changed)
    == exact_dot(step, step) - 2 * count * shared + count * count * unit

  // The step may have been turned round.
  spec sign = if is_shear(changed, step, other, count, 1) { 1 } else { -1 }
  shear_keeps_grid(changed, step, other, count, sign)
}

// Of the two steps on either side of the perpendicular, the shorter leans by at most half of
// `other`.
proof fn shorter_leans_less(under: Vector, over: Vector, step: Vector, other: Vector, count: Int) {
  spec unit = exact_dot(other, other)

  require count * unit <= exact_dot(step, other) < (count + 1) * unit
  require is_sheared_by(under, step, other, count), is_sheared_by(over, step, other, count + 1)

  claim is_same_grid(under, other, step, other) and is_same_grid(over, other, step, other)
  claim exact_cross(other, under).abs() == exact_cross(other, step).abs()
  claim exact_cross(other, over).abs() == exact_cross(other, step).abs()
  claim if exact_dot(under, under) <= exact_dot(over, over) {
    2 * exact_dot(other, under).abs() <= unit
  }

  claim if exact_dot(over, over) <= exact_dot(under, under) {
    2 * exact_dot(other, over).abs() <= unit
  }

  sheared_step(under, step, other, count)
  sheared_step(over, step, other, count + 1)  // The same, on the other side.
}

pub spec fn phase_of(steps: Steps, point: Vector) -> (Int, Int) {
  opaque
  area = exact_cross(steps.along, steps.across).abs()
  if area == 0 { return (0, 0) }
  (
    exact_cross(steps.along, point).floor_mod(area),
    exact_cross(point, steps.across).floor_mod(area),
  )
}

// How many times `cell` goes into the difference between two numbers.
spec fn cells_between(a: Int, b: Int, cell: Int) -> Int {
  if cell == 0 { return 0 }
  wholes = b.floor_div(cell.abs()) - a.floor_div(cell.abs())
  if cell > 0 { wholes } else { -wholes }
}

proof fn same_rest_is_whole(a: Int, b: Int, cell: Int) {
  require cell != 0, a.floor_mod(cell.abs()) == b.floor_mod(cell.abs())

  claim b - a == cells_between(a, b, cell) * cell
}

proof fn whole_keeps_rest(a: Int, b: Int, cell: Int, count: Int) {
  require cell != 0, b - a == count * cell

  claim a.floor_mod(cell.abs()) == b.floor_mod(cell.abs())
}

// Cramer's rule: each cross product is one count of steps times the area of a cell.
proof fn cross_products_lead(grid: Grid, rows: Int, positions: Int, point: Vector) {
  spec a = grid.steps.along
  spec b = grid.steps.across

  require is_independent(grid.steps)
  require exact_cross(a, point) - exact_cross(a, grid.origin) == rows * exact_cross(a, b)
  require exact_cross(point, b) - exact_cross(grid.origin, b) == positions * exact_cross(a, b)

  claim leads_to(grid, rows, positions, point)
}

pub proof fn phases_tell_grids(steps: Steps, origin: Vector, point: Vector) {
  require is_independent(steps)

  spec grid = Grid { origin, steps }
  claim (phase_of(steps, origin) == phase_of(steps, point)) == is_on_grid(grid, point)

  spec a = steps.along
  spec b = steps.across
  spec cell = exact_cross(a, b)
  if phase_of(steps, origin) == phase_of(steps, point) {
    spec rows = cells_between(exact_cross(a, origin), exact_cross(a, point), cell)
    spec positions = cells_between(exact_cross(origin, b), exact_cross(point, b), cell)
    same_rest_is_whole(exact_cross(a, origin), exact_cross(a, point), cell)
    same_rest_is_whole(exact_cross(origin, b), exact_cross(point, b), cell)  // And for positions.
    cross_products_lead(grid, rows, positions, point)
  }

  prove every offset: ExactOffset {
    if leads_to(grid, offset.rows, offset.positions, point) {
      phase_of(steps, origin) == phase_of(steps, point)
    }
  } by {
    whole_keeps_rest(exact_cross(a, origin), exact_cross(a, point), cell, offset.rows)
    whole_keeps_rest(exact_cross(origin, b), exact_cross(point, b), cell, offset.positions)
  }
}

// Any spot of a grid serves as its origin.
pub proof fn origin_may_move(steps: Steps, origin: Vector, moved: Vector) {
  require is_independent(steps), is_on_grid(Grid { origin, steps }, moved)

  claim every point: Vector {
    is_on_grid(Grid { origin: moved, steps }, point) == is_on_grid(Grid { origin, steps }, point)
  } by {
    phases_tell_grids(steps, origin, moved)
  }
}

pub spec fn point_at(grid: Grid, row: Int, position: Int) -> Point {
  opaque
  Point {
    x: grid.origin.x + position * grid.steps.along.x + row * grid.steps.across.x,
    y: grid.origin.y + position * grid.steps.along.y + row * grid.steps.across.y,
  }
}

pub spec fn vector_at(grid: Grid, offset: ExactOffset) -> Vector {
  opaque
  nearest_vector(point_at(grid, offset.rows, offset.positions))
}
