// A slanted grid: two steps, and an origin to take them from.
import ./vector { Point, Vector, nearest_vector }

part proofs/grid

// `along` leads to the next position in a row, and `across` to the next row.
pub data Steps { along: Vector, across: Vector }

// How many of each step lead from a grid's origin to one of its spots.
pub data Offset { rows: Int, positions: Int }

pub data Grid { origin: Vector, steps: Steps }

// The claims' own arithmetic, which is exact and shares nothing with the code.
pub spec fn leads_to(grid: Grid, rows: Int, positions: Int, point: Vector) -> Bool {
  point.x == grid.origin.x + positions * grid.steps.along.x + rows * grid.steps.across.x
    and point.y == grid.origin.y + positions * grid.steps.along.y + rows * grid.steps.across.y
}

// An offset of any size.
pub spec data ExactOffset { rows: Int, positions: Int }

pub spec fn is_on_grid(grid: Grid, point: Vector) -> Bool {
  any offset: ExactOffset { leads_to(grid, offset.rows, offset.positions, point) }
}

pub spec fn times_reached(offsets: [Offset], grid: Grid, point: Vector) -> Int {
  offsets.count(offset => leads_to(grid, offset.rows, offset.positions, point))
}

// Any whole numbers of two steps.
spec data Mix { of_a: Int, of_b: Int }

spec fn reaches(a: Vector, b: Vector, point: Vector) -> Bool {
  any mix: Mix { is_mix(point, a, b, mix) }
}

spec fn is_same_grid(a: Vector, b: Vector, c: Vector, d: Vector) -> Bool {
  every point: Vector { reaches(a, b, point) == reaches(c, d, point) }
}

spec fn exact_dot(a: Vector, b: Vector) -> Int { a.x * b.x + a.y * b.y }

pub spec fn exact_cross(a: Vector, b: Vector) -> Int { a.x * b.y - a.y * b.x }

spec fn squared_length_of(mix: Mix, a: Vector, b: Vector) -> Int {
  x = mix.of_a * a.x + mix.of_b * b.x
  y = mix.of_a * a.y + mix.of_b * b.y
  x * x + y * y
}

// No step of the grid is shorter than `a`, and none that leaves the line of `a` is shorter than
// `b`.
spec fn is_shortest_pair(a: Vector, b: Vector) -> Bool {
  exact_dot(a, a) <= exact_dot(b, b) and every mix: Mix {
    (mix.of_a == 0 or squared_length_of(mix, a, b) >= exact_dot(a, a))
      and (mix.of_b == 0 or squared_length_of(mix, a, b) >= exact_dot(b, b))
  }
}

pub spec fn is_independent(steps: Steps) -> Bool { exact_cross(steps.along, steps.across) != 0 }

// The steps aren't parallel, and their grid has no shorter pair.
pub spec fn are_shortest(steps: Steps) -> Bool {
  is_independent(steps) and is_shortest_pair(steps.along, steps.across)
}

// The area of one cell. It's negative if `across` points to the right of `along`.
pub fn Steps.signed_area(self) -> i128 { @along.cross(@across) }

// Returns the shortest pair of steps that gives the same grid as `a` and `b`, or none if they're
// parallel. This is Lagrange's reduction, with ties settled so that a grid has just one such pair.
pub fn shortest_steps(a: Vector, b: Vector) -> Steps? {
  claim (result is none) == (a.x * b.y == a.y * b.x)
  claim if result is some(steps) { is_same_grid(steps.along, steps.across, a, b) }
  claim if result is some(steps) { are_shortest(steps) }

  if a.cross(b) == 0 { return none }

  var along = a.forward(), across = b.forward()
  proof sheared_step(along, a, b, 0)
  proof sheared_step(across, b, along, 0)
  loop {
    invariant is_same_grid(across, along, a, b)

    across = shortened(across, along)
    proof swap_keeps_grid(along, across)
    if along.rank() < across.rank() {
      proof reduced_pair_is_shortest(along, across)
      return Steps { along, across }
    }

    swap(edit along, edit across)
  }
}

// Returns the shortest step that differs from `step` by a whole number of `other`.
fn shortened(step: Vector, other: Vector) -> Vector {
  claim is_same_grid(result, other, step, other)
  claim 2 * exact_dot(other, result).abs() <= exact_dot(other, other)
  claim exact_cross(other, result).abs() == exact_cross(other, step).abs()

  count = Int(step.dot(other).floor_div(other.squared_length()))
  under = step.minus(other.times(count)).forward()
  over = step.minus(other.times(count + 1)).forward()
  proof shorter_leans_less(under, over, step, other, count)
  if under.rank() < over.rank() { under } else { over }
}

pub fn Steps.walk(self, offset: Offset) -> Vector {
  @along.times(offset.positions).plus(@across.times(offset.rows))
}

// Where a point lies within its cell. Two points are on one grid exactly if their phases are equal.
pub fn Steps.phase(self, point: Vector) -> (i128, i128) {
  require @signed_area() != 0

  claim result == phase_of(self, point)

  area = @signed_area().abs()
  (@along.cross(point).floor_mod(area), point.cross(@across).floor_mod(area))
}

pub fn Grid.spot(self, offset: Offset) -> Vector {
  claim leads_to(self, offset.rows, offset.positions, result)

  @origin.plus(@steps.walk(offset))
}

// Returns the steps from the origin to `point`, or none unless both counts are whole numbers.
pub fn Grid.locate(self, point: Vector) -> Offset? {
  require @steps.signed_area() != 0

  claim if result is some(offset) { leads_to(self, offset.rows, offset.positions, point) }
  claim every offset: Offset {
    if leads_to(self, offset.rows, offset.positions, point) { result == offset }
  }

  claim (result is not none) == is_on_grid(self, point)

  area = @steps.signed_area()
  relative = point.minus(@origin)
  scaled_rows = @steps.along.cross(relative)
  scaled_positions = relative.cross(@steps.across)

  // By Cramer's rule, each cross product is one count of steps times the area of a cell.
  prove every offset: ExactOffset {
    if leads_to(self, offset.rows, offset.positions, point) {
      scaled_rows % area == 0
        and scaled_rows / area == offset.rows
        and scaled_positions % area == 0
        and scaled_positions / area == offset.positions
    }
  }

  if scaled_rows % area != 0 or scaled_positions % area != 0 { return none }

  offset = Offset { rows: Int(scaled_rows / area), positions: Int(scaled_positions / area) }
  proof cross_products_lead(self, offset.rows, offset.positions, point)
  offset
}
