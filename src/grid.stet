// A slanted grid: two steps, and an origin to take them from.
import ./vector { Vector }

part proofs/grid

// `along` leads to the next position in a row, and `across` to the next row.
pub data Steps { along: Vector, across: Vector }

// How many of each step lead from a grid's origin to one of its spots.
pub data Offset { rows: Int, positions: Int }

pub data Grid { origin: Vector, steps: Steps }

// The claims' own arithmetic, which is exact and shares nothing with the code.
pub spec fn leads_to(grid: Grid, rows: Int, positions: Int, point: Vector) -> Bool {
  point.x == grid.origin.x + positions * grid.steps.along.x + rows * grid.steps.across.x
    and point.y == grid.origin.y + positions * grid.steps.along.y + rows * grid.steps.across.y
}

// The area of one cell. It's negative if `across` points to the right of `along`.
pub fn Steps.signed_area(self) -> i128 { @along.cross(@across) }

// Returns the shortest pair of steps that gives the same grid as `a` and `b`, or none if they're
// parallel. This is Lagrange's reduction, with ties settled so that a grid has just one such pair.
pub fn shortest_steps(a: Vector, b: Vector) -> Steps? {
  if a.cross(b) == 0 { return none }

  var along = a.forward(), across = b.forward()
  loop {
    across = shortened(across, along)
    if along.rank() < across.rank() { return Steps { along, across } }
    swap(edit along, edit across)
  }
}

// Returns the shortest step that differs from `step` by a whole number of `other`.
fn shortened(step: Vector, other: Vector) -> Vector {
  count = Int(step.dot(other).floor_div(other.squared_length()))
  under = step.minus(other.times(count)).forward()
  over = step.minus(other.times(count + 1)).forward()
  if under.rank() < over.rank() { under } else { over }
}

pub fn Steps.walk(self, offset: Offset) -> Vector {
  @along.times(offset.positions).plus(@across.times(offset.rows))
}

// Where a point lies within its cell. Two points are on one grid exactly if their phases are equal.
pub fn Steps.phase(self, point: Vector) -> (i128, i128) {
  area = @signed_area().abs()
  (@along.cross(point).floor_mod(area), point.cross(@across).floor_mod(area))
}

pub fn Grid.spot(self, offset: Offset) -> Vector {
  claim leads_to(self, offset.rows, offset.positions, result)

  @origin.plus(@steps.walk(offset))
}

// Returns the steps from the origin to `point`, or none unless both counts are whole numbers.
pub fn Grid.locate(self, point: Vector) -> Offset? {
  require @steps.signed_area() != 0

  claim if result is some(offset) { leads_to(self, offset.rows, offset.positions, point) }
  claim every offset: Offset {
    if leads_to(self, offset.rows, offset.positions, point) { result == offset }
  }

  area = @steps.signed_area()
  relative = point.minus(@origin)
  scaled_rows = @steps.along.cross(relative)
  scaled_positions = relative.cross(@steps.across)
  prove every offset: Offset {
    if leads_to(self, offset.rows, offset.positions, point) {
      scaled_rows % area == 0
        and scaled_rows / area == offset.rows
        and scaled_positions % area == 0
        and scaled_positions / area == offset.positions
    }
  } by {
    cross_products_count_steps(self, offset, point)
    divides_exactly(scaled_rows, offset.rows, area)
    divides_exactly(scaled_positions, offset.positions, area)
  }

  if scaled_rows % area != 0 or scaled_positions % area != 0 { return none }

  Offset { rows: Int(scaled_rows / area), positions: Int(scaled_positions / area) }
}
