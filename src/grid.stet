// A slanted grid: two steps, and an origin to take them from.
import ./vector { Vector }

// `along` leads to the next position in a row, and `across` to the next row.
pub data Steps { along: Vector, across: Vector }

// How many of each step lead from a grid's origin to one of its spots.
pub data Offset { rows: Int, positions: Int }

pub data Grid { origin: Vector, steps: Steps }

// The area of one cell. It's negative if `across` points to the right of `along`.
pub fn Steps.signed_area(self) -> i128 { @along.cross(@across) }

// Returns the shortest pair of steps that gives the same grid as `a` and `b`, or none if they're
// parallel. This is Lagrange's reduction, with ties settled so that a grid has just one such pair.
pub fn shortest_steps(a: Vector, b: Vector) -> Steps? {
  if a.cross(b) == 0 { return none }

  var along = a.forward(), across = b.forward()
  loop {
    across = shortened(across, along)
    if along.rank() < across.rank() { return Steps { along, across } }
    swap(edit along, edit across)
  }
}

// Returns the shortest step that differs from `step` by a whole number of `other`.
fn shortened(step: Vector, other: Vector) -> Vector {
  count = Int(step.dot(other).floor_div(other.squared_length()))
  under = step.minus(other.times(count)).forward()
  over = step.minus(other.times(count + 1)).forward()
  if under.rank() < over.rank() { under } else { over }
}

pub fn Steps.walk(self, offset: Offset) -> Vector {
  @along.times(offset.positions).plus(@across.times(offset.rows))
}

// Where a point lies within its cell. Two points are on one grid exactly if their phases are equal.
pub fn Steps.phase(self, point: Vector) -> (i128, i128) {
  area = @signed_area().abs()
  (@along.cross(point).floor_mod(area), point.cross(@across).floor_mod(area))
}

pub fn Grid.spot(self, offset: Offset) -> Vector { @origin.plus(@steps.walk(offset)) }

// Returns the steps from the origin to `point`, or none unless both counts are whole numbers.
pub fn Grid.locate(self, point: Vector) -> Offset? {
  area = @steps.signed_area()
  relative = point.minus(@origin)
  scaled_rows = @steps.along.cross(relative)
  scaled_positions = relative.cross(@steps.across)
  if scaled_rows % area != 0 or scaled_positions % area != 0 { return none }

  Offset { rows: Int(scaled_rows / area), positions: Int(scaled_positions / area) }
}
