// Whole-number points, and the differences between them. Products are i128s, so nothing is rounded.

part proofs/vector

pub data Vector { x: Int, y: Int }

pub Vector is Ordered  // By x, and then by y.

// Every point that there is, so that a claim can count those that pass a test.
pub spec fn all_points() -> [Vector] {
  opaque

  claim every point: Vector { result.count_of(point) == 1 } by {
    first_points_differ(span() * span(), point)
    numbering_is_exact(0, point)
  }

  first_points(span() * span())
}

pub spec fn are_distinct(points: [Vector]) -> Bool {
  every point in points { points.count_of(point) == 1 }
}

pub fn Vector.plus(self, other: Vector) -> Vector { Vector { x: @x + other.x, y: @y + other.y } }

pub fn Vector.minus(self, other: Vector) -> Vector { Vector { x: @x - other.x, y: @y - other.y } }

pub fn Vector.times(self, factor: Int) -> Vector { Vector { x: @x * factor, y: @y * factor } }

pub fn Vector.dot(self, other: Vector) -> i128 { i128(@x) * other.x + i128(@y) * other.y }

// Positive if `other` points to the left of this vector, and 0 if the two are parallel.
pub fn Vector.cross(self, other: Vector) -> i128 { i128(@x) * other.y - i128(@y) * other.x }

pub fn Vector.squared_length(self) -> i128 { @dot(self) }

// A step and its opposite give the same grid. Returns the one whose longer component is positive,
// or on a diagonal the one whose x is.
pub fn Vector.forward(self) -> Vector {
  leading = if @x.abs() >= @y.abs() { @x } else { @y }
  if leading < 0 { @times(-1) } else { self }
}

// Orders steps from the shortest. Of two that are as long, the one that reaches further right comes
// first, and then the one that reaches further up, so different steps never tie.
pub fn Vector.rank(self) -> (i128, Int, Int) { (@squared_length(), -@x, -@y) }

expect Vector { x: -5, y: 1 }.forward() == Vector { x: 5, y: -1 }
expect Vector { x: -1, y: 5 }.forward() == Vector { x: -1, y: 5 }
expect Vector { x: -2, y: 2 }.forward() == Vector { x: 2, y: -2 }
