// Lemmas about the points within a convex boundary: each is a blend of three of its corners.
part of boundary

// A measure that rises evenly across the plane, such as how far a point is inside an edge.
spec data Ramp { per_x: Int, per_y: Int, at_zero: Int }

spec fn height(ramp: Ramp, point: Point) -> Int {
  opaque
  ramp.per_x * point.x + ramp.per_y * point.y + ramp.at_zero
}

spec fn left_of(from: Vector, to: Vector) -> Ramp {
  opaque
  Ramp { per_x: from.y - to.y, per_y: to.x - from.x, at_zero: from.x * to.y - from.y * to.x }
}

proof fn left_of_is_area(from: Vector, to: Vector, point: Vector) {
  claim height(left_of(from, to), exact(point)) == twice_area(from, to, point)
}

// These are `lean` and `is_within`, for any Point.
spec fn room(corners: [Vector], edge: Int, point: Point) -> Int {
  if not (0 <= edge < corners.size) { return 0 }
  height(left_of(corners[edge], corners[after(corners, edge)]), point)
}

spec fn holds(corners: [Vector], point: Point) -> Bool {
  every edge in 0..corners.size { room(corners, edge, point) >= 0 }
}

proof fn holds_is_within(corners: [Vector], point: Vector) {
  claim holds(corners, exact(point)) == is_within(corners, point)
}

proof fn corner_has_room(corners: [Vector], edge: Int, at: Int) {
  require is_convex(corners), 0 <= edge < corners.size, 0 <= at < corners.size

  spec found = room(corners, edge, exact(corners[at]))
  claim found == lean(corners, edge, corners[at])
  claim if at == edge or at == after(corners, edge) { found == 0 } else { found > 0 }
}

spec fn is_in_triangle(a: Vector, b: Vector, c: Vector, point: Point) -> Bool {
  twice_area(a, b, c) > 0
    and height(left_of(a, b), point) >= 0
    and height(left_of(b, c), point) >= 0
    and height(left_of(c, a), point) >= 0
}

proof fn triangle_blends(a: Vector, b: Vector, c: Vector, point: Point, ramp: Ramp) {
  claim twice_area(a, b, c) * height(ramp, point)
    == height(left_of(b, c), point) * height(ramp, exact(a))
      + height(left_of(c, a), point) * height(ramp, exact(b))
      + height(left_of(a, b), point) * height(ramp, exact(c))
}

proof fn triangle_stays_up(a: Vector, b: Vector, c: Vector, point: Point, ramp: Ramp) {
  require is_in_triangle(a, b, c, point)
  require height(ramp, exact(a)) >= 0, height(ramp, exact(b)) >= 0, height(ramp, exact(c)) >= 0

  claim height(ramp, point) >= 0

  triangle_blends(a, b, c, point, ramp)
}

proof fn fan_triangle_has_area(corners: [Vector], at: Int) {
  require is_convex(corners), 1 <= at < corners.size - 1

  claim twice_area(corners[0], corners[at], corners[at + 1]) > 0
}

// A point in one triangle of the fan from the first corner is within the whole boundary.
proof fn fan_is_within(corners: [Vector], at: Int, point: Vector) {
  require is_convex(corners), 1 <= at < corners.size - 1
  require twice_area(corners[0], corners[at], point) >= 0
  require twice_area(corners[at], corners[at + 1], point) >= 0
  require twice_area(corners[at + 1], corners[0], point) >= 0

  claim is_within(corners, point)

  fan_triangle_has_area(corners, at)
  left_of_is_area(corners[0], corners[at], point)
  left_of_is_area(corners[at], corners[at + 1], point)
  left_of_is_area(corners[at + 1], corners[0], point)  // And its third side.
  prove every edge in 0..corners.size { room(corners, edge, exact(point)) >= 0 } by {
    corner_has_room(corners, edge, 0)
    corner_has_room(corners, edge, at)
    corner_has_room(corners, edge, at + 1)  // So all three corners are inside the edge.
    spec ramp = left_of(corners[edge], corners[after(corners, edge)])
    triangle_stays_up(corners[0], corners[at], corners[at + 1], exact(point), ramp)
  }
}

proof fn triangle_stays_clear(a: Vector, b: Vector, c: Vector, point: Point, ramp: Ramp) {
  require is_in_triangle(a, b, c, point), height(left_of(b, c), point) > 0
  require height(ramp, exact(a)) > 0, height(ramp, exact(b)) >= 0, height(ramp, exact(c)) >= 0

  claim height(ramp, point) > 0

  triangle_blends(a, b, c, point, ramp)
}

// A point that's short of its triangle's far side has some of the first corner in its blend. So it
// can only be on an edge that this corner is on.
proof fn fan_is_clear(corners: [Vector], at: Int, point: Vector) {
  require is_convex(corners), 1 <= at < corners.size - 1
  require twice_area(corners[0], corners[at], point) >= 0
  require twice_area(corners[at], corners[at + 1], point) > 0
  require twice_area(corners[at + 1], corners[0], point) >= 0
  require lean(corners, 0, point) > 0, lean(corners, corners.size - 1, point) > 0

  claim is_strictly_within(corners, point)

  left_of_is_area(corners[0], corners[at], point)
  prove every edge in 1..corners.size - 1 { lean(corners, edge, point) > 0 } by {
    corner_has_room(corners, edge, 0)
    corner_has_room(corners, edge, at)
    corner_has_room(corners, edge, at + 1)  // So none of the three corners is beyond the edge.
    spec ramp = left_of(corners[edge], corners[edge + 1])
    triangle_stays_clear(corners[0], corners[at], corners[at + 1], exact(point), ramp)
  }
}

// Goes round the fan until it comes to the point's triangle.
proof fn fan_stays_up(corners: [Vector], at: Int, point: Point, ramp: Ramp) {
  require is_convex(corners), 1 <= at < corners.size - 1, holds(corners, point)
  require height(left_of(corners[0], corners[at]), point) >= 0
  require every corner in corners { height(ramp, exact(corner)) >= 0 }
  decreases corners.size - at

  claim height(ramp, point) >= 0

  if height(left_of(corners[at + 1], corners[0]), point) >= 0 {
    triangle_stays_up(corners[0], corners[at], corners[at + 1], point, ramp)
  } else {
    fan_stays_up(corners, at + 1, point, ramp)
  }
}

// A ramp that's negative at no corner is negative nowhere within them.
proof fn corners_bound_ramp(corners: [Vector], point: Point, ramp: Ramp) {
  require corners.size >= 3, is_convex(corners), holds(corners, point)
  require every corner in corners { height(ramp, exact(corner)) >= 0 }

  claim height(ramp, point) >= 0

  fan_stays_up(corners, 1, point, ramp)
}

// So an outline is the smallest boundary around its points.
pub proof fn outline_is_smallest(
  outline: Boundary,
  points: [Vector],
  other: Boundary,
  point: Vector,
) {
  require is_outline(outline.corners, points), every it in points { is_within(other.corners, it) }

  claim if is_within(outline.corners, point) { is_within(other.corners, point) }

  spec corners = other.corners
  prove every edge in 0..corners.size {
    if is_within(outline.corners, point) { room(corners, edge, exact(point)) >= 0 }
  } by {
    spec ramp = left_of(corners[edge], corners[after(corners, edge)])
    prove every corner in outline.corners { height(ramp, exact(corner)) >= 0 } by {
      prove lean(corners, edge, corner) >= 0
    }

    corners_bound_ramp(outline.corners, exact(point), ramp)
  }
}
