// Lemmas for counting the points that pass a test.
part of vector

// How many values an Int has.
spec fn span() -> Int { 1 << 64 }

spec fn nth_point(n: Int) -> Vector {
  Vector {
    x: n.floor_div(span()).floor_mod(span()) - span() / 2,
    y: n.floor_mod(span()) - span() / 2,
  }
}

spec fn point_number(point: Vector) -> Int {
  (point.x + span() / 2) * span() + point.y + span() / 2
}

proof fn numbering_is_exact(n: Int, point: Vector) {
  claim 0 <= point_number(point) < span() * span()
  claim if 0 <= n < span() * span() { (nth_point(n) == point) == (n == point_number(point)) }
}

spec fn first_points(count: Int) -> [Vector] {
  opaque
  if count <= 0 { [] } else { first_points(count - 1) + [nth_point(count - 1)] }
}

proof fn first_points_differ(count: Int, point: Vector) {
  require count <= span() * span()
  decreases count

  claim first_points(count).count_of(point) == if point_number(point) < count { 1 } else { 0 }

  if count > 0 { first_points_differ(count - 1, point) }
}

proof fn same_counts_same_size(a: [Vector], b: [Vector]) {
  require every point: Vector { a.count_of(point) == b.count_of(point) }

  claim a.size == b.size

  prove is_permutation(a, b)
}

pub proof fn filter_counts(points: [Vector], passes: fn(Vector) -> Bool, point: Vector) {
  claim points.filter(passes).count_of(point)
    == if passes(point) { points.count_of(point) } else { 0 }
}

// A list of just the points that pass, once each, is as long as their count.
pub proof fn list_counts_points(points: [Vector], passes: fn(Vector) -> Bool) {
  require every point: Vector {
    points.count_of(point) == if passes(point) { 1 } else { 0 }
  }

  claim points.size == all_points().count(passes)

  same_counts_same_size(points, all_points().filter(passes))
}

pub proof fn counted_once(points: [Vector], point: Vector) {
  require every i in 0..points.size {
    every j in 0..i { points[j] != points[i] }
  }

  claim points.count_of(point) == if points.has(point) { 1 } else { 0 }
}

// A point that needn't fit in a Vector, as a spot far along a row may not.
pub spec data Point { x: Int, y: Int }

pub spec fn exact(point: Vector) -> Point { Point { x: point.x, y: point.y } }

pub spec fn nearest_vector(point: Point) -> Vector {
  Vector {
    x: max(Int.min_value(), min(point.x, Int.max_value())),
    y: max(Int.min_value(), min(point.y, Int.max_value())),
  }
}
