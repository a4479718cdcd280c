// A slow, plain version of the rules, for small numbers. It calls none of the program's functions.
import ./vector { Vector }

fn twice_area(a: Vector, b: Vector, c: Vector) -> Int {
  (b.x - a.x) * (c.y - a.y) - (b.y - a.y) * (c.x - a.x)
}

// The pairs of points that have all of the others to their left or in line. There are none if all
// of the points are in one line.
pub fn fences(points: [Vector]) -> List<(Vector, Vector)> {
  var found = List<(Vector, Vector)>()
  for a in points {
    for b in points {
      if points.all(c => twice_area(a, b, c) >= 0) and points.any(c => twice_area(a, b, c) > 0) {
        found.push((a, b))
      }
    }
  }

  found
}

pub fn is_within(fences: [(Vector, Vector)], point: Vector) -> Bool {
  fences.all(((a, b)) => twice_area(a, b, point) >= 0)
}

// Tries to reach `point` from `origin`, by Cramer's rule. Returns how many of `a` and `b` it takes.
pub fn count_steps(origin: Vector, a: Vector, b: Vector, point: Vector) -> (Int, Int)? {
  (dx, dy) = (point.x - origin.x, point.y - origin.y)
  area = a.x * b.y - a.y * b.x
  (i, j) = ((dx * b.y - dy * b.x) / area, (a.x * dy - a.y * dx) / area)
  if i * a.x + j * b.x == dx and i * a.y + j * b.y == dy { (i, j) } else { none }
}

// What a grid is charged, if its trees outline an area. Coordinates have to be from -9 to 9.
// `given` is the fences of the user's boundary, and is empty if there's none.
pub fn cost(
  trees: [Vector],
  origin: Vector,
  a: Vector,
  b: Vector,
  given: [(Vector, Vector)],
) -> Int? {
  members = trees.filter(tree => count_steps(origin, a, b, tree) is not none)
  own_outline = fences(members.filter(tree => members.any(other => {
    other != tree and count_steps(tree, a, b, other) is some((i, j)) and max(i.abs(), j.abs()) <= 2
  })))

  outline = if given.is_empty() { own_outline } else { copy given }
  if outline.is_empty() or fences(members).is_empty() { return none }

  var total = 0
  for x in -9..=9 {
    for y in -9..=9 {
      point = Vector { x, y }
      is_spot = count_steps(origin, a, b, point) is not none and is_within(outline, point)
      if is_spot and not trees.has(point) { total += 1 }
      if trees.has(point) and not is_spot { total += 2 }
    }
  }

  total
}
