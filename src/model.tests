// A slow, plain version of the rules, for small numbers. It calls none of the program's functions.
import ./vector { Vector }

fn twice_area(a: Vector, b: Vector, c: Vector) -> Int {
  (b.x - a.x) * (c.y - a.y) - (b.y - a.y) * (c.x - a.x)
}

// The pairs of points that have all of the others to their left or in line. There are none if all
// of the points are in one line.
pub fn fences(points: [Vector]) -> List<(Vector, Vector)> {
  var found = List<(Vector, Vector)>()
  for a in points {
    for b in points {
      if points.all(c => twice_area(a, b, c) >= 0) and points.any(c => twice_area(a, b, c) > 0) {
        found.push((a, b))
      }
    }
  }

  found
}

pub fn is_within(fences: [(Vector, Vector)], point: Vector) -> Bool {
  fences.all(((a, b)) => twice_area(a, b, point) >= 0)
}
