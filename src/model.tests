// A slow, plain version of the rules, for small numbers. It calls none of the program's functions.
import ./grid { Steps }
import ./vector { Vector }

fn twice_area(a: Vector, b: Vector, c: Vector) -> Int {
  (b.x - a.x) * (c.y - a.y) - (b.y - a.y) * (c.x - a.x)
}

// The pairs of points that have all of the others to their left or in line. There are none if all
// of the points are in one line.
pub fn fences(points: [Vector]) -> List<(Vector, Vector)> {
  var found = List<(Vector, Vector)>()
  for a in points {
    for b in points {
      if points.all(c => twice_area(a, b, c) >= 0) and points.any(c => twice_area(a, b, c) > 0) {
        found.push((a, b))
      }
    }
  }

  found
}

pub fn is_within(fences: [(Vector, Vector)], point: Vector) -> Bool {
  fences.all(((a, b)) => twice_area(a, b, point) >= 0)
}

// Tries to reach `point` from `origin`, by Cramer's rule. Returns how many of `a` and `b` it takes.
pub fn count_steps(origin: Vector, a: Vector, b: Vector, point: Vector) -> (Int, Int)? {
  (dx, dy) = (point.x - origin.x, point.y - origin.y)
  area = a.x * b.y - a.y * b.x
  (i, j) = ((dx * b.y - dy * b.x) / area, (a.x * dy - a.y * dx) / area)
  if i * a.x + j * b.x == dx and i * a.y + j * b.y == dy { (i, j) } else { none }
}

// What a grid is charged, if its trees outline an area. Coordinates have to be from -9 to 9.
// `given` is the fences of the user's boundary, and is empty if there's none.
pub fn cost(
  trees: [Vector],
  origin: Vector,
  a: Vector,
  b: Vector,
  given: [(Vector, Vector)],
) -> Int? {
  members = trees.filter(tree => count_steps(origin, a, b, tree) is not none)
  own_outline = fences(members.filter(tree => members.any(other => {
    other != tree and count_steps(tree, a, b, other) is some((i, j)) and max(i.abs(), j.abs()) <= 2
  })))

  outline = if given.is_empty() { own_outline } else { copy given }
  if outline.is_empty() or fences(members).is_empty() { return none }

  var total = 0
  for x in -9..=9 {
    for y in -9..=9 {
      point = Vector { x, y }
      is_spot = count_steps(origin, a, b, point) is not none and is_within(outline, point)
      if is_spot and not trees.has(point) { total += 1 }
      if trees.has(point) and not is_spot { total += 2 }
    }
  }

  total
}

// The shortest first, then the one that reaches further right, and then further up.
fn by_length(step: Vector) -> (Int, Int, Int) {
  (step.x * step.x + step.y * step.y, -step.x, -step.y)
}

// A step points so that its longer component is positive, or on a diagonal its x.
fn is_forward(step: Vector) -> Bool { step.x >= step.y.abs() or step.y > step.x.abs() }

const zero = Vector { x: 0, y: 0 }

// Looks at every point that's as near as `a` or `b`. They mustn't be parallel.
pub fn shortest_pair(a: Vector, b: Vector) -> Steps {
  radius = max(by_length(a).0, by_length(b).0).isqrt()
  var steps = List<Vector>()
  for x in -radius..=radius {
    for y in -radius..=radius {
      step = Vector { x, y }
      if step != zero and is_forward(step) and count_steps(zero, a, b, step) is not none {
        steps.push(step)
      }
    }
  }

  steps.sort_by(step => by_length(step))
  across = steps.first_where(step => twice_area(zero, steps[0], step) != 0) else panic("parallel")
  Steps { along: steps[0], across }
}

// The differences from `tree` to the `count` nearest of the `others`, each turned forward.
fn nearest(tree: Vector, others: [Vector], count: Size) -> List<Vector> {
  steps = others.map(other => Vector { x: other.x - tree.x, y: other.y - tree.y })
  in_order = steps.filter(step => step != zero).sorted_by(step => by_length(step))
  in_order.first_items(count).map(step => {
    if is_forward(step) { step } else { Vector { x: -step.x, y: -step.y } }
  })
}

fn commonest(seen: [Vector], count: Size) -> List<Vector> {
  distinct = Set.of(seen).keys()
  copy distinct
    .sorted_by(step => (-seen.count(it => it == step), by_length(step)))
    .first_items(count)
}

// From each tree to the nearest one in the next line to the left of `along`.
fn line_to_line(trees: [Vector], along: Vector) -> List<Vector> {
  trees.flat_map(tree => {
    beyond = trees.filter(other => twice_area(zero, along, other) > twice_area(zero, along, tree))
    next = beyond.map(other => twice_area(zero, along, other)).min()
    nearest(tree, beyond.filter(other => twice_area(zero, along, other) == next), 1)
  })
}

// The first two stages of "How the grid is chosen" in README.md, with its numbers.
pub fn candidates(trees: [Vector]) -> List<Steps> {
  var differences = commonest(trees.flat_map(tree => nearest(tree, trees, 8)), 12)
  along = differences.first() else return []

  in_rows = trees.filter(tree => trees.any(other => {
    (other.x - tree.x, other.y - tree.y) == (along.x, along.y)
      or (tree.x - other.x, tree.y - other.y) == (along.x, along.y)
  }))

  row_to_row = line_to_line(if fences(in_rows).is_empty() { trees } else { in_rows }, along)
  for step in commonest(row_to_row, 4) { differences.push_unique(step) }

  var pairs = List<Steps>()
  for at, a in differences {
    for b in differences[..at] {
      if twice_area(zero, a, b) != 0 { pairs.push_unique(shortest_pair(a, b)) }
    }
  }

  pairs
}
