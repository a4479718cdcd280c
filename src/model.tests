// A slow, plain version of the rules, for small numbers. It calls none of the program's functions.
import ./grid { Grid, Steps }
import ./ring_model
import ./survey { NoGrid, Spot }
import ./vector { Vector }

fn twice_area(a: Vector, b: Vector, c: Vector) -> Int {
  (b.x - a.x) * (c.y - a.y) - (b.y - a.y) * (c.x - a.x)
}

// The pairs of points that have all of the others to their left or in line. There are none if all
// of the points are in one line.
pub fn fences(points: [Vector]) -> List<(Vector, Vector)> {
  var found = List<(Vector, Vector)>()
  for a in points {
    for b in points {
      if points.all(c => twice_area(a, b, c) >= 0) and points.any(c => twice_area(a, b, c) > 0) {
        found.push((a, b))
      }
    }
  }

  found
}

pub fn is_within(fences: [(Vector, Vector)], point: Vector) -> Bool {
  fences.all(((a, b)) => twice_area(a, b, point) >= 0)
}

// The points from -9 to 9 that are within some fences or in a field, and the rings to report.
pub data Ground { points: Set<Vector>, parcels: List<List<Vector>>, holes: List<List<Vector>> = [] }

fn small_points() -> List<Vector> {
  List.filled_by(19 * 19, n => Vector { x: n / 19 - 9, y: n % 19 - 9 })
}

// Returns none if there are no fences.
pub fn fenced(fences: [(Vector, Vector)]) -> Ground? {
  if fences.is_empty() { return none }
  points = Set.of(small_points().filter(point => is_within(fences, point)))
  Ground { points, parcels: [corners_of(fences)] }
}

// The listed corners that touch none of their fences, once each, by x and then y.
pub fn inner_corners(corners: [Vector]) -> List<Vector> {
  around = fences(corners)
  Set.of(corners)
    .keys()
    .sorted()
    .filter(corner => around.all(((a, b)) => twice_area(a, b, corner) > 0))
}

// Tries to reach `point` from `origin`, by Cramer's rule. Returns how many of `a` and `b` it takes.
pub fn count_steps(origin: Vector, a: Vector, b: Vector, point: Vector) -> (Int, Int)? {
  (dx, dy) = (point.x - origin.x, point.y - origin.y)
  area = a.x * b.y - a.y * b.x
  (i, j) = ((dx * b.y - dy * b.x) / area, (a.x * dy - a.y * dx) / area)
  if i * a.x + j * b.x == dx and i * a.y + j * b.y == dy { (i, j) } else { none }
}

fn are_near(tree: Vector, a: Vector, b: Vector, other: Vector) -> Bool {
  other != tree and count_steps(tree, a, b, other) is some((i, j)) and max(i.abs(), j.abs()) <= 2
}

// The groups of trees that a chain of near ones connects, from the largest.
fn patches_of(trees: [Vector], a: Vector, b: Vector) -> List<List<Vector>> {
  var patches = List<List<Vector>>()
  for tree in trees {
    joined = patches.filter(patch => patch.any(other => are_near(tree, a, b, other)))
    patches.retain(patch => not joined.has(patch))
    patches.push((joined.flat_map(patch => patch) + [tree]).sorted())
  }

  patches.sorted_by(patch => (-patch.size, patch[0]))
}

type Start = largest | best_alone

// The cheapest of the first patch with none, some or all of the others, from the nearest.
fn grown(trees: [Vector], a: Vector, b: Vector, start: Start = :largest) -> List<Vector>? {
  patches = patches_of(trees, a, b)
  areas = patches.filter(patch => not fences(patch).is_empty())
  first = try match start {
    :largest => areas.first()
    :best_alone => areas.min_by(it => spots_within(fences(it), it[0], a, b).size - 3 * it.size)
  }

  others = patches
    .filter(patch => patch != first)
    .sorted_by(patch => spots_within(fences(first + patch), first[0], a, b).size)

  var parts: List<List<Vector>> = [first]
  for patch in others { parts.push(parts[parts.size - 1] + patch) }
  cheapest(parts, a, b)
}

// Only the trees that are kept count as planted. Each of the others costs 2.
fn cheapest(choices: [List<Vector>], a: Vector, b: Vector) -> List<Vector>? {
  choices.min_by(kept => {
    vacancies = spots_within(fences(kept), kept[0], a, b).size - kept.size
    (vacancies - 2 * kept.size, -kept.size, corners_of(fences(kept)))
  })
}

// The runs of rows that no patch reaches, each as the row after it and its width. Rows run along
// `a`.
fn lanes(trees: [Vector], a: Vector, b: Vector) -> List<(Int, Int)> {
  var reached = List<Int>()
  for patch in patches_of(trees, a, b) {
    rows = patch.map(tree => row_of(trees[0], a, b, tree)).sorted()
    for row in rows[0]..=rows[rows.size - 1] { reached.push(row) }
  }

  reached.filter_map(row => {
    before = try reached.filter(it => it < row).max()
    if row - before > 1 { (row, row - before - 1) } else { none }
  })
}

fn row_of(origin: Vector, a: Vector, b: Vector, tree: Vector) -> Int {
  count_steps(origin, a, b, tree)?.1 else panic("it's on the grid")
}

// The trees, the parts that their widest lanes divide them into, the parts of those, and so on.
fn parts_of(trees: [Vector], a: Vector, b: Vector) -> List<List<Vector>> {
  (of_rows, of_positions) = (lanes(trees, a, b), lanes(trees, b, a))
  widest = (of_rows + of_positions).map(lane => lane.1).max() else return [copy trees]
  parts = trees.group_by(
    tree => (
      of_rows.count(((next, width)) => 2 * width > widest and next <= row_of(trees[0], a, b, tree)),
      of_positions.count(
        ((next, width)) => 2 * width > widest and next <= row_of(trees[0], b, a, tree)
      ),
    )
  )

  parts.values().flat_map(part => parts_of(part, a, b)) + [copy trees]
}

fn spots_within(outline: [(Vector, Vector)], origin: Vector, a: Vector, b: Vector) -> List<Vector> {
  var spots = List<Vector>()
  for x in -9..=9 {
    for y in -9..=9 {
      point = Vector { x, y }
      if count_steps(origin, a, b, point) is not none and is_within(outline, point) {
        spots.push(point)
      }
    }
  }

  spots
}

// What a grid with these spots costs, and how many trees it leaves unexplained.
fn charges(trees: [Vector], spots: [Vector]) -> (Int, Int) {
  unexplained = trees.count(tree => not spots.has(tree))
  (2 * unexplained + spots.count(spot => not trees.has(spot)), unexplained)
}

// The ground that a grid is judged within, or none if its trees outline no area.
fn outline_of(trees: [Vector], origin: Vector, a: Vector, b: Vector, given: Ground?) -> Ground? {
  members = trees.filter(tree => count_steps(origin, a, b, tree) is not none)
  if fences(members).is_empty() { return none }
  if given is not none { return given }

  outlined = members.filter(tree => members.any(other => are_near(tree, a, b, other)))
  if fences(outlined).is_empty() { return none }

  best_part = cheapest(parts_of(outlined, a, b).filter_map(part => grown(part, a, b)), a, b)
  smaller = [grown(outlined, a, b), best_part, grown(outlined, a, b, :best_alone)]
  var outlines = smaller.map(kept => fences(kept else outlined))
  outlines.insert(0, fences(outlined))
  fenced(outlines.sorted_by(outline => charges(trees, spots_within(outline, origin, a, b)))[0])
}

// What a grid is charged, if its trees outline an area. Coordinates have to be from -9 to 9.
pub fn cost(trees: [Vector], origin: Vector, a: Vector, b: Vector, given: Ground?) -> Int? {
  ground = try outline_of(trees, origin, a, b, given)
  spots = ground.points.keys().filter(point => count_steps(origin, a, b, point) is not none)
  charges(trees, spots).0
}

// The shortest first, then the one that reaches further right, and then further up.
fn by_length(step: Vector) -> (Int, Int, Int) {
  (step.x * step.x + step.y * step.y, -step.x, -step.y)
}

// A step points so that its longer component is positive, or on a diagonal its x.
fn is_forward(step: Vector) -> Bool { step.x >= step.y.abs() or step.y > step.x.abs() }

const zero = Vector { x: 0, y: 0 }

// Looks at every point that's as near as `a` or `b`. They mustn't be parallel.
pub fn shortest_pair(a: Vector, b: Vector) -> Steps {
  radius = max(by_length(a).0, by_length(b).0).isqrt()
  var steps = List<Vector>()
  for x in -radius..=radius {
    for y in -radius..=radius {
      step = Vector { x, y }
      if step != zero and is_forward(step) and count_steps(zero, a, b, step) is not none {
        steps.push(step)
      }
    }
  }

  steps.sort_by(step => by_length(step))
  across = steps.first_where(step => twice_area(zero, steps[0], step) != 0) else panic("parallel")
  Steps { along: steps[0], across }
}

// The differences from `tree` to the `count` nearest of the `others`, each turned forward.
fn nearest(tree: Vector, others: [Vector], count: Size) -> List<Vector> {
  steps = others.map(other => Vector { x: other.x - tree.x, y: other.y - tree.y })
  in_order = steps.filter(step => step != zero).sorted_by(step => by_length(step))
  in_order.first_items(count).map(step => {
    if is_forward(step) { step } else { Vector { x: -step.x, y: -step.y } }
  })
}

fn commonest(seen: [Vector], count: Size) -> List<Vector> {
  distinct = Set.of(seen).keys()
  copy distinct
    .sorted_by(step => (-seen.count(it => it == step), by_length(step)))
    .first_items(count)
}

// From each tree to the nearest one in the next line that's as full as its own, on either side.
fn line_to_line(trees: [Vector], along: Vector) -> List<Vector> {
  var seen = List<Vector>()
  for tree in trees {
    fuller = trees.filter(other => line_size(trees, along, other) >= line_size(trees, along, tree))
    levels = fuller.map(other => twice_area(zero, along, other))
    own = twice_area(zero, along, tree)
    for next in [levels.filter(it => it < own).max(), levels.filter(it => it > own).min()] {
      seen += nearest(tree, trees.filter(other => twice_area(zero, along, other) == next), 1)
    }
  }

  seen
}

fn line_size(trees: [Vector], along: Vector, tree: Vector) -> Int {
  trees.count(other => twice_area(zero, along, other) == twice_area(zero, along, tree))
}

// An unbroken line of trees, each a step from the last.
data Run { step: Vector, middle: Vector, size: Int }

fn moved(point: Vector, step: Vector, times: Int) -> Vector {
  Vector { x: point.x + times * step.x, y: point.y + times * step.y }
}

// The run through `tree` and the nearest of the `others`, if there are any.
fn run_towards(tree: Vector, others: [Vector], trees: [Vector]) -> Run? {
  [step] = nearest(tree, others, 1) else return none
  run_through(tree, step, trees)
}

fn run_through(tree: Vector, step: Vector, trees: [Vector]) -> Run {
  var line: List<Vector> = [tree]
  while trees.has(moved(line[0], step, -1)) { line.insert(0, moved(line[0], step, -1)) }
  while trees.has(moved(line[0], step, line.size)) { line.push(moved(line[0], step, line.size)) }
  Run { step, middle: line[line.size / 2], size: line.size }
}

// The 8 nearest runs that have the same step.
fn runs_near(run: Run, runs: [Run]) -> List<Run> {
  copy runs
    .filter(other => other != run and other.step == run.step)
    .sorted_by(other => by_length(moved(other.middle, run.middle, -1)))
    .first_items(8)
}

data Stack { steps: Steps, last: Run, size: Int }

// Every stack of two runs, every way to add a third to one of those, and so on.
fn stacks_of(runs: [Run]) -> List<Stack> {
  var pairs = List<(Run, Stack)>()
  for last in runs {
    for first in runs_near(last, runs) {
      gap = moved(last.middle, first.middle, -1)
      if twice_area(zero, last.step, gap) <= 0 { continue }
      steps = shortest_pair(last.step, gap)
      if [steps.along, steps.across].has(last.step) {
        pairs.push((first, Stack { steps, last, size: 2 * min(first.size, last.size) }))
      }
    }
  }

  var stacks = pairs.map(pair => pair.1), done = 0
  while done < stacks.size {
    stack = stacks[done]
    for (first, pair) in pairs {
      if first == stack.last and pair.steps == stack.steps {
        stacks.push_unique(Stack { ..pair, size: stack.size + pair.size / 2 })
      }
    }

    done += 1
  }

  stacks
}

// The steps of the stacks in two rounds of runs, once each, from the largest stack.
fn stacked(trees: [Vector], along: Vector) -> List<Steps> {
  to_nearest = trees.filter_map(tree => run_towards(tree, trees, trees))
  first = Set.of(to_nearest + trees.map(tree => run_through(tree, along, trees))).keys()
  second = first.filter_map(run => {
    run_towards(run.middle, runs_near(run, first).map(other => other.middle), trees)
  })

  var stacks = stacks_of(first) + stacks_of(Set.of(second).keys())
  stacks.sort_by(it => (-it.size, by_length(it.steps.along), by_length(it.steps.across)))
  Set.of(stacks.map(stack => stack.steps)).keys()
}

// The first three stages of "How the grid is chosen" in README.md, with its numbers.
pub fn candidates(trees: [Vector]) -> List<Steps> {
  var differences = commonest(trees.flat_map(tree => nearest(tree, trees, 8)), 12)
  along = differences.first() else return []

  in_rows = trees.filter(tree => trees.any(other => {
    (other.x - tree.x, other.y - tree.y) == (along.x, along.y)
      or (tree.x - other.x, tree.y - other.y) == (along.x, along.y)
  }))

  row_to_row = line_to_line(if fences(in_rows).is_empty() { trees } else { in_rows }, along)
  for step in commonest(row_to_row, 4) { differences.push_unique(step) }

  var pairs = List<Steps>()
  for at, a in differences {
    for b in differences[..at] {
      if twice_area(zero, a, b) != 0 { pairs.push_unique(shortest_pair(a, b)) }
    }
  }

  for steps in stacked(trees, along).first_items(8) { pairs.push_unique(steps) }
  pairs
}

// The cheapest grid, then the one that explains most, and then the first. It has to cost less than
// explaining nothing. The trees have to be sorted.
fn chosen_grid(trees: [Vector], given: Ground?) -> Grid? {
  var tried = List<(Int, Int, Grid)>()
  for steps in candidates(trees) {
    Steps { along, across } = steps
    for origin in trees {
      members = trees.filter(tree => count_steps(origin, along, across, tree) is not none)
      if origin != members[0] { continue }
      total = cost(trees, origin, along, across, given) else continue
      outline = outline_of(trees, origin, along, across, given) else panic("it has a cost")
      explained = members.count(tree => outline.points.has(tree))
      if total < 2 * trees.size { tried.push((total, explained, Grid { origin, steps })) }
    }
  }

  tried.sorted_by(trial => (trial.0, -trial.1)).first()?.2
}

// Walks round the fences from the leftmost point, taking the longest fence each time.
pub fn corners_of(fences: [(Vector, Vector)]) -> List<Vector> {
  var corners = List<Vector>(), corner = fences.map(fence => fence.0).min() else return []
  while not corners.has(corner) {
    corners.push(corner)
    ends = fences.filter(fence => fence.0 == corner).map(fence => fence.1)
    corner = ends.sorted_by(end => -(end.x - corner.x).abs() - (end.y - corner.y).abs())[0]
  }

  corners
}

// A survey, with its region as plain corners.
pub data Findings {
  grid: Grid,
  parcels: List<List<Vector>>,
  holes: List<List<Vector>>,
  planted: List<Spot> = [],
  vacant: List<Spot> = [],
  strays: List<Vector> = [],
  outside: List<Vector> = [],
  is_doubtful: Bool = false,
}

pub type Outcome = found(Findings) | refused(NoGrid)

// The whole survey, from the input alone. Coordinates have to be from -9 to 9. The `corners` are
// those of a `--boundary`, and count as none if they enclose nothing.
pub fn outcome(positions: [Vector], corners: [Vector]) -> Outcome {
  outcome_on(positions, fenced(fences(corners)))
}

// The same, for rings that have no flaw.
pub fn field_outcome(positions: [Vector], rings: [List<Vector>]) -> Outcome {
  points = Set.of(small_points().filter(point => ring_model.is_in_field(rings, point)))
  outcome_on(positions, Ground {
    points,
    parcels: ring_model.parcels(rings),
    holes: ring_model.holes(rings),
  })
}

fn outcome_on(positions: [Vector], given: Ground?) -> Outcome {
  trees = Set.of(positions).keys().sorted()
  searched =
    trees.filter(tree => if given is some(ground) { ground.points.has(tree) } else { true })
  if searched.size < 3 { return :refused(:too_few_trees) }
  if fences(searched).is_empty() { return :refused(:one_line) }
  Grid { origin, steps } = chosen_grid(searched, given)
    else return :refused(if given is none { :no_pattern } else { :sparse_region })

  Steps { along, across } = steps
  outline = outline_of(searched, origin, along, across, given) else panic("it was chosen")

  var spots = List<Spot>()
  for x in -9..=9 {
    for y in -9..=9 {
      point = Vector { x, y }
      (position, row) = count_steps(origin, along, across, point) else continue
      if outline.points.has(point) { spots.push(Spot { row, position, point }) }
    }
  }

  spots.sort_by(spot => (spot.row, spot.position))
  low_row = spots[0].row
  low_position = spots.map(spot => spot.position).sorted()[0]
  first = Vector {
    x: origin.x + low_position * along.x + low_row * across.x,
    y: origin.y + low_position * along.y + low_row * across.y,
  }

  var found = Findings {
    grid: Grid { origin: first, steps },
    parcels: outline.parcels,
    holes: outline.holes,
  }

  for spot in spots {
    numbered = Spot {
      ..spot,
      row: spot.row - low_row + 1,
      position: spot.position - low_position + 1,
    }

    if trees.has(spot.point) { found.planted.push(numbered) } else { found.vacant.push(numbered) }
  }

  for tree in trees.filter(tree => not spots.any(spot => spot.point == tree)) {
    is_stray = searched.has(tree) and count_steps(origin, along, across, tree) is none
    if is_stray { found.strays.push(tree) } else { found.outside.push(tree) }
  }

  found.is_doubtful = 3 * (searched.size - found.planted.size) > searched.size
  :found(found)
}

// The first planted tree, by x and then y, without which the others are in one line.
pub fn sole_support(found: Findings) -> Vector? {
  trees = found.planted.map(spot => spot.point).sorted()
  trees.first_where(tree => fences(trees.filter(other => other != tree)).is_empty())
}
