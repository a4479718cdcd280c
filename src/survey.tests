import random
import ./grid { Steps, shortest_steps }
import ./model
import ./plan { max_coordinate }
import ./samples { Small, at, block, points }

expect survey(Plan.of([at(0, 0), at(1, 1), at(1, 1)])) fails :too_few_trees
expect survey(Plan.of([at(0, 0), at(1, 1), at(5, 5)])) fails :one_line
expect survey(Plan.of([at(0, 0), at(10, 0), at(1000, 1)])) fails :no_pattern

test "an empty row keeps its number" {
  trees = block(at(0, 0), at(3, 0), at(0, 5), 5, 2).filter(tree => tree.y != 10)
  found = survey(Plan.of(trees))
  expect found.planted.map(spot => spot.row) == [1, 1, 2, 2, 4, 4, 5, 5]
  expect found.vacant == [
    Spot { row: 3, position: 1, point: at(0, 10) },
    Spot { row: 3, position: 2, point: at(3, 10) },
  ]
}

test "a tree that's one unit out is a stray, and its spot is vacant" {
  trees = block(at(0, 0), at(500, 0), at(0, 600), 3, 3).filter(tree => tree != at(500, 600))
  found = survey(Plan.of(trees + [at(501, 600)]))
  expect found.strays == [at(501, 600)]
  expect found.vacant == [Spot { row: 2, position: 2, point: at(500, 600) }]
}

type Side = Int where 2 <= it <= 7

test "a full block is explained completely, on any grid" (
  a: (i16, i16),
  b: (i16, i16),
  rows: Side,
  positions: Side,
) {
  steps = shortest_steps(at(a.0, a.1), at(b.0, b.1)) else return
  found = survey(Plan.of(block(at(17, -4), steps.along, steps.across, rows, positions)))
  expect found.grid == Grid { origin: at(17, -4), steps }
  expect found.planted.size == rows * positions and found.vacant.is_empty()
}

test "the survey agrees with the model" (
  pairs: List<(Small, Small)>,
  corners: [(Small, Small); 6]?,
) {
  trees = Set.of(points(pairs)).keys()
  field = if corners is some(given) { points(given) } else { List<Vector>() }
  field_fences = model.fences(field)
  found = survey(Plan.of(trees), Boundary.around(field)) catch _ { return }
  Grid { origin, steps } = found.grid
  fences = if field_fences.is_empty() { model.fences(found.boundary.corners) } else { field_fences }

  var planted = List<Spot>(), vacant = List<Spot>()
  var strays = List<Vector>(), outside = List<Vector>()
  for point in block(at(-9, -9), at(0, 1), at(1, 0), 19, 19) {
    (positions, rows) = model.count_steps(origin, steps.along, steps.across, point) else {
      if not trees.has(point) { continue }
      if model.is_within(field_fences, point) { strays.push(point) } else { outside.push(point) }
      continue
    }

    spot = Spot { row: rows + 1, position: positions + 1, point }
    if model.is_within(fences, point) {
      if trees.has(point) { planted.push(spot) } else { vacant.push(spot) }
    } else if trees.has(point) {
      outside.push(point)
    }
  }

  expect found.planted == planted.sorted_by(spot => (spot.row, spot.position))
  expect found.vacant == vacant.sorted_by(spot => (spot.row, spot.position))
  expect found.strays == strays and found.outside == outside
  expect (planted + vacant).map(spot => spot.row).min() == 1
  expect (planted + vacant).map(spot => spot.position).min() == 1
}

type Outcome = found(Survey) | refused(NoGrid)

fn outcome(trees: [Vector]) -> Outcome {
  :found(survey(Plan.of(trees)) catch reason { return :refused(reason) })
}

test "shuffling the plan changes nothing" (pairs: List<(Small, Small)>, seed: u32) {
  var trees = points(pairs), rng = random.new(seed)
  expected = outcome(trees)
  rng.shuffle(edit trees)
  expect outcome(trees) == expected
}

table Region | center: Int {
  low        | 9 - max_coordinate
  third      | max_coordinate / 3
  middle     | 0
  high       | max_coordinate - 9
}

fn clustered(picks: [(Region, Small, Region, Small)]) -> List<Vector> {
  picks.map(((x, dx, y, dy)) => at(x.center + dx, y.center + dy))
}

test "clusters at the ends of the range are surveyed or refused" (
  picks: List<(Region, Small, Region, Small)>,
  corners: List<(Region, Small, Region, Small)>,
) {
  plan = Plan.of(clustered(picks))
  found = survey(plan, Boundary.around(clustered(corners))) catch _ { return }
  expect found.planted.size + found.strays.size + found.outside.size == plan.trees.size
  expect found.vacant.size < 2 * found.planted.size
}

test "a larger orchard beyond the given boundary has no say in the grid" {
  ours = block(at(0, 0), at(4, 0), at(0, 5), 3, 3)
  theirs = block(at(12, 0), at(3, 1), at(-1, 7), 4, 20)
  found = survey(Plan.of(ours + theirs), Boundary.around(ours))
  expect found.planted.map(spot => spot.point) == ours
  expect found.outside == theirs.sorted()
}

test "an orchard may span the whole range" {
  far = max_coordinate
  found = survey(Plan.of(block(at(-far, -far), at(far, 0), at(0, far), 3, 3)))
  expect found.grid.steps == Steps { along: at(far, 0), across: at(0, far) }
  expect found.planted.size == 9
}
