import random
import ./field { Field }
import ./grid { Steps, shortest_steps }
import ./model { Findings, Outcome }
import ./plan { max_coordinate }
import ./samples { Orchard, Small, at, block, convex, points, relisted, rings_from }

expect survey(Plan.of([at(0, 0), at(1, 1), at(1, 1)])) fails :too_few_trees
expect survey(Plan.of([at(0, 0), at(1, 1), at(5, 5)])) fails :one_line
expect survey(Plan.of([at(0, 0), at(10, 0), at(1000, 1)])) fails :no_pattern

test "an empty row keeps its number" {
  trees = block(at(0, 0), at(3, 0), at(0, 5), 5, 2).filter(tree => tree.y != 10)
  found = survey(Plan.of(trees))
  expect found.planted.map(spot => spot.row) == [1, 1, 2, 2, 4, 4, 5, 5]
  expect found.vacant == [
    Spot { row: 3, position: 1, point: at(0, 10) },
    Spot { row: 3, position: 2, point: at(3, 10) },
  ]
}

test "a tree that's one unit out is a stray, and its spot is vacant" {
  trees = block(at(0, 0), at(500, 0), at(0, 600), 3, 3).filter(tree => tree != at(500, 600))
  found = survey(Plan.of(trees + [at(501, 600)]))
  expect found.strays == [at(501, 600)]
  expect found.vacant == [Spot { row: 2, position: 2, point: at(500, 600) }]
}

type Side = Int where 2 <= it <= 7

test "a full block is explained completely, on any grid" (
  a: (i16, i16),
  b: (i16, i16),
  rows: Side,
  positions: Side,
) {
  steps = shortest_steps(at(a.0, a.1), at(b.0, b.1)) else return
  found = survey(Plan.of(block(at(17, -4), steps.along, steps.across, rows, positions)))
  expect found.grid == Grid { origin: at(17, -4), steps }
  expect found.planted.size == rows * positions and found.vacant.is_empty()
}

fn outcome(positions: [Vector], corners: [Vector]) -> Outcome {
  outcome_in(positions, convex(corners))
}

fn field_outcome(positions: [Vector], rings: [List<Vector>]) -> Outcome {
  outcome_in(positions, :field(Field.of(rings)))
}

fn outcome_in(positions: [Vector], given: Region?) -> Outcome {
  found = survey(Plan.of(positions), given) catch reason { return :refused(reason) }

  Survey { grid, region, planted, vacant, strays, outside, is_doubtful } = found
  (parcels, holes) = match region {
    :convex(outline) => (List.filled(1, outline.corners), List<List<Vector>>())
    :field(field) => (field.parcels, field.holes)
  }

  :found(Findings { grid, parcels, holes, planted, vacant, strays, outside, is_doubtful })
}

// The corners of a `--boundary`, if one is given.
type Corners = [(Small, Small); 6]?

fn corners_of(drawn: Corners) -> List<Vector> {
  if drawn is some(pairs) { points(pairs) } else { [] }
}

test "scattered trees get the model's survey or refusal" (
  pairs: List<(Small, Small)>,
  drawn: Corners,
) {
  expect outcome(points(pairs), corners_of(drawn))
    == model.outcome(points(pairs), corners_of(drawn))
}

test "a damaged orchard gets the model's survey or refusal" (orchard: Orchard, drawn: Corners) {
  trees = orchard.trees()
  expect outcome(trees, corners_of(drawn)) == model.outcome(trees, corners_of(drawn))
}

test "small blocks on one grid get the model's survey" (blocks: [(Small, Small, Few, Few); 5]) {
  trees = blocks
    .flat_map(((x, y, rows, positions)) => block(at(x, y), at(1, 0), at(0, 1), rows, positions))
    .filter(tree => max(tree.x, tree.y) <= 9)
  expect outcome(trees, []) == model.outcome(trees, [])
}

test "a small block with a hedge on two sides gets the model's survey" {
  hedge = block(at(-9, -9), at(1, 0), at(0, 1), 12, 12).filter(tree => min(tree.x, tree.y) == -9)
  trees = block(at(-4, -3), at(1, 0), at(0, 1), 4, 5) + hedge
  expect outcome(trees, []) == model.outcome(trees, [])
}

// These meet each refusal, and most of them have grids that tie.
test "every plan on a patch of nine points gets the model's survey or refusal" {
  patch = [at(0, 0), at(1, 0), at(2, 0), at(0, 1), at(1, 1), at(2, 2), at(0, 3), at(4, 1), at(9, 9)]
  corners: List<Vector> = each([], [at(0, 0), at(5, 0), at(1, 3), at(0, 3)])
  for chosen in 0..512 {
    var trees = List<Vector>()
    for n, tree in patch {
      if (chosen >> n) & 1 == 1 { trees.push(tree) }
    }

    expect outcome(trees, corners) == model.outcome(trees, corners)
  }
}

// Enlarges a small plan, and moves it as far as it can go towards one corner of the range.
data Zoom { digits: Digits, is_right: Bool, is_up: Bool }

type Digits = Int where 0 <= it <= 14

fn Zoom.step(self, step: Vector) -> Vector { step.times(10.pow(@digits) + 1) }

fn Zoom.point(self, point: Vector) -> Vector {
  far = max_coordinate - @step(at(9, 9)).x
  @step(point).plus(at(if @is_right { far } else { -far }, if @is_up { far } else { -far }))
}

fn Zoom.points(self, points: [Vector]) -> List<Vector> { points.map(point => @point(point)) }

fn Zoom.rings(self, rings: [List<Vector>]) -> List<List<Vector>> {
  rings.map(ring => @points(ring))
}

fn Zoom.outcome(self, small: Outcome) -> Outcome {
  :found(found) = small else return small
  Grid { origin, steps } = found.grid
  :found(Findings {
    grid: Grid {
      origin: @point(origin),
      steps: Steps { along: @step(steps.along), across: @step(steps.across) },
    },
    parcels: @rings(found.parcels),
    holes: @rings(found.holes),
    planted: found.planted.map(spot => Spot { ..spot, point: @point(spot.point) }),
    vacant: found.vacant.map(spot => Spot { ..spot, point: @point(spot.point) }),
    strays: @points(found.strays),
    outside: @points(found.outside),
    is_doubtful: found.is_doubtful,
  })
}

test "an orchard of any scale at the end of the range gets the model's survey" (
  orchard: Orchard,
  drawn: Corners,
  zoom: Zoom,
) {
  trees = orchard.trees()
  expect outcome(zoom.points(trees), zoom.points(corners_of(drawn)))
    == zoom.outcome(model.outcome(trees, corners_of(drawn)))
}

test "an orchard in a field gets the model's survey, at any scale and however it's listed" (
  orchard: Orchard,
  seed: u32,
  zoom: Zoom,
) {
  var trees = orchard.trees_throughout(), rng = random.new(seed)
  rings = rings_from(seed)
  expected = model.field_outcome(trees, rings)
  expect field_outcome(trees, rings) == expected

  rng.shuffle(edit trees)
  expect field_outcome(zoom.points(trees), zoom.rings(relisted(rings, seed)))
    == zoom.outcome(expected)
}

test "scattered trees in a field get the model's survey or refusal" (
  pairs: List<(Small, Small)>,
  seed: u32,
) {
  rings = rings_from(seed)
  expect field_outcome(points(pairs), rings) == model.field_outcome(points(pairs), rings)
}

test "a convex ring gives just what that boundary gives" (
  orchard: Orchard,
  pairs: [(Small, Small); 6],
  seed: u32,
) {
  some(:convex(outline)) = convex(points(pairs)) else return
  expect field_outcome(orchard.trees(), relisted([outline.corners], seed))
    == outcome(orchard.trees(), points(pairs))
}

test "shuffling the plan and the corners changes nothing" (
  pairs: List<(Small, Small)>,
  drawn: Corners,
  seed: u32,
) {
  var trees = points(pairs), corners = corners_of(drawn), rng = random.new(seed)
  expected = outcome(trees, corners)
  rng.shuffle(edit trees)
  rng.shuffle(edit corners)
  expect outcome(trees, corners) == expected
}

table Cluster | center: Int {
  low         | 9 - max_coordinate
  third       | max_coordinate / 3
  middle      | 0
  high        | max_coordinate - 9
}

fn clustered(picks: [(Cluster, Small, Cluster, Small)]) -> List<Vector> {
  picks.map(((x, dx, y, dy)) => at(x.center + dx, y.center + dy))
}

test "clusters at the ends of the range are surveyed or refused" (
  picks: List<(Cluster, Small, Cluster, Small)>,
  corners: List<(Cluster, Small, Cluster, Small)>,
) {
  plan = Plan.of(clustered(picks))
  found = survey(plan, convex(clustered(corners))) catch _ { return }
  expect found.planted.size + found.strays.size + found.outside.size == plan.trees.size
  expect found.vacant.size < 2 * found.planted.size
}

test "fields of slivers between the ends of the range are surveyed or refused" (
  picks: List<(Cluster, Small, Cluster, Small)>,
  corners: List<(Cluster, Small, Cluster, Small)>,
) {
  // Each corner is put in the first place where the ring stays sound.
  var ring = List<Vector>()
  for corner in clustered(corners.first_items(12)) {
    for place in 0..=ring.size {
      longer = copy ring[..place] + [corner] + ring[place..]
      if longer.size < 3 or is_sound(longer) {
        ring = longer
        break
      }
    }
  }

  if not is_sound(ring) { return }
  plan = Plan.of(clustered(picks) + ring)
  found = survey(plan, :field(Field.of([ring]))) catch _ { return }
  expect found.planted.size + found.strays.size + found.outside.size == plan.trees.size
  expect found.vacant.size < 2 * found.planted.size
  expect ring.all(corner => not found.outside.has(corner))
}

fn is_sound(ring: List<Vector>) -> Bool {
  _ = Field.of([ring]) catch _ { return false }
  true
}

// The comparisons above would show little if most of their fields were plain, or were refused.
test "the drawn fields often have holes and several parcels, and get reports" {
  orchard = Orchard { along: (2, 0), across: (1, 3), gone: 0x1010, strays: [] }
  found = List
    .filled_by(40, seed => field_outcome(orchard.trees_throughout(), rings_from(u32(seed))))
    .filter_map(outcome => if outcome is :found(findings) { findings } else { none })
  expect found.size >= 30
  expect found.count(it => not it.holes.is_empty()) >= 15
  expect found.count(it => it.parcels.size > 1) >= 10
}

test "a larger orchard beyond the given boundary has no say in the grid" {
  ours = block(at(0, 0), at(4, 0), at(0, 5), 3, 3)
  theirs = block(at(12, 0), at(3, 1), at(-1, 7), 4, 20)
  found = survey(Plan.of(ours + theirs), convex(ours))
  expect found.planted.map(spot => spot.point) == ours
  expect found.outside == theirs.sorted()
}

test "an orchard may span the whole range" {
  far = max_coordinate
  found = survey(Plan.of(block(at(-far, -far), at(far, 0), at(0, far), 3, 3)))
  expect found.grid.steps == Steps { along: at(far, 0), across: at(0, far) }
  expect found.planted.size == 9
}

test "two strays side by side don't hide one hedge from the next" {
  strays = [at(103, 27), at(113, 27)]
  found = survey(Plan.of(block(at(0, 0), at(10, 0), at(0, 80), 2, 40) + strays))
  expect found.grid.steps == Steps { along: at(10, 0), across: at(0, 80) }
  expect found.planted.size == 80 and found.strays == strays
}

test "two mistyped trees side by side don't change the grid" {
  orchard = block(at(0, 0), at(10, 0), at(0, 10), 10, 10)
  mistyped = [at(30, 900), at(40, 900)]
  found = survey(Plan.of(orchard + mistyped))
  expect found.grid.steps == Steps { along: at(10, 0), across: at(0, 10) }
  expect found.planted.map(spot => spot.point) == orchard
  expect found.vacant.is_empty() and found.outside == mistyped
}

// A small block on the orchard's own grid, some rows or positions away from it.
data Outlier { distance: Far, aside: i8, is_in_rows: Bool, is_before: Bool, size: (Few, Few) }

type Far = Int where 60 <= it <= 100_000
type Few = Int where 1 <= it <= 3
type Digit = Int where 0 <= it <= 9

fn Outlier.trees(self, steps: Steps) -> List<Vector> {
  away = if @is_before { -@distance } else { @distance }
  (rows, positions) = if @is_in_rows { (away, Int(@aside)) } else { (Int(@aside), away) }
  block(steps.walk(Offset { rows, positions }), steps.along, steps.across, @size.0, @size.1)
}

test "trees far from an orchard change nothing in its survey, even if they're on its grid" (
  a: (Small, Small),
  b: (Small, Small),
  gone: List<(Digit, Digit)>,
  has_lane: Bool,
  outliers: List<Outlier>,
) {
  steps = shortest_steps(at(a.0, a.1), at(b.0, b.1)) else return
  var orchard = List<Vector>()
  for rows in 0..10 {
    for positions in 0..10 {
      is_gone = gone.first_items(6).has((rows, positions)) or (has_lane and rows is 4 | 5)
      if not is_gone { orchard.push(steps.walk(Offset { rows, positions })) }
    }
  }

  alone = survey(Plan.of(orchard))
  expect alone.grid.steps == steps and alone.planted.size == orchard.size

  far = Plan.of(outliers.first_items(3).flat_map(outlier => outlier.trees(steps))).trees
  expect survey(Plan.of(orchard + far)) == Survey { ..alone, outside: far }
}

test "a far block that's larger than each piece of an orchard with lanes doesn't change its grid" {
  (along, across) = (at(400, 0), at(0, 600))
  orchard = block(at(0, 0), along, across, 18, 20)
    .filter(tree => tree.y / 600 + 1 is not 4 | 5 | 9 | 10 | 14 | 15)
  alone = survey(Plan.of(orchard))
  expect alone.grid.steps == Steps { along, across }
  expect alone.planted.size == 240 and alone.vacant.size == 120

  far = block(at(400_000, 0), along, across, each(7, 8), each(7, 8)).sorted()
  expect survey(Plan.of(orchard + far)) == Survey { ..alone, outside: far }
}

// Joining the first piece to the pair takes in fewer spots than joining it to the last pieces.
test "a far pair beside a long orchard with lanes doesn't cut it short" {
  orchard = block(at(0, 0), at(10, 0), at(0, 10), 58, 20).filter(tree => tree.y / 10 % 6 < 4)
  alone = survey(Plan.of(orchard))
  expect alone.planted.size == 800 and alone.vacant.size == 360

  far = [at(1500, 0), at(1510, 0)]
  expect survey(Plan.of(orchard + far)) == Survey { ..alone, outside: far }
}

// Like pieces of an orchard, with lanes of two empty rows or positions between them.
data Pieces { in_rows: ThreeToEight, in_positions: Few, rows: Wide, positions: Wide }

type ThreeToEight = Int where 3 <= it <= 8
type Wide = Int where 4 <= it <= 5

fn Pieces.trees(self, steps: Steps) -> List<Vector> {
  along = steps.along.times(@positions + 2)
  across = steps.across.times(@rows + 2)
  block(at(0, 0), along, across, @in_rows, @in_positions)
    .flat_map(corner => block(corner, steps.along, steps.across, @rows, @positions))
}

// A block in one of the lots around the orchard's. It may be larger than each of the pieces, but
// it's never the cheaper planting.
data Neighbor { lot: (Small, Small), inset: (Digit, Digit), size: (Modest, Modest) }

type Modest = Int where 1 <= it <= 6
type LotSide = Int where 150 <= it <= 100_000

fn Neighbor.trees(self, steps: Steps, side: Int) -> List<Vector> {
  offset = Offset { rows: @lot.0 * side + @inset.0, positions: @lot.1 * side + @inset.1 }
  block(steps.walk(offset), steps.along, steps.across, @size.0, @size.1)
}

test "any number of far blocks change nothing in the survey of an orchard with lanes" (
  a: (Small, Small),
  b: (Small, Small),
  pieces: Pieces,
  side: LotSide,
  neighbors: List<Neighbor>,
) {
  steps = shortest_steps(at(a.0, a.1), at(b.0, b.1)) else return
  orchard = pieces.trees(steps)
  alone = survey(Plan.of(orchard))
  expect alone.grid.steps == steps and alone.planted.size == orchard.size

  var far = List<Vector>(), lots = Set.of([(0, 0)])
  for neighbor in neighbors {
    if lots.add((neighbor.lot.0, neighbor.lot.1)) { far += neighbor.trees(steps, side) }
  }

  is_doubtful = 2 * far.size > orchard.size
  expect survey(Plan.of(orchard + far)) == Survey { ..alone, outside: far.sorted(), is_doubtful }
}
