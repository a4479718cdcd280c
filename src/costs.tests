// What a report may cost at most. These bounds come from outside the search, so unlike the model,
// they don't share its blind spots.
import random
import ./field { Field }
import ./grid { Grid, Offset, Steps }
import ./plan { Plan }
import ./region { Region }
import ./samples { Small, at, block, convex }
import ./survey { survey }
import ./vector { Vector }

// A refusal costs as much as explaining nothing, which is more than any report does. The trees have
// to be within the `given` boundary.
fn cost_of(trees: [Vector], given: Region? = none) -> Int {
  plan = Plan.of(trees)
  found = survey(plan, given) catch _ { return 2 * plan.trees.size }
  2 * (found.strays.size + found.outside.size) + found.vacant.size
}

// Damaged blocks that may overlap, on grids that share many spots.
fn jumble(seed: Int) -> List<Vector> {
  var rng = random.new(u32(seed)), trees = List<Vector>()
  for _ in 0..3 + rng.below(6) {
    origin = at(rng.below(30), rng.below(30))
    across = if rng.below(3) == 0 { at(rng.below(2), 1 + rng.below(4)) } else { at(0, 1) }
    lost = rng.below(6)
    trees += block(origin, at(1 + rng.below(2), 0), across, 1 + rng.below(8), 2 + rng.below(7))
      .filter(_ => rng.below(10) >= lost)
  }

  trees
}

// What the program has achieved for each seed. These may be lowered, but never raised.
const jumble_costs = [
  122, 88, 53, 141, 39, 108, 204, 150, 122, 27, 196, 82, 116, 103, 201, 148, 147, 190, 114, 116,
  219, 40, 190, 147, 91, 145, 28, 63, 64, 224, 58, 151, 82, 152, 138, 101, 202, 49, 66, 30, 64, 216,
  69, 101, 128, 48, 147, 164, 127, 151, 22, 54, 188, 254, 87, 155, 80, 29, 93, 224, 103, 254, 106,
  106, 28, 137, 90, 62, 195, 127, 154, 111, 104, 165, 116, 258, 126, 103, 170, 22,
]

test "no jumble of blocks gets a costlier report than it used to" {
  seed = each(0..jumble_costs.size)
  expect cost_of(jumble(seed)) <= jumble_costs[seed]
}

// Turns a plan so that its rows run this way, and enlarges it to keep to whole numbers.
data Heading { x: Small, y: Small } where x != 0 or y != 0

fn Heading.at(self, along: Int, across: Int) -> Vector {
  at(along * @x - across * @y, along * @y + across * @x)
}

type Gap = Int where 10 <= it <= 400
type Alley = Int where 10 <= it <= 3000
type Shift = Int where -200 <= it <= 200
type Several = Int where 2 <= it <= 8
type Many = Int where 2 <= it <= 30

// Each row is shifted along from the one before it, and stands a gap away.
data Beds {
  count: Several,
  positions: Many,
  spacing: Gap,
  second_row: (Shift, Gap),
  third_row: (Shift, Gap)?,
  shift: Shift,
  alley: Alley,
}

test "beds of two or three rows cost no more than one row of each" (beds: Beds, heading: Heading) {
  expect_one_row_of_each(beds, heading)
}

test "beds are found though most trees are nearest to a tree of the other bed" {
  beds = Beds {
    count: 2,
    positions: 3,
    spacing: 116,
    second_row: (0, 117),
    third_row: (43, 44),
    shift: 117,
    alley: 10,
  }

  expect_one_row_of_each(beds, Heading { x: 0, y: -1 })
}

fn expect_one_row_of_each(beds: Beds, heading: Heading) {
  var rows: List<Vector> = [at(0, 0), at(beds.second_row.0, beds.second_row.1)]
  if beds.third_row is some((shift, gap)) { rows.push(rows[1].plus(at(shift, gap))) }
  along = heading.at(beds.spacing, 0)
  across = heading.at(beds.shift, max(rows[rows.size - 1].y + beds.alley, beds.spacing))
  trees =
    rows.flat_map(row => block(heading.at(row.x, row.y), along, across, beds.count, beds.positions))
  planted = beds.count * beds.positions
  strays_cost = 2 * (trees.size - planted)
  expect cost_of(trees) <= strays_cost

  // An outline of all of the trees may hold spots beyond the ends of a shifted row.
  some(:convex(outline)) = convex(trees) else panic("beds aren't one line")
  spots = rows.map(row => outline.count_spots(Grid {
    origin: heading.at(row.x, row.y),
    steps: Steps { along, across },
  }))

  for given in [Region.convex(outline), :field(Field.of([outline.corners]))] {
    expect cost_of(trees, given) <= strays_cost + spots.sorted()[0] - planted
  }
}

// A full block, whose next row leans along by some hundredths of the spacing.
data Block { rows: Many, positions: Many, spacing: Gap, wider_by: Extra, lean: Lean }

type Extra = Int where 0 <= it <= 1000
type Lean = Int where -49 <= it <= 49

fn Block.steps(self, heading: Heading) -> Steps {
  Steps {
    along: heading.at(@spacing, 0),
    across: heading.at(@spacing * @lean / 100, @spacing + @wider_by),
  }
}

fn Block.trees(self, origin: Vector, heading: Heading) -> List<Vector> {
  Steps { along, across } = @steps(heading)
  block(origin, along, across, @rows, @positions)
}

// The blocks are near enough in size to compete, and often share a spacing or have rows in line.
test "blocks far apart cost no more than the largest alone" (
  count: Several,
  heading: Heading,
  seed: u32,
) {
  var rng = random.new(seed), trees = List<Vector>(), largest = 0
  size = 6 + rng.below(55)
  for n in 0..count {
    side = 2 + rng.below(6)
    other_side = max((size - rng.below(size / 3)) / side, 2)
    (rows, positions) = if rng.below(3) == 0 { (other_side, side) } else { (side, other_side) }
    spacing = if rng.below(2) == 0 { 50 } else { 10 + rng.below(391) }
    lean = if rng.below(2) == 0 { 0 } else { rng.below(99) - 49 }
    planting = Block { rows, positions, spacing, wider_by: 100 * rng.below(11), lean }
    origin = heading.at(1_000_000 * n + rng.below(3), rng.below(3))
    trees += planting.trees(
      origin,
      if rng.below(3) == 0 { Heading { x: n, y: 1 } } else { heading },
    )
    largest = max(largest, rows * positions)
  }

  expect cost_of(trees) <= 2 * (trees.size - largest)
}

// The hedge on one side of a block begins `away` rows or positions from it.
data Hedge { away: Away, lines: Lines }

type Away = Int where 3 <= it <= 20
type Lines = Int where 0 <= it <= 2
type Density = Int where 1 <= it <= 4

// The hedge has `density` trees to each of the block's steps, so only some may be on its grid.
test "a block with a hedge on any of its sides costs no more than the block alone" (
  planting: Block,
  sides: [Hedge; 4],
  density: Density,
  heading: Heading,
) {
  [left, right, bottom, top] = sides
  fine = planting.steps(heading)
  (last_row, last_position) = (planting.rows - 1, planting.positions - 1)
  (low_row, high_row) = (-bottom.away, last_row + top.away)
  (low_position, high_position) = (-left.away, last_position + right.away)

  var hedge = Set<Vector>()
  for rows in low_row * density..=high_row * density {
    for line in 0..left.lines {
      hedge.add(fine.walk(Offset { rows, positions: (low_position - line) * density }))
    }

    for line in 0..right.lines {
      hedge.add(fine.walk(Offset { rows, positions: (high_position + line) * density }))
    }
  }

  for positions in low_position * density..=high_position * density {
    for line in 0..bottom.lines {
      hedge.add(fine.walk(Offset { rows: (low_row - line) * density, positions }))
    }

    for line in 0..top.lines {
      hedge.add(fine.walk(Offset { rows: (high_row + line) * density, positions }))
    }
  }

  orchard = planting.trees(at(0, 0), heading).map(tree => tree.times(density))
  expect cost_of(orchard + hedge.keys()) <= 2 * hedge.size
}
