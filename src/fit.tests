import random
import ./candidates { candidate_steps }
import ./field { Field }
import ./grid { shortest_steps }
import ./model
import ./plan { Plan }
import ./samples { Small, at, block, box, convex, points }

fn fit_of(positions: [Vector]) -> Fit {
  trees = Plan.of(positions).trees
  best_fit(trees, candidate_steps(trees)) else panic("no grid fits")
}

fn Fit.counts(self) -> (Int, Int, Int) { (@planted, Int(@vacant), @unexplained) }

const square = Steps { along: at(10, 0), across: at(0, 10) }

fn square_block(size: Int) -> List<Vector> { block(at(0, 0), at(10, 0), at(0, 10), size, size) }

test "a finer grid that explains a stray is charged for its vacancies" {
  fit = fit_of(square_block(4) + [at(15, 15)])
  expect fit.grid.steps == square and fit.counts() == (16, 0, 1)
}

test "a coarser grid with no vacancies is charged for its strays" {
  // Every second row has lost most of its trees.
  fit = fit_of(square_block(7).filter(tree => tree.y % 20 == 0 or tree.x % 30 == 0))
  expect fit.grid.steps == square and fit.counts() == (37, 12, 0)
}

test "a tree beyond the orchard adds no vacancies, even if it's on the grid" {
  fit = fit_of(square_block(4) + [each(at(-13, 7), at(60, 10), at(1_000_000, 3_000_000))])
  expect fit.grid.steps == square and fit.counts() == (16, 0, 1)
}

test "a tree two steps beyond the orchard is part of it" {
  expect fit_of(square_block(4) + [at(50, 0)]).counts() == (17, 2, 0)
}

test "a grid that's two thirds vacant explains nothing" {
  pairs = [at(0, 0), at(10, 0), at(0, 50), at(10, 50)]
  expect best_fit(pairs, [square]) is none
  expect best_fit(pairs, [square], convex(pairs)) is none
  expect best_fit(pairs + [at(0, 20)], [square], convex(pairs))?.counts() == (5, 7, 0)
}

test "a patch is part of the orchard if it brings at most two vacancies for each of its trees" {
  expect fit_of(square_block(7).filter(tree => tree.y != 40 and tree.y != 50)).counts()
    == (35, 14, 0)
  expect fit_of(square_block(9).filter(tree => tree.y < 50 or tree.y == 80)).counts() == (45, 0, 9)
}

test "a near patch is taken in, even at no saving, though a larger one far away is left out" {
  // The 15 trees that are used bring three empty rows of 10.
  near = block(at(0, 130), square.along, square.across, 2, 10)
  far = block(at(5000, 0), square.along, square.across, 5, 5)
  expect fit_of(square_block(10) + near[..15] + far).counts() == (115, 30, 25)
}

test "of two like blocks far apart on one grid, the one further left is the orchard" {
  fit = fit_of(square_block(4) + block(at(1000, -50), square.along, square.across, 4, 4))
  expect fit.grid.steps == square and fit.counts() == (16, 0, 16)
  expect fit.region == convex(square_block(4))
}

test "a far block is the orchard only if it's cheaper than the pieces together" {
  pieces = block(at(0, 0), square.along, square.across, 10, 4).filter(tree => tree.y / 10 % 6 < 4)
  expect fit_of(pieces + block(at(1000, 0), square.along, square.across, 4, 7)).counts()
    == (32, 8, 28)
  expect fit_of(pieces + block(at(1000, 0), square.along, square.across, 5, 6)).counts()
    == (30, 0, 32)
}

test "an orchard with a lane is taken whole, though a hedge round it is larger than each piece" {
  orchard = square_block(12).filter(tree => tree.y is not 50 | 60)
  hedge = block(at(-100, -100), square.along, square.across, 32, 32)
    .filter(tree => tree.x is -100 | 210 or tree.y is -100 | 210)
  fit = fit_of(orchard + hedge)
  expect fit.grid.steps == square and fit.counts() == (120, 24, 124)
}

test "a narrow block is outlined alone, inside a hedge on three sides" {
  hedge = block(at(-80, -30), square.along, square.across, 20, 13)
    .filter(tree => tree.x == 40 or tree.y is -30 | 160)
  trees = Plan.of(block(at(0, 0), square.along, square.across, 11, 2) + hedge).trees
  expect best_fit(trees, [square])?.counts() == (22, 0, 44)
}

test "of two grids that cost the same, the one that explains more trees wins" {
  // The middle row has one tree of three, which is either a stray or leaves two vacancies.
  trees = square_block(3).filter(tree => tree.y != 10 or tree.x == 10)
  coarse = Steps { along: at(10, 0), across: at(0, 20) }
  expect best_fit(trees, [coarse])?.counts() == (6, 0, 1)
  expect best_fit(trees, [square])?.counts() == (7, 2, 0)

  expect best_fit(trees, [coarse, square])?.grid.steps == square
  expect best_fit(trees, [square, coarse])?.grid.steps == square
}

test "in a field too, a tie goes to the grid that explains more trees, and then to the first" {
  field = Region.field(Field.of([box(0, 0, 20, 20)]))
  trees = square_block(3).filter(tree => tree.y != 10 or tree.x == 10)
  coarse = Steps { along: at(10, 0), across: at(0, 20) }
  expect best_fit(trees, [coarse, square], field)?.grid.steps == square
  expect best_fit(trees, [square, coarse], field)?.grid.steps == square

  corners = box(0, 0, 20, 20)
  turned = Steps { along: at(0, 10), across: at(20, 0) }
  expect best_fit(corners, [coarse, turned], field)?.grid.steps == coarse
  expect best_fit(corners, [turned, coarse], field)?.grid.steps == turned
}

test "a grid is charged for just the spots in the field" {
  trees = box(0, 0, 10, 50)
  expect best_fit(trees, [square], :field(Field.of([box(0, 0, 10, 50)]))) is none

  // This takes out one spot, at (10, 20).
  notched = [at(0, 0), at(10, 0), at(10, 10), at(9, 20), at(10, 30), at(10, 50), at(0, 50)]
  expect best_fit(trees, [square], :field(Field.of([notched])))?.counts() == (4, 7, 0)
}

test "of two grids that also explain as many trees, the first that's proposed wins" {
  oblong = Steps { along: at(7, 0), across: at(0, 9) }
  trees = square_block(3) + block(at(101, 1), oblong.along, oblong.across, 3, 3)
  expect best_fit(trees, [square, oblong])?.grid.steps == square
  expect best_fit(trees, [oblong, square])?.grid.steps == oblong
}

test "of two like orchards with the same steps, the one further left wins" {
  fit = fit_of(block(at(101, -51), square.along, square.across, 3, 3) + square_block(3))
  expect fit.grid == Grid { origin: at(0, 0), steps: square } and fit.counts() == (9, 0, 9)
}

test "no proposed grid costs less, by the model" (
  a: (Small, Small),
  b: (Small, Small),
  kept: u16,
  strays: List<(Small, Small)>,
  drawn: [(Small, Small); 6]?,
) {
  var positions = points(strays.first_items(8))
  for n, tree in block(at(-4, -4), at(a.0, a.1), at(b.0, b.1), 4, 4) {
    if max(tree.x.abs(), tree.y.abs()) <= 9 and (kept >> n) & 1 == 0 { positions.push(tree) }
  }

  corners = if drawn is some(pairs) { points(pairs) } else { List<Vector>() }
  fences = model.fences(corners)
  given = model.fenced(fences)
  trees = Plan.of(positions).trees.filter(tree => model.is_within(fences, tree))
  candidates = candidate_steps(trees)
  var least = 2 * trees.size
  for steps in candidates {
    for origin in trees {
      if model.cost(trees, origin, steps.along, steps.across, given) is some(cost) {
        least = min(least, cost)
      }
    }
  }

  fit = best_fit(trees, candidates, convex(corners)) else {
    expect least == 2 * trees.size
    return
  }

  expect fit.score().cost == least and least < 2 * trees.size
  Grid { origin, steps } = fit.grid
  expect model.cost(trees, origin, steps.along, steps.across, given) == least
}

// A block of 120 spots. On average a quarter of the trees are gone, and a tenth have been moved.
fn damaged_orchard(steps: Steps, seed: u32) -> List<Vector> {
  var rng = random.new(seed), trees = List<Vector>()
  for tree in block(at(500, -70), steps.along, steps.across, 10, 12) {
    match rng.below(20) {
      0..=4 => {}
      5 | 6 => trees.push(tree.plus(at(rng.below(9) - 4, rng.below(9) - 4)))
      else => trees.push(tree)
    }
  }

  Plan.of(trees).trees
}

test "a damaged orchard's own grid is recovered" (a: (Small, Small), b: (Small, Small), seed: u32) {
  steps = shortest_steps(at(7 * a.0 + 1, 5 * a.1), at(5 * b.0, 7 * b.1 + 1)) else return
  if steps.signed_area().abs() < 10 { return }  // Strays would fill a finer grid's gaps.

  trees = damaged_orchard(steps, seed)
  expect candidate_steps(trees).has(steps)

  fit = fit_of(trees)
  own = best_fit(trees, [steps]) else panic("its own grid explains nothing")
  expect own.grid.locate(at(500, -70)) is not none

  // It may only lose on cost, and only if the draw took over two fifths of its trees.
  expect fit == own or (fit.score().cost < own.score().cost and own.planted < 72)
}

test "a coarser grid can be cheaper for an orchard that has lost about half of its trees" {
  steps = Steps { along: at(1, 0), across: at(0, 15) }
  trees = damaged_orchard(steps, 2926748004)
  expect best_fit(trees, [steps])?.counts() == (64, 56, 11)  // This costs 78.

  fit = fit_of(trees)
  expect fit.counts() == (42, 11, 33) and fit.score().cost == 77
  expect fit.is_doubtful()
}
