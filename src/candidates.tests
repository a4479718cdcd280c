import random
import ./model
import ./samples { Small, at, block, points }

test "a slanted block's own steps are proposed first" {
  trees = block(at(3, 3), at(5, 1), at(-1, 6), 6, 6)
  expect candidate_steps(trees).first() == Steps { along: at(5, 1), across: at(-1, 6) }
}

test "rows are found when they're far apart, with strays between them" {
  var trees = block(at(0, 0), at(10, 0), at(3, 5000), 3, 60)
  for n in 1..=6 {
    trees.extend([at(97 * n, 200 + 31 * n * n), at(89 * n, 5100 + 37 * n * n)])
  }

  expect candidate_steps(trees).has(Steps { along: at(10, 0), across: at(3, 5000) })
}

test "one distant tree gives a row its second step" {
  trees = block(at(0, 0), at(2, 0), at(0, 0), 1, 30) + [at(20, 900)]
  expect candidate_steps(trees).has(Steps { along: at(2, 0), across: at(0, 900) })
}

test "steps are proposed unless the trees are in one line" (pairs: List<(Small, Small)>) {
  trees = Set.of(points(pairs)).keys()
  expect candidate_steps(trees).is_empty() == model.fences(trees).is_empty()
}

test "the steps are those that the model proposes, in its order" (pairs: List<(Small, Small)>) {
  trees = Set.of(points(pairs)).keys()
  expect candidate_steps(trees) == model.candidates(trees)
}

test "a stack may be larger without the short runs at its foot" {
  trees = Set.of(points([
    (8, 2),
    (1, 1),
    (2, 9),
    (4, 1),
    (1, 2),
    (5, 2),
    (4, 2),
    (0, 0),
    (5, 1),
    (1, 3),
    (2, 0),
    (1, 4),
    (1, 5),
    (2, 3),
    (2, 4),
    (5, 4),
    (2, 2),
    (3, 4),
    (3, 2),
    (8, 1),
    (5, 3),
    (3, 9),
    (5, 0),
    (0, 5),
    (4, 9),
    (9, 1),
    (0, 7),
    (2, 1),
    (1, 0),
  ])).keys()
  expect candidate_steps(trees) == model.candidates(trees)
}

// So many scattered trees have more differences than are kept, so each of the three limits shows.
test "8 neighbors are counted, and 12 differences and 4 row steps are kept" {
  var rng = random.new(each(1, 2, 3, 4))
  trees = Set.of(List.filled_by(60, _ => at(rng.below(19), rng.below(40)))).keys()
  expect candidate_steps(trees) == model.candidates(trees)
}

// Strays that stand a step apart, like a short row of their own.
data Run { x: Along, y: Between, size: RunSize }

type Along = Int where 0 <= it <= 400
type Between = Int where 1 <= it <= 199
type RunSize = Int where 1 <= it <= 4
type Hedges = Int where 2 <= it <= 4

test "no short runs of strays between hedges hide the step from one hedge to the next" (
  hedges: Hedges,
  shift: Small,
  runs: List<Run>,
  seed: u32,
) {
  (along, across) = (at(10, 0), at(shift, 200))
  var rng = random.new(seed)
  var trees = block(at(0, 0), along, across, hedges, 60).filter(_ => rng.below(5) > 0)
  for n, run in runs.first_items(6) {
    trees += block(at(run.x, n % (hedges - 1) * 200 + run.y), along, across, 1, run.size)
  }

  expect candidate_steps(Set.of(trees).keys()).has(model.shortest_pair(along, across))
}
