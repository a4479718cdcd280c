// Outlines the main part of a grid's trees, without any patches of them that lie far from the rest.
import ./boundary { Boundary }
import ./grid { Grid, is_independent }
import ./patches { Patch, are_among, split_at_lanes, split_into_patches }
import ./score { saving }
import ./vector { Vector }

// An outline of some patches, and how much less it costs than leaving their trees unexplained. Only
// the trees that were taken in count as planted, though the outline may hold others.
data Trial { outline: Boundary, taken: Int, saving: i128 }

fn Trial.of(take outline: Boundary, taken: Int, grid: Grid) -> Trial {
  proved require is_independent(grid.steps)

  vacant = outline.count_spots(grid) - taken
  Trial { outline, taken, saving: saving(taken, vacant) }
}

fn Trial.beats(self, other: Trial) -> Bool {
  (-@saving, -@taken, @outline.corners) < (-other.saving, -other.taken, other.outline.corners)
}

spec fn has_corners_among(trial: Trial, trees: [Vector]) -> Bool {
  every corner in trial.outline.corners { trees.has(corner) }
}

// Proposes an outline from each of three searches. The trees have to be on the grid.
pub fn main_outlines(trees: [Vector], grid: Grid) -> List<Boundary> {
  proved require is_independent(grid.steps)
  claim every main in result {
    every corner in main.corners { trees.has(corner) }
  }

  patches = split_into_patches(trees, grid)
  first = grow_from_largest(patches, grid, proof_only(trees)) else return []
  var outlines: List<Boundary> = [first.outline]
  outlines.push_unique(grow_between_lanes(patches, first, grid, proof_only(trees)).outline)
  if grow_from_best_alone(patches, grid, proof_only(trees)) is some(trial) {
    outlines.push_unique(trial.outline)
  }

  outlines
}

// The largest patch is usually part of the orchard. Returns none if each patch is one line.
fn grow_from_largest(patches: [Patch], grid: Grid, trees: ProofOnly<[Vector]>) -> Trial? {
  proved require is_independent(grid.steps), are_among(patches, trees)
  claim if result is some(trial) { has_corners_among(trial, trees) }

  start = try find_largest(patches)
  grow(patches, start, grid, trees)
}

// A far block may be larger than each piece of an orchard with lanes. So this parts the patches at
// their widest lanes, again and again, and grows an outline in each part, to try to beat `best`.
fn grow_between_lanes(
  patches: [Patch],
  take best: Trial,
  grid: Grid,
  trees: ProofOnly<[Vector]>,
) -> Trial {
  proved require is_independent(grid.steps), are_among(patches, trees)
  proved require has_corners_among(best, trees)
  claim has_corners_among(result, trees)

  var parts = split_at_lanes(patches)
  while parts.pop() is some(part) {
    invariant every it in parts { are_among(it, trees) }

    // Even with no vacancies, it may have too few trees to save as much.
    if saving(part.sum(patch => patch.size), vacant: 0) < best.saving { continue }
    trial = grow_from_largest(part, grid, trees) else continue
    if trial.beats(best) { best = trial }
    parts += split_at_lanes(part)
  }

  best
}

// The largest patch may be a hedge round the orchard, so this begins with the one that saves most
// by itself. Returns none if that's the largest after all.
fn grow_from_best_alone(patches: [Patch], grid: Grid, trees: ProofOnly<[Vector]>) -> Trial? {
  proved require is_independent(grid.steps), are_among(patches, trees)
  claim if result is some(trial) { has_corners_among(trial, trees) }

  start = try find_best_alone(patches, grid)
  if find_largest(patches) == start { return none }
  grow(patches, start, grid, trees)
}

// Finds the largest patch that isn't one line. The patches have to be in order from the largest.
fn find_largest(patches: [Patch]) -> Int? { patches.find_where(patch => patch.corners.size >= 3) }

// Finds the first patch that saves most within its own outline. One line has no outline.
fn find_best_alone(patches: [Patch], grid: Grid) -> Int? {
  proved require is_independent(grid.steps)

  var ranks = List<(i128, Int)>()
  for at, patch in patches {
    outline = Boundary.around(patch.corners) else continue
    ranks.push((-Trial.of(outline, patch.size, grid).saving, at))
  }

  ranks.min()?.1
}

// Begins with the patch at `start`, which mustn't be one line. Takes in the others from the
// nearest, and stops where that's cheapest.
fn grow(patches: [Patch], start: Int, grid: Grid, trees: ProofOnly<[Vector]>) -> Trial {
  proved require is_independent(grid.steps), are_among(patches, trees)
  claim has_corners_among(result, trees)

  var trial = Trial.of(outline_of(patches[start].corners), patches[start].size, grid), best = trial

  // The nearest patch is the one that would widen the outline least.
  var others = List<(i128, Int)>()
  for at, patch in patches {
    if at == start { continue }
    others.push((outline_of(copy trial.outline.corners + patch.corners).count_spots(grid), at))
  }

  others.sort()
  for (_, at) in others {
    invariant has_corners_among(trial, trees)

    outline = outline_of(trial.outline.corners + patches[at].corners)
    trial = Trial.of(outline, trial.taken + patches[at].size, grid)
    if trial.beats(best) { best = trial }
  }

  best
}

// The points include the corners of the patch that an outline began with.
fn outline_of(points: [Vector]) -> Boundary {
  claim every corner in result.corners { points.has(corner) }

  Boundary.around(points) else panic("the first patch isn't one line")
}
