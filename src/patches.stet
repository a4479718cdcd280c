// Outlines the main part of a grid's trees, without any patches of them that lie far from the rest.
import ./boundary { Boundary }
import ./grid { Grid, Offset, Steps, is_independent, leads_to }
import ./score { saving }
import ./vector { Vector }

part proofs/patches

// Trees are near each other if they're within this many of each step.
const near_reach = 2

// The other point is within two rows and two positions of the tree, on its grid.
spec fn is_near(tree: Vector, steps: Steps, other: Vector) -> Bool {
  other != tree and any offset: Offset {
    -2 <= offset.rows <= 2
      and -2 <= offset.positions <= 2
      and leads_to(Grid { origin: tree, steps }, offset.rows, offset.positions, other)
  }
}

pub spec fn has_neighbor(tree: Vector, steps: Steps, trees: [Vector]) -> Bool {
  opaque
  any other in trees { is_near(tree, steps, other) }
}

// The differences from any spot to the others that are near it.
fn near_gaps(steps: Steps) -> List<Vector> {
  claim every tree: Vector {
    every other: Vector {
      is_near(tree, steps, other) == any gap in result { is_gap(gap, tree, other) }
    }
  } by {
    gaps_tell_near(result, steps, tree, other)
  }

  var gaps = List<Vector>()
  for rows in -near_reach..near_reach + 1 {
    invariant lead_only_near(gaps, steps) and reach_up_to(gaps, steps, rows, -2)

    for positions in -near_reach..near_reach + 1 {
      invariant lead_only_near(gaps, steps) and reach_up_to(gaps, steps, rows, positions)

      gap = steps.walk(Offset { rows, positions })
      if gap.x != 0 or gap.y != 0 { gaps.push(gap) }
    }
  }

  gaps
}

// Keeps the members that have a standing tree near them.
pub fn without_remote(
  members: [Vector],
  steps: Steps,
  standing: Set<Vector>,
  trees: ProofOnly<[Vector]>,
) -> List<Vector> {
  proved require every point: Vector { standing.has(point) == trees.has(point) }
  claim result == members.filter(tree => has_neighbor(tree, steps, trees))

  gaps = near_gaps(steps)
  prove every tree in members {
    has_neighbor(tree, steps, trees) == has_tree_at_gap(tree, gaps, standing)
  }

  members.filter(tree => not is_remote(tree, gaps, standing))
}

fn is_remote(tree: Vector, gaps: [Vector], standing: Set<Vector>) -> Bool {
  claim result == not has_tree_at_gap(tree, gaps, standing)

  not gaps.any(gap => standing.has(tree.plus(gap)))
}

// Some rows or positions, including both ends.
data Span { low: Int, high: Int }

fn Span.of(numbers: [Int]) -> Span {
  low = numbers.min() else panic("a patch has trees")
  high = numbers.max() else panic("a patch has trees")
  Span { low, high }
}

fn Span.width(self) -> Int { @high - @low + 1 }

// A patch that's one line has its two ends as corners.
data Patch { size: Int, corners: List<Vector>, rows: Span, positions: Span }

fn Patch.of(trees: [Vector], grid: Grid) -> Patch {
  proved require is_independent(grid.steps)
  claim every corner in result.corners { trees.has(corner) }

  corners = Boundary.around(trees)?.corners else [trees.min(), trees.max()].filter_map(end => end)
  offsets = corners.map(corner => grid.locate(corner) else panic("a patch is on its grid"))
  rows = Span.of(offsets.map(offset => offset.rows))
  positions = Span.of(offsets.map(offset => offset.positions))
  Patch { size: trees.size, corners, rows, positions }
}

spec fn are_among(patches: [Patch], trees: [Vector]) -> Bool {
  every patch in patches {
    every corner in patch.corners { trees.has(corner) }
  }
}

// An outline of some patches, and how much less it costs than leaving their trees unexplained. Only
// the trees that were taken in count as planted, though the outline may hold others.
data Trial { outline: Boundary, taken: Int, saving: i128 }

fn Trial.of(take outline: Boundary, taken: Int, grid: Grid) -> Trial {
  proved require is_independent(grid.steps)

  vacant = outline.count_spots(grid) - taken
  Trial { outline, taken, saving: saving(taken, vacant) }
}

fn Trial.beats(self, other: Trial) -> Bool {
  (-@saving, -@taken, @outline.corners) < (-other.saving, -other.taken, other.outline.corners)
}

// Proposes the outline that grows among all of the patches. A far block can mislead that, so
// they're also parted at their widest lanes, again and again, and each part grows an outline by
// itself. The best of those is proposed too. The largest patch may be a hedge round the orchard, so
// the last outline grows from the patch that saves most by itself. The trees have to be on the
// grid.
pub fn main_outlines(trees: [Vector], grid: Grid) -> List<Boundary> {
  proved require is_independent(grid.steps)
  claim every main in result {
    every corner in main.corners { trees.has(corner) }
  }

  groups = split_into_patches(trees, grid.steps)
  if groups.size < 2 { return [] }

  var patches = groups.map(group => Patch.of(group, grid))
  patches.sort_by(patch => -patch.size)
  largest = find_largest(patches) else return []
  first = grow(patches, largest, grid, proof_only(trees))

  var best = first, parts = split_at_lanes(patches)
  while parts.pop() is some(part) {
    invariant every it in parts { are_among(it, trees) }

    // Even with no vacancies, it may have too few trees to save as much.
    if saving(part.sum(patch => patch.size), vacant: 0) < best.saving { continue }
    start = find_largest(part) else continue
    trial = grow(part, start, grid, proof_only(trees))
    if trial.beats(best) { best = trial }
    parts += split_at_lanes(part)
  }

  var outlines: List<Boundary> = [first.outline]
  outlines.push_unique(best.outline)
  if find_best_alone(patches, grid) is some(start) and start != largest {
    outlines.push_unique(grow(patches, start, grid, proof_only(trees)).outline)
  }

  outlines
}

// Finds the largest patch that isn't one line. The patches have to be in order from the largest.
fn find_largest(patches: [Patch]) -> Int? { patches.find_where(patch => patch.corners.size >= 3) }

// Finds the first patch that saves most within its own outline. One line has no outline.
fn find_best_alone(patches: [Patch], grid: Grid) -> Int? {
  proved require is_independent(grid.steps)

  var ranks = List<(i128, Int)>()
  for at, patch in patches {
    outline = Boundary.around(patch.corners) else continue
    ranks.push((-Trial.of(outline, patch.size, grid).saving, at))
  }

  ranks.min()?.1
}

// Begins with the patch at `start`, which mustn't be one line. Takes in the others from the
// nearest, and stops where that's cheapest.
fn grow(patches: [Patch], start: Int, grid: Grid, trees: ProofOnly<[Vector]>) -> Trial {
  proved require is_independent(grid.steps), are_among(patches, trees)
  claim every corner in result.outline.corners { trees.has(corner) }

  var trial = Trial.of(outline_of(patches[start].corners), patches[start].size, grid), best = trial

  // The nearest patch is the one that would widen the outline least.
  var others = List<(i128, Int)>()
  for at, patch in patches {
    if at == start { continue }
    others.push((outline_of(copy trial.outline.corners + patch.corners).count_spots(grid), at))
  }

  others.sort()
  for (_, at) in others {
    invariant every corner in trial.outline.corners { trees.has(corner) }

    outline = outline_of(trial.outline.corners + patches[at].corners)
    trial = Trial.of(outline, trial.taken + patches[at].size, grid)
    if trial.beats(best) { best = trial }
  }

  best
}

// Parts the patches at each lane that's over half as wide as the widest, and keeps their order.
// Returns no parts if there's no lane.
fn split_at_lanes(patches: [Patch]) -> List<List<Patch>> {
  claim every part in result {
    every patch in part { patches.has(patch) }
  }

  var rows = lanes_between(patches.map(patch => patch.rows))
  var positions = lanes_between(patches.map(patch => patch.positions))
  widest = (rows + positions).map(lane => lane.width()).max() else return []
  rows.retain(lane => 2 * lane.width() > widest)
  positions.retain(lane => 2 * lane.width() > widest)
  patches
    .group_by(patch => (lanes_before(rows, patch.rows), lanes_before(positions, patch.positions)))
    .values()
}

// The gaps that none of the spans reaches into, from the lowest.
fn lanes_between(take spans: List<Span>) -> List<Span> {
  spans.sort_by(span => span.low)
  var lanes = List<Span>(), reached = spans.first()?.high else return []
  for span in spans {
    if span.low > reached + 1 { lanes.push(Span { low: reached + 1, high: span.low - 1 }) }
    reached = max(reached, span.high)
  }

  lanes
}

fn lanes_before(lanes: [Span], span: Span) -> Int {
  lanes.partition_point(lane => lane.high < span.low)
}

// The points include the corners of the patch that an outline began with.
fn outline_of(points: [Vector]) -> Boundary {
  claim every corner in result.corners { points.has(corner) }

  Boundary.around(points) else panic("the first patch isn't one line")
}

// Trees that are near each other share a patch. The patches are in order of their first.
fn split_into_patches(trees: [Vector], steps: Steps) -> List<List<Vector>> {
  claim every patch in result {
    every tree in patch { trees.has(tree) }
  }

  gaps = near_gaps(steps)
  var left = Set.of(trees), patches = List<List<Vector>>()
  for first in trees {
    if not left.swap_remove(first) { continue }

    var patch: List<Vector> = [first], done = 0
    while done < patch.size {
      tree = patch[done]
      for gap in gaps {
        other = tree.plus(gap)
        if left.swap_remove(other) { patch.push(other) }
      }

      done += 1
    }

    patches.push(patch)
  }

  patches
}
