// Finds the patches that a grid's trees stand in, and the empty lanes between those.
import ./boundary { Boundary }
import ./grid { Grid, Offset, Steps, is_independent, leads_to }
import ./vector { Vector }

part proofs/patches

// Trees are near each other if they're within this many of each step.
const near_reach = 2

// The other point is within two rows and two positions of the tree, on its grid.
spec fn is_near(tree: Vector, steps: Steps, other: Vector) -> Bool {
  other != tree and any offset: Offset {
    -2 <= offset.rows <= 2
      and -2 <= offset.positions <= 2
      and leads_to(Grid { origin: tree, steps }, offset.rows, offset.positions, other)
  }
}

pub spec fn has_neighbor(tree: Vector, steps: Steps, trees: [Vector]) -> Bool {
  opaque
  any other in trees { is_near(tree, steps, other) }
}

// The differences from any spot to the others that are near it.
fn near_gaps(steps: Steps) -> List<Vector> {
  claim every tree: Vector {
    every other: Vector {
      is_near(tree, steps, other) == any gap in result { is_gap(gap, tree, other) }
    }
  }

  var gaps = List<Vector>()
  for rows in -near_reach..near_reach + 1 {
    invariant lead_only_near(gaps, steps) and reach_up_to(gaps, steps, rows, -2)

    for positions in -near_reach..near_reach + 1 {
      invariant lead_only_near(gaps, steps) and reach_up_to(gaps, steps, rows, positions)

      gap = steps.walk(Offset { rows, positions })
      if gap.x != 0 or gap.y != 0 { gaps.push(gap) }
    }
  }

  gaps
}

// Keeps the members that have a standing tree near them.
pub fn without_remote(
  members: [Vector],
  steps: Steps,
  standing: Set<Vector>,
  trees: ProofOnly<[Vector]>,
) -> List<Vector> {
  proved require every point: Vector { standing.has(point) == trees.has(point) }
  claim result == members.filter(tree => has_neighbor(tree, steps, trees))

  gaps = near_gaps(steps)
  prove every tree in members {
    has_neighbor(tree, steps, trees) == has_tree_at_gap(tree, gaps, standing)
  }

  members.filter(tree => not is_remote(tree, gaps, standing))
}

fn is_remote(tree: Vector, gaps: [Vector], standing: Set<Vector>) -> Bool {
  claim result == not has_tree_at_gap(tree, gaps, standing)

  not gaps.any(gap => standing.has(tree.plus(gap)))
}

// Some rows or positions, including both ends.
pub data Span { low: Int, high: Int }

fn Span.of(numbers: [Int]) -> Span {
  low = numbers.min() else panic("a patch has trees")
  high = numbers.max() else panic("a patch has trees")
  Span { low, high }
}

fn Span.width(self) -> Int { @high - @low + 1 }

// A patch that's one line has its two ends as corners.
pub data Patch { size: Int, corners: List<Vector>, rows: Span, positions: Span }

fn Patch.of(trees: [Vector], grid: Grid) -> Patch {
  proved require is_independent(grid.steps)
  claim every corner in result.corners { trees.has(corner) }

  corners = Boundary.around(trees)?.corners else [trees.min(), trees.max()].filter_map(end => end)
  offsets = corners.map(corner => grid.locate(corner) else panic("a patch is on its grid"))
  rows = Span.of(offsets.map(offset => offset.rows))
  positions = Span.of(offsets.map(offset => offset.positions))
  Patch { size: trees.size, corners, rows, positions }
}

pub spec fn are_among(patches: [Patch], trees: [Vector]) -> Bool {
  every patch in patches {
    every corner in patch.corners { trees.has(corner) }
  }
}

// Returns the patches from the largest, or no patches if the trees don't split. The trees have to
// be on the grid.
pub fn split_into_patches(trees: [Vector], grid: Grid) -> List<Patch> {
  proved require is_independent(grid.steps)
  claim are_among(result, trees)

  groups = group_near_trees(trees, grid.steps)
  if groups.size < 2 { return [] }

  var patches = groups.map(group => Patch.of(group, grid))
  patches.sort_by(patch => -patch.size)
  patches
}

// Trees that are near each other share a group. The groups are in order of their first.
fn group_near_trees(trees: [Vector], steps: Steps) -> List<List<Vector>> {
  claim every group in result {
    every tree in group { trees.has(tree) }
  }

  gaps = near_gaps(steps)
  var left = Set.of(trees), groups = List<List<Vector>>()
  for first in trees {
    if not left.swap_remove(first) { continue }

    var group: List<Vector> = [first], done = 0
    while done < group.size {
      tree = group[done]
      for gap in gaps {
        other = tree.plus(gap)
        if left.swap_remove(other) { group.push(other) }
      }

      done += 1
    }

    groups.push(group)
  }

  groups
}

// Parts the patches at each lane that's over half as wide as the widest, and keeps their order.
// Returns no parts if there's no lane.
pub fn split_at_lanes(patches: [Patch]) -> List<List<Patch>> {
  claim every part in result {
    every patch in part { patches.has(patch) }
  }

  var rows = lanes_between(patches.map(patch => patch.rows))
  var positions = lanes_between(patches.map(patch => patch.positions))
  widest = (rows + positions).map(lane => lane.width()).max() else return []
  rows.retain(lane => 2 * lane.width() > widest)
  positions.retain(lane => 2 * lane.width() > widest)
  patches
    .group_by(patch => (lanes_before(rows, patch.rows), lanes_before(positions, patch.positions)))
    .values()
}

// The gaps that none of the spans reaches into, from the lowest.
fn lanes_between(take spans: List<Span>) -> List<Span> {
  spans.sort_by(span => span.low)
  var lanes = List<Span>(), reached = spans.first()?.high else return []
  for span in spans {
    if span.low > reached + 1 { lanes.push(Span { low: reached + 1, high: span.low - 1 }) }
    reached = max(reached, span.high)
  }

  lanes
}

fn lanes_before(lanes: [Span], span: Span) -> Int {
  lanes.partition_point(lane => lane.high < span.low)
}
