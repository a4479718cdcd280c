// Proposes pairs of steps, from the differences that are common between nearby trees.
import ./grid { Steps, are_shortest, shortest_steps }
import ./nearby
import ./vector { Vector }

const neighbors_per_tree = 8
const neighbor_steps_tried = 12
const row_steps_tried = 4

// Returns each proposed grid's shortest steps once. There are none only if the trees, which have to
// be distinct, are all in one line.
pub fn candidate_steps(trees: [Vector]) -> List<Steps> {
  claim every steps in result { are_shortest(steps) }

  var differences = commonest(neighbor_differences(trees), neighbor_steps_tried)
  along = differences.first() else return []
  for step in commonest(row_differences(trees, along), row_steps_tried) {
    differences.push_unique(step)
  }

  var candidates = List<Steps>()
  for at, first in differences {
    for second in differences[..at] {
      if shortest_steps(first, second) is some(steps) { candidates.push_unique(steps) }
    }
  }

  candidates
}

// How often each difference was seen. A difference and its opposite count as one.
type Tally = Map<Vector, Int>

fn commonest(tally: Tally, count: Size) -> List<Vector> {
  var steps = tally.entry_list()
  steps.sort_by(entry => (-entry.value, entry.key.rank()))
  steps.first_items(count).map(entry => entry.key)
}

fn neighbor_differences(trees: [Vector]) -> Tally {
  index = nearby.Index.of(trees)
  var tally = Tally()
  for tree in trees {
    for difference in index.nearest(tree, neighbors_per_tree) {
      tally.increment(difference.forward())
    }
  }

  tally
}

// In a hedgerow planting, all of a tree's nearest neighbors are in its own row. So this also counts
// the difference from each tree to the nearest one in the next line that runs `along`.
fn row_differences(trees: [Vector], along: Vector) -> Tally {
  // Lone strays between two rows would hide the rows from each other.
  standing = Set.of(trees)
  in_rows = trees.filter(tree => standing.has(tree.plus(along)) or standing.has(tree.minus(along)))
  tally = line_differences(in_rows, along)
  if tally.is_empty() { line_differences(trees, along) } else { tally }
}

fn line_differences(trees: [Vector], along: Vector) -> Tally {
  in_order = trees.sorted_by(tree => (along.cross(tree), along.dot(tree)))
  lines = in_order.chunks_by(tree => along.cross(tree))
  var tally = Tally()
  for at in 1..lines.size {
    next = lines[at]
    for tree in lines[at - 1] {
      ahead = next.partition_point(other => along.dot(other) < along.dot(tree))
      beside = next[max(ahead - 1, 0)..min(ahead + 1, next.size)]
      nearest = beside.min_by(other => other.minus(tree).rank()) else panic("a line has a tree")
      tally.increment(nearest.minus(tree).forward())
    }
  }

  tally
}
