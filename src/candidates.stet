// Proposes pairs of steps, from the differences that are common between nearby trees, and then from
// the largest stacks.
import ./boundary { is_one_line, twice_area }
import ./grid { Steps, are_shortest, exact_cross, shortest_steps }
import ./nearby
import ./stacks { Leads, stacked_steps }
import ./vector { Vector }

part proofs/candidates

const neighbors_per_tree = 8
const neighbor_steps_tried = 12
const row_steps_tried = 4

// How often each difference was seen. A difference and its opposite count as one.
type Tally = Map<Vector, Int>

// Finding each tree's nearest neighbors is slow, so it's done once. This has the differences to all
// of them, and a lead to the nearest.
data Neighbors { tally: Tally, leads: Leads }

// Returns each proposed grid's shortest steps once. There are none only if the trees, which have to
// be distinct, are all in one line. These are stages 1 to 3 in README.md.
pub fn candidate_steps(trees: [Vector]) -> List<Steps> {
  claim every steps in result { are_shortest(steps) }
  claim result.is_empty() == is_one_line(trees)

  Neighbors { tally, leads } = take Neighbors.of(trees)
  differences = common_differences(trees, tally)

  var candidates = reduced_pairs(differences)
  if candidates.is_empty() { return [] }

  for steps in stacked_steps(trees, leads, differences[0]) { candidates.push_unique(steps) }
  candidates
}

fn Neighbors.of(trees: [Vector]) -> Neighbors {
  claim is_neighbor_tally(result.tally, trees)

  index = nearby.Index.of(trees)
  var tally = Tally(), leads = Leads()
  for tree in trees {
    spec was_empty = tally.is_empty()
    nearest = index.nearest(tree, neighbors_per_tree)
    if nearest.first() is some(step) { leads.add(tree, step) }
    for done, difference in nearest {
      invariant has_differences(tally, trees)
      invariant tally.is_empty() == (was_empty and done == 0)

      tally.increment(difference.forward())
    }
  }

  Neighbors { tally, leads }
}

// Returns the commonest differences between neighbors, from the commonest, and then between rows.
fn common_differences(trees: [Vector], take between_neighbors: Tally) -> List<Vector> {
  proved require is_neighbor_tally(between_neighbors, trees)
  claim are_parallel(result) == is_one_line(trees)

  var differences = commonest(between_neighbors, neighbor_steps_tried)
  along = differences.first() else return []
  row_steps = commonest(row_differences(trees, along), row_steps_tried)
  for at, step in row_steps {
    invariant every it in differences { is_difference(it, trees) }
    invariant differences.has(along) and (at == 0 or differences.has(row_steps[0]))

    differences.push_unique(step)
  }

  proof if row_steps.is_empty() { level_trees_are_one_line(trees, along) }
  prove every first in differences {
    every second in differences {
      if is_one_line(trees) { exact_cross(first, second) == 0 }
    }
  } by {
    one_line_has_one_direction(trees, first, second)
  }

  differences
}

// A tally may be large, so this takes it, to free it early.
fn commonest(take tally: Tally, count: Size) -> List<Vector> {
  claim every step in result { (old tally).has(step) }
  claim result.size == min(count, (old tally).size)

  var steps = tally.entry_list()
  steps.sort_by(entry => (-entry.value, entry.key.rank()))
  steps.first_items(count).map(entry => entry.key)
}

// In a hedgerow planting, all of a tree's nearest neighbors are in its own row. So this also counts
// differences between the lines of trees that run `along`.
fn row_differences(trees: [Vector], along: Vector) -> Tally {
  claim has_differences(result, trees) and leave_the_line(result, along)
  claim if result.is_empty() { are_level(trees, along) }

  // A lone tree is no sign of a row.
  standing = Set.of(trees)
  in_rows = trees.filter(tree => standing.has(tree.plus(along)) or standing.has(tree.minus(along)))
  tally = line_differences(in_rows, along)
  if tally.is_empty() { line_differences(trees, along) } else { tally }
}

// Each line looks to either side for the next that has at least as many trees. So a row sees past
// any shorter lines of strays to the next row, or else that row sees it.
fn line_differences(trees: [Vector], along: Vector) -> Tally {
  claim has_differences(result, trees) and leave_the_line(result, along)
  claim if result.is_empty() { are_level(trees, along) }

  in_order = trees.sorted_by(tree => (along.cross(tree), along.dot(tree)))
  lines = in_order.chunks_by(tree => along.cross(tree))
  prove every line in lines { line.size > 0 }
  prove every line in lines {
    every tree in line { trees.has(tree) }
  }

  prove every line in lines {
    every tree in line { along.cross(tree) == along.cross(line[0]) }
  }

  proof runs_rise(in_order, tree => along.cross(tree))
  prove if lines.size <= 1 { are_level(trees, along) }
  var tally = Tally()
  for at, line in lines {
    invariant has_differences(tally, trees) and leave_the_line(tally, along)
    invariant if tally.is_empty() {
      at == 0 or lines.size == 1 or (at == 1 and lines[1].size < lines[0].size)
    }

    if lines[..at].last_where(other => other.size >= line.size) is some(previous) {
      count_differences(edit tally, line, previous, along, proof_only(trees))
    }

    if lines[at + 1..].first_where(other => other.size >= line.size) is some(next) {
      count_differences(edit tally, line, next, along, proof_only(trees))
    }
  }

  tally
}

// Counts the difference from each tree of one line to the nearest in another. Both run `along`.
fn count_differences(
  edit tally: Tally,
  from: [Vector],
  to: [Vector],
  along: Vector,
  trees: ProofOnly<[Vector]>,
) {
  proved require has_differences(tally, trees) and leave_the_line(tally, along)
  proved require every tree in from {
    every other in to {
      trees.has(tree) and trees.has(other) and exact_cross(along, tree) != exact_cross(along, other)
    }
  }

  claim has_differences(tally, trees) and leave_the_line(tally, along)
  claim from.is_empty() or not tally.is_empty()

  for tree in from {
    ahead = to.partition_point(other => along.dot(other) < along.dot(tree))
    beside = to[max(ahead - 1, 0)..min(ahead + 1, to.size)]
    nearest = beside.min_by(other => other.minus(tree).rank()) else panic("a line has a tree")
    prove exact_cross(along, tree) != exact_cross(along, nearest)
    step = nearest.minus(tree).forward()
    proof is_either_way(step, tree, nearest, trees)
    tally.increment(step)
  }
}

fn reduced_pairs(differences: [Vector]) -> List<Steps> {
  claim every steps in result { are_shortest(steps) }
  claim result.is_empty() == are_parallel(differences)

  var candidates = List<Steps>()
  for at, first in differences {
    for done, second in differences[..at] {
      invariant candidates.is_empty()
        == (are_parallel(differences[..at])
          and every it in differences[..done] { exact_cross(first, it) == 0 })

      if shortest_steps(first, second) is some(steps) { candidates.push_unique(steps) }
    }
  }

  candidates
}
