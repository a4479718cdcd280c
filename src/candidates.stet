// Proposes pairs of steps, from the differences that are common between nearby trees.
import ./boundary { is_one_line, twice_area }
import ./grid { Steps, are_shortest, exact_cross, shortest_steps }
import ./nearby
import ./vector { Vector }

part proofs/candidates

const neighbors_per_tree = 8
const neighbor_steps_tried = 12
const row_steps_tried = 4

// Returns each proposed grid's shortest steps once. There are none only if the trees, which have to
// be distinct, are all in one line.
pub fn candidate_steps(trees: [Vector]) -> List<Steps> {
  claim every steps in result { are_shortest(steps) }
  claim result.is_empty() == is_one_line(trees)

  var differences = commonest(neighbor_differences(trees), neighbor_steps_tried)
  along = differences.first() else return []
  row_steps = commonest(row_differences(trees, along), row_steps_tried)
  for at, step in row_steps {
    invariant every it in differences { is_difference(it, trees) }
    invariant differences.has(along) and (at == 0 or differences.has(row_steps[0]))

    differences.push_unique(step)
  }

  proof if row_steps.is_empty() { level_trees_are_one_line(trees, along) }
  prove every first in differences {
    every second in differences {
      if is_one_line(trees) { exact_cross(first, second) == 0 }
    }
  } by {
    one_line_has_one_direction(trees, first, second)
  }

  reduced_pairs(differences)
}

fn reduced_pairs(differences: [Vector]) -> List<Steps> {
  claim every steps in result { are_shortest(steps) }
  claim result.is_empty() == are_parallel(differences)

  var candidates = List<Steps>()
  for at, first in differences {
    for done, second in differences[..at] {
      invariant candidates.is_empty()
        == (are_parallel(differences[..at])
          and every it in differences[..done] { exact_cross(first, it) == 0 })

      if shortest_steps(first, second) is some(steps) { candidates.push_unique(steps) }
    }
  }

  candidates
}

// How often each difference was seen. A difference and its opposite count as one.
type Tally = Map<Vector, Int>

fn commonest(tally: Tally, count: Size) -> List<Vector> {
  claim every step in result { tally.has(step) }
  claim result.size == min(count, tally.size)

  var steps = tally.entry_list()
  steps.sort_by(entry => (-entry.value, entry.key.rank()))
  steps.first_items(count).map(entry => entry.key)
}

fn neighbor_differences(trees: [Vector]) -> Tally {
  claim has_differences(result, trees)
  claim if result.is_empty() {
    every a in trees { a == trees[0] }
  }

  index = nearby.Index.of(trees)
  var tally = Tally()
  for tree in trees {
    spec was_empty = tally.is_empty()
    nearest = index.nearest(tree, neighbors_per_tree)
    for done, difference in nearest {
      invariant has_differences(tally, trees)
      invariant tally.is_empty() == (was_empty and done == 0)

      tally.increment(difference.forward())
    }
  }

  tally
}

// In a hedgerow planting, all of a tree's nearest neighbors are in its own row. So this also counts
// the difference from each tree to the nearest one in the next line that runs `along`.
fn row_differences(trees: [Vector], along: Vector) -> Tally {
  claim has_differences(result, trees) and leave_the_line(result, along)
  claim if result.is_empty() { are_level(trees, along) }

  // Lone strays between two rows would hide the rows from each other.
  standing = Set.of(trees)
  in_rows = trees.filter(tree => standing.has(tree.plus(along)) or standing.has(tree.minus(along)))
  tally = line_differences(in_rows, along)
  if tally.is_empty() { line_differences(trees, along) } else { tally }
}

fn line_differences(trees: [Vector], along: Vector) -> Tally {
  claim has_differences(result, trees) and leave_the_line(result, along)
  claim if result.is_empty() { are_level(trees, along) }

  in_order = trees.sorted_by(tree => (along.cross(tree), along.dot(tree)))
  lines = in_order.chunks_by(tree => along.cross(tree))
  prove every line in lines { line.size > 0 }
  prove every line in lines {
    every tree in line { trees.has(tree) }
  }

  prove every line in lines {
    every tree in line { along.cross(tree) == along.cross(line[0]) }
  }

  prove every at in 1..lines.size { along.cross(lines[at - 1][0]) != along.cross(lines[at][0]) }
  prove if lines.size <= 1 { are_level(trees, along) }
  var tally = Tally()
  for at in 1..lines.size {
    invariant has_differences(tally, trees) and leave_the_line(tally, along)
    invariant at == 1 or not tally.is_empty()

    next = lines[at]
    for done, tree in lines[at - 1] {
      invariant has_differences(tally, trees) and leave_the_line(tally, along)
      invariant done == 0 or not tally.is_empty()

      ahead = next.partition_point(other => along.dot(other) < along.dot(tree))
      beside = next[max(ahead - 1, 0)..min(ahead + 1, next.size)]
      nearest = beside.min_by(other => other.minus(tree).rank()) else panic("a line has a tree")
      prove next.has(nearest)
      prove exact_cross(along, tree) != exact_cross(along, nearest)
      step = nearest.minus(tree).forward()
      proof is_either_way(step, tree, nearest, trees)
      prove exact_cross(along, step) != 0
      tally.increment(step)
    }
  }

  tally
}
