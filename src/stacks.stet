// Proposes the steps of the largest stacks. A run is an unbroken line of evenly spaced trees, and a
// stack is a series of runs side by side on one grid, such as a block or one row of each bed. Each
// is measured by itself, so it's found even if its steps are rare in the plan as a whole.
import ./grid { Steps, are_shortest, shortest_steps }
import ./nearby
import ./vector { Vector }

// Among beds of three rows, this many reach the same row of the next bed.
const neighbors_per_run = 8
const stacked_steps_tried = 8

// For each step, the trees from which to follow a run of it.
pub type Leads { by_step: Map<Vector, List<Vector>> }

pub fn Leads.new() -> Leads { Leads { by_step: Map() } }

// `nearest` leads to the tree's neighbors, from the nearest. Only the first is followed.
pub fn Leads.add(edit self, tree: Vector, nearest: [Vector]) {
  step = nearest.first() else return
  @by_step.get_or_insert(step.forward(), []).push(tree)
}

// The size of each run, by its middle tree.
type Runs = Map<Vector, Int>

// The size of the largest stack that has each pair of steps.
type Largest = Map<Steps, Int>

// Returns them from the largest stack, and then from the shortest steps.
pub fn stacked_steps(trees: [Vector], take leads: Leads) -> List<Steps> {
  claim every steps in result { are_shortest(steps) }

  // A tree's nearest neighbor may be across its bed. Those short runs stand side by side along the
  // bed, so a second round follows the step from each run to the nearest.
  standing = Set.of(trees)
  var largest = Largest()
  for _ in 0..2 {
    followed = replace(edit leads, Leads())
    for along, starts in followed.by_step {
      stack_up(runs_through(starts, along, standing), along, edit largest, edit leads)
    }
  }

  var ranked = largest.entry_list()
  ranked.sort_by(entry => (-entry.value, entry.key.along.rank(), entry.key.across.rank()))
  ranked.first_items(stacked_steps_tried).map(entry => entry.key)
}

fn runs_through(starts: [Vector], along: Vector, standing: Set<Vector>) -> Runs {
  var runs = Runs(), seen = Set<Vector>()
  for start in starts {
    if seen.has(start) { continue }

    var first = start, size = 0
    while standing.has(first.minus(along)) { first = first.minus(along) }
    while standing.has(first.plus(along.times(size))) {
      seen.add(first.plus(along.times(size)))
      size += 1
    }

    runs[first.plus(along.times(size / 2))] = size
  }

  runs
}

// Puts each run on the stacks of those near it that are to the right of `along`.
fn stack_up(runs: Runs, along: Vector, edit largest: Largest, edit leads: Leads) {
  proved require every steps, _ in largest { are_shortest(steps) }
  claim every steps, _ in largest { are_shortest(steps) }

  middles = runs.keys().sorted_by(middle => along.cross(middle))
  index = nearby.Index.of(middles)
  var size_up_to = Map<(Vector, Steps), Int>()
  for middle in middles {
    nearest = index.nearest(middle, neighbors_per_run)
    leads.add(middle, nearest)
    for gap in nearest {
      if along.cross(gap) >= 0 { continue }

      // If the grid has two shorter steps, these runs only cross its rows and positions.
      steps = shortest_steps(along, gap) else panic("the gap leaves the run's line")
      if along != steps.along and along != steps.across { continue }

      // Both count as the shorter, so that a long hedge lends nothing to a row beside it.
      previous = middle.plus(gap)
      width = min(runs[middle], runs[previous])
      size = max(size_up_to.get((previous, steps)) else 0, width) + width
      raise(edit size_up_to.get_or_insert((middle, steps), size), size)
      raise(edit largest.get_or_insert(steps, size), size)
    }
  }
}

fn raise(edit most: Int, size: Int) { most = max(most, size) }
