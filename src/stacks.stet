// Proposes the steps of the largest stacks. A run is an unbroken line of evenly spaced trees, and a
// stack is a series of runs side by side on one grid, such as a block or one row of each bed. Each
// is measured by itself, so it's found even if its steps are rare in the plan as a whole.
import ./grid { Steps, are_shortest, shortest_steps }
import ./nearby
import ./vector { Vector }

// Among beds of three rows, this many reach the same row of the next bed.
const neighbors_per_run = 8
const stacked_steps_tried = 8

// For each step, the trees from which to follow a run of it.
pub type Leads { by_step: Map<Vector, List<Vector>> }

pub fn Leads.new() -> Leads { Leads { by_step: Map() } }

pub fn Leads.add(edit self, tree: Vector, step: Vector) {
  @by_step.get_or_insert(step.forward(), []).push(tree)
}

// Some runs of one step. Each is known by its middle tree, and they're in order from right to left.
type Runs { along: Vector, middles: List<Vector>, sizes: Map<Vector, Int>, index: nearby.Index }

// The stacks of some runs. For each run and pair of steps, it has the largest that ends there.
type Stacks { runs: read Runs, size_up_to: Map<(Vector, Steps), Int> = Map() }

// The size of the largest stack that has each pair of steps.
type Largest = Map<Steps, Int>

// Follows the leads, and the `commonest` difference from every tree. Returns the steps from the
// largest stack, and then from the shortest.
pub fn stacked_steps(trees: [Vector], take leads: Leads, commonest: Vector) -> List<Steps> {
  claim every steps in result { are_shortest(steps) }

  // Where beds are close together, every tree's nearest neighbor may be in another row.
  for tree in trees { leads.add(tree, commonest) }

  standing = Set.of(trees)
  var largest = Largest(), between_runs = Leads()
  for along, starts in take leads.by_step {
    runs = Runs.through(starts, along, standing)
    var stacks = Stacks { runs }
    for middle in runs.middles {
      gaps = runs.gaps_from(middle)
      stacks.add(middle, gaps, edit largest)
      if gaps.first() is some(step) { between_runs.add(middle, step) }
    }
  }

  // A tree's nearest neighbor may be across its bed. Those short runs stand side by side along the
  // bed, so a second round follows the step from each run to the nearest.
  for along, starts in between_runs.by_step {
    runs = Runs.through(starts, along, standing)
    var stacks = Stacks { runs }
    for middle in runs.middles { stacks.add(middle, runs.gaps_from(middle), edit largest) }
  }

  var ranked = largest.entry_list()
  ranked.sort_by(entry => (-entry.value, entry.key.along.rank(), entry.key.across.rank()))
  ranked.first_items(stacked_steps_tried).map(entry => entry.key)
}

fn Runs.through(starts: [Vector], along: Vector, standing: Set<Vector>) -> Runs {
  var sizes = Map<Vector, Int>(), seen = Set<Vector>()
  for start in starts {
    if seen.has(start) { continue }

    var first = start, size = 0
    while standing.has(first.minus(along)) { first = first.minus(along) }
    while standing.has(first.plus(along.times(size))) {
      seen.add(first.plus(along.times(size)))
      size += 1
    }

    sizes[first.plus(along.times(size / 2))] = size
  }

  middles = sizes.keys().sorted_by(middle => along.cross(middle))
  index = nearby.Index.of(middles)
  Runs { along, middles, sizes, index }
}

// The differences from one run's middle to those of the nearest others, from the nearest.
fn Runs.gaps_from(self, middle: Vector) -> List<Vector> {
  @index.nearest(middle, neighbors_per_run)
}

// Puts a run on the stacks of those at its `gaps` that are to its right, so add them in order.
fn Stacks.add(edit self, middle: Vector, gaps: [Vector], edit largest: Largest) {
  proved require every steps, _ in largest { are_shortest(steps) }
  claim every steps, _ in largest { are_shortest(steps) }

  along = @runs.along
  for gap in gaps {
    if along.cross(gap) >= 0 { continue }

    // If the grid has two shorter steps, these runs only cross its rows and positions.
    steps = shortest_steps(along, gap) else panic("the gap leaves the run's line")
    if along != steps.along and along != steps.across { continue }

    // Both count as the shorter, so that a long hedge lends nothing to a row beside it.
    previous = middle.plus(gap)
    width = min(@runs.sizes[middle], @runs.sizes[previous])
    size = max(@size_up_to.get((previous, steps)) else 0, width) + width
    raise(edit @size_up_to.get_or_insert((middle, steps), size), size)
    raise(edit largest.get_or_insert(steps, size), size)
  }
}

fn raise(edit most: Int, size: Int) { most = max(most, size) }
