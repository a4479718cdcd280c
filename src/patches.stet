// Outlines the main part of a grid's trees, without any patches of them that lie far from the rest.
import ./boundary { Boundary }
import ./fit { remote_beyond, unexplained_cost, vacancy_cost }
import ./grid { Grid, Offset, Steps, is_independent }
import ./vector { Vector }

type Patch = List<Vector>

// Begins with the largest patch that isn't one line, takes in the others from the nearest, and
// stops where that's cheapest. Returns none if there's no such patch, or if it takes them all in.
// The trees have to be on the grid.
pub fn main_outline(trees: [Vector], grid: Grid) -> Boundary? {
  proved require is_independent(grid.steps)
  claim if result is some(main) {
    every corner in main.corners { trees.has(corner) }
  }

  var patches = split_into_patches(trees, grid.steps)
  if patches.size < 2 { return none }

  patches.sort_by(patch => -patch.size)
  largest = patches.remove(try patches.find_where(patch => Boundary.around(patch) is not none))
  var outline = outline_of(largest)

  // The nearest patch is the one that would widen the outline least.
  var others =
    patches.map(patch => (outline_of(copy outline.corners + patch).count_spots(grid), patch))
  others.sort_by(other => other.0)

  var taken = largest.size, best = outline, best_taken = taken
  var least = estimated_cost(outline, grid, taken, trees.size)
  prove every other in others {
    every tree in other.1 { trees.has(tree) }
  }

  for (_, patch) in others {
    invariant every corner in outline.corners { trees.has(corner) }

    outline = outline_of(outline.corners + patch)
    taken += patch.size
    cost = estimated_cost(outline, grid, taken, trees.size)
    if cost <= least { (least, best, best_taken) = (cost, outline, taken) }
  }

  if best_taken == trees.size { none } else { best }
}

// Only the trees that were taken in count as planted, though the outline may hold others.
fn estimated_cost(outline: Boundary, grid: Grid, taken: Int, total: Int) -> i128 {
  proved require is_independent(grid.steps)

  vacancy_cost * (outline.count_spots(grid) - taken) + unexplained_cost * (total - taken)
}

// The points include the largest patch's corners.
fn outline_of(points: [Vector]) -> Boundary {
  claim every corner in result.corners { points.has(corner) }

  Boundary.around(points) else panic("the largest patch isn't one line")
}

// Trees that aren't remote from each other share a patch. The patches are in order of their first.
fn split_into_patches(trees: [Vector], steps: Steps) -> List<Patch> {
  claim every patch in result {
    every tree in patch { trees.has(tree) }
  }

  var left = Set.of(trees), patches = List<Patch>()
  for first in trees {
    if not left.swap_remove(first) { continue }

    var patch: Patch = [first], done = 0
    while done < patch.size {
      grid = Grid { origin: patch[done], steps }
      for rows in -remote_beyond..=remote_beyond {
        for positions in -remote_beyond..=remote_beyond {
          other = grid.spot(Offset { rows, positions })
          if left.swap_remove(other) { patch.push(other) }
        }
      }

      done += 1
    }

    patches.push(patch)
  }

  patches
}
