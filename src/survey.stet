// Numbers the chosen grid's spots, and accounts for every tree.
import ./boundary { find_triangle, is_one_line }
import ./candidates { candidate_steps }
import ./fit {
  Fit, best_fit, is_measured, may_be_reported_within, moved_grid_is_judged_alike, none_is_better,
  unexplained_count, vacancy_count,
}
import ./grid { Grid, Offset, are_shortest, is_independent, is_on_grid, leads_to, times_reached }
import ./plan { Plan, order_is_forgotten }
import ./region { Region, is_in, is_spot_in }
import ./vector { Vector, filter_counts, list_counts_points }

part proofs/survey

// Rows and positions count from 1, at the grid's origin.
pub data Spot { row: Int, position: Int, point: Vector }

// The spots are in order of row and then position, and the other trees in order of x and then y.
pub data Survey {
  grid: Grid,
  region: Region,
  planted: List<Spot>,
  vacant: List<Spot>,
  strays: List<Vector>,
  outside: List<Vector>,
  is_doubtful: Bool,
}

pub table NoGrid | message: Str {
  too_few_trees  | "a grid needs at least three trees within the boundary"
  one_line       | "the trees are all in one line, so there's no step from row to row"
  no_pattern     | "no grid explains these trees"
  sparse_region  | "no grid explains these trees and fills over a third of the boundary; try a closer one, or none"
}

// Without this tree, the planted ones would be in one line.
spec fn rests_on(planted: [Vector], tree: Vector) -> Bool {
  planted.has(tree) and is_one_line(planted.filter(other => other != tree))
}

// Returns the planted tree that the grid rests on, if there is one. Of several, it's the first by x
// and then y.
pub fn Survey.sole_support(self) -> Vector? {
  spec planted = @planted.map(spot => spot.point)
  claim if result is some(tree) { rests_on(planted, tree) }
  claim every tree in planted {
    if rests_on(planted, tree) { result is some(named) and named <= tree }
  }

  // Any other tree would leave these three standing.
  trees = @planted.map(spot => spot.point)
  (a, b, c) = find_triangle(trees) else panic("a grid's planted trees aren't in one line")
  [a, b, c].filter(tree => find_triangle(trees.filter(other => other != tree)) is none).min()
}

spec fn is_numbered_exactly(spot: Spot, grid: Grid) -> Bool {
  leads_to(grid, spot.row - 1, spot.position - 1, spot.point)
}

spec fn are_vacancies(vacant: [Spot], trees: [Vector], region: Region, grid: Grid) -> Bool {
  every point: Vector {
    vacant.count(spot => spot.point == point)
      == if is_spot_in(region, grid, point) and not trees.has(point) { 1 } else { 0 }
  }
}

spec fn is_searched(tree: Vector, given: Region?) -> Bool {
  if given is some(region) { is_in(region, tree) } else { true }
}

spec fn searched_trees(trees: [Vector], given: Region?) -> [Vector] {
  trees.filter(tree => is_searched(tree, given))
}

spec fn is_stray(tree: Vector, grid: Grid, given: Region?) -> Bool {
  is_searched(tree, given) and not is_on_grid(grid, tree)
}

// The listed trees that count against the grid. Those beyond a given region don't.
spec fn unexplained_listed(survey: Survey, given: Region?) -> Int {
  survey.strays.size + if given is none { survey.outside.size } else { 0 }
}

spec fn times_reported(survey: Survey, tree: Vector) -> Int {
  survey.planted.count(spot => spot.point == tree)
    + survey.strays.count_of(tree)
    + survey.outside.count_of(tree)
}

// The trees' order doesn't change the survey, or the reason for refusing it. Nor does the order of
// a convex boundary's corners, since by `corner_order_is_forgotten` they give the same boundary.
pub proof fn order_changes_nothing(trees: [Vector], same_trees: [Vector], given: Region?) {
  require is_permutation(trees, same_trees)

  claim if survey(Plan.of(trees), given) returns found {
    survey(Plan.of(same_trees), given) == found
  }

  claim if survey(Plan.of(trees), given) fails reason {
    survey(Plan.of(same_trees), given) fails same_reason and same_reason == reason
  }

  order_is_forgotten(trees, same_trees)
}

// Trees outside a `given` region have no say in the grid. The claims begin with rules 1 to 5 of
// NOTES.md, and `order_changes_nothing` has the survey's part of rule 6.
pub fn survey(plan: Plan, given: Region? = none) -> Survey {
  spec searched = searched_trees(plan.trees, given)

  // Rule 1: each spot is exactly where its row and position say.
  claim if succeeds {
    (every spot in result.planted { is_numbered_exactly(spot, result.grid) })
      and (every spot in result.vacant { is_numbered_exactly(spot, result.grid) })
  }

  // Rule 2: no tree is lost, repeated or made up.
  claim if succeeds {
    every tree: Vector { times_reported(result, tree) == plan.trees.count_of(tree) }
  }

  // Rule 2: each tree is in the right list, so nobody is sent to fell one that's on the grid.
  claim if succeeds {
    (every spot in result.planted { is_in(result.region, spot.point) })
      and result.strays == plan.trees.filter(tree => is_stray(tree, result.grid, given))
      and (every tree in result.outside { not is_in(result.region, tree) })
  }

  // Rule 2: a tree is outside a given region exactly if it isn't in it, even if it's on the grid.
  claim if succeeds and given is some(region) {
    every tree in plan.trees { result.outside.has(tree) == not is_in(region, tree) }
  }

  // Rule 3: the vacancies are the spots in the region that have no tree, once each. So nobody is
  // sent to plant where a tree stands.
  claim if succeeds {
    are_vacancies(result.vacant, plan.trees, result.region, result.grid)
  }

  // Rule 4: no shorter steps give the same grid.
  claim if succeeds { are_shortest(result.grid.steps) }

  // Rule 5: charged for what's listed, the grid is the cheapest that was proposed, and explains the
  // most trees of any that are as cheap.
  claim if succeeds {
    unexplained = unexplained_listed(result, given)
    candidate_steps(searched).has(result.grid.steps)
      and none_is_better(
        candidate_steps(searched),
        searched,
        given,
        2 * unexplained + result.vacant.size,
        unexplained,
      )
  }

  // Rule 5: that's a fair comparison, since what's listed is what any grid is charged for.
  claim if succeeds {
    result.vacant.size == vacancy_count(searched, result.region, result.grid)
      and unexplained_listed(result, given)
        == unexplained_count(searched, result.region, result.grid)
  }

  // The region is the given one, or else an outline of the grid's own trees. By rule 5, it leaves
  // some of them out only if that's cheaper.
  claim if succeeds {
    may_be_reported_within(result.region, searched, result.grid, given)
  }

  // The grid fills over a third of its spots. It's doubtful exactly if it leaves over a third of
  // the trees unexplained.
  claim if succeeds {
    result.vacant.size < 2 * result.planted.size
      and result.is_doubtful == (3 * unexplained_listed(result, given) > searched.size)
  }

  // It refuses only for the reason that it gives, so any grid that's worth reporting is found.
  claim (fails :too_few_trees) == (searched.size < 3)
  claim (fails :one_line) == (searched.size >= 3 and is_one_line(searched))
  claim if fails :no_pattern or fails :sparse_region {
    none_is_better(candidate_steps(searched), searched, given, 2 * searched.size, 0)
      and (fails :sparse_region) == (given is not none)
  }

  trees = plan.trees.filter(tree => not is_shut_out(tree, given))
  prove trees == plan.trees.filter(tree => is_searched(tree, given))
  prove every tree in trees { trees.count_of(tree) == 1 } by {
    filter_counts(plan.trees, it => is_searched(it, given), tree)
  }

  if trees.size < 3 { fail NoGrid.too_few_trees }
  candidates = candidate_steps(trees)
  if candidates.is_empty() { fail NoGrid.one_line }
  fit = best_fit(trees, candidates, given) else {
    fail if given is none { NoGrid.no_pattern } else { NoGrid.sparse_region }
  }

  account_for(plan.trees, fit, given)
}

fn is_shut_out(tree: Vector, given: Region?) -> Bool {
  given is some(region) and not region.contains(tree)
}

// Moves the origin to the lowest row and the lowest position that the region holds. On a slanted
// grid, the spot where those two meet may itself be outside.
fn from_first_spot(grid: Grid, region: Region) -> Grid {
  proved require is_independent(grid.steps)
  claim result.steps == grid.steps and is_on_grid(grid, result.origin)

  spots = region.spots(grid)
  rows = spots.map(spot => spot.rows).min() else panic("a fit has planted spots")
  positions = spots.map(spot => spot.positions).min() else panic("a fit has planted spots")
  Grid { ..grid, origin: grid.spot(Offset { rows, positions }) }
}

fn account_for(trees: [Vector], fit: Fit, given: Region?) -> Survey {
  spec searched = searched_trees(trees, given)
  proved require is_independent(fit.grid.steps), is_measured(fit, searched, given)
  claim is_true_account(result, trees)
  claim result.grid.steps == fit.grid.steps and result.region == fit.region
  claim is_measured(Fit { ..fit, grid: result.grid }, searched, given)
  claim result.planted.size == fit.planted and result.vacant.size == fit.vacant
  claim unexplained_listed(result, given) == fit.unexplained
  claim result.is_doubtful == (2 * fit.unexplained > fit.planted)
  claim result.strays == trees.filter(tree => is_stray(tree, result.grid, given))

  region = fit.region
  grid = from_first_spot(fit.grid, region)
  proof moved_grid_is_judged_alike(fit.grid, grid, region, searched_trees(trees, given), given)
  var planted = List<Spot>(), strays = List<Vector>(), outside = List<Vector>()
  for at, tree in trees {
    invariant every point: Vector {
      planted.count(spot => spot.point == point) + strays.count_of(point) + outside.count_of(point)
        == trees[..at].count_of(point)
    }

    invariant strays == trees[..at].filter(it => is_stray(it, grid, given))
    invariant planted.size == trees[..at].count(it => is_spot_in(region, grid, it))
    invariant planted.size + strays.size + outside.size == at

    match grid.locate(tree) {
      some(offset) if region.contains(tree) => planted.push(numbered(offset, tree))
      some(_) => outside.push(tree)
      none if is_shut_out(tree, given) => outside.push(tree)
      none => strays.push(tree)
    }
  }

  planted.sort_by(spot => (spot.row, spot.position))
  vacant = vacancies(trees, grid, region)
  proof vacancies_are_charged(vacant, trees, region, grid, given)
  proof unexplained_are_charged(trees, region, grid, given)
  Survey { grid, region, planted, vacant, strays, outside, is_doubtful: fit.is_doubtful() }
}

fn vacancies(trees: [Vector], grid: Grid, region: Region) -> List<Spot> {
  proved require is_independent(grid.steps)
  claim are_vacancies(result, trees, region, grid)
  claim every spot in result { is_numbered_exactly(spot, grid) }

  standing = Set.of(trees)
  offsets = region.spots(grid)
  var vacant = List<Spot>()
  for at, offset in offsets {
    invariant every point: Vector {
      vacant.count(spot => spot.point == point)
        == if trees.has(point) { 0 } else { times_reached(offsets[..at], grid, point) }
    }

    point = grid.spot(offset)
    if not standing.has(point) { vacant.push(numbered(offset, point)) }
  }

  vacant
}

fn numbered(offset: Offset, point: Vector) -> Spot {
  Spot { row: offset.rows + 1, position: offset.positions + 1, point }
}
