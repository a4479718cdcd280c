// Chooses the grid that best explains the trees.
import ./boundary { Boundary, is_one_line, is_outline, outline_is_smallest }
import ./gauge { SpotGauge }
import ./grid {
  Grid, Steps, is_independent, is_on_grid, origin_may_move, phase_of, phases_tell_grids,
}
import ./outlines { main_outlines }
import ./patches { has_neighbor, without_remote }
import ./region { Region, is_in, is_spot_in, spot_count_in }
import ./score { Score }
import ./vector { Vector, all_points, are_distinct, list_counts_points }

part proofs/fit

type Vacancies = i128 where it >= 0

// How well one grid explains the trees.
pub data Fit { grid: Grid, region: Region, planted: Size, vacant: Vacancies, unexplained: Size }

// The claims' own account of a grid's charges. It has the numbers from README.md, and shares
// nothing with score.stet.
pub spec fn vacancy_count(trees: [Vector], region: Region, grid: Grid) -> Int {
  opaque
  all_points().count(point => is_spot_in(region, grid, point) and not trees.has(point))
}

pub spec fn unexplained_count(trees: [Vector], region: Region, grid: Grid) -> Int {
  opaque
  trees.count(tree => not is_spot_in(region, grid, tree))
}

spec fn outlined_trees(trees: [Vector], grid: Grid, given: Region?) -> [Vector] {
  trees.filter(
    tree => is_on_grid(grid, tree) and (given is not none or has_neighbor(tree, grid.steps, trees))
  )
}

// The grid's trees aren't in one line, and the region is the given one or else their outline.
pub spec fn is_judged_within(region: Region, trees: [Vector], grid: Grid, given: Region?) -> Bool {
  outlined = outlined_trees(trees, grid, given)
  not is_one_line(outlined)
    and if given is not none {
      given == region
    } else {
      region is :convex(outline) and is_outline(outline.corners, outlined)
    }
}

// The same, except that with no given region it may be the outline of just some of those trees.
pub spec fn may_be_reported_within(
  region: Region,
  trees: [Vector],
  grid: Grid,
  given: Region?,
) -> Bool {
  outlined = outlined_trees(trees, grid, given)
  not is_one_line(outlined)
    and if given is not none {
      given == region
    } else {
      region is :convex(outline) and every corner in outline.corners { outlined.has(corner) }
    }
}

pub spec fn is_measured(fit: Fit, trees: [Vector], given: Region?) -> Bool {
  may_be_reported_within(fit.region, trees, fit.grid, given)
    and fit.vacant == vacancy_count(trees, fit.region, fit.grid)
    and fit.unexplained == unexplained_count(trees, fit.region, fit.grid)
    and fit.planted + fit.unexplained == trees.size
}

pub spec fn are_within(trees: [Vector], given: Region?) -> Bool {
  every tree in trees {
    if given is some(region) { is_in(region, tree) } else { true }
  }
}

// The grid costs at least `cost`, and if it costs just that, it leaves at least `unexplained`.
pub spec fn is_no_better(
  grid: Grid,
  trees: [Vector],
  given: Region?,
  cost: Int,
  unexplained: Int,
) -> Bool {
  opaque
  every region: Region {
    if is_judged_within(region, trees, grid, given) {
      left = unexplained_count(trees, region, grid)
      (cost, unexplained) <= (2 * left + vacancy_count(trees, region, grid), left)
    }
  }
}

// That's so of each candidate, through each of the trees.
pub spec fn none_is_better(
  candidates: [Steps],
  trees: [Vector],
  given: Region?,
  cost: Int,
  unexplained: Int,
) -> Bool {
  every steps in candidates {
    every origin in trees {
      is_no_better(Grid { origin, steps }, trees, given, cost, unexplained)
    }
  }
}

fn Fit.score(self) -> Score { Score.of(@unexplained, @vacant) }

// Even scattered trees have a best grid. This one leaves more than a third of them unexplained.
pub fn Fit.is_doubtful(self) -> Bool { 2 * @unexplained > @planted }

// What every grid is judged against. `standing` has the same trees, to look them up quickly.
type Search { trees: [Vector], standing: Set<Vector>, given: read Region? }
  claim are_distinct(@trees) and are_within(@trees, @given)
  claim every point: Vector { @standing.has(point) == @trees.has(point) }

// Tries each pair of steps from every origin, and returns the cheapest fit. A tie goes to the one
// that explains more trees, and then to the first. Returns none if every fit costs as much as
// explaining nothing. The trees have to be distinct, and within the `given` region if any.
pub fn best_fit(trees: [Vector], candidates: [Steps], given: Region? = none) -> Fit? {
  proved require are_distinct(trees), are_within(trees, given)
  proved require every steps in candidates { is_independent(steps) }
  claim match result {
    some(fit) => candidates.has(fit.grid.steps)
      and is_measured(fit, trees, given)
      and fit.vacant < 2 * fit.planted
      and none_is_better(
        candidates,
        trees,
        given,
        2 * fit.unexplained + fit.vacant,
        fit.unexplained,
      )
    none => none_is_better(candidates, trees, given, 2 * trees.size, 0)
  }

  search = Search { trees, standing: Set.of(trees), given }
  var best: Fit? = none
  for at, steps in candidates {
    invariant is_leader(best, candidates, trees, given)
    invariant every earlier in candidates[..at] {
      every origin in trees {
        is_settled(Grid { origin, steps: earlier }, best, trees, given)
      }
    }

    gauge: SpotGauge? = if given is some(region) { SpotGauge.of(region, steps) } else { none }
    groups = split_by_grid(trees, steps)
    for _phase, members in groups {
      invariant is_leader(best, candidates, trees, given)
      invariant every earlier in candidates[..at] {
        every origin in trees {
          is_settled(Grid { origin, steps: earlier }, best, trees, given)
        }
      }

      invariant every phase, _ in groups {
        _rest.has(phase) or is_phase_settled(phase, steps, best, trees, given)
      }

      grid = Grid { origin: members[0], steps }
      proof group_is_grid(members, trees, steps, _phase)
      spec before = best
      if not search.is_hopeless(grid, members, best, gauge) {
        search.challenge(edit best, grid, members)
      }

      proof settled_stays(before, best, trees, given)
      proof phase_is_settled(_phase, grid, best, trees, given)
    }

    prove every origin in trees { is_settled(Grid { origin, steps }, best, trees, given) } by {
      prove groups.has(phase_of(steps, origin))
      prove is_phase_settled(phase_of(steps, origin), steps, best, trees, given)
    }
  }

  best
}

// Groups the trees that share a grid with these steps.
fn split_by_grid(trees: [Vector], steps: Steps) -> Map<(i128, i128), List<Vector>> {
  require steps.signed_area() != 0

  claim every phase, members in result {
    members.size > 0 and members == trees.filter(tree => phase_of(steps, tree) == phase)
  }

  claim every tree in trees { result.keys().any(phase => phase == phase_of(steps, tree)) }

  var groups = Map<(i128, i128), List<Vector>>()
  for at, tree in trees {
    invariant every phase, members in groups {
      members.size > 0 and members == trees[..at].filter(it => phase_of(steps, it) == phase)
    }

    invariant every it in trees[..at] { groups.keys().any(phase => phase == phase_of(steps, it)) }

    groups.get_or_insert(steps.phase(tree), []).push(tree)
  }

  groups
}

fn Search.score_to_beat(self, best: Fit?) -> Score {
  best?.score() else Score.to_qualify(@trees.size)
}

// Returns true only if the grid can't take the lead, which spares most grids from being measured.
// Here and below, `members` are the trees that are on the grid.
fn Search.is_hopeless(self, grid: Grid, members: [Vector], best: Fit?, gauge: SpotGauge?) -> Bool {
  proved require is_independent(grid.steps), are_members(members, @trees, grid)
  proved require if gauge is some(it) { @given == it.region and it.steps == grid.steps }
  claim if result { is_settled(grid, best, @trees, @given) }

  too_many = @score_to_beat(best).losing_vacancies(@trees.size - members.size)
  proof vacancies_settle(grid, members, too_many, best, @trees, @given)
  too_many <= 0 or (gauge is some(it) and it.shows_at_least(members.size + too_many, grid, members))
}

// Makes the grid the `best` if it's better than that, and than explaining nothing.
fn Search.challenge(self, edit best: Fit?, grid: Grid, members: [Vector]) {
  proved require is_independent(grid.steps), are_members(members, @trees, grid)
  proved require if best is some(leader) { is_worthwhile(leader, @trees, @given) }
  claim best == old best
    or (best is some(fit) and fit.grid == grid and is_worthwhile(fit, @trees, @given))
  claim bar(best, @trees) <= bar(old best, @trees)
  claim is_settled(grid, best, @trees, @given)

  fit = @measure(grid, members) else return
  proof if bar(best, @trees) <= bar(fit, @trees) { settled_stays(fit, best, @trees, @given) }
  if fit.score() < @score_to_beat(best) { best = fit }
}

// Returns none if the members outline no area, since one line of trees is no evidence for a second
// step.
fn Search.measure(self, grid: Grid, members: [Vector]) -> Fit? {
  proved require is_independent(grid.steps), are_members(members, @trees, grid)
  claim (result is none) == is_one_line(outlined_trees(@trees, grid, @given))
  claim if result is some(fit) {
    fit.grid == grid and is_measured(fit, @trees, @given) and is_settled(grid, fit, @trees, @given)
  }

  proof if members.size < 3 { two_are_one_line(outlined_trees(@trees, grid, @given)) }
  if members.size < 3 { return none }

  outlined = @trees_to_outline(grid, members)
  outline = try Boundary.around(outlined)
  whole = @fit_within(@given else :convex(outline), grid, members)
  proof measure_settles(whole, @trees, @given)
  if @given is not none or whole.vacant == 0 { return whole }

  // Several mistyped trees may be neighbors, or another planting may share the grid.
  var best = whole
  for main in main_outlines(outlined, grid) {
    invariant best.grid == grid and is_measured(best, @trees, @given)
    invariant is_settled(grid, best, @trees, @given)

    fit = @fit_within(:convex(main), grid, members)
    proof if fit.score() < best.score() { settled_stays(best, fit, @trees, @given) }
    if fit.score() < best.score() { best = fit }
  }

  best
}

// A mistyped position may land on the grid by chance, far from any other tree. If the outline took
// it in, the right grid would be charged for all of the ground in between.
fn Search.trees_to_outline(self, grid: Grid, members: [Vector]) -> List<Vector> {
  proved require are_members(members, @trees, grid)
  claim result == outlined_trees(@trees, grid, @given)

  proof filters_compose(
    @trees,
    tree => is_on_grid(grid, tree),
    tree => @given is not none or has_neighbor(tree, grid.steps, @trees),
  )
  if @given is not none { return copy members }
  without_remote(members, grid.steps, @standing, proof_only(@trees))
}

fn Search.fit_within(self, take region: Region, grid: Grid, members: [Vector]) -> Fit {
  proved require is_independent(grid.steps), are_members(members, @trees, grid)
  claim result.grid == grid and result.region == old region
  claim result.vacant == vacancy_count(@trees, result.region, grid)
  claim result.unexplained == unexplained_count(@trees, result.region, grid)
  claim result.planted + result.unexplained == @trees.size

  planted = members.count(tree => region.contains(tree))
  prove planted == @trees.count(tree => is_spot_in(region, grid, tree))
  proof counts_add_up(@trees, region, grid)
  vacant = region.count_spots(grid) - planted
  Fit { grid, region, planted, vacant, unexplained: @trees.size - planted }
}
