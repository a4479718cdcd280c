// Lemmas for the claims in fit.stet.
part of fit

spec fn are_members(members: [Vector], trees: [Vector], grid: Grid) -> Bool {
  members == trees.filter(tree => is_on_grid(grid, tree))
}

// Each spot is planted or vacant, and each tree is planted or unexplained.
proof fn counts_add_up(trees: [Vector], region: Region, grid: Grid) {
  require are_distinct(trees)

  spec planted = trees.count(tree => is_spot_in(region, grid, tree))
  claim planted + vacancy_count(trees, region, grid) == spot_count_in(region, grid)
  claim planted + unexplained_count(trees, region, grid) == trees.size

  spec standing = trees.filter(tree => is_spot_in(region, grid, tree))

  list_counts_points(standing, point => is_spot_in(region, grid, point) and trees.has(point))
}

proof fn same_spots_cost_the_same(
  trees: [Vector],
  region: Region,
  grid: Grid,
  other_region: Region,
  other_grid: Grid,
) {
  require every point: Vector {
    is_spot_in(region, grid, point) == is_spot_in(other_region, other_grid, point)
  }

  claim vacancy_count(trees, region, grid) == vacancy_count(trees, other_region, other_grid)
  claim unexplained_count(trees, region, grid) == unexplained_count(trees, other_region, other_grid)
}

proof fn two_are_one_line(points: [Vector]) {
  require points.size < 3

  claim is_one_line(points)
}

proof fn group_is_grid(members: [Vector], trees: [Vector], steps: Steps, phase: (i128, i128)) {
  require is_independent(steps), members.size > 0
  require members == trees.filter(tree => phase_of(steps, tree) == phase)

  claim are_members(members, trees, Grid { origin: members[0], steps })
  claim phase_of(steps, members[0]) == phase

  prove every tree in trees {
    (phase_of(steps, tree) == phase) == is_on_grid(Grid { origin: members[0], steps }, tree)
  } by {
    phases_tell_grids(steps, members[0], tree)
  }
}

proof fn filters_compose(points: [Vector], first: fn(Vector) -> Bool, second: fn(Vector) -> Bool) {
  claim points.filter(first).filter(second)
    == points.filter(point => first(point) and second(point))
}

spec fn is_worthwhile(fit: Fit, trees: [Vector], given: Region?) -> Bool {
  is_measured(fit, trees, given) and fit.vacant < 2 * fit.planted
}

spec fn is_leader(best: Fit?, candidates: [Steps], trees: [Vector], given: Region?) -> Bool {
  if best is some(fit) {
    candidates.has(fit.grid.steps) and is_worthwhile(fit, trees, given)
  } else {
    true
  }
}

// The cost and the unexplained trees that a grid has to get below to take the lead.
spec fn bar(best: Fit?, trees: [Vector]) -> (Int, Int) {
  if best is some(fit) {
    (2 * fit.unexplained + fit.vacant, fit.unexplained)
  } else {
    (2 * trees.size, 0)
  }
}

spec fn is_settled(grid: Grid, best: Fit?, trees: [Vector], given: Region?) -> Bool {
  is_no_better(grid, trees, given, bar(best, trees).0, bar(best, trees).1)
}

spec fn is_phase_settled(
  phase: (i128, i128),
  steps: Steps,
  best: Fit?,
  trees: [Vector],
  given: Region?,
) -> Bool {
  every origin in trees {
    if phase_of(steps, origin) == phase { is_settled(Grid { origin, steps }, best, trees, given) }
  }
}

proof fn settled_stays(before: Fit?, best: Fit?, trees: [Vector], given: Region?) {
  require bar(best, trees) <= bar(before, trees)

  claim every grid: Grid {
    if is_settled(grid, before, trees, given) { is_settled(grid, best, trees, given) }
  }
}

// A grid leaves at least the trees that are off it unexplained. So it's settled if it has so many
// vacancies that even then it wouldn't get below the bar.
proof fn vacancies_settle(
  grid: Grid,
  members: [Vector],
  vacancies: Int,
  best: Fit?,
  trees: [Vector],
  given: Region?,
) {
  spec strays = trees.size - members.size

  require are_distinct(trees), are_members(members, trees, grid), are_within(trees, given)
  require bar(best, trees) <= (2 * strays + vacancies, strays)

  claim if vacancies <= 0 { is_settled(grid, best, trees, given) }
  claim if given is some(region) and spot_count_in(region, grid) >= members.size + vacancies {
    is_settled(grid, best, trees, given)
  }

  prove every region: Region {
    unexplained_count(trees, region, grid) >= strays and vacancy_count(trees, region, grid) >= 0
  }

  if given is some(region) { counts_add_up(trees, region, grid) }
}

// Two outlines of the same trees hold the same spots, so one measurement stands for both.
proof fn measure_settles(fit: Fit, trees: [Vector], given: Region?) {
  require is_measured(fit, trees, given), is_judged_within(fit.region, trees, fit.grid, given)

  claim is_settled(fit.grid, fit, trees, given)

  spec grid = fit.grid
  spec outlined = outlined_trees(trees, grid, given)
  prove every region: Region {
    if is_judged_within(region, trees, grid, given) {
      fit.vacant == vacancy_count(trees, region, grid)
        and fit.unexplained == unexplained_count(trees, region, grid)
    }
  } by {
    if given is none and region is :convex(outline) and fit.region is :convex(measured) {
      prove every point: Vector { is_in(region, point) == is_in(fit.region, point) } by {
        outline_is_smallest(outline, outlined, measured, point)

        // The same, the other way round.
        outline_is_smallest(measured, outlined, outline, point)
      }

      same_spots_cost_the_same(trees, region, grid, fit.region, grid)
    }
  }
}

// Moving the origin to another of the grid's spots changes nothing that it's judged by.
pub proof fn moved_grid_is_judged_alike(
  grid: Grid,
  moved: Grid,
  region: Region,
  trees: [Vector],
  given: Region?,
) {
  require is_independent(grid.steps), moved.steps == grid.steps, is_on_grid(grid, moved.origin)

  claim is_judged_within(region, trees, moved, given)
    == is_judged_within(region, trees, grid, given)
  claim may_be_reported_within(region, trees, moved, given)
    == may_be_reported_within(region, trees, grid, given)
  claim vacancy_count(trees, region, moved) == vacancy_count(trees, region, grid)
  claim unexplained_count(trees, region, moved) == unexplained_count(trees, region, grid)

  origin_may_move(grid.steps, grid.origin, moved.origin)
  prove every point: Vector { is_on_grid(moved, point) == is_on_grid(grid, point) }
  prove outlined_trees(trees, moved, given) == outlined_trees(trees, grid, given)
  same_spots_cost_the_same(trees, region, moved, region, grid)
}

proof fn phase_is_settled(
  phase: (i128, i128),
  grid: Grid,
  best: Fit?,
  trees: [Vector],
  given: Region?,
) {
  require is_independent(grid.steps), phase_of(grid.steps, grid.origin) == phase
  require is_settled(grid, best, trees, given)

  claim is_phase_settled(phase, grid.steps, best, trees, given)

  prove every origin in trees {
    if phase_of(grid.steps, origin) == phase {
      is_settled(Grid { ..grid, origin }, best, trees, given)
    }
  } by {
    spec moved = Grid { ..grid, origin }
    phases_tell_grids(grid.steps, grid.origin, origin)
    prove every region: Region {
      is_judged_within(region, trees, moved, given) == is_judged_within(region, trees, grid, given)
        and vacancy_count(trees, region, moved) == vacancy_count(trees, region, grid)
        and unexplained_count(trees, region, moved) == unexplained_count(trees, region, grid)
    } by {
      moved_grid_is_judged_alike(grid, moved, region, trees, given)
    }
  }
}
