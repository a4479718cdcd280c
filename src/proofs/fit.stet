// Lemmas for the claims in fit.stet.
part of fit

spec fn are_members(members: [Vector], trees: [Vector], grid: Grid) -> Bool {
  members == trees.filter(tree => is_on_grid(grid, tree))
}

proof fn count_splits(points: [Vector], passes: fn(Vector) -> Bool, has: fn(Vector) -> Bool) {
  claim points.count(passes)
    == points.count(point => passes(point) and has(point))
      + points.count(point => passes(point) and not has(point))
}

// Each spot is planted or vacant, and each tree is planted or unexplained.
proof fn counts_add_up(trees: [Vector], corners: [Vector], grid: Grid) {
  require are_distinct(trees)

  spec planted = trees.count(tree => is_spot(corners, grid, tree))
  claim planted + vacancy_count(trees, corners, grid) == spot_count(corners, grid)
  claim planted + unexplained_count(trees, corners, grid) == trees.size

  spec standing = trees.filter(tree => is_spot(corners, grid, tree))
  prove every point: Vector {
    standing.count_of(point)
      == if is_spot(corners, grid, point) and trees.has(point) { 1 } else { 0 }
  } by {
    filter_counts(trees, tree => is_spot(corners, grid, tree), point)
  }

  list_counts_points(standing, point => is_spot(corners, grid, point) and trees.has(point))
  count_splits(all_points(), point => is_spot(corners, grid, point), point => trees.has(point))
}

pub proof fn same_spots_cost_the_same(
  trees: [Vector],
  corners: [Vector],
  grid: Grid,
  other_corners: [Vector],
  other_grid: Grid,
) {
  require every point: Vector {
    is_spot(corners, grid, point) == is_spot(other_corners, other_grid, point)
  }

  claim vacancy_count(trees, corners, grid) == vacancy_count(trees, other_corners, other_grid)
  claim unexplained_count(trees, corners, grid)
    == unexplained_count(trees, other_corners, other_grid)

  count_same(
    all_points(),
    point => is_spot(corners, grid, point) and not trees.has(point),
    point => is_spot(other_corners, other_grid, point) and not trees.has(point),
  )
  count_same(
    trees,
    tree => not is_spot(corners, grid, tree),
    tree => not is_spot(other_corners, other_grid, tree),
  )
}

proof fn two_are_one_line(points: [Vector]) {
  require points.size < 3

  claim is_one_line(points)

  prove every a in points {
    every b in points {
      every c in points { twice_area(a, b, c) == 0 }
    }
  } by {
    prove a == b or b == c or a == c
  }
}

proof fn group_is_grid(members: [Vector], trees: [Vector], steps: Steps, phase: (i128, i128)) {
  require is_independent(steps), members.size > 0
  require members == trees.filter(tree => phase_of(steps, tree) == phase)

  claim are_members(members, trees, Grid { origin: members[0], steps })

  prove phase_of(steps, members[0]) == phase
  prove every tree in trees {
    (phase_of(steps, tree) == phase) == is_on_grid(Grid { origin: members[0], steps }, tree)
  } by {
    phases_tell_grids(steps, members[0], tree)
  }
}

proof fn filters_compose(points: [Vector], first: fn(Vector) -> Bool, second: fn(Vector) -> Bool) {
  claim points.filter(first).filter(second)
    == points.filter(point => first(point) and second(point))
}

// No other tree stands on the nearby spots that come before this one.
spec fn is_bare_before(grid: Grid, standing: Set<Vector>, rows: Int, positions: Int) -> Bool {
  every other in standing {
    every offset: Offset {
      if -2 <= offset.rows
          and -2 <= offset.positions <= 2
          and (offset.rows < rows or (offset.rows == rows and offset.positions < positions))
          and leads_to(grid, offset.rows, offset.positions, other) {
        other == grid.origin
      }
    }
  }
}
