// Lemmas for the claims in survey.stet.
part of survey

spec fn times_reached(offsets: [Offset], grid: Grid, point: Vector) -> Int {
  offsets.count(offset => leads_to(grid, offset.rows, offset.positions, point))
}

proof fn reached_at_most_once(offsets: [Offset], grid: Grid, point: Vector) {
  require is_independent(grid.steps)
  require every j in 0..offsets.size {
    every i in 0..j { offsets[i] != offsets[j] }
  }

  decreases offsets.size

  claim times_reached(offsets, grid, point) <= 1

  if offsets.last() is some(last) {
    spec earlier = offsets[..offsets.size - 1]
    reached_at_most_once(earlier, grid, point)
    if leads_to(grid, last.rows, last.positions, point) {
      prove every offset in earlier {
        not leads_to(grid, offset.rows, offset.positions, point)
      } by {
        one_offset_leads(grid, offset.rows, offset.positions, last.rows, last.positions, point)
      }
    }
  }
}

proof fn spots_are_reached_once(offsets: [Offset], corners: [Vector], grid: Grid, point: Vector) {
  require is_independent(grid.steps), are_spots_within(offsets, corners, grid)

  claim times_reached(offsets, grid, point) == if is_spot(corners, grid, point) { 1 } else { 0 }

  reached_at_most_once(offsets, grid, point)
}

proof fn vacancies_are_charged(
  vacant: [Spot],
  trees: [Vector],
  boundary: Boundary,
  grid: Grid,
  given: Boundary?,
) {
  require are_vacancies(vacant, trees, boundary.corners, grid), given is none or given == boundary

  spec searched = searched_trees(trees, given)
  claim vacant.size == vacancy_count(searched, boundary.corners, grid)

  spec points = vacant.map(spot => spot.point)

  list_counts_points(
    points,
    point => is_spot(boundary.corners, grid, point) and not searched.has(point),
  )
}

proof fn unexplained_are_charged(
  trees: [Vector],
  boundary: Boundary,
  grid: Grid,
  given: Boundary?,
) {
  require given is none or given == boundary

  spec searched = searched_trees(trees, given)
  spec planted = trees.count(tree => is_spot(boundary.corners, grid, tree))
  claim planted + unexplained_count(searched, boundary.corners, grid) == searched.size
  claim searched.size
    == if given is none {
      trees.size
    } else {
      planted + trees.count(tree => is_stray(tree, grid, given))
    }
}

// The claims of `survey` that hold whichever grid is chosen.
spec fn is_true_account(survey: Survey, trees: [Vector]) -> Bool {
  corners = survey.boundary.corners
  (every spot in survey.planted {
    is_numbered_exactly(spot, survey.grid) and is_within(corners, spot.point)
  })
    and (every spot in survey.vacant {
      is_numbered_exactly(spot, survey.grid) and not trees.has(spot.point)
    })
    and (every tree in survey.outside { not is_within(corners, tree) })
    and (every tree in survey.strays { is_off_grid(tree, survey.grid) })
    and (every tree: Vector { times_reported(survey, tree) == trees.count_of(tree) })
    and are_vacancies(survey.vacant, trees, corners, survey.grid)
}
