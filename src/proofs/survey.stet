// Lemmas for the claims in survey.stet.
part of survey

proof fn vacancies_are_charged(
  vacant: [Spot],
  trees: [Vector],
  region: Region,
  grid: Grid,
  given: Region?,
) {
  require are_vacancies(vacant, trees, region, grid), given is none or given == region

  spec searched = searched_trees(trees, given)
  claim vacant.size == vacancy_count(searched, region, grid)

  spec points = vacant.map(spot => spot.point)

  list_counts_points(points, point => is_spot_in(region, grid, point) and not searched.has(point))
}

proof fn unexplained_are_charged(trees: [Vector], region: Region, grid: Grid, given: Region?) {
  require given is none or given == region

  spec searched = searched_trees(trees, given)
  spec planted = trees.count(tree => is_spot_in(region, grid, tree))
  claim planted + unexplained_count(searched, region, grid) == searched.size
  claim searched.size
    == if given is none {
      trees.size
    } else {
      planted + trees.count(tree => is_stray(tree, grid, given))
    }
}

// The claims of `survey` that hold whichever grid is chosen.
spec fn is_true_account(survey: Survey, trees: [Vector]) -> Bool {
  region = survey.region
  (every spot in survey.planted {
    is_numbered_exactly(spot, survey.grid) and is_in(region, spot.point)
  })
    and (every spot in survey.vacant { is_numbered_exactly(spot, survey.grid) })
    and (every tree in survey.outside { not is_in(region, tree) })
    and (every tree: Vector { times_reported(survey, tree) == trees.count_of(tree) })
    and are_vacancies(survey.vacant, trees, region, survey.grid)
}
