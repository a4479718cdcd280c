// Lemmas for the claims in gauge.stet.
part of gauge

proof fn outline_has_no_more_spots(outline: Boundary, known: [Vector], region: Region, grid: Grid) {
  require region is :convex(_), is_outline(outline.corners, known)
  require every spot in known { is_spot_in(region, grid, spot) }

  claim spot_count(outline.corners, grid) <= spot_count_in(region, grid)

  if region is :convex(boundary) {
    prove every point: Vector {
      if is_spot(outline.corners, grid, point) { is_spot_in(region, grid, point) }
    } by {
      outline_is_smallest(outline, known, boundary, point)
    }
  }
}
