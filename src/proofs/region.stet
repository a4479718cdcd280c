// Lemmas for the claims in region.stet.
part of region

proof fn reached_at_most_once(offsets: [Offset], grid: Grid, point: Vector) {
  require is_independent(grid.steps)
  require every j in 0..offsets.size {
    every i in 0..j { offsets[i] != offsets[j] }
  }

  decreases offsets.size

  claim times_reached(offsets, grid, point) <= 1

  if offsets.last() is some(last) {
    spec earlier = offsets[..offsets.size - 1]
    reached_at_most_once(earlier, grid, point)
    if leads_to(grid, last.rows, last.positions, point) {
      prove every offset in earlier {
        not leads_to(grid, offset.rows, offset.positions, point)
      } by {
        one_offset_leads(grid, offset.rows, offset.positions, last.rows, last.positions, point)
      }
    }
  }
}

proof fn spots_are_reached_once(offsets: [Offset], corners: [Vector], grid: Grid, point: Vector) {
  require is_independent(grid.steps), are_spots_within(offsets, corners, grid)

  claim times_reached(offsets, grid, point) == if is_spot(corners, grid, point) { 1 } else { 0 }

  reached_at_most_once(offsets, grid, point)
}
