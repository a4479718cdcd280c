// Lemmas for the claims in grid.stet.
part of grid

// Cramer's rule: each cross product is one count of steps times the area of a cell.
proof fn cross_products_count_steps(grid: Grid, offset: Offset, point: Vector) {
  require leads_to(grid, offset.rows, offset.positions, point)

  spec a = grid.steps.along
  spec b = grid.steps.across
  spec dx = point.x - grid.origin.x
  spec dy = point.y - grid.origin.y
  claim a.x * dy - a.y * dx == offset.rows * (a.x * b.y - a.y * b.x)
  claim dx * b.y - dy * b.x == offset.positions * (a.x * b.y - a.y * b.x)
}

proof fn divides_exactly(product: Int, count: Int, divisor: Int) {
  require divisor != 0, product == count * divisor

  claim product % divisor == 0 and product / divisor == count
}
