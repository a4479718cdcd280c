// Lemmas for `Boundary.area`: the sides that cut off a row are the two edges that cross it.
part of boundary

spec fn cell_of(grid: Grid) -> Int { exact_cross(grid.steps.along, grid.steps.across) }

// Its height at a spot is that spot's row times the area of a cell.
spec fn row_ramp(grid: Grid) -> Ramp {
  opaque
  along = grid.steps.along
  at_zero = along.y * grid.origin.x - along.x * grid.origin.y
  if cell_of(grid) > 0 {
    Ramp { per_x: -along.y, per_y: along.x, at_zero }
  } else {
    Ramp { per_x: along.y, per_y: -along.x, at_zero: -at_zero }
  }
}

spec fn row_height(grid: Grid, row: Int) -> Int { row * cell_of(grid).abs() }

proof fn spot_is_on_row(grid: Grid, row: Int, position: Int) {
  claim height(row_ramp(grid), point_at(grid, row, position)) == row_height(grid, row)
}

// How much room an edge takes from each next position in a row.
spec fn rise_of(corners: [Vector], grid: Grid, edge: Int) -> Int {
  climbed = climb(corners, row_ramp(grid), edge)
  if cell_of(grid) > 0 { climbed } else { -climbed }
}

proof fn room_along_row(corners: [Vector], grid: Grid, edge: Int, row: Int, position: Int) {
  require 0 <= edge < corners.size

  claim room(corners, edge, point_at(grid, row, position))
    == room(corners, edge, point_at(grid, row, 0)) - rise_of(corners, grid, edge) * position
}

// `bottom` and `top` are the least and the greatest of the corners' heights.
spec fn has_extent(corners: [Vector], ramp: Ramp, bottom: Int, top: Int) -> Bool {
  (every at in 0..corners.size { bottom <= corner_height(corners, ramp, at) <= top })
    and (any at in 0..corners.size { corner_height(corners, ramp, at) == bottom })
    and (any at in 0..corners.size { corner_height(corners, ramp, at) == top })
}

// No edge has an end below the bottom row, so that row goes to the edges that cross just above it.
spec fn cuts(
  corners: [Vector],
  grid: Grid,
  bottom: Int,
  edge: Int,
  is_far_end: Bool,
  row: Int,
) -> Bool {
  level = max(row_height(grid, row), bottom + 1)
  row_height(grid, row) >= bottom
    and crosses(corners, row_ramp(grid), edge, level, is_far_end == (cell_of(grid) > 0))
}

spec fn edge_reach(corners: [Vector], grid: Grid, edge: Int, row: Int) -> Int {
  opaque
  rise = rise_of(corners, grid, edge).abs()
  if rise == 0 { 0 } else { room(corners, edge, point_at(grid, row, 0)).floor_div(rise) }
}

// What `end_reach` comes to, for the first few edges.
spec fn edges_reach(
  corners: [Vector],
  grid: Grid,
  bottom: Int,
  edges: Int,
  is_far_end: Bool,
  row: Int,
) -> Int {
  if edges <= 0 { return 0 }
  edges_reach(corners, grid, bottom, edges - 1, is_far_end, row)
    + if cuts(corners, grid, bottom, edges - 1, is_far_end, row) {
      edge_reach(corners, grid, edges - 1, row)
    } else {
      0
    }
}

spec fn stand_for_edges(
  sides: [Side],
  corners: [Vector],
  grid: Grid,
  bottom: Int,
  edges: Int,
) -> Bool {
  every row: Int {
    every is_far_end: Bool {
      end_reach(sides, is_far_end, row)
        == edges_reach(corners, grid, bottom, edges, is_far_end, row)
    }
  }
}

spec fn is_side_of(side: Side, corners: [Vector], grid: Grid, bottom: Int, edge: Int) -> Bool {
  if not (0 <= edge < corners.size) { return false }
  start = corner_height(corners, row_ramp(grid), edge)
  end = corner_height(corners, row_ramp(grid), after(corners, edge))
  low = min(start, end)
  from = corners[edge]
  to = corners[after(corners, edge)]
  low >= bottom
    and side.is_far_end == (rise_of(corners, grid, edge) > 0)
    and side.divisor == rise_of(corners, grid, edge).abs()
    and side.base == twice_area(from, to, grid.origin)
    and side.slope == (to.x - from.x) * grid.steps.across.y - (to.y - from.y) * grid.steps.across.x
    and are_between(
      side.rows,
      if low == bottom { low } else { low + 1 },
      max(start, end),
      cell_of(grid).abs(),
    )
}

proof fn side_stands_for_edge(
  sides: [Side],
  side: Side,
  corners: [Vector],
  grid: Grid,
  bottom: Int,
  edge: Int,
) {
  require stand_for_edges(sides, corners, grid, bottom, edge),
    is_side_of(side, corners, grid, bottom, edge)

  claim stand_for_edges(sides + [side], corners, grid, bottom, edge + 1)

  prove every row: Int {
    every is_far_end: Bool {
      end_reach(sides + [side], is_far_end, row)
        == edges_reach(corners, grid, bottom, edge + 1, is_far_end, row)
    }
  } by {
    side_cuts_as_edge(side, corners, grid, bottom, edge, is_far_end, row)
  }
}

proof fn side_cuts_as_edge(
  side: Side,
  corners: [Vector],
  grid: Grid,
  bottom: Int,
  edge: Int,
  is_far_end: Bool,
  row: Int,
) {
  require is_side_of(side, corners, grid, bottom, edge)

  claim (side.is_far_end == is_far_end and has_row(side.rows, row))
    == cuts(corners, grid, bottom, edge, is_far_end, row)
  claim if has_row(side.rows, row) {
    side_reach(side, row) == edge_reach(corners, grid, edge, row)
  }

  prove has_offset(side.rows, ExactOffset { rows: row, positions: 0 }) == has_row(side.rows, row)
  prove room(corners, edge, point_at(grid, row, 0)) == side.base + side.slope * row
}

proof fn only_edge_reaches(
  corners: [Vector],
  grid: Grid,
  bottom: Int,
  edges: Int,
  is_far_end: Bool,
  row: Int,
  edge: Int,
) {
  require is_convex(corners), cuts(corners, grid, bottom, edge, is_far_end, row)
  decreases edges

  claim edges_reach(corners, grid, bottom, edges, is_far_end, row)
    == if edge < edges { edge_reach(corners, grid, edge, row) } else { 0 }

  if edges > 0 {
    only_edge_reaches(corners, grid, bottom, edges - 1, is_far_end, row, edge)
    if cuts(corners, grid, bottom, edges - 1, is_far_end, row) {
      spec level = max(row_height(grid, row), bottom + 1)
      one_edge_crosses(
        corners,
        row_ramp(grid),
        edge,
        edges - 1,
        level,
        is_far_end == (cell_of(grid) > 0),
      )
    }
  }
}

proof fn reach_is_room(corners: [Vector], grid: Grid, edge: Int, row: Int, position: Int) {
  require 0 <= edge < corners.size, rise_of(corners, grid, edge) != 0

  spec outward = if rise_of(corners, grid, edge) > 0 { position } else { -position }
  claim (room(corners, edge, point_at(grid, row, position)) >= 0)
    == (outward <= edge_reach(corners, grid, edge, row))

  room_along_row(corners, grid, edge, row, position)
  within_floor(
    room(corners, edge, point_at(grid, row, 0)),
    rise_of(corners, grid, edge).abs(),
    outward,
  )
}

// The spots between the reaches are those within, and the two reaches don't pass each other.
proof fn row_is_exact(
  corners: [Vector],
  grid: Grid,
  bottom: Int,
  top: Int,
  row: Int,
  position: Int,
) {
  require is_convex(corners), has_extent(corners, row_ramp(grid), bottom, top)
  require bottom < top, bottom <= row_height(grid, row) <= top

  spec is_short_of_far = position <= edges_reach(corners, grid, bottom, corners.size, true, row)
  spec is_short_of_near = -position <= edges_reach(corners, grid, bottom, corners.size, false, row)
  claim holds(corners, point_at(grid, row, position)) == (is_short_of_far and is_short_of_near)
  claim is_short_of_far or is_short_of_near

  spec ramp = row_ramp(grid)
  spec level = max(row_height(grid, row), bottom + 1)
  spec lowest = corner_at_height(corners, ramp, bottom, corners.size)
  spec highest = corner_at_height(corners, ramp, top, corners.size)
  spec up = crossing(corners, ramp, level, lowest, highest)
  spec down = crossing(corners, ramp, level, highest, lowest)
  spec far = if cell_of(grid) > 0 { up } else { down }
  spec near = if cell_of(grid) > 0 { down } else { up }
  only_edge_reaches(corners, grid, bottom, corners.size, true, row, far)
  only_edge_reaches(corners, grid, bottom, corners.size, false, row, near)
  spot_is_on_row(grid, row, position)
  two_edges_decide(corners, ramp, far, near, point_at(grid, row, position))
  reach_is_room(corners, grid, far, row, position)
  reach_is_room(corners, grid, near, row, position)
}

spec fn corner_at_height(corners: [Vector], ramp: Ramp, level: Int, count: Int) -> Int {
  claim if any at in 0..count { corner_height(corners, ramp, at) == level } {
    0 <= result < count and corner_height(corners, ramp, result) == level
  }

  if count <= 0 or corner_height(corners, ramp, count - 1) == level { return count - 1 }
  corner_at_height(corners, ramp, level, count - 1)
}

proof fn height_is_bounded(corners: [Vector], ramp: Ramp, bottom: Int, top: Int, point: Point) {
  require corners.size >= 3, is_convex(corners), holds(corners, point)
  require every at in 0..corners.size { bottom <= corner_height(corners, ramp, at) <= top }

  claim bottom <= height(ramp, point) <= top

  spec above = Ramp { ..ramp, at_zero: ramp.at_zero - bottom }
  spec below = Ramp { per_x: -ramp.per_x, per_y: -ramp.per_y, at_zero: top - ramp.at_zero }

  corners_bound_ramp(corners, point, above)
  corners_bound_ramp(corners, point, below)
}

proof fn level_triangle_is_flat(a: Vector, b: Vector, c: Vector, grid: Grid) {
  require is_independent(grid.steps)
  require height(row_ramp(grid), exact(a)) == height(row_ramp(grid), exact(b))
  require height(row_ramp(grid), exact(a)) == height(row_ramp(grid), exact(c))

  claim twice_area(a, b, c) == 0

  spec along = Arrow { x: grid.steps.along.x, y: grid.steps.along.y }
  prove wedge(along, arrow(a, b)) == 0 and wedge(along, arrow(a, c)) == 0
}

proof fn area_is_exact(area: Area, corners: [Vector], grid: Grid, bottom: Int, top: Int) {
  require corners.size >= 3, is_convex(corners), is_independent(grid.steps)
  require has_extent(corners, row_ramp(grid), bottom, top)
  require are_between(area.rows, bottom, top, cell_of(grid).abs())
  require stand_for_edges(area.sides, corners, grid, bottom, corners.size)

  claim is_area_of(area, corners, grid) and has_widths(area)

  prove bottom < top by {
    if bottom >= top {
      level_triangle_is_flat(corners[0], corners[1], corners[2], grid)
    }
  }

  prove every offset: ExactOffset {
    has_spot(area.sides, area.rows, offset)
      == holds(corners, point_at(grid, offset.rows, offset.positions))
  } by {
    spec point = point_at(grid, offset.rows, offset.positions)
    if has_offset(area.rows, offset) {
      row_is_exact(corners, grid, bottom, top, offset.rows, offset.positions)
    } else if holds(corners, point) {
      spot_is_on_row(grid, offset.rows, offset.positions)
      height_is_bounded(corners, row_ramp(grid), bottom, top, point)
    }
  }

  prove every row in area.rows.start..area.rows.end { width(area.sides, row) >= 0 } by {
    prove has_offset(area.rows, ExactOffset { rows: row, positions: 0 })
    row_is_exact(corners, grid, bottom, top, row, end_reach(area.sides, true, row) + 1)
  }
}

spec fn is_area_of(area: Area, corners: [Vector], grid: Grid) -> Bool {
  every offset: ExactOffset {
    has_spot(area.sides, area.rows, offset)
      == holds(corners, point_at(grid, offset.rows, offset.positions))
  }
}

proof fn cross_is_rise(corners: [Vector], grid: Grid, edge: Int) {
  require 0 <= edge < corners.size

  spec from = corners[edge]
  spec to = corners[after(corners, edge)]
  claim rise_of(corners, grid, edge)
    == grid.steps.along.x * (to.y - from.y) - grid.steps.along.y * (to.x - from.x)
}

proof fn listed_spots_are_exact(area: Area, corners: [Vector], grid: Grid, offsets: [Offset]) {
  require is_area_of(area, corners, grid)
  require exact_offsets(offsets) == listing(area.sides, area.rows.start, area.rows.end)

  claim are_spots_within(offsets, corners, grid)

  spec listed = listing(area.sides, area.rows.start, area.rows.end)
  listing_rises(area.sides, area.rows.start, area.rows.end)
  prove every at in 0..offsets.size {
    every point: Vector {
      if leads_to(grid, offsets[at].rows, offsets[at].positions, point) {
        is_within(corners, point)
      }
    }
  } by {
    offset_is_listed(area, corners, grid, listed[at], point)
  }

  prove every point: Vector {
    if is_spot(corners, grid, point) {
      any offset in offsets { leads_to(grid, offset.rows, offset.positions, point) }
    }
  } by {
    prove every walk: ExactOffset {
      if leads_to(grid, walk.rows, walk.positions, point) { listed.has(walk) }
    }
  }
}

proof fn offset_is_listed(
  area: Area,
  corners: [Vector],
  grid: Grid,
  offset: ExactOffset,
  point: Vector,
) {
  require is_area_of(area, corners, grid), leads_to(grid, offset.rows, offset.positions, point)

  claim listing(area.sides, area.rows.start, area.rows.end).has(offset) == is_within(corners, point)

  listing_has(area.sides, area.rows.start, area.rows.end, offset)
  holds_is_within(corners, point)
}

// A point within the corners fits in a Vector, since they do.
proof fn held_point_fits(corners: [Vector], point: Point) {
  require corners.size >= 3, is_convex(corners), holds(corners, point)

  claim exact(nearest_vector(point)) == point

  spec by_x = Ramp { per_x: 1, per_y: 0, at_zero: 0 }
  spec by_y = Ramp { per_x: 0, per_y: 1, at_zero: 0 }

  height_is_bounded(corners, by_x, Int.min_value(), Int.max_value(), point)
  height_is_bounded(corners, by_y, Int.min_value(), Int.max_value(), point)
}

proof fn listed_offset_leads(area: Area, corners: [Vector], grid: Grid, offset: ExactOffset) {
  require corners.size >= 3, is_convex(corners), is_area_of(area, corners, grid)
  require listing(area.sides, area.rows.start, area.rows.end).has(offset)

  claim leads_to(grid, offset.rows, offset.positions, vector_at(grid, offset))
  claim is_spot(corners, grid, vector_at(grid, offset))

  listing_has(area.sides, area.rows.start, area.rows.end, offset)
  held_point_fits(corners, point_at(grid, offset.rows, offset.positions))
}

proof fn listing_counts_spots(area: Area, corners: [Vector], grid: Grid) {
  require corners.size >= 3, is_convex(corners), is_area_of(area, corners, grid)
  require is_independent(grid.steps)

  spec listed = listing(area.sides, area.rows.start, area.rows.end)
  claim listed.size == spot_count(corners, grid)

  spec points = listed.map(offset => vector_at(grid, offset))
  listing_rises(area.sides, area.rows.start, area.rows.end)
  prove every at in 0..listed.size {
    leads_to(grid, listed[at].rows, listed[at].positions, points[at])
      and is_spot(corners, grid, points[at])
  } by {
    listed_offset_leads(area, corners, grid, listed[at])
  }

  prove every i in 0..points.size {
    every j in 0..i { points[j] != points[i] }
  } by {
    one_offset_leads(
      grid,
      listed[i].rows,
      listed[i].positions,
      listed[j].rows,
      listed[j].positions,
      points[i],
    )
  }

  prove every point: Vector {
    points.count_of(point) == if is_spot(corners, grid, point) { 1 } else { 0 }
  } by {
    counted_once(points, point)
    prove every offset: ExactOffset {
      if leads_to(grid, offset.rows, offset.positions, point) and is_within(corners, point) {
        points.has(point)
      }
    } by {
      offset_is_listed(area, corners, grid, offset, point)
    }
  }

  list_counts_points(points, point => is_spot(corners, grid, point))
}
