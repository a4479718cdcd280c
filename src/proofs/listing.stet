// Lemmas for counting and listing an area's spots.
part of boundary

spec fn exact_offset(offset: Offset) -> ExactOffset {
  ExactOffset { rows: offset.rows, positions: offset.positions }
}

spec fn row_spots(row: Int, first: Int, end: Int) -> [ExactOffset] {
  range_list(first, end).map(positions => ExactOffset { rows: row, positions })
}

// The spots of the rows from `start` up to `end`, by row and then by position.
spec fn listing(sides: [Side], start: Int, end: Int) -> [ExactOffset] {
  decreases end - start

  if end <= start { return [] }
  row = end - 1
  listing(sides, start, row)
    + row_spots(row, -end_reach(sides, false, row), end_reach(sides, true, row) + 1)
}

proof fn listings_join(sides: [Side], start: Int, middle: Int, end: Int) {
  require start <= middle <= end
  decreases end - middle

  claim listing(sides, start, end) == listing(sides, start, middle) + listing(sides, middle, end)

  if middle < end { listings_join(sides, start, middle, end - 1) }
}

proof fn listing_has(sides: [Side], start: Int, end: Int, offset: ExactOffset) {
  decreases end - start

  claim listing(sides, start, end).has(offset)
    == (start <= offset.rows < end
      and -end_reach(sides, false, offset.rows)
        <= offset.positions
        <= end_reach(sides, true, offset.rows))

  if start < end {
    spec first = -end_reach(sides, false, end - 1)
    spec row = row_spots(end - 1, first, end_reach(sides, true, end - 1) + 1)
    listing_has(sides, start, end - 1, offset)
    prove if 0 <= offset.positions - first < row.size {
      row[offset.positions - first].positions == offset.positions
    }
  }
}

spec fn is_rising(offsets: [ExactOffset]) -> Bool {
  every j in 0..offsets.size {
    every i in 0..j {
      (offsets[i].rows, offsets[i].positions) < (offsets[j].rows, offsets[j].positions)
    }
  }
}

proof fn listing_rises(sides: [Side], start: Int, end: Int) {
  decreases end - start

  claim is_rising(listing(sides, start, end))
  claim every offset in listing(sides, start, end) { offset.rows < end }

  if start < end { listing_rises(sides, start, end - 1) }
}

spec fn side_total(side: Side, start: Int, end: Int) -> Int {
  decreases end - start

  if end <= start { 0 } else { side_total(side, start, end - 1) + side_reach(side, end - 1) }
}

proof fn side_total_is_floors(side: Side, start: Int, end: Int) {
  decreases end - start

  spec first = max(start, side.rows.start)
  claim side_total(side, start, end) == plain_sum_of_floors(
    min(end, side.rows.end) - first,
    side.base + side.slope * first,
    side.slope,
    side.divisor,
  )

  if start < end { side_total_is_floors(side, start, end - 1) }
}

spec fn sides_total(sides: [Side], start: Int, end: Int) -> Int {
  sides.sum(side => side_total(side, start, end))
}

proof fn row_adds_reaches(sides: [Side], start: Int, row: Int) {
  require start <= row
  decreases sides.size

  claim sides_total(sides, start, row + 1)
    == sides_total(sides, start, row) + end_reach(sides, true, row) + end_reach(sides, false, row)

  if sides.size > 0 { row_adds_reaches(sides[..sides.size - 1], start, row) }
}

// Adding up side by side counts the same spots as going row by row.
proof fn listing_has_size(sides: [Side], start: Int, end: Int) {
  require start <= end, every row in start..end { width(sides, row) >= 0 }
  decreases end - start

  claim listing(sides, start, end).size == end - start + sides_total(sides, start, end)

  if start < end {
    listing_has_size(sides, start, end - 1)
    row_adds_reaches(sides, start, end - 1)
  }
}

spec fn is_part_of(rows: Rows, area: Area) -> Bool {
  has_widths(area) and area.rows.start <= rows.start <= rows.end <= area.rows.end
}

spec fn exact_offsets(offsets: [Offset]) -> [ExactOffset] {
  offsets.map(offset => exact_offset(offset))
}

proof fn listed_spots_are_exact(area: Area, corners: [Vector], grid: Grid, offsets: [Offset]) {
  require is_area_of(area, corners, grid)
  require exact_offsets(offsets) == listing(area.sides, area.rows.start, area.rows.end)

  claim are_spots_within(offsets, corners, grid)

  spec listed = listing(area.sides, area.rows.start, area.rows.end)
  listing_rises(area.sides, area.rows.start, area.rows.end)
  prove every at in 0..offsets.size {
    every point: Vector {
      if leads_to(grid, offsets[at].rows, offsets[at].positions, point) {
        is_within(corners, point)
      }
    }
  } by {
    offset_is_listed(area, corners, grid, listed[at], point)
  }

  prove every point: Vector {
    if is_spot(corners, grid, point) {
      any offset in offsets { leads_to(grid, offset.rows, offset.positions, point) }
    }
  } by {
    prove every walk: ExactOffset {
      if leads_to(grid, walk.rows, walk.positions, point) { listed.has(walk) }
    }
  }
}

proof fn offset_is_listed(
  area: Area,
  corners: [Vector],
  grid: Grid,
  offset: ExactOffset,
  point: Vector,
) {
  require is_area_of(area, corners, grid), leads_to(grid, offset.rows, offset.positions, point)

  claim listing(area.sides, area.rows.start, area.rows.end).has(offset) == is_within(corners, point)

  listing_has(area.sides, area.rows.start, area.rows.end, offset)
  holds_is_within(corners, point)
}

// A point within the corners fits in a Vector, since they do.
proof fn held_point_fits(corners: [Vector], point: Point) {
  require corners.size >= 3, is_convex(corners), holds(corners, point)

  claim exact(nearest_vector(point)) == point

  spec by_x = Ramp { per_x: 1, per_y: 0, at_zero: 0 }
  spec by_y = Ramp { per_x: 0, per_y: 1, at_zero: 0 }

  height_is_bounded(corners, by_x, Int.min_value(), Int.max_value(), point)
  height_is_bounded(corners, by_y, Int.min_value(), Int.max_value(), point)
}

spec fn nearest_vector(point: Point) -> Vector {
  Vector {
    x: max(Int.min_value(), min(point.x, Int.max_value())),
    y: max(Int.min_value(), min(point.y, Int.max_value())),
  }
}

spec fn vector_at(grid: Grid, offset: ExactOffset) -> Vector {
  opaque
  nearest_vector(point_at(grid, offset.rows, offset.positions))
}

proof fn listed_offset_leads(area: Area, corners: [Vector], grid: Grid, offset: ExactOffset) {
  require corners.size >= 3, is_convex(corners), is_area_of(area, corners, grid)
  require listing(area.sides, area.rows.start, area.rows.end).has(offset)

  claim leads_to(grid, offset.rows, offset.positions, vector_at(grid, offset))
  claim is_spot(corners, grid, vector_at(grid, offset))

  listing_has(area.sides, area.rows.start, area.rows.end, offset)
  held_point_fits(corners, point_at(grid, offset.rows, offset.positions))
}

proof fn listing_counts_spots(area: Area, corners: [Vector], grid: Grid) {
  require corners.size >= 3, is_convex(corners), is_area_of(area, corners, grid)
  require is_independent(grid.steps)

  spec listed = listing(area.sides, area.rows.start, area.rows.end)
  claim listed.size == spot_count(corners, grid)

  spec points = listed.map(offset => vector_at(grid, offset))
  listing_rises(area.sides, area.rows.start, area.rows.end)
  prove every at in 0..listed.size {
    leads_to(grid, listed[at].rows, listed[at].positions, points[at])
      and is_spot(corners, grid, points[at])
  } by {
    listed_offset_leads(area, corners, grid, listed[at])
  }

  prove every i in 0..points.size {
    every j in 0..i { points[j] != points[i] }
  } by {
    one_offset_leads(
      grid,
      listed[i].rows,
      listed[i].positions,
      listed[j].rows,
      listed[j].positions,
      points[i],
    )
  }

  prove every point: Vector {
    points.count_of(point) == if is_spot(corners, grid, point) { 1 } else { 0 }
  } by {
    counted_once(points, point)
    prove every offset: ExactOffset {
      if leads_to(grid, offset.rows, offset.positions, point) and is_within(corners, point) {
        points.has(point)
      }
    } by {
      offset_is_listed(area, corners, grid, offset, point)
    }
  }

  list_counts_points(points, point => is_spot(corners, grid, point))
}
