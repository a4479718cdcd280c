// Lemmas for the claims in pieces.stet.
part of pieces

spec fn one_if(is_so: Bool) -> Int {
  if is_so { 1 } else { 0 }
}

pub spec fn place(grid: Grid, offset: ExactOffset) -> Point {
  point_at(grid, offset.rows, offset.positions)
}

pub spec fn is_field_offset(edges: [Edge], grid: Grid, offset: ExactOffset) -> Bool {
  is_in_field(edges, place(grid, offset))
}

// The bands, in any order, cover the field and don't overlap.
spec fn are_cut(bands: [Band], edges: [Edge], along: Vector) -> Bool {
  opaque
  (every band in bands { is_band(band, edges, along) })
    and (every point: Point {
      one_if(is_in_field(edges, point)) <= bands.count(band => covers(band, along, point)) <= 1
    })
}

proof fn bands_may_move(bands: [Band], moved: [Band], edges: [Edge], along: Vector) {
  require are_bands(bands, edges, along), is_permutation(moved, bands)

  claim are_cut(moved, edges, along)

  prove every point: Point {
    one_if(is_in_field(edges, point)) <= moved.count(band => covers(band, along, point)) <= 1
  } by {
    passes_once(bands, band => covers(band, along, point))
  }
}

spec fn is_sound(area: Area) -> Bool { is_part_of(area.rows, area) }

spec fn listing_of(areas: [Area]) -> [ExactOffset] {
  areas.flat_map(area => listing(area.sides, area.rows.start, area.rows.end))
}

spec fn times_held(pieces: Pieces, offset: ExactOffset) -> Int {
  opaque
  listing_of(pieces.areas).count_of(offset)
}

proof fn listed_once(area: Area, offset: ExactOffset) {
  spec listed = listing(area.sides, area.rows.start, area.rows.end)
  claim listed.count_of(offset) == one_if(has_spot(area.sides, area.rows, offset))

  listing_has(area.sides, area.rows.start, area.rows.end, offset)
  listing_rises(area.sides, area.rows.start, area.rows.end)
}

spec fn row_level(grid: Grid, row: Int) -> Int {
  opaque
  height(grid.steps.along, exact(grid.origin))
    + row * exact_cross(grid.steps.along, grid.steps.across)
}

proof fn row_is_level(grid: Grid, offset: ExactOffset) {
  claim height(grid.steps.along, place(grid, offset)) == row_level(grid, offset.rows)
}

spec fn are_rows_at(rows: Rows, grid: Grid, low: Int, high: Int) -> Bool {
  opaque
  every offset: ExactOffset {
    has_offset(rows, offset) == (low <= height(grid.steps.along, place(grid, offset)) <= high)
  }
}

proof fn one_row_is_level(rows: Rows, grid: Grid, low: Int) {
  require is_independent(grid.steps), are_rows_at(rows, grid, low, low), rows.start < rows.end

  claim rows.end == rows.start + 1

  spec first = ExactOffset { rows: rows.start, positions: 0 }
  spec second = ExactOffset { rows: rows.start + 1, positions: 0 }
  row_is_level(grid, first)
  row_is_level(grid, second)
  prove has_offset(rows, first)
  prove row_level(grid, rows.start) != row_level(grid, rows.start + 1)
  prove not has_offset(rows, second)
}

// The side reaches just those spots of its rows that aren't past the edge.
spec fn stands_for(end: Side, edge: Edge, grid: Grid) -> Bool {
  opaque
  every offset: ExactOffset {
    if has_offset(end.rows, offset) {
      if end.is_far_end {
        (offset.positions <= side_reach(end, offset.rows)) == (side(edge, place(grid, offset)) >= 0)
      } else {
        (-offset.positions <= side_reach(end, offset.rows))
          == (side(edge, place(grid, offset)) <= 0)
      }
    }
  }
}

proof fn side_is_edge(end: Side, edge: Edge, grid: Grid) {
  spec way = if end.is_far_end { 1 } else { -1 }
  spec dx = edge.to.x - edge.from.x
  spec dy = edge.to.y - edge.from.y

  require end.base == way * side(edge, exact(grid.origin))
  require end.slope == way * (dx * grid.steps.across.y - dy * grid.steps.across.x)
  require end.divisor == grid.steps.along.x * dy - grid.steps.along.y * dx

  claim stands_for(end, edge, grid)

  prove every offset: ExactOffset {
    if has_offset(end.rows, offset) {
      (way * offset.positions <= side_reach(end, offset.rows))
        == (way * side(edge, place(grid, offset)) >= 0)
    }
  } by {
    prove way * side(edge, place(grid, offset))
      == end.base + end.slope * offset.rows - way * offset.positions * end.divisor
  }
}

proof fn sides_hold_strip(area: Area, near: Side, far: Side, strip: Strip, grid: Grid) {
  require area.sides == [near, far], near.rows == area.rows, far.rows == area.rows
  require not near.is_far_end, far.is_far_end
  require stands_for(near, strip.near, grid), stands_for(far, strip.far, grid)
  require is_right_way_out(strip, grid, area.rows)

  claim has_widths(area)
  claim every offset: ExactOffset {
    has_spot(area.sides, area.rows, offset)
      == (has_offset(area.rows, offset) and is_in_strip(strip, place(grid, offset)))
  }

  prove every row in area.rows.start..area.rows.end { width(area.sides, row) >= 0 } by {
    spec past = ExactOffset { rows: row, positions: side_reach(far, row) + 1 }
    prove has_offset(area.rows, past)
  }
}

// In these rows, no spot is both short of the strip and past it.
spec fn is_right_way_out(strip: Strip, grid: Grid, rows: Rows) -> Bool {
  every offset: ExactOffset {
    if has_offset(rows, offset) {
      side(strip.near, place(grid, offset)) <= 0 or side(strip.far, place(grid, offset)) >= 0
    }
  }
}

spec fn has_position(run: Run, offset: ExactOffset) -> Bool {
  run.start <= offset.positions < run.end
}

spec fn times_run(runs: [Run], offset: ExactOffset) -> Int {
  runs.count(run => has_position(run, offset))
}

// The earlier runs begin no later than this one, so they have all of it that comes before `start`.
proof fn run_adds_its_rest(earlier: [Run], apart: [Run], run: Run, start: Int) {
  require every it in earlier { it.start <= run.start }
  require every it in apart { it.end <= apart[apart.size - 1].end }
  require every offset: ExactOffset {
    times_run(apart, offset) == one_if(times_run(earlier, offset) > 0)
  }

  require if apart.last() is some(last) {
    start == max(run.start, last.end) and any it in earlier { it.end == last.end }
  } else {
    start == run.start
  }

  claim every offset: ExactOffset {
    times_run(apart, offset) + one_if(start <= offset.positions < run.end)
      == one_if(times_run(earlier + [run], offset) > 0)
  }
}

spec fn is_run_of_strip(run: Run, strip: Strip, grid: Grid, row: Int) -> Bool {
  opaque
  every offset: ExactOffset {
    if offset.rows == row {
      has_position(run, offset) == is_in_strip(strip, place(grid, offset))
    }
  }
}

spec fn is_run_of_tip(run: Run, tip: Tip, grid: Grid, row: Int) -> Bool {
  opaque
  every offset: ExactOffset {
    if offset.rows == row {
      has_position(run, offset)
        == (tip.first <= distance(grid.steps.along, place(grid, offset)) <= tip.last)
    }
  }
}

proof fn runs_hold_band(
  of_strips: [Run],
  of_tips: [Run],
  band: Band,
  edges: [Edge],
  grid: Grid,
  row: Rows,
) {
  require is_band(band, edges, grid.steps.along)
  require are_rows_at(row, grid, band.low, band.low), row.end == row.start + 1
  require of_strips.size == band.strips.size, of_tips.size == band.tips.size
  require every at, strip in band.strips { is_run_of_strip(of_strips[at], strip, grid, row.start) }
  require every at, tip in band.tips { is_run_of_tip(of_tips[at], tip, grid, row.start) }

  claim every offset: ExactOffset {
    if has_offset(row, offset) {
      (times_run(of_strips + of_tips, offset) > 0) == is_field_offset(edges, grid, offset)
    }
  } by {
    spec along = grid.steps.along
    spec point = place(grid, offset)
    prove height(along, point) == band.low and is_band_at(band, edges, along, point)
    prove every at, strip in band.strips {
      has_position(of_strips[at], offset) == is_in_strip(strip, point)
    }
  }
}

spec fn times_in(strips: [Strip], grid: Grid, rows: Rows, offset: ExactOffset) -> Int {
  if has_offset(rows, offset) {
    strips.count(strip => is_in_strip(strip, place(grid, offset)))
  } else {
    0
  }
}

spec fn is_at_heights(edges: [Edge], grid: Grid, low: Int, high: Int, offset: ExactOffset) -> Bool {
  is_field_offset(edges, grid, offset)
    and low <= height(grid.steps.along, place(grid, offset)) <= high
}

proof fn upper_rows_are_strips(band: Band, edges: [Edge], grid: Grid, rows: Rows) {
  require is_band(band, edges, grid.steps.along),
    are_rows_at(rows, grid, band.low + 1, band.end - 1)

  claim every strip in band.strips { is_right_way_out(strip, grid, rows) }
  claim every offset: ExactOffset {
    times_in(band.strips, grid, rows, offset)
      == one_if(is_at_heights(edges, grid, band.low + 1, band.end - 1, offset))
  }

  prove every offset: ExactOffset {
    if has_offset(rows, offset) {
      is_band_at(band, edges, grid.steps.along, place(grid, offset))
    }
  }
}

// The pieces have gained only spots from `low` to `high`, once each, and if it's whole, all of
// them.
spec fn adds_heights(
  before: Pieces,
  pieces: Pieces,
  edges: [Edge],
  grid: Grid,
  low: Int,
  high: Int,
  is_whole: Bool,
) -> Bool {
  every offset: ExactOffset {
    most = times_held(before, offset) + one_if(is_at_heights(edges, grid, low, high, offset))
    times_held(pieces, offset) <= most and (not is_whole or times_held(pieces, offset) == most)
  }
}

spec fn times_covered(bands: [Band], edges: [Edge], grid: Grid, offset: ExactOffset) -> Int {
  if is_field_offset(edges, grid, offset) {
    bands.count(band => covers(band, grid.steps.along, place(grid, offset)))
  } else {
    0
  }
}

spec fn holds_bands(
  pieces: Pieces,
  bands: [Band],
  edges: [Edge],
  grid: Grid,
  is_whole: Bool,
) -> Bool {
  opaque
  every offset: ExactOffset {
    most = times_covered(bands, edges, grid, offset)
    times_held(pieces, offset) <= most and (not is_whole or times_held(pieces, offset) == most)
  }
}

proof fn bands_hold_spots(
  pieces: Pieces,
  bands: [Band],
  done: Int,
  edges: [Edge],
  grid: Grid,
  is_whole: Bool,
) {
  require are_cut(bands, edges, grid.steps.along), 0 <= done <= bands.size
  require holds_bands(pieces, bands[..done], edges, grid, is_whole)

  claim lists_spots(listing_of(pieces.areas), edges, grid, false)
  claim if is_whole and done == bands.size {
    lists_spots(listing_of(pieces.areas), edges, grid, true)
  }
}

proof fn band_is_added(
  before: Pieces,
  upper: Pieces,
  pieces: Pieces,
  bands: [Band],
  at: Int,
  edges: [Edge],
  grid: Grid,
  is_whole: Bool,
) {
  require are_cut(bands, edges, grid.steps.along), 0 <= at < bands.size
  require holds_bands(before, bands[..at], edges, grid, true)
  require adds_heights(before, upper, edges, grid, bands[at].low + 1, bands[at].end - 1, is_whole)
  require if is_whole {
    adds_heights(upper, pieces, edges, grid, bands[at].low, bands[at].low, true)
  } else {
    pieces == upper
  }

  claim holds_bands(pieces, bands[..at + 1], edges, grid, is_whole)
  claim lists_spots(listing_of(pieces.areas), edges, grid, false)
}

// The list has only the field's spots, once each, and if it's whole, all of them.
spec fn lists_spots(listed: [ExactOffset], edges: [Edge], grid: Grid, is_whole: Bool) -> Bool {
  opaque
  every offset: ExactOffset {
    listed.count_of(offset) <= one_if(is_field_offset(edges, grid, offset))
      and (not is_whole or listed.count_of(offset) == one_if(is_field_offset(edges, grid, offset)))
  }
}

proof fn point_is_listed(
  listed: [ExactOffset],
  edges: [Edge],
  grid: Grid,
  is_whole: Bool,
  point: Vector,
) {
  require is_independent(grid.steps), lists_spots(listed, edges, grid, is_whole)

  spec times = listed.count(offset => leads_to(grid, offset.rows, offset.positions, point))
  claim times <= one_if(is_field_spot(edges, grid, point))
  claim if is_whole { times == one_if(is_field_spot(edges, grid, point)) }

  prove every found: ExactOffset {
    if leads_to(grid, found.rows, found.positions, point) {
      times == listed.count_of(found)
        and is_field_offset(edges, grid, found) == is_field_spot(edges, grid, point)
    }
  } by {
    prove every offset in listed {
      leads_to(grid, offset.rows, offset.positions, point) == (offset == found)
    } by {
      one_offset_leads(grid, offset.rows, offset.positions, found.rows, found.positions, point)
    }
  }
}

proof fn list_counts_spots(listed: [ExactOffset], edges: [Edge], grid: Grid, is_whole: Bool) {
  require are_closed(edges), is_independent(grid.steps), lists_spots(listed, edges, grid, is_whole)

  claim listed.size <= field_spot_count(edges, grid)
  claim if is_whole { listed.size == field_spot_count(edges, grid) }

  spec points = listed.map(offset => vector_at(grid, offset))
  prove every offset in listed {
    leads_to(grid, offset.rows, offset.positions, vector_at(grid, offset))
  } by {
    field_point_fits(edges, place(grid, offset))
  }

  prove every point: Vector {
    points.count_of(point) <= one_if(is_field_spot(edges, grid, point))
      and (not is_whole or points.count_of(point) == one_if(is_field_spot(edges, grid, point)))
  } by {
    point_is_listed(listed, edges, grid, is_whole, point)
    prove every offset in listed {
      (vector_at(grid, offset) == point) == leads_to(grid, offset.rows, offset.positions, point)
    }
  }

  list_counts_points(points, point => points.count_of(point) > 0)
  prove all_points().count(point => points.count_of(point) > 0)
    <= all_points().count(point => is_field_spot(edges, grid, point))
}

pub spec fn in_line(is_row: Bool, steps: Int) -> ExactOffset {
  ExactOffset { rows: if is_row { 0 } else { steps }, positions: if is_row { steps } else { 0 } }
}

pub proof fn line_counts_spots(edges: [Edge], grid: Grid, is_row: Bool, count: Int) {
  require are_closed(edges), is_independent(grid.steps)
  require every steps in 0..count { is_field_offset(edges, grid, in_line(is_row, steps)) }

  claim field_spot_count(edges, grid) >= count

  spec listed = range_list(0, count).map(steps => in_line(is_row, steps))

  list_counts_spots(listed, edges, grid, false)
}
