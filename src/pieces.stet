// Counts and lists a grid's spots in a field, in convex pieces that share none. Neither visits
// empty rows.
import ./area {
  Area, Rows, Side, end_reach, exact_offsets, has_offset, has_spot, has_widths, is_part_of, listing,
  listing_has, listing_rises, rows_between, side_reach, width, within_floor,
}
import ./bands {
  Band, Strip, Tip, are_bands, bands_of, covers, is_band, is_band_at, is_in_strip, is_on_tip,
  passes_once,
}
import ./grid {
  ExactOffset, Grid, Offset, exact_cross, is_independent, is_on_grid, leads_to, one_offset_leads,
  point_at, times_reached, vector_at,
}
import ./rings {
  Edge, are_closed, distance, field_point_fits, height, is_direction, is_in_field, side,
}
import ./vector { Point, Vector, all_points, exact, list_counts_points }

part proofs/pieces

pub spec fn is_field_spot(edges: [Edge], grid: Grid, point: Vector) -> Bool {
  is_on_grid(grid, point) and is_in_field(edges, exact(point))
}

pub spec fn field_spot_count(edges: [Edge], grid: Grid) -> Int {
  opaque
  all_points().count(point => is_field_spot(edges, grid, point))
}

// A field that's cut along one step. It serves every grid whose rows run along that step.
pub type CutField {
  pub readonly edges: ProofOnly<List<Edge>>,
  pub readonly along: Vector,
  bands: List<Band>,
}
  claim are_closed(@edges) and are_cut(@bands, @edges, @along)

// The thickest bands come first, so that a count reaches its limit soon.
pub fn CutField.of(edges: [Edge], along: Vector) -> CutField {
  proved require are_closed(edges), is_direction(along)
  claim result.edges == edges and result.along == along

  var bands = bands_of(edges, along)
  spec by_height = bands
  bands.sort_by(band => band.low - band.end)
  proof bands_may_move(by_height, bands, edges, along)
  CutField { edges: proof_only(edges), along, bands }
}

pub fn CutField.count_spots(self, grid: Grid) -> i128 {
  proved require is_independent(grid.steps), grid.steps.along == @along
  claim result == field_spot_count(@edges, grid)

  pieces = @pieces(grid, none)
  proof list_counts_spots(listing_of(pieces.areas), @edges, grid, true)
  pieces.spots
}

// Whether the field has at least this many spots. It stops counting as soon as it knows.
pub fn CutField.has_spots(self, grid: Grid, count: i128) -> Bool {
  proved require is_independent(grid.steps), grid.steps.along == @along
  claim result == (field_spot_count(@edges, grid) >= count)

  pieces = @pieces(grid, count)
  proof list_counts_spots(listing_of(pieces.areas), @edges, grid, pieces.spots < count)
  pieces.spots >= count
}

// Returns the offsets of the spots, by row and then by position.
pub fn CutField.spots(self, grid: Grid) -> List<Offset> {
  proved require is_independent(grid.steps), grid.steps.along == @along
  claim every point: Vector {
    times_reached(result, grid, point) == if is_field_spot(@edges, grid, point) { 1 } else { 0 }
  }

  areas = @pieces(grid, none).areas
  var spots = List<Offset>()
  for at, area in areas {
    invariant exact_offsets(spots) == listing_of(areas[..at])

    area.collect(area.rows, edit spots)
  }

  prove every point: Vector {
    times_reached(spots, grid, point) == if is_field_spot(@edges, grid, point) { 1 } else { 0 }
  } by {
    point_is_listed(exact_offsets(spots), @edges, grid, true, point)
  }

  spots.sort_by(spot => (spot.rows, spot.positions))
  spots
}

// Returns pieces of the whole field, or else of a part that has `enough` spots.
fn CutField.pieces(self, grid: Grid, enough: i128?) -> Pieces {
  proved require is_independent(grid.steps), grid.steps.along == @along
  claim lists_spots(listing_of(result.areas), @edges, grid, not result.has(enough))

  var pieces = Pieces {}
  for at, band in @bands {
    // The pieces have the spots of the earlier bands, once each.
    invariant holds_bands(pieces, @bands[..at], @edges, grid, true)

    spec before = pieces
    pieces.add_upper_rows(band, grid, enough, @edges)
    spec upper = pieces
    if not pieces.has(enough) { pieces.add_lowest_row(band, grid, @edges) }
    proof band_is_added(before, upper, pieces, @bands, at, @edges, grid, not upper.has(enough))
    if pieces.has(enough) { return pieces }
  }

  proof bands_hold_spots(pieces, @bands, @bands.size, @edges, grid, true)
  pieces
}

// Some areas, and how many spots they have in all.
type Pieces { areas: List<Area> = [], spots: i128 = 0 }
  claim @spots == listing_of(@areas).size and every area in @areas { is_sound(area) }

fn Pieces.has(self, enough: i128?) -> Bool { enough is some(count) and @spots >= count }

fn Pieces.add(edit self, take area: Area) {
  proved require is_sound(area)
  claim every offset: ExactOffset {
    times_held(self, offset)
      == times_held(old self, offset) + one_if(has_spot((old area).sides, (old area).rows, offset))
  } by {
    listed_once(old area, offset)
  }

  spots = area.count(area.rows)
  if spots == 0 { return }
  @spots += spots
  @areas.push(area)
}

// Adds the band's spots that are above its corners, until there are `enough`.
fn Pieces.add_upper_rows(
  edit self,
  band: Band,
  grid: Grid,
  enough: i128?,
  edges: ProofOnly<List<Edge>>,
) {
  proved require is_independent(grid.steps), is_band(band, edges, grid.steps.along)
  claim adds_heights(old self, self, edges, grid, band.low + 1, band.end - 1, not @has(enough))

  rows = rows_at(grid, band.low + 1, band.end - 1)
  proof upper_rows_are_strips(band, edges, grid, rows)
  if rows.end <= rows.start { return }
  for at, strip in band.strips {
    invariant every offset: ExactOffset {
      times_held(self, offset)
        == times_held(old self, offset) + times_in(band.strips[..at], grid, rows, offset)
    }

    @add(strip_area(strip, grid, rows))
    if @has(enough) { return }
  }
}

// In a row through corners, the strips may meet each other and the tips.
fn Pieces.add_lowest_row(edit self, band: Band, grid: Grid, edges: ProofOnly<List<Edge>>) {
  proved require is_independent(grid.steps), is_band(band, edges, grid.steps.along)
  claim adds_heights(old self, self, edges, grid, band.low, band.low, true)

  row = rows_at(grid, band.low, band.low)
  if row.end <= row.start { return }
  proof one_row_is_level(row, grid, band.low)
  runs = without_overlaps(runs_of(band, grid, row, edges))
  for at, run in runs {
    invariant every offset: ExactOffset {
      times_held(self, offset)
        == times_held(old self, offset)
          + if has_offset(row, offset) { times_run(runs[..at], offset) } else { 0 }
    }

    @add(run.area(row))
  }
}

// The rows whose heights are from `low` to `high`, including both.
fn rows_at(grid: Grid, low: i128, high: i128) -> Rows {
  proved require is_independent(grid.steps)
  claim are_rows_at(result, grid, low, high)

  at_origin = grid.steps.along.cross(grid.origin)
  cell = grid.steps.signed_area()
  if cell > 0 {
    rows_between(low - at_origin, high - at_origin, cell)
  } else {
    rows_between(at_origin - high, at_origin - low, -cell)
  }
}

// An upward edge, as one end of each of the rows.
fn side_at(edge: Edge, grid: Grid, rows: Rows, is_far_end: Bool) -> Side {
  claim result.rows == rows and result.is_far_end == is_far_end and stands_for(result, edge, grid)

  direction = edge.to.minus(edge.from)
  base = edge.side_of(grid.origin)
  slope = direction.cross(grid.steps.across)
  end = Side {
    rows,
    is_far_end,
    base: if is_far_end { base } else { -base },
    slope: if is_far_end { slope } else { -slope },
    divisor: grid.steps.along.cross(direction),
  }

  proof side_is_edge(end, edge, grid)
  end
}

fn strip_area(strip: Strip, grid: Grid, rows: Rows) -> Area {
  proved require rows.start <= rows.end, is_right_way_out(strip, grid, rows)
  claim is_sound(result)
  claim every offset: ExactOffset {
    has_spot(result.sides, result.rows, offset)
      == (has_offset(rows, offset) and is_in_strip(strip, place(grid, offset)))
  }

  near = side_at(strip.near, grid, rows, false)
  far = side_at(strip.far, grid, rows, true)
  area = Area { rows, sides: [near, far] }
  proof sides_hold_strip(area, near, far, strip, grid)
  area
}

// The positions in one row from `start` up to, but not including, `end`.
data Run { start: i128, end: i128 }

// Returns runs that have just the field's spots in the band's lowest row.
fn runs_of(band: Band, grid: Grid, row: Rows, edges: ProofOnly<List<Edge>>) -> List<Run> {
  proved require is_independent(grid.steps), is_band(band, edges, grid.steps.along)
  proved require are_rows_at(row, grid, band.low, band.low), row.end == row.start + 1
  claim every offset: ExactOffset {
    if has_offset(row, offset) {
      (times_run(result, offset) > 0) == is_field_offset(edges, grid, offset)
    }
  }

  of_strips = band.strips.map(strip => strip_run(strip, grid, row))
  of_tips = band.tips.map(tip => tip_run(tip, grid, row.start))
  proof runs_hold_band(of_strips, of_tips, band, edges, grid, row)
  of_strips + of_tips
}

fn strip_run(strip: Strip, grid: Grid, row: Rows) -> Run {
  proved require row.end == row.start + 1
  claim is_run_of_strip(result, strip, grid, row.start)

  near = side_at(strip.near, grid, row, false)
  far = side_at(strip.far, grid, row, true)
  Run { start: -near.reach(row), end: far.reach(row) + 1 }
}

fn tip_run(tip: Tip, grid: Grid, row: Int) -> Run {
  claim is_run_of_tip(result, tip, grid, row)

  along = grid.steps.along
  at_zero = along.dot(grid.origin) + along.dot(grid.steps.across) * row
  step = along.squared_length()
  run = Run {
    start: -(at_zero - tip.first).floor_div(step),
    end: (tip.last - at_zero).floor_div(step) + 1,
  }

  prove every offset: ExactOffset {
    if offset.rows == row {
      has_position(run, offset) == (tip.first <= distance(along, place(grid, offset)) <= tip.last)
    }
  } by {
    prove distance(along, place(grid, offset)) == at_zero + offset.positions * step
    within_floor(at_zero - tip.first, step, -offset.positions)
    within_floor(tip.last - at_zero, step, offset.positions)  // The same, at the other end.
  }

  run
}

fn Run.area(self, row: Rows) -> Area {
  proved require row.start <= row.end, @start <= @end
  claim is_sound(result)
  claim every offset: ExactOffset {
    has_spot(result.sides, result.rows, offset)
      == (has_offset(row, offset) and has_position(self, offset))
  }

  near = Side { rows: row, is_far_end: false, base: -@start, slope: 0, divisor: 1 }
  far = Side { ..near, is_far_end: true, base: @end - 1 }
  Area { rows: row, sides: [near, far] }
}

// Returns runs that have the same positions, once each.
fn without_overlaps(runs: [Run]) -> List<Run> {
  claim every run in result { run.start <= run.end }
  claim every offset: ExactOffset {
    times_run(result, offset) == one_if(times_run(runs, offset) > 0)
  }

  sorted = runs.sorted_by(it => it.start)
  var apart = List<Run>()
  for at, run in sorted {
    start = if apart.last() is some(last) { max(run.start, last.end) } else { run.start }
    proof run_adds_its_rest(sorted[..at], apart, run, start)
    if start < run.end { apart.push(Run { start, end: run.end }) }
  }

  apart
}
