// Counts and lists a grid's spots in a field, in convex pieces that share none. Neither visits
// empty rows.
import ./area { Area, Rows, Side, rows_between }
import ./bands { Band, Strip, Tip, bands_of }
import ./grid { Grid, Offset }
import ./rings { Edge, are_closed, is_direction }
import ./vector { Vector }

// A field that's cut along one step. It serves every grid whose rows run along that step.
pub type CutField { pub readonly along: Vector, bands: List<Band> }

// The thickest bands come first, so that a count reaches its limit soon.
pub fn CutField.of(edges: [Edge], along: Vector) -> CutField {
  proved require are_closed(edges), is_direction(along)

  var bands = bands_of(edges, along)
  bands.sort_by(band => band.low - band.end)
  CutField { along, bands }
}

pub fn CutField.count_spots(self, grid: Grid) -> i128 { @pieces(grid, none).spots }

// Whether the field has at least this many spots. It stops counting as soon as it knows.
pub fn CutField.has_spots(self, grid: Grid, count: i128) -> Bool {
  @pieces(grid, count).spots >= count
}

// Returns the offsets of the spots, by row and then by position.
pub fn CutField.spots(self, grid: Grid) -> List<Offset> {
  var spots = List<Offset>()
  for area in @pieces(grid, none).areas { area.collect(area.rows, edit spots) }
  spots.sort_by(spot => (spot.rows, spot.positions))
  spots
}

// Some areas, and how many spots they have in all.
data Pieces { areas: List<Area> = [], spots: i128 = 0 }

fn Pieces.add(edit self, take area: Area) {
  spots = area.count(area.rows)
  if spots == 0 { return }
  @spots += spots
  @areas.push(area)
}

fn Pieces.has(self, enough: i128?) -> Bool { enough is some(count) and @spots >= count }

// Returns pieces of the whole field, or else of a part that has `enough` spots.
fn CutField.pieces(self, grid: Grid, enough: i128?) -> Pieces {
  var pieces = Pieces {}
  for band in @bands {
    rows = rows_at(grid, band.low + 1, band.end - 1)
    if rows.start < rows.end {
      for strip in band.strips {
        pieces.add(strip_area(strip, grid, rows))
        if pieces.has(enough) { return pieces }
      }
    }

    // In a row through corners, the strips may meet each other and the tips.
    lowest = rows_at(grid, band.low, band.low)
    if lowest.start < lowest.end {
      runs = band.strips.map(strip => strip_run(strip, grid, lowest))
        + band.tips.map(tip => tip_run(tip, grid, lowest.start))
      for run in without_overlaps(runs) { pieces.add(run.area(lowest)) }
      if pieces.has(enough) { return pieces }
    }
  }

  pieces
}

// The rows whose heights are from `low` to `high`, including both.
fn rows_at(grid: Grid, low: i128, high: i128) -> Rows {
  at_origin = grid.steps.along.cross(grid.origin)
  cell = grid.steps.signed_area()
  if cell > 0 {
    rows_between(low - at_origin, high - at_origin, cell)
  } else {
    rows_between(at_origin - high, at_origin - low, -cell)
  }
}

// An upward edge, as one end of each of the rows.
fn side_at(edge: Edge, grid: Grid, rows: Rows, is_far_end: Bool) -> Side {
  direction = edge.to.minus(edge.from)
  base = edge.side_of(grid.origin)
  slope = direction.cross(grid.steps.across)
  Side {
    rows,
    is_far_end,
    base: if is_far_end { base } else { -base },
    slope: if is_far_end { slope } else { -slope },
    divisor: grid.steps.along.cross(direction),
  }
}

fn strip_area(strip: Strip, grid: Grid, rows: Rows) -> Area {
  Area {
    rows,
    sides: [side_at(strip.near, grid, rows, false), side_at(strip.far, grid, rows, true)],
  }
}

// The positions in one row from `start` up to, but not including, `end`.
data Run { start: i128, end: i128 }

fn strip_run(strip: Strip, grid: Grid, row: Rows) -> Run {
  Run {
    start: -side_at(strip.near, grid, row, false).reach(row),
    end: side_at(strip.far, grid, row, true).reach(row) + 1,
  }
}

fn tip_run(tip: Tip, grid: Grid, row: Int) -> Run {
  along = grid.steps.along
  at_zero = along.dot(grid.origin) + along.dot(grid.steps.across) * row
  Run {
    start: -(at_zero - tip.first).floor_div(along.squared_length()),
    end: (tip.last - at_zero).floor_div(along.squared_length()) + 1,
  }
}

fn Run.area(self, row: Rows) -> Area {
  near = Side { rows: row, is_far_end: false, base: -@start, slope: 0, divisor: 1 }
  Area { rows: row, sides: [near, Side { ..near, is_far_end: true, base: @end - 1 }] }
}

// Returns runs that have the same positions, once each.
fn without_overlaps(runs: [Run]) -> List<Run> {
  var apart = List<Run>()
  for run in runs.sorted_by(it => it.start) {
    start = if apart.last() is some(last) { max(run.start, last.end) } else { run.start }
    if start < run.end { apart.push(Run { start, end: run.end }) }
  }

  apart
}
