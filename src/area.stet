// Counts and lists the spots in some of a grid's rows, between straight sides.
import ./grid { ExactOffset, Offset }

part proofs/floors, proofs/listing

// The rows from `start` up to, but not including, `end`.
pub data Rows { start: Int, end: Int }

fn Rows.overlap(self, other: Rows) -> Rows {
  Rows { start: max(@start, other.start), end: min(@end, other.end) }
}

// An edge that cuts off one end of each of `rows`. A row reaches (base + slope * row) / divisor
// positions from position 0: forward if the edge `is_far_end`, and otherwise backward.
pub data Side { rows: Rows, is_far_end: Bool, base: i128, slope: i128, divisor: Divisor }

pub type Divisor = i128 where it > 0

// Adds up how many whole positions each of the rows reaches, for those that this side cuts off.
pub fn Side.reach(self, rows: Rows) -> i128 {
  claim result == side_total(self, rows.start, rows.end)

  proof side_total_is_floors(self, rows.start, rows.end)
  shared = @rows.overlap(rows)
  if shared.end <= shared.start { return 0 }
  sum_of_floors(shared.end - shared.start, @base + @slope * shared.start, @slope, @divisor)
}

// A convex piece of ground, in terms of one grid's rows. Each row has just one side at each of its
// ends.
pub data Area { rows: Rows, sides: List<Side> }

pub spec fn has_row(rows: Rows, row: Int) -> Bool { rows.start <= row < rows.end }

pub spec fn has_offset(rows: Rows, offset: ExactOffset) -> Bool { has_row(rows, offset.rows) }

pub spec fn are_between(rows: Rows, low: Int, high: Int, cell: Int) -> Bool {
  every offset: ExactOffset {
    has_offset(rows, offset) == (low <= offset.rows * cell <= high)
  }
}

pub spec fn floor_of(amount: Int, divisor: Int) -> Int {
  if divisor > 0 { amount.floor_div(divisor) } else { 0 }
}

pub spec fn side_reach(side: Side, row: Int) -> Int {
  if has_row(side.rows, row) { floor_of(side.base + side.slope * row, side.divisor) } else { 0 }
}

pub spec fn end_reach(sides: [Side], is_far_end: Bool, row: Int) -> Int {
  sides.sum(side => if side.is_far_end == is_far_end { side_reach(side, row) } else { 0 })
}

pub spec fn width(sides: [Side], row: Int) -> Int {
  1 + end_reach(sides, true, row) + end_reach(sides, false, row)
}

pub spec fn has_widths(area: Area) -> Bool {
  every row in area.rows.start..area.rows.end { width(area.sides, row) >= 0 }
}

pub spec fn has_spot(sides: [Side], rows: Rows, offset: ExactOffset) -> Bool {
  has_offset(rows, offset)
    and -end_reach(sides, false, offset.rows)
      <= offset.positions
      <= end_reach(sides, true, offset.rows)
}

pub spec fn is_part_of(rows: Rows, area: Area) -> Bool {
  has_widths(area) and area.rows.start <= rows.start <= rows.end <= area.rows.end
}

// The rows whose heights are from `low` to `high`, including both.
pub fn rows_between(low: i128, high: i128, cell: i128) -> Rows {
  proved require cell > 0
  claim are_between(result, low, high, cell)
  claim if low <= high { result.start <= result.end }

  Rows { start: Int((low - 1).floor_div(cell)) + 1, end: Int(high.floor_div(cell)) + 1 }
}

// A row has position 0, and as many more as it reaches each way. Either reach may be negative.
pub fn Area.count(self, rows: Rows) -> i128 {
  proved require is_part_of(rows, self)
  claim result == listing(@sides, rows.start, rows.end).size

  var count: i128 = rows.end - rows.start
  for at, side in @sides {
    invariant count == rows.end - rows.start + sides_total(@sides[..at], rows.start, rows.end)

    count += side.reach(rows)
  }

  proof listing_has_size(@sides, rows.start, rows.end)
  count
}

// Halves the rows until one is left, which skips the empty ones that a thin boundary may cross.
pub fn Area.collect(self, rows: Rows, edit spots: List<Offset>) {
  proved require is_part_of(rows, self)
  claim exact_offsets(spots) == exact_offsets(old spots) + listing(@sides, rows.start, rows.end)

  count = @count(rows)
  if count == 0 { return }

  if rows.end - rows.start > 1 {
    middle = rows.start + (rows.end - rows.start) / 2
    @collect(Rows { ..rows, end: middle }, edit spots)
    @collect(Rows { ..rows, start: middle }, edit spots)
    proof listings_join(@sides, rows.start, middle, rows.end)
    return
  }

  var first = 0
  for at, side in @sides {
    invariant first == -end_reach(@sides[..at], false, rows.start)

    if not side.is_far_end { first -= Int(side.reach(rows)) }
  }

  for positions in first..first + Int(count) {
    invariant exact_offsets(spots)
      == exact_offsets(old spots) + row_spots(rows.start, first, positions)

    spots.push(Offset { rows: rows.start, positions })
  }
}

spec fn plain_sum_of_floors(terms: Int, base: Int, slope: Int, divisor: Int) -> Int {
  if terms <= 0 or divisor <= 0 { return 0 }
  plain_sum_of_floors(terms - 1, base, slope, divisor)
    + (base + slope * (terms - 1)).floor_div(divisor)
}

// Adds up floor((base + slope * k) / divisor) for k in 0..terms, in about log(divisor) steps. The
// whole parts make an arithmetic series. The rest counts the points under a line, which is the same
// kind of sum with the axes swapped, and with smaller numbers as in Euclid's algorithm.
fn sum_of_floors(terms: i128, base: i128, slope: i128, divisor: i128) -> i128 {
  proved require terms >= 0, divisor > 0
  claim result == plain_sum_of_floors(terms, base, slope, divisor)

  whole = base.floor_div(divisor) * terms + slope.floor_div(divisor) * (terms * (terms - 1) / 2)
  rest_of_slope = slope.floor_mod(divisor)
  height = base.floor_mod(divisor) + rest_of_slope * terms
  prove terms * (terms - 1) / 2 == triangular(terms)
  proof wholes_split_off(terms, base, slope, divisor)
  proof axes_swap(terms, base.floor_mod(divisor), rest_of_slope, divisor)
  if height < divisor { return whole }
  whole + sum_of_floors(height / divisor, height % divisor, divisor, rest_of_slope)
}
