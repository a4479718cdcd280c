// Lemmas for counting and listing an area's spots.
part of area

pub spec fn exact_offset(offset: Offset) -> ExactOffset {
  ExactOffset { rows: offset.rows, positions: offset.positions }
}

spec fn row_spots(row: Int, first: Int, end: Int) -> [ExactOffset] {
  range_list(first, end).map(positions => ExactOffset { rows: row, positions })
}

// The spots of the rows from `start` up to `end`, by row and then by position.
pub spec fn listing(sides: [Side], start: Int, end: Int) -> [ExactOffset] {
  decreases end - start

  if end <= start { return [] }
  row = end - 1
  listing(sides, start, row)
    + row_spots(row, -end_reach(sides, false, row), end_reach(sides, true, row) + 1)
}

proof fn listings_join(sides: [Side], start: Int, middle: Int, end: Int) {
  require start <= middle <= end
  decreases end - middle

  claim listing(sides, start, end) == listing(sides, start, middle) + listing(sides, middle, end)

  if middle < end { listings_join(sides, start, middle, end - 1) }
}

pub proof fn listing_has(sides: [Side], start: Int, end: Int, offset: ExactOffset) {
  decreases end - start

  claim listing(sides, start, end).has(offset)
    == (start <= offset.rows < end
      and -end_reach(sides, false, offset.rows)
        <= offset.positions
        <= end_reach(sides, true, offset.rows))

  if start < end {
    spec first = -end_reach(sides, false, end - 1)
    spec row = row_spots(end - 1, first, end_reach(sides, true, end - 1) + 1)
    listing_has(sides, start, end - 1, offset)
    prove if 0 <= offset.positions - first < row.size {
      row[offset.positions - first].positions == offset.positions
    }
  }
}

pub spec fn is_rising(offsets: [ExactOffset]) -> Bool {
  every j in 0..offsets.size {
    every i in 0..j {
      (offsets[i].rows, offsets[i].positions) < (offsets[j].rows, offsets[j].positions)
    }
  }
}

pub proof fn listing_rises(sides: [Side], start: Int, end: Int) {
  decreases end - start

  claim is_rising(listing(sides, start, end))
  claim every offset in listing(sides, start, end) { offset.rows < end }

  if start < end { listing_rises(sides, start, end - 1) }
}

spec fn side_total(side: Side, start: Int, end: Int) -> Int {
  decreases end - start

  if end <= start { 0 } else { side_total(side, start, end - 1) + side_reach(side, end - 1) }
}

proof fn side_total_is_floors(side: Side, start: Int, end: Int) {
  decreases end - start

  spec first = max(start, side.rows.start)
  claim side_total(side, start, end) == plain_sum_of_floors(
    min(end, side.rows.end) - first,
    side.base + side.slope * first,
    side.slope,
    side.divisor,
  )

  if start < end { side_total_is_floors(side, start, end - 1) }
}

spec fn sides_total(sides: [Side], start: Int, end: Int) -> Int {
  sides.sum(side => side_total(side, start, end))
}

proof fn row_adds_reaches(sides: [Side], start: Int, row: Int) {
  require start <= row
  decreases sides.size

  claim sides_total(sides, start, row + 1)
    == sides_total(sides, start, row) + end_reach(sides, true, row) + end_reach(sides, false, row)

  if sides.size > 0 { row_adds_reaches(sides[..sides.size - 1], start, row) }
}

// Adding up side by side counts the same spots as going row by row.
proof fn listing_has_size(sides: [Side], start: Int, end: Int) {
  require start <= end, every row in start..end { width(sides, row) >= 0 }
  decreases end - start

  claim listing(sides, start, end).size == end - start + sides_total(sides, start, end)

  if start < end {
    listing_has_size(sides, start, end - 1)
    row_adds_reaches(sides, start, end - 1)
  }
}

pub spec fn exact_offsets(offsets: [Offset]) -> [ExactOffset] {
  offsets.map(offset => exact_offset(offset))
}
