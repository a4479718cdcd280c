// Lemmas for `sum_of_floors`.
part of area

proof fn floor_shifts(amount: Int, divisor: Int, wholes: Int) {
  require divisor > 0

  claim (amount + wholes * divisor).floor_div(divisor) == amount.floor_div(divisor) + wholes
  claim (amount + wholes * divisor).floor_mod(divisor) == amount.floor_mod(divisor)
}

// 0 + 1 + ... + (terms - 1)
spec fn triangular(terms: Int) -> Int {
  claim if terms >= 0 { 2 * result == terms * (terms - 1) }

  if terms <= 0 { 0 } else { triangular(terms - 1) + terms - 1 }
}

proof fn wholes_split_off(terms: Int, base: Int, slope: Int, divisor: Int) {
  require terms >= 0, divisor > 0
  decreases terms

  spec base_left = base.floor_mod(divisor)
  spec slope_left = slope.floor_mod(divisor)
  claim plain_sum_of_floors(terms, base, slope, divisor)
    == base.floor_div(divisor) * terms
      + slope.floor_div(divisor) * triangular(terms)
      + plain_sum_of_floors(terms, base_left, slope_left, divisor)

  if terms > 0 {
    spec k = terms - 1
    spec wholes = base.floor_div(divisor) + slope.floor_div(divisor) * k
    wholes_split_off(k, base, slope, divisor)
    floor_shifts(base_left + slope_left * k, divisor, wholes)
  }
}

// The points under a line that rises to `top`, counted level by level from the top down.
spec fn by_levels(top: Int, slope: Int, divisor: Int) -> Int {
  if divisor <= 0 { return 0 }
  plain_sum_of_floors(top.floor_div(divisor), top.floor_mod(divisor), divisor, slope)
}

proof fn level_splits_off(top: Int, slope: Int, divisor: Int) {
  require 0 < slope, 0 < divisor <= top

  claim by_levels(top, slope, divisor)
    == by_levels(top - divisor, slope, divisor) + (top - divisor).floor_div(slope)
  claim top.floor_div(divisor) == (top - divisor).floor_div(divisor) + 1
}

// One more column adds a point to each level that it reaches.
proof fn column_adds_levels(top: Int, slope: Int, divisor: Int) {
  require 0 <= top, 0 < slope < divisor
  decreases top

  claim by_levels(top + slope, slope, divisor)
    == by_levels(top, slope, divisor) + top.floor_div(divisor)

  if top >= divisor {
    level_splits_off(top, slope, divisor)
    level_splits_off(top + slope, slope, divisor)
    column_adds_levels(top - divisor, slope, divisor)
  }
}

// Counting by columns and by levels gives the same points.
proof fn axes_swap(terms: Int, base: Int, slope: Int, divisor: Int) {
  require terms >= 0, 0 <= base < divisor, 0 <= slope < divisor
  decreases terms

  claim plain_sum_of_floors(terms, base, slope, divisor)
    == by_levels(base + slope * terms, slope, divisor)

  if terms > 0 {
    axes_swap(terms - 1, base, slope, divisor)
    if slope > 0 {
      column_adds_levels(base + slope * (terms - 1), slope, divisor)
    }
  }
}

pub proof fn within_floor(amount: Int, divisor: Int, count: Int) {
  require divisor > 0

  claim (count * divisor <= amount) == (count <= amount.floor_div(divisor))
}
