// Lemmas about rounding down, for the proofs of both grids and boundaries.

pub proof fn floor_is(amount: Int, divisor: Int, quotient: Int) {
  require divisor > 0, quotient * divisor <= amount < quotient * divisor + divisor

  claim amount.floor_div(divisor) == quotient
  claim amount.floor_mod(divisor) == amount - quotient * divisor
}

pub proof fn floor_shifts(amount: Int, divisor: Int, wholes: Int) {
  require divisor > 0

  claim (amount + wholes * divisor).floor_div(divisor) == amount.floor_div(divisor) + wholes
  claim (amount + wholes * divisor).floor_mod(divisor) == amount.floor_mod(divisor)

  floor_is(amount + wholes * divisor, divisor, amount.floor_div(divisor) + wholes)
}
