test "a sum of floors equals the plain sum" (terms: u8, base: i16, slope: i16, below: u8) {
  divisor = Int(below) + 1
  var expected = 0
  for k in 0..Int(terms) { expected += (Int(base) + Int(slope) * k).floor_div(divisor) }
  expect sum_of_floors(terms, base, slope, divisor) == expected
}
