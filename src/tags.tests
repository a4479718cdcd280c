import random
import ./samples { at, tagged }

test "trees may share a tag, and an empty spot has none" {
  tags = Tags.of([tagged("Cox", 0, 1), tagged("Cox", 1, 0)])
  expect tags.at(at(0, 1)) == "Cox" and tags.at(at(1, 0)) == "Cox" and tags.at(at(0, 0)) is none
}

test "of two tags at one position, the first in ASCII order is kept" {
  (first, second) = each(("A-10", "A-9"), ("Z", "a"), ("007", "7"), ("A", "A1"), ("Cox", "Cox"))
  expect Tags.of([tagged(first, 1, 2), tagged(second, 1, 2)]).at(at(1, 2)) == first
  expect Tags.of([tagged(second, 1, 2), tagged(first, 1, 2)]).at(at(1, 2)) == first
}

// With so few values, positions are often repeated.
type ZeroToTwo = Int where 0 <= it <= 2

test "each position has the least of its own tags, in any order" (
  lines: List<(u8, ZeroToTwo, ZeroToTwo)>,
  seed: u32,
) {
  var listed = lines.map(((n, x, y)) => tagged("{n}", x, y)), rng = random.new(seed)
  rng.shuffle(edit listed)
  tags = Tags.of(listed)
  for x in 0..=2 {
    for y in 0..=2 {
      own = lines.filter(line => line.1 == x and line.2 == y).map(line => "{line.0}").sorted()
      expect tags.at(at(x, y)) == own.first()
    }
  }
}
