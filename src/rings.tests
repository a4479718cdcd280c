import ./ring_model
import ./samples { Small, Tiny, at, box, relisted, rings_from }

fn flaw(rings: [List<Vector>]) -> BadRings? {
  check_rings(rings) catch reason { return reason }
  none
}

fn meeting(a: Vector, b: Vector, c: Vector, d: Vector) -> BadRings {
  :edges_meet(Edge { from: a, to: b }, Edge { from: c, to: d })
}

expect flaw([]) == :no_ring
expect flaw([box(0, 0, 9, 9), []]) == :no_ring
expect flaw([[at(3, 3)]]) == :flat(at(3, 3))
expect flaw([box(0, 0, 9, 9), box(2, 2, 7, 7), box(4, 4, 5, 5), box(10, 0, 11, 1)]) is none

test "a repeated corner counts once, and an edge may run straight on" {
  ring = [at(0, 0), at(0, 0), at(2, 0), at(4, 0), at(0, 4), at(0, 4), at(0, 0), at(0, 0)]
  expect flaw([ring]) is none
}

test "a flat ring is refused before any edges that cross" {
  bow = [at(0, 0), at(4, 4), at(4, 0), at(0, 4)]
  expect flaw([bow]) == meeting(at(0, 0), at(4, 4), at(0, 4), at(4, 0))
  expect flaw([bow, [at(9, 9), at(7, 7), at(8, 8)]]) == :flat(at(7, 7))
}

test "edges may not touch, even at a corner of both" {
  expect flaw([box(0, 0, 2, 2), box(2, 2, 4, 4)]) == meeting(at(0, 2), at(2, 2), at(2, 2), at(2, 4))
  expect flaw([box(0, 0, 8, 8), [at(2, 2), at(8, 3), at(2, 5)]])
    == meeting(at(2, 2), at(8, 3), at(8, 0), at(8, 8))

  // One ring comes to (2, 2) twice.
  expect flaw([[at(0, 0), at(2, 2), at(4, 0), at(4, 4), at(2, 2), at(0, 4)]])
    == meeting(at(0, 0), at(2, 2), at(0, 4), at(2, 2))
}

test "an edge may not double back along the last, nor a ring be listed twice" {
  expect flaw([[at(0, 0), at(6, 0), at(4, 0), at(4, 4)]])
    == meeting(at(0, 0), at(6, 0), at(4, 0), at(4, 4))
  expect flaw([[at(2, 0), at(0, 0), at(4, 0), at(4, 4)]])
    == meeting(at(0, 0), at(2, 0), at(0, 0), at(4, 0))
  expect flaw([box(0, 0, 2, 2), box(0, 0, 2, 2)]) == meeting(at(0, 0), at(0, 2), at(0, 0), at(0, 2))
}

test "any rings get the model's verdict, however they're listed" (
  drawn: List<(Tiny, List<(Tiny, Tiny)>)>,
  seed: u32,
) {
  rings = drawn.first_items(3)
    .map(((shift, pairs)) => pairs.first_items(7).map(((x, y)) => at(x + 2 * shift, y)))
    .filter(ring => not ring.is_empty())
  expect flaw(rings) == ring_model.flaw(rings)
  expect flaw(relisted(rings, seed)) == flaw(rings)
}

test "rings of five corners on nine points get the model's verdict" {
  for code in 0..9.pow(4) {
    ring = List.filled_by(4, n => at(code / 9.pow(n) % 3, code / 9.pow(n) / 3 % 3))
    for last in [at(0, 0), at(1, 0), at(1, 1)] {
      expect flaw([ring + [last]]) == ring_model.flaw([ring + [last]])
    }
  }
}

test "a sound field is accepted, and one with a corner moved gets the model's verdict" (
  seed: u32,
  moved: (Small, Small),
) {
  var rings = relisted(rings_from(seed), seed)
  expect flaw(rings) is none
  rings[0][0] = at(moved.0, moved.1)
  expect flaw(rings) == ring_model.flaw(rings)
}
