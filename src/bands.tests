import ./ring_model
import ./rings { edges_of }
import ./samples { Small, at, box, relisted, rings_from }

fn cut(rings: [List<Vector>], along: Vector) -> List<Band> {
  bands_of(rings.flat_map(ring => edges_of(ring)), along)
}

test "a pond's bank is in the field, and so is its island" {
  along = each(at(1, 0), at(0, 1), at(-1, 0), at(1, 1), at(5, -2))
  bands = cut([box(0, 0, 12, 12), box(2, 2, 10, 10), box(5, 5, 7, 7)], along)
  inside = [at(0, 0), at(12, 12), at(1, 6), at(2, 2), at(6, 2), at(6, 10), at(5, 7), at(6, 6)]
  expect inside.all(point => is_in_bands(bands, along, point))

  outside = [at(-1, 0), at(13, 12), at(6, 13), at(6, -1), at(3, 3), at(4, 5), at(8, 7), at(6, 9)]
  expect not outside.any(point => is_in_bands(bands, along, point))
}

test "bands in any direction hold the model's points" (seed: u32, direction: (Small, Small)) {
  along = if direction == (0, 0) { at(1, 0) } else { at(direction.0, direction.1) }
  rings = rings_from(seed)
  bands = cut(relisted(rings, seed), along)
  for x in -10..=10 {
    for y in -10..=10 {
      expect is_in_bands(bands, along, at(x, y)) == ring_model.is_in_field(rings, at(x, y))
    }
  }
}
