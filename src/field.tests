import ./grid { Steps }
import ./ring_model
import ./samples { at, box, relisted, rings_from }

expect Field.of([]) fails :no_ring

test "a ring is tidied to the corners where it turns, counterclockwise from the first" {
  listed = [
    at(4, 0),
    at(2, 0),
    at(0, 0),
    at(0, 0),
    at(0, 2),
    at(0, 4),
    at(2, 1),
    at(4, 4),
    at(4, 0),
  ]
  expect Field.of([listed]).parcels == [[at(0, 0), at(4, 0), at(4, 4), at(2, 1), at(0, 4)]]
}

test "rings inside one another are parcels and holes in turn" {
  nested = List.filled_by(5, n => box(n, n, 10 - n, 10 - n))
  field = Field.of([box(11, 3, 12, 4)] + nested.reversed())
  expect field.parcels == [nested[0], nested[2], nested[4], box(11, 3, 12, 4)]
  expect field.holes == [nested[1], nested[3]]
}

test "a parcel in another's notch isn't a hole" {
  cup = [at(0, 0), at(9, 0), at(9, 9), at(7, 9), at(7, 2), at(2, 2), at(2, 9), at(0, 9)]
  field = Field.of([box(4, 4, 5, 5), cup])
  expect field.parcels == [cup, box(4, 4, 5, 5)] and field.holes.is_empty()
}

test "a field has the model's parcels, holes and points, however it's listed" (seed: u32) {
  rings = rings_from(seed)
  field = Field.of(relisted(rings, seed))
  expect field.parcels == ring_model.parcels(rings)
  expect field.holes == ring_model.holes(rings)
  for x in -10..=10 {
    for y in -10..=10 {
      expect field.contains(at(x, y)) == ring_model.is_in_field(rings, at(x, y))
    }
  }
}

test "a line of spots runs along either step, and ends at the field's edge or a hole" {
  field = Field.of([box(0, 0, 60, 40), box(25, 1, 35, 39)])
  steps = Steps { along: at(10, 0), across: at(0, 10) }
  longest = each((at(0, 0), 7), (at(0, 10), 4), (at(0, 40), 7), (at(0, 30), 3), (at(30, 10), 0))
  grid = Grid { origin: at(0, 0), steps }
  expect field.has_line_of_spots(grid, longest.0, longest.1)
  expect not field.has_line_of_spots(grid, longest.0, longest.1 + 1)
}
