import ./field { Field }
import ./samples { at, box, convex }

const tens = Grid { origin: at(0, 0), steps: Steps { along: at(10, 0), across: at(0, 10) } }

test "a convex boundary is shown to have the spots between those that are known" {
  region = try convex(box(0, 0, 20, 20))
  gauge = SpotGauge.of(region, tens.steps)
  expect gauge.shows_at_least(9, tens, box(0, 0, 20, 20))
  expect not gauge.shows_at_least(10, tens, box(0, 0, 20, 20))
}

test "a spot in a field's hole isn't counted, though it's between those that are known" {
  region = Region.field(Field.of([box(0, 0, 20, 20), box(5, 5, 15, 15)]))
  gauge = SpotGauge.of(region, tens.steps)
  expect gauge.shows_at_least(8, tens, box(0, 0, 20, 20))
  expect not gauge.shows_at_least(9, tens, box(0, 0, 20, 20))
}
