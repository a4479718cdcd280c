// Helpers that the tests share.
import random
import ./boundary { Boundary }
import ./grid { Grid, Steps }
import ./region { Region }
import ./ring_model
import ./tags { Tag, TaggedTree }
import ./vector { Vector }

pub type Small = Int where -9 <= it <= 9
pub type Short = Int where -4 <= it <= 4

// With so few values, points are often repeated or in one line.
pub type Tiny = Int where -2 <= it <= 2

// The largest coordinate that README.md allows.
pub const farthest = 999_999_999_999_999

pub const unit_grid = Grid { origin: at(0, 0), steps: Steps { along: at(1, 0), across: at(0, 1) } }

pub fn at(x: Int, y: Int) -> Vector { Vector { x, y } }

pub fn tagged(tag: Tag, x: Int, y: Int) -> TaggedTree { TaggedTree { tag, point: at(x, y) } }

pub fn points(pairs: [(Small, Small)]) -> List<Vector> { pairs.map(((x, y)) => at(x, y)) }

// A full block of trees, row by row.
pub fn block(
  origin: Vector,
  along: Vector,
  across: Vector,
  rows: Int,
  positions: Int,
) -> List<Vector> {
  var trees = List<Vector>()
  for row in 0..rows {
    for position in 0..positions {
      trees.push(
        at(
          origin.x + position * along.x + row * across.x,
          origin.y + position * along.y + row * across.y,
        )
      )
    }
  }

  trees
}

// What's left of a block near (0, 0). The bits of `gone` say which trees have died.
pub data Orchard {
  along: (Short, Short),
  across: (Short, Short),
  gone: u32,
  strays: List<(Small, Small)>,
}

pub fn Orchard.trees(self) -> List<Vector> {
  var trees = points(@strays.first_items(6))
  along = at(@along.0, @along.1)
  across = at(@across.0, @across.1)
  for n, tree in block(
    at(-2 * (along.x + across.x), -2 * (along.y + across.y)),
    along,
    across,
    5,
    5,
  ) {
    if max(tree.x.abs(), tree.y.abs()) <= 9 and (@gone >> n) & 1 == 0 { trees.push(tree) }
  }

  trees
}

// The same orchard, but as far as -9 and 9 each way, with its losses repeating. Its steps are at
// least 2 long, so that the model has few enough trees.
pub fn Orchard.trees_throughout(self) -> List<Vector> {
  steps = [at(@along.0, @along.1), at(@across.0, @across.1)].map(
    step => if step.squared_length() < 4 { step.times(3) } else { step }
  )
  var trees = points(@strays.first_items(6))
  for n, tree in block(steps[0].plus(steps[1]).times(-5), steps[0], steps[1], 11, 11) {
    if max(tree.x.abs(), tree.y.abs()) <= 9 and (@gone >> (n % 32)) & 1 == 0 { trees.push(tree) }
  }

  trees
}

pub fn convex(corners: [Vector]) -> Region? { Region.convex(try Boundary.around(corners)) }

pub fn box(left: Int, bottom: Int, right: Int, top: Int) -> List<Vector> {
  [at(left, bottom), at(right, bottom), at(right, top), at(left, top)]
}

// The rings of a field from -9 to 9, which often has notches, holes, islands and several parcels.
// It begins with boxes inside one another, and takes each random change that the model allows.
pub fn rings_from(seed: u32) -> List<List<Vector>> {
  var rng = random.new(seed), rings = List<List<Vector>>(), reach = 9 - rng.below(3)
  for _ in 0..1 + rng.below(3) {
    rings.push(box(-reach, -reach, reach - rng.below(2), reach))
    reach -= 2 + rng.below(2)
  }

  for _ in 0..rng.below(30) {
    var changed = copy rings
    number = rng.below(rings.size)
    place = rng.below(rings[number].size)
    anywhere = at(rng.below(19) - 9, rng.below(19) - 9)
    match rng.below(6) {
      0 => changed.push([anywhere, nudged(anywhere, edit rng), nudged(anywhere, edit rng)])
      1 => changed[number].insert(place, anywhere)
      2 => changed[number].remove(place)
      3 => changed[number][place] = nudged(rings[number][place], edit rng)
      else => changed[number].insert(place, nudged(rings[number][place], edit rng))
    }

    if ring_model.flaw(changed) is none { rings = changed }
  }

  rings
}

fn nudged(point: Vector, edit rng: random.Rng) -> Vector {
  at((point.x + rng.below(9) - 4).clamp(-9, 9), (point.y + rng.below(9) - 4).clamp(-9, 9))
}

// The same rings in another order, each from any corner and either way round. Some corners are
// repeated.
pub fn relisted(rings: [List<Vector>], seed: u32) -> List<List<Vector>> {
  var rng = random.new(seed), others = List<List<Vector>>()
  for ring in rings {
    var corners =
      ring.flat_map(corner => List.filled(if rng.below(6) == 0 { 2 } else { 1 }, corner))
    var other = corners.split_off(rng.below(corners.size))
    other += corners
    if rng.below(2) == 0 { other.reverse() }
    others.push(other)
  }

  rng.shuffle(edit others)
  others
}
