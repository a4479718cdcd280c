// Helpers that the tests share.
import ./vector { Vector }

pub type Small = Int where -9 <= it <= 9

pub fn at(x: Int, y: Int) -> Vector { Vector { x, y } }

pub fn points(pairs: [(Small, Small)]) -> List<Vector> { pairs.map(((x, y)) => at(x, y)) }

// A full block of trees, row by row.
pub fn block(
  origin: Vector,
  along: Vector,
  across: Vector,
  rows: Int,
  positions: Int,
) -> List<Vector> {
  var trees = List<Vector>()
  for row in 0..rows {
    for position in 0..positions {
      trees.push(
        at(
          origin.x + position * along.x + row * across.x,
          origin.y + position * along.y + row * across.y,
        )
      )
    }
  }

  trees
}
