// Helpers that the tests share.
import ./vector { Vector }

pub type Small = Int where -9 <= it <= 9

pub fn at(x: Int, y: Int) -> Vector { Vector { x, y } }

pub fn points(pairs: [(Small, Small)]) -> List<Vector> { pairs.map(((x, y)) => at(x, y)) }
