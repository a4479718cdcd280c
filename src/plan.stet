// Reads lists of positions, and forgets the order that a plan's came in.
import ./vector { Vector, are_distinct, counted_once }

// Differences, sums of a few of them, and products of two such sums all fit their types.
pub const max_coordinate = 999_999_999_999_999

pub table Problem | message: Str {
  not_a_position  | "expected two whole numbers, as in \"12 -5\""
  too_large       | "a coordinate can have at most 15 digits"
}

pub data BadLine { number: Int, problem: Problem }

// The distinct positions, sorted. All later work starts from this, so none of it can depend on the
// order of the input.
pub type Plan { pub readonly trees: List<Vector> }
  claim are_distinct(@trees)

pub fn Plan.of(positions: [Vector]) -> Plan {
  claim every tree in positions { result.trees.count_of(tree) == 1 }
  claim every tree in result.trees { positions.has(tree) }

  var trees = positions.sorted()
  trees.dedup()
  prove every tree in trees { trees.count_of(tree) == 1 } by { counted_once(trees, tree) }
  Plan { trees }
}

pub proof fn order_is_forgotten(a: [Vector], b: [Vector]) {
  require is_permutation(a, b)

  claim Plan.of(a) == Plan.of(b)
}

pub fn parse_positions(input: [u8]) -> List<Vector> { parse_rings(input).flat_map(ring => ring) }

// Each line has a position, as "X Y" or "X,Y", or is blank, which ends a ring. A # begins a
// comment. A line ends in LF, CR LF or CR.
pub fn parse_rings(input: [u8]) -> List<List<Vector>> {
  text = (input.strip_prefix("\u{feff}") else input).replace("\r\n", "\n").replace("\r", "\n")
  var rings = List<List<Vector>>(), ring = List<Vector>(), number = 0
  for line in text.split('\n') {
    number += 1
    (before_comment, comment) = line.cut('#')
    content = before_comment.trim()
    if not content.is_empty() {
      ring.push(parse_position(content) catch problem { fail BadLine { number, problem } })
    } else if comment is none and not ring.is_empty() {
      rings.push(replace(edit ring, []))
    }
  }

  if not ring.is_empty() { rings.push(ring) }
  rings
}

fn parse_position(content: [u8]) -> Vector {
  fields = if content.has(',') { content.split(',').list() } else { content.words().list() }
  [x, y] = fields else fail Problem.not_a_position
  Vector { x: parse_coordinate(x.trim()), y: parse_coordinate(y.trim()) }
}

fn parse_coordinate(field: [u8]) -> Int {
  digits = field.strip_prefix("-") else field.strip_prefix("+") else field
  if digits.is_empty() or not digits.all(byte => byte.is_digit()) { fail Problem.not_a_position }
  value = field.to_int() else fail Problem.too_large
  if not (-max_coordinate <= value <= max_coordinate) { fail Problem.too_large }
  value
}
