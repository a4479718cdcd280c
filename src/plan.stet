// Reads lists of positions, and forgets the order that a plan's came in.
import ./tags { Tag, TaggedTree }
import ./vector { Vector, are_distinct, counted_once }

// Differences, sums of a few of them, and products of two such sums all fit their types.
pub const max_coordinate = 999_999_999_999_999

pub table Problem | message: Str {
  not_a_position  | "expected two whole numbers, as in \"12 -5\""
  too_large       | "a coordinate can have at most 15 digits"
  not_three_parts | "expected a tag and two whole numbers, as in \"A-07 12 -5\""
  bad_tag         | "a tag is 1 to 32 characters from A-Z, a-z, 0-9, \"-\", \"_\", \".\" and \"/\""
}

pub data BadLine { number: Int, problem: Problem }

// The distinct positions, sorted. All later work starts from this, so none of it can depend on the
// order of the input.
pub type Plan { pub readonly trees: List<Vector> }
  claim are_distinct(@trees)

pub fn Plan.of(positions: [Vector]) -> Plan {
  claim every tree in positions { result.trees.count_of(tree) == 1 }
  claim every tree in result.trees { positions.has(tree) }

  var trees = positions.sorted()
  trees.dedup()
  prove every tree in trees { trees.count_of(tree) == 1 } by { counted_once(trees, tree) }
  Plan { trees }
}

pub proof fn order_is_forgotten(a: [Vector], b: [Vector]) {
  require is_permutation(a, b)

  claim Plan.of(a) == Plan.of(b)
}

pub fn parse_positions(input: [u8]) -> List<Vector> { parse_rings(input).flat_map(ring => ring) }

// A position is "X Y" or "X,Y", and a blank line ends a ring.
pub fn parse_rings(input: [u8]) -> List<List<Vector>> { parse_groups(input, parse_position) }

// A tree is "TAG X Y" or "TAG,X,Y".
pub fn parse_tagged_trees(input: [u8]) -> List<TaggedTree> {
  parse_groups(input, parse_tagged_tree).flat_map(group => group)
}

// Each line has an item, or is blank, which ends a group. A # begins a comment. A line ends in LF,
// CR LF or CR.
fn parse_groups<T: Owned>(input: [u8], parse: fn([u8]) -> T fails Problem) -> List<List<T>> {
  text = (input.strip_prefix("\u{feff}") else input).replace("\r\n", "\n").replace("\r", "\n")
  var groups = List<List<T>>(), group = List<T>(), number = 0
  for line in text.split('\n') {
    number += 1
    (before_comment, comment) = line.cut('#')
    content = before_comment.trim()
    if not content.is_empty() {
      group.push(parse(content) catch problem { fail BadLine { number, problem } })
    } else if comment is none and not group.is_empty() {
      groups.push(replace(edit group, []))
    }
  }

  if not group.is_empty() { groups.push(group) }
  groups
}

fn fields_of(content: [u8]) -> List<[u8]> {
  if content.has(',') { content.split(',').list() } else { content.words().list() }
}

fn parse_position(content: [u8]) -> Vector {
  [x, y] = fields_of(content) else fail Problem.not_a_position
  parse_point(x, y)
}

fn parse_tagged_tree(content: [u8]) -> TaggedTree {
  [first, x, y] = fields_of(content) else fail Problem.not_three_parts
  text = first.trim().utf8() else fail Problem.bad_tag
  tag = Tag.of(text) else fail Problem.bad_tag
  TaggedTree { tag, point: parse_point(x, y) }
}

fn parse_point(x: [u8], y: [u8]) -> Vector {
  Vector { x: parse_coordinate(x.trim()), y: parse_coordinate(y.trim()) }
}

fn parse_coordinate(field: [u8]) -> Int {
  digits = field.strip_prefix("-") else field.strip_prefix("+") else field
  if digits.is_empty() or not digits.all(byte => byte.is_digit()) { fail Problem.not_a_position }
  value = field.to_int() else fail Problem.too_large
  if not (-max_coordinate <= value <= max_coordinate) { fail Problem.too_large }
  value
}
