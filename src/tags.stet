// The tags that a plan gives its trees. The survey never sees them, so they have no say in it.
import ./vector { Vector }

pub type Tag = Text where 1 <= it.size <= 32 and it.bytes.all(byte => is_tag_character(byte))

fn is_tag_character(byte: u8) -> Bool {
  byte is 'A'..='Z' | 'a'..='z' | '0'..='9' | '-' | '_' | '.' | '/'
}

pub data TaggedTree { tag: Tag, point: Vector }

pub type Tags { by_position: Map<Vector, Tag> }

// A position that's listed with several tags keeps the least, so that the order of the lines
// doesn't matter.
pub fn Tags.of(listed: [TaggedTree]) -> Tags {
  // No tag moves to a position that it wasn't listed with.
  claim every point: Vector {
    if result.at(point) is some(tag) { listed.has(TaggedTree { tag, point }) }
  }

  claim every tree in listed { result.at(tree.point) is some(kept) and kept <= tree.tag }

  var by_position = Map<Vector, Tag>()
  for tree in listed {
    edit kept = by_position.get_or_insert(tree.point, tree.tag)
    if tree.tag < kept { kept = tree.tag }
  }

  Tags { by_position }
}

// Returns none if no tree was listed there.
pub fn Tags.at(self, point: Vector) -> read Tag? { @by_position.get(point) }

pub proof fn tag_order_is_forgotten(a: [TaggedTree], b: [TaggedTree], point: Vector) {
  require is_permutation(a, b)

  claim Tags.of(a).at(point) == Tags.of(b).at(point)
}
