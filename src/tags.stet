// The tags that a plan gives its trees. The survey never sees them, so they have no say in it.
import ./vector { Vector }

pub type Tag = Text where 1 <= it.size <= 32 and it.bytes.all(byte => is_tag_character(byte))

fn is_tag_character(byte: u8) -> Bool {
  byte is 'A'..='Z' | 'a'..='z' | '0'..='9' | '-' | '_' | '.' | '/'
}

pub data TaggedTree { tag: Tag, point: Vector }

// `clashes` has each tag of each position that has several, by position and then by tag.
pub type Tags { by_position: Map<Vector, Tag>, pub readonly clashes: List<(Vector, Tag)> }

spec fn has_other_tag(listed: [TaggedTree], point: Vector, tag: Tag) -> Bool {
  any other in listed { other.point == point and other.tag != tag }
}

// A position that's listed with several tags keeps the least, so that the order of the lines
// doesn't matter.
pub fn Tags.of(listed: [TaggedTree]) -> Tags {
  // No tag moves to a position that it wasn't listed with.
  claim every point: Vector {
    if result.at(point) is some(tag) { listed.has(TaggedTree { tag, point }) }
  }

  claim every tree in listed { result.at(tree.point) is some(kept) and kept <= tree.tag }

  // No tag is lost.
  claim every tree in listed {
    result.at(tree.point) == tree.tag or result.clashes.has((tree.point, tree.tag))
  }

  claim every tree in listed {
    result.clashes.has((tree.point, tree.tag)) == has_other_tag(listed, tree.point, tree.tag)
  }

  claim every clash in result.clashes { listed.has(TaggedTree { tag: clash.1, point: clash.0 }) }
  claim every at in 1..result.clashes.size { result.clashes[at - 1] < result.clashes[at] }

  var by_position = Map<Vector, Tag>()
  for tree in listed {
    edit kept = by_position.get_or_insert(tree.point, tree.tag)
    if tree.tag < kept { kept = tree.tag }
  }

  dropped = listed.filter(tree => by_position[tree.point] != tree.tag)
  disputed = Set.of(dropped.map(tree => tree.point))

  prove every tree in listed {
    disputed.has(tree.point) == has_other_tag(listed, tree.point, by_position[tree.point])
  }

  Tags { by_position, clashes: tags_at(disputed, listed) }
}

fn tags_at(points: Set<Vector>, listed: [TaggedTree]) -> List<(Vector, Tag)> {
  claim every tree in listed { result.has((tree.point, tree.tag)) == points.has(tree.point) }
  claim every it in result { listed.has(TaggedTree { tag: it.1, point: it.0 }) }
  claim every at in 1..result.size { result[at - 1] < result[at] }

  var found = listed.filter(tree => points.has(tree.point)).map(tree => (tree.point, tree.tag))
  found.sort()
  found.dedup()
  found
}

// Returns none if no tree was listed there.
pub fn Tags.at(self, point: Vector) -> read Tag? { @by_position.get(point) }

pub proof fn tag_order_is_forgotten(a: [TaggedTree], b: [TaggedTree], point: Vector) {
  require is_permutation(a, b)

  claim Tags.of(a).at(point) == Tags.of(b).at(point)
}
