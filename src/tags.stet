// The tags that a plan gives its trees. The survey never sees them, so they have no say in it.
import ./vector { Vector }

pub type Tag = Text where 1 <= it.size <= 32 and it.bytes.all(byte => is_tag_character(byte))

fn is_tag_character(byte: u8) -> Bool {
  byte is 'A'..='Z' | 'a'..='z' | '0'..='9' | '-' | '_' | '.' | '/'
}

pub data TaggedTree { tag: Tag, point: Vector }
