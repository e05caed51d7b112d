// Names and sizes. Each one's range is part of its type, so it's checked once, where it's read.

pub type Name = Text where is_name(it)

fn is_name(text: Str) -> Bool {
  1 <= text.size <= 40 and text.bytes.all(c => c is 'a'..='z' | '0'..='9' | '-' | '_' | '.')
}

// An amount of room in a box, in bytes.
pub type Room = Int where 0 <= it <= 1 << 50
