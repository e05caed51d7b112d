// Names and sizes. Each one's range is part of its type, so it's checked once, where it's read.
import time

pub type Name = Text where is_name(it)

fn is_name(text: Str) -> Bool {
  1 <= text.size <= 40 and text.bytes.all(c => c is 'a'..='z' | '0'..='9' | '-' | '_' | '.')
}

// The id of a village's own message, such as `ash/1`.
pub type PostId = Text where sender_of(it) is not none

// Staff give their messages plain names.
pub type MessageId = Text where is_name(it) or sender_of(it) is not none

// The village before the slash, or none if that isn't the id of a village's message.
pub fn sender_of(id: Str) -> Name? {
  (village, rest) = id.cut('/')
  name = try rest
  if name.size <= 20 and is_name(name) { Name.of(village) } else { none }
}

// An amount of room in a box, in bytes.
pub type Room = Int where 0 <= it <= 1 << 50

pub const max_payload_size = 8 << 20

pub type PayloadSize = Int where 0 <= it <= max_payload_size

pub type Digest = [u8; 32]

// The stop where this server is. Every other stop is a village.
pub const depot: Name = "depot"

// The secret that a village signs its receipts and messages with.
pub type VillageKey = Text where 16 <= it.size <= 128

// In UTC, and with a fraction of a second only if it has one.
pub fn show_time(moment: Moment) -> Text { time.Timestamp.of(moment).text() }
