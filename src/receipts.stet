// A receipt is signed with its village's key. A bus knows all about the message but not that key,
// so it can carry a receipt but can't write one.
import codec
import sha256
import server/store
import ./messages { Contents }
import ./units { Digest, Name, Room, VillageKey }

// The room that a receipt takes in a box, which is enough for an id and a signature in hex.
pub const receipt_size: Room = 128

// The key is private, so that only `is_genuine` and the store read it. Keep this module small.
pub type Village { key: VillageKey }

pub Village is store.Row

pub fn Village.new(key: VillageKey) -> Village { Village { key } }

pub fn is_genuine(signature: Digest, village: Village, id: Name, contents: Contents) -> Bool {
  claim result == (sha256.hmac_of(village.key, signed_text(id, contents)) == signature)

  sha256.verify(village.key, signed_text(id, contents), signature)
}

fn signed_text(id: Name, contents: Contents) -> Text {
  "{contents.envelope.village} {id} {codec.hex(contents.digest)}"
}
