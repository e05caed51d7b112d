// A receipt is signed with its village's key. A bus knows all about the message but not that key,
// so it can carry a receipt but can't write one.
import codec
import sha256
import ./messages { Contents }
import ./units { Digest, Name, Room, VillageKey }

// The room that a receipt takes in a box, which is enough for an id and a signature in hex.
pub const receipt_size: Room = 128

pub fn is_genuine(signature: Digest, key: VillageKey, id: Name, contents: Contents) -> Bool {
  signed = "{contents.envelope.village} {id} {codec.hex(contents.digest)}"
  sha256.verify(key, signed, signature)
}
