// A receipt is signed with its village's key. A bus knows all about the message but not that key,
// so it can carry a receipt but can't write one. The same goes for a village's own message, and for
// the depot's notice that it has kept one.
import codec
import sha256
import server/store
import ./messages { Contents, Post }
import ./units { Digest, MessageId, Name, Room, VillageKey }

// The room that a receipt takes in a box, which is enough for an id and a signature in hex.
pub const receipt_size: Room = 128

// The key is private, so that only this module and the store read it. Keep this module small.
pub type Village { key: VillageKey }

pub Village is store.Row

pub fn Village.new(key: VillageKey) -> Village { Village { key } }

pub fn is_genuine(signature: Digest, village: Village, id: MessageId, contents: Contents) -> Bool {
  claim result == (sha256.hmac_of(village.key, signed_text(id, contents)) == signature)

  sha256.verify(village.key, signed_text(id, contents), signature)
}

fn signed_text(id: MessageId, contents: Contents) -> Text {
  "{contents.envelope.village} {id} {codec.hex(contents.digest)}"
}

// `digest` is the payload's. A name has no capitals, so no receipt's text is a POST's or a
// notice's.
pub fn is_signed_by(post: Post, digest: Digest, sender: Village) -> Bool {
  claim result == (sha256.hmac_of(sender.key, posted_text(post, digest)) == post.signature)

  sha256.verify(sender.key, posted_text(post, digest), post.signature)
}

fn posted_text(post: Post, digest: Digest) -> Text {
  "POST {post.id} {post.envelope.village} {post.written_deadline} {codec.hex(digest)}"
}

pub fn sign_notice(sender: Village, id: MessageId, contents: Contents) -> Digest {
  claim sha256.hmac_of(sender.key, kept_text(id, contents)) == result

  sha256.hmac_bytes(sender.key, kept_text(id, contents))
}

fn kept_text(id: MessageId, contents: Contents) -> Text {
  "KEPT {id} {contents.envelope.village} {codec.hex(contents.digest)}"
}
