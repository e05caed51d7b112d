// A message that the depot is holding.
import sha256 { sha256 }
import server/store
import ./units { Digest, Name, PayloadSize }

// What the sender says about a message.
pub data Envelope { village: Name, deadline: Moment, size: PayloadSize }

// This tells a retry from a different message with the same id.
pub data Contents { envelope: Envelope, digest: Digest }

pub fn Contents.new(envelope: Envelope, payload: [u8]) -> Contents {
  require payload.size == envelope.size

  Contents { envelope, digest: sha256(payload) }
}

pub type Message {
  pub readonly number: Int,  // Messages are numbered in the order that they were accepted.
  pub readonly contents: Contents,
}

pub Message is store.Row

pub fn Message.new(number: Int, contents: Contents) -> Message { Message { number, contents } }

// The lower this is, the sooner the message gets its choice of room.
pub fn Message.priority(self) -> (Moment, Int) { (@contents.envelope.deadline, @number) }
