// A message that the depot is holding.
import sha256 { sha256 }
import time
import server/store
import ./journeys { Journey }
import ./units { Digest, Name, PayloadSize, PostId, sender_of }

// What the sender says about a message.
pub data Envelope { village: Name, deadline: Moment, size: PayloadSize }

// What a village says about a message of its own. It signs the deadline as it wrote it.
pub data Post { id: PostId, envelope: Envelope, written_deadline: Text, signature: Digest }
  where time.parse(written_deadline) == envelope.deadline

pub fn Post.sender(self) -> Name { sender_of(@id) else panic("a PostId has a sender") }

// This tells a retry from a different message with the same id.
pub data Contents { envelope: Envelope, digest: Digest }

pub fn Contents.new(envelope: Envelope, payload: [u8]) -> Contents {
  require payload.size == envelope.size

  Contents { envelope, digest: sha256(payload) }
}

pub type Message {
  pub readonly number: Int,  // Messages are numbered in the order that they were accepted.
  pub readonly contents: Contents,
  pub readonly copies: Int = 0,            // How many have been sent.
  pub readonly journey: Journey? = none,   // The latest copy's.
  pub readonly is_canceled: Bool = false,  // These two are that copy's marks.
  pub readonly is_held_up: Bool = false,
}

pub Message is store.Row { is_canceled as "is_cut_off" }

// Why a copy that's on its way is in the report. It may get through even so, and isn't replaced
// until its receipt is overdue.
pub type Mark =
  | canceled  // A trip on its way out has been canceled.
  | held_up   // Such a trip's bus hasn't left, or the copy will miss a transfer or its deadline.

pub fn Message.new(number: Int, contents: Contents) -> Message { Message { number, contents } }

// The lower this is, the sooner the message gets its choice of room.
pub fn Message.priority(self) -> (Moment, Int) { (@contents.envelope.deadline, @number) }

pub fn Message.needs_copy(self, now: Moment) -> Bool {
  // **Resending.** A copy is needed if none has gone, or the last one's receipt is over an hour
  // late.
  claim result == match @journey {
    none => true
    some(journey) => now > journey.back.rides[journey.back.rides.size - 1].arrives + 1h
  }

  @journey is not some(journey) or now > journey.due()
}

pub fn Message.send_copy(edit self, take journey: Journey, now: Moment) {
  require @needs_copy(now), journey.outward.last().to == @contents.envelope.village

  @copies += 1
  @journey = journey
  @is_canceled = false
  @is_held_up = false
}

pub fn Message.has_mark(self, mark: Mark) -> Bool {
  match mark {
    :canceled => @is_canceled
    :held_up => @is_held_up
  }
}

pub fn Message.add_mark(edit self, mark: Mark) {
  match mark {
    :canceled => @is_canceled = true
    :held_up => @is_held_up = true
  }
}
