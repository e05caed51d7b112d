// The messages that the depot has accepted.
import sha256 { sha256 }
import server/store
import ./delays
import ./journeys { Dispatch }
import ./messages { Contents, Envelope, Mark, Message }
import ./receipts
import ./rejection { Rejection }
import ./timetable { Timetable, Trips }
import ./trips { Trip }
import ./units { Digest, MessageId, Name }

const max_held = 20_000

pub data Payload { bytes: List<u8> }

// This is kept for good, so that an id is never used again and an old receipt is no use.
pub data Delivery { contents: Contents, copies: Int, signature: Digest, received: Moment }

pub type Custody {
  pub readonly held: store.Table<MessageId, Message> = store.Table(),
  pub readonly payloads: store.Table<MessageId, Payload, store.OnDisk> = store.Table(),
  pub readonly delivered: store.Table<MessageId, Delivery, store.OnDisk> = store.Table(),
  accepted_count: Int = 0,
}

pub Custody is store.Tables

pub fn Custody.new() -> Custody { Custody {} }

// **Payloads.** Every held message has a payload, with the size and digest that it was accepted
// with.
pub spec fn Custody.is_valid(self) -> Bool {
  every id: MessageId {
    if @held.row(id) is some(message) {
      @payloads.row(id) is some(payload)
        and payload.bytes.size == message.contents.envelope.size
        and sha256(payload.bytes) == message.contents.digest
    }
  }
}

pub proof fn new_custody_is_valid() { claim Custody.new().is_valid() }

// Whether the depot has taken charge of just what was sent. An id that it already knew has to have
// the same envelope and digest, and then nothing changes.
pub spec fn Custody.has_accepted(
  self,
  before: Custody,
  id: MessageId,
  envelope: Envelope,
  payload: [u8],
) -> Bool {
  known = before.held.row(id)?.contents else before.delivered.row(id)?.contents
  if known is some(contents) {
    contents.envelope == envelope and contents.digest == sha256(payload) and identical(self, before)
  } else {
    @held.row(id) is some(message)
      and message.contents.envelope == envelope
      and message.contents.digest == sha256(payload)
      and message.journey is none
      and @payloads.row(id) is some(kept)
      and kept.bytes == payload
  }
}

pub fn Custody.message(self, id: MessageId) -> Message {
  @held.get(id) else fail Rejection.no_message
}

pub fn Custody.contents_of(self, id: MessageId) -> Contents? {
  if @held.get(id) is some(message) { return message.contents }
  @delivered.get(id)?.contents
}

pub fn Custody.payload(self, id: MessageId) -> List<u8> {
  (@payloads.get(id) else panic("a held message has its payload")).bytes
}

// Accepting the same message again changes nothing, so a sender can retry.
pub fn Custody.accept(edit self, id: MessageId, envelope: Envelope, payload: [u8]) {
  claim if succeeds {
    @has_accepted(old self, id, envelope, payload)
  } else {
    identical(self, old self)
  }

  claim @held.differs_only_at(old @held, id) and @payloads.differs_only_at(old @payloads, id)
  claim if (old self).is_valid() { @is_valid() }

  // A new message is refused only when the depot is full.
  claim if (old @held).row(id) is none and (old @delivered).row(id) is none {
    succeeds == ((old @held).size() < 20_000)
  }

  contents = Contents(envelope, payload)
  if @contents_of(id) is some(known) {
    if known == contents { return }
    fail Rejection.exists
  }

  if @held.size() >= max_held { fail Rejection.quota }
  @accepted_count += 1
  @held.insert(id, Message(@accepted_count, contents))
  @payloads.put(id, Payload { bytes: copy payload })
}

pub fn Custody.needing_copies(self, now: Moment) -> List<(MessageId, Message)> {
  claim every (id, message) in result {
    identical(@held.row(id), some(message)) and message.needs_copy(now)
  }

  claim every id: MessageId {
    if @held.row(id) is some(message) and message.needs_copy(now) {
      any (key, _) in result { key == id }
    }
  }

  @held.all().to_list().filter(((_, message)) => message.needs_copy(now))
}

pub fn Custody.send_copies(edit self, dispatches: [Dispatch], now: Moment) {
  claim identical(self, Custody { ..old self, held: @held })
  claim every id: MessageId {
    spec was = (old @held).row(id)
    @held.row(id)?.contents == was?.contents
      and if was is some(message) and not message.needs_copy(now) { @held.row(id) == message }
  }

  claim every id: MessageId {
    if @held.row(id)?.journey is some(journey) and (old @held).row(id)?.journey != journey {
      any each in dispatches { identical(each.journey, journey) }
    }
  }

  for each in dispatches {
    :message(id, _) = each.cargo else continue
    if not @held.update(id, message => message.send_copy(each.journey, now)) {
      panic("only held messages are planned")
    }
  }
}

// Marks the copies that have an outward ride on the trip.
pub fn Custody.mark_copies_on(edit self, trip_id: Name, trip: Trip, mark: Mark) {
  claim @differs_only_in_marks(old self)

  // Just those copies are newly marked.
  claim every id: MessageId {
    if (old @held).row(id) is some(was) {
      @held.row(id) is some(message)
        and is_marked(message, mark) == (is_marked(was, mark) or goes_out_on(was, trip_id, trip))
    }
  }

  held = @held.all().to_list()
  for done, (id, message) in held {
    invariant every key: MessageId {
      if (old @held).row(key) is some(was) {
        @held.row(key) is some(it)
          and (is_marked(it, mark) == is_marked(was, mark)
            or (is_marked(it, mark) and goes_out_on(was, trip_id, trip)))
      }
    }

    invariant every i in 0..done {
      if goes_out_on(held[i].1, trip_id, trip) {
        @held.row(held[i].0) is some(it) and is_marked(it, mark)
      }
    }

    journey = message.journey else continue
    if not message.has_mark(mark) and journey.outward.rides.any(ride => ride.is_on(trip_id, trip)) {
      _ = @held.update(id, each => each.add_mark(mark))
    }
  }
}

spec fn is_marked(message: Message, mark: Mark) -> Bool {
  if mark is :canceled { message.is_canceled } else { message.is_held_up }
}

pub spec fn goes_out_on(message: Message, trip_id: Name, trip: Trip) -> Bool {
  message.journey is some(journey) and any ride in journey.outward.rides {
    ride.trip == trip_id and ride.departs >= trip.legs[0].departs
  }
}

// Marks the copies that won't get there in time, as trips have moved since `before`.
pub fn Custody.mark_held_up(edit self, trips: Trips, before: Trips) {
  claim @differs_only_in_marks(old self)

  moved = delays.moved_since(trips, before)
  if moved.is_empty() { return }
  for (id, message) in @held.all().to_list() {
    journey = message.journey else continue
    if delays.holds_up(trips, moved, journey.outward, message.contents.envelope.deadline) {
      _ = @held.update(id, each => each.add_mark(:held_up))
    }
  }
}

// Whether it holds the same messages, with the same payloads and copies.
pub spec fn Custody.differs_only_in_marks(self, before: Custody) -> Bool {
  identical(self, Custody { ..before, held: @held })
    and (if before.is_valid() { @is_valid() })
    and every id: MessageId {
      spec was = before.held.row(id)
      spec now = @held.row(id)
      now?.contents == was?.contents and now?.journey == was?.journey and now?.copies == was?.copies
    }
}

// This is the only way that a message leaves the depot's custody. A second receipt changes nothing.
pub fn Custody.take_receipt(
  edit self,
  timetable: Timetable,
  id: MessageId,
  signature: Digest,
  now: Moment,
) {
  claim @held.differs_only_at(old @held, id) and @payloads.differs_only_at(old @payloads, id)
  claim if fails or (old @held).row(id) is none { identical(self, old self) }
  claim if (old self).is_valid() { @is_valid() }

  // **Delivery.** A held message is released exactly when the signature is its village's.
  claim if (old @held).row(id) is some(message) {
    timetable.villages.row(message.contents.envelope.village) is some(village)
      and succeeds == receipts.is_genuine(signature, village, id, message.contents)
      and if succeeds {
        @held.row(id) is none and @delivered.row(id)?.signature == signature
      }
  }

  // **Keys.** The reply and the record depend on the key only through whether the signature passes.
  claim match (old @held).row(id)?.contents else (old @delivered).row(id)?.contents {
    none => fails Rejection.no_message
    some(known) => timetable.villages.row(known.envelope.village) is some(village)
      and if receipts.is_genuine(signature, village, id, known) {
        succeeds
      } else {
        fails Rejection.forged
      }
  }

  claim @delivered.differs_only_at(old @delivered, id) and @accepted_count == old @accepted_count
  claim if succeeds and (old @held).row(id) is some(message) {
    @payloads.row(id) is none
      and @delivered.row(id)
        == Delivery { contents: message.contents, copies: message.copies, signature, received: now }
  }

  contents = @contents_of(id) else fail Rejection.no_message
  village = timetable.villages.get(contents.envelope.village) else panic("villages aren't removed")
  if not receipts.is_genuine(signature, village, id, contents) { fail Rejection.forged }

  message = @held.get(id) else return
  @delivered.put(id, Delivery { contents, copies: message.copies, signature, received: now })
  @held.remove(id)
  @payloads.remove(id)
}
