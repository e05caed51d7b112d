// The messages that the depot has accepted.
import server/store
import ./journeys { Journey }
import ./messages { Contents, Envelope, Message }
import ./rejection { Rejection }
import ./units { Name }

const max_held = 20_000

pub data Payload { bytes: List<u8> }

pub type Custody {
  pub readonly held: store.Table<Name, Message> = store.Table(),
  pub readonly payloads: store.Table<Name, Payload, store.OnDisk> = store.Table(),
  accepted_count: Int = 0,
}

pub Custody is store.Tables

pub fn Custody.new() -> Custody { Custody {} }

pub fn Custody.message(self, id: Name) -> Message { @held.get(id) else fail Rejection.no_message }

pub fn Custody.payload(self, id: Name) -> List<u8> {
  (@payloads.get(id) else panic("a held message has its payload")).bytes
}

// Accepting the same message again changes nothing, so a sender can retry.
pub fn Custody.accept(edit self, id: Name, envelope: Envelope, payload: [u8]) {
  contents = Contents(envelope, payload)
  if @held.get(id) is some(known) {
    if known.contents == contents { return }
    fail Rejection.exists
  }

  if @held.size() >= max_held { fail Rejection.quota }
  @accepted_count += 1
  @held.insert(id, Message(@accepted_count, contents))
  @payloads.put(id, Payload { bytes: copy payload })
}

pub fn Custody.needing_copies(self, now: Moment) -> List<(Name, Message)> {
  @held.all().to_list().filter(((_, message)) => message.needs_copy(now))
}

pub fn Custody.send_copy(edit self, id: Name, journey: Journey, now: Moment) {
  if not @held.update(id, message => message.send_copy(journey, now)) {
    panic("only held messages are planned")
  }
}
