// What a bus is told of its own trip: the slips that leave the depot on it, which are its manifest,
// and the payloads and notices that go with those.
import codec
import ./access { Caller }
import ./journeys { Journey }
import ./messages { Contents }
import ./receipts { Village }
import ./rejection { Rejection }
import ./slips { pickup_slip, slip }
import ./state { State }
import ./trips { Trip }
import ./units { MessageId, Name, PayloadSize }

pub fn own_trip(state: State, caller: Caller, trip_id: Name) -> Trip {
  trip = state.timetable.trip(trip_id)
  if caller != :bus(trip.bus) { fail Rejection.not_yours }
  if trip.status is :canceled { fail Rejection.canceled }
  trip
}

pub fn manifest(state: State, trip_id: Name, trip: Trip) -> List<Text> {
  claim if state.timetable.trips.row(trip_id) is some(it)
      and it.is_run_by(trip.bus)
      and it.departs() == trip.departs() {
    lists_own_slips(result, state, :bus(trip.bus), trip_id)
  }

  var lines = List<Text>()
  for (id, message) in state.custody.held.all().to_list() {
    if message.journey is some(journey) and journey.leaves_on(trip_id, trip) {
      lines.push(slip(state.timetable.trips, id, message.contents.envelope, journey))
    }
  }

  for (village, pickup) in state.pickups.latest.all().to_list() {
    if pickup.journey.leaves_on(trip_id, trip) {
      lines.push(pickup_slip(state.timetable.trips, village, pickup))
    }
  }

  lines
}

// A bus can fetch only the payloads on its manifest.
pub fn fetch(state: State, caller: Caller, trip_id: Name, id: MessageId) -> List<u8> {
  claim succeeds == is_on_own_manifest(state, caller, trip_id, id)
  claim if succeeds {
    state.custody.payloads.row(id) is some(payload) and result == payload.bytes
  }

  _ = size_to_fetch(state, caller, trip_id, id)
  state.custody.payload(id)
}

// It fails in the same way for a message that isn't on the manifest as for one that doesn't exist.
pub fn size_to_fetch(state: State, caller: Caller, trip_id: Name, id: MessageId) -> PayloadSize {
  trip = own_trip(state, caller, trip_id)
  message = state.custody.message(id)
  journey = message.journey else fail Rejection.no_message
  if not journey.leaves_on(trip_id, trip) { fail Rejection.no_message }
  message.contents.envelope.size
}

// The notices that travel with the village's latest pickup, if that's the caller's to carry.
pub fn list_notices(state: State, caller: Caller, trip_id: Name, name: Name) -> List<Text> {
  claim succeeds
    == (state.pickups.latest.row(name) is some(it)
      and leaves_on_own_trip(state, caller, trip_id, it.journey))

  // Nothing is signed but that village's notices, for the messages as they're stored, and only
  // under its key.
  claim if succeeds {
    state.timetable.villages.row(name) is some(signer)
      and state.notices.taken.row(name) is some(taken)
      and result.size == taken.ids.size
      and every at, id in taken.ids { is_notice_of(result[at], state, signer, id) }
  }

  trip = own_trip(state, caller, trip_id)
  pickup = state.pickups.latest.get(name) else fail Rejection.no_message
  if not pickup.journey.leaves_on(trip_id, trip) { fail Rejection.no_message }

  village = state.timetable.villages.get(name) else panic("villages aren't removed")
  batch = state.notices.taken.get(name) else panic("every pickup takes a batch of notices")
  var lines = List<Text>()
  for id in batch.ids {
    contents = state.custody.contents_of(id) else panic("a notice's message is held or delivered")
    lines.push(notice(village, id, contents))
  }

  lines
}

fn notice(sender: Village, id: MessageId, contents: Contents) -> Text {
  "{id} {codec.hex(receipts.sign_notice(sender, id, contents))}"
}

// ## Terms for the claims

pub spec fn is_on_own_manifest(state: State, caller: Caller, trip_id: Name, id: MessageId) -> Bool {
  state.custody.held.row(id)?.journey is some(journey)
    and leaves_on_own_trip(state, caller, trip_id, journey)
}

pub spec fn leaves_on_own_trip(
  state: State,
  caller: Caller,
  trip_id: Name,
  journey: Journey,
) -> Bool {
  state.timetable.trips.row(trip_id) is some(trip)
    and caller == :bus(trip.bus)
    and trip.status is not :canceled
    and journey.outward.rides[0].trip == trip_id
    and journey.outward.rides[0].departs >= trip.legs[0].departs
}

// Whether each line is the slip of a message or a pickup on the caller's manifest.
pub spec fn lists_own_slips(lines: [Text], state: State, caller: Caller, trip_id: Name) -> Bool {
  every line in lines {
    (any id: MessageId {
      is_on_own_manifest(state, caller, trip_id, id)
        and state.custody.held.row(id) is some(message)
        and message.journey is some(journey)
        and line == slip(state.timetable.trips, id, message.contents.envelope, journey)
    })
      or any village: Name {
        state.pickups.latest.row(village) is some(pickup)
          and leaves_on_own_trip(state, caller, trip_id, pickup.journey)
          and line == pickup_slip(state.timetable.trips, village, pickup)
      }
  }
}

spec fn is_notice_of(line: Text, state: State, sender: Village, id: MessageId) -> Bool {
  stored = state.custody.held.row(id)?.contents else state.custody.delivered.row(id)?.contents
  stored is some(contents) and line == notice(sender, id, contents)
}
