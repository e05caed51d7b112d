// What happens when a bus calls in at the depot for a trip.
import codec
import ./access { Caller }
import ./booking { has_boxes }
import ./journeys { Journey, Ride, Route }
import ./messages { Contents, Envelope }
import ./pickups { Pickup }
import ./planning
import ./receipts { Village }
import ./rejection { Rejection }
import ./state { State }
import ./timetable { call_window, has_route, Trips }
import ./trips { Trip }
import ./units { depot, MessageId, Name, PayloadSize, show_time }

// How long after a trip's timetabled end a call can still say that its bus hasn't left.
const late_call_window = 1h

pub type Answer =
  | accepted(manifest: List<Text>)
  | too_late  // This refusal isn't a failure, which would discard the marks that it made.

// The manifest also has what earlier calls assigned, so a bus that lost the reply can call again.
// `is_back` is the driver's word that the bus has finished its earlier trips.
pub fn call_in(
  edit state: State,
  caller: Caller,
  trip_id: Name,
  is_back: Bool,
  now: Moment,
) -> Answer {
  trip = own_trip(state, caller, trip_id)
  if trip.is_over() { fail Rejection.departed }
  if trip.legs[0].from != depot { fail Rejection.stops }
  if now < trip.departs() - call_window { fail Rejection.early }
  if now > trip.ends() + late_call_window { fail Rejection.departed }

  // It's too late to load the bus, but the call is word that it hasn't left.
  if now > trip.departs() + call_window {
    state.custody.mark_copies_on(trip_id, trip, :held_up)
    return :too_late
  }

  state.move_trips(it => load_bus(edit it, trip_id, trip, is_back, now))
  :accepted(manifest(state, trip_id, trip))
}

// Assigns the messages and pickups whose earliest route begins with this trip, and raises the
// pickups that it already has to their villages' allowances.
fn load_bus(edit state: State, trip_id: Name, trip: Trip, is_back: Bool, now: Moment) {
  proved require identical(state.timetable.trips.row(trip_id), some(trip)) and trip.is_running()

  // **Handing over isn't delivery.** The depot still holds every message, and marks none delivered.
  claim every id: MessageId {
    state.custody.held.row(id)?.contents == (old state).custody.held.row(id)?.contents
  }

  claim identical(state.custody.payloads, old state.custody.payloads)
  claim identical(state.custody.delivered, old state.custody.delivered)

  // A message whose receipt isn't overdue is left alone.
  claim every id: MessageId {
    if (old state).custody.held.row(id) is some(message) and not message.needs_copy(now) {
      state.custody.held.row(id) == message
    }
  }

  claim if (old state).timetable.is_valid() { state.timetable.is_valid() }
  claim if (old state).custody.is_valid() { state.custody.is_valid() }
  claim booking.keeps_bookings(state.timetable.trips, (old state).timetable.trips, now)

  // It counts as no other trip's call, and as this one's only at the time that it's made.
  claim every id: Name {
    spec last_call = state.timetable.trips.row(id)?.last_call
    last_call == (old state).timetable.trips.row(id)?.last_call
      or (id == trip_id and last_call == now)
  }

  // It moves only this trip and its bus's later ones, and this one no later than the call.
  claim timetable.moves_only(state.timetable.trips, (old state).timetable.trips, trip_id, now)
  claim booking.loads_in_turn(state.timetable.trips, (old state).timetable.trips, now)

  // Each new copy leaves on this trip, and all of its rides are in the timetable.
  claim every id: MessageId {
    if state.custody.held.row(id)?.journey is some(journey)
        and (old state).custody.held.row(id)?.journey != journey {
      journey.outward.first().trip == trip_id
        and has_route(state.timetable.trips, journey.outward)
        and has_route(state.timetable.trips, journey.back)
        and has_boxes(state.timetable.trips, journey.outward)
        and has_boxes(state.timetable.trips, journey.back)
    }
  }

  // So does each new pickup, which has the whole allowance of a village that needed one. Any other
  // is left alone, or raised.
  claim every village: Name {
    identical(state.pickups.latest.row(village), (old state).pickups.latest.row(village))
      or is_raised(state, old state, village, trip_id, now)
      or ((old state).pickups.is_back(village, now)
        and state.pickups.latest.row(village) is some(pickup)
        and (old state).pickups.allowances.row(village)?.bytes == pickup.allowance
        and pickup.journey.outward.first().trip == trip_id
        and has_route(state.timetable.trips, pickup.journey.outward)
        and has_route(state.timetable.trips, pickup.journey.back)
        and has_boxes(state.timetable.trips, pickup.journey.outward)
        and has_boxes(state.timetable.trips, pickup.journey.back))
  }

  claim state.notices.are_among(old state.notices)

  // A pickup that's out keeps its notices.
  claim every village: Name {
    (old state).pickups.is_back(village, now)
      or identical(state.notices.taken.row(village), (old state).notices.taken.row(village))
  }

  // **Calling again.** However late it is, a pickup that leaves on this trip isn't replaced, and
  // nor are its notices.
  claim every village: Name {
    if (old state).pickups.latest.row(village) is some(given)
        and leaves_on_own_trip(old state, :bus(trip.bus), trip_id, given.journey) {
      state.pickups.latest.row(village) is some(pickup)
        and identical(pickup.journey, given.journey)
        and identical(state.notices.taken.row(village), (old state).notices.taken.row(village))
    }
  }

  if is_back { state.timetable.mark_back(trip_id, now) }
  state.timetable.mark_called(trip_id, now)

  messages = state.custody.needing_copies(now)
  needed = state.pickups.needed_at_call(trip_id, trip, now)
  to_raise = state.pickups.to_raise(state.timetable.trips, trip_id, now)
  (dispatches, raises) =
    planning.dispatches(state.timetable.trips, messages, needed, now, trip_id, to_raise)
  state.timetable.book(dispatches, raises, proof_only(trip_id))
  prove every each in dispatches {
    has_route(state.timetable.trips, each.journey.outward)
      and has_route(state.timetable.trips, each.journey.back)
  }

  state.custody.send_copies(dispatches, now)
  state.pickups.raise(raises)
  state.pickups.send(dispatches)
  state.notices.send(dispatches)
}

// **Raises.** It's the same pickup, which is out and leaves on this trip, with the village's larger
// allowance. The boxes on its way back are free for that.
spec fn is_raised(state: State, before: State, village: Name, trip_id: Name, now: Moment) -> Bool {
  before.pickups.latest.row(village) is some(given)
    and state.pickups.latest.row(village) is some(pickup)
    and not before.pickups.is_back(village, now)
    and identical(pickup.journey, given.journey)
    and pickup.journey.outward.first().trip == trip_id
    and pickup.allowance > given.allowance
    and before.pickups.allowances.row(village)?.bytes == pickup.allowance
    and has_boxes(state.timetable.trips, pickup.journey.back)
}

pub spec fn is_on_own_manifest(state: State, caller: Caller, trip_id: Name, id: MessageId) -> Bool {
  state.custody.held.row(id)?.journey is some(journey)
    and leaves_on_own_trip(state, caller, trip_id, journey)
}

spec fn leaves_on_own_trip(state: State, caller: Caller, trip_id: Name, journey: Journey) -> Bool {
  state.timetable.trips.row(trip_id) is some(trip)
    and caller == :bus(trip.bus)
    and trip.status is not :canceled
    and journey.outward.rides[0].trip == trip_id
    and journey.outward.rides[0].departs >= trip.legs[0].departs
}

// A bus can fetch only the payloads on its manifest.
pub fn fetch(state: State, caller: Caller, trip_id: Name, id: MessageId) -> List<u8> {
  claim succeeds == is_on_own_manifest(state, caller, trip_id, id)
  claim if succeeds {
    state.custody.payloads.row(id) is some(payload) and result == payload.bytes
  }

  _ = size_to_fetch(state, caller, trip_id, id)
  state.custody.payload(id)
}

// It fails in the same way for a message that isn't on the manifest as for one that doesn't exist.
pub fn size_to_fetch(state: State, caller: Caller, trip_id: Name, id: MessageId) -> PayloadSize {
  trip = own_trip(state, caller, trip_id)
  message = state.custody.message(id)
  journey = message.journey else fail Rejection.no_message
  if not journey.leaves_on(trip_id, trip) { fail Rejection.no_message }
  message.contents.envelope.size
}

// The notices that travel with the village's latest pickup, if that's the caller's to carry.
pub fn list_notices(state: State, caller: Caller, trip_id: Name, name: Name) -> List<Text> {
  claim succeeds
    == (state.pickups.latest.row(name) is some(it)
      and leaves_on_own_trip(state, caller, trip_id, it.journey))

  // Nothing is signed but that village's notices, for the messages as they're stored, and only
  // under its key.
  claim if succeeds {
    state.timetable.villages.row(name) is some(signer)
      and state.notices.taken.row(name) is some(taken)
      and result.size == taken.ids.size
      and every at, id in taken.ids { is_notice_of(result[at], state, signer, id) }
  }

  trip = own_trip(state, caller, trip_id)
  pickup = state.pickups.latest.get(name) else fail Rejection.no_message
  if not pickup.journey.leaves_on(trip_id, trip) { fail Rejection.no_message }

  village = state.timetable.villages.get(name) else panic("villages aren't removed")
  batch = state.notices.taken.get(name) else panic("every pickup takes a batch of notices")
  var lines = List<Text>()
  for done, id in batch.ids {
    invariant lines.size == done

    contents = state.custody.contents_of(id) else panic("a notice's message is held or delivered")
    lines.push(notice(village, id, contents))
  }

  lines
}

spec fn is_notice_of(line: Text, state: State, sender: Village, id: MessageId) -> Bool {
  stored = state.custody.held.row(id)?.contents else state.custody.delivered.row(id)?.contents
  stored is some(contents) and line == notice(sender, id, contents)
}

fn notice(sender: Village, id: MessageId, contents: Contents) -> Text {
  "{id} {codec.hex(receipts.sign_notice(sender, id, contents))}"
}

fn own_trip(state: State, caller: Caller, trip_id: Name) -> Trip {
  trip = state.timetable.trip(trip_id)
  if caller != :bus(trip.bus) { fail Rejection.not_yours }
  if trip.status is :canceled { fail Rejection.canceled }
  trip
}

// Whether each line is the slip of a message or a pickup on the caller's manifest.
pub spec fn lists_own_slips(lines: [Text], state: State, caller: Caller, trip_id: Name) -> Bool {
  every line in lines {
    (any id: MessageId {
      is_on_own_manifest(state, caller, trip_id, id)
        and state.custody.held.row(id) is some(message)
        and message.journey is some(journey)
        and line == slip(state.timetable.trips, id, message.contents.envelope, journey)
    })
      or any village: Name {
        state.pickups.latest.row(village) is some(pickup)
          and leaves_on_own_trip(state, caller, trip_id, pickup.journey)
          and line == pickup_slip(state.timetable.trips, village, pickup)
      }
  }
}

fn manifest(state: State, trip_id: Name, trip: Trip) -> List<Text> {
  claim if state.timetable.trips.row(trip_id) is some(it)
      and it.is_run_by(trip.bus)
      and it.departs() == trip.departs() {
    lists_own_slips(result, state, :bus(trip.bus), trip_id)
  }

  var lines = List<Text>()
  for (id, message) in state.custody.held.all().to_list() {
    if message.journey is some(journey) and journey.leaves_on(trip_id, trip) {
      lines.push(slip(state.timetable.trips, id, message.contents.envelope, journey))
    }
  }

  for (village, pickup) in state.pickups.latest.all().to_list() {
    if pickup.journey.leaves_on(trip_id, trip) {
      lines.push(pickup_slip(state.timetable.trips, village, pickup))
    }
  }

  lines
}

// This travels with the copy, and tells each stop which bus to put it or its receipt on.
fn slip(trips: Trips, id: MessageId, envelope: Envelope, journey: Journey) -> Text {
  routes = "{show_route(trips, journey.outward)} {show_route(trips, journey.back)}"
  "{id} {envelope.village} {envelope.size} {show_time(journey.due())} {routes}"
}

fn pickup_slip(trips: Trips, village: Name, pickup: Pickup) -> Text {
  routes = "{show_route(trips, pickup.journey.outward)} {show_route(trips, pickup.journey.back)}"
  "+ {village} {pickup.allowance} {show_time(pickup.returns())} {routes}"
}

fn show_route(trips: Trips, route: Route) -> Text {
  route.rides.map(ride => show_ride(trips, ride)).join(",")
}

fn show_ride(trips: Trips, ride: Ride) -> Text {
  visit = visit_of(trips, ride)
  count: Text = if visit > 1 { "#{visit}" } else { "" }
  "{ride.trip}{count}@{show_time(ride.departs)}>{ride.to}"
}

// A trip that leaves a village twice isn't forgotten while a slip that names it can be listed.
fn visit_of(trips: Trips, ride: Ride) -> Int {
  if ride.first < 2 { return 1 }  // It takes two legs to come back, so this saves a lookup.
  ride.read_trip(trips, trip => trip.visit_for(ride.first)) else 1
}
