// What happens when a bus calls in at the depot for a trip.
import ./access { Caller }
import ./booking { has_boxes }
import ./manifests
import ./planning
import ./rejection { Rejection }
import ./state { State }
import ./timetable { call_window, has_route }
import ./trips { Trip }
import ./units { depot, MessageId, Name }

// How long after a trip's timetabled end a call can still say that its bus hasn't left.
const late_call_window = 1h

pub type Answer =
  | accepted(manifest: List<Text>)
  | too_late  // This refusal isn't a failure, which would discard the marks that it made.

// The manifest also has what earlier calls assigned, so a bus that lost the reply can call again.
// `is_back` is the driver's word that the bus has finished its earlier trips.
pub fn call_in(
  edit state: State,
  caller: Caller,
  trip_id: Name,
  is_back: Bool,
  now: Moment,
) -> Answer {
  trip = manifests.own_trip(state, caller, trip_id)
  if trip.is_over() { fail Rejection.departed }
  if trip.legs[0].from != depot { fail Rejection.stops }
  if now < trip.departs() - call_window { fail Rejection.early }
  if now > trip.ends() + late_call_window { fail Rejection.departed }

  // It's too late to load the bus, but the call is word that it hasn't left.
  if now > trip.departs() + call_window {
    state.custody.mark_copies_on(trip_id, trip, :held_up)
    return :too_late
  }

  state.move_trips(it => load_bus(edit it, trip_id, trip, is_back, now))
  :accepted(manifests.manifest(state, trip_id, trip))
}

// Assigns the messages and pickups whose earliest route begins with this trip, and raises the
// pickups that it already has to their villages' allowances.
fn load_bus(edit state: State, trip_id: Name, trip: Trip, is_back: Bool, now: Moment) {
  proved require identical(state.timetable.trips.row(trip_id), some(trip)) and trip.is_running()

  // **Handing over isn't delivery.** The depot still holds every message, and marks none delivered.
  claim every id: MessageId {
    state.custody.held.row(id)?.contents == (old state).custody.held.row(id)?.contents
  }

  claim identical(state.custody.payloads, old state.custody.payloads)
  claim identical(state.custody.delivered, old state.custody.delivered)

  // A message whose receipt isn't overdue is left alone.
  claim every id: MessageId {
    if (old state).custody.held.row(id) is some(message) and not message.needs_copy(now) {
      state.custody.held.row(id) == message
    }
  }

  claim if (old state).timetable.is_valid() { state.timetable.is_valid() }
  claim if (old state).custody.is_valid() { state.custody.is_valid() }
  claim booking.keeps_bookings(state.timetable.trips, (old state).timetable.trips, now)

  // It counts as no other trip's call, and as this one's only at the time that it's made.
  claim every id: Name {
    spec last_call = state.timetable.trips.row(id)?.last_call
    last_call == (old state).timetable.trips.row(id)?.last_call
      or (id == trip_id and last_call == now)
  }

  // It moves only this trip and its bus's later ones, and this one no later than the call.
  claim timetable.moves_only(state.timetable.trips, (old state).timetable.trips, trip_id, now)
  claim booking.loads_in_turn(state.timetable.trips, (old state).timetable.trips, now)

  // Each new copy leaves on this trip, and all of its rides are in the timetable.
  claim every id: MessageId {
    if state.custody.held.row(id)?.journey is some(journey)
        and (old state).custody.held.row(id)?.journey != journey {
      journey.outward.first().trip == trip_id
        and has_route(state.timetable.trips, journey.outward)
        and has_route(state.timetable.trips, journey.back)
        and has_boxes(state.timetable.trips, journey.outward)
        and has_boxes(state.timetable.trips, journey.back)
    }
  }

  // So does each new pickup, which has the whole allowance of a village that needed one. Any other
  // is left alone, or raised.
  claim every village: Name {
    identical(state.pickups.latest.row(village), (old state).pickups.latest.row(village))
      or is_raised(state, old state, village, trip_id, now)
      or ((old state).pickups.is_back(village, now)
        and state.pickups.latest.row(village) is some(pickup)
        and (old state).pickups.allowances.row(village)?.bytes == pickup.allowance
        and pickup.journey.outward.first().trip == trip_id
        and has_route(state.timetable.trips, pickup.journey.outward)
        and has_route(state.timetable.trips, pickup.journey.back)
        and has_boxes(state.timetable.trips, pickup.journey.outward)
        and has_boxes(state.timetable.trips, pickup.journey.back))
  }

  claim state.notices.are_among(old state.notices)

  // A pickup that's out keeps its notices.
  claim every village: Name {
    (old state).pickups.is_back(village, now)
      or identical(state.notices.taken.row(village), (old state).notices.taken.row(village))
  }

  // **Calling again.** However late it is, a pickup that leaves on this trip isn't replaced, and
  // nor are its notices.
  claim every village: Name {
    if (old state).pickups.latest.row(village) is some(given)
        and manifests.leaves_on_own_trip(old state, :bus(trip.bus), trip_id, given.journey) {
      state.pickups.latest.row(village) is some(pickup)
        and identical(pickup.journey, given.journey)
        and identical(state.notices.taken.row(village), (old state).notices.taken.row(village))
    }
  }

  if is_back { state.timetable.mark_back(trip_id, now) }
  state.timetable.mark_called(trip_id, now)

  messages = state.custody.needing_copies(now)
  needed = state.pickups.needed_at_call(trip_id, trip, now)
  to_raise = state.pickups.to_raise(state.timetable.trips, trip_id, now)
  (dispatches, raises) =
    planning.dispatches(state.timetable.trips, messages, needed, now, trip_id, to_raise)
  state.timetable.book(dispatches, raises, proof_only(trip_id))
  prove every each in dispatches {
    has_route(state.timetable.trips, each.journey.outward)
      and has_route(state.timetable.trips, each.journey.back)
  }

  state.custody.send_copies(dispatches, now)
  state.pickups.raise(raises)
  state.pickups.send(dispatches)
  state.notices.send(dispatches)
}

// **Raises.** It's the same pickup, which is out and leaves on this trip, with the village's larger
// allowance. The boxes on its way back are free for that.
spec fn is_raised(state: State, before: State, village: Name, trip_id: Name, now: Moment) -> Bool {
  before.pickups.latest.row(village) is some(given)
    and state.pickups.latest.row(village) is some(pickup)
    and not before.pickups.is_back(village, now)
    and identical(pickup.journey, given.journey)
    and pickup.journey.outward.first().trip == trip_id
    and pickup.allowance > given.allowance
    and before.pickups.allowances.row(village)?.bytes == pickup.allowance
    and has_boxes(state.timetable.trips, pickup.journey.back)
}
