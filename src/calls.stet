// What happens when a bus calls in at the depot for a trip.
import ./access { Caller }
import ./booking { has_route }
import ./call_rules
import ./manifests
import ./planning
import ./rejection { Rejection }
import ./state { State }
import ./timetable { call_window }
import ./trips { Trip }
import ./units { depot, Name }

// How long after a trip's timetabled end a call can still say that its bus hasn't left.
const late_call_window = 1h

pub type Answer =
  | accepted(manifest: List<Text>)
  | too_late  // This refusal isn't a failure, which would discard the marks that it made.

// The manifest also has what earlier calls assigned, so a bus that lost the reply can call again.
// `is_back` is the driver's word that the bus has finished its earlier trips.
pub fn call_in(
  edit state: State,
  caller: Caller,
  trip_id: Name,
  is_back: Bool,
  now: Moment,
) -> Answer {
  trip = manifests.own_trip(state, caller, trip_id)
  if trip.is_over() { fail Rejection.departed }
  if trip.legs[0].from != depot { fail Rejection.stops }
  if now < trip.departs() - call_window { fail Rejection.early }
  if now > trip.ends() + late_call_window { fail Rejection.departed }

  // It's too late to load the bus, but the call is word that it hasn't left.
  if now > trip.departs() + call_window {
    state.custody.mark_copies_on(trip_id, trip, :held_up)
    return :too_late
  }

  state.move_trips(it => load_bus(edit it, trip_id, trip, is_back, now))
  :accepted(manifests.manifest(state, trip_id, trip))
}

// Assigns the messages and pickups whose earliest route begins with this trip, and raises the
// pickups that it already has to their villages' allowances.
fn load_bus(edit state: State, trip_id: Name, trip: Trip, is_back: Bool, now: Moment) {
  proved require identical(state.timetable.trips.row(trip_id), some(trip)) and trip.is_running()

  claim call_rules.delivers_nothing(state.custody, old state.custody)
  claim call_rules.keeps_boxes_in_turn(state.timetable, old state.timetable, now)
  claim call_rules.counts_for_one_trip(state.timetable, old state.timetable, trip_id, now)
  claim call_rules.sends_only_needed_copies(state, old state, trip_id, now)
  claim call_rules.gives_only_needed_pickups(state, old state, trip_id, now)
  claim call_rules.keeps_notices(state, old state, now)
  claim call_rules.keeps_own_pickups(state, old state, :bus(trip.bus), trip_id)

  state.timetable.record_call(trip_id, is_back, now)

  messages = state.custody.needing_copies(now)
  needed = state.pickups.needed_at_call(trip_id, trip, now)
  to_raise = state.pickups.to_raise(state.timetable.trips, trip_id, now)
  (dispatches, raises) =
    planning.dispatches(state.timetable.trips, messages, needed, now, trip_id, to_raise)
  state.timetable.book(dispatches, raises, proof_only(trip_id))
  prove every each in dispatches {
    has_route(state.timetable.trips, each.journey.outward)
      and has_route(state.timetable.trips, each.journey.back)
  }

  prove every each in dispatches {
    if each.cargo is :pickup(village, _) and state.pickups.latest.row(village) is some(given) {
      not given.journey.leaves_on(trip_id, trip)
    }
  }

  state.custody.send_copies(dispatches, now)
  state.pickups.raise(raises)
  state.pickups.send(dispatches)
  state.notices.send(dispatches)
}
