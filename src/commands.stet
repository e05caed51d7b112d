// The commands that write. Each edits a draft of the State, which is discarded if the command is
// rejected, so a command doesn't have to undo its earlier edits.
import ./access { Caller }
import ./calls
import ./posts
import ./protocol { Command, listing, refusal }
import ./rejection { Rejection }
import ./state { State }

// Returns the reply.
pub fn run(edit state: State, caller: Caller, command: Command, now: Moment) -> Text {
  match command {
    :set_village(name, key) => state.timetable.set_village(name, key)
    :allow(village, bytes) => {
      if not state.timetable.villages.has(village) { fail Rejection.no_village }
      state.pickups.allow(village, bytes)
    }
    :set_box(bus, capacity) => state.timetable.set_box(bus, capacity, now)
    // A new trip may take up the layover in which a late bus was to catch up.
    :add_trip(id, bus, stops) => state.move_trips(it => it.timetable.add_trip(id, bus, stops, now))
    :cancel_trip(id) => {
      state.move_trips(it => it.timetable.cancel_trip(id))
      state.custody.mark_copies_on(id, state.timetable.trip(id), :canceled)
    }
    :accept(id, envelope, payload) => {
      if not state.timetable.villages.has(envelope.village) { fail Rejection.no_village }
      state.custody.accept(id, envelope, payload)
    }
    :accept_post(post, payload) => posts.hand_in(edit state, post, payload)
    :call(trip, is_back) => return match calls.call_in(edit state, caller, trip, is_back, now) {
      :accepted(manifest) => listing(manifest)
      :too_late => refusal(:departed)
    }
    :receipt(id, signature) => state.custody.take_receipt(state.timetable, id, signature, now)
  }

  "OK"
}

// Brings an earlier release's data up to date. It changes nothing that this release saved.
pub fn upgrade(edit state: State) {
  state.move_trips(it => it.timetable.pass_on_delays())
  for row in state.custody.held.all() {
    if row.value().journey is some(journey) { state.timetable.keep_trips_for(journey) }
  }
}
