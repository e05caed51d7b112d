// The commands that write. Each edits a draft of the State, which is discarded if the command is
// rejected, so a command doesn't have to undo its earlier edits.
import sha256 { sha256 }
import ./access { Caller }
import ./calls
import ./custody { goes_out_on }
import ./messages { Envelope }
import ./posts
import ./protocol { Command, listing, refusal }
import ./receipts
import ./rejection { Rejection }
import ./state { State }
import ./trips { Trip }
import ./units { depot, MessageId, Name, sender_of }

// Returns the reply.
pub fn run(edit state: State, caller: Caller, command: Command, now: Moment) -> Text {
  match command {
    :set_village(name, key) => state.timetable.set_village(name, key)
    :allow(village, bytes) => {
      if not state.timetable.villages.has(village) { fail Rejection.no_village }
      state.pickups.allow(village, bytes)
    }
    :set_box(bus, capacity) => state.timetable.set_box(bus, capacity, now)
    // A new trip may take up the layover in which a late bus was to catch up.
    :add_trip(id, bus, stops) => state.move_trips(it => it.timetable.add_trip(id, bus, stops, now))
    :cancel_trip(id) => {
      state.move_trips(it => it.timetable.cancel_trip(id))
      state.custody.mark_copies_on(id, state.timetable.trip(id), :canceled)
    }
    :accept(id, envelope, payload) => {
      if not state.timetable.villages.has(envelope.village) { fail Rejection.no_village }
      state.custody.accept(id, envelope, payload)
    }
    :accept_post(post, payload) => posts.hand_in(edit state, post, payload)
    :call(trip, is_back) => return match calls.call_in(edit state, caller, trip, is_back, now) {
      :accepted(manifest) => listing(manifest)
      :too_late => refusal(:departed)
    }
    :receipt(id, signature) => state.custody.take_receipt(state.timetable, id, signature, now)
  }

  "OK"
}

// Brings an earlier release's data up to date. It changes nothing that this release saved.
pub fn upgrade(edit state: State) {
  state.move_trips(it => it.timetable.pass_on_delays())
  for row in state.custody.held.all() {
    if row.value().journey is some(journey) { state.timetable.keep_trips_for(journey) }
  }
}

// **Accepting.** A SEND that gets OK has left the depot with that very envelope and payload.
// Nothing calls this. The claim isn't on `run`, since the proofs of `State.rules` would then see
// only that.
pub fn keeps_what_was_sent(
  edit state: State,
  id: Name,
  envelope: Envelope,
  payload: List<u8>,
  now: Moment,
) {
  claim if succeeds {
    state.custody.has_accepted((old state).custody, id, envelope, payload)
  }

  _ = run(edit state, :staff, :accept(id, envelope, payload), now)
}

// **Villages' messages.** Nothing calls this either. It stands for any command that a bus may send.
pub fn bus_adds_only_what_was_signed(edit state: State, bus: Name, command: Command, now: Moment) {
  require Caller.bus(bus).may_send(:command(command))

  // The only message that it can add is that of a POST.
  claim every id: MessageId {
    if succeeds
        and state.custody.held.row(id) is not none
        and (old state).custody.held.row(id) is none {
      command is :accept_post(post, _) and post.id == id
    }
  }

  // One that gets OK was signed by the village in its id, and is kept just as it was signed.
  claim if succeeds and command is :accept_post(post, payload) {
    sender_of(post.id) is some(name)
      and (old state).timetable.villages.row(name) is some(sender)
      and receipts.is_signed_by(post, sha256(payload), sender)
      and state.custody.has_accepted((old state).custody, post.id, post.envelope, payload)
      and state.notices.owed.row((name, post.id)) is not none
  }

  _ = run(edit state, :bus(bus), command, now)
}

// **Late buses.** Nor does anything call this. A bus that calls over an hour late for a trip that's
// still to run, up to an hour after its end, is refused, but what it was to carry out is reported.
pub fn reports_a_bus_that_has_not_left(
  edit state: State,
  trip_id: Name,
  trip: Trip,
  is_back: Bool,
  now: Moment,
) -> Text {
  require state.timetable.trips.get(trip_id) == trip
  require trip.status is :scheduled | :called and trip.legs[0].from == depot
  require trip.departs() + 1h < now <= trip.ends() + 1h

  claim succeeds and result == "ERR departed"
  claim every id: MessageId {
    if (old state).custody.held.row(id) is some(was) {
      state.custody.held.row(id)?.is_held_up == (was.is_held_up or goes_out_on(was, trip_id, trip))
    }
  }

  // No trip moves, and no pickup or notice changes.
  claim identical(state, State { ..old state, custody: state.custody })

  run(edit state, :bus(trip.bus), :call(trip_id, is_back), now)
}
