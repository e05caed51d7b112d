// Claims about what a command has done once it's answered. Nothing calls this code. The claims
// aren't on `commands.run`, since the proofs of `State.rules` would then see only those, and not
// its body.
import sha256 { sha256 }
import ./access { Caller }
import ./call_rules
import ./commands
import ./custody { goes_out_on }
import ./messages { Envelope }
import ./protocol { Command }
import ./receipts
import ./state { State }
import ./trips { Trip }
import ./units { depot, MessageId, Name, sender_of }

// **Accepting.** A SEND that gets OK has left the depot with that very envelope and payload.
pub fn keeps_what_was_sent(
  edit state: State,
  id: Name,
  envelope: Envelope,
  payload: List<u8>,
  now: Moment,
) {
  claim if succeeds {
    state.custody.has_accepted((old state).custody, id, envelope, payload)
  }

  _ = commands.run(edit state, :staff, :accept(id, envelope, payload), now)
}

// **Villages' messages.** This stands for any command that a bus may send.
pub fn bus_adds_only_what_was_signed(edit state: State, bus: Name, command: Command, now: Moment) {
  require Caller.bus(bus).may_send(:command(command))

  // The only message that it can add is that of a POST.
  claim every id: MessageId {
    if succeeds
        and state.custody.held.row(id) is not none
        and (old state).custody.held.row(id) is none {
      command is :accept_post(post, _) and post.id == id
    }
  }

  // One that gets OK was signed by the village in its id, and is kept just as it was signed.
  claim if succeeds and command is :accept_post(post, payload) {
    sender_of(post.id) is some(name)
      and (old state).timetable.villages.row(name) is some(sender)
      and receipts.is_signed_by(post, sha256(payload), sender)
      and state.custody.has_accepted((old state).custody, post.id, post.envelope, payload)
      and state.notices.owed.row((name, post.id)) is not none
  }

  _ = commands.run(edit state, :bus(bus), command, now)
}

// **Calls.** What's proved of loading a bus holds for the trip and the time of the request itself.
pub fn call_counts_for_its_own_trip(
  edit state: State,
  caller: Caller,
  trip_id: Name,
  is_back: Bool,
  now: Moment,
) {
  claim call_rules.counts_for_one_trip(state.timetable, old state.timetable, trip_id, now)
  claim call_rules.gives_only_needed_pickups(state, old state, trip_id, now)
  claim call_rules.keeps_own_pickups(state, old state, caller, trip_id)
  claim every id: MessageId {
    if state.custody.held.row(id)?.journey is some(journey)
        and (old state).custody.held.row(id)?.journey != journey {
      journey.outward.rides[0].trip == trip_id
    }
  }

  _ = commands.run(edit state, caller, :call(trip_id, is_back), now)
}

// **Late buses.** A bus that calls over an hour late for a trip that's still to run, up to an hour
// after its end, is refused, but what it was to carry out is reported.
pub fn reports_a_bus_that_has_not_left(
  edit state: State,
  trip_id: Name,
  trip: Trip,
  is_back: Bool,
  now: Moment,
) -> Text {
  require state.timetable.trips.get(trip_id) == trip
  require trip.status is :scheduled | :called and trip.legs[0].from == depot
  require trip.departs() + 1h < now <= trip.ends() + 1h

  claim succeeds and result == "ERR departed"
  claim every id: MessageId {
    if (old state).custody.held.row(id) is some(was) {
      state.custody.held.row(id)?.is_held_up == (was.is_held_up or goes_out_on(was, trip_id, trip))
    }
  }

  // No trip moves, and no pickup or notice changes.
  claim identical(state, State { ..old state, custody: state.custody })

  commands.run(edit state, :bus(trip.bus), :call(trip_id, is_back), now)
}
