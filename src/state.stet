// The stored data, and the rules that every change to it has to follow.
import server/saved_state
import server/store
import ./booking { has_boxes, has_route }
import ./custody { Custody }
import ./journeys { Route }
import ./messages { Message }
import ./notices { Notices }
import ./pickups { Pickups }
import ./receipts
import ./timetable { Timetable }
import ./units { MessageId, Name }

pub type State {
  pub timetable: Timetable = Timetable.new(),
  pub custody: Custody = Custody.new(),
  pub pickups: Pickups = Pickups.new(),
  pub notices: Notices = Notices.new(),
}

pub State is store.Tables

pub const database = saved_state.Database<State>.new()

pub fn State.new() -> State { State {} }

// Makes a change that may move trips, later or earlier, and marks the copies that this holds up.
pub fn State.move_trips<E>(edit self, change: fn(edit State) fails E) fails E {
  before = copy @timetable.trips
  change(edit self)
  @custody.mark_held_up(@timetable.trips, before)
}

pub State is saved_state.Stored {
  // This runs after every change, and nothing is saved if a rule is broken.
  fn rules(before: State, after: State, edit tx: saved_state.Tx) {
    (was, custody) = (before.custody, after.custody)

    until_receipt = custody.held.all_changes(was.held, (id, old_message, message) => {
      match (old_message, message) {
        (some(held), some(still_held)) => still_held.contents == held.contents
        (some(held), none) => after.has_receipt_for(id, held)
        (none, _) => true
      }
    })

    kept_until_receipt =
      tx.keeps_rule("a message is kept until its village's receipt comes", until_receipt)
    proved require kept_until_receipt

    only_by_receipt = custody.delivered.all_changes(was.delivered, (id, _, _) => {
      was.held.get(id) is some(held)
        and not custody.held.has(id)
        and after.has_receipt_for(id, held)
    })

    kept_only_by_receipt =
      tx.keeps_rule("a delivery is recorded only for its village's receipt", only_by_receipt)
    proved require kept_only_by_receipt

    payloads_untouched = custody.payloads.all_changes(was.payloads, (id, _, _) => {
      not (was.held.has(id) and custody.held.has(id))
    })

    kept_payloads_untouched =
      tx.keeps_rule("a held message's payload is left alone", payloads_untouched)
    proved require kept_payloads_untouched

    only_when_overdue = custody.held.all_changes(was.held, (_, old_message, message) => {
      if old_message is some(earlier)
          and earlier.journey is some(journey)
          and message is some(later) {
        tx.now > journey.due()
          or (later.journey == earlier.journey and later.copies == earlier.copies)
      } else {
        true
      }
    })

    kept_only_when_overdue =
      tx.keeps_rule("another copy is sent only once the receipt is overdue", only_when_overdue)
    proved require kept_only_when_overdue

    by_timetable = custody.held.all_changes(was.held, (_, old_message, message) => {
      if message?.journey is some(journey) and old_message?.journey != journey {
        after.runs_route(journey.outward) and after.runs_route(journey.back)
      } else {
        true
      }
    })

    kept_by_timetable =
      tx.keeps_rule("a new slip's rides are in the timetable, and have their boxes", by_timetable)
    proved require kept_by_timetable

    pickups_in_turn = after.pickups.latest.all_changes(before.pickups.latest, (_, last, pickup) => {
      next = pickup else return false
      if last is some(given) and tx.now < given.returns() {
        next.journey == given.journey and next.allowance > given.allowance
      } else {
        after.runs_route(next.journey.outward) and after.runs_route(next.journey.back)
      }
    })

    kept_pickups_in_turn = tx.keeps_rule(
      "a pickup that's out is only raised, and a new one has its rides",
      pickups_in_turn,
    )
    proved require kept_pickups_in_turn

    notices_untouched = after.notices.taken.all_changes(before.notices.taken, (village, _, _) => {
      before.pickups.out_until(village, tx.now) is none
    })

    kept_notices_untouched =
      tx.keeps_rule("a pickup that's out keeps its notices", notices_untouched)
    proved require kept_notices_untouched

    still_booked = after.timetable.trips.all_changes(
      before.timetable.trips,
      (_, old_trip, trip) => {
        if old_trip is some(earlier) and tx.now - 1h <= earlier.ends() and not earlier.is_unused() {
          trip is some(later)
            and later.bus == earlier.bus
            and later.legs == earlier.legs
            and later.keeps_bookings_of(earlier)
        } else {
          true
        }
      },
    )

    kept_still_booked =
      tx.keeps_rule("a trip keeps its bookings until an hour after it ends", still_booked)
    proved require kept_still_booked

    tx.guard_rule("every slip has its room booked, out and back", books_new_slips(before, after))

    if not tx.skips_proof {
      proved require if before.timetable.is_valid() { after.timetable.is_valid() }
      proved require if was.is_valid() { custody.is_valid() }
      proved require if before.notices.are_true_of(was) { after.notices.are_true_of(custody) }
      proved require booking.loads_in_turn(after.timetable.trips, before.timetable.trips, tx.now)
      proved require every id: MessageId {
        if custody.held.row(id)?.journey is some(journey) and was.held.row(id)?.journey != journey {
          has_boxes(after.timetable.trips, journey.outward)
            and has_boxes(after.timetable.trips, journey.back)
        }
      }

      proved require every village: Name {
        if after.pickups.latest.row(village) is some(pickup)
            and before.pickups.latest.row(village) != pickup {
          has_boxes(after.timetable.trips, pickup.journey.back)
            and (has_boxes(after.timetable.trips, pickup.journey.outward)
              or not before.pickups.is_back(village, tx.now))
        }
      }
    }
  }
}

fn State.has_receipt_for(self, id: MessageId, message: Message) -> Bool {
  delivery = @custody.delivered.get(id) else return false
  village = @timetable.villages.get(message.contents.envelope.village) else return false
  receipts.is_genuine(delivery.signature, village, id, message.contents)
}

fn State.runs_route(self, route: Route) -> Bool {
  claim if has_route(@timetable.trips, route) and has_boxes(@timetable.trips, route) { result }
  claim if result { has_route(@timetable.trips, route) }

  route.rides.all(ride => {
    @timetable.trips.read(
      ride.trip,
      trip => ride.follows(trip) and trip.is_booked_for(ride.first, ride.arrives),
    ) == true
  })
}

// Whether each leg's load grew by just what the change's new copies, receipts, pickups and raises
// put on it.
fn books_new_slips(before: State, after: State) -> Bool {
  var unbooked = Map<(Name, Size), Int>()  // by trip and leg
  _ = after.custody.held.all_changes(before.custody.held, (_, old_message, message) => {
    if message is some(sent)
        and sent.journey is some(journey)
        and old_message?.journey != sent.journey {
      add_load(edit unbooked, journey.outward, sent.contents.envelope.size)
      add_load(edit unbooked, journey.back, receipts.receipt_size)
    }

    true
  })

  _ = after.pickups.latest.all_changes(before.pickups.latest, (_, last, pickup) => {
    if pickup is some(sent) {
      booked = if last is some(given) and given.journey == sent.journey {
        given.allowance
      } else {
        0
      }

      add_load(edit unbooked, sent.journey.back, sent.allowance - booked)
    }

    true
  })

  _ = after.timetable.trips.all_changes(before.timetable.trips, (id, old_trip, trip) => {
    // A new trip can have the name of one that the same change forgot.
    if old_trip is some(earlier) and trip is some(later) and later.legs == earlier.legs {
      for leg, load in later.loads {
        unbooked.get_or_insert((id, leg), 0) -= load - earlier.loads[leg]
      }
    }

    true
  })

  unbooked.all((_, bytes) => bytes == 0)
}

fn add_load(edit loads: Map<(Name, Size), Int>, route: Route, bytes: Int) {
  for ride in route.rides {
    for leg in ride.first..=ride.last { loads.get_or_insert((ride.trip, leg), 0) += bytes }
  }
}
