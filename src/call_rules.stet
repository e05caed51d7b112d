// What's proved of loading a bus that has called. Each rule compares the state after
// `calls.load_bus` with the one before it.
import ./access { Caller }
import ./booking { has_boxes, has_route }
import ./custody { Custody }
import ./journeys { Journey }
import ./manifests { leaves_on_own_trip }
import ./state { State }
import ./timetable { has_called_only, moves_only, Timetable, Trips }
import ./units { MessageId, Name }

// **Handing over isn't delivery.** The depot still holds every message, and marks none delivered.
pub spec fn delivers_nothing(after: Custody, before: Custody) -> Bool {
  (every id: MessageId {
    after.held.row(id)?.contents == before.held.row(id)?.contents
  })
    and identical(after.payloads, before.payloads)
    and identical(after.delivered, before.delivered)
    and if before.is_valid() { after.is_valid() }
}

// No booking is lost, and no box is loaded while it may still have another trip's load.
pub spec fn keeps_boxes_in_turn(after: Timetable, before: Timetable, now: Moment) -> Bool {
  booking.keeps_bookings(after.trips, before.trips, now)
    and booking.loads_in_turn(after.trips, before.trips, now)
    and if before.is_valid() { after.is_valid() }
}

// It moves only this trip and its bus's later ones. It counts as no other trip's call, and as this
// one's only at the time that it's made.
pub spec fn counts_for_one_trip(
  after: Timetable,
  before: Timetable,
  trip_id: Name,
  now: Moment,
) -> Bool {
  moves_only(after.trips, before.trips, trip_id, now)
    and has_called_only(after.trips, before.trips, trip_id, now)
}

// A message whose receipt isn't overdue is left alone, and each new copy is well booked.
pub spec fn sends_only_needed_copies(
  after: State,
  before: State,
  trip_id: Name,
  now: Moment,
) -> Bool {
  (every id: MessageId {
    if before.custody.held.row(id) is some(message) and not message.needs_copy(now) {
      after.custody.held.row(id) == message
    }
  })
    and every id: MessageId {
      if after.custody.held.row(id)?.journey is some(journey)
          and before.custody.held.row(id)?.journey != journey {
        is_well_booked(after.timetable.trips, journey, trip_id)
      }
    }
}

// Each village's latest pickup is left alone, raised, or replaced by one that it needed.
pub spec fn gives_only_needed_pickups(
  after: State,
  before: State,
  trip_id: Name,
  now: Moment,
) -> Bool {
  every village: Name {
    identical(after.pickups.latest.row(village), before.pickups.latest.row(village))
      or is_raised(after, before, village, trip_id, now)
      or is_given_pickup(after, before, village, trip_id, now)
  }
}

// **Raises.** It's the same pickup, which is out and leaves on this trip, with the village's larger
// allowance. The boxes on its way back are free for that.
spec fn is_raised(after: State, before: State, village: Name, trip_id: Name, now: Moment) -> Bool {
  before.pickups.latest.row(village) is some(given)
    and after.pickups.latest.row(village) is some(pickup)
    and not before.pickups.is_back(village, now)
    and identical(pickup.journey, given.journey)
    and pickup.journey.outward.first().trip == trip_id
    and pickup.allowance > given.allowance
    and before.pickups.allowances.row(village)?.bytes == pickup.allowance
    and has_boxes(after.timetable.trips, pickup.journey.back)
}

// The village needed a pickup, and now has one that's well booked, for its whole allowance.
spec fn is_given_pickup(
  after: State,
  before: State,
  village: Name,
  trip_id: Name,
  now: Moment,
) -> Bool {
  before.pickups.is_back(village, now)
    and after.pickups.latest.row(village) is some(pickup)
    and before.pickups.allowances.row(village)?.bytes == pickup.allowance
    and is_well_booked(after.timetable.trips, pickup.journey, trip_id)
}

// It leaves on this trip, and all of its rides are in the timetable and have their boxes.
spec fn is_well_booked(trips: Trips, journey: Journey, trip_id: Name) -> Bool {
  journey.outward.first().trip == trip_id
    and has_route(trips, journey.outward)
    and has_route(trips, journey.back)
    and has_boxes(trips, journey.outward)
    and has_boxes(trips, journey.back)
}

// No notice is made up, and a pickup that's out keeps the ones that it has.
pub spec fn keeps_notices(after: State, before: State, now: Moment) -> Bool {
  after.notices.are_among(before.notices) and every village: Name {
    before.pickups.is_back(village, now)
      or identical(after.notices.taken.row(village), before.notices.taken.row(village))
  }
}

// **Calling again.** However late it is, a village's latest pickup isn't replaced if it leaves on
// this trip, and nor are its notices.
pub spec fn keeps_own_pickups(after: State, before: State, caller: Caller, trip_id: Name) -> Bool {
  every village: Name {
    if before.pickups.latest.row(village) is some(given)
        and leaves_on_own_trip(before, caller, trip_id, given.journey) {
      after.pickups.latest.row(village) is some(pickup)
        and identical(pickup.journey, given.journey)
        and identical(after.notices.taken.row(village), before.notices.taken.row(village))
    }
  }
}
