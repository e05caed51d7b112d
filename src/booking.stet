// Books room for new copies, their receipts, pickups and raises, and says what keeps two trips'
// loads from being in one box at the same time.
import ./journeys { Dispatch, Journey, Ride, Route }
import ./pickups { Raise }
import ./timetable { Trips }
import ./trips { Trip }
import ./units { depot, Name, Room }

pub spec fn has_route(trips: Trips, route: Route) -> Bool {
  every ride in route.rides { trips.row(ride.trip) is some(trip) and ride.follows(trip) }
}

// **Due times.** So a receipt is never due before a trip that's still to run has brought it in.
pub proof fn due_after_scheduled_return(trips: Trips, journey: Journey) {
  require has_route(trips, journey.back)
  claim trips.row(journey.back.last().trip) is some(trip)
    and trip.status is not :canceled
    and trip.legs[journey.back.last().last].to == depot
    and trip.legs[journey.back.last().last].arrives + 1h <= journey.due()
}

// **One load at a time.** A trip is expected to have ended before a later one starts, and a load
// that boards in a village is in the box only between the two.
pub spec fn has_one_load_per_box(trips: Trips) -> Bool {
  every a: Name, b: Name {
    if trips.row(a) is some(earlier)
        and trips.row(b) is some(later)
        and earlier.runs_before(later) {
      earlier.expected_end() <= later.expected_start()
    }
  }
}

// A load from the depot goes in at the call, which may be before its trip starts. So its bus has
// to have finished its earlier trips by then, and they mustn't be given anything afterwards.
pub spec fn loads_in_turn(trips: Trips, before: Trips, now: Moment) -> Bool {
  every id: Name {
    if trips.row(id) is some(trip) and trip.is_loaded and before.row(id)?.is_loaded != true {
      is_free_from(trips, trip, now)
    }
  }
}

// Whether the bus is expected to have finished its earlier trips by then.
pub spec fn is_free_from(trips: Trips, trip: Trip, time: Moment) -> Bool {
  every id: Name {
    if trips.row(id) is some(earlier) and earlier.runs_before(trip) {
      earlier.expected_end() <= time
    }
  }
}

// Whether no later trip has taken on a load at the depot, or is `calling` there for one.
pub spec fn has_turn(trips: Trips, trip: Trip, calling: Name?) -> Bool {
  every id: Name {
    if trips.row(id) is some(later) and trip.runs_before(later) {
      not later.is_loaded and calling != id
    }
  }
}

pub spec fn are_boxes_free(trips: Trips, route: Route, calling: Name?) -> Bool {
  every ride in route.rides {
    trips.row(ride.trip) is some(trip)
      and has_turn(trips, trip, calling)
      and if trip.loads_at_call(ride.first) { calling == ride.trip }
  }
}

// Whether each ride is on its trip's record, and no later trip has a load from the depot in the
// box.
pub spec fn has_boxes(trips: Trips, route: Route) -> Bool {
  is_booked(trips, route) and every ride in route.rides {
    trips.row(ride.trip) is some(trip) and has_turn(trips, trip, none)
  }
}

spec fn is_booked(trips: Trips, route: Route) -> Bool {
  every ride in route.rides { has_booking(trips, ride) }
}

spec fn has_booking(trips: Trips, ride: Ride) -> Bool {
  trips.row(ride.trip) is some(trip)
    and ride.first <= ride.last < trip.legs.size
    and trip.is_booked_for(ride.first, trip.time_aboard(ride.first, ride.last).until)
}

// Whether they're the same trips, with no less booked.
pub spec fn has_grown_from(trips: Trips, before: Trips) -> Bool {
  every id: Name {
    if before.row(id) is some(was) {
      trips.row(id) is some(trip) and trip.runs_like(was) and trip.keeps_bookings_of(was)
    } else {
      trips.row(id) is none
    }
  }
}

// Whether every trip that hadn't ended an hour before `now` is still there, with no less booked,
// unless it was unused.
pub spec fn keeps_bookings(trips: Trips, before: Trips, now: Moment) -> Bool {
  every id: Name {
    if before.row(id) is some(was) and now - 1h <= was.ends() and not was.is_unused() {
      trips.row(id) is some(trip)
        and trip.bus == was.bus
        and trip.legs == was.legs
        and trip.keeps_bookings_of(was)
    }
  }
}

// Whether no trip but `calling` has taken on its first load at the depot.
spec fn has_loaded_only(trips: Trips, before: Trips, calling: Name) -> Bool {
  every id: Name {
    if id != calling { trips.row(id)?.is_loaded == before.row(id)?.is_loaded }
  }
}

pub fn book_all(
  edit trips: Trips,
  dispatches: [Dispatch],
  raises: [Raise],
  calling: ProofOnly<Name>,
) {
  proved require every each in dispatches {
    are_boxes_free(trips, each.journey.outward, calling)
      and are_boxes_free(trips, each.journey.back, calling)
  }

  proved require every each in raises { are_boxes_free(trips, each.pickup.journey.back, calling) }

  claim has_grown_from(trips, old trips) and has_loaded_only(trips, old trips, calling)
  claim every each in raises { has_boxes(trips, each.pickup.journey.back) }
  claim every each in dispatches {
    has_boxes(trips, each.journey.outward) and has_boxes(trips, each.journey.back)
  }

  for done, each in raises {
    invariant every i in 0..done { is_booked(trips, raises[i].pickup.journey.back) }

    book_route(edit trips, each.pickup.journey.back, each.extra(), calling)
  }

  for done, each in dispatches {
    invariant every it in raises { is_booked(trips, it.pickup.journey.back) }
    invariant every i in 0..done {
      is_booked(trips, dispatches[i].journey.outward)
        and is_booked(trips, dispatches[i].journey.back)
    }

    book_route(edit trips, each.journey.outward, each.cargo.bytes_out(), calling)
    book_route(edit trips, each.journey.back, each.cargo.bytes_back(), calling)
  }
}

fn book_route(edit trips: Trips, route: Route, bytes: Room, calling: ProofOnly<Name>) {
  proved require every ride in route.rides {
    if trips.row(ride.trip)?.loads_at_call(ride.first) == true { ride.trip == calling }
  }

  claim has_grown_from(trips, old trips) and has_loaded_only(trips, old trips, calling)
  claim is_booked(trips, route)
  claim every other: Route {
    if is_booked(old trips, other) { is_booked(trips, other) }
  }

  for ride in route.rides {
    was_found = trips.update(ride.trip, trip => {
      if not trip.book(ride.first, ride.last, bytes) { panic("a route was planned without room") }
    })

    if not was_found { panic("a route was planned on a trip that doesn't exist") }
  }
}
