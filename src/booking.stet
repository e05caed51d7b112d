// Books room for new copies and their receipts, and shows that no two trips then need one box at
// the same time.
import ./journeys { Dispatch, Ride, Route }
import ./receipts { receipt_size }
import ./timetable { Trips }
import ./trips { Trip }
import ./units { Name, Room }

// **One load at a time.** A trip's last load is out of the box before a later trip's first goes in.
pub spec fn has_one_load_per_box(trips: Trips) -> Bool {
  every a: Name, b: Name {
    if trips.row(a) is some(earlier)
        and trips.row(b) is some(later)
        and earlier.runs_before(later)
        and earlier.in_use is some(first)
        and later.in_use is some(second) {
      first.until <= second.from
    }
  }
}

// Whether the bus is expected to have finished its earlier trips by then.
pub spec fn is_free_from(trips: Trips, trip: Trip, time: Moment) -> Bool {
  every id: Name {
    if trips.row(id) is some(earlier) and earlier.runs_before(trip) {
      earlier.expected_end() <= time
    }
  }
}

// Whether no later trip has a load in the box before then.
pub spec fn is_free_until(trips: Trips, trip: Trip, time: Moment) -> Bool {
  every id: Name {
    if trips.row(id) is some(later) and trip.runs_before(later) and later.in_use is some(span) {
      time <= span.from
    }
  }
}

pub spec fn is_box_free(trips: Trips, ride: Ride) -> Bool {
  trips.row(ride.trip) is some(trip)
    and ride.last < trip.legs.size
    and is_free_from(trips, trip, trip.time_aboard(ride.first, ride.last).from)
    and is_free_until(trips, trip, trip.time_aboard(ride.first, ride.last).until)
}

pub spec fn are_boxes_free(trips: Trips, route: Route) -> Bool {
  every ride in route.rides { is_box_free(trips, ride) }
}

// Whether each ride is within the time that its trip has its box.
pub spec fn has_boxes(trips: Trips, route: Route) -> Bool {
  every ride in route.rides { has_box(trips, ride) }
}

spec fn has_box(trips: Trips, ride: Ride) -> Bool {
  trips.row(ride.trip) is some(trip)
    and ride.last < trip.legs.size
    and trip.has_box_for(trip.time_aboard(ride.first, ride.last))
}

// Whether they're the same trips, with no less booked.
pub spec fn has_grown_from(trips: Trips, before: Trips) -> Bool {
  every id: Name {
    if before.row(id) is some(was) {
      trips.row(id) is some(trip) and trip.runs_like(was) and trip.keeps_bookings_of(was)
    } else {
      trips.row(id) is none
    }
  }
}

// Whether every trip that hadn't ended an hour before `now` is still there, with no less booked,
// unless it was unused.
pub spec fn keeps_bookings(trips: Trips, before: Trips, now: Moment) -> Bool {
  every id: Name {
    if before.row(id) is some(was) and now - 1h <= was.ends() and not was.is_unused() {
      trips.row(id) is some(trip)
        and trip.bus == was.bus
        and trip.legs == was.legs
        and trip.keeps_bookings_of(was)
    }
  }
}

// Whether each trip has taken its box only for time that was free.
spec fn took_free_time(trips: Trips, before: Trips) -> Bool {
  every id: Name {
    if before.row(id) is some(was) and trips.row(id)?.in_use is some(span) {
      (was.in_use?.from == span.from or is_free_from(before, was, span.from))
        and (was.in_use?.until == span.until or is_free_until(before, was, span.until))
    }
  }
}

pub fn book_all(edit trips: Trips, dispatches: [Dispatch]) {
  proved require every each in dispatches {
    are_boxes_free(trips, each.journey.outward) and are_boxes_free(trips, each.journey.back)
  }

  claim has_grown_from(trips, old trips)
  claim if has_one_load_per_box(old trips) { has_one_load_per_box(trips) }
  claim every each in dispatches {
    has_boxes(trips, each.journey.outward) and has_boxes(trips, each.journey.back)
  }

  for done, each in dispatches {
    invariant every i in 0..done {
      has_boxes(trips, dispatches[i].journey.outward)
        and has_boxes(trips, dispatches[i].journey.back)
    }

    book_route(edit trips, each.journey.outward, each.size, proof_only(old trips))
    book_route(edit trips, each.journey.back, receipt_size, proof_only(old trips))
  }
}

// `before` is the timetable that the route was planned on.
fn book_route(edit trips: Trips, route: Route, bytes: Room, before: ProofOnly<Trips>) {
  proved require are_boxes_free(before, route),
    has_grown_from(trips, before),
    took_free_time(trips, before)
  claim has_grown_from(trips, old trips)
    and has_grown_from(trips, before)
    and took_free_time(trips, before)
  claim has_boxes(trips, route)
  claim every other: Route {
    if has_boxes(old trips, other) { has_boxes(trips, other) }
  }

  for done, ride in route.rides {
    invariant every i in 0..done { has_box(trips, route.rides[i]) }

    was_found = trips.update(ride.trip, trip => {
      if not trip.book(ride.first, ride.last, bytes) { panic("a route was planned without room") }
    })

    if not was_found { panic("a route was planned on a trip that doesn't exist") }
  }
}
