// A bus drives its trips in turn, so one that's late passes its delay on to the next.
import ./bus_trips { first_to_run, last_to_run }
import ./journeys { handover, Ride, Route }
import ./timetable { are_in_turn, Trips }
import ./trips { Span, Trip }
import ./units { depot, Name }

// **Delays.** A trip starts at the latest of its timetabled time, its own last call, and the
// expected end of its bus's previous trip plus a pause.
pub spec fn are_passed_on(trips: Trips) -> Bool {
  every a: Name, b: Name {
    if trips.row(a) is some(previous)
        and trips.row(b) is some(trip)
        and is_next(trips, previous, trip) {
      starts_in_turn(previous, trip)
    }
  }
}

// The same, but for the bus's first trip from `time` on.
pub spec fn are_passed_on_except(trips: Trips, bus: Name, time: Moment) -> Bool {
  every a: Name, b: Name {
    if trips.row(a) is some(previous)
        and trips.row(b) is some(trip)
        and is_next(trips, previous, trip) {
      starts_in_turn(previous, trip)
        or (trip.bus == bus and previous.departs() < time <= trip.departs())
    }
  }
}

spec fn is_next(trips: Trips, previous: Trip, trip: Trip) -> Bool {
  previous.runs_before(trip) and every id: Name {
    if trips.row(id) is some(other) {
      not (previous.runs_before(other) and other.runs_before(trip))
    }
  }
}

spec fn has_previous(trips: Trips, trip: Trip) -> Bool {
  any id: Name { trips.row(id) is some(earlier) and earlier.runs_before(trip) }
}

spec fn starts_in_turn(previous: Trip, trip: Trip) -> Bool {
  pause = if trip.legs[0].from == depot { 0s } else { min(5m, trip.departs() - previous.ends()) }
  own_start = max(trip.departs(), trip.last_call else trip.departs())
  trip.expected_start() == max(own_start, previous.expected_end() + pause)
}

// So a trip is expected to have ended before any later one starts, of those that leave within
// `micros` of it. Either that's its next, or there's one between them that's closer to both.
pub proof fn ends_before_later_starts(trips: Trips, micros: Int) {
  require are_in_turn(trips), are_passed_on(trips)
  claim every a: Name, b: Name {
    if trips.row(a) is some(earlier)
        and trips.row(b) is some(later)
        and earlier.runs_before(later)
        and later.departs().micros() - earlier.departs().micros() <= micros {
      earlier.expected_end() <= later.expected_start()
    }
  }

  if micros > 0 { ends_before_later_starts(trips, micros - 1) }
}

// Whether they're the same trips, except for how late the bus's are from `time` on.
pub spec fn is_retimed(trips: Trips, before: Trips, bus: Name, time: Moment) -> Bool {
  every id: Name {
    if before.row(id) is some(was) {
      trips.row(id) is some(trip)
        and trip.is_booked_like(was)
        and trip.status == was.status
        and trip.last_call == was.last_call
        and (trip.held_until == was.held_until or (was.runs_for(bus) and time <= was.departs()))
        and (trip.held_until == was.held_until
          or trip.held_until is none
          or has_previous(before, was))
    } else {
      trips.row(id) is none
    }
  }
}

// Works out again when the bus is ready for its first trip from `time` on, and then for each next
// one, until one starts as it was going to.
pub fn pass_on(edit trips: Trips, bus: Name, time: Moment) {
  claim is_retimed(trips, old trips, bus, time)
  claim if are_in_turn(old trips) { are_in_turn(trips) }
  claim if are_in_turn(old trips) and are_passed_on_except(old trips, bus, time) {
    are_passed_on(trips)
  }

  var from = time
  while retime_next(edit trips, bus, from) is some(ends) {
    invariant time <= from and is_retimed(trips, old trips, bus, time)
    invariant if are_in_turn(old trips) { are_in_turn(trips) }
    invariant if are_in_turn(old trips) and are_passed_on_except(old trips, bus, time) {
      are_passed_on_except(trips, bus, from)
    }

    from = ends
  }
}

// Does that for one trip. If that's a change, it returns the trip's timetabled end.
fn retime_next(edit trips: Trips, bus: Name, time: Moment) -> Moment? {
  claim is_retimed(trips, old trips, bus, time)
  claim if result is some(ends) { time <= ends }
  claim if are_in_turn(old trips) { are_in_turn(trips) }
  claim if are_in_turn(old trips) and are_passed_on_except(old trips, bus, time) {
    if result is some(ends) { are_passed_on_except(trips, bus, ends) } else { are_passed_on(trips) }
  }

  (id, trip) = try first_to_run(trips, bus, time)
  held_until = held_by_previous(trips, trip)
  if held_until == trip.held_until { return none }
  _ = trips.update(id, each => each.hold_until(held_until))
  prove if are_in_turn(old trips) and are_passed_on_except(old trips, bus, time) {
    are_passed_on_except(trips, bus, trip.ends())
  } by {
    prove are_in_turn(trips)
    prove are_passed_on_except(old trips, bus, trip.departs())
    changes_next_only(trips, old trips, id)
  }

  trip.ends()
}

// Adding or changing one trip can only leave the one after it with the wrong start.
pub proof fn changes_next_only(trips: Trips, before: Trips, id: Name) {
  require are_in_turn(trips), trips.differs_only_at(before, id)
  require trips.row(id) is some(trip)
    and trip.is_running()
    and are_passed_on_except(before, trip.bus, trip.departs())
    and (if before.row(id) is some(was) {
      was.runs_for(trip.bus) and identical(was.legs, trip.legs)
    })
    and every a: Name {
      if trips.row(a) is some(previous) and is_next(trips, previous, trip) {
        starts_in_turn(previous, trip)
      }
    }

  claim trips.row(id) is some(trip) and are_passed_on_except(trips, trip.bus, trip.ends())

  prove every a: Name, b: Name {
    if a != id
        and b != id
        and trips.row(a) is some(previous)
        and trips.row(b) is some(later)
        and is_next(trips, previous, later) {
      is_next(before, previous, later)
    }
  }
}

// Whether no trip has been forgotten while one that its bus runs before it is still there.
pub spec fn forgets_in_turn(trips: Trips, before: Trips) -> Bool {
  every a: Name, b: Name {
    if trips.row(a) is some(earlier)
        and before.row(b) is some(later)
        and earlier.runs_before(later) {
      trips.row(b) is not none
    }
  }
}

// The trips that are left then have the same ones before them, or none.
pub proof fn forgetting_moves_nothing(trips: Trips, before: Trips) {
  require are_passed_on(before), forgets_in_turn(trips, before)
  require every id: Name {
    trips.row(id) is none or identical(trips.row(id), before.row(id))
  }

  claim are_passed_on(trips)
}

pub fn held_by_previous(trips: Trips, trip: Trip) -> Moment? {
  claim if trip.is_running() and result is not none { has_previous(trips, trip) }
  claim if are_in_turn(trips) {
    every id: Name {
      if trips.row(id) is some(previous) and is_next(trips, previous, trip) {
        result == trip.held_by(previous)
      }
    }
  }

  (_, previous) = try last_to_run(trips, trip.bus, trip.departs())
  trip.held_by(previous)
}

// The trips whose times have changed since `before`, which is a copy from earlier in this change.
pub fn moved_since(trips: Trips, before: Trips) -> Map<Name, Trip> {
  var moved = Map<Name, Trip>()
  _ = trips.all_changes(before, (id, old_trip, trip) => {
    if old_trip is some(earlier)
        and trip is some(later)
        and later.legs == earlier.legs
        and (later.delay() != earlier.delay() or later.is_over() != earlier.is_over()) {
      moved[id] = later
    }

    true
  })

  moved
}

// Whether the trips that have moved make a copy miss a transfer, or arrive after `deadline`.
pub fn holds_up(trips: Trips, moved: Map<Name, Trip>, route: Route, deadline: Moment) -> Bool {
  for at in 1..route.rides.size {
    (ride, next) = (route.rides[at - 1], route.rides[at])
    if not has_moved(moved, ride) and not has_moved(moved, next) { continue }
    if expected(trips, ride).until + handover <= expected(trips, next).from { continue }

    // If both trips are over, there's no telling when either was really there.
    if not is_over(trips, ride) or not is_over(trips, next) { return true }
  }

  last = route.last()
  has_moved(moved, last) and expected(trips, last).until > max(deadline, last.arrives)
}

fn has_moved(moved: Map<Name, Trip>, ride: Ride) -> Bool {
  moved.get(ride.trip) is some(trip) and not ride.predates(trip)
}

// A ride's times as they're now known. If its trip is canceled, they're its slip's. So they are if
// an earlier release or a fast clock has forgotten it.
fn expected(trips: Trips, ride: Ride) -> Span {
  on_slip = Span { from: ride.departs, until: ride.arrives }
  ride.read_trip(trips, trip => {
    if trip.status is :canceled { return on_slip }
    aboard = trip.time_aboard(ride.first, ride.last)
    :over(back) = trip.status else return aboard
    Span { from: min(aboard.from, back), until: min(aboard.until, back) }
  }) else on_slip
}

fn is_over(trips: Trips, ride: Ride) -> Bool {
  ride.read_trip(trips, trip => trip.is_over()) == true
}
