// Records what a call says of its bus: that it's at the depot, and perhaps that it's back from its
// earlier trips. delays.stet works out what that means for its later ones.
part of timetable

// `is_back` is the driver's word that the bus has finished its earlier trips.
pub fn Timetable.record_call(edit self, id: Name, is_back: Bool, now: Moment) {
  proved require @trips.row(id)?.is_running() != false
  claim if (old self).is_valid() { @is_valid() }
  claim has_same_bookings(@trips, old @trips) and moves_only(@trips, old @trips, id, now)
  claim has_called_only(@trips, old @trips, id, now)
  claim if succeeds { is_ready_to_load(@trips, id, now) }

  if is_back { @mark_back(id, now) }
  @mark_called(id, now)
}

// Takes the driver's word that the bus has finished its trips before this one, if it could have.
fn Timetable.mark_back(edit self, id: Name, now: Moment) {
  proved require @trips.row(id)?.is_running() != false
  claim if (old self).is_valid() { @is_valid() }
  claim booking.keeps_bookings(@trips, old @trips, now)
  claim has_same_bookings(@trips, old @trips) and moves_only(@trips, old @trips, id, now)
  claim every key: Name {
    @trips.row(key)?.last_call == (old @trips).row(key)?.last_call
  }

  trip = @trip(id)
  end_earlier_trips(edit @trips, trip, now)
  prove if (old self).is_valid() { are_in_turn(@trips) and delays.are_passed_on(@trips) }
  delays.pass_on(edit @trips, trip.bus, trip.departs())
}

// Ends all of them, or else none.
fn end_earlier_trips(edit trips: Trips, next: Trip, now: Moment) {
  claim fails == any id: Name {
    (old trips).row(id) is some(was)
      and was.runs_before(next)
      and now <= was.legs[was.legs.size - 1].departs
  }

  claim if fails { identical(trips, old trips) }
  claim if succeeds {
    every id: Name {
      if (old trips).row(id) is some(was) and was.runs_before(next) {
        trips.row(id) is some(trip) and trip.is_ended(was)
      } else {
        identical(trips.row(id), (old trips).row(id))
      }
    }
  }

  earlier = trips_of(trips, next.bus).filter(((_, trip)) => trip.runs_before(next))
  if earlier.any(((_, trip)) => now <= trip.legs[trip.legs.size - 1].departs) {
    fail Rejection.early
  }

  for done, (id, _) in earlier {
    invariant every key: Name {
      identical(trips.row(key), (old trips).row(key))
        or ((old trips).row(key) is some(was)
          and was.runs_before(next)
          and trips.row(key) is some(trip)
          and trip.is_ended(was))
    }

    invariant every i in 0..done { trips.row(earlier[i].0)?.is_over() == true }

    _ = trips.update(id, trip => trip.mark_over(now))
  }
}

// Records that the trip's bus is at the depot, if its box is free to be loaded.
fn Timetable.mark_called(edit self, id: Name, now: Moment) {
  proved require @trips.row(id)?.is_running() != false
  claim if (old self).is_valid() { @is_valid() }
  claim booking.keeps_bookings(@trips, old @trips, now)
  claim has_same_bookings(@trips, old @trips) and moves_only(@trips, old @trips, id, now)
  claim has_called_only(@trips, old @trips, id, now)
  claim if succeeds { is_ready_to_load(@trips, id, now) }

  trip = @trip(id)
  for (_, other) in trips_of(@trips, trip.bus) {
    if other.runs_before(trip) and other.expected_end() > now { fail Rejection.early }
    if trip.runs_before(other) and other.is_loaded { fail Rejection.overlap }
  }

  _ = @trips.update(id, called => called.mark_called(now))
  prove if (old self).is_valid() { are_in_turn(@trips) }
  prove if (old self).is_valid() { delays.are_passed_on_except(@trips, trip.bus, trip.ends()) } by {
    delays.changes_next_only(@trips, old @trips, id)
  }

  delays.pass_on(edit @trips, trip.bus, trip.ends())
}

// An earlier release saved each trip's own call, but not how late that made the trips after it.
pub fn Timetable.pass_on_delays(edit self) {
  claim if (old self).is_valid() { @is_valid() }
  claim every now: Moment { booking.keeps_bookings(@trips, old @trips, now) }

  for (_, trip) in @trips.all().to_list() {
    invariant has_same_bookings(@trips, old @trips) and if (old self).is_valid() { @is_valid() }

    if trip.is_running() and trip.delay() > 0s {
      delays.pass_on(edit @trips, trip.bus, trip.ends())
    }
  }
}

// ## Terms for the claims

spec fn has_same_bookings(trips: Trips, before: Trips) -> Bool {
  every id: Name {
    if before.row(id) is some(was) {
      trips.row(id) is some(trip) and trip.is_booked_like(was)
    } else {
      trips.row(id) is none
    }
  }
}

// Whether every trip starts as it was going to, but for `first` and its bus's later ones, and
// `first` has been put off to no later than `now`.
pub spec fn moves_only(trips: Trips, before: Trips, first: Name, now: Moment) -> Bool {
  (if before.row(first) is some(was) and trips.row(first) is some(trip) {
    trip.expected_start() <= max(was.expected_start(), now)
  })
    and every id: Name {
      if before.row(id) is some(was) and trips.row(id)?.expected_start() != was.expected_start() {
        before.row(first) is some(it) and was.bus == it.bus and it.departs() <= was.departs()
      }
    }
}

// Whether no trip has a new call but `called`, and that one only at `now`.
pub spec fn has_called_only(trips: Trips, before: Trips, called: Name, now: Moment) -> Bool {
  every id: Name {
    spec last_call = trips.row(id)?.last_call
    last_call == before.row(id)?.last_call or (id == called and last_call == now)
  }
}

spec fn is_ready_to_load(trips: Trips, id: Name, now: Moment) -> Bool {
  trips.row(id) is some(trip) and trip.status is :called and booking.is_free_from(trips, trip, now)
}
