// Forgets the trips that have ended.
part of timetable

// How long a trip stays in the timetable once it's scheduled to end, if nothing else needs it.
const keep_ended_for = 1h

// What's kept of the last trip with some id that had a load. No slip has a ride on it after
// `until`.
pub data PastTrip { until: Moment }

// A copy that changes on or off some trip is out until then, unless its receipt comes.
pub data Transfers { until: Moment }

// Whether a copy makes a transfer goes by both trips' times, so neither is forgotten while it's
// out.
pub fn Timetable.keep_trips_for(edit self, journey: Journey) {
  claim identical(self, Timetable { ..old self, transfers: @transfers })

  if journey.outward.rides.size == 1 { return }
  due = journey.due()
  for ride in journey.outward.rides {
    if not @has_transfers(ride.trip, due) and ride.has_trip(@trips) {
      @transfers.put(ride.trip, Transfers { until: due })
    }
  }
}

fn Timetable.has_transfers(self, id: Name, time: Moment) -> Bool {
  @transfers.get(id) is some(transfers) and time <= transfers.until
}

fn Timetable.forget_ended_trips(edit self, now: Moment) {
  claim identical(@buses, old @buses) and identical(@villages, old @villages)
  claim every id: Name {
    @trips.row(id) is none or identical(@trips.row(id), (old @trips).row(id))
  }

  claim every id: Name {
    if (old @trips).row(id) is some(trip) and now - 1h <= trip.ends() { @trips.row(id) is not none }
  }

  claim if (old self).is_valid() { @is_valid() } by {
    delays.forgetting_moves_nothing(@trips, old @trips)
  }

  ended = @trips.all_by(it => it.by_end).before(now - keep_ended_for).to_list()
  prove every (id, trip) in ended {
    identical(@trips.row(id), some(trip)) and trip.ends() < now - 1h
  }

  prove every id: Name {
    if @trips.row(id) is some(trip) and trip.ends() < now - 1h {
      any (key, _) in ended { key == id }
    }
  }

  prove every j in 0..ended.size {
    every i in 0..j { ended[i].1.ends() <= ended[j].1.ends() }
  }

  var waiting = Set<Name>()  // the buses that have a running trip which has to be kept
  for done, (id, trip) in ended {
    invariant every key: Name {
      identical(@trips.row(key), (old @trips).row(key))
        or (@trips.row(key) is none
          and (old @trips).row(key) is some(was)
          and was.ends() < now - 1h)
    }

    invariant every i in 0..done {
      if ended[i].1.is_running() {
        @trips.row(ended[i].0) is none or waiting.has(ended[i].1.bus)
      }
    }

    invariant if are_in_turn(old @trips) { delays.forgets_in_turn(@trips, old @trips) }

    if waiting.has(trip.bus) and trip.is_running() { continue }
    if is_needed_for_slips(trip, now)
        or @has_transfers(id, now)
        or delays.is_behind_after(@trips, trip, now, later => @has_transfers(later, now)) {
      if trip.is_running() { waiting.add(trip.bus) }
      continue
    }

    prove if are_in_turn(old @trips) {
      every key: Name {
        if (old @trips).row(key) is some(earlier) and earlier.runs_before(trip) {
          any i in 0..done { ended[i].0 == key }
        }
      }
    }

    if trip.booked_until is some(until) { @past_trips.put(id, PastTrip { until }) }
    @leg_count -= trip.legs.size
    @transfers.remove(id)
    @trips.remove(id)
  }
}

// Whether a call may yet list a slip that has to say which of the trip's visits to board. That's
// only within the call window of the slip's first ride, which leaves before any other arrives.
fn is_needed_for_slips(trip: Trip, now: Moment) -> Bool {
  trip.booked_until is some(until) and now <= until + call_window and trip.leaves_a_stop_twice()
}
