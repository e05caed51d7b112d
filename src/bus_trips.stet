// Looks up a bus's trips in the timetable's index, which leaves out the canceled ones.
import ./timetable { are_in_turn, Trips }
import ./trips { Trip }
import ./units { Name }

pub fn trips_of(trips: Trips, bus: Name) -> List<(Name, Trip)> {
  claim every (id, trip) in result { identical(trips.row(id), some(trip)) and trip.is_run_by(bus) }
  claim every id: Name {
    if trips.row(id) is some(trip) and trip.is_run_by(bus) {
      any (key, _) in result { key == id }
    }
  }

  trips.all_by(it => it.by_bus).under(bus).to_list()
}

// The last of the bus's trips to leave before `end`.
pub fn last_to_leave(trips: Trips, bus: Name, end: Moment) -> (Name, Trip)? {
  claim if result is some((id, trip)) {
    identical(trips.row(id), some(trip)) and trip.is_run_by(bus) and trip.departs() < end
  }

  claim every id: Name {
    if trips.row(id) is some(other) and other.is_run_by(bus) and other.departs() < end {
      result is some((_, trip)) and other.departs() <= trip.departs()
    }
  }

  // A proof can't follow `limit`, so this just says where to start looking.
  hint = trips.all_by(it => it.by_bus).under(bus).before((bus, end)).reversed().limit(1).to_list()
  start: Moment? = if hint.first() is some((_, trip))
      and trip.is_run_by(bus)
      and trip.departs() < end {
    trip.departs()
  } else {
    none
  }

  found = if start is some(time) {
    leaving_between(trips, bus, time, end)
  } else {
    leaving_before(trips, bus, end)
  }

  found.max_by(((_, trip)) => trip.departs())
}

fn leaving_before(trips: Trips, bus: Name, end: Moment) -> List<(Name, Trip)> {
  claim every (id, trip) in result {
    identical(trips.row(id), some(trip)) and trip.is_run_by(bus) and trip.departs() < end
  }

  claim every id: Name {
    if trips.row(id) is some(trip) and trip.is_run_by(bus) and trip.departs() < end {
      any (key, _) in result { key == id }
    }
  }

  trips.all_by(it => it.by_bus).under(bus).before((bus, end)).to_list()
}

fn leaving_between(trips: Trips, bus: Name, start: Moment, end: Moment) -> List<(Name, Trip)> {
  claim every (id, trip) in result {
    identical(trips.row(id), some(trip)) and trip.is_run_by(bus) and start <= trip.departs() < end
  }

  claim every id: Name {
    if trips.row(id) is some(trip) and trip.is_run_by(bus) and start <= trip.departs() < end {
      any (key, _) in result { key == id }
    }
  }

  trips.all_by(it => it.by_bus).from((bus, start)).before((bus, end)).to_list()
}

// The last of the bus's running trips to leave before `end`.
pub fn last_to_run(trips: Trips, bus: Name, end: Moment) -> (Name, Trip)? {
  claim if result is some((id, trip)) {
    identical(trips.row(id), some(trip)) and trip.runs_for(bus) and trip.departs() < end
  }

  claim if are_in_turn(trips) {
    every id: Name {
      if trips.row(id) is some(other) and other.runs_for(bus) and other.departs() < end {
        result is some((_, trip)) and other.departs() <= trip.departs()
      }
    }
  }

  var found = last_to_leave(trips, bus, end)
  while found is some((_, trip)) and not trip.is_running() {
    invariant if found is some((id, it)) {
      identical(trips.row(id), some(it)) and it.is_run_by(bus) and it.departs() < end
    }

    invariant if are_in_turn(trips) {
      every id: Name {
        if trips.row(id) is some(other) and other.runs_for(bus) and other.departs() < end {
          found is some((_, it)) and other.departs() <= it.departs()
        }
      }
    }

    found = last_to_leave(trips, bus, trip.departs())
  }

  found
}

// The first of them to leave at `start` or later.
pub fn first_to_run(trips: Trips, bus: Name, start: Moment) -> (Name, Trip)? {
  claim if result is some((id, trip)) {
    identical(trips.row(id), some(trip)) and trip.runs_for(bus) and start <= trip.departs()
  }

  claim every id: Name {
    if trips.row(id) is some(other) and other.runs_for(bus) and start <= other.departs() {
      result is some((_, trip)) and trip.departs() <= other.departs()
    }
  }

  // As above, this just says where to stop looking.
  hint = trips.all_by(it => it.by_bus).under(bus).from((bus, start)).limit(1).to_list()
  found = if hint.first() is some((id, _))
      and trips.get(id) is some(trip)
      and trip.runs_for(bus)
      and start <= trip.departs() {
    leaving_between(trips, bus, start, trip.ends())
  } else {
    leaving_from(trips, bus, start)
  }

  found.filter(((_, trip)) => trip.is_running()).min_by(((_, trip)) => trip.departs())
}

fn leaving_from(trips: Trips, bus: Name, start: Moment) -> List<(Name, Trip)> {
  claim every (id, trip) in result {
    identical(trips.row(id), some(trip)) and trip.is_run_by(bus) and start <= trip.departs()
  }

  claim every id: Name {
    if trips.row(id) is some(trip) and trip.is_run_by(bus) and start <= trip.departs() {
      any (key, _) in result { key == id }
    }
  }

  trips.all_by(it => it.by_bus).from((bus, start)).through(bus).to_list()
}
