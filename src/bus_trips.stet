// Looks up a bus's trips in the timetable's index, which leaves out the canceled ones.
import ./timetable { Trips }
import ./trips { Trip }
import ./units { Name }

pub fn trips_of(trips: Trips, bus: Name) -> List<(Name, Trip)> {
  claim every (id, trip) in result { identical(trips.row(id), some(trip)) and trip.is_run_by(bus) }
  claim every id: Name {
    if trips.row(id) is some(trip) and trip.is_run_by(bus) {
      any (key, _) in result { key == id }
    }
  }

  trips.all_by(it => it.by_bus).under(bus).to_list()
}

// The last of the bus's trips to leave before `end`.
pub fn last_to_leave(trips: Trips, bus: Name, end: Moment) -> (Name, Trip)? {
  claim if result is some((id, trip)) {
    identical(trips.row(id), some(trip)) and trip.is_run_by(bus) and trip.departs() < end
  }

  claim every id: Name {
    if trips.row(id) is some(other) and other.is_run_by(bus) and other.departs() < end {
      result is some((_, trip)) and other.departs() <= trip.departs()
    }
  }

  // A proof can't follow `limit`, so this just says where to start looking.
  hint = trips.all_by(it => it.by_bus).under(bus).before((bus, end)).reversed().limit(1).to_list()
  start: Moment? = if hint.first() is some((_, trip))
      and trip.is_run_by(bus)
      and trip.departs() < end {
    trip.departs()
  } else {
    none
  }

  found = if start is some(time) {
    leaving_between(trips, bus, time, end)
  } else {
    leaving_before(trips, bus, end)
  }

  found.max_by(((_, trip)) => trip.departs())
}

fn leaving_before(trips: Trips, bus: Name, end: Moment) -> List<(Name, Trip)> {
  claim every (id, trip) in result {
    identical(trips.row(id), some(trip)) and trip.is_run_by(bus) and trip.departs() < end
  }

  claim every id: Name {
    if trips.row(id) is some(trip) and trip.is_run_by(bus) and trip.departs() < end {
      any (key, _) in result { key == id }
    }
  }

  trips.all_by(it => it.by_bus).under(bus).before((bus, end)).to_list()
}

fn leaving_between(trips: Trips, bus: Name, start: Moment, end: Moment) -> List<(Name, Trip)> {
  claim every (id, trip) in result {
    identical(trips.row(id), some(trip)) and trip.is_run_by(bus) and trip.departs() < end
  }

  claim every id: Name {
    if trips.row(id) is some(trip) and trip.is_run_by(bus) and start <= trip.departs() < end {
      any (key, _) in result { key == id }
    }
  }

  trips.all_by(it => it.by_bus).from((bus, start)).before((bus, end)).to_list()
}

// The last of the bus's running trips to leave before `end`.
pub fn last_to_run(trips: Trips, bus: Name, end: Moment) -> Trip? {
  var found = last_to_leave(trips, bus, end)
  while found is some((_, trip)) and not trip.is_running() {
    found = last_to_leave(trips, bus, trip.departs())
  }

  found?.1
}

// The first of them to leave at `start` or later.
pub fn first_to_run(trips: Trips, bus: Name, start: Moment) -> (Name, Trip)? {
  for row in trips.all_by(it => it.by_bus).under(bus).from((bus, start)) {
    if row.value().is_running() { return (row.key(), row.value()) }
  }

  none
}
