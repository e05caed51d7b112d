// Which legs can take a new load. A box holds only one trip's load at a time, so once a trip has
// taken one on at the depot, its bus's earlier trips can't.
import ./booking { has_turn }
import ./journeys { Ride }
import ./timetable { Trips }
import ./trips { Trip }
import ./units { Name }

// A trip from its leg `first_leg` on.
pub data Run { id: Name, trip: Trip, first_leg: Size = 0 }

pub fn Run.offers(self, leg: Size) -> Bool {
  @trip.is_running() and @first_leg <= leg < @trip.legs.size
}

pub fn Run.ride(self, first: Size, last: Size) -> Ride {
  claim if @offers(first) and @offers(last) { @carries(result) }

  (boards, alights) = (@trip.legs[first], @trip.legs[last])
  Ride {
    trip: @id,
    first,
    last,
    from: boards.from,
    departs: boards.departs + @trip.delay(),
    to: alights.to,
    arrives: alights.arrives + @trip.delay(),
  }
}

pub spec fn Run.carries(self, ride: Ride) -> Bool {
  ride.trip == @id and ride.follows(@trip) and @offers(ride.first) and @offers(ride.last)
}

// Whether the box is free for every leg that's offered.
pub spec fn Run.has_free_box(self, trips: Trips, calling: Name?) -> Bool {
  has_turn(trips, @trip, calling) and if @trip.loads_at_call(@first_leg) { calling == @id }
}

// `calling` is the trip whose bus is at the depot now.
pub fn available(trips: Trips, calling: Name?) -> List<Run> {
  claim every run in result { identical(trips.row(run.id), some(run.trip)) }
  claim every run in result { run.has_free_box(trips, calling) }

  running = trips.all().to_list().filter(((_, trip)) => trip.is_running())
  in_order = running.sorted_by(((_, trip)) => trip.departs())
  loaded = last_loaded(in_order, calling)
  prove every id: Name {
    if trips.row(id) is some(trip) and trip.is_running() {
      any (key, _) in in_order { key == id }
    }
  }

  prove every id: Name {
    if trips.row(id) is some(trip) and trip.is_running() and (trip.is_loaded or calling == id) {
      loaded.get(trip.bus) is some(last) and trip.departs() <= last
    }
  }

  var runs = List<Run>()
  for (id, trip) in in_order {
    invariant every run in runs {
      identical(trips.row(run.id), some(run.trip)) and run.has_free_box(trips, calling)
    }

    if loaded.get(trip.bus) is some(departs) and trip.departs() < departs { continue }

    // A bus that has called may not call again, so nothing more can wait for it at the depot.
    first_leg = if trip.status is :called and calling != id { 1 } else { 0 }
    runs.push(Run { id, trip, first_leg })
  }

  runs
}

// By bus, the timetabled departure of the last trip that has been loaded at the depot, or is
// calling.
fn last_loaded(trips: [(Name, Trip)], calling: Name?) -> Map<Name, Moment> {
  claim every (id, trip) in trips {
    if trip.is_loaded or calling == id {
      result.get(trip.bus) is some(last) and trip.departs() <= last
    }
  }

  var found = Map<Name, Moment>()
  for (id, trip) in trips {
    if trip.is_loaded or calling == id {
      found[trip.bus] = max(found.get(trip.bus) else trip.departs(), trip.departs())
    }
  }

  found
}
