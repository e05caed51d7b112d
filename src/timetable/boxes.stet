// Sets the capacity of a bus's box, which each of its trips has a record of.
part of timetable

const max_buses = 1_000

pub fn Timetable.set_box(edit self, bus: Name, capacity: Room, now: Moment) {
  claim if (old self).is_valid() { @is_valid() }
  claim booking.keeps_bookings(@trips, old @trips, now)
  claim booking.loads_in_turn(@trips, old @trips, now)

  if not @buses.has(bus) and @buses.size() >= max_buses { fail Rejection.quota }
  @forget_ended_trips(now)
  set_capacities(edit @trips, bus, capacity)
  @buses.put(bus, Bus { capacity })
}

// Changes all of the bus's trips, or else none.
fn set_capacities(edit trips: Trips, bus: Name, capacity: Room) {
  claim if fails { identical(trips, old trips) }
  claim if succeeds {
    every id: Name {
      if (old trips).row(id) is some(was) {
        trips.row(id) is some(trip)
          and trip.is_resized(was)
          and trip.capacity == if was.is_run_by(bus) { capacity } else { was.capacity }
      } else {
        trips.row(id) is none
      }
    }
  }

  found = trips_of(trips, bus)
  if found.any(((_, trip)) => trip.loads.any(load => load > capacity)) { fail Rejection.loaded }
  for done, (id, _) in found {
    invariant every key: Name {
      if (old trips).row(key) is some(was) {
        trips.row(key) is some(trip)
          and trip.is_resized(was)
          and (trip.capacity == was.capacity or (was.is_run_by(bus) and trip.capacity == capacity))
      } else {
        trips.row(key) is none
      }
    }

    invariant every i in 0..done { trips.row(found[i].0)?.capacity == capacity }

    _ = trips.update(id, trip => trip.set_capacity(capacity))
  }
}
