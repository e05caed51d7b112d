// Which legs can take a new load. A bus's trips don't overlap in the timetable, but a late one can
// run into the next, and a box holds only one trip's load at a time.
import ./booking { is_free_from, is_free_until }
import ./delays
import ./journeys { Ride }
import ./timetable { Trips }
import ./trips { Trip }
import ./units { Name }

// A trip from its leg `first_leg` on, as far as it gets before a later trip needs the box.
pub data Run { id: Name, trip: Trip, first_leg: Size = 0, box_needed: Moment? = none }

pub fn Run.offers(self, leg: Size) -> Bool {
  @trip.status is not :canceled
    and @first_leg <= leg < @trip.legs.size
    and (@box_needed is not some(needed) or @trip.legs[leg].arrives + @trip.delay() <= needed)
}

pub fn Run.ride(self, first: Size, last: Size) -> Ride {
  claim if @offers(first) and @offers(last) { @carries(result) }

  (boards, alights) = (@trip.legs[first], @trip.legs[last])
  Ride {
    trip: @id,
    first,
    last,
    from: boards.from,
    departs: boards.departs + @trip.delay(),
    to: alights.to,
    arrives: alights.arrives + @trip.delay(),
  }
}

pub spec fn Run.carries(self, ride: Ride) -> Bool {
  ride.trip == @id and ride.follows(@trip) and @offers(ride.first) and @offers(ride.last)
}

// Whether the box is free for every leg that's offered.
pub spec fn Run.has_free_box(self, trips: Trips) -> Bool {
  is_free_from(trips, @trip, @trip.needs_box(@first_leg))
    and is_free_until(trips, @trip, @box_needed else @trip.expected_end())
}

// `calling` is the trip whose bus is at the depot now.
pub fn available(trips: Trips, calling: Name?) -> List<Run> {
  claim every run in result { identical(trips.row(run.id), some(run.trip)) }
  claim every run in result { run.has_free_box(trips) }

  running = trips.all().to_list().filter(((_, trip)) => trip.status is not :canceled)
  in_order = running.sorted_by(((_, trip)) => trip.departs())
  box_needed = first_later_loads(in_order)

  back_at = last_earlier_ends(in_order)
  held_back = all_held_back(trips, in_order)
  prove every (id, trip) in in_order { identical(trips.row(id), some(trip)) }
  prove every id: Name {
    if trips.row(id) is some(trip) and trip.status is not :canceled {
      any (key, _) in in_order { key == id }
    }
  }

  var runs = List<Run>()
  for at, (id, trip) in in_order {
    invariant every run in runs {
      identical(trips.row(run.id), some(run.trip)) and run.has_free_box(trips)
    }

    // A bus that has called may not call again, so nothing more can wait for it at the depot.
    first_leg = if trip.status is :called and calling != id { 1 } else { 0 }

    // Nothing counts on a trip that its bus won't be back in time to start.
    if held_back.has(id) { continue }

    // Nor does it go in a box that an earlier trip may still be using.
    if back_at[at] is some(back) and back > trip.needs_box(first_leg) { continue }
    prove every i in 0..in_order.size {
      if in_order[i].1.runs_before(trip) { i < at }
    }

    runs.push(Run { id, trip, first_leg, box_needed: box_needed[at] })
  }

  runs
}

fn all_held_back(trips: Trips, in_order: [(Name, Trip)]) -> Set<Name> {
  var found = Set<Name>()
  for (_, trip) in in_order {
    for (id, _) in delays.held_back_by(trips, trip) { found.add(id) }
  }

  found
}

// For each trip, when its bus is expected to have finished the trips before it.
fn last_earlier_ends(in_order: [(Name, Trip)]) -> List<Moment?> {
  claim result.size == in_order.size
  claim every at in 0..in_order.size {
    every i in 0..at {
      if in_order[i].1.bus == in_order[at].1.bus {
        result[at] is some(back) and in_order[i].1.expected_end() <= back
      }
    }
  }

  var found = List<Moment?>(), last = Map<Name, Moment>()  // by bus
  for done, (_, trip) in in_order {
    invariant found.size == done
    invariant every i in 0..done {
      last.get(in_order[i].1.bus) is some(back) and in_order[i].1.expected_end() <= back
    }

    found.push(last.get(trip.bus))
    last[trip.bus] = max(last.get(trip.bus) else trip.expected_end(), trip.expected_end())
  }

  found
}

// For each trip, when its box is first in use for one of the trips after it.
fn first_later_loads(in_order: [(Name, Trip)]) -> List<Moment?> {
  claim result.size == in_order.size
  claim every at in 0..in_order.size {
    every i in at + 1..in_order.size {
      if in_order[i].1.bus == in_order[at].1.bus and in_order[i].1.in_use is some(span) {
        result[at] is some(needed) and needed <= span.from
      }
    }
  }

  var found = List<Moment?>.filled(in_order.size, none), first = Map<Name, Moment>()  // by bus
  for next in reverse 0..in_order.size {
    invariant every i in next..in_order.size {
      if in_order[i].1.in_use is some(span) {
        first.get(in_order[i].1.bus) is some(needed) and needed <= span.from
      }
    }

    invariant every at in next..in_order.size {
      every i in at + 1..in_order.size {
        if in_order[i].1.bus == in_order[at].1.bus and in_order[i].1.in_use is some(span) {
          found[at] is some(needed) and needed <= span.from
        }
      }
    }

    trip = in_order[next].1
    found[next] = first.get(trip.bus)
    if trip.in_use is some(span) {
      first[trip.bus] = min(first.get(trip.bus) else span.from, span.from)
    }
  }

  found
}
