// Which legs can take a new load. A bus's trips don't overlap in the timetable, but a late one can
// run into the next, and a box holds only one trip's load at a time.
import ./journeys { Ride }
import ./timetable { Trips }
import ./trips { Trip }
import ./units { Name }

// A trip from its leg `first_leg` on, as far as it gets before a later trip needs the box.
pub data Run { id: Name, trip: Trip, first_leg: Size = 0, box_needed: Moment? = none }

pub fn Run.offers(self, leg: Size) -> Bool {
  @trip.status is not :canceled
    and @first_leg <= leg < @trip.legs.size
    and (@box_needed is not some(needed) or @trip.legs[leg].arrives + @trip.delay() <= needed)
}

pub fn Run.ride(self, first: Size, last: Size) -> Ride {
  claim if @offers(first) and @offers(last) { @carries(result) }

  (boards, alights) = (@trip.legs[first], @trip.legs[last])
  Ride {
    trip: @id,
    first,
    last,
    from: boards.from,
    departs: boards.departs + @trip.delay(),
    to: alights.to,
    arrives: alights.arrives + @trip.delay(),
  }
}

pub spec fn Run.carries(self, ride: Ride) -> Bool {
  ride.trip == @id and ride.follows(@trip) and @offers(ride.first) and @offers(ride.last)
}

// `calling` is the trip whose bus is at the depot now.
pub fn available(trips: Trips, calling: Name?) -> List<Run> {
  claim every run in result { identical(trips.row(run.id), some(run.trip)) }

  running = trips.all().to_list().filter(((_, trip)) => trip.status is not :canceled)
  in_order = running.sorted_by(((_, trip)) => trip.departs())
  box_needed = first_later_loads(in_order)

  var runs = List<Run>(), back_at = Map<Name, Moment>()  // by bus
  for at, (id, trip) in in_order {
    // Nothing counts on a trip that its bus won't be back in time to start.
    if back_at.get(trip.bus) is not some(back) or back <= trip.departs() + trip.delay() {
      // A bus that has called may not call again, so nothing more can wait for it at the depot.
      first_leg = if trip.status is :called and calling != id { 1 } else { 0 }
      runs.push(Run { id, trip, first_leg, box_needed: box_needed[at] })
    }

    back_at[trip.bus] = max(back_at.get(trip.bus) else trip.expected_end(), trip.expected_end())
  }

  runs
}

// For each trip, when its box is first in use for one of the trips after it.
fn first_later_loads(in_order: [(Name, Trip)]) -> List<Moment?> {
  var found = List<Moment?>.filled(in_order.size, none), first = Map<Name, Moment>()  // by bus
  for at in reverse 0..in_order.size {
    trip = in_order[at].1
    found[at] = first.get(trip.bus)
    if trip.in_use is some(span) {
      first[trip.bus] = min(first.get(trip.bus) else span.from, span.from)
    }
  }

  found
}
