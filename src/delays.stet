// How far a late call carries over into its bus's later trips.
import ./journeys { LateTrip }
import ./timetable { Trips }
import ./trips { Trip }
import ./units { depot, Name }

// The trips that a late call for `called` keeps its bus from starting in time. Layovers make up for
// some of the delay. A trip from the depot adds nothing, since its own call will say how late it
// is.
pub fn held_back_by(trips: Trips, called: Trip) -> List<(Name, LateTrip)> {
  if called.status is :canceled or called.delay() == 0s { return [] }

  var found = List<(Name, LateTrip)>(), back = called.expected_end()
  for row in trips.all_by(it => it.by_bus).under(called.bus).from((called.bus, called.ends())) {
    (id, trip) = (row.key(), row.value())
    has_called_since = trip.last_call is some(time) and time >= called.expected_end()
    if back <= trip.departs() or has_called_since { break }

    delay = back - trip.departs()
    found.push((id, LateTrip { trip, delay }))
    if trip.legs[0].from != depot { back = trip.ends() + delay }
  }

  found
}

// Each of the bus's trips that it called late for, or that such a call holds back.
pub fn late_trips(trips: Trips, bus: Name, now: Moment) -> Map<Name, LateTrip> {
  var found = Map<Name, LateTrip>()
  for (called, trip) in trips.all_by(it => it.by_bus).under(bus).before((bus, now)).to_list() {
    if trip.delay() == 0s { continue }
    for (id, late) in [(called, LateTrip { trip, delay: trip.delay() })]
        + held_back_by(trips, trip) {
      if found.get(id) is not some(known) or known.delay < late.delay { found[id] = late }
    }
  }

  found
}
