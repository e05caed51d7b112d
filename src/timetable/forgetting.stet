// Forgets the trips that were scheduled to end over an hour ago, unless there's a reason to keep
// them. That frees their ids, and their share of the quota.
part of timetable

const keep_ended_for = 1h

// What's kept of the last trip with some id that had a load. No slip has a ride on it after
// `until`.
pub data PastTrip { until: Moment }

// How long a trip has to stay in the timetable.
pub data KeptTrip { until: Moment }

// ## Why an ended trip is kept

type ReasonToKeep =
  // An earlier trip of its bus is kept. Each trip's start goes by the one before it, so a bus's
  // running trips are forgotten in turn.
  | earlier_trip
  // A call may yet list a slip that has to say which of the trip's visits to board.
  | visits
  // It's on the way out of a copy that has a transfer, and whose due time hasn't passed. Whether
  // that copy is held up goes by the times of all those trips.
  | transfer
  // Its bus has yet to catch up after it, so it may still decide when another trip starts.
  | delay

// `keeping` has the buses for which an earlier running trip is kept.
fn Timetable.reason_to_keep(
  self,
  id: Name,
  trip: Trip,
  keeping: Set<Name>,
  now: Moment,
) -> ReasonToKeep? {
  if trip.is_running() and keeping.has(trip.bus) { return :earlier_trip }
  if may_have_visits_listed(trip, now) { return :visits }
  if @is_kept_for_transfer(id, now) { return :transfer }
  if @is_bus_behind_after(trip, now) { return :delay }
  none
}

// A slip is listed only within the call window of its first ride, which leaves before any other
// arrives.
fn may_have_visits_listed(trip: Trip, now: Moment) -> Bool {
  trip.booked_until is some(until) and now <= until + call_window and trip.leaves_a_stop_twice()
}

fn Timetable.is_kept_for_transfer(self, id: Name, time: Moment) -> Bool {
  @kept_for_transfers.get(id) is some(kept) and time <= kept.until
}

// If a copy's way out has a transfer, this keeps those trips until its receipt is due.
pub fn Timetable.keep_trips_for(edit self, journey: Journey) {
  claim identical(self, Timetable { ..old self, kept_for_transfers: @kept_for_transfers })

  if journey.outward.rides.size == 1 { return }
  due = journey.due()
  for ride in journey.outward.rides {
    if not @is_kept_for_transfer(ride.trip, due) and ride.has_trip(@trips) {
      @kept_for_transfers.put(ride.trip, KeptTrip { until: due })
    }
  }
}

// Whether `late` could hold up a trip that's added now, or its late call holds up one that has yet
// to end or is kept for a transfer. If a trip between those two is canceled, `late` decides when
// the other starts.
fn Timetable.is_bus_behind_after(self, late: Trip, now: Moment) -> Bool {
  if not late.is_running() { return false }
  if now < late.expected_end() + max_pause { return true }
  if late.last_call is not some(called) or called <= late.departs() { return false }

  var previous = copy late
  for row in @trips.all_by(it => it.by_bus).under(late.bus).from((late.bus, late.ends())) {
    trip = row.value()
    if trip.departs() >= previous.expected_end() + max_pause { break }
    if not trip.is_running() { continue }
    ready = trip.held_by(previous) else continue
    if trip.last_call is some(time) and time >= ready { continue }
    if now < trip.expected_end() or @is_kept_for_transfer(row.key(), now) { return true }
    previous = copy trip
  }

  false
}

// ## Forgetting the others

fn Timetable.forget_ended_trips(edit self, now: Moment) {
  claim identical(@buses, old @buses) and identical(@villages, old @villages)
  claim every id: Name {
    @trips.row(id) is none or identical(@trips.row(id), (old @trips).row(id))
  }

  claim every id: Name {
    if (old @trips).row(id) is some(trip) and now - 1h <= trip.ends() { @trips.row(id) is not none }
  }

  claim if (old self).is_valid() { @is_valid() } by {
    delays.forgetting_moves_nothing(@trips, old @trips)
  }

  ended = ended_trips(@trips, now)
  var keeping = Set<Name>()
  for done, (id, trip) in ended {
    invariant every key: Name {
      identical(@trips.row(key), (old @trips).row(key))
        or (@trips.row(key) is none
          and (old @trips).row(key) is some(was)
          and was.ends() < now - 1h)
    }

    invariant every i in 0..done {
      if ended[i].1.is_running() {
        @trips.row(ended[i].0) is none or keeping.has(ended[i].1.bus)
      }
    }

    invariant if are_in_turn(old @trips) { delays.forgets_in_turn(@trips, old @trips) }

    match @reason_to_keep(id, trip, keeping, now) {
      none => @forget(id, trip)
      some(:earlier_trip) => {}
      some(_) => if trip.is_running() { keeping.add(trip.bus) }
    }
  }
}

fn Timetable.forget(edit self, id: Name, trip: Trip) {
  if trip.booked_until is some(until) { @past_trips.put(id, PastTrip { until }) }
  @leg_count -= trip.legs.size
  @kept_for_transfers.remove(id)
  @trips.remove(id)
}

fn ended_trips(trips: Trips, now: Moment) -> List<(Name, Trip)> {
  claim every (id, trip) in result {
    identical(trips.row(id), some(trip)) and trip.ends() < now - 1h
  }

  // Each comes after all those that its bus runs before it.
  claim if are_in_turn(trips) {
    every at in 0..result.size {
      every id: Name {
        if trips.row(id) is some(earlier) and earlier.runs_before(result[at].1) {
          any i in 0..at { result[i].0 == id }
        }
      }
    }
  }

  ended = trips.all_by(it => it.by_end).before(now - keep_ended_for).to_list()
  prove every (id, trip) in ended {
    identical(trips.row(id), some(trip)) and trip.ends() < now - 1h
  }

  prove every id: Name {
    if trips.row(id) is some(trip) and trip.ends() < now - 1h {
      any (key, _) in ended { key == id }
    }
  }

  prove every j in 0..ended.size {
    every i in 0..j { ended[i].1.ends() <= ended[j].1.ends() }
  }

  ended
}
