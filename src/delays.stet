// A bus drives its trips in turn, so one that's late passes its delay on to the next.
import ./bus_trips { first_to_run, last_to_run }
import ./journeys { handover, Ride, Route }
import ./timetable { Trips }
import ./trips { max_pause, Span, Trip }
import ./units { Name }

// Works out again when the bus is ready for its first trip from `time` on, and then for each next
// one, until one starts as it was going to.
pub fn pass_on(edit trips: Trips, bus: Name, time: Moment) {
  var next = first_to_run(trips, bus, time)
  while next is some((id, trip)) {
    held_until = held_by_previous(trips, trip)
    if held_until == trip.held_until { return }
    _ = trips.update(id, each => each.hold_until(held_until))
    next = first_to_run(trips, bus, trip.ends())
  }
}

pub fn held_by_previous(trips: Trips, trip: Trip) -> Moment? {
  trip.held_by(try last_to_run(trips, trip.bus, trip.departs()))
}

// Whether the bus has yet to catch up after `late`. Until it has, that trip may decide when a new
// one starts, or one whose previous trip is canceled.
pub fn is_behind_after(trips: Trips, late: Trip, now: Moment) -> Bool {
  if not late.is_running() { return false }
  if now < late.expected_end() + max_pause { return true }
  if late.last_call is not some(called) or called <= late.departs() { return false }

  var previous = copy late
  for row in trips.all_by(it => it.by_bus).under(late.bus).from((late.bus, late.ends())) {
    trip = row.value()
    if trip.departs() >= previous.expected_end() + max_pause { break }
    if not trip.is_running() { continue }
    ready = trip.held_by(previous) else continue
    if trip.last_call is some(time) and time >= ready { continue }
    if now < trip.expected_end() { return true }
    previous = copy trip
  }

  false
}

// The trips whose times have changed since `before`, which is a copy from earlier in this change.
pub fn moved_since(trips: Trips, before: Trips) -> Map<Name, Trip> {
  var moved = Map<Name, Trip>()
  _ = trips.all_changes(before, (id, old_trip, trip) => {
    if old_trip is some(earlier)
        and trip is some(later)
        and later.legs == earlier.legs
        and (later.delay() != earlier.delay() or later.is_over() != earlier.is_over()) {
      moved[id] = later
    }

    true
  })

  moved
}

// Whether the trips that have moved make a copy miss a transfer, or arrive after `deadline`.
pub fn holds_up(trips: Trips, moved: Map<Name, Trip>, route: Route, deadline: Moment) -> Bool {
  for at in 1..route.rides.size {
    (ride, next) = (route.rides[at - 1], route.rides[at])
    if not has_moved(moved, ride) and not has_moved(moved, next) { continue }
    if expected(trips, ride).until + handover <= expected(trips, next).from { continue }

    // If both trips are over, there's no telling when either was really there.
    if not is_over(trips, ride) or not is_over(trips, next) { return true }
  }

  last = route.last()
  has_moved(moved, last) and expected(trips, last).until > max(deadline, last.arrives)
}

fn has_moved(moved: Map<Name, Trip>, ride: Ride) -> Bool {
  moved.get(ride.trip) is some(trip) and ride.is_on(ride.trip, trip)
}

// A ride's times as they're now known. If its trip is canceled or forgotten, they're its slip's.
fn expected(trips: Trips, ride: Ride) -> Span {
  on_slip = Span { from: ride.departs, until: ride.arrives }
  trips.read(ride.trip, trip => {
    if not ride.is_on(ride.trip, trip) or trip.status is :canceled { return on_slip }
    aboard = trip.time_aboard(ride.first, ride.last)
    :over(back) = trip.status else return aboard
    Span { from: min(aboard.from, back), until: min(aboard.until, back) }
  }) else on_slip
}

fn is_over(trips: Trips, ride: Ride) -> Bool {
  trips.read(ride.trip, trip => ride.is_on(ride.trip, trip) and trip.is_over()) == true
}
