// The villages, the buses and their trips.
import server/store
import ./booking
import ./bus_trips { last_to_leave, trips_of }
import ./delays
import ./journeys { Dispatch, Journey, Route }
import ./pickups { Raise }
import ./receipts { Village }
import ./rejection { Rejection }
import ./trips { Stop, Trip }
import ./units { depot, Name, Room, VillageKey }

const max_villages = 1_000
const max_buses = 1_000
const max_legs = 50_000

// A mistyped year would otherwise give a receipt a due time that never comes.
const horizon = 366 * 24h

// How long before or after its departure time a trip can be called for. It mustn't be more than a
// receipt's grace, or a late bus could bring back a receipt that's already overdue.
pub const call_window = 1h

// How long a trip stays in the timetable once it's scheduled to end, if nothing else needs it.
const keep_ended_for = 1h

pub data Bus { capacity: Room }

// What's kept of the last trip with some id that had a load. No slip has a ride on it after
// `until`.
pub data PastTrip { until: Moment }

// A copy that changes on or off some trip is out until then, unless its receipt comes.
pub data Transfers { until: Moment }

pub data TripIndexes {
  by_bus: store.Index<(Name, Moment)>,  // leaves out the canceled ones
  by_end: store.Index<Moment>,
  unused: store.Index<Moment>,  // by their ends
}

pub TripIndexes is store.Indexes<Name, Trip> {
  fn add_keys(edit self, _id: Name, trip: Trip) {
    if trip.status is not :canceled { @by_bus.add((trip.bus, trip.departs())) }
    @by_end.add(trip.ends())
    if trip.is_unused() { @unused.add(trip.ends()) }
  }
}

pub type Trips = store.Table<Name, Trip, store.InMemory, TripIndexes>

pub type Timetable {
  pub readonly villages: store.Table<Name, Village> = store.Table(),
  pub readonly buses: store.Table<Name, Bus> = store.Table(),
  pub readonly trips: Trips = store.Table(),
  past_trips: store.Table<Name, PastTrip, store.OnDisk> = store.Table(),
  transfers: store.Table<Name, Transfers> = store.Table(),  // by trip
  leg_count: Int = 0,                                       // of all the trips
}

pub Timetable is store.Tables

pub fn Timetable.new() -> Timetable { Timetable {} }

// **Boxes.** A trip's loads are held to its own capacity. These are what make that a limit on a
// box.
pub spec fn Timetable.is_valid(self) -> Bool {
  @has_box_capacities() and are_in_turn(@trips) and delays.are_passed_on(@trips)
}

spec fn Timetable.has_box_capacities(self) -> Bool {
  every id: Name {
    if @trips.row(id) is some(trip) and trip.status is not :canceled {
      @buses.row(trip.bus) is some(box) and box.capacity == trip.capacity
    }
  }
}

// No bus is scheduled for two trips at once.
pub spec fn are_in_turn(trips: Trips) -> Bool {
  every a: Name, b: Name {
    if a != b
        and trips.row(a) is some(one)
        and trips.row(b) is some(other)
        and one.is_run_by(other.bus)
        and other.is_run_by(one.bus) {
      one.ends() <= other.departs() or other.ends() <= one.departs()
    }
  }
}

pub proof fn new_timetable_is_valid() { claim Timetable.new().is_valid() }

pub proof fn valid_timetable_has_one_load_per_box(timetable: Timetable) {
  require timetable.is_valid()
  claim booking.has_one_load_per_box(timetable.trips)

  delays.ends_before_later_starts(timetable.trips, 1 << 60)  // No two times are further apart.
}

pub fn Timetable.trip(self, id: Name) -> Trip { @trips.get(id) else fail Rejection.no_trip }

pub fn Timetable.set_village(edit self, name: Name, key: VillageKey) {
  if name == depot { fail Rejection.exists }
  if not @villages.has(name) and @villages.size() >= max_villages { fail Rejection.quota }
  @villages.put(name, Village(key))
}

pub fn Timetable.set_box(edit self, bus: Name, capacity: Room, now: Moment) {
  claim if (old self).is_valid() { @is_valid() }
  claim booking.keeps_bookings(@trips, old @trips, now)
  claim booking.loads_in_turn(@trips, old @trips, now)

  if not @buses.has(bus) and @buses.size() >= max_buses { fail Rejection.quota }
  @forget_ended_trips(now)
  set_capacities(edit @trips, bus, capacity)
  @buses.put(bus, Bus { capacity })
}

// Changes all of the bus's trips, or else none.
fn set_capacities(edit trips: Trips, bus: Name, capacity: Room) {
  claim if fails { identical(trips, old trips) }
  claim if succeeds {
    every id: Name {
      if (old trips).row(id) is some(was) {
        trips.row(id) is some(trip)
          and trip.is_resized(was)
          and trip.capacity == if was.is_run_by(bus) { capacity } else { was.capacity }
      } else {
        trips.row(id) is none
      }
    }
  }

  found = trips_of(trips, bus)
  if found.any(((_, trip)) => trip.loads.any(load => load > capacity)) { fail Rejection.loaded }
  for done, (id, _) in found {
    invariant every key: Name {
      if (old trips).row(key) is some(was) {
        trips.row(key) is some(trip)
          and trip.is_resized(was)
          and (trip.capacity == was.capacity or (was.is_run_by(bus) and trip.capacity == capacity))
      } else {
        trips.row(key) is none
      }
    }

    invariant every i in 0..done { trips.row(found[i].0)?.capacity == capacity }

    _ = trips.update(id, trip => trip.set_capacity(capacity))
  }
}

// Adding the same trip again changes nothing, so a client can retry.
pub fn Timetable.add_trip(edit self, id: Name, bus: Name, stops: [Stop], now: Moment) {
  claim if (old self).is_valid() { @is_valid() }
  claim booking.keeps_bookings(@trips, old @trips, now)
  claim booking.loads_in_turn(@trips, old @trips, now)

  // **The quota.** Only trips that are still on, or that a slip has named, can leave it no room.
  claim if fails Rejection.quota {
    @leg_count + stops.size - 1 > 50_000 and every key: Name {
      if @trips.row(key) is some(kept) {
        kept.status is not :canceled or kept.booked_until is not none
      }
    }
  }

  box = @buses.get(bus) else fail Rejection.no_bus
  if stops.any(stop => stop.name != depot and not @villages.has(stop.name)) {
    fail Rejection.no_village
  }

  var trip = Trip(bus, box.capacity, stops)
  @forget_ended_trips(now)
  if @trips.get(id) is some(known) {
    if known.bus == bus and known.legs == trip.legs and known.status is not :canceled { return }
    fail Rejection.exists
  }

  if trip.departs() < now or trip.ends() > now + horizon { fail Rejection.times }

  // If the clock has been put back, the old trip's copies would be taken for this one's.
  if @past_trips.get(id) is some(past) and trip.departs() < past.until { fail Rejection.exists }
  if @is_bus_out_during(trip) { fail Rejection.overlap }
  @make_room(trip.legs.size)
  @leg_count += trip.legs.size
  spec before = @trips
  trip.hold_until(delays.held_by_previous(@trips, trip))
  @trips.insert(id, trip)
  prove if (old self).is_valid() { @has_box_capacities() and are_in_turn(@trips) }
  prove if (old self).is_valid() { delays.are_passed_on_except(@trips, bus, trip.ends()) } by {
    delays.changes_next_only(@trips, before, id)
  }

  delays.pass_on(edit @trips, bus, trip.ends())
}

// Forgets no more of the unused trips than it takes to fit `legs` in.
fn Timetable.make_room(edit self, legs: Size) {
  claim if (old self).is_valid() { @is_valid() } by {
    delays.forgetting_moves_nothing(@trips, old @trips)
  }

  claim identical(@buses, old @buses) and identical(@villages, old @villages)
  claim every id: Name {
    identical(@trips.row(id), (old @trips).row(id))
      or (@trips.row(id) is none and (old @trips).row(id)?.is_unused() == true)
  }

  claim if fails {
    @leg_count + legs > max_legs and every id: Name { @trips.row(id)?.is_unused() != true }
  }

  for row in (copy @trips).all_by(it => it.unused) {
    invariant every id: Name {
      if @trips.row(id)?.is_unused() == true { _rest.rows_left().has(id) }
    }

    if @leg_count + legs <= max_legs { return }
    @leg_count -= row.value().legs.size
    @trips.remove(row.key())
  }

  if @leg_count + legs > max_legs { fail Rejection.quota }
}

// A box's capacity is counted trip by trip, so its bus can't be on two at once.
fn Timetable.is_bus_out_during(self, trip: Trip) -> Bool {
  claim if are_in_turn(@trips) {
    result == any id: Name {
      @trips.row(id) is some(other)
        and other.is_run_by(trip.bus)
        and other.departs() < trip.ends()
        and trip.departs() < other.ends()
    }
  }

  last_to_leave(@trips, trip.bus, trip.ends()) is some((_, latest))
    and latest.ends() > trip.departs()
}

// A trip that a slip names keeps its name until it would have ended. Those copies are still out
// there, and a new trip of that name would pick them up without having room booked.
pub fn Timetable.cancel_trip(edit self, id: Name) {
  claim if (old self).is_valid() { @is_valid() }
  claim every now: Moment { booking.keeps_bookings(@trips, old @trips, now) }
  claim every now: Moment { booking.loads_in_turn(@trips, old @trips, now) }

  trip = @trip(id)
  if trip.status is :canceled { return }
  _ = @trips.update(id, each => each.cancel())
  prove if (old self).is_valid() { are_in_turn(@trips) }
  prove if (old self).is_valid() { delays.are_passed_on_except(@trips, trip.bus, trip.ends()) }
  delays.pass_on(edit @trips, trip.bus, trip.ends())
}

// Takes the driver's word that the bus has finished its trips before this one, if it could have.
pub fn Timetable.mark_back(edit self, id: Name, now: Moment) {
  proved require @trips.row(id)?.is_running() != false
  claim if (old self).is_valid() { @is_valid() }
  claim booking.keeps_bookings(@trips, old @trips, now)
  claim has_same_bookings(@trips, old @trips) and moves_only(@trips, old @trips, id, now)
  claim every key: Name {
    @trips.row(key)?.last_call == (old @trips).row(key)?.last_call
  }

  trip = @trip(id)
  end_earlier_trips(edit @trips, trip, now)
  prove if (old self).is_valid() { are_in_turn(@trips) and delays.are_passed_on(@trips) }
  delays.pass_on(edit @trips, trip.bus, trip.departs())
}

// Ends all of them, or else none.
fn end_earlier_trips(edit trips: Trips, next: Trip, now: Moment) {
  claim fails == any id: Name {
    (old trips).row(id) is some(was)
      and was.runs_before(next)
      and now <= was.legs[was.legs.size - 1].departs
  }

  claim if fails { identical(trips, old trips) }
  claim if succeeds {
    every id: Name {
      if (old trips).row(id) is some(was) and was.runs_before(next) {
        trips.row(id) is some(trip) and trip.is_ended(was)
      } else {
        identical(trips.row(id), (old trips).row(id))
      }
    }
  }

  earlier = trips_of(trips, next.bus).filter(((_, trip)) => trip.runs_before(next))
  if earlier.any(((_, trip)) => now <= trip.legs[trip.legs.size - 1].departs) {
    fail Rejection.early
  }

  for done, (id, _) in earlier {
    invariant every key: Name {
      identical(trips.row(key), (old trips).row(key))
        or ((old trips).row(key) is some(was)
          and was.runs_before(next)
          and trips.row(key) is some(trip)
          and trip.is_ended(was))
    }

    invariant every i in 0..done { trips.row(earlier[i].0)?.is_over() == true }

    _ = trips.update(id, trip => trip.mark_over(now))
  }
}

spec fn has_same_bookings(trips: Trips, before: Trips) -> Bool {
  every id: Name {
    if before.row(id) is some(was) {
      trips.row(id) is some(trip) and trip.is_booked_like(was)
    } else {
      trips.row(id) is none
    }
  }
}

// Whether every trip starts as it was going to, but for `first` and its bus's later ones, and
// `first` has been put off to no later than `now`.
pub spec fn moves_only(trips: Trips, before: Trips, first: Name, now: Moment) -> Bool {
  (if before.row(first) is some(was) and trips.row(first) is some(trip) {
    trip.expected_start() <= max(was.expected_start(), now)
  })
    and every id: Name {
      if before.row(id) is some(was) and trips.row(id)?.expected_start() != was.expected_start() {
        before.row(first) is some(it) and was.bus == it.bus and it.departs() <= was.departs()
      }
    }
}

// Records that the trip's bus is at the depot, if its box is free to be loaded.
pub fn Timetable.mark_called(edit self, id: Name, now: Moment) {
  proved require @trips.row(id)?.is_running() != false
  claim if (old self).is_valid() { @is_valid() }
  claim booking.keeps_bookings(@trips, old @trips, now)
  claim has_same_bookings(@trips, old @trips) and moves_only(@trips, old @trips, id, now)
  claim every key: Name {
    spec last_call = @trips.row(key)?.last_call
    last_call == (old @trips).row(key)?.last_call or (key == id and last_call == now)
  }

  claim if succeeds {
    @trips.row(id) is some(trip)
      and trip.status is :called
      and booking.is_free_from(@trips, trip, now)
  }

  trip = @trip(id)
  for (_, other) in trips_of(@trips, trip.bus) {
    if other.runs_before(trip) and other.expected_end() > now { fail Rejection.early }
    if trip.runs_before(other) and other.is_loaded { fail Rejection.overlap }
  }

  _ = @trips.update(id, called => called.mark_called(now))
  prove if (old self).is_valid() { are_in_turn(@trips) }
  prove if (old self).is_valid() { delays.are_passed_on_except(@trips, trip.bus, trip.ends()) } by {
    delays.changes_next_only(@trips, old @trips, id)
  }

  delays.pass_on(edit @trips, trip.bus, trip.ends())
}

// An earlier release saved each trip's own call, but not how late that made the trips after it.
pub fn Timetable.pass_on_delays(edit self) {
  claim if (old self).is_valid() { @is_valid() }
  claim every now: Moment { booking.keeps_bookings(@trips, old @trips, now) }

  for (_, trip) in @trips.all().to_list() {
    invariant has_same_bookings(@trips, old @trips) and if (old self).is_valid() { @is_valid() }

    if trip.is_running() and trip.delay() > 0s {
      delays.pass_on(edit @trips, trip.bus, trip.ends())
    }
  }
}

pub spec fn has_route(trips: Trips, route: Route) -> Bool {
  every ride in route.rides { trips.row(ride.trip) is some(trip) and ride.follows(trip) }
}

// **Due times.** So a receipt is never due before a trip that's still to run has brought it in.
pub proof fn due_after_scheduled_return(trips: Trips, journey: Journey) {
  require has_route(trips, journey.back)
  claim trips.row(journey.back.last().trip) is some(trip)
    and trip.status is not :canceled
    and trip.legs[journey.back.last().last].to == depot
    and trip.legs[journey.back.last().last].arrives + 1h <= journey.due()
}

// Books room for each copy or pickup, out and back, and for what each raise adds to its way back.
pub fn Timetable.book(
  edit self,
  dispatches: [Dispatch],
  raises: [Raise],
  calling: ProofOnly<Name>,
) {
  proved require every each in dispatches {
    booking.are_boxes_free(@trips, each.journey.outward, calling)
      and booking.are_boxes_free(@trips, each.journey.back, calling)
  }

  proved require every each in raises {
    booking.are_boxes_free(@trips, each.pickup.journey.back, calling)
  }

  booking.book_all(edit @trips, dispatches, raises, calling)
  for each in dispatches {
    if each.cargo is :message(_, _) { @keep_trips_for(each.journey) }
  }
}

// Whether a copy makes a transfer goes by both trips' times, so neither is forgotten while it's
// out.
pub fn Timetable.keep_trips_for(edit self, journey: Journey) {
  claim identical(self, Timetable { ..old self, transfers: @transfers })

  if journey.outward.rides.size == 1 { return }
  due = journey.due()
  for ride in journey.outward.rides {
    if not @has_transfers(ride.trip, due) and ride.has_trip(@trips) {
      @transfers.put(ride.trip, Transfers { until: due })
    }
  }
}

fn Timetable.has_transfers(self, id: Name, time: Moment) -> Bool {
  @transfers.get(id) is some(transfers) and time <= transfers.until
}

fn Timetable.forget_ended_trips(edit self, now: Moment) {
  claim identical(@buses, old @buses) and identical(@villages, old @villages)
  claim every id: Name {
    @trips.row(id) is none or identical(@trips.row(id), (old @trips).row(id))
  }

  claim every id: Name {
    if (old @trips).row(id) is some(trip) and now - 1h <= trip.ends() { @trips.row(id) is not none }
  }

  claim if (old self).is_valid() { @is_valid() } by {
    delays.forgetting_moves_nothing(@trips, old @trips)
  }

  ended = @trips.all_by(it => it.by_end).before(now - keep_ended_for).to_list()
  prove every (id, trip) in ended {
    identical(@trips.row(id), some(trip)) and trip.ends() < now - 1h
  }

  prove every id: Name {
    if @trips.row(id) is some(trip) and trip.ends() < now - 1h {
      any (key, _) in ended { key == id }
    }
  }

  prove every j in 0..ended.size {
    every i in 0..j { ended[i].1.ends() <= ended[j].1.ends() }
  }

  var waiting = Set<Name>()  // the buses that have a running trip which has to be kept
  for done, (id, trip) in ended {
    invariant every key: Name {
      identical(@trips.row(key), (old @trips).row(key))
        or (@trips.row(key) is none
          and (old @trips).row(key) is some(was)
          and was.ends() < now - 1h)
    }

    invariant every i in 0..done {
      if ended[i].1.is_running() {
        @trips.row(ended[i].0) is none or waiting.has(ended[i].1.bus)
      }
    }

    invariant if are_in_turn(old @trips) { delays.forgets_in_turn(@trips, old @trips) }

    if waiting.has(trip.bus) and trip.is_running() { continue }
    if is_needed_for_slips(trip, now)
        or @has_transfers(id, now)
        or delays.is_behind_after(@trips, trip, now, later => @has_transfers(later, now)) {
      if trip.is_running() { waiting.add(trip.bus) }
      continue
    }

    prove if are_in_turn(old @trips) {
      every key: Name {
        if (old @trips).row(key) is some(earlier) and earlier.runs_before(trip) {
          any i in 0..done { ended[i].0 == key }
        }
      }
    }

    if trip.booked_until is some(until) { @past_trips.put(id, PastTrip { until }) }
    @leg_count -= trip.legs.size
    @transfers.remove(id)
    @trips.remove(id)
  }
}

// Whether a call may yet list a slip that has to say which of the trip's visits to board. That's
// only within the call window of the slip's first ride, which leaves before any other arrives.
fn is_needed_for_slips(trip: Trip, now: Moment) -> Bool {
  trip.booked_until is some(until) and now <= until + call_window and trip.leaves_a_stop_twice()
}
