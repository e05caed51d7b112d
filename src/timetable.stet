// The villages, the buses and their trips. This file has the tables, and what must hold of them.
// Most of the changes to them are in its parts.
part timetable/boxes, timetable/forgetting, timetable/lateness, timetable/scheduling

import server/store
import ./booking
import ./bus_trips { last_to_leave, trips_of }
import ./delays
import ./journeys { Dispatch, Journey }
import ./pickups { Raise }
import ./receipts { Village }
import ./rejection { Rejection }
import ./trips { max_pause, Stop, Trip }
import ./units { depot, Name, Room, VillageKey }

const max_villages = 1_000

// How long before or after its departure time a trip can be called for. It mustn't be more than a
// receipt's grace, or a late bus could bring back a receipt that's already overdue.
pub const call_window = 1h

pub data Bus { capacity: Room }

pub data TripIndexes {
  by_bus: store.Index<(Name, Moment)>,  // leaves out the canceled ones
  by_end: store.Index<Moment>,
  unused: store.Index<Moment>,  // by their ends
}

pub TripIndexes is store.Indexes<Name, Trip> {
  fn add_keys(edit self, _id: Name, trip: Trip) {
    if trip.status is not :canceled { @by_bus.add((trip.bus, trip.departs())) }
    @by_end.add(trip.ends())
    if trip.is_unused() { @unused.add(trip.ends()) }
  }
}

pub type Trips = store.Table<Name, Trip, store.InMemory, TripIndexes>

pub type Timetable {
  pub readonly villages: store.Table<Name, Village> = store.Table(),
  pub readonly buses: store.Table<Name, Bus> = store.Table(),
  pub readonly trips: Trips = store.Table(),
  past_trips: store.Table<Name, PastTrip, store.OnDisk> = store.Table(),
  kept_for_transfers: store.Table<Name, KeptTrip> = store.Table(),  // by trip
  leg_count: Int = 0,                                               // of all the trips
}

pub Timetable is store.Tables { kept_for_transfers as "transfers" }

pub fn Timetable.new() -> Timetable { Timetable {} }

// **Boxes.** A trip's loads are held to its own capacity. These are what make that a limit on a
// box.
pub spec fn Timetable.is_valid(self) -> Bool {
  @has_box_capacities() and are_in_turn(@trips) and delays.are_passed_on(@trips)
}

spec fn Timetable.has_box_capacities(self) -> Bool {
  every id: Name {
    if @trips.row(id) is some(trip) and trip.status is not :canceled {
      @buses.row(trip.bus) is some(box) and box.capacity == trip.capacity
    }
  }
}

// No bus is scheduled for two trips at once.
pub spec fn are_in_turn(trips: Trips) -> Bool {
  every a: Name, b: Name {
    if a != b
        and trips.row(a) is some(one)
        and trips.row(b) is some(other)
        and one.is_run_by(other.bus)
        and other.is_run_by(one.bus) {
      one.ends() <= other.departs() or other.ends() <= one.departs()
    }
  }
}

pub proof fn new_timetable_is_valid() { claim Timetable.new().is_valid() }

pub proof fn valid_timetable_has_one_load_per_box(timetable: Timetable) {
  require timetable.is_valid()
  claim booking.has_one_load_per_box(timetable.trips)

  delays.ends_before_later_starts(timetable.trips, 1 << 60)  // No two times are further apart.
}

pub fn Timetable.trip(self, id: Name) -> Trip { @trips.get(id) else fail Rejection.no_trip }

pub fn Timetable.set_village(edit self, name: Name, key: VillageKey) {
  if name == depot { fail Rejection.exists }
  if not @villages.has(name) and @villages.size() >= max_villages { fail Rejection.quota }
  @villages.put(name, Village(key))
}

// Books room for each copy or pickup, out and back, and for what each raise adds to its way back.
pub fn Timetable.book(
  edit self,
  dispatches: [Dispatch],
  raises: [Raise],
  calling: ProofOnly<Name>,
) {
  proved require every each in dispatches {
    booking.are_boxes_free(@trips, each.journey.outward, calling)
      and booking.are_boxes_free(@trips, each.journey.back, calling)
  }

  proved require every each in raises {
    booking.are_boxes_free(@trips, each.pickup.journey.back, calling)
  }

  claim if (old self).is_valid() { @is_valid() }

  booking.book_all(edit @trips, dispatches, raises, calling)
  for each in dispatches {
    if each.cargo is :message(_, _) { @keep_trips_for(each.journey) }
  }
}
