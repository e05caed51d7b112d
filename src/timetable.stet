// The villages, the buses and their trips.
import server/store
import ./rejection { Rejection }
import ./trips { Stop, Trip }
import ./units { depot, Name, Room, VillageKey }

const max_villages = 1_000
const max_buses = 1_000
const max_legs = 50_000

// A mistyped year would otherwise give a receipt a due time that never comes.
const horizon = 366 * 24h

pub data Village { key: VillageKey }
pub data Bus { capacity: Room }

pub data TripIndexes { by_bus: store.Index<(Name, Moment)> }

pub TripIndexes is store.Indexes<Name, Trip> {
  fn add_keys(edit self, _id: Name, trip: Trip) { @by_bus.add((trip.bus, trip.departs())) }
}

pub type Timetable {
  pub readonly villages: store.Table<Name, Village> = store.Table(),
  pub readonly buses: store.Table<Name, Bus> = store.Table(),
  pub readonly trips: store.Table<Name, Trip, store.InMemory, TripIndexes> = store.Table(),
  leg_count: Int = 0,  // of all the trips
}

pub Timetable is store.Tables

pub fn Timetable.new() -> Timetable { Timetable {} }

pub fn Timetable.trip(self, id: Name) -> Trip { @trips.get(id) else fail Rejection.no_trip }

pub fn Timetable.set_village(edit self, name: Name, key: VillageKey) {
  if name == depot { fail Rejection.exists }
  if not @villages.has(name) and @villages.size() >= max_villages { fail Rejection.quota }
  @villages.put(name, Village { key })
}

pub fn Timetable.set_box(edit self, bus: Name, capacity: Room) {
  if not @buses.has(bus) and @buses.size() >= max_buses { fail Rejection.quota }
  @buses.put(bus, Bus { capacity })
}

// Adding the same trip again changes nothing, so a client can retry.
pub fn Timetable.add_trip(edit self, id: Name, bus: Name, stops: [Stop], now: Moment) {
  box = @buses.get(bus) else fail Rejection.no_bus
  if stops.any(stop => stop.name != depot and not @villages.has(stop.name)) {
    fail Rejection.no_village
  }

  trip = Trip(bus, box.capacity, stops)
  if @trips.get(id) is some(known) {
    if known.bus == bus and known.legs == trip.legs { return }
    fail Rejection.exists
  }

  if trip.departs() < now or trip.ends() > now + horizon { fail Rejection.times }
  if @is_bus_out_during(trip) { fail Rejection.overlap }
  if @leg_count + trip.legs.size > max_legs { fail Rejection.quota }
  @leg_count += trip.legs.size
  @trips.insert(id, trip)
}

// A box's capacity is counted trip by trip, so its bus can't be on two at once.
fn Timetable.is_bus_out_during(self, trip: Trip) -> Bool {
  earlier = @trips.all_by(it => it.by_bus).under(trip.bus).before((trip.bus, trip.ends()))
  earlier.reversed().limit(1).values().any(latest => latest.ends() > trip.departs())
}
