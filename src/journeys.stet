// The way that one copy of a message travels, and the way that its receipt comes back. A pickup
// makes the same kind of journey.
import ./receipts { receipt_size }
import ./timetable { Trips }
import ./trips { Trip }
import ./units { depot, MessageId, Name, PayloadSize, Room }

// The time that a stop needs to pass something from one bus to another, or to write a receipt.
pub const handover = 5m

// How long the depot waits for a receipt after the bus that carries it should have arrived.
const grace = 1h

// A stretch on one trip, from its leg `first` to its leg `last`.
pub data Ride {
  trip: Name,
  first: Size,
  last: Size,
  from: Name,
  departs: Moment,
  to: Name,
  arrives: Moment,
} where first <= last and departs < arrives

// An id can be used again once its trip has been forgotten. The rides on the old trip are those
// that leave before the new one does.
pub fn Ride.predates(self, trip: Trip) -> Bool { @departs < trip.departs() }

pub fn Ride.is_on(self, id: Name, trip: Trip) -> Bool { @trip == id and not @predates(trip) }

// Calls `look` on the ride's own trip. Returns none if that's been forgotten, even if another trip
// now has its id.
pub inline fn Ride.read_trip<R: Owned>(self, trips: Trips, look: fn(Trip) -> R) -> R? {
  try trips.read(@trip, trip => if @predates(trip) { none } else { some(look(trip)) })
}

pub fn Ride.has_trip(self, trips: Trips) -> Bool { @read_trip(trips, _ => true) else false }

// Whether the trip is still to run, and is expected at the ride's stops at the ride's times.
pub fn Ride.follows(self, trip: Trip) -> Bool {
  if not trip.is_running() or @last >= trip.legs.size { return false }
  (boards, alights) = (trip.legs[@first], trip.legs[@last])
  @from == boards.from
    and @departs == boards.departs + trip.delay()
    and @to == alights.to
    and @arrives == alights.arrives + trip.delay()
}

// Rides in which each starts where the one before it ends, with time to change buses.
pub data Route { rides: List<Ride> }
  where rides.size >= 1 and every at in 1..rides.size {
    rides[at].from == rides[at - 1].to and rides[at].departs >= rides[at - 1].arrives + handover
  }

pub fn Route.first(self) -> read Ride { @rides[0] }

pub fn Route.last(self) -> read Ride { @rides[@rides.size - 1] }

pub fn Route.arrives(self) -> Moment { @last().arrives }

pub data Journey { outward: Route, back: Route }
  where outward.first().from == depot
    and back.first().from == outward.last().to
    and back.first().departs >= outward.arrives() + handover
    and back.last().to == depot

pub fn Journey.leaves_on(self, id: Name, trip: Trip) -> Bool { @outward.first().is_on(id, trip) }

// When the receipt is due at the depot.
pub fn Journey.due(self) -> Moment {
  // **Due times.** The depot waits for an hour after the receipt's last bus is scheduled to be in.
  claim result == @back.rides[@back.rides.size - 1].arrives + 1h

  // So it's never due while either the message or the receipt should still be on its way.
  claim every ride in @outward.rides { ride.arrives <= result }
  claim every ride in @back.rides { ride.arrives <= result }

  @back.arrives() + grace
}

pub type Cargo =
  | message(id: MessageId, size: PayloadSize)
  | pickup(village: Name, allowance: PayloadSize)

pub fn Cargo.bytes_out(self) -> Room {
  if self is :message(_, size) { size } else { 0 }
}

pub fn Cargo.bytes_back(self) -> Room {
  if self is :pickup(_, allowance) { allowance } else { receipt_size }
}

// A new copy of a message, or a new pickup, which a bus is to take.
pub data Dispatch { cargo: Cargo, journey: Journey }
