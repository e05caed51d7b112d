// One run of a bus, and the load that's planned for each of its legs.
import server/store
import ./rejection { Rejection }
import ./units { depot, Name, Room }

pub data Stop { name: Name, arrives: Moment, departs: Moment }

// The way from one stop to the next.
pub data Leg { from: Name, to: Name, departs: Moment, arrives: Moment } where departs < arrives

pub type Trip {
  pub readonly bus: Name,
  pub readonly capacity: Room,
  pub readonly legs: List<Leg>,
  pub readonly loads: List<Room>,  // The bytes that are booked on each leg.
}
  claim @legs.size >= 1 and @loads.size == @legs.size
  // **Capacity.** No leg's load is ever more than the box holds.
  claim every load in @loads { load <= @capacity }

pub Trip is store.Row

// The depot can only be the first stop or the last. A bus that passes through it starts a new trip
// there, and calls in for that.
pub fn Trip.new(bus: Name, capacity: Room, stops: [Stop]) -> Trip {
  if stops.size < 2 { fail Rejection.stops }
  if stops[1..stops.size - 1].any(stop => stop.name == depot) { fail Rejection.stops }
  if stops.any(stop => stop.departs < stop.arrives) { fail Rejection.times }

  var legs = List<Leg>()
  for at in 1..stops.size {
    (from, to) = (stops[at - 1], stops[at])
    if from.name == to.name { fail Rejection.stops }
    if to.arrives <= from.departs { fail Rejection.times }
    legs.push(Leg { from: from.name, to: to.name, departs: from.departs, arrives: to.arrives })
  }

  Trip { bus, capacity, loads: List<Room>.filled(legs.size, 0), legs }
}

pub fn Trip.departs(self) -> Moment { @legs[0].departs }

pub fn Trip.ends(self) -> Moment { @legs[@legs.size - 1].arrives }
