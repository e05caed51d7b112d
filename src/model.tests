// A slow, plain timetable for the random days in commands.tests. It's written from README.md and
// NOTES.md, shares no code with the depot, and counts time in minutes.
import ./helpers { at }

pub fn clock(minutes: Int) -> Text { "{(minutes / 60).zero_pad(2)}:{(minutes % 60).zero_pad(2)}" }

pub fn minutes_in(text: Str) -> Int { (at(text) - at("00:00")) / 1m }

pub data ModelLeg { from: Text, to: Text, departs: Int, arrives: Int, load: Int = 0 }

// When a slip has something in a box.
pub data Parcel { from: Int, until: Int }

pub data ModelTrip {
  id: Text,
  bus: Text,
  legs: List<ModelLeg>,
  parcels: List<Parcel> = [],
  delay: Int = 0,
  called_at: Int? = none,
  held_back: Int = 0,  // How late it has to start, because of its bus's calls for earlier trips.
  is_canceled: Bool = false,
}

pub fn ModelTrip.departs(self) -> Int { @legs[0].departs }

pub fn ModelTrip.ends(self) -> Int { @legs[@legs.size - 1].arrives }

pub data ModelTimetable {
  now: Int = 7 * 60 + 30,
  capacities: Map<Text, Int> = Map(),  // by bus
  trips: List<ModelTrip> = [],
}

pub fn ModelTimetable.trips_of(self, bus: Str) -> List<ModelTrip> {
  @trips.filter(trip => trip.bus == bus and not trip.is_canceled)
}

pub fn ModelTimetable.forget_ended_trips(edit self) {
  now = @now
  var needed = Set<Text>()
  for called in @trips {
    held_back = @drive_on_from(called)
    if held_back.any(((trip, minutes)) => trip.ends() + minutes > now) {
      needed.add(called.id)
      for (trip, _) in held_back { needed.add(trip.id) }
    }
  }

  @trips.retain(trip => trip.ends() + 60 >= now or needed.has(trip.id))
  @work_out_delays()
}

// Follows the bus from a call until it has caught up or is heard from again, and returns the trips
// that it starts late, with how late. It may skip a trip from the depot.
fn ModelTimetable.drive_on_from(self, called: ModelTrip) -> List<(ModelTrip, Int)> {
  called_at = called.called_at else return []
  if called.is_canceled or called.delay == 0 { return [] }
  var free = called.ends() + called.delay, late = List<(ModelTrip, Int)>()
  for trip in @trips_of(called.bus).sorted_by(trip => trip.departs()) {
    if trip.departs() <= called.departs() { continue }
    if trip.departs() >= free or (trip.called_at else 0) > called_at { break }
    late.push((trip, free - trip.departs()))
    if trip.legs[0].from != "depot" { free += trip.ends() - trip.departs() }
  }

  late
}

pub fn ModelTimetable.work_out_delays(edit self) {
  late = @trips.flat_map(called => @drive_on_from(called))
  for edit trip in @trips {
    trip.held_back = late.filter(each => each.0.id == trip.id).map(each => each.1).max() else 0
  }
}

// Whether the bus has an earlier trip that it won't have finished at `time`.
fn ModelTimetable.is_held_up(self, trip: ModelTrip, time: Int) -> Bool {
  @trips.any(
    other => other.bus == trip.bus
      and not other.is_canceled
      and other.departs() < trip.departs()
      and other.ends() + other.delay > time
  )
}

// Whether a later trip has something in the box before `time`.
fn ModelTimetable.is_box_taken(self, trip: ModelTrip, time: Int) -> Bool {
  @trips.any(
    other => other.bus == trip.bus
      and not other.is_canceled
      and other.departs() > trip.departs()
      and other.parcels.any(parcel => parcel.from < time)
  )
}

pub fn ModelTimetable.call_refusal(self, trip: ModelTrip) -> Text? {
  if trip.is_canceled { return "canceled" }
  if trip.legs[0].from != "depot" { return "stops" }
  if @now > trip.departs() + 60 { return "departed" }
  if @now < trip.departs() - 60 or @is_held_up(trip, @now) { return "early" }
  if @is_box_taken(trip, @now + 1) { "overlap" } else { none }
}

pub fn ModelTimetable.uncalled(self) -> List<Text> {
  @trips.filter(trip => trip.called_at is none).map(trip => copy trip.id)
}

// The earliest that `bytes` could reach `to` in the room that's left. At the depot, it can board
// only the trips in `open`.
pub fn ModelTimetable.earliest(
  self,
  from: Str,
  ready: Int,
  to: Str,
  bytes: Int,
  open: [Text],
) -> Int? {
  var arrivals = List<Int>()
  for trip in @trips {
    if trip.is_canceled or (from == "depot" and not open.has(trip.id)) { continue }
    for first, boarding in trip.legs {
      if boarding.from != from or boarding.departs + trip.delay < ready { continue }
      if trip.held_back > 0 or @is_held_up(trip, trip.departs() + trip.delay) { break }
      for leg in trip.legs[first..] {
        arrives = leg.arrives + trip.delay
        if leg.load + bytes > @capacities[trip.bus] or @is_box_taken(trip, arrives) { break }
        if leg.to == to {
          arrivals.push(arrives)
        } else if leg.to != "depot"
            and @earliest(leg.to, arrives + 5, to, bytes, []) is some(time) {
          arrivals.push(time)
        }
      }
    }
  }

  arrivals.min()
}

// One ride on a slip. `scheduled` is when the timetable has it arrive.
pub data ModelRide { trip: Text, departs: Int, arrives: Int, scheduled: Int }

// Carries `bytes` along a slip's route as the stops would, and returns its rides.
pub fn ModelTimetable.carry(
  edit self,
  route: Str,
  from: Str,
  to: Str,
  ready: Int,
  bytes: Int,
) -> List<ModelRide> {
  var place: Text = from, time = ready, rides = List<ModelRide>()
  for ride in route.split(',') {
    [id, leaves, stop] = ride.split_in(ascii_set("@>")).list() else panic("a malformed slip")
    departs = minutes_in(leaves)
    edit trip = @trips.first_where(each => each.id == id) else panic("no such trip")
    expect not trip.is_canceled and departs >= time
    loaded = if place == "depot" and trip.called_at is not none { @now } else { departs }

    var next = trip.legs.find_where(
      leg => leg.from == place and leg.departs + trip.delay == departs
    ) else panic("the bus doesn't leave there then")
    while place != stop {
      edit leg = trip.legs[next]
      leg.load += bytes
      expect leg.load <= @capacities[trip.bus]
      place = copy leg.to
      time = leg.arrives + trip.delay + 5
      next += 1
    }

    trip.parcels.push(Parcel { from: loaded, until: time - 5 })
    rides.push(ModelRide { trip: id, departs, arrives: time - 5, scheduled: time - 5 - trip.delay })
  }

  expect place == to
  rides
}

pub fn arrival(rides: [ModelRide]) -> Int { rides[rides.size - 1].arrives }

// `carry` holds each leg to its box's capacity. That's only enough if, going by the slips' times,
// no two trips have something in one box at once.
pub fn ModelTimetable.expect_one_load_in_each_box(self) {
  loaded = @trips.filter(trip => not trip.is_canceled and not trip.parcels.is_empty())
  for index, trip in loaded {
    for other in loaded[..index] {
      if other.bus != trip.bus { continue }
      for a in trip.parcels {
        expect other.parcels.all(b => a.until <= b.from or b.until <= a.from)
      }
    }
  }
}
