// A slow, plain timetable for the random days in commands.tests. It's written from README.md and
// NOTES.md, shares no code with the depot, and counts time in minutes.
import ./helpers { at }

pub fn clock(minutes: Int) -> Text { "{(minutes / 60).zero_pad(2)}:{(minutes % 60).zero_pad(2)}" }

pub fn minutes_in(text: Str) -> Int { (at(text) - at("00:00")) / 1m }

pub data ModelLeg { from: Text, to: Text, departs: Int, arrives: Int, load: Int = 0 }

// Something that a slip puts in a box, with the times that the timetable has for its ride.
pub data Parcel { from: Int, until: Int }

pub data ModelTrip {
  id: Text,
  bus: Text,
  legs: List<ModelLeg>,
  parcels: List<Parcel> = [],
  loaded_at: Int? = none,  // when it first took something on at the depot
  last_arrival: Int = 0,   // of any ride that a slip has on it
  last_due: Int = 0,       // of any copy that has a transfer and rides out on it
  delay: Int = 0,
  called_at: Int? = none,
  is_canceled: Bool = false,
  over_at: Int? = none,  // when its bus said that it was back
}

pub fn ModelTrip.departs(self) -> Int { @legs[0].departs }

pub fn ModelTrip.is_running(self) -> Bool { not @is_canceled and @over_at is none }

pub fn ModelTrip.ends(self) -> Int { @legs[@legs.size - 1].arrives }

// The legs by which it leaves that stop.
pub fn ModelTrip.visits_to(self, stop: Str) -> List<Int> {
  List.filled_by(@legs.size, leg => Int(leg)).filter(leg => @legs[leg].from == stop)
}

// When it can start, as far as the trip before it goes.
fn ModelTrip.start_after(self, previous: ModelTrip) -> Int {
  pause = if @legs[0].from == "depot" { 0 } else { min(5, @departs() - previous.ends()) }
  previous.ends() + previous.delay + pause
}

pub data ModelTimetable {
  now: Int = 7 * 60 + 30,
  capacities: Map<Text, Int> = Map(),  // by bus
  trips: List<ModelTrip> = [],
  forgotten: List<ModelTrip> = [],  // They've still made their buses late.
}

pub fn ModelTimetable.trips_of(self, bus: Str) -> List<ModelTrip> {
  @trips.filter(trip => trip.bus == bus and not trip.is_canceled)
}

// The trips that the bus is to drive, in turn.
fn ModelTimetable.day_of(self, bus: Str) -> List<ModelTrip> {
  @trips.filter(trip => trip.bus == bus and trip.is_running()).sorted_by(trip => trip.departs())
}

pub fn ModelTimetable.forget_ended_trips(edit self) {
  all = copy self
  @trips.clear()
  for trip in all.trips {
    is_in_turn = trip.is_running() and all.day_of(trip.bus).any(it => {
      it.departs() <= trip.departs() and (all.is_behind_for(it) or all.is_needed(it))
    })

    is_kept = trip.ends() + 60 >= @now or all.is_needed(trip) or is_in_turn
    if is_kept { @trips.push(trip) } else { @forgotten.push(trip) }
  }
}

fn ModelTimetable.is_needed(self, trip: ModelTrip) -> Bool {
  @now <= trip.last_due
    or (@now <= trip.last_arrival + 60 and trip.legs.any(leg => trip.visits_to(leg.from).size > 1))
}

// Whether the bus has yet to catch up after this trip.
fn ModelTimetable.is_behind_for(self, late: ModelTrip) -> Bool {
  if @now < late.ends() + late.delay + 5 { return true }
  if (late.called_at else 0) <= late.departs() { return false }

  var previous = copy late
  for trip in @day_of(late.bus).filter(trip => trip.departs() > late.departs()) {
    if trip.start_after(previous) <= max(trip.departs(), trip.called_at else 0) { continue }
    if trip.ends() + trip.delay > @now or trip.last_due >= @now { return true }
    previous = copy trip
  }

  false
}

// Drives each of the bus's trips in turn, from the first that it ever had.
pub fn ModelTimetable.work_out_delays(edit self, bus: Str) {
  earlier = @forgotten.filter(trip => trip.bus == bus and trip.is_running())
  var previous: ModelTrip? = earlier.max_by(trip => trip.departs())
  for id in @day_of(bus).map(trip => copy trip.id) {
    edit trip = @trips.first_where(each => each.id == id) else panic("no such trip")
    ready = if previous is some(it) { trip.start_after(it) } else { 0 }
    trip.delay = max(trip.departs(), max(trip.called_at else 0, ready)) - trip.departs()
    previous = copy trip
  }
}

pub fn ModelTimetable.cancel(edit self, index: Int) {
  trip = copy @trips[index]
  if trip.is_canceled { return }

  // Once a late trip has ended, the depot needn't know what would have held it up instead.
  if @day_of(trip.bus) is [first, next, ..]
      and first.id == trip.id
      and next.ends() + next.delay <= @now {
    @forgotten.retain(it => it.bus != trip.bus)
  }

  @trips[index].is_canceled = true
  @work_out_delays(trip.bus)
}

pub fn ModelTimetable.accept_call(edit self, index: Int, is_back: Bool) {
  trip = copy @trips[index]
  if is_back { @come_back(trip) }
  @trips[index].called_at = @now
  @work_out_delays(trip.bus)
}

// The bus has finished all of its trips before this one.
fn ModelTimetable.come_back(edit self, next: ModelTrip) {
  now = @now
  @forgotten.retain(it => it.bus != next.bus)
  for edit trip in @trips {
    if trip.bus == next.bus and trip.is_running() and trip.departs() < next.departs() {
      trip.over_at = now
    }
  }
}

// Whether the bus has an earlier trip that it won't have finished by now, or can't have.
fn ModelTimetable.has_trip_to_finish(self, trip: ModelTrip, is_back: Bool) -> Bool {
  @day_of(trip.bus).filter(it => it.departs() < trip.departs()).any(it => {
    if is_back { it.legs.any(leg => leg.departs >= @now) } else { it.ends() + it.delay > @now }
  })
}

// Whether a later trip has taken something on at the depot.
fn ModelTimetable.is_box_taken(self, trip: ModelTrip) -> Bool {
  @trips.any(
    other => other.loaded_at is not none
      and other.bus == trip.bus
      and other.is_running()
      and other.departs() > trip.departs()
  )
}

pub fn ModelTimetable.call_refusal(self, trip: ModelTrip, is_back: Bool) -> Text? {
  if trip.is_canceled { return "canceled" }
  if trip.over_at is not none { return "departed" }
  if trip.legs[0].from != "depot" { return "stops" }
  if @now > trip.departs() + 60 { return "departed" }
  if @now < trip.departs() - 60 or @has_trip_to_finish(trip, is_back) { return "early" }
  if @is_box_taken(trip) { "overlap" } else { none }
}

pub fn ModelTimetable.uncalled(self) -> List<Text> {
  @trips.filter(trip => trip.called_at is none).map(trip => copy trip.id)
}

// The earliest that `bytes` could reach `to` in the room that's left. At the depot, it can board
// only the trips in `open`.
pub fn ModelTimetable.earliest(
  self,
  from: Str,
  ready: Int,
  to: Str,
  bytes: Int,
  open: [Text],
) -> Int? {
  var arrivals = List<Int>()
  for trip in @trips {
    if not trip.is_running() or (from == "depot" and not open.has(trip.id)) { continue }
    for first, boarding in trip.legs {
      if boarding.from != from or boarding.departs + trip.delay < ready { continue }
      if @is_box_taken(trip) { break }
      for leg in trip.legs[first..] {
        arrives = leg.arrives + trip.delay
        if leg.load + bytes > @capacities[trip.bus] { break }
        if leg.to == to {
          arrivals.push(arrives)
        } else if leg.to != "depot"
            and @earliest(leg.to, arrives + 5, to, bytes, []) is some(time) {
          arrivals.push(time)
        }
      }
    }
  }

  arrivals.min()
}

// One ride on a slip, whose trip was `delay` late when that was written.
pub data ModelRide { trip: Text, departs: Int, arrives: Int, delay: Int }

// When it leaves and arrives, as far as the depot knows.
pub fn ModelTimetable.times_of(self, ride: ModelRide) -> (Int, Int) {
  trip = @trips.first_where(it => it.id == ride.trip and not it.is_canceled)
  shift = (trip?.delay else ride.delay) - ride.delay
  latest = trip?.over_at else Int.max_value()
  (min(ride.departs + shift, latest), min(ride.arrives + shift, latest))
}

pub fn ModelTimetable.is_over(self, id: Str) -> Bool {
  @trips.any(trip => trip.id == id and not trip.is_canceled and trip.over_at is not none)
}

// Carries `bytes` along a slip's route as the stops would, and returns its rides. They go by the
// trip and the visit, whatever the time, and a ride ends when it first reaches its stop.
pub fn ModelTimetable.carry(
  edit self,
  route: Str,
  from: Str,
  to: Str,
  ready: Int,
  bytes: Int,
) -> List<ModelRide> {
  var place: Text = from, time = ready, rides = List<ModelRide>()
  for ride in route.split(',') {
    [boards, leaves, stop] = ride.split_in(ascii_set("@>")).list() else panic("a malformed slip")
    (id, count) = boards.cut('#')
    visit = (count else "1").to_int() else panic("a malformed slip")
    departs = minutes_in(leaves)
    edit trip = @trips.first_where(each => each.id == id) else panic("no such trip")
    expect trip.is_running() and departs >= time
    if place == "depot" and trip.called_at is not none { trip.loaded_at = trip.loaded_at else @now }

    var next = trip.visits_to(place).get(visit - 1) else panic("the bus makes no such visit")
    expect trip.legs[next].departs + trip.delay == departs
    while place != stop {
      edit leg = trip.legs[next]
      leg.load += bytes
      expect leg.load <= @capacities[trip.bus]
      place = copy leg.to
      time = leg.arrives + trip.delay + 5
      next += 1
    }

    trip.last_arrival = max(trip.last_arrival, time - 5)
    trip.parcels.push(Parcel { from: departs - trip.delay, until: time - 5 - trip.delay })
    rides.push(ModelRide { trip: id, departs, arrives: time - 5, delay: trip.delay })
  }

  expect place == to
  rides
}

// Puts `bytes` more on each leg of these rides, if every one of them can take it.
pub fn ModelTimetable.carry_more(edit self, rides: [ModelRide], bytes: Int) -> Bool {
  var trips = copy @trips
  for ride in rides {
    edit trip = trips.first_where(each => each.id == ride.trip) else panic("no such trip")
    if not trip.is_running() or @is_box_taken(trip) { return false }
    for edit leg in trip.legs {
      if ride.departs <= leg.departs + ride.delay < ride.arrives { leg.load += bytes }
    }

    if trip.legs.any(leg => leg.load > @capacities[trip.bus]) { return false }
  }

  @trips = trips
  true
}

pub fn arrival(rides: [ModelRide]) -> Int { rides[rides.size - 1].arrives }

// When it has something in its box, as late or as early as it's now known to be.
fn ModelTrip.times_in_use(self) -> (Int, Int)? {
  first = try @parcels.map(it => it.from + @delay).min()
  (@loaded_at else first, try @parcels.map(it => it.until + @delay).max())
}

// `carry` holds each leg to its box's capacity. That's only enough if no two trips have something
// in one box at once.
pub fn ModelTimetable.expect_one_load_in_each_box(self) {
  for bus, _ in @capacities {
    times = @day_of(bus).filter_map(trip => trip.times_in_use())
    for at in 1..times.size { expect times[at - 1].1 <= times[at].0 }
  }
}
