// One run of a bus, and the load that's planned for each of its legs.
import server/store
import ./rejection { Rejection }
import ./units { depot, Name, Room }

pub data Stop { name: Name, arrives: Moment, departs: Moment }

// The way from one stop to the next.
pub data Leg { from: Name, to: Name, departs: Moment, arrives: Moment } where departs < arrives

// It includes `from`, but not `until`.
pub data Span { from: Moment, until: Moment }

// A trip is over once its bus has said that it's back.
pub type TripStatus = scheduled | called | canceled | over(since: Moment)

// The most that a late bus waits between two trips. It's time enough for a transfer.
pub const max_pause = 5m

pub type Trip {
  pub readonly bus: Name,
  pub readonly capacity: Room,
  pub readonly legs: List<Leg>,
  pub readonly loads: List<Room>,  // The bytes that are booked on each leg.
  pub readonly status: TripStatus = :scheduled,
  pub readonly last_call: Moment? = none,
  pub readonly held_until: Moment? = none,    // by its bus's previous trip, if that makes it late
  pub readonly is_loaded: Bool = false,       // It has taken on a load at the depot.
  pub readonly booked_until: Moment? = none,  // When the last ride that a slip has on it arrives.
}
  claim @legs.size >= 1 and @loads.size == @legs.size
  claim every leg in @legs {
    @legs[0].departs <= leg.departs and leg.arrives <= @legs[@legs.size - 1].arrives
  }
  // **Capacity.** No leg's load is ever more than the box holds.
  claim every load in @loads { load <= @capacity }

pub Trip is store.Row {
  version = 3

  // `Timetable.pass_on_delays` fills in `held_until`, which depends on other trips.
  fn upgrade(take old: TripV2) -> Trip {
    TripV2 { bus, capacity, legs, loads, status, last_call, in_use } = take old

    // An empty message shows only in the time that the box has been in use since.
    is_loaded = legs[0].from == depot
      and (loads[0] > 0 or (in_use is some(span) and last_call is some(time) and span.from <= time))
    Trip { bus, capacity, legs, loads, status, last_call, is_loaded, booked_until: in_use?.until }
  }
}

// A trip as it was saved before a late bus's later trips went late with it.
type TripV2 {
  bus: Name,
  capacity: Room,
  legs: List<Leg>,
  loads: List<Room>,
  status: TripStatus = :scheduled,
  last_call: Moment? = none,
  in_use: Span? = none,  // From when its first load goes in until its last comes out.
}
  claim @legs.size >= 1 and @loads.size == @legs.size
  claim every leg in @legs {
    @legs[0].departs <= leg.departs and leg.arrives <= @legs[@legs.size - 1].arrives
  }
  claim every load in @loads { load <= @capacity }
  claim if @in_use is some(span) {
    span.until
      <= @legs[@legs.size - 1].arrives
        + max((@last_call else @legs[0].departs) - @legs[0].departs, 0s)
  }

pub TripV2 is store.Row {
  version = 2

  fn upgrade(take old: TripV1) -> TripV2 {
    TripV1 { bus, capacity, legs, loads, status } = take old
    whole_trip = Span { from: legs[0].departs, until: legs[legs.size - 1].arrives }
    in_use: Span? = if loads.any(load => load > 0) { whole_trip } else { none }
    TripV2 { bus, capacity, legs, loads, status, in_use }
  }
}

// A trip as it was saved before the depot kept track of when each box is in use.
type TripV1 {
  bus: Name,
  capacity: Room,
  legs: List<Leg>,
  loads: List<Room>,
  status: TripStatus = :scheduled,
}
  claim @legs.size >= 1 and @loads.size == @legs.size
  claim every leg in @legs {
    @legs[0].departs <= leg.departs and leg.arrives <= @legs[@legs.size - 1].arrives
  }
  claim every load in @loads { load <= @capacity }

pub TripV1 is store.Row

// The depot can only be the first stop or the last. A bus that passes through it starts a new trip
// there, and calls in for that.
pub fn Trip.new(bus: Name, capacity: Room, stops: [Stop]) -> Trip {
  claim if succeeds {
    result.bus == bus
      and result.capacity == capacity
      and result.status is :scheduled
      and result.last_call is none
      and not result.is_loaded
  }

  claim succeeds or fails Rejection.stops or fails Rejection.times

  // Its legs are just the ways between the stops that it was given.
  claim if succeeds {
    result.legs.size == stops.size - 1 and every at, leg in result.legs {
      leg.from == stops[at].name
        and leg.departs == stops[at].departs
        and leg.to == stops[at + 1].name
        and leg.arrives == stops[at + 1].arrives
    }
  }

  if stops.size < 2 { fail Rejection.stops }
  if stops[1..stops.size - 1].any(stop => stop.name == depot) { fail Rejection.stops }
  if stops.any(stop => stop.departs < stop.arrives) { fail Rejection.times }

  var legs = List<Leg>()
  for at in 1..stops.size {
    (from, to) = (stops[at - 1], stops[at])
    if from.name == to.name { fail Rejection.stops }
    if to.arrives <= from.departs { fail Rejection.times }
    legs.push(Leg { from: from.name, to: to.name, departs: from.departs, arrives: to.arrives })
  }

  Trip { bus, capacity, loads: List<Room>.filled(legs.size, 0), legs }
}

pub fn Trip.departs(self) -> Moment { @legs[0].departs }

pub fn Trip.ends(self) -> Moment { @legs[@legs.size - 1].arrives }

pub fn Trip.expected_start(self) -> Moment {
  claim result >= @departs()
    and result >= (@last_call else result)
    and result >= (@held_until else result)
  claim result == @departs() or result == @last_call or result == @held_until

  max(@departs(), max(@last_call else @departs(), @held_until else @departs()))
}

// A trip that starts late will be that late all the way.
pub fn Trip.delay(self) -> Duration {
  // No bus is counted on to run early.
  claim result >= 0s
  claim @departs() + result == @expected_start()

  @expected_start() - @departs()
}

pub fn Trip.expected_end(self) -> Moment { @ends() + @delay() }

// When its bus will be ready for it after `previous`, or none if that's in time.
pub fn Trip.held_by(self, previous: Trip) -> Moment? {
  pause = if @legs[0].from == depot { 0s } else { min(max_pause, @departs() - previous.ends()) }
  ready = previous.expected_end() + pause
  if ready > @departs() { ready } else { none }
}

// When it's expected to leave on its leg `first`, and to arrive by its leg `last`.
pub fn Trip.time_aboard(self, first: Size, last: Size) -> Span {
  require first <= last < @legs.size
  claim never panics

  Span { from: @legs[first].departs + @delay(), until: @legs[last].arrives + @delay() }
}

// How many times it has left a stop, once it has left it on that leg.
pub fn Trip.visit_for(self, leg: Size) -> Int {
  @legs[..=leg].count(each => each.from == @legs[leg].from)
}

pub fn Trip.leaves_a_stop_twice(self) -> Bool {
  Set.of(@legs.map(leg => copy leg.from)).size < @legs.size
}

pub fn Trip.is_run_by(self, bus: Name) -> Bool { @bus == bus and @status is not :canceled }

// Whether it was canceled before any slip named it, so that nothing is lost if it's forgotten.
pub fn Trip.is_unused(self) -> Bool { @status is :canceled and @booked_until is none }

// Whether it still takes its turn among its bus's trips.
pub fn Trip.is_running(self) -> Bool { @status is :scheduled | :called }

pub fn Trip.runs_for(self, bus: Name) -> Bool { @bus == bus and @is_running() }

pub fn Trip.is_over(self) -> Bool { @status is :over(_) }

pub fn Trip.runs_before(self, other: Trip) -> Bool {
  @runs_for(other.bus) and other.is_running() and @departs() < other.departs()
}

// Whether a load that boards for that leg goes into the box at once, with the bus at the depot.
pub fn Trip.loads_at_call(self, leg: Size) -> Bool { leg == 0 and @status is :called }

// Whether it has on record that a slip has a ride from its leg `first` until that time.
pub fn Trip.is_booked_for(self, first: Size, arrives: Moment) -> Bool {
  @booked_until is some(until) and arrives <= until and (@is_loaded or not @loads_at_call(first))
}

// Whether it has at least the loads that it had, and for at least as long.
pub fn Trip.keeps_bookings_of(self, was: Trip) -> Bool {
  @loads.size == was.loads.size
    and (every at, load in was.loads { load <= @loads[at] })
    and (@is_loaded or not was.is_loaded)
    and (was.booked_until is not some(until) or (@booked_until is some(now) and until <= now))
}

// Whether the two differ at most in what's booked on them.
pub spec fn Trip.runs_like(self, other: Trip) -> Bool {
  @bus == other.bus
    and @capacity == other.capacity
    and identical(@legs, other.legs)
    and @status == other.status
    and @last_call == other.last_call
    and @held_until == other.held_until
}

// Books room on the legs from `first` to `last`. Returns false if one of them hasn't enough.
pub fn Trip.book(edit self, first: Size, last: Size, bytes: Room) -> Bool {
  require first <= last < @legs.size
  claim result == every at in first..=last { (old @loads)[at] + bytes <= @capacity }
  claim every at, load in old @loads {
    @loads[at] == if result and first <= at <= last { load + bytes } else { load }
  }

  claim @runs_like(old self) and @keeps_bookings_of(old self)
  claim if result { @is_booked_for(first, @time_aboard(first, last).until) }
  claim @is_loaded == (old @is_loaded or (result and @loads_at_call(first)))

  for at in first..last + 1 {
    if @loads[at] + bytes > @capacity { return false }
  }

  @loads = List.filled_by(@loads.size, at => if first <= at <= last {
    @loads[at] + bytes
  } else {
    @loads[at]
  })

  arrives = @time_aboard(first, last).until
  @booked_until = max(@booked_until else arrives, arrives)
  if @loads_at_call(first) { @is_loaded = true }
  true
}

// Whether the two differ at most in their calls, their status and their delay.
pub spec fn Trip.is_booked_like(self, other: Trip) -> Bool {
  @bus == other.bus
    and @capacity == other.capacity
    and identical(@legs, other.legs)
    and identical(@loads, other.loads)
    and @is_loaded == other.is_loaded
    and @booked_until == other.booked_until
}

pub spec fn Trip.is_ended(self, was: Trip) -> Bool {
  @is_over()
    and @is_booked_like(was)
    and @last_call == was.last_call
    and @held_until == was.held_until
}

pub spec fn Trip.is_resized(self, was: Trip) -> Bool {
  @bus == was.bus
    and identical(@legs, was.legs)
    and @status == was.status
    and @last_call == was.last_call
    and @held_until == was.held_until
    and @is_loaded == was.is_loaded
    and @booked_until == was.booked_until
    and identical(@loads, was.loads)
}

pub fn Trip.set_capacity(edit self, capacity: Room) {
  claim succeeds == every load in @loads { load <= capacity }
  claim if succeeds { @capacity == capacity }
  claim @loads == old @loads

  if @loads.any(load => load > capacity) { fail Rejection.loaded }
  @capacity = capacity
}

pub fn Trip.mark_called(edit self, now: Moment) {
  @status = :called
  @last_call = max(@last_call else now, now)
}

pub fn Trip.mark_over(edit self, now: Moment) { @status = :over(now) }

pub fn Trip.hold_until(edit self, time: Moment?) { @held_until = time }

pub fn Trip.cancel(edit self) { @status = :canceled }
