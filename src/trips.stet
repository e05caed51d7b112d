// One run of a bus, and the load that's planned for each of its legs.
import server/store
import ./rejection { Rejection }
import ./units { depot, Name, Room }

pub data Stop { name: Name, arrives: Moment, departs: Moment }

// The way from one stop to the next.
pub data Leg { from: Name, to: Name, departs: Moment, arrives: Moment } where departs < arrives

// It includes `from`, but not `until`.
pub data Span { from: Moment, until: Moment }

pub type TripStatus = scheduled | called | canceled

pub type Trip {
  pub readonly bus: Name,
  pub readonly capacity: Room,
  pub readonly legs: List<Leg>,
  pub readonly loads: List<Room>,  // The bytes that are booked on each leg.
  pub readonly status: TripStatus = :scheduled,
  pub readonly last_call: Moment? = none,
  pub readonly in_use: Span? = none,  // From when its first load goes in until its last comes out.
}
  claim @legs.size >= 1 and @loads.size == @legs.size
  claim every leg in @legs {
    @legs[0].departs <= leg.departs and leg.arrives <= @legs[@legs.size - 1].arrives
  }
  // **Capacity.** No leg's load is ever more than the box holds.
  claim every load in @loads { load <= @capacity }
  // It has its box no longer than `expected_end`.
  claim if @in_use is some(span) {
    span.until
      <= @legs[@legs.size - 1].arrives
        + max((@last_call else @legs[0].departs) - @legs[0].departs, 0s)
  }

pub Trip is store.Row {
  version = 2

  fn upgrade(take old: TripV1) -> Trip {
    TripV1 { bus, capacity, legs, loads, status } = take old
    whole_trip = Span { from: legs[0].departs, until: legs[legs.size - 1].arrives }
    in_use: Span? = if loads.any(load => load > 0) { whole_trip } else { none }
    Trip { bus, capacity, legs, loads, status, in_use }
  }
}

// A trip as it was saved before the depot kept track of when each box is in use.
type TripV1 {
  bus: Name,
  capacity: Room,
  legs: List<Leg>,
  loads: List<Room>,
  status: TripStatus = :scheduled,
}
  claim @legs.size >= 1 and @loads.size == @legs.size
  claim every leg in @legs {
    @legs[0].departs <= leg.departs and leg.arrives <= @legs[@legs.size - 1].arrives
  }
  claim every load in @loads { load <= @capacity }

pub TripV1 is store.Row

// The depot can only be the first stop or the last. A bus that passes through it starts a new trip
// there, and calls in for that.
pub fn Trip.new(bus: Name, capacity: Room, stops: [Stop]) -> Trip {
  claim if succeeds {
    result.bus == bus
      and result.capacity == capacity
      and result.status is :scheduled
      and result.in_use is none
  }

  // Its legs are just the ways between the stops that it was given.
  claim if succeeds {
    result.legs.size == stops.size - 1 and every at, leg in result.legs {
      leg.from == stops[at].name
        and leg.departs == stops[at].departs
        and leg.to == stops[at + 1].name
        and leg.arrives == stops[at + 1].arrives
    }
  }

  if stops.size < 2 { fail Rejection.stops }
  if stops[1..stops.size - 1].any(stop => stop.name == depot) { fail Rejection.stops }
  if stops.any(stop => stop.departs < stop.arrives) { fail Rejection.times }

  var legs = List<Leg>()
  for at in 1..stops.size {
    (from, to) = (stops[at - 1], stops[at])
    if from.name == to.name { fail Rejection.stops }
    if to.arrives <= from.departs { fail Rejection.times }
    legs.push(Leg { from: from.name, to: to.name, departs: from.departs, arrives: to.arrives })
  }

  Trip { bus, capacity, loads: List<Room>.filled(legs.size, 0), legs }
}

pub fn Trip.departs(self) -> Moment { @legs[0].departs }

pub fn Trip.ends(self) -> Moment { @legs[@legs.size - 1].arrives }

// A bus that's still at the depot after its time will be that late all the way.
pub fn Trip.delay(self) -> Duration {
  // No bus is counted on to run early.
  claim result >= 0s
  claim if @last_call is some(called) and called > @departs() {
    @departs() + result == called
  } else {
    result == 0s
  }

  if @last_call is some(called) { max(called - @departs(), 0s) } else { 0s }
}

pub fn Trip.expected_end(self) -> Moment { @ends() + @delay() }

// When the box has to be free, for loads that board at `first_leg` or later.
pub fn Trip.needs_box(self, first_leg: Size) -> Moment {
  if first_leg == 0 { @time_aboard(0, 0).from } else { @departs() + @delay() }
}

// When a load for the legs from `first` to `last` is in the box. At the depot, it goes in as soon
// as the bus calls.
pub fn Trip.time_aboard(self, first: Size, last: Size) -> Span {
  require first <= last < @legs.size
  claim never panics

  departs = @legs[first].departs + @delay()
  Span {
    from: if first == 0 { @last_call else departs } else { departs },
    until: @legs[last].arrives + @delay(),
  }
}

pub fn Trip.is_run_by(self, bus: Name) -> Bool { @bus == bus and @status is not :canceled }

// Whether it was canceled before any slip named it, so that nothing is lost if it's forgotten.
pub fn Trip.is_unused(self) -> Bool { @status is :canceled and @in_use is none }

pub fn Trip.runs_before(self, other: Trip) -> Bool {
  @is_run_by(other.bus) and other.is_run_by(@bus) and @departs() < other.departs()
}

pub fn Trip.has_box_for(self, time: Span) -> Bool {
  @in_use is some(span) and span.from <= time.from and time.until <= span.until
}

// Whether it has at least the loads that it had, and its box for at least as long.
pub fn Trip.keeps_bookings_of(self, was: Trip) -> Bool {
  @loads.size == was.loads.size
    and (every at, load in was.loads { load <= @loads[at] })
    and (was.in_use is not some(span) or @has_box_for(span))
}

// Whether the two differ at most in what's booked on them.
pub spec fn Trip.runs_like(self, other: Trip) -> Bool {
  @bus == other.bus
    and @capacity == other.capacity
    and identical(@legs, other.legs)
    and @status == other.status
    and @last_call == other.last_call
}

// Books room on the legs from `first` to `last`. Returns false if one of them hasn't enough.
pub fn Trip.book(edit self, first: Size, last: Size, bytes: Room) -> Bool {
  require first <= last < @legs.size
  claim result == every at in first..=last { (old @loads)[at] + bytes <= @capacity }
  claim every at, load in old @loads {
    @loads[at] == if result and first <= at <= last { load + bytes } else { load }
  }

  claim @runs_like(old self) and @keeps_bookings_of(old self)
  claim if result {
    spec aboard = (old self).time_aboard(first, last)
    @has_box_for(aboard)
      and (@in_use?.from == aboard.from or @in_use?.from == (old @in_use)?.from)
      and (@in_use?.until == aboard.until or @in_use?.until == (old @in_use)?.until)
  }

  for at in first..last + 1 {
    if @loads[at] + bytes > @capacity { return false }
  }

  @loads = List.filled_by(@loads.size, at => if first <= at <= last {
    @loads[at] + bytes
  } else {
    @loads[at]
  })

  aboard = @time_aboard(first, last)
  so_far = @in_use else aboard
  @in_use = Span { from: min(so_far.from, aboard.from), until: max(so_far.until, aboard.until) }
  true
}

pub spec fn Trip.is_resized(self, was: Trip) -> Bool {
  @bus == was.bus
    and identical(@legs, was.legs)
    and @status == was.status
    and @last_call == was.last_call
    and @in_use == was.in_use
    and identical(@loads, was.loads)
}

pub fn Trip.set_capacity(edit self, capacity: Room) {
  claim succeeds == every load in @loads { load <= capacity }
  claim if succeeds { @capacity == capacity }
  claim @loads == old @loads

  if @loads.any(load => load > capacity) { fail Rejection.loaded }
  @capacity = capacity
}

pub fn Trip.mark_called(edit self, now: Moment) {
  @status = :called
  @last_call = max(@last_call else now, now)
}

pub fn Trip.cancel(edit self) { @status = :canceled }
