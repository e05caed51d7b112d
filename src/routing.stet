// Finds the earliest route that has room, by scanning the timetable's legs in order of departure.
import ./journeys { handover, Ride, Route }
import ./runs { Run }
import ./units { Name, Room }

// A leg that can still be used. Trips and stops are numbered, to keep the scan fast.
data Link {
  trip: Size,
  leg: Size,
  from: Size,
  to: Size,
  departs: Moment,
  arrives: Moment,
  room: Int,
  before: Size? = none,  // the link for the same trip's previous leg
}

// A working copy of the timetable, in which room can be set aside without booking it.
pub type Network {
  trip_ids: List<Name> = [],
  stop_names: List<Name> = [],
  stop_numbers: Map<Name, Size> = Map(),
  links: List<Link> = [],  // in order of departure
  answers: Map<Question, List<Answer>> = Map(),
}

pub fn Network.new(runs: [Run]) -> Network {
  var network = Network {}
  for run in runs { network.add(run) }
  network.links.sort_by(link => link.departs)

  var latest = List<Size?>.filled(runs.size, none)
  for at in 0..network.links.size {
    edit link = network.links[at]
    link.before = latest[link.trip]
    latest[link.trip] = at
  }

  network
}

fn Network.add(edit self, run: Run) {
  for at in run.first_leg..run.trip.legs.size {
    if not run.offers(at) { break }
    leg = run.trip.legs[at]
    (from, to) = (@number_stop(leg.from), @number_stop(leg.to))
    @links.push(Link {
      trip: @trip_ids.size,
      leg: at,
      from,
      to,
      departs: leg.departs + run.trip.delay(),
      arrives: leg.arrives + run.trip.delay(),
      room: run.trip.capacity - run.trip.loads[at],
    })
  }

  @trip_ids.push(run.id)
}

fn Network.number_stop(edit self, name: Name) -> Size {
  if @stop_numbers.get(name) is some(number) { return number }
  number = @stop_names.size
  @stop_names.push(name)
  @stop_numbers[name] = number
  number
}

// For something of `bytes` that can leave `from` at `ready`.
pub data Search {
  from: Name,
  to: Name,
  ready: Moment,
  bytes: Room,
  first_trip: Name? = none,  // the trip that it has to begin on
}

// The links that lead from one stop to another, in order.
pub type Path { links: List<Size> }

// How the scan got onto a link: by which link, and after how many in all.
data Step { previous: Size?, length: Size }

// A search, apart from its size.
data Question { from: Name, to: Name, ready: Moment, first_trip: Name? }

// What a scan found. No link that it had to pass up has room for `min_bytes`.
data Answer { path: Path?, min_bytes: Int }

// Returns a path that arrives as early as any does. It never comes back through its first stop.
//
// Room only shrinks, so nothing of an earlier answer's size or larger can do better than it did.
// That saves most of the scans for a large backlog.
pub fn Network.earliest_path(edit self, search: Search) -> Path? {
  question = Question {
    from: search.from,
    to: search.to,
    ready: search.ready,
    first_trip: search.first_trip,
  }

  if @answers.get(question) is some(earlier) {
    for answer in reverse earlier {
      if answer.min_bytes > search.bytes { continue }
      path = answer.path else return none
      if path.links.all(at => @links[at].room >= search.bytes) { return path }
    }
  }

  answer = @scan(search)
  @answers.get_or_insert(question, []).push(answer)
  answer.path
}

fn Network.scan(self, search: Search) -> Answer {
  origin = @stop_numbers.get(search.from) else return Answer { path: none, min_bytes: 0 }
  target = @stop_numbers.get(search.to) else return Answer { path: none, min_bytes: 0 }
  start = @links.partition_point(link => link.departs < search.ready)

  var steps = List<Step?>()  // one for each link from `start` on, or none if it can't be reached
  var arrivals = List<Size?>.filled(@stop_names.size, none)  // the first link to reach each stop
  var min_bytes = 0
  steps.reserve(@links.size - start)
  for at in start..@links.size {
    link = @links[at]
    if arrivals[target] is some(best) and link.departs >= @links[best].arrives { break }

    step = if link.from != origin {
      @step_onto(link, arrivals[link.from], steps, start)
    } else if search.first_trip is none or search.first_trip == @trip_ids[link.trip] {
      Step { previous: none, length: 1 }
    } else {
      none
    }

    has_room = link.room >= search.bytes
    steps.push(if has_room { step } else { none })
    if step is none { continue }
    if not has_room {
      min_bytes = max(min_bytes, link.room + 1)
      continue
    }

    if arrivals[link.to] is not some(known) or link.arrives < @links[known].arrives {
      arrivals[link.to] = at
    }
  }

  last = arrivals[target] else return Answer { path: none, min_bytes }
  var links = List<Size>(), next: Size? = last
  while next is some(at) {
    links.push(at)
    next = (steps[at - start] else panic("a path only has links that were reached")).previous
  }

  links.reverse()
  Answer { path: Path { links }, min_bytes }
}

// Stays on the bus, unless changing to it from `feeder` takes up room on fewer legs.
fn Network.step_onto(self, link: Link, feeder: Size?, steps: [Step?], start: Size) -> Step? {
  var step: Step? = none
  if link.before is some(before) and before >= start and steps[before - start] is some(aboard) {
    step = Step { previous: before, length: aboard.length + 1 }
  }

  if feeder is some(other)
      and @links[other].arrives + handover <= link.departs
      and steps[other - start] is some(fed)
      and (step is not some(staying) or fed.length + 1 < staying.length) {
    step = Step { previous: other, length: fed.length + 1 }
  }

  step
}

pub fn Network.first_trip(self, path: Path) -> read Name { @trip_ids[@links[path.links[0]].trip] }

pub fn Network.arrival(self, path: Path) -> Moment {
  @links[path.links[path.links.size - 1]].arrives
}

// Keeps later searches from counting on this room.
pub fn Network.set_aside(edit self, path: Path, bytes: Room) {
  for at in path.links { @links[at].room -= bytes }
}

pub fn Network.route(self, path: Path) -> Route {
  var rides = List<Ride>(), boarded = 0
  for index, at in path.links {
    if path.links.get(index + 1) is some(next) and @links[next].before == at { continue }
    rides.push(@ride(@links[path.links[boarded]], @links[at]))
    boarded = index + 1
  }

  Route { rides }
}

fn Network.ride(self, first: Link, last: Link) -> Ride {
  Ride {
    trip: @trip_ids[first.trip],
    first: first.leg,
    last: last.leg,
    from: @stop_names[first.from],
    departs: first.departs,
    to: @stop_names[last.to],
    arrives: last.arrives,
  }
}
