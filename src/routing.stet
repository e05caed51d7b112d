// Finds the earliest route that has room, by scanning the timetable's legs in order of departure.
import ./journeys { handover, Ride, Route }
import ./runs { Run }
import ./units { Name, Room }

// A leg that can still be used. Trips and stops are numbered, to keep the scan fast.
data Link {
  trip: Size,
  leg: Size,
  from: Size,
  to: Size,
  departs: Moment,
  arrives: Moment,
  room: Int,
  before: Size? = none,  // the link for the same trip's previous leg
}

// A working copy of the timetable, in which room can be set aside without booking it.
pub type Network {
  pub readonly runs: List<Run>,
  stop_numbers: Map<Name, Size>,
  links: List<Link>,            // in order of departure
  last_links: Map<Name, Size>,  // by trip
  answers: Map<Question, List<Answer>> = Map(),
}
  claim every link in @links { link.trip < @runs.size and @runs[link.trip].offers(link.leg) }

pub fn Network.new(take runs: List<Run>) -> Network {
  claim identical(result.runs, runs)

  var links = List<Link>(), stop_numbers = Map<Name, Size>()
  for number, run in runs {
    for at, leg in run.trip.legs {
      if not run.offers(at) { continue }
      links.push(Link {
        trip: number,
        leg: at,
        from: number_stop(edit stop_numbers, leg.from),
        to: number_stop(edit stop_numbers, leg.to),
        departs: leg.departs + run.trip.delay(),
        arrives: leg.arrives + run.trip.delay(),
        room: run.trip.capacity - run.trip.loads[at],
      })
    }
  }

  links.sort_by(link => link.departs)

  var latest = List<Size?>.filled(runs.size, none)
  for at in 0..links.size {
    edit link = links[at]
    link.before = latest[link.trip]
    latest[link.trip] = at
  }

  var last_links = Map<Name, Size>()
  for number, run in runs {
    if latest[number] is some(at) { last_links[run.id] = at }
  }

  Network { runs, stop_numbers, links, last_links }
}

fn number_stop(edit numbers: Map<Name, Size>, name: Name) -> Size {
  next = numbers.size
  numbers.get_or_insert(name, next)
}

// For something of `bytes` that can leave `from` at `ready`.
pub data Search {
  from: Name,
  to: Name,
  ready: Moment,
  bytes: Room,
  first_trip: Name? = none,  // the trip that it has to begin on
}

// The links that lead from one stop to another, in order.
pub type Path { links: List<Size> }

// How the scan got onto a link: by which link, and after how many in all.
data Step { previous: Size?, length: Size }

// A search, apart from its size.
data Question { from: Name, to: Name, ready: Moment, first_trip: Name? }

// What a scan found. No link that it had to pass up has room for `min_bytes`.
data Answer { path: Path?, min_bytes: Int }

// Returns a path that arrives as early as any does. It never comes back through its first stop.
//
// Room only shrinks, so nothing of an earlier answer's size or larger can do better than it did.
// That saves most of the scans for a large backlog.
pub fn Network.earliest_path(edit self, search: Search) -> Path? {
  claim identical(@runs, old @runs)

  question = Question {
    from: search.from,
    to: search.to,
    ready: search.ready,
    first_trip: search.first_trip,
  }

  if @answers.get(question) is some(earlier) {
    for answer in reverse earlier {
      if answer.min_bytes > search.bytes { continue }
      path = answer.path else return none
      if path.links.all(at => @links[at].room >= search.bytes) { return path }
    }
  }

  answer = @scan(search)
  @answers.get_or_insert(question, []).push(answer)
  answer.path
}

fn Network.scan(self, search: Search) -> Answer {
  origin = @stop_numbers.get(search.from) else return Answer { path: none, min_bytes: 0 }
  target = @stop_numbers.get(search.to) else return Answer { path: none, min_bytes: 0 }
  start = @links.partition_point(link => link.departs < search.ready)

  var steps = List<Step?>()  // one for each link from `start` on, or none if it can't be reached
  var arrivals = List<Size?>.filled(@stop_numbers.size, none)  // the first link to reach each stop
  var min_bytes = 0
  steps.reserve(@links.size - start)
  for at in start..@links.size {
    link = @links[at]
    if arrivals[target] is some(best) and link.departs >= @links[best].arrives { break }

    step = if link.from != origin {
      @step_onto(link, arrivals[link.from], steps, start)
    } else if search.first_trip is none or search.first_trip == @runs[link.trip].id {
      Step { previous: none, length: 1 }
    } else {
      none
    }

    has_room = link.room >= search.bytes
    steps.push(if has_room { step } else { none })
    if step is none { continue }
    if not has_room {
      min_bytes = max(min_bytes, link.room + 1)
      continue
    }

    if arrivals[link.to] is not some(known) or link.arrives < @links[known].arrives {
      arrivals[link.to] = at
    }
  }

  last = arrivals[target] else return Answer { path: none, min_bytes }
  var links = List<Size>(), next: Size? = last
  while next is some(at) {
    links.push(at)
    next = (steps[at - start] else panic("a path only has links that were reached")).previous
  }

  links.reverse()
  Answer { path: Path { links }, min_bytes }
}

// Stays on the bus, unless changing to it from `feeder` takes up room on fewer legs.
fn Network.step_onto(self, link: Link, feeder: Size?, steps: [Step?], start: Size) -> Step? {
  var step: Step? = none
  if link.before is some(before) and before >= start and steps[before - start] is some(aboard) {
    step = Step { previous: before, length: aboard.length + 1 }
  }

  if feeder is some(other)
      and @links[other].arrives + handover <= link.departs
      and steps[other - start] is some(fed)
      and (step is not some(staying) or fed.length + 1 < staying.length) {
    step = Step { previous: other, length: fed.length + 1 }
  }

  step
}

pub fn Network.first_trip(self, path: Path) -> read Name { @runs[@links[path.links[0]].trip].id }

pub fn Network.arrival(self, path: Path) -> Moment {
  @links[path.links[path.links.size - 1]].arrives
}

// Keeps later searches from counting on this room.
pub fn Network.set_aside(edit self, path: Path, bytes: Room) {
  claim identical(@runs, old @runs)

  for at in path.links { @links[at].room -= bytes }
}

// Whether each ride's trip takes new loads where it boards, whatever its times now are.
pub spec fn is_offered(runs: [Run], route: Route) -> Bool {
  every ride in route.rides {
    any run in runs { run.id == ride.trip and run.offers(ride.first) }
  }
}

// Sets aside room on a route that's already on a slip, however late its trips now are. If one of
// its legs isn't offered or hasn't the room, it returns false and sets nothing aside.
pub fn Network.set_aside_on(edit self, route: Route, bytes: Room) -> Bool {
  claim identical(@runs, old @runs)
  claim if result { is_offered(@runs, route) }

  var links = List<Size>()
  for ride in route.rides { links.append(@links_of(ride) else return false) }
  if links.any(at => @links[at].room < bytes) { return false }
  for at in links { @links[at].room -= bytes }
  true
}

// Last leg first, or none unless they're all offered.
fn Network.links_of(self, ride: Ride) -> List<Size>? {
  claim if result is not none {
    any run in @runs { run.id == ride.trip and run.offers(ride.first) }
  }

  var links = List<Size>(), at = try @last_links.get(ride.trip)
  run = @runs[@links[at].trip]
  if not ride.is_on(run.id, run.trip) or not run.offers(ride.first) { return none }
  loop {
    link = @links[at]
    if link.leg <= ride.last { links.push(at) }
    if link.leg == ride.first { return links }
    at = link.before else panic("every leg that's offered has a link")
  }
}

pub spec fn is_carried(runs: [Run], route: Route) -> Bool {
  every ride in route.rides {
    any run in runs { run.carries(ride) }
  }
}

// Legs of one trip that follow one another.
data Stretch { trip: Size, first: Size, last: Size }

pub fn Network.route(self, path: Path) -> Route {
  claim is_carried(@runs, result)

  var stretches = List<Stretch>()
  for at in path.links {
    invariant every it in stretches {
      it.trip < @runs.size and @runs[it.trip].offers(it.first) and @runs[it.trip].offers(it.last)
    }

    link = @links[at]
    if stretches.last() is some(latest)
        and latest.trip == link.trip
        and latest.last + 1 == link.leg {
      stretches[stretches.size - 1].last = link.leg
    } else {
      stretches.push(Stretch { trip: link.trip, first: link.leg, last: link.leg })
    }
  }

  Route { rides: stretches.map(it => @runs[it.trip].ride(it.first, it.last)) }
}
