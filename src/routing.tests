import ./helpers { at, office_with }
import ./trips { Stop, Trip }

fn network_of(requests: [Str]) -> Network {
  Network(office_with(requests).state.timetable.trips
    .all()
    .to_list()
    .map(((id, trip)) => Run { id, trip }))
}

fn to(village: Name) -> Search {
  Search { from: "depot", to: village, ready: at("07:30"), bytes: 10 }
}

// Lists each ride's trip and where it ends.
fn Network.way(edit self, search: Search) -> Text {
  path = @earliest_path(search) else return "none"
  @route(path).rides.map(ride => "{ride.trip}>{ride.to}").join(" ")
}

test "the earliest route is the first to arrive, and not the first to leave" {
  var network = network_of([
    "TRIP slow blue depot@08:00 ash@09:00 elm@12:00",
    "TRIP fast red depot@09:00 elm@10:00",
  ])
  expect network.way(to("elm")) == "fast>elm"
  expect network.way(Search { ..to("elm"), first_trip: "slow" }) == "slow>elm"
  expect network.way(Search { ..to("elm"), ready: at("09:01") }) == "none"
  expect network.way(to("oak")) == "none"
}

test "a transfer takes five minutes, but staying on the bus takes none" {
  (leaves, way) = each(("09:04", "t1>elm"), ("09:05", "t1>ash t2>elm"))
  var network = network_of([
    "TRIP t1 blue depot@08:00 ash@09:00 elm@12:00",
    "TRIP t2 red ash@{leaves} elm@10:00",
  ])
  expect network.way(to("elm")) == way
}

test "a route avoids a leg that's full, but can use the rest of its trip" {
  var network = network_of([
    "TRIP t1 blue depot@08:00 ash@09:00 elm@10:00",
    "TRIP t2 red depot@08:10 ash@08:50",
  ])
  expect network.way(to("elm")) == "t1>elm"
  first_leg = network.earliest_path(Search { ..to("ash"), first_trip: "t1" }) else panic("no path")
  network.set_aside(first_leg, 990)
  expect network.way(to("elm")) == "t1>elm"
  network.set_aside(first_leg, 1)
  expect network.way(to("elm")) == "t2>ash t1>elm"
}

test "a message waits for its second bus, and doesn't ride out to meet it" {
  var network = network_of([
    "TRIP t1 blue depot@08:00 ash@09:00 elm@10:00",
    "TRIP t2 red elm@10:30 ash@11:30 oak@12:00",
  ])
  expect network.way(to("oak")) == "t1>ash t2>oak"
}

test "a route doesn't go round and back to the depot for another bus" {
  var network = network_of([
    "TRIP loop blue depot@08:00 ash@09:00 depot@10:00",
    "TRIP t2 red depot@11:00 elm@12:00",
  ])
  expect network.way(Search { ..to("elm"), first_trip: "loop" }) == "none"
}

test "room is set aside on every leg of a slip's route and on no other, or else on none" {
  var network = network_of([
    "TRIP t1 blue depot@08:00 ash@09:00 elm@09:30 oak@10:00 depot@10:30",
    "TRIP t2 red depot@08:10 ash@08:50",
  ])
  from_ash = Search { ..to("oak"), from: "ash" }
  from_elm = Search { ..to("oak"), from: "elm" }
  route = network.route(network.earliest_path(from_ash) else panic("no path"))
  network.set_aside(network.earliest_path(from_elm) else panic("no path"), 400)
  expect not network.set_aside_on(route, 601)
  expect network.links.map(link => link.room) == [1000, 1000, 1000, 600, 1000]
  expect network.set_aside_on(route, 600)
  expect network.links.map(link => link.room) == [1000, 1000, 400, 0, 1000]
}

test "a slip's route gets no room once its trip is gone, even if another has that id" {
  var network = network_of(["TRIP t1 blue depot@08:00 ash@09:00"])
  route = network.route(network.earliest_path(to("ash")) else panic("no path"))
  network =
    network_of([each("TRIP t2 blue depot@08:00 ash@09:00", "TRIP t1 blue depot@11:00 ash@12:00")])
  expect not network.set_aside_on(route, 1)
}

// ## Against a plain search

type Small = Int where 0 <= it <= 3
data Hop { stop: Small, ride: Small, wait: Small, is_full: Bool }
data Sketch { start: Small, hour: Small, hops: [Hop; 3] }

const stop_names: List<Name> = ["ash", "elm", "fir", "oak"]

// Times are close together, so that ties and transfers of exactly five minutes are common.
fn Sketch.run(self, id: Name) -> Run {
  var time = at("08:00") + @hour * 10m, place = Int(@start)
  var stops: List<Stop> = [Stop { name: stop_names[place], arrives: time, departs: time }]
  for hop in @hops {
    place = (place + 1 + hop.stop % 3) % 4
    arrives = time + [1m, 4m, 5m, 10m][hop.ride]
    time = arrives + [0m, 0m, 1m, 5m][hop.wait]
    stops.push(Stop { name: stop_names[place], arrives, departs: time })
  }

  var trip = Trip("blue", 10, stops) catch _ { panic("the stops are in order") }
  for leg, hop in @hops {
    _ = trip.book(leg, leg, if hop.is_full and hop.stop == 0 { 6 } else { 5 })
  }

  Run { id, trip }
}

// Tries every ride from here, and every way on from its end that isn't through ash again.
fn earliest_by_trying(runs: [Run], search: Search) -> Moment? {
  var arrivals = List<Moment>()
  for run in runs {
    if search.first_trip is some(id) and id != run.id { continue }
    for first, boarding in run.trip.legs {
      if boarding.from != search.from or boarding.departs < search.ready { continue }
      for last in first..run.trip.legs.size {
        if run.trip.loads[last] + search.bytes > run.trip.capacity { break }
        leg = run.trip.legs[last]
        if leg.to == "ash" { break }
        onward = Search { ..search, from: leg.to, ready: leg.arrives + 5m, first_trip: none }
        found = if leg.to == search.to { leg.arrives } else { earliest_by_trying(runs, onward) }
        if found is some(arrives) { arrivals.push(arrives) }
      }
    }
  }

  arrivals.min()
}

test "the scan finds as early a route as trying them all does, and one that can be ridden" (
  sketches: [Sketch; 5],
) {
  runs = List.filled_by(sketches.size, n => sketches[n].run("t{n}"))
  var network = Network(runs)
  for village in stop_names[1..] {
    for (ready, first_trip) in [("08:00", Name.of("t0")), ("08:00", none), ("08:11", none)] {
      search = Search { from: "ash", to: village, ready: at(ready), bytes: 5, first_trip }
      path = network.earliest_path(search)
      expect path.map(found => network.arrival(found)) == earliest_by_trying(runs, search)
      if path is some(found) { expect_can_ride(runs, search, network.route(found)) }
    }
  }
}

test "an earlier answer is used only while it's as good as a new scan" (
  sketches: [Sketch; 5],
  parcels: List<(Small, Small)>,
) {
  var network = Network(List.filled_by(sketches.size, n => sketches[n].run("t{n}")))
  for (village, bytes) in parcels {
    search = Search {
      from: "ash",
      to: stop_names[1 + village % 3],
      ready: at("08:00"),
      bytes: bytes + 1,
    }

    path = network.earliest_path(search)
    expect path.map(found => network.arrival(found))
      == network.scan(search).path.map(found => network.arrival(found))
    if path is some(found) { network.set_aside(found, search.bytes) }
    expect network.links.all(link => link.room >= 0)
  }
}

fn expect_can_ride(runs: [Run], search: Search, route: Route) {
  if search.first_trip is some(id) { expect route.first().trip == id }
  var place = search.from, ready = search.ready
  for ride in route.rides {
    trip = (runs.first_where(run => run.id == ride.trip) else panic("no such trip")).trip
    (first, last) = (trip.legs[ride.first], trip.legs[ride.last])
    expect (ride.from, ride.departs, ride.to, ride.arrives)
      == (first.from, first.departs, last.to, last.arrives)
    expect ride.from == place and ride.departs >= ready
    expect trip.loads[ride.first..ride.last + 1].all(load => load + search.bytes <= trip.capacity)
    place = copy ride.to
    ready = ride.arrives + 5m
  }

  expect place == search.to
}
