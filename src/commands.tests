// Runs random days at a depot, and holds its replies to the rules in NOTES.md. The model goes by
// the requests and the replies, except that it lets the depot choose between equally early routes.
import sim
import ./journeys { Route }
import ./pickups { Raise }
import ./planning
import ./state { State }
import ./units { Name }
import ./helpers { at, key_of, Office, office_with, post_request, receipt_request, send_request }
import ./model { arrival, clock, minutes_in, ModelLeg, ModelRide, ModelTimetable, ModelTrip }

const places: List<Text> = ["depot", "ash", "elm", "oak"]
const buses: List<Text> = ["blue", "green", "red", "gray", "pink", "teal"]

data ModelMessage {
  id: Text,
  village: Text,
  deadline: Int,
  size: Size,
  slip: Text = "",
  copies: Int = 0,
  arrives: Int = 0,
  due: Int = -1,
  rides_out: List<ModelRide> = [],  // The latest copy's. A trip's id is cleared once it's reused.
  is_canceled: Bool = false,
  is_held_up: Bool = false,
  is_delivered: Bool = false,
}

data ModelVillage {
  name: Text,
  allowance: Int = 0,
  // The rest but `owed` are its latest pickup's. A trip's id is cleared once it's reused.
  booked: Int = 0,
  routes: Text = "",
  rides_out: List<ModelRide> = [],
  rides_back: List<ModelRide> = [],
  returns: Int = -1,
  notices: List<Text> = [],
  owed: List<Text> = [],
}

fn ModelVillage.leaves_on(self, trip: Str) -> Bool { @rides_out.first()?.trip == trip }

type Model {
  box_sizes: List<Int>,
  office: Office,
  timetable: ModelTimetable = ModelTimetable {},
  trip_count: Int = 0,
  messages: List<ModelMessage> = [],
  villages: List<ModelVillage>,  // by name
}

// ## What staff and villages do

fn Model.set_box(edit self, bus: Str, capacity: Int) {
  var after = copy @timetable
  after.forget_ended_trips()
  after.capacities[bus] = capacity
  fits = after.trips_of(bus).all(trip => trip.legs.all(leg => leg.load <= capacity))
  expect @office.ask("BOX {bus} {capacity}") == if fits { "OK" } else { "ERR loaded" }
  if fits { @timetable = after }
}

// It often starts just as its bus's last trip ends, or soon after, and may ask for a used id.
fn Model.add_trip(edit self) {
  bus = sim.one_of(buses)
  now = @timetable.now
  back_at = @timetable.trips_of(bus).map(trip => trip.ends()).max() else 0
  var time = if now <= back_at <= now + 75 and Sim.below(4) > 0 {
    back_at + 5 * Sim.below(3)
  } else {
    now + 5 * Sim.below(16)
  }

  var place = sim.one_of([0, 0, 0, 1, 2, 3])
  var legs = List<ModelLeg>()
  var stops = "{places[place]}@{clock(time)}"
  for _ in 0..1 + Sim.below(4) {
    (next, arrives) = ((place + 1 + Sim.below(3)) % 4, time + 5 + 5 * Sim.below(3))
    legs.push(ModelLeg { from: places[place], to: places[next], departs: time, arrives })
    place = next
    time = arrives + sim.one_of([0, 5, 5])
    stops.add(" {places[place]}@{clock(arrives)}/{clock(time)}")
    if place == 0 { break }
  }

  id = "t{if Sim.below(4) == 0 { Sim.below(@trip_count / 3 + 1) } else { @trip_count }}"
  @trip_count += 1
  @offer_trip(ModelTrip { id, bus, legs }, stops)
}

fn Model.offer_trip(edit self, trip: ModelTrip, stops: Str) {
  reply = @office.ask("TRIP {trip.id} {trip.bus} {stops}")
  var after = copy @timetable
  after.forget_ended_trips()
  if after.trips.first_where(each => each.id == trip.id) is some(known) {
    legs = known.legs.map(leg => ModelLeg { ..leg, load: 0 })
    is_repeat = known.bus == trip.bus and legs == trip.legs and not known.is_canceled
    expect reply == if is_repeat { "OK" } else { "ERR exists" }
  } else if after.trips_of(trip.bus)
      .any(it => it.departs() < trip.ends() and trip.departs() < it.ends()) {
    expect reply == "ERR overlap"
  } else {
    expect reply == "OK"
    after.trips.push(trip)
    for edit message in @messages { clear_trip(edit message.rides_out, trip.id) }
    for edit village in @villages {
      clear_trip(edit village.rides_out, trip.id)
      clear_trip(edit village.rides_back, trip.id)
    }
  }

  if reply != "OK" { return }
  after.work_out_delays(trip.bus)
  @note_hold_ups(replace(edit @timetable, after))
}

fn clear_trip(edit rides: List<ModelRide>, id: Str) {
  for edit ride in rides {
    if ride.trip == id { ride.trip = "" }
  }
}

fn Model.cancel(edit self, index: Int) {
  before = copy @timetable
  trip = before.trips[index]
  @timetable.cancel(index)
  @office.set_up(["CANCEL {trip.id}"])
  for edit message in @messages {
    if message.rides_out.any(ride => ride.trip == trip.id) { message.is_canceled = true }
  }

  @note_hold_ups(before)
}

fn Model.allow(edit self, index: Int, bytes: Int) {
  @office.set_up(["ALLOW {@villages[index].name} {bytes}"])
  @villages[index].allowance = bytes
}

// `prefix` is a village and a slash, or empty for staff.
fn Model.add_message(edit self, prefix: Str) {
  message = ModelMessage {
    id: "{prefix}m{@messages.size}",
    village: places[1 + Sim.below(3)],
    deadline: @timetable.now + 10 * Sim.below(20),
    size: sim.one_of([1, 200, 300, 472]),
  }

  @hand_in(message)
  @messages.push(message)
}

fn Model.hand_in(edit self, message: ModelMessage) {
  address = "{message.village} {clock(message.deadline)}"
  if @villages.find_where(it => message.id.starts_with("{it.name}/")) is some(index) {
    key = key_of(@villages[index].name)
    @office.set_up([post_request(message.id, address, "x".repeat(message.size), key)])
    @villages[index].owed.push_unique(message.id)
  } else {
    @office.set_up([send_request(message.id, address, message.size)])
  }
}

fn Model.deliver(edit self, index: Int) {
  edit message = @messages[index]
  if message.copies == 0 { return }
  payload = "x".repeat(message.size)
  @office.set_up([receipt_request(message.id, message.village, payload, key_of(message.village))])
  message.is_delivered = true
}

// ## Sharing out the room

// The routes that a message or a pickup should be given, as a slip writes them.
data Allotment { outward: Text, back: Text, arrives: Int, returns: Int }

fn Model.route_text(self, route: Route) -> Text {
  route.rides
    .map(ride => {
      trip = @timetable.trips.first_where(it => it.id == ride.trip) else panic("no such trip")
      earlier = trip.visits_to(ride.from).find(ride.first) else panic("no such visit")
      count: Text = if earlier == 0 { "" } else { "#{earlier + 1}" }
      "{ride.trip}{count}@{clock((ride.departs - at("00:00")) / 1m)}>{ride.to}"
    })
    .join(",")
}

// Which of two equally early routes a message takes decides what room is left for the next, and the
// rules leave that open. So these are the depot's choices, by id, for `Sharing.allot` to check.
fn Model.choices_in(self, state: State, now: Moment, calling: Name?) -> Map<Text, (Text, Text)> {
  var choices = Map<Text, (Text, Text)>()
  messages = state.custody.needing_copies(now)
  var needed = state.pickups.needed(now), to_raise = List<Raise>()
  if calling is some(id) {
    needed = state.pickups.needed_at_call(id, state.timetable.trip(id), now)
    to_raise = state.pickups.to_raise(state.timetable.trips, id, now)
  }

  plans = planning.plan(state.timetable.trips, messages, needed, now, calling, to_raise)
  outlooks = plans.messages.map(it => ("{it.id}", it.outlook))
    + plans.pickups.map(it => ("+{it.village}", it.outlook))
  for (id, outlook) in outlooks {
    if outlook is :routed(journey) {
      choices[id] = (@route_text(journey.outward), @route_text(journey.back))
    }
  }

  choices
}

// A round trip that needs room. A pickup's id is "+" and its village.
data Errand { id: Text, village: Text, bytes_out: Int, bytes_back: Int }

fn ModelMessage.errand(self) -> Errand {
  Errand { id: @id, village: @village, bytes_out: @size, bytes_back: 128 }
}

fn ModelVillage.errand(self) -> Errand {
  Errand { id: "+{@name}", village: @name, bytes_out: 0, bytes_back: @allowance }
}

// The routes that have been given out so far, and a timetable with their room taken.
data Sharing {
  timetable: ModelTimetable,
  here: List<Text>,  // the trip that's calling, if any
  open: List<Text>,  // the trips that can be boarded at the depot
  choices: Map<Text, (Text, Text)>,
  allotted: Map<Text, Allotment> = Map(),
}

fn Sharing.earliest_by(self, errand: Errand, trips: [Text]) -> Int? {
  @timetable.earliest("depot", @timetable.now, errand.village, errand.bytes_out, trips)
}

fn Sharing.earliest(self, errand: Errand) -> Int? { @earliest_by(errand, @open) }

// Checks that the depot chose the earliest routes, there and back, and takes their room. `arrives`
// is the errand's earliest arrival. One with no way back gets nothing.
fn Sharing.allot(edit self, errand: Errand, arrives: Int) {
  Errand { id, village, bytes_out, bytes_back } = errand
  returns = @timetable.earliest(village, arrives + 5, "depot", bytes_back, []) else return
  (outward, back) = @choices.get(id) else panic("{id} wasn't given its route")
  if @earliest_by(errand, @here) == arrives { expect outward.starts_with("{@here[0]}@") }

  expect @open.has(outward.cut('@').0)
  expect arrival(@timetable.carry(outward, "depot", village, @timetable.now, bytes_out)) == arrives
  expect arrival(@timetable.carry(back, village, "depot", arrives + 5, bytes_back)) == returns
  @allotted[id] = Allotment { outward, back, arrives, returns }
}

fn Model.wants_raise(self, village: ModelVillage, calling: Name?) -> Bool {
  calling is some(id)
    and village.leaves_on(id)
    and @timetable.now < village.returns
    and village.allowance > village.booked
    and (village.rides_out + village.rides_back).all(ride => {
      @timetable.trips.any(trip => trip.id == ride.trip and not trip.is_canceled)
    })
}

fn Model.wants_pickup(self, village: ModelVillage, calling: Name?) -> Bool {
  village.allowance > 0
    and village.returns <= @timetable.now
    and not (calling is some(id) and village.leaves_on(id))
}

// The routes by id, and the villages whose pickups are to be raised.
data Shares { allotted: Map<Text, Allotment>, raised: List<Text> }

// Gives each message in turn its earliest route in the room that's left. The earliest deadline goes
// first, but a message that would be late goes to the back of the line. Raises come after those,
// and then new pickups.
fn Model.share_out(self, calling: Name?, choices: Map<Text, (Text, Text)>) -> Shares {
  here: List<Text> = if calling is some(id) { [id] } else { [] }
  var sharing = Sharing {
    timetable: copy @timetable,
    open: @timetable.uncalled() + here,
    here,
    choices,
  }

  waiting = @messages.filter(it => not it.is_delivered and @timetable.now > it.due)
  var late = List<Errand>()
  for message in waiting.sorted_by(it => it.deadline) {
    errand = message.errand()
    arrives = sharing.earliest(errand) else continue
    if arrives > message.deadline { late.push(errand) } else { sharing.allot(errand, arrives) }
  }

  for errand in late {
    if sharing.earliest(errand) is some(arrives) { sharing.allot(errand, arrives) }
  }

  var raised = List<Text>()
  for village in @villages.filter(it => @wants_raise(it, calling)) {
    extra = village.allowance - village.booked
    if sharing.timetable.carry_more(village.rides_back, extra) { raised.push(village.name) }
  }

  for village in @villages.filter(it => @wants_pickup(it, calling)).sorted_by(it => it.returns) {
    errand = village.errand()
    if sharing.earliest(errand) is some(arrives) { sharing.allot(errand, arrives) }
  }

  Shares { allotted: sharing.allotted, raised }
}

// ## Calls

fn Model.call(edit self, index: Int, is_back: Bool) {
  trip = copy @timetable.trips[index]
  request = "CALL {trip.id}{if is_back { " back" } else { "" }}"
  if @timetable.call_refusal(trip, is_back) is some(word) {
    return @make_refused_call(trip, request, word)
  }

  before = copy @timetable
  @timetable.accept_call(index, is_back)
  shares = @shares_at_call(as_name(trip.id), is_back)
  unhindered = @unhindered_round_trips(trip.id)

  (slips, pickup_slips) = split_manifest(@office.ask_as(as_name(trip.bus), request))
  @expect_manifest(trip.id, shares.allotted, slips)
  round_trips = @send_copies(trip.id, slips)
  if @is_roomy() { expect round_trips == unhindered }
  expect pickup_slips == @send_pickups(trip.id, shares)
  @check_notices(trip)
  @note_hold_ups(before)
}

fn Model.make_refused_call(edit self, trip: ModelTrip, request: Str, word: Str) {
  // Most of these come long after the trip's time. If they all counted, so many copies would be
  // held up by them that the other causes would go unchecked.
  if word == "departed" and Sim.below(4) > 0 {
    var office = copy @office
    expect office.ask_as(as_name(trip.bus), request) == "ERR departed"
    return
  }

  expect @office.ask_as(as_name(trip.bus), request) == "ERR {word}"
  if word == "departed" and trip.is_running() and @timetable.now <= trip.ends() + 60 {
    for edit message in @messages {
      if message.rides_out.any(ride => ride.trip == trip.id) { message.is_held_up = true }
    }
  }
}

fn Model.shares_at_call(self, trip: Name, is_back: Bool) -> Shares {
  var called = copy @office.state
  called.timetable.record_call(trip, is_back, @office.now)
  @share_out(trip, @choices_in(called, @office.now, trip))
}

// Whether the boxes are so large that messages never compete for room.
fn Model.is_roomy(self) -> Bool { @box_sizes.all(size => size >= 1_000_000) }

// When the message would arrive and when its receipt would be back, if it had the free room to
// itself.
fn Model.round_trip(self, message: ModelMessage, open: [Text]) -> (Int, Int)? {
  arrives = try @timetable.earliest("depot", @timetable.now, message.village, message.size, open)
  (arrives, try @timetable.earliest(message.village, arrives + 5, "depot", 128, []))
}

// For each message, its round trip if it should leave on this trip when no other is in its way.
fn Model.unhindered_round_trips(self, trip: Text) -> List<(Int, Int)?> {
  @messages.map(message => {
    if message.is_delivered or @timetable.now <= message.due { return none }
    by_this_trip = @round_trip(message, [trip])
    by_any = @round_trip(message, @timetable.uncalled() + [trip])
    if by_this_trip == by_any { by_this_trip } else { none }
  })
}

// Returns the messages' slips, and then the pickups'.
fn split_manifest(reply: Str) -> (List<Text>, List<Text>) {
  expect reply.starts_with("OK ")
  var slips = reply.lines()[1..].map(line => copy line)
  pickup_slips = slips.split_off(slips.count(slip => not slip.starts_with("+")))
  (slips, pickup_slips)
}

// It has the copies that the trip already had, and those whose allotted route begins with it.
fn Model.expect_manifest(self, trip: Str, allotted: Map<Text, Allotment>, slips: [Text]) {
  expected = @messages.filter_map(message => {
    if allotted.get(message.id) is some(it) and it.outward.starts_with("{trip}@") {
      return "{message.id} {it.outward} {it.back}"
    }

    is_aboard = not message.is_delivered and message.rides_out.first()?.trip == trip
    if is_aboard { id_and_routes(message.slip) } else { none }
  })

  expect slips.map(slip => id_and_routes(slip)).sorted() == expected.sorted()
}

fn id_and_routes(slip: Str) -> Text {
  [id, _, _, _, outward, back] = slip.words().list() else panic("a malformed slip")
  "{id} {outward} {back}"
}

// Books the slips that are new. For each message, it returns the round trip of any new copy.
fn Model.send_copies(edit self, trip: Str, slips: [Text]) -> List<(Int, Int)?> {
  var round_trips = List<(Int, Int)?>.filled(@messages.size, none)
  for slip in slips {
    [id, _, _, due, outward, back] = slip.words().list() else panic("a malformed slip")
    index = @messages.find_where(message => message.id == id) else panic("no such message")
    edit message = @messages[index]
    expect not message.is_delivered and outward.starts_with("{trip}@")
    if slip == message.slip { continue }

    round_trips[index] = message.send_copy(edit @timetable, outward, back)
    message.slip = slip
    expect minutes_in(due) == message.due
  }

  round_trips
}

// Returns when the copy arrives, and when its receipt is back.
fn ModelMessage.send_copy(
  edit self,
  edit timetable: ModelTimetable,
  outward: Str,
  back: Str,
) -> (Int, Int) {
  expect timetable.now > @due
  @rides_out = timetable.carry(outward, "depot", @village, timetable.now, @size)
  @arrives = arrival(@rides_out)
  returns = arrival(timetable.carry(back, @village, "depot", @arrives + 5, 128))
  @due = returns + 60
  @copies += 1
  @is_canceled = false
  @is_held_up = false
  for edit trip in timetable.trips {
    if @rides_out.size > 1 and @rides_out.any(ride => ride.trip == trip.id) {
      trip.last_due = max(trip.last_due, @due)
    }
  }

  (@arrives, returns)
}

// Books the raises, and the pickups whose allotted route begins with the trip. Returns all of its
// pickups' slips.
fn Model.send_pickups(edit self, trip: Str, shares: Shares) -> List<Text> {
  now = @timetable.now
  for edit village in @villages {
    if shares.raised.has(village.name) {
      expect @timetable.carry_more(village.rides_back, village.allowance - village.booked)
      village.booked = village.allowance
    }

    routes = shares.allotted.get("+{village.name}") else continue
    if not routes.outward.starts_with("{trip}@") { continue }
    village.booked = village.allowance
    village.routes = "{routes.outward} {routes.back}"
    village.rides_out = @timetable.carry(routes.outward, "depot", village.name, now, 0)
    ready = arrival(village.rides_out) + 5
    village.rides_back = @timetable.carry(routes.back, village.name, "depot", ready, village.booked)
    village.returns = arrival(village.rides_back)
    village.notices = replace(edit village.owed, []).sorted()
  }

  @villages
    .filter(it => it.leaves_on(trip))
    .map(it => "+ {it.name} {it.booked} {clock(it.returns)} {it.routes}")
}

fn Model.check_notices(edit self, trip: ModelTrip) {
  bus = as_name(trip.bus)
  for village in copy @villages {
    if village.leaves_on(trip.id) {
      expect @office.notices(bus, trip.id, village.name) == village.notices
    } else {
      expect @office.ask_as(bus, "NOTICES {trip.id} {village.name}") == "ERR no_message"
    }
  }
}

fn as_name(text: Str) -> Name { Name.of(text) else panic("not a name") }

// Looks at each transfer and arrival that a trip has moved for since `before`.
fn Model.note_hold_ups(edit self, before: ModelTimetable) {
  moved = @timetable.trips
    .filter(
      trip => before.trips.any(
        it => it.id == trip.id and (it.delay, it.over_at) != (trip.delay, trip.over_at)
      )
    )
    .map(trip => copy trip.id)
  for edit message in @messages {
    for index, ride in copy message.rides_out {
      (_, arrives) = @timetable.times_of(ride)
      is_too_late = match message.rides_out.get(index + 1) {
        some(next) => (moved.has(ride.trip) or moved.has(next.trip))
          and not (@timetable.is_over(ride.trip) and @timetable.is_over(next.trip))
          and arrives + 5 > @timetable.times_of(next).0
        none => moved.has(ride.trip) and arrives > message.deadline
      }

      if is_too_late { message.is_held_up = true }
    }
  }
}

// ## What staff are told

fn Model.check_loads(edit self) {
  for trip in copy @timetable.trips {
    if trip.is_canceled { continue }
    capacity = @timetable.capacities[trip.bus]
    listed = @office.ask("LOADS {trip.id}").lines()[1..].map(it => it.words().list()[2..].join(" "))
    expect listed == trip.legs.map(leg => "{leg.load} {capacity}")
  }
}

fn Model.check_pickups(edit self, allotted: Map<Text, Allotment>) {
  now = @timetable.now
  expected = @villages.filter(it => it.allowance > 0).map(village => {
    plan: Text = if now < village.returns {
      "out {clock(village.returns)}"
    } else if allotted.get("+{village.name}") is some(it) {
      "waiting {clock(it.returns)}"
    } else if @timetable.earliest("depot", now, village.name, 0, @timetable.uncalled()) is none {
      "no_route"
    } else {
      "no_return"
    }

    "\n{village.name} {village.allowance} {plan}"
  })

  expect @office.ask("PICKUPS") == "OK {expected.size}{expected.join("")}"
}

fn Model.check_messages(edit self) {
  reported = @office.ask("STRANDED").lines()[1..].map(line => copy line.cut(' ').0)
  allotted = @share_out(none, @choices_in(@office.state, @office.now, none)).allotted
  @check_pickups(allotted)
  for message in copy @messages {
    status = @office.ask("STATUS {message.id}")
    is_reported = reported.has(message.id)
    if message.is_delivered {
      expect status.starts_with("OK delivered {message.copies} ") and not is_reported
    } else if @timetable.now <= message.due {
      expect status == "OK sent {message.copies} {clock(message.due)}"
      expect is_reported
        == (message.is_canceled or message.is_held_up or message.arrives > message.deadline)
    } else {
      expect status
        == if message.copies == 0 {
          "OK waiting"
        } else {
          "OK overdue {message.copies} {clock(message.due)}"
        }

      expect is_reported
        == (allotted.get(message.id) is not some(it) or it.arrives > message.deadline)

      can_be_on_time = @round_trip(message, @timetable.uncalled()) is some((arrives, _))
        and arrives <= message.deadline
      if @is_roomy() or not can_be_on_time { expect is_reported == not can_be_on_time }
    }
  }
}

// ## A day

// Staff raise the allowances, often to all of a box or all but a receipt's room, and the buses that
// took the latest pickups call again. The allowances then go back down, so that new ones fit.
fn Model.raise_allowances(edit self) {
  trips = @villages.filter_map(it => it.rides_out.first()?.trip)
  for index in 0..@villages.size {
    full = sim.one_of(@box_sizes)
    @allow(index, sim.one_of([@villages[index].booked + 100, full - 128, full]))
  }

  for id in trips {
    index = @timetable.trips.find_where(trip => trip.id == id) else continue
    @call(index, Sim.below(3) == 2)
  }

  for index in 0..@villages.size { @allow(index, 100) }
}

fn run_a_day(box_sizes: [Int], do_villages_write: Bool = false, do_staff_raise: Bool = false) {
  villages = places[1..].map(name => ModelVillage { name })
  var model = Model { box_sizes: copy box_sizes, office: office_with([]), villages }
  for bus in buses { model.set_box(bus, sim.one_of(box_sizes)) }
  for _ in 0..6 { model.add_trip() }
  for round in 1..=15 {
    for _ in 0..2 { model.add_trip() }
    if do_villages_write {
      model.allow(Sim.below(3), sim.one_of([0, 1, 172, 300, 472]))
      model.add_message(sim.one_of(["", "ash/", "elm/", "oak/"]))
      model.hand_in(sim.one_of(model.messages))
    } else {
      model.add_message("")
    }

    if do_staff_raise { model.raise_allowances() }
    for index in 0..model.timetable.trips.size {
      if Sim.below(3) == 0 { model.call(index, Sim.below(3) == 2) }
    }

    if Sim.below(3) == 0 { model.deliver(Sim.below(model.messages.size)) }
    if Sim.below(3) == 0 { model.set_box(sim.one_of(buses), sim.one_of(box_sizes)) }
    trip_count = model.timetable.trips.size
    if Sim.below(6) == 0 and trip_count > 0 {
      model.cancel(trip_count - 1 - Sim.below(min(trip_count, 8)))
    }

    model.timetable.expect_one_load_in_each_box()
    if round % 5 == 0 { upgrade(edit model.office.state) }  // as each start does
    if round % 3 == 0 { model.check_loads() }
    model.check_messages()
    model.timetable.now += 5 * Sim.below(6)
    model.office.now = at(clock(model.timetable.now))
  }
}

test "with room to spare, a bus gets just the messages whose earliest route begins with it" {
  simulate(() => run_a_day([1_000_000, 2_000_000]))
}

test "with little room, it goes to the most urgent, no box is overfilled, and the rest are reported" {
  simulate(() => run_a_day([300, 600, 600, 900]))
}

test "with boxes that hold only a receipt or two, the receipts compete for room too" {
  simulate(() => run_a_day([128, 256, 300, 1000]))
}

test "when villages write too, their pickups take turns at the room that the messages leave" {
  simulate(() => run_a_day([256, 300, 600, 1000], do_villages_write: true))
}

test "when staff keep raising allowances, a pickup grows only into room that no message needs" {
  simulate(() => run_a_day([300, 600, 1000], do_villages_write: true, do_staff_raise: true))
}
