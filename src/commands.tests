// Runs random days at a depot, and holds its replies to the rules in NOTES.md. The model knows only
// the requests and the replies, and counts time in minutes.
import sim
import ./units { Name }
import ./helpers { at, key_of, Office, office_with, receipt_request, send_request }

const places: List<Text> = ["depot", "ash", "elm", "oak"]

data ModelLeg { from: Text, to: Text, departs: Int, arrives: Int, load: Int = 0 }

data ModelTrip {
  id: Text,
  legs: List<ModelLeg>,
  is_called: Bool = false,
  is_canceled: Bool = false,
}

data ModelMessage {
  id: Text,
  village: Text,
  deadline: Int,
  size: Size,
  slip: Text = "",
  copies: Int = 0,
  arrives: Int = 0,
  due: Int = -1,
  is_delivered: Bool = false,
}

// Each trip has a bus of its own, with the same name.
type Model {
  capacity: Int,
  office: Office,
  now: Int = 7 * 60 + 30,
  trips: List<ModelTrip> = [],
  messages: List<ModelMessage> = [],
}

fn clock(minutes: Int) -> Text { "{(minutes / 60).zero_pad(2)}:{(minutes % 60).zero_pad(2)}" }

fn minutes_in(text: Str) -> Int { (at(text) - at("00:00")) / 1m }

fn Model.add_trip(edit self) {
  var place = sim.one_of([0, 0, 0, 1, 2, 3])
  var time = @now + 5 * Sim.below(16)
  var legs = List<ModelLeg>()
  var request = "{places[place]}@{clock(time)}"
  for _ in 0..1 + Sim.below(4) {
    (next, arrives) = ((place + 1 + Sim.below(3)) % 4, time + 5 + 5 * Sim.below(3))
    legs.push(ModelLeg { from: places[place], to: places[next], departs: time, arrives })
    place = next
    time = arrives + sim.one_of([0, 5, 5])
    request.add(" {places[place]}@{clock(arrives)}/{clock(time)}")
    if place == 0 { break }
  }

  id = "t{@trips.size}"
  @office.set_up(["BOX {id} {@capacity}", "TRIP {id} {id} {request}"])
  @trips.push(ModelTrip { id, legs })
}

fn Model.add_message(edit self) {
  message = ModelMessage {
    id: "m{@messages.size}",
    village: places[1 + Sim.below(3)],
    deadline: @now + 10 * Sim.below(20),
    size: sim.one_of([1, 200, 300, 472]),
  }

  @office.set_up([
    send_request(message.id, "{message.village} {clock(message.deadline)}", message.size),
  ])
  @messages.push(message)
}

fn Model.deliver(edit self, index: Int) {
  edit message = @messages[index]
  if message.copies == 0 { return }
  payload = "x".repeat(message.size)
  @office.set_up([receipt_request(message.id, message.village, payload, key_of(message.village))])
  message.is_delivered = true
}

// The earliest that `bytes` could reach `to` in the room that's left. At the depot, it can board
// only the trips in `open`.
fn Model.earliest(self, from: Str, ready: Int, to: Str, bytes: Int, open: [Text]) -> Int? {
  var arrivals = List<Int>()
  for trip in @trips {
    if trip.is_canceled or (from == "depot" and not open.has(trip.id)) { continue }
    for first, boarding in trip.legs {
      if boarding.from != from or boarding.departs < ready { continue }
      for leg in trip.legs[first..] {
        if leg.load + bytes > @capacity { break }
        if leg.to == to {
          arrivals.push(leg.arrives)
        } else if leg.to != "depot"
            and @earliest(leg.to, leg.arrives + 5, to, bytes, []) is some(time) {
          arrivals.push(time)
        }
      }
    }
  }

  arrivals.min()
}

// Carries `bytes` along a slip's route as the stops would, and returns when it arrives.
fn Model.carry(edit self, route: Str, from: Str, to: Str, ready: Int, bytes: Int) -> Int {
  var place: Text = from, time = ready
  for ride in route.split(',') {
    [id, departs, stop] = ride.split_in(ascii_set("@>")).list() else panic("a malformed slip")
    edit trip = @trips.first_where(each => each.id == id) else panic("no such trip")
    expect not trip.is_canceled and minutes_in(departs) >= time

    var next = trip.legs.find_where(leg => leg.from == place and leg.departs == minutes_in(departs))
      else panic("the bus doesn't leave there then")
    while place != stop {
      edit leg = trip.legs[next]
      leg.load += bytes
      expect leg.load <= @capacity
      place = copy leg.to
      time = leg.arrives + 5
      next += 1
    }
  }

  expect place == to
  time - 5
}

// Whether the boxes are so large that messages never compete for room.
fn Model.is_roomy(self) -> Bool { @capacity >= 1_000_000 }

fn Model.uncalled(self) -> List<Text> {
  @trips.filter(trip => not trip.is_called).map(trip => copy trip.id)
}

// When the message would arrive and when its receipt would be back, if it had the free room to
// itself.
fn Model.round_trip(self, message: ModelMessage, open: [Text]) -> (Int, Int)? {
  arrives = try @earliest("depot", @now, message.village, message.size, open)
  (arrives, try @earliest(message.village, arrives + 5, "depot", 128, []))
}

fn Model.call(edit self, index: Int) {
  trip = copy @trips[index]
  departs = trip.legs[0].departs
  if trip.is_canceled or trip.legs[0].from != "depot" or not (@now <= departs <= @now + 60) {
    return
  }

  // The round trip of each message that should go, if nothing is in its way.
  expected = @messages.map(message => {
    if message.is_delivered or @now <= message.due { return none }
    by_this_trip = @round_trip(message, [trip.id])
    if by_this_trip == @round_trip(message, @uncalled() + [trip.id]) { by_this_trip } else { none }
  })

  reply = @office.ask_as(Name.of(trip.id) else panic("not a name"), "CALL {trip.id}")
  expect reply.starts_with("OK ")
  @trips[index].is_called = true

  var assigned = List<(Int, Int)?>.filled(@messages.size, none)
  for slip in reply.lines()[1..] {
    [id, _, _, due, outward, back] = slip.words().list() else panic("a malformed slip")
    number = @messages.find_where(message => message.id == id) else panic("no such message")
    var message = copy @messages[number]
    expect not message.is_delivered and outward.starts_with("{trip.id}@")
    if slip == message.slip { continue }

    expect @now > message.due
    message.arrives = @carry(outward, "depot", message.village, @now, message.size)
    returns = @carry(back, message.village, "depot", message.arrives + 5, 128)
    expect minutes_in(due) == returns + 60
    assigned[number] = (message.arrives, returns)
    @messages[number] = ModelMessage {
      ..message,
      slip,
      due: returns + 60,
      copies: message.copies + 1,
    }
  }

  if @is_roomy() { expect assigned == expected }
}

fn Model.check(edit self) {
  reported = @office.ask("STRANDED").lines()[1..].map(line => copy line.cut(' ').0)
  for message in copy @messages {
    status = @office.ask("STATUS {message.id}")
    is_reported = reported.has(message.id)
    if message.is_delivered {
      expect status.starts_with("OK delivered {message.copies} ") and not is_reported
    } else if @now <= message.due {
      expect status == "OK sent {message.copies} {clock(message.due)}"
      outward = message.slip.words().list()[4]
      is_cut_off = @trips.any(trip => trip.is_canceled and outward.contains("{trip.id}@"))
      expect is_reported == (is_cut_off or message.arrives > message.deadline)
    } else {
      expect status
        == if message.copies == 0 {
          "OK waiting"
        } else {
          "OK overdue {message.copies} {clock(message.due)}"
        }

      can_be_on_time =
        @round_trip(message, @uncalled()) is some((arrives, _)) and arrives <= message.deadline
      if @is_roomy() or not can_be_on_time { expect is_reported == not can_be_on_time }
    }
  }
}

fn run_a_day(capacity: Int) {
  var model = Model { capacity, office: office_with([]) }
  for _ in 0..4 { model.add_trip() }
  for _ in 0..15 {
    model.add_trip()
    model.add_message()
    for index in 0..model.trips.size {
      if Sim.below(3) == 0 { model.call(index) }
    }

    if Sim.below(3) == 0 { model.deliver(Sim.below(model.messages.size)) }
    if Sim.below(6) == 0 {
      edit trip = model.trips[model.trips.size - 1 - Sim.below(3)]
      trip.is_canceled = true
      model.office.set_up(["CANCEL {trip.id}"])
    }

    model.check()
    model.now += 5 * Sim.below(6)
    model.office.now = at(clock(model.now))
  }
}

test "with room to spare, a bus gets just the messages whose earliest route begins with it" {
  simulate(() => run_a_day(1_000_000))
}

test "with little room, no box is overfilled, no copy goes early, and what's late is reported" {
  simulate(() => run_a_day(600))
}
