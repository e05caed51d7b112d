import ./helpers { at, Office, office_with, send_request }
import ./model

const out = "TRIP out blue depot@08:00 ash@09:00"
const back_in = "TRIP in blue ash@09:10 depot@10:10"

test "a bus that's later than its layover is loaded, and its way back is planned as late" {
  var office = office_with([out, back_in, send_request("m1", "ash 12:00", 10)])
  (clock, slip) = each(
    ("08:05", "m1 ash 10 11:10 out@08:05>ash in@09:10>depot"),
    ("08:06", "m1 ash 10 11:11 out@08:06>ash in@09:11>depot"),
  )
  expect office.call_reply_at(clock, "blue", "out") == ["OK 1", slip]
  expect office.ask("STRANDED") == "OK 0"
}

test "a load that boards a later trip in a village keeps its room, and doesn't limit a late bus" {
  var office = office_with([
    out,
    back_in,
    "TRIP r red depot@07:40 ash@08:20",
    send_request("m0", "ash 12:00", 10),
  ])
  expect office.call_reply_at("07:40", "red", "r")
    == ["OK 1", "m0 ash 10 11:10 r@07:40>ash in@09:10>depot"]
  office.set_up([send_request("m1", "ash 12:00", 10)])
  expect office.call_reply_at("08:11", "blue", "out")
    == ["OK 1", "m1 ash 10 11:16 out@08:11>ash in@09:16>depot"]
  expect office.ask("LOADS in") == "OK 1\nash@09:10 depot@10:10 256 1000"
  expect office.ask("STATUS m0") == "OK sent 1 11:10"
}

test "a delay is passed on from trip to trip, with a pause that's no longer than the layover" {
  var office = office_with([
    "TRIP a blue depot@08:00 ash@09:00",
    "TRIP b blue ash@09:00 elm@09:30",
    "TRIP c blue elm@09:45 oak@10:00/10:10 depot@11:00",
    "TRIP r red depot@08:50 elm@09:35",
  ])
  expect office.call_at("08:40", "blue", "a") == []
  office.set_up([send_request("m1", "oak 10:15", 10)])
  expect office.call_reply_at("08:45", "red", "r")
    == ["OK 1", "m1 oak 10 12:30 r@08:50>elm,c@10:15>oak c@10:40>depot"]
  expect office.ask("STRANDED") == "OK 1\nm1 oak 10:15 late 10:30"
}

test "a copy that changes onto its own bus's next trip is held up only by its deadline" {
  var office = office_with([
    out,
    "TRIP on blue ash@09:10 elm@09:30/09:35 depot@10:30",
    send_request("m1", "elm 09:45", 10),
  ])
  expect office.call("blue", "out") == ["m1"]
  (clock, report) = each(("08:20", "OK 0"), ("08:21", "OK 1\nm1 elm 09:45 held_up"))
  expect office.call_at(clock, "blue", "out") == ["m1"]
  expect office.ask("STRANDED") == report
}

// The blue bus has called 20 minutes late for a, and so b is 10 minutes late.
fn office_with_late_loop(requests: [Str]) -> Office {
  var office = office_with([
    "TRIP a blue depot@08:00 ash@09:00/09:10 depot@10:10",
    "TRIP b blue depot@10:20 elm@11:00/11:10 oak@11:30/11:40 depot@12:30",
  ])
  expect office.call_at("08:20", "blue", "a") == []
  office.set_up(requests)
  office
}

test "a late trip from the depot is planned as late, until its bus says that it's back" {
  var office = office_with_late_loop([send_request("m1", "elm 11:05", 10)])
  expect office.ask("STRANDED") == "OK 1\nm1 elm 11:05 late 11:10"
  expect office.call_reply_at("10:15", "blue", "b") == ["ERR early"]
  expect office.ask_as("blue", "CALL b back") == "OK 1\nm1 elm 10 13:30 b@10:20>elm b@11:10>depot"
  expect office.ask("STRANDED") == "OK 0"
}

test "a copy is reported when the trip that it was to change onto is brought forward" {
  var office =
    office_with_late_loop(["TRIP r red depot@10:00 elm@11:12", send_request("m1", "oak 13:00", 10)])
  expect office.call_reply_at("10:00", "red", "r")
    == ["OK 1", "m1 oak 10 13:40 r@10:00>elm,b@11:20>oak b@11:50>depot"]
  expect office.ask("STRANDED") == "OK 0"

  office.now = at("10:15")
  if each(true, false) {
    office.set_up(["CANCEL a"])
  } else {
    expect office.ask_as("blue", "CALL b back") == "OK 0"
  }

  expect office.ask("STRANDED") == "OK 1\nm1 oak 13:00 held_up"
  expect office.ask("STATUS m1") == "OK sent 1 13:40"
}

test "a copy is reported if its bus is back before it could have changed onto it" {
  var office = office_with([
    "TRIP a blue depot@08:00 ash@08:30 elm@08:40/08:45 depot@09:00",
    "TRIP b blue depot@09:30 ash@10:00",
    "TRIP r red depot@08:50 ash@09:05",
  ])
  expect office.call_at("08:50", "blue", "a") == []
  office.set_up([send_request("m1", "elm 12:00", 10)])
  expect office.call("red", "r") == ["m1"]  // It can board a at ash from 09:10.

  (clock, report) = each(("09:09", "OK 1\nm1 elm 12:00 held_up"), ("09:10", "OK 0"))
  expect office.call_at(clock, "blue", "b back") == []
  expect office.ask("STRANDED") == report
}

test "a copy that its bus carried over two trips isn't reported when the bus is back early" {
  var office = office_with([
    "TRIP a blue depot@08:00 ash@08:30",
    "TRIP b blue ash@08:35 elm@08:40/08:45 depot@09:00",
    "TRIP c blue depot@09:30 ash@10:00",
    send_request("m1", "elm 12:00", 10),
  ])
  expect office.call_at("08:50", "blue", "a") == ["m1"]
  expect office.call_at("09:20", "blue", "c back") == []
  expect office.ask("STRANDED") == "OK 0"
}

test "a call is an overlap only once a later trip has taken something on at the depot" {
  var office = office_with([
    "TRIP a blue depot@08:00 ash@08:10",
    "TRIP b blue depot@08:15 elm@08:25/08:30 oak@08:40/08:45 depot@09:00",
    "TRIP r red depot@07:40 elm@07:50",
    send_request("m1", "oak 12:00", 500),
  ])
  expect office.call("red", "r") == ["m1"]  // It's on b from 08:30.

  (requests, reply) = each((0, "OK 0"), (1, "ERR overlap"))
  for _ in 0..requests { office.set_up([send_request("empty", "elm 12:00", 0)]) }
  expect office.call_at("08:35", "blue", "b").size == requests
  expect office.ask_as("blue", "CALL a") == reply
}

test "a trip that was an hour late still holds up one that's added as it ends" {
  var office = office_with([out])
  expect office.call_at("09:00", "blue", "out") == []
  office.now = at("10:01")
  office.set_up([
    "TRIP on blue ash@10:02 oak@10:30 elm@11:00/11:05 depot@12:00",
    "TRIP r red depot@10:05 oak@10:15",
    send_request("m1", "elm 11:00", 10),
  ])
  expect office.ask("STRANDED") == "OK 1\nm1 elm 11:00 late 11:03"
}

test "an old trip still holds up its bus when the one that was called for after it is canceled" {
  var office = office_with([
    "TRIP a blue depot@08:00 ash@08:10 depot@08:30",
    "TRIP b blue depot@08:35 ash@08:50",
    "TRIP c blue ash@09:00 oak@10:30 elm@11:00/11:05 depot@12:00",
  ])
  for (clock, trip) in [("08:50", "a"), ("09:20", "b")] {
    expect office.call_at(clock, "blue", trip) == []
  }

  office.now = at("09:35")
  office.set_up([
    "TRIP r red depot@10:00 oak@10:15",
    "CANCEL b",
    send_request("m1", "elm 11:00", 10),
  ])
  expect office.ask("STRANDED") == "OK 1\nm1 elm 11:00 late 11:25"
}

// ## Several trips after a late call

// If the blue bus calls for a at 08:30, it starts b at 09:05, and c at 10:05.
const shuttle: List<Text> = [
  "TRIP a blue depot@08:00 ash@08:30",
  "TRIP b blue ash@08:35 oak@09:30",
  "TRIP c blue oak@09:35 ash@09:45 elm@10:00/10:05 depot@11:00",
]

fn office_with_shuttle(requests: [Str]) -> Office {
  var office = office_with(shuttle.map(line => line[..]))
  office.set_up(requests)
  office
}

fn Office.call_late(edit self) { expect @call_at("08:30", "blue", "a") == [] }

test "a slip has the late times of a bus that's still behind, two trips later" {
  var office = office_with_shuttle(["TRIP feeder red depot@09:00 ash@09:30"])
  office.call_late()
  office.set_up([send_request("m1", "elm 10:00", 1)])
  expect office.ask_as("red", "CALL feeder")
    == "OK 1\nm1 elm 1 12:30 feeder@09:00>ash,c@10:15>elm c@10:35>depot"
}

test "a copy is reported if its bus is still behind, two trips after a late call" {
  var office = office_with_shuttle([
    "TRIP feeder red depot@08:00 ash@08:10",
    send_request("m1", "elm 10:00", 1),
  ])
  expect office.call("red", "feeder") == ["m1"]
  office.call_late()
  expect office.ask("STRANDED") == "OK 1\nm1 elm 10:00 held_up"
}

test "a bus is still late once the trip that it called for could be forgotten" {
  var office = office_with([
    "TRIP a blue depot@08:00 ash@08:30",
    "TRIP b blue ash@08:35 oak@11:00 elm@11:30/11:35 depot@12:00",
    "TRIP feeder red depot@10:00 oak@10:30",
  ])
  office.call_late()
  office.now = at("09:45")
  office.set_up([send_request("m1", "elm 11:30", 1)])
  expect office.ask("STRANDED") == "OK 1\nm1 elm 11:30 late 12:00"
  office.set_up(["BOX green 1000"])
  expect office.ask("STRANDED") == "OK 1\nm1 elm 11:30 late 12:00"

  // b is expected to end at 12:30.
  for (clock, reply) in [("12:29", "ERR exists"), ("12:30", "OK")] {
    office.now = at(clock)
    expect office.ask("TRIP a green depot@13:00 ash@14:00") == reply
  }
}

test "a call is early until the trips that an earlier one held up are expected to have ended" {
  var office = office_with_shuttle([
    "TRIP d blue depot@11:00 oak@11:05",
    "TRIP e blue oak@11:10 elm@11:30/11:35 depot@12:00",
  ])
  office.call_late()
  office.now = at("11:00")
  office.set_up([send_request("m1", "elm 11:30", 1)])
  expect office.ask("STRANDED") == "OK 1\nm1 elm 11:30 late 12:00"
  expect office.call_reply_at("11:29", "blue", "d") == ["ERR early"]
  expect office.call_at("11:30", "blue", "d") == ["m1"]
}

test "a bus that has made up the time, and says so, is loaded, and its later trips are on time again" {
  var office = office_with_shuttle([
    "TRIP d blue depot@11:00 oak@11:05",
    "TRIP e blue oak@11:10 elm@11:30/11:35 depot@12:00",
  ])
  office.call_late()
  office.now = at("11:00")
  office.set_up([send_request("m1", "elm 11:30", 1)])
  expect office.call("blue", "d back") == ["m1"]
  expect office.ask("STRANDED") == "OK 0"
  for trip in ["a", "b", "c"] {
    expect office.ask_as("blue", "CALL {trip}") == "ERR departed"
  }
}

test "a bus that's a little late on a day of back-to-back loops is that late for each" {
  var office = office_with([
    "TRIP a blue depot@08:00 ash@08:30/08:35 depot@09:00",
    "TRIP b blue depot@09:00 ash@09:30/09:35 depot@10:00",
    "TRIP c blue depot@10:00 elm@10:30/10:35 depot@11:00",
  ])
  expect office.call_at("08:01", "blue", "a") == []
  office.set_up([send_request("m1", "ash 09:30", 1), send_request("m2", "elm 10:30", 1)])
  expect office.ask("STRANDED") == "OK 2\nm1 ash 09:30 late 09:31\nm2 elm 10:30 late 10:31"
}

// ## Against a bus that just drives its trips in turn

type Choice = Int where 0 <= it <= 3
type Layover = Int where 0 <= it <= 4
data Draft { layover: Layover, length: Choice, is_added_after_call: Bool }

// A trip from the village before `number` to that one, which picks up at oak just before it ends.
data Shift { number: Int, departs: Int, ends: Int, delay: Int, is_added_after_call: Bool }

fn Shift.request(self) -> Text {
  stops = "v{@number - 1}@{model.clock(@departs)} oak@{model.clock(@ends - 3)} v{@number}@{model.clock(@ends)}"
  "TRIP t{@number} blue {stops}"
}

// A message that's on time only if this trip is.
fn Shift.message(self, id: Str) -> Text { send_request(id, "v{@number} {model.clock(@ends)}", 1) }

// The bus is due to end its first trip at 08:30, and does so `delay` minutes late.
fn drive(drafts: [Draft], delay: Int) -> List<Shift> {
  var due = 8 * 60 + 30, free = due + delay, shifts = List<Shift>()
  for index, draft in drafts {
    (layover, length) = ([0, 3, 5, 10, 25][draft.layover], [10, 40, 70, 100][draft.length])
    departs = due + layover
    starts = max(departs, free + min(layover, 5))
    shifts.push(Shift {
      number: index + 1,
      departs,
      ends: departs + length,
      delay: starts - departs,
      is_added_after_call: draft.is_added_after_call,
    })

    due = departs + length
    free = starts + length
  }

  shifts
}

fn Office.reports(edit self, id: Str) -> Bool { @ask("STRANDED").contains("\n{id} ") }

test "after a late call, each trip takes messages at its real times, and just the late are reported" (
  drafts: [Draft; 4],
  lateness: Choice,
) {
  delay = [0, 5, 15, 30][lateness]
  shifts = drive(drafts, delay)
  var office = office_with([])
  for number in 0..=4 {
    office.set_up(["VILLAGE v{number} a-key-that-is-long-enough"])
  }

  office.set_up([
    "BOX green 10000",
    "TRIP t0 blue depot@08:00 v0@08:30",
    "TRIP feeder red depot@07:35 oak@07:40",
    "TRIP home green v1@20:00 v2@20:10 v3@20:20 v4@20:30 depot@21:00",
  ])

  planned = shifts.filter(shift => not shift.is_added_after_call)
  for shift in planned {
    office.set_up([shift.request(), shift.message("sent{shift.number}")])
  }

  expect office.call("red", "feeder").size == planned.size

  expect office.call_at(model.clock(8 * 60 + delay), "blue", "t0") == []
  for shift in shifts {
    if shift.is_added_after_call { office.set_up([shift.request()]) }
  }

  for shift in planned {
    expect office.reports("sent{shift.number}") == (shift.delay > 0)
  }

  // As the day goes on, each new feeder makes the depot forget what it can.
  for shift in shifts {
    (id, now) = ("new{shift.number}", shift.ends - 9)
    office.now = at(model.clock(now))
    office.set_up([
      "TRIP {id} red depot@{model.clock(now)} oak@{model.clock(now + 1)}",
      shift.message(id),
    ])
    expect office.reports(id) == (shift.delay > 0)

    // However late the trip is, it's given the message, for the time that it will really be there.
    slip = office.ask_as("red", "CALL {id}").lines().first_where(it => it.starts_with("{id} "))
    expect slip?.contains(",t{shift.number}@{model.clock(shift.ends - 3 + shift.delay)}>") == true
  }
}

// ## Trips that could have been forgotten

test "a copy that misses its transfer is reported, even if a BOX comes after its first trip's end" {
  var office = office_with([
    "TRIP a blue depot@08:00 ash@08:15",
    "TRIP r red depot@08:00 oak@08:15/08:20 depot@08:30",
    "TRIP s red ash@09:05 elm@09:20/09:30 depot@10:00",
    send_request("m1", "elm 12:00", 10),
  ])
  expect office.call_reply_at("07:55", "blue", "a")
    == ["OK 1", "m1 elm 10 11:00 a@08:00>ash,s@09:05>elm s@09:30>depot"]
  for (clock, bus, trip) in [("08:45", "red", "r"), ("08:50", "blue", "a")] {
    _ = office.call_at(clock, bus, trip)
  }

  expect office.ask("STRANDED") == "OK 0"
  office.now = at("09:16")
  if each(true, false) { office.set_up(["BOX green 1000"]) }
  office.set_up(["CANCEL r"])
  expect office.ask("STRANDED") == "OK 1\nm1 elm 12:00 held_up"
}

test "a copy that made its transfer isn't reported because the trip that delayed it was forgotten" {
  var office = office_with([
    "TRIP w red depot@08:00 oak@08:10",
    "TRIP y red oak@08:20 ash@08:30",
    "TRIP x red ash@08:35 elm@08:40",
    "TRIP a blue depot@08:50 ash@08:55",
    "TRIP home green elm@11:00 depot@12:00",
  ])
  expect office.call_at("08:45", "red", "w") == []
  office.set_up([send_request("m1", "elm 12:00", 10)])
  expect office.ask_as("blue", "CALL a").contains(" a@08:50>ash,x@09:15>elm ")

  // Without y, w would still have held x up until 09:00.
  office.now = at("09:25")
  if each(true, false) { office.set_up(["BOX green 1000"]) }
  office.set_up(["CANCEL y"])
  expect office.ask("STRANDED") == "OK 0"
}

type Gap = Int where 0 <= it <= 3

// A bus's trips last ten minutes each, and it calls for the first up to an hour late.
data Duty { has_extra_trip: Bool, layover: Gap, earliness: Gap }

// Its trips go from the depot to `end`, by 08:45 at the latest.
fn Duty.trips(self, bus: Str, end: Str) -> List<Text> {
  if not @has_extra_trip { return ["TRIP {bus}1 {bus} depot@08:00 {end}@08:10"] }
  departs = 8 * 60 + [10, 15, 20, 35][@layover]
  [
    "TRIP {bus}1 {bus} depot@08:00 oak@08:10",
    "TRIP {bus}2 {bus} oak@{model.clock(departs)} {end}@{model.clock(departs + 10)}",
  ]
}

fn Duty.calls_at(self) -> Moment { at("09:00") - [0m, 10m, 15m, 40m][@earliness] }

fn Office.is_held_up(edit self) -> Bool { @ask("STRANDED").ends_with(" held_up") }

test "whatever moves a trip, a copy is held up just as in a depot that has forgotten nothing" (
  blue: Duty,
  red: Duty,
  wait: Gap,
  is_sent_late: Bool,
) {
  // m1 leaves on the blue bus, and changes onto the red one at ash.
  departs = 8 * 60 + [50, 55, 65, 75][wait]
  var office = office_with([
    "TRIP red3 red ash@{model.clock(departs)} elm@{model.clock(departs + 5)}",
    "TRIP blue4 blue depot@10:00 oak@10:10",
    "TRIP red4 red depot@10:00 oak@10:10",
    "TRIP home green elm@15:00 depot@16:00",
    "VILLAGE fir a-key-that-is-long-enough",
    send_request("m1", "elm 12:00", 1),
  ])
  for request in blue.trips("blue", "ash") + red.trips("red", "fir") { office.set_up([request]) }
  has_route = not blue.has_extra_trip or blue.layover > 0  // A transfer takes five minutes.
  if not is_sent_late { expect office.call("blue", "blue1").has("m1") == has_route }
  calls: List<(Moment, Name)> = [(red.calls_at(), "red"), (blue.calls_at(), "blue")]
  for (time, bus) in calls.sorted_by(it => it.0) {
    office.now = time
    _ = office.call(bus, "{bus}1")
  }

  for minutes in [11, 16, 26, 36, 51] {
    office.now = at("09:00") + minutes * 1m
    var tidy = copy office
    tidy.set_up(["BOX green 1000"])
    for (bus, request) in moves {
      var one = copy tidy, other = copy office
      if one.ask_as(bus, request) == "ERR no_trip" { continue }
      _ = other.ask_as(bus, request)
      expect (request, one.is_held_up()) == (request, other.is_held_up())
    }
  }
}

const moves: List<(Name, Text)> = [
  ("blue", "CANCEL blue2"),
  ("blue", "CALL blue4 back"),
  ("red", "CANCEL red1"),
  ("red", "CANCEL red2"),
  ("red", "CALL red4 back"),
]
