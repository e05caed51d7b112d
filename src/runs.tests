import ./helpers { at, Office, office_with, send_request }
import ./model { clock }

// If the blue bus calls for a at 08:30, it starts b at 09:05, and c at 10:05.
const shuttle: List<Text> = [
  "TRIP a blue depot@08:00 ash@08:30",
  "TRIP b blue ash@08:35 oak@09:30",
  "TRIP c blue oak@09:35 ash@09:45 elm@10:00/10:05 depot@11:00",
]

fn office_with_shuttle(requests: [Str]) -> Office {
  var office = office_with(shuttle.map(line => line[..]))
  office.set_up(requests)
  office
}

fn Office.call_late(edit self) { expect @call_at("08:30", "blue", "a") == [] }

test "a slip has the late times of a bus that's still behind, two trips later" {
  var office = office_with_shuttle(["TRIP feeder red depot@09:00 ash@09:30"])
  office.call_late()
  office.set_up([send_request("m1", "elm 10:00", 1)])
  expect office.ask_as("red", "CALL feeder")
    == "OK 1\nm1 elm 1 12:30 feeder@09:00>ash,c@10:15>elm c@10:35>depot"
}

test "a copy is reported if its bus is still behind, two trips after a late call" {
  var office = office_with_shuttle([
    "TRIP feeder red depot@08:00 ash@08:10",
    send_request("m1", "elm 10:00", 1),
  ])
  expect office.call("red", "feeder") == ["m1"]
  office.call_late()
  expect office.ask("STRANDED") == "OK 1\nm1 elm 10:00 held_up"
}

test "a bus is still late once the trip that it called for could be forgotten" {
  var office = office_with([
    "TRIP a blue depot@08:00 ash@08:30",
    "TRIP b blue ash@08:35 oak@11:00 elm@11:30/11:35 depot@12:00",
    "TRIP feeder red depot@10:00 oak@10:30",
  ])
  office.call_late()
  office.now = at("09:45")
  office.set_up([send_request("m1", "elm 11:30", 1)])
  expect office.ask("STRANDED") == "OK 1\nm1 elm 11:30 late 12:00"
  office.set_up(["BOX green 1000"])
  expect office.ask("STRANDED") == "OK 1\nm1 elm 11:30 late 12:00"

  // b is expected to end at 12:30.
  for (clock, reply) in [("12:29", "ERR exists"), ("12:30", "OK")] {
    office.now = at(clock)
    expect office.ask("TRIP a green depot@13:00 ash@14:00") == reply
  }
}

test "a call is early until the trips that an earlier one held up are expected to have ended" {
  var office = office_with_shuttle([
    "TRIP d blue depot@11:00 oak@11:05",
    "TRIP e blue oak@11:10 elm@11:30/11:35 depot@12:00",
  ])
  office.call_late()
  office.now = at("11:00")
  office.set_up([send_request("m1", "elm 11:30", 1)])
  expect office.ask("STRANDED") == "OK 1\nm1 elm 11:30 late 12:00"
  expect office.call_reply_at("11:29", "blue", "d") == ["ERR early"]
  expect office.call_at("11:30", "blue", "d") == ["m1"]
}

test "a bus that has made up the time, and says so, is loaded, and its later trips are on time again" {
  var office = office_with_shuttle([
    "TRIP d blue depot@11:00 oak@11:05",
    "TRIP e blue oak@11:10 elm@11:30/11:35 depot@12:00",
  ])
  office.call_late()
  office.now = at("11:00")
  office.set_up([send_request("m1", "elm 11:30", 1)])
  expect office.call("blue", "d back") == ["m1"]
  expect office.ask("STRANDED") == "OK 0"
  for trip in ["a", "b", "c"] {
    expect office.ask_as("blue", "CALL {trip}") == "ERR departed"
  }
}

test "a bus that's a little late on a day of back-to-back loops is that late for each" {
  var office = office_with([
    "TRIP a blue depot@08:00 ash@08:30/08:35 depot@09:00",
    "TRIP b blue depot@09:00 ash@09:30/09:35 depot@10:00",
    "TRIP c blue depot@10:00 elm@10:30/10:35 depot@11:00",
  ])
  expect office.call_at("08:01", "blue", "a") == []
  office.set_up([send_request("m1", "ash 09:30", 1), send_request("m2", "elm 10:30", 1)])
  expect office.ask("STRANDED") == "OK 2\nm1 ash 09:30 late 09:31\nm2 elm 10:30 late 10:31"
}

// ## Against a bus that just drives its trips in turn

type Choice = Int where 0 <= it <= 3
type Layover = Int where 0 <= it <= 4
data Draft { layover: Layover, length: Choice, is_added_after_call: Bool }

// A trip from the village before `number` to that one, which picks up at oak just before it ends.
data Shift { number: Int, departs: Int, ends: Int, delay: Int, is_added_after_call: Bool }

fn Shift.request(self) -> Text {
  stops = "v{@number - 1}@{clock(@departs)} oak@{clock(@ends - 3)} v{@number}@{clock(@ends)}"
  "TRIP t{@number} blue {stops}"
}

// A message that's on time only if this trip is.
fn Shift.message(self, id: Str) -> Text { send_request(id, "v{@number} {clock(@ends)}", 1) }

// The bus is due to end its first trip at 08:30, and does so `delay` minutes late.
fn drive(drafts: [Draft], delay: Int) -> List<Shift> {
  var due = 8 * 60 + 30, free = due + delay, shifts = List<Shift>()
  for index, draft in drafts {
    (layover, length) = ([0, 3, 5, 10, 25][draft.layover], [10, 40, 70, 100][draft.length])
    departs = due + layover
    starts = max(departs, free + min(layover, 5))
    shifts.push(Shift {
      number: index + 1,
      departs,
      ends: departs + length,
      delay: starts - departs,
      is_added_after_call: draft.is_added_after_call,
    })

    due = departs + length
    free = starts + length
  }

  shifts
}

fn Office.reports(edit self, id: Str) -> Bool { @ask("STRANDED").contains("\n{id} ") }

test "after a late call, each trip takes messages at its real times, and just the late are reported" (
  drafts: [Draft; 4],
  lateness: Choice,
) {
  delay = [0, 5, 15, 30][lateness]
  shifts = drive(drafts, delay)
  var office = office_with([])
  for number in 0..=4 {
    office.set_up(["VILLAGE v{number} a-key-that-is-long-enough"])
  }

  office.set_up([
    "BOX green 10000",
    "TRIP t0 blue depot@08:00 v0@08:30",
    "TRIP feeder red depot@07:35 oak@07:40",
    "TRIP home green v1@20:00 v2@20:10 v3@20:20 v4@20:30 depot@21:00",
  ])

  planned = shifts.filter(shift => not shift.is_added_after_call)
  for shift in planned {
    office.set_up([shift.request(), shift.message("sent{shift.number}")])
  }

  expect office.call("red", "feeder").size == planned.size

  expect office.call_at(clock(8 * 60 + delay), "blue", "t0") == []
  for shift in shifts {
    if shift.is_added_after_call { office.set_up([shift.request()]) }
  }

  for shift in planned {
    expect office.reports("sent{shift.number}") == (shift.delay > 0)
  }

  // As the day goes on, each new feeder makes the depot forget what it can.
  for shift in shifts {
    (id, now) = ("new{shift.number}", shift.ends - 9)
    office.now = at(clock(now))
    office.set_up(["TRIP {id} red depot@{clock(now)} oak@{clock(now + 1)}", shift.message(id)])
    expect office.reports(id) == (shift.delay > 0)

    // However late the trip is, it's given the message, for the time that it will really be there.
    slip = office.ask_as("red", "CALL {id}").lines().first_where(it => it.starts_with("{id} "))
    expect slip?.contains(",t{shift.number}@{clock(shift.ends - 3 + shift.delay)}>") == true
  }
}
