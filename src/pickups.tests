import ./helpers { at, for_oak, hello_from_ash, Office, office_with_two_trips, send_request }

test "PICKUPS has the plan for each village with an allowance, and STRANDED doesn't" {
  var office = office_with_two_trips(["ALLOW oak 100", "ALLOW ash 1001", "ALLOW elm 100"])
  expect office.ask("PICKUPS")
    == "OK 3\nash 1001 no_return\nelm 100 waiting 12:30\noak 100 no_route"
  expect office.ask("STRANDED") == "OK 0"

  office.set_up(["ALLOW oak 0", "ALLOW oak 0", "ALLOW ash 500", "VILLAGE ash a-new-key-for-ash"])
  expect office.ask("PICKUPS") == "OK 2\nash 500 waiting 10:10\nelm 100 waiting 12:30"
}

test "an allowance needs a known village, and is at most 8 MiB" {
  var office = office_with_two_trips([])
  expect office.ask("ALLOW yew 1") == "ERR no_village"
  expect office.ask("ALLOW depot 0") == "ERR no_village"
  expect office.ask("ALLOW ash 8388609") == "ERR syntax"
  expect office.ask("PICKUPS") == "OK 0"
  expect office.ask("ALLOW ash 8388608") == "OK"
}

test "a pickup is planned after every message, even a late one" {
  deadline = each("12:00", "08:00")
  var office = office_with_two_trips(["ALLOW ash 873", send_request("m1", "ash {deadline}", 10)])
  expect office.ask("PICKUPS") == "OK 1\nash 873 waiting 12:30"
  office.set_up(["ALLOW ash 872"])
  expect office.ask("PICKUPS") == "OK 1\nash 872 waiting 10:10"
}

test "a pickup books its allowance on the way back, and the next goes once that time has come" {
  var office = office_with_two_trips(["ALLOW ash 500"])
  expect office.ask("PICKUPS") == "OK 1\nash 500 waiting 10:10"
  for _ in 0..2 {
    expect office.call_reply_at("07:55", "blue", "a")
      == ["OK 1", "+ ash 500 10:10 a@08:00>ash a@09:10>depot"]
  }

  expect office.loads("a") == [0, 500]
  for (clock, plan) in [
    ("07:55", "out 10:10"),
    ("10:09", "out 10:10"),
    ("10:10", "waiting 12:30"),
  ] {
    office.now = at(clock)
    expect office.ask("PICKUPS") == "OK 1\nash 500 {plan}"
  }

  expect office.ask_as("blue", hello_from_ash) == "OK"
  expect office.call_reply_at("10:15", "blue", "b") == [
    "OK 2",
    "ash/1 elm 5 13:30 b@10:20>elm b@11:40>depot",
    "+ ash 500 12:30 b@10:20>ash b@11:10>depot",
  ]
  expect office.loads("b") == [5, 505, 628]
  expect office.ask_as("blue", "FETCH b ash/1") == "hello"
}

test "a late call's pickup returns late, even if its bus then says that it's back" {
  var office = office_with_two_trips(["ALLOW ash 500"])
  expect office.call_reply_at("08:20", "blue", "a")
    == ["OK 1", "+ ash 500 10:30 a@08:20>ash a@09:30>depot"]
  expect office.call_reply_at("10:15", "blue", "b back") == ["OK 0"]
}

test "a pickup comes back on a later trip if a receipt needs the room" {
  var office = office_with_two_trips(["ALLOW ash 873", send_request("m1", "ash 12:00", 10)])
  slip = "m1 ash 10 11:10 a@08:00>ash a@09:10>depot"
  var smaller = copy office
  smaller.set_up(["ALLOW ash 872"])
  expect smaller.call_reply_at("07:55", "blue", "a")
    == ["OK 2", slip, "+ ash 872 10:10 a@08:00>ash a@09:10>depot"]

  expect office.call_reply_at("07:55", "blue", "a")
    == ["OK 2", slip, "+ ash 873 12:30 a@08:00>ash b@11:10>depot"]
  expect office.ask("BOX blue 872") == "ERR loaded"
  expect office.call_reply_at("10:15", "blue", "b") == ["OK 0"]
}

test "a pickup leaves room for a message that's waiting for another bus" {
  var office = office_with_two_trips([
    "TRIP express red depot@08:10 ash@08:30",
    "ALLOW oak 873",
    "TRIP feeder green depot@08:00 oak@08:10/08:15 ash@08:40",
    send_request("m1", "ash 12:00", 10),
  ])
  expect office.ask_as("green", "CALL feeder")
    == "OK 1\n+ oak 873 12:30 feeder@08:00>oak feeder@08:15>ash,b@11:10>depot"
  expect office.ask_as("red", "CALL express")
    == "OK 1\nm1 ash 10 11:10 express@08:10>ash a@09:10>depot"
}

test "nothing but a raise changes a pickup that's been given" {
  var office = office_with_two_trips(["ALLOW ash 1001", "ALLOW elm 100", "ALLOW oak 100"])
  manifest = office.call_reply_at("07:55", "blue", "a")
  expect manifest == ["OK 1", "+ elm 100 12:30 a@08:00>ash,b@11:10>elm b@11:40>depot"]
  for request in ["ALLOW elm 0", "ALLOW elm 99", "ALLOW oak 0"] {
    office.set_up([request])
    expect office.call_reply_at("07:55", "blue", "a") == manifest
  }

  office.set_up(["ALLOW elm 300", "CANCEL b", "TRIP c red depot@12:40 elm@13:00/13:05 depot@13:30"])
  expect office.call_reply_at("08:30", "blue", "a") == manifest
  expect office.ask("PICKUPS") == "OK 2\nash 1001 no_route\nelm 300 out 12:30"
  expect office.ask("STRANDED") == "OK 0"
  office.now = at("12:30")
  expect office.ask("PICKUPS") == "OK 2\nash 1001 no_route\nelm 300 waiting 13:30"
}

test "villages that have had no pickup go first, by name, and then the one that has waited longest" {
  var office = office_with_two_trips(["CANCEL a", "ALLOW elm 600", "ALLOW ash 600"])
  expect office.call_reply_at("10:15", "blue", "b")
    == ["OK 1", "+ ash 600 12:30 b@10:20>ash b@11:10>depot"]
  office.set_up(["TRIP c blue depot@13:00 ash@13:30/13:40 elm@14:00/14:10 depot@15:00"])
  expect office.call_reply_at("12:55", "blue", "c")
    == ["OK 1", "+ elm 600 15:00 c@13:00>elm c@14:10>depot"]
  office.set_up(["TRIP d blue depot@15:00 ash@15:30/15:40 elm@16:00/16:10 depot@17:00"])
  expect office.call_reply_at("15:00", "blue", "d")
    == ["OK 1", "+ ash 600 17:00 d@15:00>ash d@15:40>depot"]
  office.set_up(["TRIP e blue depot@17:00 ash@17:30/17:40 elm@18:00/18:10 depot@19:00"])
  expect office.call_reply_at("17:00", "blue", "e")
    == ["OK 1", "+ elm 600 19:00 e@17:00>elm e@18:10>depot"]
}

test "a pickup is a load from the depot, though it leaves empty" {
  var office = helpers.office_with([
    "TRIP a blue depot@08:00 oak@08:10/08:15 depot@08:25",
    "TRIP b blue depot@08:30 ash@09:00",
    "TRIP home red ash@09:10 depot@10:00",
    "ALLOW ash 500",
  ])
  expect office.call_reply_at("08:30", "blue", "b")
    == ["OK 1", "+ ash 500 10:00 b@08:30>ash home@09:10>depot"]
  expect office.call_reply_at("08:30", "blue", "a") == ["ERR overlap"]
  office.set_up(["CANCEL b"])
  expect not office.state.timetable.trip("b").is_unused()
}

test "a new trip doesn't list the pickup of an old one with its id" {
  var office = office_with_two_trips(["ALLOW ash 500"])
  expect office.call_reply_at("07:55", "blue", "a")[0] == "OK 1"
  office.now = at("12:30")
  office.set_up(["TRIP a blue depot@13:00 oak@14:00"])
  expect office.call_reply_at("12:55", "blue", "a") == ["OK 0"]
}

// The blue bus was given ash's pickup on a, and its return time has come with the bus still here.
fn office_with_overdue_pickup(requests: [Str]) -> Office {
  var office = helpers.office_with([
    "TRIP a blue depot@08:00 ash@08:10/08:15 depot@08:25",
    "TRIP b blue depot@10:00 ash@10:10/10:15 depot@10:25",
    "ALLOW ash 400",
    for_oak("ash/1"),
  ])
  expect office.call_reply_at("07:55", "blue", "a") == ["OK 1", short_pickup]
  office.set_up([for_oak("ash/2")])
  office.now = at("08:30")
  office.set_up(requests)
  office
}

const short_pickup = "+ ash 400 08:25 a@08:00>ash a@08:15>depot"

test "a bus that calls again after its pickup's return time keeps that pickup, and its notices" {
  var office = office_with_overdue_pickup(["ALLOW ash {each(400, 500)}"])
  expect office.call_reply_at("08:30", "blue", "a") == ["OK 1", short_pickup]
  expect office.loads("a") == [0, 400]
  expect office.notices("blue", "a", "ash") == ["ash/1"]

  office.set_up(["ALLOW ash 400"])
  expect office.ask("PICKUPS") == "OK 1\nash 400 waiting 10:25"
  expect office.call_reply_at("09:55", "blue", "b")
    == ["OK 1", "+ ash 400 10:25 b@10:00>ash b@10:15>depot"]
  expect office.notices("blue", "b", "ash") == ["ash/2"]
}

test "that call sets no room aside for the village either, so another's pickup can have it" {
  var office = office_with_overdue_pickup([
    "TRIP r red depot@08:30 elm@08:35/08:40 depot@08:45",
    "ALLOW elm 1",
  ])
  expect office.call("red", "r") == ["+"]
  office.set_up(["TRIP on green ash@09:00 elm@09:10/09:15 depot@09:20", "ALLOW elm 700"])
  office.set_up(["ALLOW ash 700"])  // which is too much to come back on a
  expect office.call_reply_at("08:45", "blue", "a")
    == ["OK 2", short_pickup, "+ elm 700 09:20 a@08:45>ash,on@09:00>elm on@09:15>depot"]
}

test "a repeated call keeps its trip's pickup only while that's the village's latest" {
  var office = helpers.office_with([
    "TRIP a blue depot@08:00 ash@08:10/08:15 depot@08:25",
    "TRIP r red depot@08:25 ash@08:30/08:35 depot@08:40",
    "ALLOW ash 400",
  ])
  expect office.call_reply_at("07:55", "blue", "a") == ["OK 1", short_pickup]
  expect office.call_reply_at("08:25", "red", "r")
    == ["OK 1", "+ ash 400 08:40 r@08:25>ash r@08:35>depot"]
  expect office.call_reply_at("08:45", "blue", "a")
    == ["OK 1", "+ ash 400 09:10 a@08:45>ash a@09:00>depot"]
  expect office.loads("a") == [0, 800]
}

test "a new trip gets a new pickup, though the village's latest left on an old one with its id" {
  var office = office_with_overdue_pickup(["CANCEL b"])
  office.now = at("10:00")
  office.set_up(["TRIP a blue depot@10:30 ash@10:40/10:45 depot@10:55"])
  expect office.call_reply_at("10:25", "blue", "a")
    == ["OK 1", "+ ash 400 10:55 a@10:30>ash a@10:45>depot"]
}

// ## Raises

// The blue bus has been given a pickup on a, and `requests` have come since.
fn office_with_pickup(allowance: Str, requests: [Str]) -> Office {
  var office = office_with_two_trips(["ALLOW {allowance}"])
  expect office.call_reply_at("07:55", "blue", "a")[1].starts_with("+ {allowance} ")
  office.set_up(requests)
  office
}

fn ash_on_a(allowance: Int) -> Text { "+ ash {allowance} 10:10 a@08:00>ash a@09:10>depot" }

fn elm_on_a(allowance: Int) -> Text {
  "+ elm {allowance} 12:30 a@08:00>ash,b@11:10>elm b@11:40>depot"
}

test "a call raises its pickup to the village's allowance, books that once, and never lowers it" {
  var office = office_with_pickup("ash 500", ["ALLOW ash 800"])
  expect office.loads("a") == [0, 500]
  expect office.ask("PICKUPS") == "OK 1\nash 800 out 10:10"
  for allowance in [800, 800, 300, 0] {
    office.set_up(["ALLOW ash {allowance}"])
    expect office.call_reply_at("07:58", "blue", "a") == ["OK 1", ash_on_a(800)]
    expect office.loads("a") == [0, 800]
  }

  office.set_up(["ALLOW ash 900"])
  expect office.call_reply_at("07:58", "blue", "a back") == ["OK 1", ash_on_a(900)]
  expect office.loads("a") == [0, 900]
  office.set_up(["ALLOW ash 300"])
  expect office.call_reply_at("10:15", "blue", "b")
    == ["OK 1", "+ ash 300 12:30 b@10:20>ash b@11:10>depot"]
}

test "a raise is booked on the way back, even if that's another trip" {
  var office = office_with_pickup("elm 100", ["ALLOW elm 300"])
  expect office.call_reply_at("07:58", "blue", "a") == ["OK 1", elm_on_a(300)]
  expect office.loads("a") == [0, 0] and office.loads("b") == [0, 0, 300]
}

test "a call for another of a pickup's trips doesn't raise it" {
  var office = office_with_pickup("elm 100", ["ALLOW elm 300"])
  expect office.call_reply_at("10:15", "blue", "b") == ["OK 0"]
  expect office.loads("b") == [0, 0, 100]
}

test "a pickup with a ride on a canceled trip isn't raised" {
  var office = office_with_pickup("elm 100", ["ALLOW elm 300", "CANCEL b"])
  expect office.call_reply_at("07:58", "blue", "a") == ["OK 1", elm_on_a(100)]
}

test "a raised pickup takes no more notices" {
  var office = office_with_two_trips([for_oak("ash/1"), "ALLOW ash 500"])
  expect office.call_reply_at("07:55", "blue", "a") == ["OK 1", ash_on_a(500)]
  office.set_up([for_oak("ash/2"), "ALLOW ash 800"])
  expect office.call_reply_at("07:58", "blue", "a") == ["OK 1", ash_on_a(800)]
  expect office.notices("blue", "a", "ash") == ["ash/1"]
  expect office.call_reply_at("10:15", "blue", "b")[0] == "OK 1"
  expect office.notices("blue", "b", "ash") == ["ash/2"]
}

test "a refused call raises nothing, and a late one keeps the pickup's times" {
  var office = office_with_pickup("ash 500", ["ALLOW ash 800"])
  expect office.call_reply_at("07:58", "red", "a") == ["ERR not_yours"]
  expect office.loads("a") == [0, 500]
  expect office.call_reply_at("08:20", "blue", "a") == ["OK 1", ash_on_a(800)]
  office.set_up(["ALLOW ash 900"])
  expect office.call_reply_at("09:01", "blue", "a") == ["ERR departed"]
  expect office.loads("a") == [0, 800]
}

test "one call raises several pickups, and takes a new message too" {
  var office = office_with_two_trips(["ALLOW ash 200", "ALLOW elm 100", "CANCEL a"])
  expect office.call_reply_at("10:15", "blue", "b")[0] == "OK 2"
  office.set_up(["ALLOW ash 300", "ALLOW elm 150", send_request("m1", "elm 12:00", 10)])
  expect office.call_reply_at("10:18", "blue", "b") == [
    "OK 3",
    "m1 elm 10 13:30 b@10:20>elm b@11:40>depot",
    "+ ash 300 12:30 b@10:20>ash b@11:10>depot",
    "+ elm 150 12:30 b@10:20>elm b@11:40>depot",
  ]
  expect office.loads("b") == [10, 310, 578]
}

test "a raise that would overfill a box isn't made, until a later call finds room" {
  var office = office_with_pickup("ash 500", ["ALLOW ash 1001"])
  expect office.call_reply_at("07:58", "blue", "a") == ["OK 1", ash_on_a(500)]
  expect office.loads("a") == [0, 500]

  (request, allowance) = each(("ALLOW ash 1000", 1000), ("BOX blue 1001", 1001))
  office.set_up([request])
  expect office.call_reply_at("07:58", "blue", "a") == ["OK 1", ash_on_a(allowance)]
  expect office.loads("a") == [0, allowance]
  expect office.ask("BOX blue {allowance - 1}") == "ERR loaded"
}

// Oak's pickup has left on green's trip g, and comes back by red's r and then blue's a.
fn office_with_long_way_back() -> Office {
  var office = office_with_two_trips([
    "TRIP g green depot@08:00 elm@08:05 oak@08:10",
    "TRIP r red oak@08:20 ash@08:30",
    "ALLOW oak 100",
  ])
  expect office.ask_as("green", "CALL g") == oak_on_g(100)
  office
}

fn oak_on_g(allowance: Int) -> Text {
  "OK 1\n+ oak {allowance} 10:10 g@08:00>oak r@08:20>ash,a@09:10>depot"
}

test "a raise is booked on every ride back, or on none" {
  var office = office_with_long_way_back()
  office.set_up(["BOX {each("red", "blue")} 300"])
  for (allowance, booked) in [(301, 100), (300, 300)] {
    office.set_up(["ALLOW oak {allowance}"])
    expect office.ask_as("green", "CALL g") == oak_on_g(booked)
    expect ["g", "r", "a"].map(trip => office.loads(trip)) == [[0, 0], [booked], [0, booked]]
  }
}

test "a raise leaves room for the receipt of a message that goes with the same call, even late" {
  (allowance, booked) = each((872, 872), (873, 500))
  var office = office_with_pickup("ash 500", [
    "ALLOW ash {allowance}",
    send_request("m1", "ash {each("12:00", "08:00")}", 10),
  ])
  expect office.call_reply_at("07:58", "blue", "a")
    == ["OK 2", "m1 ash 10 11:10 a@08:00>ash a@09:10>depot", ash_on_a(booked)]
  expect office.loads("a") == [10, booked + 128]
}

test "a raise leaves room for a message that's waiting for another bus" {
  (allowance, booked) = each((872, 872), (873, 100))
  var office = office_with_long_way_back()
  office.set_up(["ALLOW oak {allowance}", send_request("m1", "ash 12:00", 900)])
  office.set_up(["BOX green 0"])  // so that m1 has to wait for a
  expect office.ask_as("green", "CALL g") == oak_on_g(booked)
  expect office.call_reply_at("07:55", "blue", "a")
    == ["OK 1", "m1 ash 900 11:10 a@08:00>ash a@09:10>depot"]
}

test "raises take what room there is by name, and before a new pickup does" {
  var office = office_with_two_trips(["CANCEL a", "ALLOW elm 100"])
  expect office.call_reply_at("10:15", "blue", "b")[0] == "OK 1"
  office.set_up(["ALLOW elm 200", "ALLOW ash 801"])
  elm = "+ elm 200 12:30 b@10:20>elm b@11:40>depot"
  expect office.call_reply_at("10:15", "blue", "b") == ["OK 1", elm]

  office.set_up(["ALLOW ash 100"])
  expect office.call_reply_at("10:15", "blue", "b")[0] == "OK 2"
  office.set_up(["ALLOW elm 600", "ALLOW ash 600"])
  expect office.call_reply_at("10:15", "blue", "b")
    == ["OK 2", "+ ash 600 12:30 b@10:20>ash b@11:10>depot", elm]
  expect office.loads("b") == [0, 600, 800]
}

test "a raise adds nothing to a trip that's over, or whose box has been loaded for a later one" {
  (call, has_load, booked) =
    each(("CALL next", false, 300), ("CALL next", true, 100), ("CALL next back", false, 100))
  var office = office_with_long_way_back()
  office.set_up(["TRIP next red depot@08:40 elm@09:00/09:05 depot@09:30", "ALLOW oak 300"])
  if has_load { office.set_up([send_request("m1", "elm 12:00", 1000)]) }
  office.now = at("08:35")
  expect office.ask_as("red", call).lines()[0] == if has_load { "OK 1" } else { "OK 0" }
  expect office.ask_as("green", "CALL g") == oak_on_g(booked)
  expect office.loads("r") == [booked]
}

test "a pickup isn't raised once its return time has come" {
  var office = helpers.office_with([
    "TRIP a blue depot@08:00 ash@08:10",
    "TRIP home red ash@08:15 depot@08:30",
    "ALLOW ash 500",
  ])
  expect office.call("blue", "a") == ["+"]
  office.set_up(["ALLOW ash 800"])
  (clock, booked) = each(("08:29", 800), ("08:30", 500))
  expect office.call_reply_at(clock, "blue", "a")
    == ["OK 1", "+ ash {booked} 08:30 a@08:00>ash home@08:15>depot"]
}

test "a canceled ride on the way out stops a raise too, even once its trip has been forgotten" {
  var office = helpers.office_with([
    "TRIP first red depot@07:30 oak@07:35",
    "TRIP link red ash@07:40 elm@07:50",
    "TRIP a blue depot@08:20 ash@08:25",
    "TRIP home green elm@10:00 depot@11:00",
  ])
  expect office.call_reply_at("08:20", "red", "first") == ["OK 0"]
  office.set_up(["ALLOW elm 100"])
  manifest: List<Text> = ["OK 1", "+ elm 100 11:00 a@08:20>ash,link@08:30>elm home@10:00>depot"]
  expect office.call_reply_at("08:20", "blue", "a") == manifest

  office.now = at("08:55")
  office.set_up(["ALLOW elm 300"])
  for request in ["CANCEL link", "BOX red 1000", "TRIP link red ash@09:10 elm@09:20"] {
    office.set_up([request])
    expect office.call_reply_at("08:55", "blue", "a") == manifest
  }
}
