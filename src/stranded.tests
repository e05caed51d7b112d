import ./helpers {
  at, key_of, office_with, office_with_two_changes, office_with_two_trips, receipt_request,
  send_request,
}

test "a message is reported with the reason that it has no timely route" {
  var office = office_with([
    "TRIP t1 blue depot@08:00 ash@09:00/09:05 depot@10:00",
    "TRIP t2 red depot@08:00 elm@09:00/09:04 depot@10:00",
    send_request("just-in-time", "ash 09:00", 10),
    send_request("late", "ash 08:59", 10),
    send_request("too-large", "ash 12:00", 1001),
    send_request("no-bus", "oak 12:00", 10),
    send_request("no-way-back", "elm 12:00", 10),
  ])
  expect office.ask("STRANDED") == """
    OK 4
    late ash 08:59 late 09:00
    no-bus oak 12:00 no_route
    no-way-back elm 12:00 no_return
    too-large ash 12:00 no_route
    """
}

test "the report follows the timetable and the clock" {
  var office = office_with([send_request("m1", "ash 12:00", 10)])
  stranded = "OK 1\nm1 ash 12:00 no_route"
  expect office.ask("STRANDED") == stranded
  office.set_up(["TRIP t1 blue depot@08:00 ash@09:00/09:05 depot@10:00"])
  expect office.ask("STRANDED") == "OK 0"
  if each(true, false) { office.set_up(["CANCEL t1"]) } else { office.now = at("08:01") }
  expect office.ask("STRANDED") == stranded
}

test "room goes to the earliest deadline that can be met, and then to the first to come" {
  var office = office_with([
    "TRIP t1 blue depot@08:00 ash@09:00/09:05 depot@10:00",
    send_request("hopeless", "ash 08:00", 500),
    send_request("z-first", "ash 12:00", 500),
    send_request("second", "ash 12:00", 500),
    send_request("urgent", "ash 10:00", 500),
  ])
  expect office.ask("STRANDED") == "OK 2\nhopeless ash 08:00 no_route\nsecond ash 12:00 no_route"
}

test "receipts need room too" {
  var office = office_with([
    "BOX red 255",
    "TRIP out blue depot@08:00 ash@09:00",
    "TRIP back red ash@10:00 depot@11:00",
    send_request("m1", "ash 12:00", 1),
    send_request("m2", "ash 12:00", 1),
  ])
  expect office.ask("STRANDED") == "OK 1\nm2 ash 12:00 no_return"
  office.set_up(["BOX red 256"])
  expect office.ask("STRANDED") == "OK 0"
}

test "a late message is still sent, and is reported until its receipt comes" {
  var office = office_with([
    "TRIP t1 blue depot@08:00 ash@09:00/09:05 depot@10:00",
    send_request("m1", "ash 08:30", 1),
    send_request("m2", "ash 09:00", 1),
  ])
  expect office.call("blue", "t1") == ["m1", "m2"]
  expect office.ask("STRANDED") == "OK 1\nm1 ash 08:30 late 09:00"
  office.set_up([receipt_request("m1", "ash", "x", key_of("ash"))])
  expect office.ask("STRANDED") == "OK 0"
}

test "a copy whose connection is canceled is reported, and replaced once it's overdue" {
  var office = office_with([
    "TRIP t1 blue depot@08:00 ash@09:00/09:05 depot@09:30",
    "TRIP t2 red ash@09:10 elm@09:30/09:35 depot@10:00",
    "TRIP t3 blue depot@10:30 elm@11:00/11:05 depot@11:30",
    "TRIP t4 green depot@11:30 elm@12:00/12:05 depot@13:00",
    send_request("m1", "elm 13:00", 1),
    send_request("m2", "ash 13:00", 1),
  ])
  expect office.call("blue", "t1") == ["m1", "m2"]
  office.set_up(["CANCEL t2"])
  expect office.call_at("10:25", "blue", "t3") == []
  expect office.ask("STRANDED") == "OK 1\nm1 elm 13:00 canceled"

  office.set_up([receipt_request("m2", "ash", "x", key_of("ash"))])
  expect office.call_at("11:25", "green", "t4") == ["m1"]
  expect office.ask("STRANDED") == "OK 0"
}

test "a copy whose way back is canceled isn't reported, and keeps its due time" {
  var office = office_with([
    "TRIP a blue depot@08:00 ash@09:00",
    "TRIP r red ash@15:00 depot@16:00",
    send_request("m1", "ash 12:00", 10),
  ])
  expect office.call_at("07:55", "blue", "a") == ["m1"]
  office.set_up(["CANCEL r", "TRIP g green depot@10:00 ash@10:30/10:40 depot@11:10"])
  expect office.call_reply_at("09:55", "green", "g") == ["OK 0"]
  expect office.ask("STRANDED") == "OK 0"
  expect office.ask("STATUS m1") == "OK sent 1 17:00"
}

test "a copy is reported once a late call means that it'll miss a transfer or its deadline" {
  var office = office_with([
    "TRIP t1 blue depot@08:00 ash@09:00/09:05 depot@10:00",
    "TRIP t2 red ash@09:20 elm@10:00/10:05 depot@12:00",
    send_request("m1", "ash 09:30", 1),
    send_request("m2", "elm 13:00", 1),
  ])
  expect office.call("blue", "t1") == ["m1", "m2"]
  for (clock, report) in [
    ("08:15", "OK 0"),
    ("08:16", "OK 1\nm2 elm 13:00 held_up"),
    ("08:30", "OK 1\nm2 elm 13:00 held_up"),
    ("08:31", "OK 2\nm1 ash 09:30 held_up\nm2 elm 13:00 held_up"),
  ] {
    expect office.call_at(clock, "blue", "t1") == ["m1", "m2"]
    expect office.ask("STRANDED") == report
  }
}

test "a copy is reported if the bus that it changes onto can't start that trip in time" {
  var office = office_with([
    "TRIP a blue depot@08:00 ash@08:30",
    "TRIP b blue ash@08:35 oak@08:45 elm@09:00/09:05 depot@10:00",
    "TRIP feeder red depot@08:00 oak@08:10",
    send_request("m1", "elm 09:00", 1),
  ])
  expect office.call("red", "feeder") == ["m1"]
  (clock, report) = each(("08:00", "OK 0"), ("08:01", "OK 1\nm1 elm 09:00 held_up"))
  expect office.call_at(clock, "blue", "a") == []
  expect office.ask("STRANDED") == report
}

test "a message whose copy was held up isn't reported once a timely one has replaced it" {
  var office = office_with([
    "TRIP t1 blue depot@08:00 ash@08:30",
    "TRIP t2 red ash@08:35 elm@09:00/09:05 depot@09:30",
    "TRIP t3 green depot@11:00 elm@12:00/12:05 depot@13:00",
    send_request("m1", "elm 13:00", 1),
  ])
  expect office.call("blue", "t1") == ["m1"]
  expect office.call_at("08:01", "blue", "t1") == ["m1"]
  expect office.ask("STRANDED") == "OK 1\nm1 elm 13:00 held_up"
  expect office.call_at("10:31", "green", "t3") == ["m1"]
  expect office.ask("STRANDED") == "OK 0"
}

// ## A call that's over an hour late

test "a copy whose bus is still here after an hour is reported, and nothing else changes" {
  var office = office_with_two_trips([send_request("m1", "ash 09:30", 10)])
  expect office.call_at("07:55", "blue", "a") == ["m1"]
  expect office.call_reply_at("09:01", "blue", "a") == ["ERR departed"]
  report = "OK 1\nm1 ash 09:30 held_up"
  expect office.ask("STRANDED") == report
  expect office.ask("STATUS m1") == "OK sent 1 11:10"

  office.set_up([send_request("m2", "elm 12:00", 10)])
  expect office.call_reply_at("10:15", "blue", "b")
    == ["OK 1", "m2 elm 10 13:30 b@10:20>elm b@11:40>depot"]
  expect office.ask("STRANDED") == report
  office.set_up([receipt_request("m1", "ash", "x".repeat(10), key_of("ash"))])
  expect office.ask("STRANDED") == "OK 0"
}

test "a copy that's held up is listed as canceled once its trip is" {
  var office = office_with([
    "TRIP a blue depot@08:00 ash@09:00/09:10 depot@10:10",
    send_request("m1", "ash 12:00", 10),
  ])
  expect office.call_at("07:55", "blue", "a") == ["m1"]
  expect office.call_reply_at("09:01", "blue", "a") == ["ERR departed"]
  expect office.ask("STRANDED") == "OK 1\nm1 ash 12:00 held_up"
  office.set_up(["CANCEL a"])
  expect office.ask("STRANDED") == "OK 1\nm1 ash 12:00 canceled"
  expect office.ask("STATUS m1") == "OK sent 1 11:10"
}

test "a bus that's over an hour late holds up the copies that were to change onto it" {
  var office = office_with_two_changes()
  expect office.call_reply_at("09:01", "red", "a") == ["ERR not_yours"]
  expect office.ask("STRANDED") == "OK 0"
  expect office.ask_as("blue", "CALL a back") == "ERR departed"
  expect office.ask("STRANDED") == "OK 2\nm1 oak 12:00 held_up\nm2 elm 12:00 held_up"
}

test "a copy that's given a ride on that trip afterwards is held up only by another such call" {
  var office = office_with([
    "TRIP a blue depot@08:00 ash@10:00/10:10 elm@11:00/11:10 depot@12:00",
    "TRIP r red depot@09:10 ash@09:40",
    send_request("m1", "elm 12:00", 10),
  ])
  expect office.call_at("07:55", "blue", "a") == ["m1"]
  expect office.call_reply_at("09:01", "blue", "a") == ["ERR departed"]
  office.set_up([send_request("m2", "elm 12:00", 10)])
  expect office.call_reply_at("09:05", "red", "r")
    == ["OK 1", "m2 elm 10 13:00 r@09:10>ash,a@10:10>elm a@11:10>depot"]
  expect office.ask("STRANDED") == "OK 1\nm1 elm 12:00 held_up"
  expect office.call_reply_at("09:06", "blue", "a") == ["ERR departed"]
  expect office.ask("STRANDED") == "OK 2\nm1 elm 12:00 held_up\nm2 elm 12:00 held_up"
}

test "such a call counts until an hour after the trip was to end" {
  var office = office_with([
    "TRIP a blue depot@08:00 ash@09:00",
    "TRIP r red ash@15:00 depot@16:00",
    send_request("m1", "ash 09:30", 10),
  ])
  expect office.call_reply_at("07:55", "blue", "a")
    == ["OK 1", "m1 ash 10 17:00 a@08:00>ash r@15:00>depot"]
  (clock, report) = each(("10:00", "OK 1\nm1 ash 09:30 held_up"), ("10:01", "OK 0"))
  expect office.call_reply_at(clock, "blue", "a") == ["ERR departed"]
  expect office.ask("STRANDED") == report
}

test "it doesn't count for a trip that's over, or that starts in a village, or for a way back" {
  var office = office_with([
    "TRIP a blue depot@08:00 ash@08:30",
    "TRIP b blue depot@09:00 oak@09:30",
    "TRIP on red ash@08:40 elm@09:00",
    "TRIP home green depot@08:10 oak@08:20 elm@09:10 depot@10:00",
    "BOX green 128",
    send_request("m1", "elm 12:00", 500),
  ])
  expect office.call("blue", "a") == ["m1"]
  expect office.call_at("08:55", "blue", "b back") == []
  for (clock, bus, trip, reply) in [
    ("09:15", "blue", "a", "ERR departed"),
    ("09:15", "green", "home", "ERR departed"),
    ("09:45", "red", "on", "ERR stops"),
  ] {
    expect office.call_reply_at(clock, bus, trip) == [reply]
    expect office.ask("STRANDED") == "OK 0"
  }
}
