import ./helpers { at, Office, office_with, send_request }

const morning = "TRIP t1 blue depot@08:00 ash@09:00/09:05 depot@10:00"

test "a slip has the transfers both ways, and each leg has the room booked" {
  var office = office_with([
    "TRIP t1 blue depot@08:00 ash@09:00",
    "TRIP t2 red ash@09:30 oak@10:00 elm@10:30/10:40 ash@11:30",
    "TRIP t3 blue ash@15:00 depot@16:00",
    send_request("m1", "elm 12:00", 300),
  ])
  expect office.ask_as("blue", "CALL t1")
    == "OK 1\nm1 elm 300 17:00 t1@08:00>ash,t2@09:30>elm t2@10:40>ash,t3@15:00>depot"
  expect ["t1", "t2", "t3"].map(trip => office.loads(trip)) == [[300], [300, 300, 128], [128]]
  expect office.ask("BOX red 299") == "ERR loaded"
  office.set_up(["BOX red 300"])
}

test "messages wait for the express, and those that it has no room for take the slow bus" {
  var office = office_with([
    "TRIP slow blue depot@08:00 ash@12:00/12:05 depot@16:00",
    "TRIP fast red depot@08:20 ash@09:00/09:05 depot@10:00",
    send_request("m1", "ash 13:00", 600),
    send_request("m2", "ash 13:00", 600),
  ])
  expect office.call("blue", "slow") == ["m2"]
  expect office.call("red", "fast") == ["m1"]
}

test "of two routes that arrive together, a message takes the bus that's here" {
  var office = office_with([
    "TRIP t1 blue depot@08:00 ash@09:00",
    "TRIP t2 red depot@08:10 ash@08:40",
    "TRIP t3 green ash@10:00 elm@11:00/11:05 depot@12:00",
    send_request("m1", "elm 13:00", 1),
  ])
  (bus, trip) = each(("blue", "t1"), ("red", "t2"))
  expect office.call(bus, trip) == ["m1"]
}

test "a message doesn't wait for a bus that has already been loaded" {
  var office = office_with([morning, "TRIP t2 red depot@07:50 ash@12:00/12:05 depot@16:00"])
  expect office.call("blue", "t1") == []
  office.set_up([send_request("m1", "ash 13:00", 1)])
  expect office.call("red", "t2") == ["m1"]
}

test "a second call gets the same copies, and any new messages" {
  var office = office_with([morning, send_request("m1", "ash 13:00", 100)])
  expect office.call("blue", "t1") == ["m1"]
  office.set_up([send_request("m2", "ash 13:00", 10)])
  expect office.call("blue", "t1") == ["m1", "m2"]
  expect office.loads("t1") == [110, 256]
  expect office.ask("STATUS m1") == "OK sent 1 11:00"
}

test "another copy goes only once the receipt is overdue" {
  var office = office_with([
    morning,
    "TRIP t2 red depot@11:30 ash@12:00/12:05 depot@13:00",
    send_request("m1", "ash 13:00", 1),
  ])
  expect office.call("blue", "t1") == ["m1"]
  expect office.call_at("11:00", "red", "t2") == []
  expect office.ask("STATUS m1") == "OK sent 1 11:00"
  office.now += 1ms
  expect office.ask("STATUS m1") == "OK overdue 1 11:00"
  expect office.call("red", "t2") == ["m1"]
  expect office.ask("STATUS m1") == "OK sent 2 14:00"
}

test "a late bus isn't given a transfer that it would miss, and its receipts are due later" {
  var office = office_with([
    morning,
    "TRIP t2 red ash@09:20 elm@10:00/10:05 depot@12:00",
    send_request("m1", "ash 13:00", 1),
    send_request("m2", "elm 13:00", 1),
  ])
  expect office.call_reply_at("08:16", "blue", "t1")
    == ["OK 1", "m1 ash 1 11:16 t1@08:16>ash t1@09:21>depot"]
}

// The blue bus has two trips close together, and a box's worth of messages for each.
fn office_with_two_full_trips() -> Office {
  office_with([
    "TRIP a blue depot@08:00 ash@08:15/08:20 depot@08:40",
    "TRIP b blue depot@08:45 elm@09:00/09:05 depot@09:25",
    send_request("for-ash", "ash 13:00", 1000),
    send_request("for-elm", "elm 13:00", 1000),
  ])
}

test "a box isn't loaded for the next trip until a late one is expected back" {
  var office = office_with_two_full_trips()
  expect office.call_at("08:50", "blue", "a") == ["for-ash"]
  expect office.ask_as("blue", "CALL b") == "ERR early"
  office.now = at("09:30") - 1ms
  expect office.ask_as("blue", "CALL b") == "ERR early"
  expect office.call_reply_at("09:30", "blue", "b")
    == ["OK 1", "for-elm elm 1000 11:10 b@09:30>elm b@09:50>depot"]
}

test "a box that's loaded for one trip isn't loaded for an earlier one too" {
  var office = office_with_two_full_trips()
  expect office.call_at(each("08:40", "08:50"), "blue", "b") == ["for-elm"]
  expect office.ask_as("blue", "CALL a") == "ERR overlap"
  expect office.call("blue", "b") == ["for-elm"]
}

test "a bus that called on time, but is still here, isn't loaded for its next trip" {
  var office = office_with_two_full_trips()
  expect office.call("blue", "a") == ["for-ash"]
  expect office.call_reply_at("08:01", "blue", "b") == ["ERR early"]
  expect office.call_at("08:40", "blue", "b") == ["for-elm"]
}

test "a bus that says it's back is loaded, once it could have left its last stop" {
  var office = office_with_two_full_trips()
  expect office.call_at("07:55", "blue", "a") == ["for-ash"]
  expect office.call_reply_at("08:20", "blue", "b back") == ["ERR early"]
  office.now = each(at("08:20") + 1ms, at("08:35"))
  expect office.ask_as("blue", "CALL b") == "ERR early"
  expect office.ask_as("blue", "CALL b back")
    == "OK 1\nfor-elm elm 1000 10:25 b@08:45>elm b@09:05>depot"
  expect office.ask("STATUS for-ash") == "OK sent 1 09:40"

  if each(true, false) { office.set_up(["CANCEL b"]) }
  expect office.ask_as("blue", each("CALL a", "CALL a back")) == "ERR departed"
}

test "a bus that didn't say it was back gets an overlap for its earlier trip" {
  var office = office_with_two_full_trips()
  expect office.call_at("07:55", "blue", "a") == ["for-ash"]
  expect office.call_at("08:40", "blue", "b") == ["for-elm"]
  expect office.call_reply_at("08:41", "blue", "a") == ["ERR overlap"]
}

test "a trip that's over takes no new load, though it was expected at a stop later on" {
  var office = office_with([
    "TRIP a blue depot@08:00 ash@08:30 elm@08:40/08:45 depot@09:00",
    "TRIP b blue depot@09:30 oak@10:00",
    "TRIP r red depot@09:05 ash@09:10",
  ])
  expect office.call_at("08:50", "blue", "a") == []
  office.set_up([send_request("m1", "elm 12:00", 10)])
  expect office.ask("STRANDED") == "OK 0"
  expect office.call_at("09:00", "blue", "b back") == []
  expect office.call("red", "r") == []
  expect office.ask("STRANDED") == "OK 1\nm1 elm 12:00 no_route"
}

test "a trip that's added after the bus said it was back isn't over" {
  var office = office_with([morning, "TRIP t2 blue depot@10:30 ash@11:00"])
  expect office.call_at("09:50", "blue", "t2 back") == []
  office.set_up(["TRIP extra blue depot@10:00 elm@10:10 depot@10:20"])
  expect office.ask_as("blue", each("CALL t2", "CALL t2 back")) == "ERR early"
  expect office.call("blue", "extra") == []
}

test "a trip that's added ahead of one that's already loaded gets no load" {
  var office = office_with([morning, send_request("m1", "ash 13:00", 1000)])
  expect office.call("blue", "t1") == ["m1"]
  office.set_up([
    "TRIP extra blue depot@07:35 elm@07:40/07:45 depot@07:50",
    send_request("m2", "elm 13:00", 1000),
  ])
  expect office.ask_as("blue", "CALL extra") == "ERR overlap"
  expect office.ask("STRANDED") == "OK 1\nm2 elm 13:00 no_route"
}

test "a late trip fills its box, since the next trip's load goes late with that trip" {
  var office = office_with([
    "TRIP a blue depot@08:00 ash@08:30",
    "TRIP b blue ash@08:35 oak@08:45 elm@09:00",
    "TRIP feeder red depot@08:00 oak@08:10",
    "TRIP back green elm@09:30 ash@10:00 depot@11:00",
    send_request("m1", "elm 13:00", 1000),
  ])
  expect office.call("red", "feeder") == ["m1"]  // It's on b from 08:45.
  office.set_up([send_request("m2", "ash 13:00", 1000)])
  expect office.call_at(each("08:15", "08:16"), "blue", "a") == ["m2"]
  expect office.loads("a") == [1000] and office.loads("b") == [0, 1000]
}

test "a message changes onto a trip at the time that its bus can get there" {
  var office = office_with([
    "TRIP a blue depot@08:00 ash@08:30",
    "TRIP b blue ash@08:35 oak@08:45 elm@09:00/09:05 depot@10:00",
    "TRIP feeder red depot@08:20 oak@08:30",
  ])
  (clock, boards) = each(("08:00", "08:45"), ("08:05", "08:50"), ("08:06", "08:51"))
  expect office.call_at(clock, "blue", "a") == []
  office.set_up([send_request("m1", "elm 13:00", 1)])
  expect office.ask_as("red", "CALL feeder").contains(" feeder@08:20>oak,b@{boards}>elm ")
}

test "a bus that called late is still late when another bus's messages change onto it" {
  var office = office_with([
    "TRIP t1 blue depot@08:00 ash@09:00 elm@10:00/10:05 depot@11:00",
    "TRIP t2 red depot@08:30 ash@08:45",
  ])
  expect office.call_at("08:20", "blue", "t1") == []
  office.set_up([send_request("m1", "elm 10:10", 1)])
  expect office.ask_as("red", "CALL t2")
    == "OK 1\nm1 elm 1 12:20 t2@08:30>ash,t1@09:20>elm t1@10:25>depot"
  expect office.ask("STRANDED") == "OK 1\nm1 elm 10:10 late 10:20"
}

test "a trip doesn't get the copies of an earlier trip that had its name" {
  var office = office_with([morning, send_request("m1", "ash 13:00", 1)])
  expect office.call("blue", "t1") == ["m1"]
  office.now = at("11:01")
  office.set_up(["TRIP t1 blue depot@11:30 elm@12:00"])
  expect office.call("blue", "t1") == []
}

test "a bus calls only for its own next trip from the depot, and near its time" {
  var office = office_with([
    "TRIP t1 blue depot@08:00 ash@08:10 depot@08:20",
    "TRIP t2 blue depot@08:30 ash@09:00",
    "TRIP t3 red ash@08:00 depot@09:00",
    "TRIP t4 green depot@08:31 ash@09:00",
  ])
  expect office.ask_as("blue", "CALL t1 soon") == "ERR syntax"
  expect office.ask_as("blue", "CALL t9") == "ERR no_trip"
  expect office.ask_as("red", "CALL t1") == "ERR not_yours"
  expect office.ask_as("blue", "CALL t2") == "ERR early"
  expect office.ask_as("red", "CALL t3") == "ERR stops"
  expect office.ask_as("green", "CALL t4") == "ERR early"
  office.set_up(["CANCEL t1"])
  expect office.ask_as("blue", "CALL t1") == "ERR canceled"
  expect office.ask_as("blue", "CALL t2") == "OK 0"
  expect office.call_reply_at("09:31", "blue", "t2") == ["ERR departed"]
  expect office.ask_as("green", "CALL t4") == "OK 0"
}
