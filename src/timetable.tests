import sim
import ./commands
import ./units { show_time }
import ./helpers { at, key_of, office_with, receipt_request, send_request }

test "a trip has a leg between each stop and the next, and a bus may wait at a stop" {
  var office = office_with(["TRIP t1 blue depot@08:00 ash@09:00/09:10 depot@10:00"])
  expect office.ask("LOADS t1")
    == "OK 2\ndepot@08:00 ash@09:00 0 1000\nash@09:10 depot@10:00 0 1000"
}

test "a rejected request is told why" {
  var office = office_with(["TRIP t1 blue depot@08:00 ash@09:00"])
  for (request, rejection) in [
    ("", "syntax"),
    ("VILLAGE fir short", "syntax"),
    ("VILLAGE depot a-key-that-is-long-enough", "exists"),
    ("LOADS t2", "no_trip"),
    ("TRIP t2 red depot ash@09:00", "syntax"),
    ("TRIP t2 red depot@25:00 ash@09:00", "syntax"),
    ("TRIP t2 pink depot@08:00 ash@09:00", "no_bus"),
    ("TRIP t2 red depot@08:00 fir@09:00", "no_village"),
    ("TRIP t2 red depot@08:00", "stops"),
    ("TRIP t2 red ash@08:00 ash@09:00", "stops"),
    ("TRIP t2 red ash@08:00 depot@09:00 elm@10:00", "stops"),
    ("TRIP t2 red depot@08:00 ash@08:00", "times"),
    ("TRIP t2 red depot@08:00 ash@09:00/08:59 elm@10:00", "times"),
    ("TRIP t2 red depot@07:29 ash@09:00", "times"),
    ("TRIP t2 red depot@08:00 ash@2072-03-01T09:00:00Z", "times"),
    ("TRIP t1 blue depot@08:00 ash@09:01", "exists"),
    ("TRIP t1 red depot@08:00 ash@09:00", "exists"),
  ] {
    expect (request, office.ask(request)) == (request, "ERR {rejection}")
  }
}

test "a trip can be sent again" {
  request = "TRIP t1 blue depot@08:00 ash@09:00"
  expect office_with([request, request]).state.timetable.leg_count == 1
}

test "a bus can't be on two trips at once, but one may start as another ends" {
  var office =
    office_with(["TRIP t1 blue depot@09:00 ash@10:00", "TRIP t2 blue ash@12:00 elm@13:00"])
  for (from, to) in [
    ("08:00", "09:01"),
    ("09:59", "11:00"),
    ("09:10", "09:20"),
    ("08:00", "14:00"),
  ] {
    expect office.ask("TRIP t3 blue ash@{from} oak@{to}") == "ERR overlap"
  }

  office.set_up(["TRIP t3 blue ash@10:00 oak@12:00", "TRIP t4 red ash@08:00 oak@14:00"])
}

test "the depot refuses a village or a bus that's over its quota, but can still change one" {
  var office = office_with([])
  for n in 3..1_000 {
    office.set_up(["BOX b{n} 1", "VILLAGE v{n} a-key-that-is-long-enough"])
  }

  expect office.ask("BOX pink 1") == "ERR quota"
  expect office.ask("VILLAGE fir a-key-that-is-long-enough") == "ERR quota"
  office.set_up(["BOX blue 2", "VILLAGE ash a-key-that-is-long-enough"])
}

test "a canceled trip frees its bus, but not its name" {
  var office = office_with(["TRIP t1 blue depot@08:00 ash@09:00", "CANCEL t1", "CANCEL t1"])
  expect office.ask("CANCEL t2") == "ERR no_trip"
  expect office.ask("LOADS t1") == "ERR canceled"
  expect office.ask("TRIP t1 blue depot@08:00 ash@09:00") == "ERR exists"
  office.set_up(["TRIP t2 blue depot@08:10 ash@09:10"])
}

test "a new capacity applies to the trips that the bus already has" {
  var office = office_with([
    "TRIP t1 blue depot@08:00 ash@09:00",
    "TRIP t2 red depot@08:00 elm@09:00",
    "BOX blue 50",
  ])
  expect office.ask("LOADS t1").ends_with(" 0 50")
  expect office.ask("LOADS t2").ends_with(" 0 1000")
}

test "a trip is forgotten an hour after it ends" {
  var office = office_with(["TRIP t1 blue depot@08:00 ash@09:00 elm@09:30"])
  office.now = at("10:30")
  expect office.ask("TRIP t1 blue elm@11:00 depot@12:00") == "ERR exists"
  office.now = at("10:31")
  office.set_up(["TRIP t1 blue elm@11:00 depot@12:00"])
  expect office.state.timetable.leg_count == 1
}

test "a loaded trip that was forgotten while the clock was fast can't be loaded all over again" {
  request = "TRIP t1 blue depot@08:00 ash@09:00/09:05 depot@10:00"
  var office = office_with([request, send_request("m1", "ash 13:00", 1000)])
  expect office.call("blue", "t1") == ["m1"]
  office.now += 24h
  office.set_up(["BOX red 1000"])
  office.now -= 24h
  office.set_up([send_request("m2", "ash 13:00", 1000)])
  expect office.ask(request) == "ERR exists"
  office.set_up([request.replace("t1", "t2")])
  expect office.call("blue", "t2") == ["m2"]
}

type Step = clock_ahead | clock_back | wait | set_box | add_trip | add_short_trip | send | call

test "whatever the clock does, a trip has room booked for all that's on its manifest" {
  simulate(() => {
    var office = office_with(["TRIP home red elm@22:00 ash@22:10 depot@23:00"])
    for number in 0..40 {
      match sim.one_of(Step.all) {
        :clock_ahead => office.now = at(sim.one_of(["10:01", "12:00"]))
        :clock_back => office.now = at("07:30")
        :wait => office.now += 35m
        :set_box => office.set_up(["BOX green 1000"])
        :add_trip => _ = office.ask("TRIP t1 blue depot@08:00 ash@08:30 elm@09:00")
        :add_short_trip => _ = office.ask("TRIP t1 blue depot@07:50 ash@08:20")
        :send =>
          office.set_up([send_request("m{number}", sim.one_of(["ash 09:00", "elm 09:00"]), 400)])
        :call => {
          slips = office.ask_as("blue", "CALL t1").lines()[1..].size
          if slips > 0 {
            expect office.ask("LOADS t1").lines()[1].ends_with(" {400 * slips} 1000")
          }
        }
      }
    }
  })
}

test "a late call that an earlier release saved is passed on, and its copies are reported" {
  var office = office_with([
    "TRIP a blue depot@08:00 ash@08:30",
    "TRIP b blue ash@08:35 oak@08:45",
    "TRIP c blue oak@08:50 elm@09:00/09:05 depot@10:00",
    "TRIP feeder red depot@08:00 oak@08:10",
    send_request("m1", "elm 09:00", 1),
  ])
  expect office.call("red", "feeder") == ["m1"]
  _ = office.state.timetable.trips.update("a", trip => trip.mark_called(at("08:03")))

  commands.upgrade(edit office.state)
  expect ["a", "b", "c"].map(id => office.state.timetable.trip(id).delay()) == [3m, 3m, 3m]
  expect office.ask("STRANDED") == "OK 1\nm1 elm 09:00 held_up"
}

test "a transfer's trips are kept until the receipt is due, even if an earlier release planned it" {
  var office = office_with([
    "TRIP a blue depot@08:00 ash@08:30",
    "TRIP b red ash@08:35 elm@09:00",
    "TRIP home green elm@15:00 depot@16:00",
    send_request("m1", "elm 12:00", 1),
  ])
  expect office.call("blue", "a") == ["m1"]
  if each(true, false) {
    office.state.timetable.kept_for_transfers.clear()
    commands.upgrade(edit office.state)
  }

  for (clock, reply) in [("17:00", "ERR exists"), ("17:01", "OK")] {
    office.now = at(clock)
    expect office.ask("TRIP a blue depot@18:00 ash@18:30") == reply
    expect office.ask("TRIP b red ash@18:35 elm@19:00") == reply
  }

  commands.upgrade(edit office.state)
  expect office.state.timetable.kept_for_transfers.size() == 0
}

test "a transfer's trips limit their boxes until the receipt is due, even if it comes sooner" {
  var office = office_with([
    "TRIP a blue depot@08:00 ash@08:30",
    "TRIP r red ash@08:35 elm@09:00",
    "TRIP g green elm@15:00 depot@16:00",
    send_request("m1", "elm 12:00", 10),
  ])
  expect office.call_reply_at("07:55", "blue", "a")
    == ["OK 1", "m1 elm 10 17:00 a@08:00>ash,r@08:35>elm g@15:00>depot"]
  office.now = at("16:00")
  office.set_up([receipt_request("m1", "elm", "x".repeat(10), key_of("elm"))])
  for (clock, reply) in [("17:00", "ERR loaded"), ("17:01", "OK")] {
    office.now = at(clock)
    expect office.ask("BOX blue 9") == reply
  }

  expect office.ask("LOADS a") == "ERR no_trip"
}

// ## The quota of legs

// The blue bus shuttles between ash and elm, a leg a minute, from 08:00 on a later day.
fn long_trip(id: Str, day: Int, legs: Int) -> Text {
  stops = List.filled_by(legs + 1, stop => {
    "{["ash", "elm"][stop % 2]}@{show_time(at("08:00") + day * 24h + stop * 1m)}"
  })

  "TRIP {id} blue {stops.join(" ")}"
}

test "a canceled timetable doesn't block its replacement" {
  var office = office_with([])
  for day in 1..=60 { office.set_up([long_trip("old{day}", day, 500)]) }
  for day in 1..=60 { office.set_up(["CANCEL old{day}"]) }
  for day in 1..=100 {
    expect (day, office.ask(long_trip("new{day}", day, 500))) == (day, "OK")
  }

  expect office.ask(long_trip("extra", 101, 500)) == "ERR quota"
}

test "a canceled trip is forgotten only for a trip that gets its room, and never if a slip names it" {
  var office = office_with([
    "TRIP out blue depot@08:00 ash@09:00",
    "TRIP in red ash@09:10 depot@10:10",
    send_request("empty", "ash 12:00", 0),
  ])
  expect office.call("blue", "out") == ["empty"]
  office.set_up([long_trip("a", 1, 2), long_trip("b", 2, 2), long_trip("rest", 10, 49_993)])
  office.set_up(["CANCEL out", "CANCEL in", "CANCEL a", "CANCEL b"])
  for (request, reply, forgotten) in [
    (long_trip("c", 3, 1), "OK", ""),
    (long_trip("a", 4, 1), "ERR exists", ""),
    (long_trip("d", 3, 1), "ERR overlap", ""),
    (long_trip("d", 4, 5), "ERR quota", ""),
    (long_trip("d", 4, 2), "OK", "a"),
    (long_trip("a", 5, 2), "OK", "b"),
    (long_trip("e", 6, 1), "ERR quota", "b"),
  ] {
    expect office.ask(request) == reply
    expect ["out", "in", "a", "b"].filter(id => office.ask("LOADS {id}") == "ERR no_trip").join("")
      == forgotten
  }
}
