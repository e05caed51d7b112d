import ./helpers { at, Office, office_with, send_request }

// If the blue bus calls for a at 08:30, it starts b at 09:00, and can't start c until 09:55.
const shuttle: List<Text> = [
  "TRIP a blue depot@08:00 ash@08:30",
  "TRIP b blue ash@08:35 oak@09:30",
  "TRIP c blue oak@09:35 ash@09:45 elm@10:00/10:05 depot@11:00",
]

fn office_with_shuttle(requests: [Str]) -> Office {
  var office = office_with(shuttle.map(line => line[..]))
  office.set_up(requests)
  office
}

fn Office.call_late(edit self) {
  @now = at("08:30")
  expect @call("blue", "a") == []
}

test "no message counts on a trip that a late bus is still behind for, two trips later" {
  var office = office_with_shuttle(["TRIP feeder red depot@09:00 ash@09:30"])
  office.call_late()
  office.set_up([send_request("m1", "elm 10:00", 1)])
  expect office.call("red", "feeder") == []
}

test "a copy is reported if its bus is still behind, two trips after a late call" {
  var office = office_with_shuttle([
    "TRIP feeder red depot@08:00 ash@08:10",
    send_request("m1", "elm 10:00", 1),
  ])
  expect office.call("red", "feeder") == ["m1"]
  office.call_late()
  expect office.ask("STRANDED") == "OK 1\nm1 elm 10:00 held_up"
}

test "a bus is still late once the trip that it called for could be forgotten" {
  var office = office_with([
    "TRIP a blue depot@08:00 ash@08:30",
    "TRIP b blue ash@08:35 oak@11:00 elm@11:30/11:35 depot@12:00",
    "TRIP feeder red depot@10:00 oak@10:30",
  ])
  office.call_late()
  office.now = at("09:45")
  office.set_up([send_request("m1", "elm 11:30", 1)])
  expect office.ask("STRANDED") == "OK 1\nm1 elm 11:30 no_route"
  office.set_up(["BOX green 1000"])
  expect office.ask("STRANDED") == "OK 1\nm1 elm 11:30 no_route"
}
