import ./helpers { at, office_with, send_request }

const out = "TRIP out blue depot@08:00 ash@09:00"
const back_in = "TRIP in blue ash@09:10 depot@10:10"

test "a bus that's later than its layover is loaded, and its way back is planned as late" {
  var office = office_with([out, back_in, send_request("m1", "ash 12:00", 10)])
  (clock, slip) = each(
    ("08:05", "m1 ash 10 11:10 out@08:05>ash in@09:10>depot"),
    ("08:06", "m1 ash 10 11:11 out@08:06>ash in@09:11>depot"),
  )
  office.now = at(clock)
  expect office.ask_as("blue", "CALL out") == "OK 1\n{slip}"
  expect office.ask("STRANDED") == "OK 0"
}

test "a load that boards a later trip in a village keeps its room, and doesn't limit a late bus" {
  var office = office_with([
    out,
    back_in,
    "TRIP r red depot@07:40 ash@08:20",
    send_request("m0", "ash 12:00", 10),
  ])
  office.now = at("07:40")
  expect office.ask_as("red", "CALL r") == "OK 1\nm0 ash 10 11:10 r@07:40>ash in@09:10>depot"
  office.set_up([send_request("m1", "ash 12:00", 10)])
  office.now = at("08:11")
  expect office.ask_as("blue", "CALL out") == "OK 1\nm1 ash 10 11:16 out@08:11>ash in@09:16>depot"
  expect office.ask("LOADS in") == "OK 1\nash@09:10 depot@10:10 256 1000"
  expect office.ask("STATUS m0") == "OK sent 1 11:10"
}

test "a delay is passed on from trip to trip, with a pause that's no longer than the layover" {
  var office = office_with([
    "TRIP a blue depot@08:00 ash@09:00",
    "TRIP b blue ash@09:00 elm@09:30",
    "TRIP c blue elm@09:45 oak@10:00/10:10 depot@11:00",
    "TRIP r red depot@08:50 elm@09:35",
  ])
  office.now = at("08:40")
  expect office.call("blue", "a") == []
  office.set_up([send_request("m1", "oak 10:15", 10)])
  office.now = at("08:45")
  expect office.ask_as("red", "CALL r")
    == "OK 1\nm1 oak 10 12:30 r@08:50>elm,c@10:15>oak c@10:40>depot"
  expect office.ask("STRANDED") == "OK 1\nm1 oak 10:15 late 10:30"
}
