import ./helpers { at, office_with, office_with_two_changes, send_request, twice_at_ash }

test "a slip says which visit to board, since a late bus's first can have the second's time" {
  var office = office_with([
    "{twice_at_ash} depot@09:35",
    send_request("m1", "elm 12:00", 900),
    "ALLOW ash 500",
  ])
  for clock in ["07:55", "08:30"] {
    expect office.call_reply_at(clock, "blue", "a") == [
      "OK 2",
      "m1 elm 900 10:35 a@08:00>elm a@08:50>depot",
      "+ ash 500 09:35 a@08:00>ash a#2@09:05>depot",
    ]
  }

  expect office.loads("a") == [900, 900, 128, 628]
}

test "a transfer says which visit to board too, unless it's the first" {
  var office = office_with_two_changes()
  if each(true, false) { office.set_up(["CANCEL a"]) }
  expect office.ask_as("red", "CALL r") == """
    OK 2
    m1 oak 10 11:00 r@08:10>ash,a#2@09:05>oak a@09:30>depot
    m2 elm 10 11:00 r@08:10>ash,a@08:35>elm a@08:50>depot
    """
}

test "a slip keeps its count when it's listed again, though that late trip ended long ago" {
  var office = office_with([
    "TRIP first red depot@07:30 oak@07:31",
    "TRIP link red ash@07:32 oak@07:33 ash@07:34 oak@07:35 ash@07:40 elm@07:50",
    "TRIP a blue depot@08:20 ash@08:25",
    "TRIP home green elm@10:00 depot@11:00",
  ])
  expect office.call_at("08:20", "red", "first") == []
  office.set_up(["ALLOW elm 100"])
  manifest = "OK 1\n+ elm 100 11:00 a@08:20>ash,link#3@08:30>elm home@10:00>depot"
  expect office.ask_as("blue", "CALL a") == manifest

  office.now = at("09:20")
  if each(true, false) { office.set_up(["CANCEL link"]) }
  office.set_up(["BOX red 1000"])
  expect office.ask_as("blue", "CALL a") == manifest

  office.now = at("09:41")
  office.set_up(["TRIP link red ash@10:00 elm@10:10"])
}
