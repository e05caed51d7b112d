import ./helpers { office_with }

test "a bus can fetch only what's on its own manifest" {
  var office = office_with([
    "TRIP t1 blue depot@08:00 ash@09:00/09:05 depot@10:00",
    "TRIP t2 red depot@08:00 elm@09:00/09:05 depot@10:00",
    "SEND m1 ash 13:00 5\nhello",
  ])
  expect office.ask_as("blue", "FETCH t1 m1") == "ERR no_message"
  expect office.call("blue", "t1") == ["m1"]
  expect office.ask_as("blue", "FETCH t1 m1") == "hello"
  expect office.ask_as("red", "FETCH t1 m1") == "ERR not_yours"
  expect office.ask_as("red", "FETCH t2 m1") == "ERR no_message"
}
