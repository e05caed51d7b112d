import ./helpers { office_with }

test "a message waits at the depot" {
  var office = office_with(["SEND m1 ash 12:00 5\nhello"])
  expect office.ask("STATUS m1") == "OK waiting"
  expect office.ask("STATUS m2") == "ERR no_message"
}

test "a message needs a known village, and a size within the limit" {
  var office = office_with([])
  expect office.ask("SEND m1 fir 12:00 5\nhello") == "ERR no_village"
  expect office.ask("SEND m1 depot 12:00 5\nhello") == "ERR no_village"
  expect office.ask("SEND m1 ash 12:00 8388609\n") == "ERR syntax"
}

test "a message can be sent again, but its id can't be used for another" {
  var office = office_with(["SEND m1 ash 12:00 5\nhello", "SEND m1 ash 12:00 5\nhello"])
  expect office.state.custody.accepted_count == 1
  for other in ["ash 12:00 5\nhallo", "elm 12:00 5\nhello", "ash 12:01 5\nhello"] {
    expect office.ask("SEND m1 {other}") == "ERR exists"
  }
}
