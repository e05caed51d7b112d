import ./helpers { office_with_two_trips, send_request }

test "PICKUPS has the plan for each village with an allowance, and STRANDED doesn't" {
  var office = office_with_two_trips(["ALLOW oak 100", "ALLOW ash 1001", "ALLOW elm 100"])
  expect office.ask("PICKUPS")
    == "OK 3\nash 1001 no_return\nelm 100 waiting 12:30\noak 100 no_route"
  expect office.ask("STRANDED") == "OK 0"

  office.set_up(["ALLOW oak 0", "ALLOW oak 0", "ALLOW ash 500", "VILLAGE ash a-new-key-for-ash"])
  expect office.ask("PICKUPS") == "OK 2\nash 500 waiting 10:10\nelm 100 waiting 12:30"
}

test "an allowance needs a known village, and is at most 8 MiB" {
  var office = office_with_two_trips([])
  expect office.ask("ALLOW yew 1") == "ERR no_village"
  expect office.ask("ALLOW depot 0") == "ERR no_village"
  expect office.ask("ALLOW ash 8388609") == "ERR syntax"
  expect office.ask("PICKUPS") == "OK 0"
  expect office.ask("ALLOW ash 8388608") == "OK"
}

test "a pickup is planned after every message, even a late one" {
  deadline = each("12:00", "08:00")
  var office = office_with_two_trips(["ALLOW ash 873", send_request("m1", "ash {deadline}", 10)])
  expect office.ask("PICKUPS") == "OK 1\nash 873 waiting 12:30"
  office.set_up(["ALLOW ash 872"])
  expect office.ask("PICKUPS") == "OK 1\nash 872 waiting 10:10"
}
