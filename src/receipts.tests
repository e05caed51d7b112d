import ./helpers { at, key_of, Office, office_with, receipt_request }

// m1 has been handed to the blue bus, and its receipt is due at 11:00.
fn office_with_m1_sent() -> Office {
  var office = office_with([
    "TRIP t1 blue depot@08:00 ash@09:00/09:05 depot@10:00",
    "TRIP t2 red depot@11:30 ash@12:00/12:05 depot@13:00",
    "SEND m1 ash 13:00 5\nhello",
  ])
  expect office.call("blue", "t1") == ["m1"]
  office
}

// This was worked out with Python's hmac and hashlib.
const receipt = "RECEIPT m1 42d33f122e7b013e72b8d16415fbe7bc17368215ecc4c9fa8304722470ed5a9b"

test "a receipt ends the depot's custody, even if it's overdue, and no other copy goes" {
  var office = office_with_m1_sent()
  clock = each("10:00", "11:20")
  office.now = at(clock)
  expect office.ask_as("green", receipt) == "OK"
  expect not office.state.custody.payloads.has("m1")

  office.now = at("11:25")
  expect office.ask_as("green", receipt) == "OK"
  expect office.ask("SEND m1 ash 13:00 5\nhello") == "OK"
  expect office.ask("SEND m1 ash 13:00 5\nother") == "ERR exists"
  expect office.call("red", "t2") == []
  expect office.ask("STATUS m1") == "OK delivered 1 {clock}"
}

test "only the village's receipt for that very message counts" {
  var office = office_with_m1_sent()
  for forgery in [
    "RECEIPT m1 {"0".repeat(64)}",
    receipt_request("m1", "ash", "hello", key_of("elm")),
    receipt_request("m1", "elm", "hello", key_of("elm")),
    receipt_request("m1", "ash", "hallo", key_of("ash")),
    receipt_request("m2", "ash", "hello", key_of("ash")).replace("m2", "m1"),
  ] {
    expect office.ask_as("blue", forgery) == "ERR forged"
  }

  expect office.ask_as("blue", "RECEIPT m1 00") == "ERR syntax"
  expect office.ask_as("blue", receipt.replace("m1", "m2")) == "ERR no_message"
  expect office.ask("STATUS m1") == "OK sent 1 11:00"
}

test "once a village has a new key, receipts under its old one don't count" {
  var office = office_with_m1_sent()
  office.set_up(["VILLAGE ash a-new-key-for-ash"])
  expect office.ask_as("blue", receipt) == "ERR forged"
  expect office.ask_as("blue", receipt_request("m1", "ash", "hello", "a-new-key-for-ash")) == "OK"
}
