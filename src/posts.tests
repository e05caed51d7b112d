import ./helpers { at, for_oak, hello_from_ash, key_of, office_with, post_request, receipt_request }
import ./messages { Envelope }
import ./units { Name }

test "a village's message travels like any other, and a repeat makes no second one" {
  var office = office_with(["TRIP t1 red depot@08:00 elm@09:00/09:05 depot@10:00"])
  for _ in 0..2 { expect office.ask_as("blue", hello_from_ash) == "OK" }
  expect office.ask("STATUS ash/1") == "OK waiting"
  expect office.ask_as("red", "CALL t1") == "OK 1\nash/1 elm 5 11:00 t1@08:00>elm t1@09:05>depot"
  expect office.ask_as("red", "FETCH t1 ash/1") == "hello"

  office.now = at("10:00")
  expect office.ask(receipt_request("ash/1", "elm", "hello", key_of("ash"))) == "ERR forged"
  office.set_up([receipt_request("ash/1", "elm", "hello", key_of("elm")), hello_from_ash])
  expect office.ask("STATUS ash/1") == "OK delivered 1 10:00"
  expect office.state.custody.held.size() == 0
}

test "a village's message is reported if it has no route" {
  var office = office_with([hello_from_ash])
  expect office.ask("STRANDED") == "OK 1\nash/1 elm 12:00 no_route"
}

test "a bus can't alter or readdress a village's message" {
  var office = office_with([])
  for (part, altered, word) in [
    ("elm", "oak", "forged"),
    ("12:00", "13:00", "forged"),
    ("hello", "jello", "forged"),
    ("ash/1", "ash/2", "forged"),
    ("ash/1", "elm/1", "forged"),
    ("ash/1", "yew/1", "no_village"),
    ("ash/1", "depot/1", "no_village"),
    ("elm", "depot", "no_village"),
    ("ash/1", "1", "syntax"),
  ] {
    expect office.ask_as("blue", hello_from_ash.replace(part, altered)) == "ERR {word}"
  }

  expect office.state.custody.held.size() == 0 and office.state.notices.owed.size() == 0
  expect office.ask("STATUS ash/1") == "ERR no_message"
}

test "an id belongs to one message of one village, and only a genuine POST learns that it's taken" {
  var office = office_with([hello_from_ash])
  expect office.ask(post_request("ash/1", "elm 12:00", "jello", key_of("ash"))) == "ERR exists"
  expect office.ask(hello_from_ash.replace("hello", "jello")) == "ERR forged"
  expect office.ask(post_request("elm/1", "elm 12:00", "hello", key_of("ash"))) == "ERR forged"
  expect office.ask(post_request("elm/1", "elm 12:00", "hello", key_of("elm"))) == "OK"
  expect office.ask("SEND ash/2 elm 12:00 5\nhello") == "ERR syntax"
}

test "an id is a village, a slash and a name of up to 20 characters" {
  (village, name) = ("v".repeat(40), "n".repeat(20))
  var office = office_with(["VILLAGE {village} {key_of("ash")}"])
  for id in ["ash/", "/1", "ash/1/2", "ash/A", "ash/{name}n", "{village}v/1"] {
    expect office.ask(post_request(id, "elm 12:00", "", key_of("ash"))) == "ERR syntax"
    expect office.ask("STATUS {id}") == "ERR syntax"
  }

  office.set_up([post_request("{village}/{name}", "elm 12:00", "", key_of("ash"))])
  expect office.ask("STATUS {village}/{name}") == "OK waiting"
}

test "the deadline is signed as it's written" {
  var office = office_with([hello_from_ash])
  noon = "2027-03-01T13:00:00+01:00"
  expect office.ask(hello_from_ash.replace("12:00", noon)) == "ERR forged"
  expect office.ask(post_request("ash/1", "elm {noon}", "hello", key_of("ash"))) == "OK"
}

test "even a repeat has to be signed under the sender's current key" {
  var office = office_with([hello_from_ash, "VILLAGE ash a-new-key-for-ash"])
  expect office.ask(hello_from_ash) == "ERR forged"
  expect office.ask(post_request("ash/1", "elm 12:00", "hello", "a-new-key-for-ash")) == "OK"
}

test "a village may have sent 1,000 undelivered messages, and a pickup takes 1,000 notices" {
  var office =
    helpers.office_with_two_trips(["VILLAGE as {key_of("as")}", "SEND ash oak 12:00 1\nx"])
  for number in 0..1_000 { office.set_up([for_oak("ash/{number.zero_pad(4)}")]) }
  expect office.ask(for_oak("ash/1000")) == "ERR quota"
  expect office.ask(for_oak("ash/1000").replace("oak", "elm")) == "ERR forged"
  expect office.ask(for_oak("ash/0000", "y")) == "ERR exists"
  office.set_up([for_oak("ash/0000"), for_oak("elm/1"), for_oak("as/1")])

  office.set_up([receipt_request("ash/0000", "oak", "x", key_of("oak")), for_oak("ash/1000")])
  office.set_up([for_oak("ash/0000")])
  expect office.ask(for_oak("ash/1001")) == "ERR quota"

  office.set_up(["ALLOW ash 500"])
  for (clock, trip, first, count) in [("07:55", "a", 0, 1_000), ("10:15", "b", 1_000, 1)] {
    expect office.call_at(clock, "blue", trip) == ["+"]
    expect office.notices("blue", trip, "ash")
      == List.filled_by(count, n => "ash/{(first + n).zero_pad(4)}")
  }
}

test "repeats of 1,000 old POSTs hold back a later notice, until the village's key is changed" {
  var office = helpers.office_with_two_trips(["ALLOW ash 500"])
  ids = List.filled_by(1_000, n => "ash/{n.zero_pad(4)}")
  for id in ids {
    office.set_up([for_oak(id), receipt_request(id, "oak", "x", key_of("oak"))])
  }

  office.set_up([for_oak("ash/1000")])
  expect office.call("blue", "a") == ["+"]

  (key, reply, notices) =
    each((key_of("ash"), "OK", copy ids), ("a-new-key-for-ash", "ERR forged", ["ash/1000"]))
  office.set_up(["VILLAGE ash {key}"])
  office.now = at("10:15")
  for id in ids { expect office.ask_as("blue", for_oak(id)) == reply }
  expect office.call("blue", "b") == ["+"]
  expect office.notices("blue", "b", "ash") == notices
}

test "the depot's quota applies to a village's messages too" {
  var office = office_with([hello_from_ash])
  envelope = Envelope { village: "oak", deadline: at("12:00"), size: 0 }
  for number in 1..20_000 {
    office.state.custody.accept(Name.of("m{number}") else panic("not a name"), envelope, [])
  }

  expect office.ask(for_oak("ash/2")) == "ERR quota"
  expect office.ask(hello_from_ash) == "OK"
}
