import codec
import sha256
import ./helpers {
  at, for_oak, hello_from_ash, key_of, notice_of_hello, Office, office_with, office_with_two_trips,
  post_request, receipt_request,
}

// Ash's first pickup has brought in ash/1, and its second has left on b with the notice.
fn office_with_notice_sent() -> Office {
  var office = office_with_two_trips(["ALLOW ash 500"])
  expect office.call_at("07:55", "blue", "a") == ["+"]
  expect office.ask_as("blue", "NOTICES a ash") == "OK 0"

  office.now = at("10:10")
  expect office.ask_as("blue", hello_from_ash) == "OK"
  expect office.ask_as("blue", "NOTICES a ash") == "OK 0"
  expect office.call_at("10:15", "blue", "b") == ["ash/1", "+"]
  office
}

test "only the bus that takes a village's latest pickup gets its notices" {
  var office = office_with_notice_sent()
  expect office.ask_as("blue", "NOTICES b ash") == "OK 1\n{notice_of_hello}"
  expect office.ask_as("red", "NOTICES b ash") == "ERR not_yours"
  for request in ["NOTICES a ash", "NOTICES b elm", "NOTICES b yew"] {
    expect office.ask_as("blue", request) == "ERR no_message"
  }

  expect office.ask_as("blue", "NOTICES c ash") == "ERR no_trip"
  office.set_up(["CANCEL b"])
  expect office.ask_as("blue", "NOTICES b ash") == "ERR canceled"
}

test "a notice is owed again only if its POST comes again, even after delivery" {
  var office = office_with_notice_sent()
  office.now = at("12:30")
  office.set_up([
    receipt_request("ash/1", "elm", "hello", key_of("elm")),
    "TRIP c blue depot@13:00 ash@13:30/13:40 depot@14:10",
  ])
  (repeats, reply) = each((0, "OK 0"), (2, "OK 1\n{notice_of_hello}"))
  for _ in 0..repeats { expect office.ask_as("blue", hello_from_ash) == "OK" }
  expect office.ask(post_request("ash/1", "elm 12:00", "jello", key_of("ash"))) == "ERR exists"
  expect office.ask("STATUS ash/1") == "OK delivered 1 12:30"

  expect office.call_reply_at("12:55", "blue", "c")
    == ["OK 1", "+ ash 500 14:10 c@13:00>ash c@13:40>depot"]
  expect office.ask_as("blue", "NOTICES c ash") == reply
}

test "a notice that a canceled trip took goes again only once its POST is repeated" {
  var office = office_with([
    "TRIP a blue depot@08:00 ash@09:00/09:10 depot@10:10",
    "TRIP r red depot@10:20 ash@11:00/11:10 depot@12:00",
    "TRIP g green depot@12:10 ash@13:00/13:10 depot@14:00",
    "ALLOW ash 500",
    for_oak("ash/1", "x".repeat(10)),
  ])
  expect office.call_at("07:55", "blue", "a") == ["+"]
  expect office.notices("blue", "a", "ash") == ["ash/1"]
  office.set_up(["CANCEL a"])
  expect office.call_reply_at("10:15", "red", "r")
    == ["OK 1", "+ ash 500 12:00 r@10:20>ash r@11:10>depot"]
  expect office.ask_as("red", "NOTICES r ash") == "OK 0"

  office.now = at("12:05")
  office.set_up([for_oak("ash/1", "x".repeat(10))])
  expect office.call("green", "g") == ["+"]
  expect office.notices("green", "g", "ash") == ["ash/1"]
}

test "a second call neither adds to a pickup's notices nor drops them" {
  var office = office_with_notice_sent()
  office.set_up([post_request("ash/2", "oak 12:00", "", key_of("ash"))])
  for allowance in [500, 0] {
    office.set_up(["ALLOW ash {allowance}"])
    expect office.call("blue", "b") == ["ash/1", "+"]
    expect office.notices("blue", "b", "ash") == ["ash/1"]
  }
}

test "a notice is signed under the village's current key" {
  var office = office_with_notice_sent()
  office.set_up(["VILLAGE ash a-new-key-for-ash"])
  signed = "KEPT ash/1 elm {codec.hex(sha256.sha256("hello"))}"
  signature = codec.hex(sha256.hmac_bytes("a-new-key-for-ash", signed))
  expect office.ask_as("blue", "NOTICES b ash") == "OK 1\nash/1 {signature}"
}

test "a village gets only its own notices, by id, even if another's name begins like its own" {
  var office = office_with_two_trips(["ALLOW ash 1"])
  for id in ["ash/2", "as/1", "ash-by/1", "ashby/1", "ash/10"] {
    village = id.cut('/').0
    office.set_up([
      "VILLAGE {village} {key_of(village)}",
      post_request(id, "oak 12:00", "", key_of(village)),
    ])
  }

  expect office.call("blue", "a") == ["+"]
  expect office.notices("blue", "a", "ash") == ["ash/10", "ash/2"]
}

test "when a village writes to itself, neither its POST nor its notice passes for the receipt" {
  post = post_request("ash/1", "ash 12:00", "", key_of("ash"))
  var office = office_with_two_trips(["ALLOW ash 1", post])
  expect office.call("blue", "a") == ["ash/1", "+"]
  for seen in [post, office.ask_as("blue", "NOTICES a ash")] {
    expect office.ask_as("blue", "RECEIPT ash/1 {seen.trim().last_bytes(64)}") == "ERR forged"
  }
}

test "a notice for what a thief posted doesn't pass for the village's own message with that id" {
  key = "the-second-key-of-ash"
  var office = office_with_two_trips([
    "ALLOW ash 500",
    post_request("ash/7", "oak 12:00", "jello", key_of("ash")),
    "VILLAGE ash {key}",
  ])
  expect office.ask(post_request("ash/7", "oak 12:00", "hello", key)) == "ERR exists"
  expect office.call_at("07:55", "blue", "a") == ["+"]

  // For hello, ash works out one that begins 13da2c3c.
  expect office.ask_as("blue", "NOTICES a ash")
    == "OK 1\nash/7 96e4f32618f01a22322fb070009eb00ea451d6179618f9c317c6172166420047"
}

test "a notice doesn't cover the deadline, and the depot goes by the first that it's given" {
  (first, second) = each(("13:00", "12:00"), ("12:00", "13:00"))
  var office = office_with([
    "TRIP a blue depot@08:00 ash@09:00/09:10 depot@10:10",
    "ALLOW ash 500",
    post_request("ash/1", "oak {first}", "hello", key_of("ash")),
  ])
  expect office.ask(post_request("ash/1", "oak {second}", "hello", key_of("ash"))) == "ERR exists"
  expect office.call_at("07:55", "blue", "a") == ["+"]
  expect office.ask_as("blue", "NOTICES a ash")
    == "OK 1\nash/1 1f0bc39eac5c77bff899249b305aa80289f46953e6761089c9597bce6b934ffc"
  expect office.ask("STRANDED") == "OK 1\nash/1 oak {first} no_route"
}

// ## Whatever two messages share an id

data Letter { is_for_oak: Bool, payload: Payload }
type Payload = empty | hello | jello
type Delivery = never_comes | before_call | after_call

fn Letter.village(self) -> Str {
  if @is_for_oak { "oak" } else { "elm" }
}

fn Letter.text(self) -> Str {
  if @payload is :empty { "" } else { @payload.name }
}

// What ash is told of ash/1, if the depot has stored this letter under that id.
fn Letter.notice(self, delivery: Delivery, key: Str) -> Text {
  var office = office_with_two_trips([
    "ALLOW ash 1",
    post_request("ash/1", "{@village()} 12:00", @text(), key_of("ash")),
  ])
  receipt = receipt_request("ash/1", @village(), @text(), key_of(@village()))
  if delivery is :before_call { office.set_up([receipt]) }
  expect office.call("blue", "a").has("+")
  if delivery is :after_call { office.set_up([receipt]) }
  office.set_up(["VILLAGE ash {key}"])
  office.ask_as("blue", "NOTICES a ash")
}

test "a notice passes for the message that a village keeps exactly when the depot stored that one" (
  kept: Letter,
  stored: Letter,
  delivery: Delivery,
  has_new_key: Bool,
) {
  key = key_of(if has_new_key { "ash-again" } else { "ash" })
  expect (stored.notice(delivery, key) == kept.notice(:never_comes, key)) == (stored == kept)
}
