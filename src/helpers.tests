// Lets a test send requests to a State, as talk.stet does, but with no connection and no disk.
import codec
import sha256
import time
import server/saved_state
import ./access { Caller }
import ./commands
import ./manifests
import ./protocol
import ./queries
import ./state { State }
import ./units { Name }

pub type Office { pub state: State = State.new(), pub now: Moment = at("07:30") }

// A time on 2027-03-01, such as "08:15".
pub fn at(clock: Str) -> Moment { time.parse(dated(clock)) else panic("not a time") }

fn dated(clock: Str) -> Text { "2027-03-01T{clock}:00Z" }

// Writes out each time of day in a request, so that a test can say just "08:15".
pub fn with_dates(request: Str) -> Text {
  var line = "", done = 0
  for colon in 3..max(request.size - 2, 3) {
    if request[colon] == ':' and request[colon - 3] is ' ' | '@' | '/' {
      line.add("{request[done..colon - 2]}{dated(request[colon - 2..colon + 3])}")
      done = colon + 3
    }
  }

  line + request[done..]
}

pub fn without_dates(reply: Str) -> Text { reply.replace("2027-03-01T", "").replace(":00Z", "") }

pub fn key_of(village: Str) -> Text { "the-secret-key-of-{village}" }

// A request to send `size` bytes, where `address` is a village and a deadline.
pub fn send_request(id: Str, address: Str, size: Size) -> Text {
  "SEND {id} {address} {size}\n{"x".repeat(size)}"
}

// The request that hands in a receipt, signed as README.md says.
pub fn receipt_request(id: Str, village: Str, payload: Str, key: Str) -> Text {
  signed = "{village} {id} {codec.hex(sha256.sha256(payload))}"
  "RECEIPT {id} {codec.hex(sha256.hmac_bytes(key, signed))}"
}

// The request that hands in a village's message, signed as README.md says.
pub fn post_request(id: Str, address: Str, payload: Str, key: Str) -> Text {
  signed = with_dates("POST {id} {address} {codec.hex(sha256.sha256(payload))}")
  "POST {id} {address} {payload.size} {codec.hex(sha256.hmac_bytes(key, signed))}\n{payload}"
}

// The same for a message to oak, from the village in its id.
pub fn for_oak(id: Str, payload: Str = "x") -> Text {
  post_request(id, "oak 12:00", payload, key_of(id.cut('/').0))
}

// This signature was worked out by the depot's owner, and the notice's with Python's hmac.
pub const hello_from_ash =
  "POST ash/1 elm 12:00 5 78abbeae9d65891b56899c1da1ec1dbb5a873fcb70132db1ad8a8c3a305bdb8a\nhello"

pub const notice_of_hello = "ash/1 a115a3622b185bc59d1f0be14f6828c90b6a83988ca9abb5b6139515d70ccc60"

// A depot with three villages and three buses, which has then been sent `requests`.
pub fn office_with(requests: [Str]) -> Office {
  var office = Office {}
  for village in ["ash", "elm", "oak"] { office.set_up(["VILLAGE {village} {key_of(village)}"]) }
  for bus in ["blue", "green", "red"] { office.set_up(["BOX {bus} 1000"]) }
  office.set_up(requests)
  office
}

// The same, where the blue bus goes to ash, and then to ash and elm.
pub fn office_with_two_trips(requests: [Str]) -> Office {
  var office = office_with([
    "TRIP a blue depot@08:00 ash@09:00/09:10 depot@10:10",
    "TRIP b blue depot@10:20 ash@11:00/11:10 elm@11:30/11:40 depot@12:30",
  ])
  office.set_up(requests)
  office
}

pub const twice_at_ash = "TRIP a blue depot@08:00 ash@08:30/08:35 elm@08:45/08:50 ash@09:00/09:05"

// The red bus has taken m1 and m2, which change onto the blue bus at ash.
pub fn office_with_two_changes() -> Office {
  var office =
    office_with(["{twice_at_ash} oak@09:20/09:30 depot@10:00", "TRIP r red depot@08:10 ash@08:30"])
  expect office.call_at("07:55", "blue", "a") == []
  office.set_up([send_request("m1", "oak 12:00", 10), send_request("m2", "elm 12:00", 10)])
  expect office.call_at("08:05", "red", "r") == ["m1", "m2"]
  office
}

pub fn Office.set_up(edit self, requests: [Str]) {
  for request in requests { expect (request, @ask(request)) == (request, "OK") }
}

pub fn Office.ask(edit self, request: Str) -> Text { @reply_to(:staff, request) }

pub fn Office.ask_as(edit self, bus: Name, request: Str) -> Text { @reply_to(:bus(bus), request) }

// Returns the ids on the trip's manifest.
pub fn Office.call(edit self, bus: Name, trip: Str) -> List<Text> {
  listed_ids(@ask_as(bus, "CALL {trip}"))
}

// The same, once the clock has been set to that time.
pub fn Office.call_at(edit self, clock: Str, bus: Name, trip: Str) -> List<Text> {
  @now = at(clock)
  @call(bus, trip)
}

// Makes such a call, which may be refused, and returns each line of its reply.
pub fn Office.call_reply_at(edit self, clock: Str, bus: Name, trip: Str) -> List<Text> {
  @now = at(clock)
  @ask_as(bus, "CALL {trip}").lines().map(line => copy line)
}

// Returns the ids that the village's pickup has notices for.
pub fn Office.notices(edit self, bus: Name, trip: Str, village: Str) -> List<Text> {
  listed_ids(@ask_as(bus, "NOTICES {trip} {village}"))
}

// Returns the bytes that are booked on each of the trip's legs.
pub fn Office.loads(edit self, trip: Str) -> List<Int> {
  @ask("LOADS {trip}")
    .lines()[1..]
    .map(line => line.words().list()[2].to_int() else panic("not a load"))
}

fn listed_ids(reply: Str) -> List<Text> {
  expect reply.starts_with("OK ")
  reply.lines()[1..].map(line => copy line.cut(' ').0)
}

fn Office.reply_to(edit self, caller: Caller, request: Str) -> Text {
  without_dates(@respond(caller, with_dates(request)) catch reason { "ERR {reason.name}" })
}

// A payload is whatever follows the request's first line.
fn Office.respond(edit self, caller: Caller, request: Str) -> Text {
  (line, payload) = request.cut('\n')
  match protocol.parse(line) {
    :query(query) => queries.run(@state, query, @now)
    :fetch(trip, id) => manifests.fetch(@state, caller, trip, id).utf8_lossy()
    :notices(trip, village) =>
      protocol.listing(manifests.list_notices(@state, caller, trip, village))
    :command(command) => @change(caller, command)
    :send(id, envelope) => @change(caller, :accept(id, envelope, copy (payload else "").bytes))
    :post(post) => @change(caller, :accept_post(post, copy (payload else "").bytes))
  }
}

fn Office.change(edit self, caller: Caller, command: protocol.Command) -> Text {
  var draft = copy @state, tx = saved_state.fake_tx("", @now)
  reply = commands.run(edit draft, caller, command, @now)
  saved_state.run_rules(@state, draft, edit tx)
  expect tx.broken_rule is none
  @state = draft
  reply
}
