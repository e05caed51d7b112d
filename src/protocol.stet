// Parses a line into a request, and gives replies their shape. README.md lists the commands.
import codec
import time
import ./messages { Envelope, Post }
import ./rejection { Rejection }
import ./trips { Stop }
import ./units { Digest, MessageId, Name, PayloadSize, PostId, Room, VillageKey }

pub type Request =
  | query(Query)
  | command(Command)
  | send(id: Name, envelope: Envelope)     // The payload follows the line, and makes it a command.
  | post(Post)                             // So does this one's.
  | fetch(trip: Name, message: MessageId)  // A payload follows the reply's line.
  | notices(trip: Name, village: Name)

pub type Query = loads(trip: Name) | status(message: MessageId) | stranded | pickups

pub type Command =
  | set_village(name: Name, key: VillageKey)
  | allow(village: Name, bytes: PayloadSize)
  | set_box(bus: Name, capacity: Room)
  | add_trip(id: Name, bus: Name, stops: List<Stop>)
  | cancel_trip(id: Name)
  | accept(id: Name, envelope: Envelope, payload: List<u8>)
  | accept_post(post: Post, payload: List<u8>)
  | call(trip: Name, is_back: Bool)
  | receipt(message: MessageId, signature: Digest)

pub fn parse(line: [u8]) -> Request {
  text = line.utf8() else fail Rejection.syntax
  words = text.words().list()
  match words {
    ["VILLAGE", name, key] => :command(:set_village(parse_name(name), parse_key(key)))
    ["ALLOW", village, bytes] => :command(:allow(parse_name(village), parse_size(bytes)))
    ["BOX", bus, capacity] => :command(:set_box(parse_name(bus), parse_room(capacity)))
    ["TRIP", id, bus, ..] =>
      :command(:add_trip(parse_name(id), parse_name(bus), words[3..].map(parse_stop)))
    ["CANCEL", trip] => :command(:cancel_trip(parse_name(trip)))
    ["LOADS", trip] => :query(:loads(parse_name(trip)))
    ["SEND", id, village, deadline, size] =>
      :send(parse_name(id), parse_envelope(village, deadline, size))
    ["POST", id, village, deadline, size, signature] => :post(Post {
      id: PostId.of(id) else fail Rejection.syntax,
      envelope: parse_envelope(village, deadline, size),
      written_deadline: deadline,
      signature: parse_signature(signature),
    })
    ["STATUS", id] => :query(:status(parse_id(id)))
    ["STRANDED"] => :query(:stranded)
    ["PICKUPS"] => :query(:pickups)
    ["CALL", trip] => :command(:call(parse_name(trip), false))
    ["CALL", trip, "back"] => :command(:call(parse_name(trip), true))
    ["FETCH", trip, id] => :fetch(parse_name(trip), parse_id(id))
    ["NOTICES", trip, village] => :notices(parse_name(trip), parse_name(village))
    ["RECEIPT", id, signature] => :command(:receipt(parse_id(id), parse_signature(signature)))
    else => fail Rejection.syntax
  }
}

// A reply of several lines, whose first says how many follow.
pub fn listing(lines: [Text]) -> Text {
  var reply = "OK {lines.size}"
  for line in lines { reply.add("\n{line}") }
  reply
}

pub fn refusal(reason: Rejection) -> Text { "ERR {reason.name}" }

// Reads NAME@TIME, or NAME@ARRIVAL/DEPARTURE.
fn parse_stop(word: Str) -> Stop {
  (name, times) = word.cut('@')
  (arrival, departure) = (times else fail Rejection.syntax).cut('/')
  Stop {
    name: parse_name(name),
    arrives: parse_time(arrival),
    departs: parse_time(departure else arrival),
  }
}

fn parse_envelope(village: Str, deadline: Str, size: Str) -> Envelope {
  Envelope { village: parse_name(village), deadline: parse_time(deadline), size: parse_size(size) }
}

fn parse_time(word: Str) -> Moment { time.parse(word) else fail Rejection.syntax }

fn parse_signature(word: Str) -> Digest {
  bytes = codec.from_hex(word) else fail Rejection.syntax
  if bytes.size != 32 { fail Rejection.syntax }
  var signature: Digest = [0; 32]
  for at, byte in bytes { signature[at] = byte }
  signature
}

fn parse_key(word: Str) -> VillageKey { VillageKey.of(word) else fail Rejection.syntax }

fn parse_name(word: Str) -> Name { Name.of(word) else fail Rejection.syntax }

fn parse_id(word: Str) -> MessageId { MessageId.of(word) else fail Rejection.syntax }

fn parse_number(word: Str) -> Int { word.parse_digits(10) else fail Rejection.syntax }

fn parse_room(word: Str) -> Room { Room.of(parse_number(word)) else fail Rejection.syntax }

fn parse_size(word: Str) -> PayloadSize {
  PayloadSize.of(parse_number(word)) else fail Rejection.syntax
}
