// Parses a line into a request. README.md lists the commands.
import ./rejection { Rejection }
import ./units { Name, Room }

pub type Command = set_box(bus: Name, capacity: Room)

pub fn parse(line: [u8]) -> Command {
  text = line.utf8() else fail Rejection.syntax
  match text.words().list() {
    ["BOX", bus, capacity] => :set_box(parse_name(bus), parse_room(capacity))
    else => fail Rejection.syntax
  }
}

fn parse_name(word: Str) -> Name { Name.of(word) else fail Rejection.syntax }

fn parse_number(word: Str) -> Int { word.parse_digits(10) else fail Rejection.syntax }

fn parse_room(word: Str) -> Room { Room.of(parse_number(word)) else fail Rejection.syntax }
