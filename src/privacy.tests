// Sends the same requests to two depots whose keys and payloads differ, and compares the replies.
import sim
import ./helpers { Office, office_with, post_request, receipt_request }

const villages: List<Text> = ["ash", "elm"]
const ids: List<Text> = ["m0", "m1", "m2", "m3", "elm/0", "ash/1", "elm/2", "ash/3"]
const trips: List<(Name, Text)> = [("blue", "t1"), ("red", "t2"), ("blue", "t3"), ("green", "t4")]

const timetable: List<Text> = [
  "TRIP t1 blue depot@08:00 ash@08:15/08:20 depot@08:40",
  "TRIP t2 red depot@08:10 elm@08:30/08:35 ash@08:45/08:50 depot@09:00",
  "TRIP t3 blue depot@08:45 elm@09:00/09:05 depot@09:25",
  "TRIP t4 green depot@10:30 ash@10:45/10:50 elm@11:00/11:05 depot@11:30",
]

// `letter` is what its keys and payloads are made of.
type World { office: Office, letter: Text, key_size: Size }

fn World.key(self, village: Str) -> Text { "{village}-{@letter.repeat(@key_size)}" }

fn World.payload(self, number: Int) -> Text { @letter.repeat(200 * number + 1) }

fn World.new(letter: Str, key_size: Size) -> World {
  var world = World { office: office_with(timetable.map(line => line[..])), letter, key_size }
  for village in villages {
    world.office.set_up(["VILLAGE {village} {world.key(village)}"])
  }

  world
}

type Step =
  | send
  | call
  | come_back
  | receipt
  | forgery
  | cancel
  | resize
  | change_key
  | wait
  | allow
  | post
  | forged_post
  | notices

// Message `number` is always for the same village.
fn World.take_step(edit self, step: Step, number: Int) -> Text {
  (id, village, payload) = (ids[number], villages[number % 2], @payload(number))
  (bus, trip) = trips[number]
  match step {
    :send => @office.ask("SEND {id} {village} 09:00 {payload.size}\n{payload}")
    :call => @office.ask_as(bus, "CALL {trip}")
    :come_back => @office.ask_as(bus, "CALL {trip} back")
    :receipt => @office.ask_as(bus, receipt_request(id, village, payload, @key(village)))
    :forgery => @office.ask_as(bus, "RECEIPT {id} {"0".repeat(64)}")
    :cancel => @office.ask("CANCEL {trip}")
    :resize => @office.ask("BOX {bus} {300 * number}")
    :change_key => @office.ask("VILLAGE {village} {@key(village)}")
    :allow => @office.ask("ALLOW {village} {100 * number + 1}")
    :post | :forged_post => {
      signer = if step is :post { villages[1 - number % 2] } else { village }
      @office.ask_as(bus, post_request(ids[4 + number], "{village} 09:00", payload, @key(signer)))
    }
    :notices => villages
      .map(name => without_signatures(@office.ask_as(bus, "NOTICES {trip} {name}")))
      .join("\n")
    :wait => {
      @office.now += 20m * number
      @office.ask("STRANDED")
    }
  }
}

fn without_signatures(reply: Str) -> Text {
  reply.words().filter(word => word.size != 64).join(" ")
}

test "no reply depends on a key or a payload, but for a notice's signature and a bus's own FETCH" {
  simulate(() => {
    var one = World("a", 16), other = World("z", 100)
    var listed = Set<(Text, Text)>()  // by trip and message
    for _ in 0..30 {
      step = if Sim.below(2) == 0 {
        sim.one_of([Step.send, :call, :post])
      } else {
        sim.one_of(Step.all)
      }

      number = Sim.below(4)
      reply = one.take_step(step, number)
      expect other.take_step(step, number) == reply
      if step is :call | :come_back {
        for slip in reply.lines()[1..] { listed.add((trips[number].1, copy slip.cut(' ').0)) }
      }

      for request in ["STRANDED", "STATUS {ids[number]}", "LOADS {trips[number].1}"] {
        expect one.office.ask(request) == other.office.ask(request)
      }
    }

    for (bus, _) in trips {
      for (owner, trip) in trips {
        for id in ids {
          if bus == owner and listed.has((trip, id)) { continue }
          reply = one.office.ask_as(bus, "FETCH {trip} {id}")
          expect reply == other.office.ask_as(bus, "FETCH {trip} {id}")
          expect reply == one.office.ask_as(bus, "FETCH {trip} never-sent")
        }
      }
    }
  })
}
