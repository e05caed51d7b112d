// These tests run the real main on a simulated network, disk and clock, which starts just after
// 09:00.
import tasks
import server/scenarios {
  checkpoint, close, move_clock, power_loss, send_sigterm, start, write_bytes,
}
import ./helpers {
  hello_from_ash, key_of, notice_of_hello, post_request, receipt_request, send_request, with_dates,
  without_dates,
}

with scenarios

const settings: List<Text> = [
  "--listen",
  "127.0.0.1:8090",
  "--data",
  "data",
  "STAFF_TOKENS=office:token-of-the-office",
  "BUS_TOKENS=blue:token-of-the-blue-bus,red:token-of-the-red-bus",
]

// The connections "office", "blue" and "red" start out signed in.
fn with_server(scene: fn()) {
  scenarios.run(main, settings: settings.map(setting => setting[..]), () => {
    sign_in_all()
    scene()
  })
}

fn sign_in_all() {
  sign_in("office", "staff token-of-the-office")
  for bus in ["blue", "red"] { sign_in(bus, "bus token-of-the-{bus}-bus") }
}

fn reconnect() {
  for connection in ["office", "blue", "red"] { close(connection) }
  sign_in_all()
}

fn restart_after(pause: Duration) {
  power_loss()
  move_clock(pause)
  start([])
  reconnect()
}

fn sign_in(connection: Str, credentials: Str) {
  expect send(connection, "AUTH {credentials}") == "OK"
}

// Sends a request on the named connection, which stays open, and returns the reply.
fn send(connection: Str, request: Str) -> Text {
  reply = write_bytes(connection, "{with_dates(request)}\n", 10s)
  without_dates(reply.bytes().utf8_lossy().trim_end())
}

fn set_up(requests: [Str]) {
  for request in requests { expect send("office", request) == "OK" }
}

fn set_up_timetable() {
  set_up([
    "VILLAGE ash {key_of("ash")}",
    "BOX blue 1000",
    "BOX red 1000",
    "TRIP t1 blue depot@09:30 ash@10:00/10:05 depot@11:00",
    "TRIP t2 red depot@09:30 ash@10:00/10:05 depot@11:00",
  ])
}

// Asks without changing anything, since a trip with no stops is always rejected.
fn has_box(bus: Str) -> Bool {
  reconnect()
  send("office", "TRIP probe {bus}") != "ERR no_bus"
}

test "the timetable survives a power failure" {
  with_server(() => {
    set_up(["VILLAGE ash {key_of("ash")}", "BOX blue 1000", "TRIP t1 blue depot@09:30 ash@10:00"])
    restart_after(0s)
    expect has_box("blue")
    expect send("office", "LOADS t1") == "OK 1\ndepot@09:30 ash@10:00 0 1000"
  })
}

test "a line that isn't understood closes the connection, and the lines after it aren't run" {
  with_server(() => {
    line = each("BOX blue", "BOX Blue 1", "BOX blue -1", "BOX blue 1{"0".repeat(20_000)}")
    reply = write_bytes("office", "{line}\nBOX red 1\n", 1s)
    expect reply.bytes() == "ERR syntax\n"
    expect reply.is_closed()
    expect not has_box("red")
  })
}

test "a shutdown doesn't wait for an idle client" {
  with_server(() => {
    expect send("office", "BOX blue 1000") == "OK"
    since = checkpoint()
    send_sigterm()
    expect since.exit_codes() == [0]
    expect checkpoint().at - since.at < 1000
  })
}

test "nothing runs without the right token" {
  with_server(() => {
    line = each(
      "BOX blue 1",
      "AUTH staff a-guess-at-the-token",
      "AUTH staff token-of-the-blue-bus",
      "AUTH bus token-of-the-office",
    )
    reply = write_bytes("stranger", "{line}\nBOX red 1\n", 1s)
    expect reply.bytes() == "ERR denied\n"
    expect reply.is_closed()
    expect not has_box("red")
  })
}

test "a bus can't do the staff's work" {
  with_server(() => {
    request = each(
      "VILLAGE ash a-key-that-the-bus-chose",
      "BOX blue 1",
      "TRIP t1 blue depot@09:30 ash@10:00",
      "CANCEL t1",
      "LOADS t1",
      "SEND m1 ash 12:00 2\nhi",
      "STATUS m1",
      "STRANDED",
      "ALLOW ash 1",
      "PICKUPS",
    )
    reply = write_bytes("blue", "{with_dates(request)}\n", 1s)
    expect reply.bytes() == "ERR denied\n"
    expect reply.is_closed()
  })
}

test "staff can't stand in for a bus" {
  with_server(() => {
    expect send("office", each("CALL t1", "CALL t1 back", "FETCH t1 m1", "NOTICES t1 ash"))
      == "ERR denied"
  })
}

test "a payload is never run as a command, even if its message is rejected" {
  with_server(() => {
    expect send("office", "SEND m1 fir 12:00 10\nBOX red 1\n") == "ERR no_village"
    expect send("office", "STATUS m1") == "ERR no_message"
    expect not has_box("red")
  })
}

test "a payload that's cut off, or longer than its size, isn't accepted" {
  with_server(() => {
    set_up(["VILLAGE ash {key_of("ash")}"])
    (size, reply) = each((3, "ERR syntax"), (4, "ERR syntax"), (9, ""))
    expect send("office", "SEND m1 ash 12:00 {size}\nhello") == reply
    reconnect()
    expect send("office", "STATUS m1") == "ERR no_message"
  })
}

test "a payload of any bytes reaches the bus unchanged, even after a power failure" {
  with_server(() => {
    set_up_timetable()
    payload = List.filled_by(each(0, 256), byte => u8(byte))
    request = concat([with_dates("SEND m1 ash 12:00 {payload.size}\n"), payload, "\n"])
    expect write_bytes("office", request, 1s).bytes() == "OK\n"
    restart_after(0s)
    expect send("blue", "CALL t1")
      == "OK 1\nm1 ash {payload.size} 12:00 t1@09:30>ash t1@10:05>depot"
    expect write_bytes("blue", "FETCH t1 m1\n", 1s).bytes()
      == concat(["OK {payload.size}\n", payload, "\n"])
  })
}

test "a FETCH that's refused doesn't say whether the depot has that message" {
  with_server(() => {
    set_up_timetable()
    set_up(["TRIP t3 red depot@12:30 ash@13:00", "CANCEL t3", hello])
    expect send("blue", "CALL t1") == hello_manifest
    for trip in ["t1", "t2", "t3", "t4"] {
      expect send("red", "FETCH {trip} m1") == send("red", "FETCH {trip} m2")
    }
  })
}

// ## Several clients at once

test "when two buses call at once, each message goes on one of them, and neither is overfilled" {
  with_server(() => {
    set_up_timetable()
    for id in ["m1", "m2", "m3"] { set_up([send_request(id, "ash 12:00", 400)]) }
    replies = simulate(only: [], () => {
      tasks.map([("blue", "t1"), ("red", "t2")], ((bus, trip)) => send(bus, "CALL {trip}"))
    })

    manifests = replies.map(reply => reply.lines()[1..].map(slip => copy slip.cut(' ').0))
    expect manifests.sorted() == [["m1", "m2"], ["m3"]]
  })
}

test "when two messages with one id come at once, only one is accepted, and its payload is kept" {
  with_server(() => {
    set_up_timetable()
    sign_in("gateway", "staff token-of-the-office")
    replies = simulate(only: [], () => {
      tasks.map(["office", "gateway"], who => send(who, "SEND m1 ash 12:00 {who.size}\n{who}"))
    })

    expect replies.sorted() == ["ERR exists", "OK"]
    expect send("blue", "CALL t1").starts_with("OK 1\n")
    expect send("blue", "FETCH t1 m1")
      == if replies[0] == "OK" { "OK 6\noffice" } else { "OK 7\ngateway" }
  })
}

test "a box that shrinks as its bus calls is never overfilled" {
  with_server(() => {
    set_up_timetable()
    set_up([send_request("m1", "ash 12:00", 900)])
    (resized, manifest) = simulate(only: [], () => {
      tasks.all(() => send("office", "BOX blue 500"), () => send("blue", "CALL t1"))
    })

    expect (resized, manifest.lines()[0]) is ("OK", "OK 0") | ("ERR loaded", "OK 1")
  })
}

test "when a late bus calls for two trips at once, its box is loaded for only one" {
  with_server(() => {
    set_up([
      "VILLAGE ash {key_of("ash")}",
      "VILLAGE elm {key_of("elm")}",
      "BOX blue 1000",
      "TRIP a blue depot@09:10 ash@09:25/09:30 depot@09:50",
      "TRIP b blue depot@09:55 elm@10:10/10:15 depot@10:35",
      send_request("m1", "ash 12:00", 1000),
      send_request("m2", "elm 12:00", 1000),
    ])
    move_clock(1h)
    reconnect()
    sign_in("spare", "bus token-of-the-blue-bus")
    (a, b) = simulate(only: [], () => {
      tasks.all(() => send("blue", "CALL a"), () => send("spare", "CALL b"))
    })

    expect (a.lines()[0], b.lines()[0]) is ("OK 1", "ERR early") | ("ERR overlap", "OK 1")
  })
}

test "when a bus says it's back as it calls for its earlier trip, that trip gets nothing afterwards" {
  with_server(() => {
    set_up([
      "VILLAGE ash {key_of("ash")}",
      "BOX blue 1000",
      "TRIP a blue depot@09:10 ash@09:25/09:30 depot@09:50",
      "TRIP b blue depot@09:55 ash@10:10/10:15 depot@10:35",
      send_request("m1", "ash 12:00", 1000),
    ])
    move_clock(35m)
    reconnect()
    sign_in("spare", "bus token-of-the-blue-bus")
    (a, b) = simulate(only: [], () => {
      tasks.all(() => send("blue", "CALL a"), () => send("spare", "CALL b back"))
    })

    expect (a.lines()[0], b.lines()[0]) is ("OK 1", "OK 0") | ("ERR departed", "OK 1")
    expect send("blue", "CALL a") == "ERR departed"
  })
}

test "a bus with two replies that it isn't reading has to wait, but no one else does" {
  with_server(() => {
    set_up_timetable()
    set_up(["BOX blue 1000000", send_request("m1", "ash 12:00", 500_000)])
    expect send("blue", "CALL t1").starts_with("OK 1\n")
    for spare in ["first", "second"] {
      expect send("blue", "CALL t1").starts_with("OK 1\n")
      sign_in(spare, "bus token-of-the-blue-bus")
      _ = write_bytes(spare, "FETCH t1 m1\n", 0s)
    }

    expect send("blue", "CALL t1") == ""
    expect send("red", "CALL t2") == "OK 0"
    expect send("office", "STATUS m1") == "OK sent 1 12:00"
    expect write_bytes("blue", "", 30s).bytes() == "ERR busy\n"

    close("first")
    reconnect()
    expect send("blue", "CALL t1").starts_with("OK 1\n")
  })
}

// ## Crashes, power failures and bad disks
//
// Each of these runs many times, with a different fault inside `simulate`.

const hello = "SEND m1 ash 12:00 5\nhello"
const hello_manifest = "OK 1\nm1 ash 5 12:00 t1@09:30>ash t1@10:05>depot"

test "whatever fails, a message that was accepted is kept, and it's safe to send it again" {
  with_server(() => {
    set_up_timetable()
    reply = simulate(() => send("office", hello))

    reconnect()
    if reply == "OK" { expect send("office", "STATUS m1") == "OK waiting" }
    set_up([hello])
    expect send("blue", "CALL t1") == hello_manifest
    expect send("blue", "FETCH t1 m1") == "OK 5\nhello"
  })
}

test "whatever fails, a bus that calls again gets one copy, whose room is booked once" {
  with_server(() => {
    set_up_timetable()
    set_up([hello])
    reply = simulate(() => send("blue", "CALL t1"))

    reconnect()
    if reply == hello_manifest { expect send("red", "CALL t2") == "OK 0" }
    expect send("blue", "CALL t1") == hello_manifest
    expect send("office", "STATUS m1") == "OK sent 1 12:00"
    expect send("office", "LOADS t1")
      == "OK 2\ndepot@09:30 ash@10:00 5 1000\nash@10:05 depot@11:00 128 1000"
  })
}

test "whatever fails, a message is either delivered or still held with its payload" {
  with_server(() => {
    set_up_timetable()
    set_up([hello])
    expect send("blue", "CALL t1") == hello_manifest
    reply = simulate(() => send("blue", receipt_request("m1", "ash", "hello", key_of("ash"))))

    // A receipt that got no reply may still be on its way to the disk, so STATUS has to come last.
    reconnect()
    fetched = send("blue", "FETCH t1 m1")
    if not send("office", "STATUS m1").starts_with("OK delivered 1 ") {
      expect reply != "OK"
      expect fetched == "OK 5\nhello"
    }
  })
}

test "a due time outlasts a restart, and then another copy goes" {
  with_server(() => {
    set_up_timetable()
    set_up([hello, "TRIP t3 red depot@12:30 ash@13:00/13:05 depot@14:00"])
    expect send("blue", "CALL t1") == hello_manifest
    restart_after(2h + 55m)
    expect send("red", "CALL t3") == "OK 0"

    move_clock(10m)
    expect send("red", "CALL t3") == "OK 1\nm1 ash 5 15:00 t3@12:30>ash t3@13:05>depot"
    expect send("office", "STRANDED") == "OK 1\nm1 ash 12:00 late 13:00"
  })
}

test "a delay outlasts a restart, and so does a bus's word that it's back" {
  with_server(() => {
    for name in ["ash", "elm", "oak"] { set_up(["VILLAGE {name} {key_of(name)}"]) }
    set_up(["BOX blue 1000"])
    move_clock(-90m)
    set_up([
      "TRIP a blue depot@08:00 ash@09:00/09:10 depot@10:10",
      "TRIP b blue depot@10:20 elm@11:00/11:10 oak@11:30/11:40 depot@12:30",
    ])
    move_clock(50m)
    expect send("blue", "CALL a") == "OK 0"
    set_up([send_request("m1", "elm 11:05", 10)])
    restart_after(115m)
    expect send("office", "STRANDED").starts_with("OK 1\nm1 elm 11:05 late 11:10")

    expect send("blue", "CALL b") == "ERR early"

    manifest = "OK 1\nm1 elm 10 13:30 b@10:20>elm b@11:10>depot"
    expect send("blue", "CALL b back") == manifest
    expect send("office", "STRANDED") == "OK 0"
    restart_after(1m)
    expect send("blue", "CALL b") == manifest
    expect send("blue", "CALL b back") == manifest
  })
}

// The blue bus was loaded for 09:30, and it's now 10:31.
fn set_up_stuck_bus() {
  set_up_timetable()
  set_up([hello])
  expect send("blue", "CALL t1") == hello_manifest
  restart_after(91m)
}

test "whatever fails, a call that's refused as over an hour late leaves its copy reported" {
  with_server(() => {
    set_up_stuck_bus()
    reply = simulate(() => send("blue", "CALL t1"))

    reconnect()
    if reply != "ERR departed" { expect send("blue", "CALL t1") == "ERR departed" }
    restart_after(1m)
    expect send("office", "STRANDED") == "OK 1\nm1 ash 12:00 held_up"
    expect send("office", "STATUS m1") == "OK sent 1 12:00"
  })
}

test "when such a call comes with the copy's receipt, the message is delivered and not reported" {
  with_server(() => {
    set_up_stuck_bus()
    replies = simulate(only: [], () => {
      tasks.all(
        () => send("blue", "CALL t1"),
        () => send("red", receipt_request("m1", "ash", "hello", key_of("ash"))),
      )
    })

    expect replies == ("ERR departed", "OK")
    expect send("office", "STRANDED") == "OK 0"
  })
}

test "the server starts, and answers queries, on a disk that can't be written" {
  with_server(() => {
    set_up_timetable()
    set_up([hello])
    send_sigterm()
    scenarios.set_disk_fault(:full)
    start([])
    reconnect()
    expect send("office", "STATUS m1") == "OK waiting"
  })
}

// ## Villages' messages

fn set_up_pickup() {
  set_up_timetable()
  set_up(["VILLAGE elm {key_of("elm")}", "ALLOW ash 500"])
}

const pickup_manifest = "OK 1\n+ ash 500 11:00 t1@09:30>ash t1@10:05>depot"

test "a refused POST's payload isn't run as a command, and one of the wrong size isn't accepted" {
  with_server(() => {
    set_up_pickup()
    expect send("blue", post_request("ash/1", "elm 12:00", "CALL t1\n", key_of("elm")))
      == "ERR forged"
    expect send("blue", "NOTICES t1 ash") == "ERR no_message"
    expect send("blue", "{hello_from_ash}!") == "ERR syntax"
    expect send("office", "STATUS ash/1") == "ERR no_message"
  })
}

test "when two buses hand in one message and call at once, there's one pickup, with one notice" {
  with_server(() => {
    set_up_pickup()
    replies = simulate(only: [], () => {
      tasks.map([("blue", "t1"), ("red", "t2")], ((bus, trip)) => {
        expect send(bus, hello_from_ash) == "OK"
        (send(bus, "CALL {trip}").lines().size - 1, send(bus, "NOTICES {trip} ash"))
      })
    })

    expect replies.sorted() == [(0, "ERR no_message"), (1, "OK 1\n{notice_of_hello}")]
    expect send("office", "STRANDED") == "OK 1\nash/1 elm 12:00 no_route"
  })
}

test "whatever fails, a village gets a notice exactly when its message has been kept" {
  with_server(() => {
    set_up_pickup()
    reply = simulate(() => send("blue", hello_from_ash))

    reconnect()
    expect send("blue", "CALL t1") == pickup_manifest
    is_kept = send("office", "STATUS ash/1") == "OK waiting"
    expect is_kept or reply != "OK"
    expect send("blue", "NOTICES t1 ash")
      == if is_kept { "OK 1\n{notice_of_hello}" } else { "OK 0" }
  })
}

test "whatever fails, a bus that calls again gets one pickup, which has its notices" {
  with_server(() => {
    set_up_pickup()
    set_up([hello_from_ash])
    reply = simulate(() => send("blue", "CALL t1"))

    reconnect()
    if reply == pickup_manifest { expect send("red", "CALL t2") == "OK 0" }
    expect send("blue", "CALL t1") == pickup_manifest
    expect send("blue", "NOTICES t1 ash") == "OK 1\n{notice_of_hello}"
    expect send("office", "LOADS t1")
      == "OK 2\ndepot@09:30 ash@10:00 0 1000\nash@10:05 depot@11:00 500 1000"
  })
}

test "allowances, pickups, villages' messages and their notices outlast restarts" {
  with_server(() => {
    for name in ["ash", "elm"] { set_up(["VILLAGE {name} {key_of(name)}"]) }
    move_clock(-65m)
    set_up([
      "BOX blue 1000",
      "TRIP a blue depot@08:00 ash@09:00/09:10 depot@10:10",
      "TRIP b blue depot@10:20 ash@11:00/11:10 elm@11:30/11:40 depot@12:30",
      "ALLOW ash 500",
    ])
    expect send("blue", "CALL a") == "OK 1\n+ ash 500 10:10 a@08:00>ash a@09:10>depot"
    restart_after(1m)
    expect send("office", "PICKUPS") == "OK 1\nash 500 out 10:10"
    expect send("blue", hello_from_ash) == "OK"
    restart_after(139m)
    expect send("blue", "CALL b").starts_with("OK 2\n")
    restart_after(135m)
    expect send("blue", "FETCH b ash/1") == "OK 5\nhello"
    expect send("blue", "NOTICES b ash") == "OK 1\n{notice_of_hello}"

    set_up([
      receipt_request("ash/1", "elm", "hello", key_of("elm")),
      "TRIP c blue depot@13:00 ash@13:30/13:40 depot@14:10",
      hello_from_ash,
      hello_from_ash,
    ])
    restart_after(25m)
    expect send("office", "STATUS ash/1").starts_with("OK delivered 1 12:30")
    expect send("blue", "CALL c") == "OK 1\n+ ash 500 14:10 c@13:00>ash c@13:40>depot"
    expect send("blue", "NOTICES c ash") == "OK 1\n{notice_of_hello}"
  })
}

test "a notice is the same after its message's receipt, and after a restart" {
  with_server(() => {
    set_up_pickup()
    set_up([
      "VILLAGE oak {key_of("oak")}",
      post_request("ash/1", "oak 12:00", "hello", key_of("ash")),
    ])
    expect send("blue", "CALL t1") == pickup_manifest
    notices = "OK 1\nash/1 1f0bc39eac5c77bff899249b305aa80289f46953e6761089c9597bce6b934ffc"
    expect send("blue", "NOTICES t1 ash") == notices
    set_up([receipt_request("ash/1", "oak", "hello", key_of("oak"))])
    expect send("blue", "NOTICES t1 ash") == notices
    restart_after(1m)
    expect send("blue", "NOTICES t1 ash") == notices
  })
}

const raised_manifest = "OK 1\n+ ash 800 11:00 t1@09:30>ash t1@10:05>depot"
const raised_loads = "OK 2\ndepot@09:30 ash@10:00 0 1000\nash@10:05 depot@11:00 800 1000"

fn set_up_raise() {
  set_up_pickup()
  expect send("blue", "CALL t1") == pickup_manifest
  set_up(["ALLOW ash 800"])
}

test "a raise outlasts a restart, and isn't booked again" {
  with_server(() => {
    set_up_raise()
    for _ in 0..2 {
      expect send("blue", "CALL t1") == raised_manifest
      restart_after(1m)
      expect send("office", "LOADS t1") == raised_loads
    }
  })
}

test "whatever fails, a raise that a bus was given is kept, and it's booked once" {
  with_server(() => {
    set_up_raise()
    reply = simulate(() => send("blue", "CALL t1"))

    reconnect()
    if reply == raised_manifest { expect send("office", "LOADS t1") == raised_loads }
    expect send("blue", "CALL t1") == raised_manifest
    expect send("office", "LOADS t1") == raised_loads
  })
}

test "when a bus calls twice at once as its box shrinks, a raise is booked once, or not at all" {
  with_server(() => {
    set_up_raise()
    sign_in("spare", "bus token-of-the-blue-bus")
    (resized, first, second) = simulate(only: [], () => {
      tasks.all(
        () => send("office", "BOX blue 700"),
        () => send("blue", "CALL t1"),
        () => send("spare", "CALL t1"),
      )
    })

    loads = send("office", "LOADS t1")
    if resized == "OK" {
      expect first == pickup_manifest and second == first and loads.ends_with(" 500 700")
    } else {
      expect resized == "ERR loaded"
      expect first == raised_manifest and second == first and loads == raised_loads
    }
  })
}

// ## Settings

test "the server won't start with a token that's both staff's and a bus's, or a bad bus name" {
  with_server(() => {
    send_sigterm()
    since = checkpoint()
    start(["BUS_TOKENS={each("blue:token-of-the-office", "Blue:token-of-the-blue-bus")}"])
    expect since.exit_codes() == [2]
  })
}
