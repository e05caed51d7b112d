// These tests run the real main on a simulated network, disk and clock, which starts just after
// 09:00.
import server/scenarios { checkpoint, close, power_loss, send_sigterm, start, write_bytes }
import ./helpers { key_of, with_dates, without_dates }

with scenarios

const settings: List<Text> = [
  "--listen",
  "127.0.0.1:8090",
  "--data",
  "data",
  "STAFF_TOKENS=office:token-of-the-office",
  "BUS_TOKENS=blue:token-of-the-blue-bus,red:token-of-the-red-bus",
]

// The connections "office", "blue" and "red" start out signed in.
fn with_server(scene: fn()) {
  scenarios.run(main, settings: settings.map(setting => setting[..]), () => {
    sign_in_all()
    scene()
  })
}

fn sign_in_all() {
  sign_in("office", "staff token-of-the-office")
  for bus in ["blue", "red"] { sign_in(bus, "bus token-of-the-{bus}-bus") }
}

fn reconnect() {
  for connection in ["office", "blue", "red"] { close(connection) }
  sign_in_all()
}

fn sign_in(connection: Str, credentials: Str) {
  expect send(connection, "AUTH {credentials}") == "OK"
}

// Sends a request on the named connection, which stays open, and returns the reply.
fn send(connection: Str, request: Str) -> Text {
  reply = write_bytes(connection, "{with_dates(request)}\n", 10s)
  without_dates(reply.bytes().utf8_lossy().trim_end())
}

fn set_up(requests: [Str]) {
  for request in requests { expect send("office", request) == "OK" }
}

fn set_up_timetable() {
  set_up([
    "VILLAGE ash {key_of("ash")}",
    "BOX blue 1000",
    "BOX red 1000",
    "TRIP t1 blue depot@09:30 ash@10:00/10:05 depot@11:00",
    "TRIP t2 red depot@09:30 ash@10:00/10:05 depot@11:00",
  ])
}

// Asks without changing anything, since a trip with no stops is always rejected.
fn has_box(bus: Str) -> Bool {
  reconnect()
  send("office", "TRIP probe {bus}") != "ERR no_bus"
}

test "the timetable survives a power failure" {
  with_server(() => {
    set_up(["VILLAGE ash {key_of("ash")}", "BOX blue 1000", "TRIP t1 blue depot@09:30 ash@10:00"])
    power_loss()
    start([])
    reconnect()
    expect has_box("blue")
    expect send("office", "LOADS t1") == "OK 1\ndepot@09:30 ash@10:00 0 1000"
  })
}

test "a line that isn't understood closes the connection, and the lines after it aren't run" {
  with_server(() => {
    line = each("BOX blue", "BOX Blue 1", "BOX blue -1", "BOX blue 1{"0".repeat(20_000)}")
    reply = write_bytes("office", "{line}\nBOX red 1\n", 1s)
    expect reply.bytes() == "ERR syntax\n"
    expect reply.is_closed()
    expect not has_box("red")
  })
}

test "a shutdown doesn't wait for an idle client" {
  with_server(() => {
    expect send("office", "BOX blue 1000") == "OK"
    since = checkpoint()
    send_sigterm()
    expect since.exit_codes() == [0]
    expect checkpoint().at - since.at < 1000
  })
}

test "nothing runs without the right token" {
  with_server(() => {
    line = each(
      "BOX blue 1",
      "AUTH staff a-guess-at-the-token",
      "AUTH staff token-of-the-blue-bus",
      "AUTH bus token-of-the-office",
    )
    reply = write_bytes("stranger", "{line}\nBOX red 1\n", 1s)
    expect reply.bytes() == "ERR denied\n"
    expect reply.is_closed()
    expect not has_box("red")
  })
}

test "a bus can't do the staff's work" {
  with_server(() => {
    request = each(
      "VILLAGE ash a-key-that-the-bus-chose",
      "BOX blue 1",
      "TRIP t1 blue depot@09:30 ash@10:00",
      "CANCEL t1",
      "LOADS t1",
      "SEND m1 ash 12:00 2\nhi",
      "STATUS m1",
      "STRANDED",
    )
    reply = write_bytes("blue", "{with_dates(request)}\n", 1s)
    expect reply.bytes() == "ERR denied\n"
    expect reply.is_closed()
  })
}

test "a payload is never run as a command, even if its message is rejected" {
  with_server(() => {
    expect send("office", "SEND m1 fir 12:00 10\nBOX red 1\n") == "ERR no_village"
    expect send("office", "STATUS m1") == "ERR no_message"
    expect not has_box("red")
  })
}

test "a payload that's cut off, or longer than its size, isn't accepted" {
  with_server(() => {
    set_up(["VILLAGE ash {key_of("ash")}"])
    (size, reply) = each((3, "ERR syntax"), (4, "ERR syntax"), (9, ""))
    expect send("office", "SEND m1 ash 12:00 {size}\nhello") == reply
    reconnect()
    expect send("office", "STATUS m1") == "ERR no_message"
  })
}

test "a payload of any bytes reaches the bus unchanged, even after a power failure" {
  with_server(() => {
    set_up_timetable()
    payload = List.filled_by(each(0, 256), byte => u8(byte))
    request = concat([with_dates("SEND m1 ash 12:00 {payload.size}\n"), payload, "\n"])
    expect write_bytes("office", request, 1s).bytes() == "OK\n"
    power_loss()
    start([])
    reconnect()
    expect send("blue", "CALL t1")
      == "OK 1\nm1 ash {payload.size} 12:00 t1@09:30>ash t1@10:05>depot"
    expect write_bytes("blue", "FETCH t1 m1\n", 1s).bytes()
      == concat(["OK {payload.size}\n", payload, "\n"])
  })
}
