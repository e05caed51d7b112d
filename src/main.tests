// These tests run the real main on a simulated network, disk and clock.
import server/scenarios {
  checkpoint, close, power_loss, send_sigterm, start, stored_rows, write_bytes,
}

with scenarios

const settings: List<Text> = [
  "--listen",
  "127.0.0.1:8090",
  "--data",
  "data",
  "STAFF_TOKENS=office:token-of-the-office",
  "BUS_TOKENS=blue:token-of-the-blue-bus,red:token-of-the-red-bus",
]

// The connections "office", "blue" and "red" start out signed in.
fn with_server(scene: fn()) {
  scenarios.run(main, settings: settings.map(setting => setting[..]), () => {
    sign_in_all()
    scene()
  })
}

fn sign_in_all() {
  sign_in("office", "staff token-of-the-office")
  for bus in ["blue", "red"] { sign_in(bus, "bus token-of-the-{bus}-bus") }
}

fn sign_in(connection: Str, credentials: Str) {
  expect send(connection, "AUTH {credentials}") == "OK"
}

// Sends a request on the named connection, which stays open, and returns the reply.
fn send(connection: Str, request: Str) -> Text {
  write_bytes(connection, "{request}\n", 10s).bytes().utf8_lossy().trim_end()
}

test "a box survives a power failure" {
  with_server(() => {
    expect send("office", "BOX blue 1000") == "OK"
    power_loss()
    start([])
    expect stored_rows("buses").size == 1
  })
}

test "a line that isn't understood closes the connection, and the lines after it aren't run" {
  with_server(() => {
    line = each("BOX blue", "BOX Blue 1", "BOX blue -1", "BOX blue 1{"0".repeat(20_000)}")
    reply = write_bytes("office", "{line}\nBOX red 1\n", 1s)
    expect reply.bytes() == "ERR syntax\n"
    expect reply.is_closed()
    expect stored_rows("buses").is_empty()
  })
}

test "a shutdown doesn't wait for an idle client" {
  with_server(() => {
    expect send("office", "BOX blue 1000") == "OK"
    since = checkpoint()
    send_sigterm()
    expect since.exit_codes() == [0]
    expect checkpoint().at - since.at < 1000
  })
}

test "nothing runs without the right token" {
  with_server(() => {
    line = each(
      "BOX blue 1",
      "AUTH staff a-guess-at-the-token",
      "AUTH staff token-of-the-blue-bus",
      "AUTH bus token-of-the-office",
    )
    reply = write_bytes("stranger", "{line}\nBOX red 1\n", 1s)
    expect reply.bytes() == "ERR denied\n"
    expect reply.is_closed()
    expect stored_rows("buses").is_empty()
  })
}

test "a bus can't do the staff's work" {
  with_server(() => {
    reply = write_bytes("blue", "BOX blue 1\n", 1s)
    expect reply.bytes() == "ERR denied\n"
    expect reply.is_closed()
  })
}
