// These tests run the real main on a simulated network, disk and clock.
import server/scenarios { checkpoint, power_loss, send_sigterm, start, stored_rows, write_bytes }

with scenarios

fn with_server(scene: fn()) {
  scenarios.run(main, settings: ["--listen", "127.0.0.1:8090", "--data", "data"], scene)
}

// Sends a request on the named connection, which stays open, and returns the reply.
fn send(connection: Str, request: Str) -> Text {
  write_bytes(connection, "{request}\n", 10s).bytes().utf8_lossy().trim_end()
}

test "a box survives a power failure" {
  with_server(() => {
    expect send("office", "BOX blue 1000") == "OK"
    power_loss()
    start([])
    expect stored_rows("buses").size == 1
  })
}

test "a line that isn't understood closes the connection, and the lines after it aren't run" {
  with_server(() => {
    line = each("BOX blue", "BOX Blue 1", "BOX blue -1", "BOX blue 1{"0".repeat(20_000)}")
    reply = write_bytes("office", "{line}\nBOX red 1\n", 1s)
    expect reply.bytes() == "ERR syntax\n"
    expect reply.is_closed()
    expect stored_rows("buses").is_empty()
  })
}

test "a shutdown doesn't wait for an idle client" {
  with_server(() => {
    expect send("office", "BOX blue 1000") == "OK"
    since = checkpoint()
    send_sigterm()
    expect since.exit_codes() == [0]
    expect checkpoint().at - since.at < 1000
  })
}
