// These tests save to the real store, on a simulated disk that runs out of space. The clock starts
// just after 09:00.
import system { FakeDisk }
import server/saved_state
import server/saved_state_disk
import ./helpers { key_of, post_request, receipt_request, send_request, with_dates, without_dates }

with Fs, Disk, FileInfo, FileControl = FakeDisk.new()

fn save(caller: Caller, request: Str) -> Text {
  dated = with_dates(request)
  (line, payload) = dated.cut('\n')
  command: Command = match protocol.parse(line) {
    :command(command) => command
    :send(id, envelope) if payload?.size == envelope.size =>
      :accept(id, envelope, copy (payload else "").bytes)
    :post(post) if payload?.size == post.envelope.size =>
      :accept_post(post, copy (payload else "").bytes)
    else => return "ERR syntax"
  }

  without_dates(change(caller, command) catch reason { "ERR {reason.name}" })
}

// The depot is sent messages for ash, from m0 on, until its disk has no room for even a small one.
fn fill_the_disk() {
  for request in ["VILLAGE ash {key_of("ash")}", "BOX blue 10000"] {
    expect save(:staff, request) == "OK"
  }

  Fs.free_bytes = 100_000
  var count = 0
  for size in [10_000, 1] {
    while save(:staff, send_request("m{count}", "ash 12:00", size)) == "OK" { count += 1 }
  }
}

test "a depot whose disk is full of messages can still be given a trip, and deliver them" {
  with saved_state.Store = saved_state_disk.open_in(database, "data") {
    fill_the_disk()
    expect save(:staff, "TRIP t1 blue depot@09:30 ash@10:00/10:05 depot@11:00") == "OK"
    expect save(:bus("blue"), "CALL t1") == "OK 1\nm0 ash 10000 12:00 t1@09:30>ash t1@10:05>depot"
    receipt = receipt_request("m0", "ash", "x".repeat(10_000), key_of("ash"))
    expect save(:bus("blue"), receipt) == "OK"
  }
}

test "a full disk refuses a village's message too" {
  with saved_state.Store = saved_state_disk.open_in(database, "data") {
    fill_the_disk()
    expect save(:bus("blue"), post_request("ash/1", "ash 12:00", "x", key_of("ash"))) == "ERR down"
  }
}
