// These tests break each rule in `State.rules` on purpose, which the commands never do.
import ./helpers { at, office_with, receipt_request, send_request }
import ./planning

// m1 has been sent, and its receipt is due at 11:00.
fn state_with_m1_sent() -> State {
  var office = office_with([
    "TRIP t1 blue depot@08:00 ash@09:00/09:05 depot@10:00",
    "TRIP t2 red depot@11:30 ash@12:00/12:05 depot@13:00",
    send_request("m1", "ash 13:00", 1),
  ])
  expect office.call("blue", "t1") == ["m1"]
  office.state
}

fn is_allowed(before: State, after: State, clock: Str) -> Bool {
  var tx = saved_state.fake_tx("", at(clock))
  saved_state.run_rules(before, after, edit tx)
  tx.broken_rule is none
}

// Sends m1 again on t2, and books as many bytes as it's told to.
fn with_second_copy(before: State, outward_bytes: u8, back_bytes: u8) -> State {
  now = at("11:01")
  plans = planning.plan(before.timetable, before.custody.needing_copies(now), now, "t2")
  :routed(journey) = plans[0].outlook else panic("t2 is a route")

  var after = copy before
  after.timetable.book(journey.outward, outward_bytes)
  after.timetable.book(journey.back, back_bytes)
  after.custody.send_copy("m1", journey, now)
  after
}

test "a second copy can't be saved until the receipt is overdue" {
  before = state_with_m1_sent()
  expect is_allowed(before, with_second_copy(before, 1, 128), "11:01")
  expect not is_allowed(before, with_second_copy(before, 1, 128), "11:00")
}

test "a copy can't be saved without room for it and for its receipt" {
  before = state_with_m1_sent()
  expect not is_allowed(before, with_second_copy(before, 0, 128), "11:01")
  expect not is_allowed(before, with_second_copy(before, 1, 127), "11:01")
}

test "a message can't be released for a receipt under some other key" {
  before = state_with_m1_sent()
  var office = helpers.Office { state: copy before }
  office.set_up([
    "VILLAGE ash a-key-of-the-bus",
    receipt_request("m1", "ash", "x", "a-key-of-the-bus"),
  ])
  expect is_allowed(before, office.state, "10:00")

  office.state.timetable = copy before.timetable
  expect not is_allowed(before, office.state, "10:00")
}
