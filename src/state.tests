// These tests break each rule in `State.rules` on purpose, which the commands never do.
import ./helpers { at, key_of, office_with, receipt_request, send_request }
import ./journeys { Dispatch, Journey, Ride }
import ./pickups { Pickup, Raise }
import ./planning
import ./units { PayloadSize }

// m1 has been sent, and its receipt is due at 11:00.
fn state_with_m1_sent() -> State {
  var office = office_with([
    "TRIP t1 blue depot@08:00 ash@09:00/09:05 depot@10:00",
    "TRIP t2 red depot@11:30 ash@12:00/12:05 depot@13:00",
    send_request("m1", "ash 13:00", 1),
  ])
  expect office.call("blue", "t1") == ["m1"]
  office.state
}

fn is_allowed(before: State, after: State, clock: Str) -> Bool {
  var tx = saved_state.fake_tx("", at(clock))
  saved_state.run_rules(before, after, edit tx)
  tx.broken_rule is none
}

// Sends m1 again on t2, and books room for it as `booked` says.
fn with_second_copy(before: State, booked: fn(Dispatch) -> List<Dispatch>) -> State {
  now = at("11:01")
  (sent, _) =
    planning.dispatches(before.timetable.trips, before.custody.needing_copies(now), [], now, "t2")
  var after = copy before
  after.timetable.book(booked(sent[0]), [], proof_only("t2"))
  after.custody.send_copies(sent, now)
  after
}

// The copy has its room, but the receipt's is booked on the wrong trip.
fn with_receipt_on_t1(dispatch: Dispatch) -> Dispatch {
  back = Route { rides: dispatch.journey.back.rides.map(ride => Ride { ..ride, trip: "t1" }) }
  Dispatch { ..dispatch, journey: Journey { ..dispatch.journey, back } }
}

test "a second copy can't be saved until the receipt is overdue" {
  before = state_with_m1_sent()
  expect is_allowed(before, with_second_copy(before, it => [it]), "11:01")
  expect not is_allowed(before, with_second_copy(before, it => [it]), "11:00")
}

test "a copy can't be saved without room for it and for its receipt" {
  before = state_with_m1_sent()
  expect not is_allowed(
    before,
    with_second_copy(before, it => [Dispatch { ..it, cargo: :message("m1", 0) }]),
    "11:01",
  )
  expect not is_allowed(
    before,
    with_second_copy(before, it => [it, Dispatch { ..it, cargo: :message("m1", 0) }]),
    "11:01",
  )
  expect not is_allowed(before, with_second_copy(before, it => [with_receipt_on_t1(it)]), "11:01")
}

test "a copy can't be saved with a ride on a canceled trip, or at some other time" {
  before = state_with_m1_sent()
  var after = with_second_copy(before, it => [it])
  if each(true, false) {
    after.timetable.cancel_trip("t2")
  } else {
    after.timetable.record_call("t2", false, at("11:31"))
  }

  expect not is_allowed(before, after, "11:01")
}

// Gives ash a pickup on the trip, and books `booked` bytes for its way back.
fn with_pickup(before: State, trip: Name, booked: PayloadSize) -> State {
  needed = before.pickups.allowances.all().to_list()
  (sent, _) = planning.dispatches(
    before.timetable.trips,
    [],
    needed,
    before.timetable.trip(trip).departs(),
    trip,
  )
  var after = copy before
  after.timetable.book(
    [Dispatch { ..sent[0], cargo: :pickup("ash", booked) }],
    [],
    proof_only(trip),
  )
  after.pickups.send(sent)
  after
}

test "a pickup can't be saved without its room, or before the last one has returned" {
  before = helpers.office_with_two_trips(["ALLOW ash 500"]).state
  first = with_pickup(before, "a", 500)
  expect is_allowed(before, first, "08:00")
  expect not is_allowed(before, with_pickup(before, "a", 128), "08:00")
  expect is_allowed(first, with_pickup(first, "b", 500), "10:10")
  expect not is_allowed(first, with_pickup(first, "b", 500), "10:09")

  dropped = State { timetable: copy first.timetable }
  expect not is_allowed(first, dropped, "10:10")
}

// Changes ash's pickup from 500 bytes to `allowance`, and books `extra` more on its way back.
fn with_raise(before: State, allowance: PayloadSize, extra: PayloadSize) -> State {
  given = before.pickups.latest.get("ash") else panic("ash has no pickup")
  empty = Raise { village: "ash", pickup: Pickup { ..given, allowance: 0 }, allowance }
  var after = copy before
  if extra > 0 {
    after.timetable.book([], [Raise { ..empty, allowance: extra }], proof_only("a"))
  }

  after.pickups.raise([empty])
  after
}

test "a raise can't be saved unless just its extra room is booked, and a cut can't be at all" {
  before = with_pickup(helpers.office_with_two_trips(["ALLOW ash 500"]).state, "a", 500)
  expect is_allowed(before, with_raise(before, 600, 100), "08:00")
  expect not is_allowed(before, with_raise(before, 600, each(0, 200)), "08:00")
  expect not is_allowed(before, with_raise(before, 400, 0), "08:00")
}

test "a pickup that's out can't be given other notices" {
  before = with_pickup(helpers.office_with_two_trips(["ALLOW ash 500"]).state, "a", 500)
  given = before.pickups.latest.get("ash") else panic("ash has no pickup")
  var after = copy before
  after.notices.send([Dispatch { cargo: :pickup("ash", 500), journey: given.journey }])
  expect is_allowed(before, after, "10:10")
  expect not is_allowed(before, after, "10:09")
}

test "a trip's bookings can't be dropped until an hour after it ends" {
  before = state_with_m1_sent()
  var after = copy before
  after.timetable.set_box("blue", 1000, at("11:01"))  // This forgets t1.
  expect is_allowed(before, after, "11:01")
  expect not is_allowed(before, after, "11:00")
}

test "the record of a delivery can't be dropped" {
  var office = helpers.Office { state: state_with_m1_sent() }
  office.set_up([receipt_request("m1", "ash", "x", key_of("ash"))])
  after = State { timetable: copy office.state.timetable }
  expect not is_allowed(office.state, after, "10:00")
}

test "a message can't be released for a receipt under some other key" {
  before = state_with_m1_sent()
  var office = helpers.Office { state: copy before }
  office.set_up([
    "VILLAGE ash a-key-of-the-bus",
    receipt_request("m1", "ash", "x", "a-key-of-the-bus"),
  ])
  expect is_allowed(before, office.state, "10:00")

  office.state.timetable = copy before.timetable
  expect not is_allowed(before, office.state, "10:00")
}
