import ./helpers { at }

test "room is booked leg by leg, and a box can't shrink below what's booked" {
  stops = [("depot", "08:00"), ("ash", "09:00"), ("elm", "10:00"), ("oak", "11:00")].map(
    ((name, time)) => Stop { name, arrives: at(time), departs: at(time) }
  )
  var trip = Trip("blue", 100, stops)
  expect trip.book(0, 1, 60)
  expect not trip.book(1, 2, 41)
  expect trip.book(1, 2, 40)
  expect trip.loads == [60, 100, 40]
  expect trip.set_capacity(99) fails :loaded
}

test "a loaded trip that an earlier release saved has its box from start to end" {
  leg = Leg { from: "depot", to: "ash", departs: at("08:00"), arrives: at("09:00") }
  load: Room = each(0, 1)
  trip = Trip.upgrade(TripV1 { bus: "blue", capacity: 100, legs: [leg], loads: [load] })
  expect trip.loads == [load]
  expect trip.in_use == if load > 0 { Span { from: leg.departs, until: leg.arrives } } else { none }
}
