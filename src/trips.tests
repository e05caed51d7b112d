import ./helpers { at }

test "room is booked leg by leg, and a box can't shrink below what's booked" {
  stops = [("depot", "08:00"), ("ash", "09:00"), ("elm", "10:00"), ("oak", "11:00")].map(
    ((name, time)) => Stop { name, arrives: at(time), departs: at(time) }
  )
  var trip = Trip("blue", 100, stops)
  expect trip.book(0, 1, 60)
  expect not trip.book(1, 2, 41)
  expect trip.book(1, 2, 40)
  expect trip.loads == [60, 100, 40]
  expect trip.set_capacity(99) fails :loaded
}

test "a loaded trip that the first release saved is booked until its end" {
  leg = Leg { from: "depot", to: "ash", departs: at("08:00"), arrives: at("09:00") }
  load: Room = each(0, 1)
  saved = TripV2.upgrade(TripV1 { bus: "blue", capacity: 100, legs: [leg], loads: [load] })
  expect saved.in_use
    == if load > 0 { Span { from: leg.departs, until: leg.arrives } } else { none }

  trip = Trip.upgrade(saved)
  expect trip.loads == [load] and trip.is_loaded == (load > 0)
  expect trip.booked_until == if load > 0 { leg.arrives } else { none }
}

test "a trip that the second release saved is loaded if even an empty message boarded at the depot" {
  legs: List<Leg> = [
    Leg { from: "depot", to: "ash", departs: at("08:00"), arrives: at("09:00") },
    Leg { from: "ash", to: "depot", departs: at("09:05"), arrives: at("10:00") },
  ]

  (boards, is_loaded) = each(("07:55", true), ("09:05", false))
  trip = Trip.upgrade(TripV2 {
    bus: "blue",
    capacity: 1000,
    legs,
    loads: [0, 128],
    status: :called,
    last_call: at("07:55"),
    in_use: Span { from: at(boards), until: at("10:00") },
  })

  expect trip.is_loaded == is_loaded and trip.booked_until == at("10:00")
}
