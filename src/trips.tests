import ./helpers { at }

test "room is booked leg by leg, and a box can't shrink below what's booked" {
  stops = [("depot", "08:00"), ("ash", "09:00"), ("elm", "10:00"), ("oak", "11:00")].map(
    ((name, time)) => Stop { name, arrives: at(time), departs: at(time) }
  )
  var trip = Trip("blue", 100, stops)
  expect trip.book(0, 1, 60)
  expect not trip.book(1, 2, 41)
  expect trip.book(1, 2, 40)
  expect trip.loads == [60, 100, 40]
  expect trip.set_capacity(99) fails :loaded
}
