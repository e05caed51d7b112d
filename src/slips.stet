// The wording of slips, which README.md describes.
import ./journeys { Journey, Ride, Route }
import ./messages { Envelope }
import ./pickups { Pickup }
import ./timetable { Trips }
import ./units { MessageId, Name, show_time }

// This travels with the copy, and tells each stop which bus to put it or its receipt on.
pub fn slip(trips: Trips, id: MessageId, envelope: Envelope, journey: Journey) -> Text {
  routes = "{show_route(trips, journey.outward)} {show_route(trips, journey.back)}"
  "{id} {envelope.village} {envelope.size} {show_time(journey.due())} {routes}"
}

pub fn pickup_slip(trips: Trips, village: Name, pickup: Pickup) -> Text {
  routes = "{show_route(trips, pickup.journey.outward)} {show_route(trips, pickup.journey.back)}"
  "+ {village} {pickup.allowance} {show_time(pickup.returns())} {routes}"
}

fn show_route(trips: Trips, route: Route) -> Text {
  route.rides.map(ride => show_ride(trips, ride)).join(",")
}

fn show_ride(trips: Trips, ride: Ride) -> Text {
  visit = visit_of(trips, ride)
  count: Text = if visit > 1 { "#{visit}" } else { "" }
  "{ride.trip}{count}@{show_time(ride.departs)}>{ride.to}"
}

// A trip that leaves a village twice isn't forgotten while a slip that names it can be listed.
fn visit_of(trips: Trips, ride: Ride) -> Int {
  if ride.first < 2 { return 1 }  // It takes two legs to come back, so this saves a lookup.
  ride.read_trip(trips, trip => trip.visit_for(ride.first)) else 1
}
