// A pickup is room that's booked for a village to fill with its own messages.
import server/store
import ./journeys { Dispatch, Journey, Route }
import ./timetable { Trips }
import ./trips { Trip }
import ./units { Name, PayloadSize }

// How much a village may send at a time.
pub data Allowance { bytes: PayloadSize }

pub data Pickup { allowance: PayloadSize, journey: Journey }

pub fn Pickup.returns(self) -> Moment { @journey.back.arrives() }

// A larger allowance for a pickup that's been given.
pub data Raise { village: Name, pickup: Pickup, allowance: PayloadSize }
  where pickup.allowance < allowance

// What it adds to each leg of the way back.
pub fn Raise.extra(self) -> PayloadSize { @allowance - @pickup.allowance }

pub type Pickups {
  pub readonly allowances: store.Table<Name, Allowance> = store.Table(),  // those that aren't 0
  pub readonly latest: store.Table<Name, Pickup> = store.Table(),
}

pub Pickups is store.Tables

pub fn Pickups.new() -> Pickups { Pickups {} }

pub fn Pickups.allow(edit self, village: Name, bytes: PayloadSize) {
  if bytes == 0 {
    @allowances.remove(village)
  } else {
    @allowances.put(village, Allowance { bytes })
  }
}

// When the village's pickup is to return, or none if it has none that's still out.
pub fn Pickups.out_until(self, village: Name, now: Moment) -> Moment? {
  claim (result is none) == @is_back(village, now)

  returns = try @last_return(village)
  if now < returns { returns } else { none }
}

fn Pickups.last_return(self, village: Name) -> Moment? {
  @latest.read(village, pickup => pickup.returns())
}

// Whether the village has had no pickup, or its last one's return time has come.
pub spec fn Pickups.is_back(self, village: Name, now: Moment) -> Bool {
  @latest.row(village) is not some(pickup)
    or pickup.journey.back.rides[pickup.journey.back.rides.size - 1].arrives <= now
}

// The villages that need a pickup, in the order that they get their choice of room.
pub fn Pickups.needed(self, now: Moment) -> List<(Name, Allowance)> {
  claim every (village, allowance) in result {
    @allowances.row(village) == allowance and @is_back(village, now)
  }

  claim every village: Name {
    if @allowances.row(village) is not none and @is_back(village, now) {
      any (name, _) in result { name == village }
    }
  }

  by_name = @allowances.all().to_list().filter(((village, _)) => @out_until(village, now) is none)
  prove every village: Name {
    if @allowances.row(village) is not none and @is_back(village, now) {
      any (name, _) in by_name { name == village }
    }
  }

  by_name.sorted_by(((village, _)) => {
    returned = @last_return(village)
    (returned is not none, returned else now)
  })
}

// Those that a call for this trip plans for. If a village's latest pickup leaves on it, that hasn't
// left yet, whatever its return time says.
pub fn Pickups.needed_at_call(
  self,
  trip_id: Name,
  trip: Trip,
  now: Moment,
) -> List<(Name, Allowance)> {
  claim every (village, allowance) in result {
    @allowances.row(village) == allowance
      and @is_back(village, now)
      and not @leaves_on(village, trip_id, trip)
  }

  claim every village: Name {
    if @allowances.row(village) is not none
        and @is_back(village, now)
        and not @leaves_on(village, trip_id, trip) {
      any (name, _) in result { name == village }
    }
  }

  @needed(now).filter(((village, _)) => not @leaves_on(village, trip_id, trip))
}

fn Pickups.leaves_on(self, village: Name, trip_id: Name, trip: Trip) -> Bool {
  @latest.read(village, pickup => pickup.journey.leaves_on(trip_id, trip)) == true
}

// The raises that a call for this trip should make if there's room, in order of village.
pub fn Pickups.to_raise(self, trips: Trips, trip_id: Name, now: Moment) -> List<Raise> {
  claim every each in result {
    identical(@latest.row(each.village), some(each.pickup))
      and @allowances.row(each.village)?.bytes == each.allowance
      and not @is_back(each.village, now)
      and each.pickup.journey.outward.first().trip == trip_id
  }

  trip = trips.get(trip_id) else return []
  var raises = List<Raise>()
  for (village, pickup) in @latest.all().to_list() {
    allowance = @allowances.get(village) else continue
    if pickup.allowance < allowance.bytes
        and now < pickup.returns()
        and pickup.journey.leaves_on(trip_id, trip)
        and is_intact(trips, pickup.journey.outward)
        and is_intact(trips, pickup.journey.back) {
      raises.push(Raise { village, pickup, allowance: allowance.bytes })
    }
  }

  raises
}

// Whether none of its trips has been canceled. One that's been forgotten may have been.
fn is_intact(trips: Trips, route: Route) -> Bool {
  route.rides.all(ride => ride.read_trip(trips, trip => trip.status is not :canceled) == true)
}

pub fn Pickups.raise(edit self, raises: [Raise]) {
  claim identical(@allowances, old @allowances)
  claim every village: Name {
    identical(@latest.row(village), (old @latest).row(village))
      or (@latest.row(village) is some(pickup) and any each in raises {
        each.village == village
          and each.allowance == pickup.allowance
          and identical(each.pickup.journey, pickup.journey)
      })
  }

  for each in raises {
    @latest.put(each.village, Pickup { ..each.pickup, allowance: each.allowance })
  }
}

pub fn Pickups.send(edit self, dispatches: [Dispatch]) {
  claim every village: Name {
    identical(@latest.row(village), (old @latest).row(village))
      or (@latest.row(village) is some(pickup) and any each in dispatches {
        each.cargo == :pickup(village, pickup.allowance) and identical(each.journey, pickup.journey)
      })
  }

  for each in dispatches {
    :pickup(village, allowance) = each.cargo else continue
    @latest.put(village, Pickup { allowance, journey: each.journey })
  }
}
