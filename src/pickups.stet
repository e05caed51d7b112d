// A pickup is room that's booked for a village to fill with its own messages.
import server/store
import ./journeys { Dispatch, Journey }
import ./units { Name, PayloadSize }

// How much a village may send at a time.
pub data Allowance { bytes: PayloadSize }

pub data Pickup { allowance: PayloadSize, journey: Journey }

pub fn Pickup.returns(self) -> Moment { @journey.back.arrives() }

pub type Pickups {
  pub readonly allowances: store.Table<Name, Allowance> = store.Table(),  // those that aren't 0
  pub readonly latest: store.Table<Name, Pickup> = store.Table(),
}

pub Pickups is store.Tables

pub fn Pickups.new() -> Pickups { Pickups {} }

pub fn Pickups.allow(edit self, village: Name, bytes: PayloadSize) {
  if bytes == 0 {
    @allowances.remove(village)
  } else {
    @allowances.put(village, Allowance { bytes })
  }
}

// When the village's pickup is to return, or none if it has none that's still out.
pub fn Pickups.out_until(self, village: Name, now: Moment) -> Moment? {
  returns = try @last_return(village)
  if now < returns { returns } else { none }
}

fn Pickups.last_return(self, village: Name) -> Moment? {
  @latest.read(village, pickup => pickup.returns())
}

// The villages that need a pickup, in the order that they get their choice of room.
pub fn Pickups.needed(self, now: Moment) -> List<(Name, Allowance)> {
  by_name = @allowances.all().to_list().filter(((village, _)) => @out_until(village, now) is none)
  by_name.sorted_by(((village, _)) => {
    returned = @last_return(village)
    (returned is not none, returned else now)
  })
}

pub fn Pickups.send(edit self, dispatches: [Dispatch]) {
  for each in dispatches {
    :pickup(village, allowance) = each.cargo else continue
    @latest.put(village, Pickup { allowance, journey: each.journey })
  }
}
