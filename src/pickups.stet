// A pickup is room that's booked for a village to fill with its own messages.
import server/store
import ./units { Name, PayloadSize }

// How much a village may send at a time.
pub data Allowance { bytes: PayloadSize }

pub type Pickups {
  pub readonly allowances: store.Table<Name, Allowance> = store.Table(),  // those that aren't 0
}

pub Pickups is store.Tables

pub fn Pickups.new() -> Pickups { Pickups {} }

pub fn Pickups.allow(edit self, village: Name, bytes: PayloadSize) {
  if bytes == 0 {
    @allowances.remove(village)
  } else {
    @allowances.put(village, Allowance { bytes })
  }
}

// The villages that need a pickup, in the order that they get their choice of room.
pub fn Pickups.needed(self) -> List<(Name, Allowance)> { @allowances.all().to_list() }
