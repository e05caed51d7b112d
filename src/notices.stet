// A notice tells a village that the depot has its message, so that it can stop sending it.
import server/store
import ./journeys { Dispatch }
import ./units { MessageId, Name }

const max_per_pickup = 1_000

pub data Owed {}

// The notices that one pickup took, in order.
pub data Batch { ids: List<MessageId> }

// These are on disk, since nothing limits what's owed to a village that has no pickups.
pub type Notices {
  pub readonly owed: store.Table<(Name, MessageId), Owed, store.OnDisk> = store.Table(),
  // by each latest pickup
  pub readonly taken: store.Table<Name, Batch, store.OnDisk> = store.Table(),
}

pub Notices is store.Tables

pub fn Notices.new() -> Notices { Notices {} }

pub fn Notices.owe(edit self, village: Name, id: MessageId) {
  if not @owed.has((village, id)) { @owed.put((village, id), Owed {}) }
}

// Each new pickup takes what its village is owed.
pub fn Notices.send(edit self, dispatches: [Dispatch]) {
  for each in dispatches {
    if each.cargo is :pickup(village, _) { @take_owed(village) }
  }
}

fn Notices.take_owed(edit self, village: Name) {
  var ids = List<MessageId>()
  for row in @owed.all().under(village) {
    if ids.size == max_per_pickup { break }
    ids.push(row.key().1)
  }

  for id in ids { @owed.remove((village, id)) }
  @taken.put(village, Batch { ids })
}
