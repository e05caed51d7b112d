// A notice tells a village that the depot has its message, so that it can stop sending it.
import server/store
import ./custody { Custody }
import ./journeys { Dispatch }
import ./units { MessageId, Name, sender_of }

const max_per_pickup = 1_000

pub data Owed {}

// The notices that one pickup took, in order.
pub data Batch { ids: List<MessageId> }

// These are on disk, since nothing limits what's owed to a village that has no pickups.
pub type Notices {
  pub readonly owed: store.Table<(Name, MessageId), Owed, store.OnDisk> = store.Table(),
  // by each latest pickup
  pub readonly taken: store.Table<Name, Batch, store.OnDisk> = store.Table(),
}

pub Notices is store.Tables

pub fn Notices.new() -> Notices { Notices {} }

// Whether the village is owed a notice of that id, or its latest pickup has one.
pub spec fn Notices.has(self, village: Name, id: MessageId) -> Bool {
  @owed.row((village, id)) is not none or (@taken.row(village) is some(batch) and batch.ids.has(id))
}

// **Notices.** Each is for its village's own message, which the depot holds or has delivered.
pub spec fn Notices.are_true_of(self, custody: Custody) -> Bool {
  every village: Name, id: MessageId {
    if @has(village, id) {
      sender_of(id) == village
        and (custody.held.row(id) is not none or custody.delivered.row(id) is not none)
    }
  }
}

pub proof fn new_notices_are_true() { claim Notices.new().are_true_of(Custody.new()) }

pub spec fn Notices.are_among(self, others: Notices) -> Bool {
  every village: Name, id: MessageId {
    if @has(village, id) { others.has(village, id) }
  }
}

pub fn Notices.owe(edit self, village: Name, id: MessageId) {
  if not @owed.has((village, id)) { @owed.put((village, id), Owed {}) }
}

// Each new pickup takes what its village is owed.
pub fn Notices.send(edit self, dispatches: [Dispatch]) {
  claim @are_among(old self)
  claim every village: Name {
    identical(@taken.row(village), (old @taken).row(village))
      or any each in dispatches { each.cargo is :pickup(name, _) and name == village }
  }

  for each in dispatches {
    if each.cargo is :pickup(village, _) { @take_owed(village) }
  }
}

fn Notices.take_owed(edit self, village: Name) {
  claim @are_among(old self) and @taken.differs_only_at(old @taken, village)

  var ids = List<MessageId>()
  for row in @owed.all().under(village) {
    invariant every id in ids { @owed.row((village, id)) is not none }

    if ids.size == max_per_pickup { break }
    ids.push(row.key().1)
  }

  for id in ids {
    invariant every name: Name, other: MessageId {
      if @owed.row((name, other)) is not none { (old @owed).row((name, other)) is not none }
    }

    @owed.remove((village, id))
  }

  @taken.put(village, Batch { ids })
}
