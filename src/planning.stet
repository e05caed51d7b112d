// Shares out the room on the buses among the messages that need a copy sent, and then what's left
// among the pickups that are to be raised and the villages that need a new one.
//
// Every such message is planned, and not just those for the bus that's calling. Otherwise they'd
// all wait for the same express, and those that didn't fit would have missed the slow bus too.
import ./booking { are_boxes_free, has_route }
import ./journeys { Cargo, Dispatch, handover, Journey, Route }
import ./messages { Envelope, Message }
import ./pickups { Allowance, Raise }
import ./routing { is_carried, Network, Path, Search }
import ./runs
import ./timetable { Trips }
import ./units { depot, MessageId, Name, PayloadSize }

pub type Outlook =
  | routed(Journey)  // It may still arrive after its deadline.
  | no_route         // No route to the village has room for it.
  | no_return        // It could get there, but no route back has room for its receipt or allowance.

pub data Plan { id: MessageId, envelope: Envelope, outlook: Outlook }

pub data PickupPlan { village: Name, allowance: PayloadSize, outlook: Outlook }

pub data Plans { messages: List<Plan>, raises: List<Raise>, pickups: List<PickupPlan> }

pub spec fn can_book(trips: Trips, route: Route, calling: Name?) -> Bool {
  has_route(trips, route) and are_boxes_free(trips, route, calling)
}

// Whether it's one of those that were asked for, and its way back can take a new load.
pub spec fn can_raise(trips: Trips, asked: [Raise], raise: Raise, calling: Name?) -> Bool {
  asked.has(raise) and are_boxes_free(trips, raise.pickup.journey.back, calling)
}

pub spec fn has_plan(plans: [Plan], id: MessageId) -> Bool {
  any each in plans { each.id == id }
}

pub spec fn has_message(
  messages: [(MessageId, Message)],
  id: MessageId,
  envelope: Envelope,
) -> Bool {
  any (key, message) in messages { key == id and message.contents.envelope == envelope }
}

pub spec fn has_need(needed: [(Name, Allowance)], village: Name, bytes: PayloadSize) -> Bool {
  any (name, allowance) in needed { name == village and allowance.bytes == bytes }
}

// Returns a plan for each message and each pickup that's needed, and those of `to_raise` that have
// room. Nothing is booked. `calling` is the trip whose bus is here now.
pub fn plan(
  trips: Trips,
  messages: [(MessageId, Message)],
  needed: [(Name, Allowance)],
  now: Moment,
  calling: Name?,
  to_raise: [Raise] = [],
) -> Plans {
  // **Routes.** Every ride, out and back, is in the timetable, and its box is free for it.
  claim every each in result.messages {
    if each.outlook is :routed(journey) {
      can_book(trips, journey.outward, calling) and can_book(trips, journey.back, calling)
    }
  }

  claim every each in result.pickups {
    if each.outlook is :routed(journey) {
      can_book(trips, journey.outward, calling) and can_book(trips, journey.back, calling)
    }
  }

  claim every each in result.raises { can_raise(trips, to_raise, each, calling) }

  // No message is left out, and no other is planned.
  claim every (id, _) in messages { has_plan(result.messages, id) }
  claim every each in result.messages { has_message(messages, each.id, each.envelope) }
  claim every each in result.pickups { has_need(needed, each.village, each.allowance) }

  var network = Network(runs.available(trips, calling))

  // Each run is a trip of the timetable, and offers only legs that its box is free for.
  prove every route: Route {
    if is_carried(network.runs, route) { can_book(trips, route, calling) }
  }

  var plans = List<Plan>(), late = List<(MessageId, Envelope)>()
  in_order = messages.sorted_by(((_, each)) => each.priority())
  for (id, message) in in_order {
    invariant every (key, it) in late { has_message(messages, key, it) }

    envelope = message.contents.envelope
    errand = Errand { village: envelope.village, cargo: :message(id, envelope.size) }
    outward = outward_path(edit network, errand, now, calling)
    if outward is some(path) and network.arrival(path) > envelope.deadline {
      late.push((id, envelope))
    } else {
      plans.push(Plan { id, envelope, outlook: settle(edit network, errand, outward) })
    }
  }

  // A message that will be late anyway mustn't take the room of one that can be on time.
  for done, (id, envelope) in late {
    invariant every (key, _) in in_order {
      has_plan(plans, key) or any i in done..late.size { late[i].0 == key }
    }

    errand = Errand { village: envelope.village, cargo: :message(id, envelope.size) }
    outward = outward_path(edit network, errand, now, calling)
    plans.push(Plan { id, envelope, outlook: settle(edit network, errand, outward) })
  }

  // Nor may a pickup take any message's, whether it's raised or new.
  var raises = List<Raise>()
  for each in to_raise {
    if network.set_aside_on(each.pickup.journey.back, each.extra()) { raises.push(each) }
  }

  // A pickup goes out empty.
  var pickups = List<PickupPlan>()
  for (village, allowance) in needed {
    errand = Errand { village, cargo: :pickup(village, allowance.bytes) }
    outward = outward_path(edit network, errand, now, calling)
    outlook = settle(edit network, errand, outward)
    pickups.push(PickupPlan { village, allowance: allowance.bytes, outlook })
  }

  Plans { messages: plans, raises, pickups }
}

// The copies and pickups whose routes begin with the trip that's calling, and the raises that have
// room.
pub fn dispatches(
  trips: Trips,
  messages: [(MessageId, Message)],
  needed: [(Name, Allowance)],
  now: Moment,
  calling: Name,
  to_raise: [Raise] = [],
) -> (List<Dispatch>, List<Raise>) {
  claim every each in result.0 {
    each.journey.outward.first().trip == calling
      and can_book(trips, each.journey.outward, calling)
      and can_book(trips, each.journey.back, calling)
  }

  claim every each in result.0 {
    if each.cargo is :pickup(village, allowance) { has_need(needed, village, allowance) }
  }

  claim every each in result.1 { can_raise(trips, to_raise, each, calling) }

  plans = plan(trips, messages, needed, now, calling, to_raise)
  var found = List<Dispatch>()
  for each in plans.messages {
    if each.outlook is :routed(journey) and journey.outward.first().trip == calling {
      found.push(Dispatch { cargo: :message(each.id, each.envelope.size), journey })
    }
  }

  for each in plans.pickups {
    if each.outlook is :routed(journey) and journey.outward.first().trip == calling {
      found.push(Dispatch { cargo: :pickup(each.village, each.allowance), journey })
    }
  }

  (found, plans.raises)
}

// A round trip to a village that has yet to be routed.
data Errand { village: Name, cargo: Cargo }

// In a tie, the bus that's here wins, since another may never turn up.
fn outward_path(edit network: Network, errand: Errand, now: Moment, calling: Name?) -> Path? {
  claim identical(network.runs, old network.runs)

  search = Search { from: depot, to: errand.village, ready: now, bytes: errand.cargo.bytes_out() }
  best = try network.earliest_path(search)
  if calling is none or calling == network.first_trip(best) { return best }

  by_caller = network.earliest_path(Search { ..search, first_trip: calling }) else return best
  if network.arrival(by_caller) == network.arrival(best) { by_caller } else { best }
}

// Finds the way back, and sets aside the room for both ways.
fn settle(edit network: Network, errand: Errand, path: Path?) -> Outlook {
  claim identical(network.runs, old network.runs)
  claim if result is :routed(journey) {
    is_carried(network.runs, journey.outward) and is_carried(network.runs, journey.back)
  }

  outward = path else return :no_route
  ready = network.arrival(outward) + handover
  back = network.earliest_path(Search {
    from: errand.village,
    to: depot,
    ready,
    bytes: errand.cargo.bytes_back(),
  }) else return :no_return

  network.set_aside(outward, errand.cargo.bytes_out())
  network.set_aside(back, errand.cargo.bytes_back())
  :routed(Journey { outward: network.route(outward), back: network.route(back) })
}
