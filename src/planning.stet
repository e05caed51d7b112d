// Shares out the room on the buses among the messages that need a copy sent.
//
// Every such message is planned, and not just those for the bus that's calling. Otherwise they'd
// all wait for the same express, and those that didn't fit would have missed the slow bus too.
import ./booking { are_boxes_free }
import ./journeys { Dispatch, handover, Journey, Route }
import ./messages { Envelope, Message }
import ./receipts { receipt_size }
import ./routing { is_carried, Network, Path, Search }
import ./runs
import ./timetable { has_route, Trips }
import ./units { depot, MessageId, Name }

pub type Outlook =
  | routed(Journey)  // It may still arrive after its deadline.
  | no_route         // No route to the village has room for it.
  | no_return        // It could get there, but no route back has room for its receipt.

pub data Plan { id: MessageId, envelope: Envelope, outlook: Outlook }

pub spec fn can_book(trips: Trips, route: Route, calling: Name?) -> Bool {
  has_route(trips, route) and are_boxes_free(trips, route, calling)
}

pub spec fn has_plan(plans: [Plan], id: MessageId) -> Bool {
  any each in plans { each.id == id }
}

pub spec fn has_message(
  messages: [(MessageId, Message)],
  id: MessageId,
  envelope: Envelope,
) -> Bool {
  any (key, message) in messages { key == id and message.contents.envelope == envelope }
}

// Returns a plan for each message. Nothing is booked. `calling` is the trip whose bus is here now.
pub fn plan(
  trips: Trips,
  messages: [(MessageId, Message)],
  now: Moment,
  calling: Name?,
) -> List<Plan> {
  // **Routes.** Every ride, out and back, is in the timetable, and its box is free for it.
  claim every each in result {
    if each.outlook is :routed(journey) {
      can_book(trips, journey.outward, calling) and can_book(trips, journey.back, calling)
    }
  }

  // No message is left out, and nothing else is planned.
  claim every (id, _) in messages { has_plan(result, id) }
  claim every each in result { has_message(messages, each.id, each.envelope) }

  var network = Network(runs.available(trips, calling))

  // Each run is a trip of the timetable, and offers only legs that its box is free for.
  prove every route: Route {
    if is_carried(network.runs, route) { can_book(trips, route, calling) }
  }

  var plans = List<Plan>(), late = List<(MessageId, Envelope)>()
  in_order = messages.sorted_by(((_, each)) => each.priority())
  for (id, message) in in_order {
    invariant every (key, it) in late { has_message(messages, key, it) }

    envelope = message.contents.envelope
    outward = outward_path(edit network, envelope, now, calling)
    if outward is some(path) and network.arrival(path) > envelope.deadline {
      late.push((id, envelope))
    } else {
      plans.push(Plan { id, envelope, outlook: settle(edit network, envelope, outward) })
    }
  }

  // A message that will be late anyway mustn't take the room of one that can be on time.
  for done, (id, envelope) in late {
    invariant every (key, _) in in_order {
      has_plan(plans, key) or any i in done..late.size { late[i].0 == key }
    }

    outward = outward_path(edit network, envelope, now, calling)
    plans.push(Plan { id, envelope, outlook: settle(edit network, envelope, outward) })
  }

  plans
}

// The copies whose routes begin with the trip that's calling.
pub fn dispatches(
  trips: Trips,
  messages: [(MessageId, Message)],
  now: Moment,
  calling: Name,
) -> List<Dispatch> {
  claim every each in result {
    each.journey.outward.first().trip == calling
      and can_book(trips, each.journey.outward, calling)
      and can_book(trips, each.journey.back, calling)
  }

  var found = List<Dispatch>()
  for each in plan(trips, messages, now, calling) {
    if each.outlook is :routed(journey) and journey.outward.first().trip == calling {
      found.push(Dispatch { id: each.id, size: each.envelope.size, journey })
    }
  }

  found
}

// In a tie, the bus that's here wins, since another may never turn up.
fn outward_path(edit network: Network, envelope: Envelope, now: Moment, calling: Name?) -> Path? {
  claim identical(network.runs, old network.runs)

  search = Search { from: depot, to: envelope.village, ready: now, bytes: envelope.size }
  best = try network.earliest_path(search)
  if calling is none or calling == network.first_trip(best) { return best }

  by_caller = network.earliest_path(Search { ..search, first_trip: calling }) else return best
  if network.arrival(by_caller) == network.arrival(best) { by_caller } else { best }
}

// Finds the receipt's way back, and sets aside the room for both ways.
fn settle(edit network: Network, envelope: Envelope, path: Path?) -> Outlook {
  claim identical(network.runs, old network.runs)
  claim if result is :routed(journey) {
    is_carried(network.runs, journey.outward) and is_carried(network.runs, journey.back)
  }

  outward = path else return :no_route
  ready = network.arrival(outward) + handover
  back = network.earliest_path(Search {
    from: envelope.village,
    to: depot,
    ready,
    bytes: receipt_size,
  }) else return :no_return

  network.set_aside(outward, envelope.size)
  network.set_aside(back, receipt_size)
  :routed(Journey { outward: network.route(outward), back: network.route(back) })
}
