// The report on messages that have no timely route.
import ./custody { Custody }
import ./journeys { Journey }
import ./messages { Envelope, Message }
import ./planning { Plan }
import ./timetable { Trips }
import ./units { MessageId, Name, show_time }

pub type Trouble = late(arrives: Moment) | no_route | no_return | canceled | held_up

pub fn trouble_with(plan: Plan) -> Trouble? {
  // **Reports.** A plan goes unreported exactly when it gets the message there by its deadline.
  claim (result is none)
    == (plan.outlook is :routed(journey)
      and journey.outward.rides[journey.outward.rides.size - 1].arrives <= plan.envelope.deadline)

  match plan.outlook {
    :routed(journey) => lateness(plan.envelope, journey)
    :no_route => :no_route
    :no_return => :no_return
  }
}

fn lateness(envelope: Envelope, journey: Journey) -> Trouble? {
  arrives = journey.outward.arrives()
  if arrives > envelope.deadline { :late(arrives) } else { none }
}

// Whether its copy, or else its plan, gets the message there by its deadline.
pub spec fn is_on_time(plans: [Plan], id: MessageId, message: Message, now: Moment) -> Bool {
  if message.needs_copy(now) {
    (any plan in plans { plan.id == id }) and every plan in plans {
      if plan.id == id {
        plan.outlook is :routed(journey) and arrives_by(journey, message.contents.envelope.deadline)
      }
    }
  } else {
    not message.is_canceled
      and not message.is_held_up
      and message.journey is some(journey)
      and arrives_by(journey, message.contents.envelope.deadline)
  }
}

spec fn arrives_by(journey: Journey, deadline: Moment) -> Bool {
  journey.outward.rides[journey.outward.rides.size - 1].arrives <= deadline
}

data Finding { id: MessageId, envelope: Envelope, trouble: Trouble }

// Returns a line for each such message, in order of id.
pub fn report(trips: Trips, custody: Custody, now: Moment) -> List<Text> {
  // Each finding gets its line, and there are no others.
  claim is_permutation(result, findings(trips, custody, now).map(each => line(each)))

  findings(trips, custody, now).map(line).sorted()
}

fn findings(trips: Trips, custody: Custody, now: Moment) -> List<Finding> {
  spec plans = planning.plan(trips, custody.needing_copies(now), [], now, none).messages

  // **Reports.** Every held message is considered, and it's listed unless it's on time.
  claim every id: MessageId {
    if custody.held.row(id) is some(message) and not is_on_time(plans, id, message, now) {
      any each in result { each.id == id }
    }
  }

  // Nothing else is listed.
  claim every each in result {
    custody.held.row(each.id) is some(message)
      and each.envelope == message.contents.envelope
      and not is_on_time(plans, each.id, message, now)
  }

  var found = List<Finding>()
  for done, plan in planning.plan(trips, custody.needing_copies(now), [], now, none).messages {
    invariant every i in 0..done {
      trouble_with(plans[i]) is none or any each in found { each.id == plans[i].id }
    }

    if trouble_with(plan) is some(trouble) {
      found.push(Finding { id: plan.id, envelope: plan.envelope, trouble })
    }
  }

  // The rest have a copy on its way.
  held = custody.held.all().to_list()
  for done, (id, message) in held {
    invariant every plan in plans {
      trouble_with(plan) is none or any each in found { each.id == plan.id }
    }

    invariant every i in 0..done {
      held[i].1.needs_copy(now)
        or is_on_time(plans, held[i].0, held[i].1, now)
        or any each in found { each.id == held[i].0 }
    }

    if message.needs_copy(now) { continue }
    journey = message.journey else panic("a message that was never sent needs a copy")
    envelope = message.contents.envelope
    trouble = if message.is_canceled {
      Trouble.canceled
    } else if message.is_held_up {
      Trouble.held_up
    } else {
      lateness(envelope, journey)
    }

    if trouble is some(it) { found.push(Finding { id, envelope, trouble: it }) }
  }

  found
}

fn line(finding: Finding) -> Text {
  Finding { id, envelope, trouble } = finding
  reason: Text = match trouble {
    :late(arrives) => "late {show_time(arrives)}"
    :no_route => "no_route"
    :no_return => "no_return"
    :canceled => "canceled"
    :held_up => "held_up"
  }

  "{id} {envelope.village} {show_time(envelope.deadline)} {reason}"
}
