// The report on messages that have no timely route.
import ./journeys { Journey }
import ./messages { Envelope }
import ./planning { Plan }
import ./state { State }
import ./units { Name, show_time }

pub type Trouble = late(arrives: Moment) | no_route | no_return | canceled

pub fn trouble_with(plan: Plan) -> Trouble? {
  // **Reports.** A plan goes unreported exactly when it gets the message there by its deadline.
  claim (result is none)
    == (plan.outlook is :routed(journey)
      and journey.outward.rides[journey.outward.rides.size - 1].arrives <= plan.envelope.deadline)

  match plan.outlook {
    :routed(journey) => lateness(plan.envelope, journey)
    :no_route => :no_route
    :no_return => :no_return
  }
}

fn lateness(envelope: Envelope, journey: Journey) -> Trouble? {
  arrives = journey.outward.arrives()
  if arrives > envelope.deadline { :late(arrives) } else { none }
}

// Returns a line for each such message, in order of id.
pub fn report(state: State, now: Moment) -> List<Text> {
  var lines = List<Text>()
  for plan in planning.plan(state.timetable.trips, state.custody.needing_copies(now), now, none) {
    if trouble_with(plan) is some(trouble) { lines.push(line(plan.id, plan.envelope, trouble)) }
  }

  // The rest have a copy on its way.
  for (id, message) in state.custody.held.all().to_list() {
    if message.needs_copy(now) { continue }
    journey = message.journey else panic("a message that was never sent needs a copy")
    envelope = message.contents.envelope
    found = if message.is_cut_off { Trouble.canceled } else { lateness(envelope, journey) }
    if found is some(trouble) { lines.push(line(id, envelope, trouble)) }
  }

  lines.sorted()
}

fn line(id: Name, envelope: Envelope, trouble: Trouble) -> Text {
  reason: Text = match trouble {
    :late(arrives) => "late {show_time(arrives)}"
    :no_route => "no_route"
    :no_return => "no_return"
    :canceled => "canceled"
  }

  "{id} {envelope.village} {show_time(envelope.deadline)} {reason}"
}
