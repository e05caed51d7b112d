// The commands that only read.
import ./planning
import ./protocol { listing, Query }
import ./rejection { Rejection }
import ./state { State }
import ./stranded
import ./trips { Trip }
import ./units { MessageId, Name, show_time }

// Returns the reply.
pub fn run(state: State, query: Query, now: Moment) -> Text {
  match query {
    :loads(id) => listing(load_lines(state.timetable.trip(id)))
    :status(id) => "OK {status(state, id, now)}"
    :stranded => listing(stranded.report(state.timetable.trips, state.custody, now))
    :pickups => listing(pickup_lines(state, now))
  }
}

fn status(state: State, id: MessageId, now: Moment) -> Text {
  if state.custody.delivered.get(id) is some(delivery) {
    return "delivered {delivery.copies} {show_time(delivery.received)}"
  }

  message = state.custody.message(id)
  journey = message.journey else return "waiting"
  word = if message.needs_copy(now) { "overdue" } else { "sent" }
  "{word} {message.copies} {show_time(journey.due())}"
}

fn load_lines(trip: Trip) -> List<Text> {
  if trip.status is :canceled { fail Rejection.canceled }
  List.filled_by(trip.legs.size, at => {
    leg = trip.legs[at]
    stops = "{leg.from}@{show_time(leg.departs)} {leg.to}@{show_time(leg.arrives)}"
    "{stops} {trip.loads[at]} {trip.capacity}"
  })
}

// In order of village.
fn pickup_lines(state: State, now: Moment) -> List<Text> {
  (messages, needed) = (state.custody.needing_copies(now), state.pickups.needed(now))
  var lines =
    planning.plan(state.timetable.trips, messages, needed, now, none).pickups.map(plan_line)
  for (village, allowance) in state.pickups.allowances.all().to_list() {
    returns = state.pickups.out_until(village, now) else continue
    lines.push("{village} {allowance.bytes} out {show_time(returns)}")
  }

  lines.sorted()
}

fn plan_line(plan: planning.PickupPlan) -> Text {
  outlook: Text = match plan.outlook {
    :routed(journey) => "waiting {show_time(journey.back.arrives())}"
    :no_route => "no_route"
    :no_return => "no_return"
  }

  "{plan.village} {plan.allowance} {outlook}"
}
