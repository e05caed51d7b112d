// Adds and cancels trips, within the quota of legs.
part of timetable

const max_legs = 50_000

// A mistyped year would otherwise give a receipt a due time that never comes.
const horizon = 366 * 24h

// Adding the same trip again changes nothing, so a client can retry.
pub fn Timetable.add_trip(edit self, id: Name, bus: Name, stops: [Stop], now: Moment) {
  claim if (old self).is_valid() { @is_valid() }
  claim booking.keeps_bookings(@trips, old @trips, now)
  claim booking.loads_in_turn(@trips, old @trips, now)

  // **The quota.** Only trips that are still on, or that a slip has named, can leave it no room.
  claim if fails Rejection.quota {
    @leg_count + stops.size - 1 > 50_000 and every key: Name {
      if @trips.row(key) is some(kept) {
        kept.status is not :canceled or kept.booked_until is not none
      }
    }
  }

  box = @buses.get(bus) else fail Rejection.no_bus
  if stops.any(stop => stop.name != depot and not @villages.has(stop.name)) {
    fail Rejection.no_village
  }

  var trip = Trip(bus, box.capacity, stops)
  @forget_ended_trips(now)
  if @trips.get(id) is some(known) {
    if known.bus == bus and known.legs == trip.legs and known.status is not :canceled { return }
    fail Rejection.exists
  }

  if trip.departs() < now or trip.ends() > now + horizon { fail Rejection.times }

  // If the clock has been put back, the old trip's copies would be taken for this one's.
  if @past_trips.get(id) is some(past) and trip.departs() < past.until { fail Rejection.exists }
  if @is_bus_out_during(trip) { fail Rejection.overlap }
  @make_room(trip.legs.size)
  @leg_count += trip.legs.size
  spec before = @trips
  trip.hold_until(delays.held_by_previous(@trips, trip))
  @trips.insert(id, trip)
  prove if (old self).is_valid() { @has_box_capacities() and are_in_turn(@trips) }
  prove if (old self).is_valid() { delays.are_passed_on_except(@trips, bus, trip.ends()) } by {
    delays.changes_next_only(@trips, before, id)
  }

  delays.pass_on(edit @trips, bus, trip.ends())
}

// Forgets no more of the unused trips than it takes to fit `legs` in.
fn Timetable.make_room(edit self, legs: Size) {
  claim if (old self).is_valid() { @is_valid() } by {
    delays.forgetting_moves_nothing(@trips, old @trips)
  }

  claim identical(@buses, old @buses) and identical(@villages, old @villages)
  claim every id: Name {
    identical(@trips.row(id), (old @trips).row(id))
      or (@trips.row(id) is none and (old @trips).row(id)?.is_unused() == true)
  }

  claim if fails {
    @leg_count + legs > max_legs and every id: Name { @trips.row(id)?.is_unused() != true }
  }

  for row in (copy @trips).all_by(it => it.unused) {
    invariant every id: Name {
      if @trips.row(id)?.is_unused() == true { _rest.rows_left().has(id) }
    }

    if @leg_count + legs <= max_legs { return }
    @leg_count -= row.value().legs.size
    @trips.remove(row.key())
  }

  if @leg_count + legs > max_legs { fail Rejection.quota }
}

// A box's capacity is counted trip by trip, so its bus can't be on two at once.
fn Timetable.is_bus_out_during(self, trip: Trip) -> Bool {
  claim if are_in_turn(@trips) {
    result == any id: Name {
      @trips.row(id) is some(other)
        and other.is_run_by(trip.bus)
        and other.departs() < trip.ends()
        and trip.departs() < other.ends()
    }
  }

  last_to_leave(@trips, trip.bus, trip.ends()) is some((_, latest))
    and latest.ends() > trip.departs()
}

// A trip that a slip names keeps its name until it would have ended. Those copies are still out
// there, and a new trip of that name would pick them up without having room booked.
pub fn Timetable.cancel_trip(edit self, id: Name) {
  claim if (old self).is_valid() { @is_valid() }
  claim every now: Moment { booking.keeps_bookings(@trips, old @trips, now) }
  claim every now: Moment { booking.loads_in_turn(@trips, old @trips, now) }

  trip = @trip(id)
  if trip.status is :canceled { return }
  _ = @trips.update(id, each => each.cancel())
  prove if (old self).is_valid() { are_in_turn(@trips) }
  prove if (old self).is_valid() { delays.are_passed_on_except(@trips, trip.bus, trip.ends()) }
  delays.pass_on(edit @trips, trip.bus, trip.ends())
}
