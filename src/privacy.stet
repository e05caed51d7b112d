// Proves that CALL and FETCH give away nothing of a message that isn't the caller's to carry.
// Nothing calls this code.
import ./access { Caller }
import ./calls
import ./manifests
import ./rejection { Rejection }
import ./state { State }
import ./units { MessageId, Name }

// A CALL's reply has only that trip's slips, which say nothing of a payload but its size.
pub fn call_lists_only_own_slips(
  edit state: State,
  caller: Caller,
  trip: Name,
  is_back: Bool,
  now: Moment,
) -> calls.Answer {
  claim if succeeds and result is :accepted(lines) {
    manifests.lists_own_slips(lines, state, caller, trip)
  }

  calls.call_in(edit state, caller, trip, is_back, now)
}

type Outcome<T> = replied(T) | refused(Rejection)

fn outcome<T>(respond: fn() -> T fails Rejection) -> Outcome<T> {
  :replied(respond() catch reason { return :refused(reason) })
}

// **Payloads.** For a message that isn't on the caller's manifest, a FETCH gets the same refusal
// whatever messages the depot has. That goes for the size that it reserves memory by, too.
pub fn fetch_tells_nothing_off_the_manifest(
  one: State,
  other: State,
  caller: Caller,
  trip: Name,
  id: MessageId,
) -> ProofOnly<Bool> fails nothing {
  claim result

  first = outcome(() => manifests.fetch(one, caller, trip, id))
  second = outcome(() => manifests.fetch(other, caller, trip, id))
  size = outcome(() => manifests.size_to_fetch(one, caller, trip, id))
  proof_only(
    if identical(one.timetable.trips, other.timetable.trips)
        and not manifests.is_on_own_manifest(one, caller, trip, id)
        and not manifests.is_on_own_manifest(other, caller, trip, id) {
      first is :refused(reason)
        and identical(first, second)
        and size is :refused(same)
        and same == reason
    }
  )
}
