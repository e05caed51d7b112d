// Proves that FETCH gives away nothing of a message that isn't the caller's to carry. Nothing calls
// this code. It makes one request of two depots, and compares their refusals.
import ./access { Caller }
import ./calls
import ./rejection { Rejection }
import ./state { State }
import ./units { MessageId, Name }

type Outcome<T> = replied(T) | refused(Rejection)

fn outcome<T>(respond: fn() -> T fails Rejection) -> Outcome<T> {
  :replied(respond() catch reason { return :refused(reason) })
}

// **Payloads.** For a message that isn't on the caller's manifest, a FETCH gets the same refusal
// whatever messages the depot has. That goes for the size that it reserves memory by, too.
pub fn fetch_tells_nothing_off_the_manifest(
  one: State,
  other: State,
  caller: Caller,
  trip: Name,
  id: MessageId,
) -> ProofOnly<Bool> fails nothing {
  claim result

  first = outcome(() => calls.fetch(one, caller, trip, id))
  second = outcome(() => calls.fetch(other, caller, trip, id))
  size = outcome(() => calls.size_to_fetch(one, caller, trip, id))
  proof_only(
    if identical(one.timetable.trips, other.timetable.trips)
        and not calls.is_on_own_manifest(one, caller, trip, id)
        and not calls.is_on_own_manifest(other, caller, trip, id) {
      first is :refused(reason)
        and identical(first, second)
        and size is :refused(same)
        and same == reason
    }
  )
}
