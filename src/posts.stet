// What happens when a village's own message is handed in.
import sha256 { sha256 }
import ./messages { Post }
import ./receipts
import ./rejection { Rejection }
import ./state { State }

const max_held_per_sender = 1_000

pub fn hand_in(edit state: State, post: Post, payload: [u8]) {
  sender = state.timetable.villages.get(post.sender()) else fail Rejection.no_village
  if not state.timetable.villages.has(post.envelope.village) { fail Rejection.no_village }
  if not receipts.is_signed_by(post, sha256(payload), sender) { fail Rejection.forged }

  is_new = state.custody.contents_of(post.id) is none
  if is_new and state.custody.held.count_prefix("{post.sender()}/") >= max_held_per_sender {
    fail Rejection.quota
  }

  state.custody.accept(post.id, post.envelope, payload)
  state.notices.owe(post.sender(), post.id)
}
