// Who may do what. The engineer who started a review may do anything with it, and its reviewers may
// read it. Handlers look inside a stored review only through these functions.
import error
import server/http { SignedIn }
import server/private_rows { Private }
import server/saved_state { Tx }
import ./review { Review }
import ./state { State }

spec fn is_stored(state: State, engineer: Text, id: Str, review: Review) -> Bool {
  state.reviews.row((engineer, id)) is some(stored) and identical(stored, Private(engineer, review))
}

// Returns none if there's no such review, or the caller may not see it.
pub fn visible_review(state: State, caller: SignedIn<Text>, id: Str) -> Review? {
  claim if result is some(review) {
    is_stored(state, caller.id, id, review)
      or (state.seats.row((caller.id, id)) is some(seat)
        and is_stored(state, seat.engineer, id, review))
  }

  // Its engineer and its reviewers are never turned away.
  spec holder = state.seats.row((caller.id, id))?.engineer else caller.id
  claim if state.reviews.row((holder, id))?.owner == holder { result is not none }

  engineer = state.seats.get((caller.id, id))?.engineer else caller.id
  stored = try state.reviews.get((engineer, id))
  stored.read(private_rows.read_as(engineer))
}

// Someone else's review gets 404, as if it didn't exist.
pub fn review_to_read(state: State, caller: SignedIn<Text>, id: Str) -> Review {
  error.found(visible_review(state, caller, id))
}

pub fn review_to_change(state: State, tx: Tx, id: Str) -> Review {
  claim if succeeds { is_stored(state, tx.user_id, id, result) }
  claim if state.reviews.row((tx.user_id, id))?.owner == tx.user_id
      and state.seats.row((tx.user_id, id)) is none {
    succeeds
  }

  if state.seats.has((tx.user_id, id)) {
    fail error.forbidden("only its engineer can change a review", code: "read_only")
  }

  stored = error.found(state.reviews.get((tx.user_id, id)))
  error.found(stored.read(private_rows.read_as(tx.user_id)))
}

// Returns the ids of a review's reviewers, which only its engineer may see.
pub fn reviewer_ids(state: State, caller: SignedIn<Text>, id: Str) -> List<Text> {
  if not state.reviews.has((caller.id, id)) { fail error.not_found() }
  state.seats.all_with_key(it => it.review, (caller.id, id)).keys().map(((reviewer, _)) => reviewer)
}
