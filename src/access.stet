// Who may do what. Handlers look inside a stored review only through these functions.
import error
import server/http { SignedIn }
import server/private_rows { Private }
import server/saved_state { Tx }
import ./review { Review }
import ./state { State }

// Someone else's review gets 404, as if it didn't exist.
pub fn review_to_read(state: State, caller: SignedIn<Text>, id: Str) -> Review {
  error.found(open(error.found(state.reviews.get((caller.id, id))), caller))
}

// Returns none if the caller may not see this review.
pub fn open(stored: Private<Review>, caller: SignedIn<Text>) -> Review? {
  claim if result is not none { stored.owner == caller.id }

  stored.read(private_rows.read_as(caller.id))
}

pub fn review_to_change(state: State, tx: Tx, id: Str) -> Review {
  claim if succeeds { state.reviews.row((tx.user_id, id))?.owner == tx.user_id }

  stored = error.found(state.reviews.get((tx.user_id, id)))
  error.found(stored.read(private_rows.read_as(tx.user_id)))
}
