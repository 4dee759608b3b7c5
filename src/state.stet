// The stored data, and the rules that every change to it follows.
import server/private_rows { Private }
import server/saved_state { Tx }
import server/store
import ./review { Review }

const max_reviews = 500

pub type State {
  // By the engineer who started it, and its id. Only access.stet can look inside one.
  pub reviews: store.Table<(Text, Text), Private<Review>> = store.Table(),
}

pub State is store.Tables

pub const database = saved_state.Database<State>.new()

// Deletes what a removed member leaves behind. The library calls it as that member.
pub fn State.remove_member(edit self, edit tx: Tx, _member_id: Str) {
  State { reviews: _ } = self  // A new table won't compile until it's listed here.
  _ = @reviews.remove_range(:under(tx.user_id))
}

pub State is saved_state.Stored {
  keeps_members = true

  fn rules(before: State, after: State, edit tx: Tx) {
    State { reviews } = after  // A new table won't compile until it's listed here.

    only_own = reviews.all_changes(before.reviews, ((engineer, _), _, _) => engineer == tx.user_id)
    tx.guard_rule("only its engineer changes a review", only_own)

    true_owner = reviews.all_new_values(before.reviews, row => row.owner, id => id == tx.user_id)
    tx.guard_rule("a review belongs to the engineer who started it", true_owner)

    tx.guard_rule(
      "an engineer has at most 500 reviews",
      reviews.count_under(tx.user_id) <= max_reviews,
      message: "You have too many reviews. Delete one first.",
    )
  }
}
