// The stored data, and the rules that every change to it follows.
import server/private_rows { Private }
import server/saved_state { Tx }
import server/store
import ./review { Review }

const max_reviews = 500
const max_reviewers = 50
const seats_per_change = 1_000

// A reviewer's right to read one of this engineer's reviews.
pub data Seat { engineer: Text }
pub data SeatIndexes { review: store.Index<(Text, Text)> }

pub SeatIndexes is store.Indexes<(Text, Text), Seat> {
  fn add_keys(edit self, key: (Text, Text), seat: Seat) { @review.add((seat.engineer, key.1)) }
}

pub type State {
  // By the engineer who started it, and its id. Only access.stet can look inside one.
  pub reviews: store.Table<(Text, Text), Private<Review>> = store.Table(),

  // By the reviewer, and the review's id.
  pub seats: store.Table<(Text, Text), Seat, store.InMemory, SeatIndexes> = store.Table(),
}

pub State is store.Tables

pub const database = saved_state.Database<State>.new()

// Deletes some of what a removed member leaves behind, and returns whether there may be more. Their
// reviews all go at the first call. Seats go in batches, since others can give them any number.
pub fn State.remove_member(edit self, edit tx: Tx, _member_id: Str) -> Bool {
  State { reviews: _, seats: _ } = self  // A new table won't compile until it's listed here.
  _ = @reviews.remove_range(:under(tx.user_id))
  given = @seats.remove_range_by(it => it.review, :under(tx.user_id), limit: seats_per_change)
  held = @seats.remove_range(:under(tx.user_id), limit: seats_per_change)
  given.size == seats_per_change or held.size == seats_per_change
}

pub fn State.replace_review(edit self, engineer: Text, id: Text, take review: Review) {
  proved require review_at(self, (engineer, id)) is some(was) and may_become(was, review)
  claim keeps_closed_reviews(old self, self)

  @reviews.put((engineer, id), Private(engineer, review))
}

pub fn State.remove_review(edit self, engineer: Str, id: Str) {
  @reviews.remove((engineer, id))
  for seat in @seats.all_with_key(it => it.review, (engineer, id)).keys() { @seats.remove(seat) }
}

pub State is saved_state.Stored {
  keeps_members = true

  fn rules(before: State, after: State, edit tx: Tx) {
    State { reviews, seats } = after  // A new table won't compile until it's listed here.

    only_own = reviews.all_changes(before.reviews, ((engineer, _), _, _) => engineer == tx.user_id)
    kept_only_own = tx.keeps_rule("only its engineer changes a review", only_own)
    proved require kept_only_own

    true_owner = reviews.all_new_values(before.reviews, row => row.owner, id => id == tx.user_id)
    kept_true_owner = tx.keeps_rule("a review belongs to the engineer who started it", true_owner)
    proved require kept_true_owner

    tx.guard_rule(
      "an engineer has at most 500 reviews",
      reviews.count_under(tx.user_id) <= max_reviews,
      message: "You have too many reviews. Delete one first.",
    )

    given_by_engineer = seats.all_changes(before.seats, ((reviewer, id), old_seat, new_seat) => {
      may_end = old_seat is none or old_seat?.engineer == tx.user_id or reviewer == tx.user_id
      may_begin =
        new_seat is none or (new_seat?.engineer == tx.user_id and reviews.has((tx.user_id, id)))
      may_end and may_begin
    })

    tx.guard_rule(
      "only its engineer chooses a review's reviewers, who may leave",
      given_by_engineer,
    )

    tx.guard_rule(
      "a review has at most 50 reviewers",
      seats.all_changes(
        before.seats,
        ((_, id), _, _) => seats.count_by(it => it.review, (tx.user_id, id)) <= max_reviewers,
      ),
      message: "This review has too many reviewers.",
    )

    // Code can't look inside a review here, so this rule is only proved, and never runs.
    if not tx.skips_proof {
      proved require keeps_closed_reviews(before, after)
    }
  }
}

// A change may reopen a closed review or delete it, but can't also edit its tree or its target, or
// leave it closed with another justification.
spec fn keeps_closed_reviews(before: State, after: State) -> Bool {
  every key: (Text, Text) {
    if review_at(before, key) is some(was) and review_at(after, key) is some(now) {
      may_become(was, now)
    }
  }
}

spec fn may_become(was: Review, now: Review) -> Bool {
  was.closed is none
    or (identical(now.tree, was.tree)
      and identical(now.target, was.target)
      and (now.closed is none or now.justification == was.justification))
}

spec fn review_at(state: State, key: (Text, Text)) -> Review? {
  row = try state.reviews.row(key)
  row.read(private_rows.read_as(row.owner))
}
