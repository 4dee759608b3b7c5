// These tests break each rule in `State.rules` on purpose, since the routes never do.

// Returns whether the rules let `user_id` make this edit to a State in which Ann has one review.
fn is_allowed(user_id: Str, make_edit: fn(edit State)) -> Bool {
  var before = State {}
  add_review(edit before, "ann", 0)
  var after = copy before, tx = saved_state.fake_tx(user_id, Moment.epoch())
  make_edit(edit after)
  saved_state.run_rules(before, after, edit tx)
  tx.broken_rule is none
}

fn new_review() -> Review { Review("Loss of drive", Moment.epoch()) }

fn add_review(edit state: State, engineer: Str, number: Int) {
  state.reviews.put((engineer, "{number}"), Private(engineer, new_review()))
}

test "only its engineer changes a review" {
  expect is_allowed("ann", state => state.reviews.remove(("ann", "0")))
  expect not is_allowed("bo", state => state.reviews.remove(("ann", "0")))
  expect not is_allowed("bo", state => add_review(edit state, "ann", 1))
}

test "a review belongs to the engineer who started it" {
  row = Private("ann", new_review())
  expect not is_allowed("bo", state => state.reviews.insert(("bo", "1"), row))
}

test "an engineer has at most 500 reviews" {
  expect is_allowed("ann", state => for i in 1..500 { add_review(edit state, "ann", i) })
  expect not is_allowed("ann", state => for i in 1..501 { add_review(edit state, "ann", i) })
}

test "a removed member's reviews are deleted, and nobody else's are" {
  var state = State {}, tx = saved_state.fake_tx("ann", Moment.epoch())
  for engineer in ["ann", "bo"] { add_review(edit state, engineer, 0) }
  state.remove_member(edit tx, "ann")
  expect state.reviews.size() == 1 and state.reviews.has(("bo", "0"))
}
