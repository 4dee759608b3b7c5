// These tests break each rule in `State.rules` on purpose, since the routes never do.

// Returns whether the rules let `user_id` make this edit to a State in which Ann has one review,
// and Cy is its reviewer.
fn is_allowed(user_id: Str, make_edit: fn(edit State)) -> Bool {
  var before = State {}
  add_review(edit before, "ann", 0)
  add_seat(edit before, "cy", "ann")
  var after = copy before, tx = saved_state.fake_tx(user_id, Moment.epoch())
  make_edit(edit after)
  saved_state.run_rules(before, after, edit tx)
  tx.broken_rule is none
}

fn new_review() -> Review { Review("Loss of drive", Moment.epoch()) }

fn add_review(edit state: State, engineer: Str, number: Int) {
  state.reviews.put((engineer, "{number}"), Private(engineer, new_review()))
}

fn add_seat(edit state: State, reviewer: Str, engineer: Str) {
  state.seats.put((reviewer, "0"), Seat { engineer })
}

test "only its engineer changes a review" {
  expect is_allowed("ann", state => state.reviews.remove(("ann", "0")))
  expect not is_allowed("bo", state => state.reviews.remove(("ann", "0")))
  expect not is_allowed("bo", state => add_review(edit state, "ann", 1))
}

test "a review belongs to the engineer who started it" {
  row = Private("ann", new_review())
  expect not is_allowed("bo", state => state.reviews.insert(("bo", "1"), row))
}

test "an engineer has at most 500 reviews" {
  expect is_allowed("ann", state => for i in 1..500 { add_review(edit state, "ann", i) })
  expect not is_allowed("ann", state => for i in 1..501 { add_review(edit state, "ann", i) })
}

test "only its engineer chooses a review's reviewers, who may leave" {
  expect is_allowed("ann", state => add_seat(edit state, "bo", "ann"))
  expect not is_allowed("bo", state => add_seat(edit state, "bo", "ann"))
  expect not is_allowed("cy", state => add_seat(edit state, "bo", "ann"))
  expect not is_allowed("bo", state => add_seat(edit state, "di", "bo"))
  for member in ["ann", "bo", "cy"] {
    expect is_allowed(member, state => state.seats.remove(("cy", "0"))) == (member != "bo")
  }
}

test "a review has at most 50 reviewers" {
  expect is_allowed("ann", state => for i in 1..50 { add_seat(edit state, "{i}", "ann") })
  expect not is_allowed("ann", state => for i in 1..51 { add_seat(edit state, "{i}", "ann") })
}

test "a removed member's reviews and seats are deleted, and nobody else's are" {
  var state = State {}, tx = saved_state.fake_tx("ann", Moment.epoch())
  for engineer in ["ann", "bo"] { add_review(edit state, engineer, 0) }
  for (reviewer, engineer) in [("cy", "ann"), ("ann", "bo"), ("di", "bo")] {
    add_seat(edit state, reviewer, engineer)
  }

  expect not state.remove_member(edit tx, "ann")
  expect state.reviews.all().keys() == [("bo", "0")] and state.seats.all().keys() == [("di", "0")]

  state.remove_review("bo", "0")
  expect state.reviews.size() == 0 and state.seats.size() == 0
}

test "a removed member's reviews go at once, however many others were shared with them" {
  var state = State {}, tx = saved_state.fake_tx("ann", Moment.epoch())
  add_review(edit state, "ann", 0)
  for i in 0..12_000 {
    state.seats.put(("ann", "{i}"), Seat { engineer: "stranger {i / 500}" })
  }

  // Other writers wait for a change, so the store asks that it has at most about 10,000 rows.
  expect state.remove_member(edit tx, "ann")
  expect state.reviews.size() == 0 and 12_000 - state.seats.size() <= 10_000
}

test "no seat that a removed member gave or held is left after the last batch" {
  (given, held) = (each(0, 1_000, 2_500), each(0, 1_000, 2_500))
  var state = State {}, tx = saved_state.fake_tx("ann", Moment.epoch())
  for i in 0..given {
    state.seats.put(("{i % 50}", "{i / 50}"), Seat { engineer: "ann" })
  }

  for i in 0..held {
    state.seats.put(("ann", "{i}"), Seat { engineer: "stranger {i / 500}" })
  }

  while state.remove_member(edit tx, "ann") {}
  expect state.seats.size() == 0
}
