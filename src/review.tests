import ./sample { Sketch, tree_of }

const now = Moment.epoch()

// The shaft (2) is enough by itself, and the pumps (4 and 5) only together (3).
fn shaft_or_pumps() -> Review {
  var review = Review("Loss of drive", now)
  review.answer(1, :caused(:any_one, [:new("Shaft", 0.1), :new("No oil", 0.1)]))
  review.answer(3, :caused(:all_together, [:new("Main pump", 0.1), :new("Backup pump", 0.1)]))
  review
}

test "an unexplored failure is its own single point" {
  var review = Review("Loss of drive", now)
  expect review.close(now) fails Refusal.needs_responses([1])
}

test "a review closes once each single point has a response, and then stays as it is" {
  var review = shaft_or_pumps()
  expect review.close(now) fails Refusal.needs_responses([2])
  review.respond(2, Response { text: "Shot peen it" })
  review.close(now)

  expect review.respond(2, none) fails Refusal.is_closed
  expect review.answer(5, :same_as(4)) fails Refusal.is_closed
  expect review.correct(3, :guess(0.1)) fails Refusal.is_closed
  expect review.rename(2, "Axle") fails Refusal.is_closed
  review.close(now + 1h)
  expect review.closed == now

  review.reopen()
  review.respond(2, none)
  expect review.close(now) fails Refusal.needs_responses([2])
}

test "a response doesn't cover the causes that are found beneath it" {
  var review = shaft_or_pumps()
  review.respond(2, Response { text: "Shot peen it" })
  review.answer(2, :caused(:any_one, [:new("Fatigue", 0.1), :new("Overload", 0.1)]))
  expect review.close(now) fails Refusal.needs_responses([6, 7])
}

test "a merge can make a single point, and keeps the duplicate's response" {
  var review = shaft_or_pumps()
  review.respond(2, Response { text: "Shot peen it" })
  var with_response = copy review
  review.answer(5, :same_as(4))
  expect review.close(now) fails Refusal.needs_responses([4])

  with_response.respond(5, Response { text: "Inspect it" })
  with_response.answer(5, :same_as(4))
  with_response.close(now)
}

// Returns the sketch's tree, with a response for every event but one.
fn with_one_gap(sketch: Sketch, gap: Int) -> Tree {
  tree_of(sketch.events().map(event => if event.number == gap {
    event
  } else {
    Event { ..event, response: Response { text: "Redesign it" } }
  }))
}

test "a review closes just when no cause without a response can tip it into failure" (
  drawn: Sketch,
  certain: [Bool; 7],
) {
  sketch = drawn.with_certain(certain)
  points = sketch.single_points()
  for event in sketch.events() {
    var review = Review { tree: with_one_gap(sketch, event.number), started: now, next_number: 100 }
    if points.has(event.number) {
      expect review.close(now) fails Refusal.needs_responses([event.number])
    } else {
      review.close(now)
    }
  }
}

test "an upgrade opens just the reviews that were closed over a single point" (
  drawn: Sketch,
  certain: [Bool; 7],
  was_closed: Bool,
) {
  sketch = drawn.with_certain(certain)
  points = sketch.single_points()
  closed = if was_closed { now + 1h } else { none }
  for event in sketch.events() {
    tree = with_one_gap(sketch, event.number)
    expect Review.of_v1(ReviewV1 { tree, started: now, next_number: 100, closed }) == Review {
      tree,
      started: now,
      next_number: 100,
      closed: if points.has(event.number) { none } else { closed },
    }
  }
}
