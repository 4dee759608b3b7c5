// Corrections, and the permission that they need to drop work.
import tasks
import server/scenarios { TestClient }
import /src/main { with_server }
import ./bodies { cause, dropping, guess_at, link, needs_any }
import ./gearboxes { both_pumps, pump_review, review_with, rig_tested, shaft_or_oil }
import ./replies { event_numbers, work_at_risk }
import ./requests { ReviewClient, sign_up, with_key }

with scenarios

const just_the_clutch = needs_any([cause("Clutch slips")])

// 1 = any(2 shaft, which has evidence, 3), 3 = all(4, 5, which has a response).
fn worked_review(engineer: TestClient) -> ReviewClient {
  review = review_with(engineer, [(1, shaft_or_oil), (2, rig_tested), (3, both_pumps)])
  _ = review.respond(5)
  review
}

test "a correction replaces an answer, and a dropped event's number isn't used again" {
  with_server(() => {
    review = pump_review(sign_up("ann"))
    expect review.correct(5, needs_any([cause("Fuse blows", 0.5)])).int_at("question.event") == 9
    tree = review.tree()
    expect tree.json_at("events.4.causes") == "[9]" and tree.int_at("events.6.event") == 7
    expect not tree.contains("Motor burns out") and review.answer(8, rig_tested).status() == 404

    withdrawn = review.correct(3, dropping(guess_at(0.00001), [4, 5]))
    expect withdrawn.int_at("question.event") == 2 and review.tree().int_at("events.size") == 3
  })
}

test "a correction only drops work that its engineer has named" {
  with_server(() => {
    review = worked_review(sign_up("ann"))
    before = review.tree().body
    refused = review.correct(1, just_the_clutch)
    expect work_at_risk(refused) == [2, 3, 5]
    expect review.correct(1, dropping(just_the_clutch, [2, 3])).body == refused.body
    expect review.tree().body == before

    expect review.correct(1, dropping(just_the_clutch, [5, 3, 2, 99])).status() == 200
    expect event_numbers(review.tree()) == [1, 6]
  })
}

test "a correction needs no permission to replace its own event's answer, or to drop a bare guess" {
  with_server(() => {
    ann = sign_up("ann")
    allowed: List<(Int, Text, List<Int>)> = [
      (1, needs_any([link(2), link(3), cause("Clutch slips")]), [1, 2, 3, 4, 5, 6]),
      (2, guess_at(0.2), [1, 2, 3, 4, 5]),
      (3, needs_any([link(5)]), [1, 2, 3, 5]),
    ]

    for (event, body, left) in allowed {
      review = worked_review(ann)
      expect review.correct(event, body).status() == 200
      expect event_numbers(review.tree()) == left
    }

    by_name = needs_any([cause("No oil pressure")])
    expect worked_review(ann).correct(1, by_name).text_at("error") == "name_taken"
  })
}

test "an answer can be sent again with permission under the same idempotency key" {
  with_server(() => {
    ann = sign_up("ann")
    retrying = worked_review(ann).by(with_key(ann))
    events = work_at_risk(retrying.correct(1, just_the_clutch))
    expect retrying.correct(1, dropping(just_the_clutch, events)).status() == 200
  })
}

test "a correction can't slip past a response to an event that it removes" {
  with_server(() => {
    review = review_with(sign_up("ann"), [(1, shaft_or_oil)])
    statuses = simulate(only: [], () => tasks.map_index(2, i => {
      if i == 0 { review.respond(2).status() } else { review.correct(1, just_the_clutch).status() }
    }))

    expect statuses == [200, 409] or statuses == [404, 200]
  })
}
