// How large a tree or a request may be. test/run.stet has the largest tree, on the built server.
import server/scenarios { TestClient }
import /src/main { with_server }
import ./bodies { link, links, many, needs_all, needs_any, needs_at_least }
import ./gearboxes { both_pumps, motor_or, review_with, rotor_or_strainer }
import ./replies { is_refused, work_at_risk }
import ./requests { new_review, ReviewClient, sign_up }

with scenarios

// 1 = all(2, 3), and 2 needs any of 100 causes (4 to 103).
fn hundred_ways(engineer: TestClient) -> ReviewClient {
  review_with(engineer, [(1, needs_all(many(2, "Path"))), (2, needs_any(many(100, "Tooth")))])
}

test "an answer that makes the tree too large to work out is refused, and the review goes on" {
  with_server(() => {
    review = hundred_ways(sign_up("ann"))
    expect review.answer(3, needs_all(many(98, "Bolt"))).text_at("error") == "too_many_events"
    expect review.answer(3, needs_any(many(51, "Bolt"))).text_at("error") == "too_complex"
    expect review.report().int_at("combination_count") == 100
    expect review.answer(3, needs_any(many(50, "Bolt"))).int_at("combination_count") == 5000
  })
}

test "an answer that's refused for its size isn't first asked to drop work" {
  with_server(() => {
    review = hundred_ways(sign_up("ann"))
    _ = review.answer(3, both_pumps)
    _ = review.respond(104)
    expect review.correct(3, needs_all(many(98, "Bolt"))).text_at("error") == "too_many_events"
    expect review.correct(3, needs_any(many(51, "Bolt"))).text_at("error") == "too_complex"
    expect work_at_risk(review.correct(3, needs_any(many(50, "Bolt")))) == [104]
  })
}

test "two redundant paths can share a branch that has thousands of combinations" {
  with_server(() => {
    // Event 5 stops both pumps, and gets 70 times 70 combinations.
    review = review_with(sign_up("ann"), [
      (1, both_pumps),
      (2, rotor_or_strainer),
      (3, motor_or(5)),
      (5, needs_all(many(2, "Path"))),
      (7, needs_any(many(70, "Tooth"))),
    ])
    reply = review.answer(8, needs_any(many(70, "Bolt")))
    expect reply.status() == 200 and reply.int_at("combination_count") == 4901
  })
}

// 10 of 20 is in test/run.stet, since a scene counts its work as far more CPU time than it takes.
test "two of eight bolts and 19 of 20 fit the limits" {
  with_server(() => {
    ann = sign_up("ann")
    flange = new_review(ann).answer(1, needs_at_least(2, many(8, "Bolt", 0.01)))
    expect flange.int_at("combination_count") == 28
      and flange.json_at("likelihood_at_most") == "0.0028"

    most = new_review(ann).answer(1, needs_at_least(19, many(20, "Bolt", 0.01)))
    expect most.int_at("combination_count") == 20
  })
}

test "the order of an event's causes can decide whether a tree is too complex" {
  with_server(() => {
    review = review_with(sign_up("ann"), [
      (1, needs_all(many(3, "Path"))),
      (2, needs_any(many(71, "Tooth"))),
      (4, needs_any([link(5)])),
    ])
    bolts = needs_any(many(71, "Bolt"))
    expect is_refused(review.answer(3, bolts), 422, "too_complex")

    expect review.correct(1, needs_all(links([4, 2, 3]))).status() == 200
    reply = review.answer(3, bolts)
    expect reply.status() == 200 and reply.int_at("combination_count") == 71
  })
}

test "a name has at most 200 bytes, and a request 64 KiB" {
  with_server(() => {
    review = new_review(sign_up("ann"))
    expect review.rename(1, "\u{e9}".repeat(100)).status() == 200
    expect review.rename(1, "\u{e9}".repeat(101)).status() == 400

    for (size, status) in [(65_536, 200), (65_537, 413)] {
      padded = `{"response":"x"}`.pad_end(size)
      expect review.call("PUT", "/events/1/response", padded).status() == status
    }
  })
}
