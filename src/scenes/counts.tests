// Answers that need at least some of their causes.
import server/scenarios { kill, start }
import /src/main { with_server }
import ./bodies {
  cause, Cause, dropping, guess_at, link, links, listing, many, needs_all, needs_any,
  needs_at_least, root_at, same_as, with_field,
}
import ./gearboxes { three_pumps, two_of_three }
import ./replies { combinations, is_refused, single_points, work_at_risk }
import ./requests { new_review, sign_up }

with scenarios

test "any two of three pumps lose the drive, and still do after a restart" {
  with_server(() => {
    review = two_of_three(sign_up("ann"))
    for _ in 0..2 {
      expect combinations(review.report()) == [([3, 4], 0.0006), ([2, 4], 0.0003), ([2, 3], 0.0002)]
      expect single_points(review.report()) == []

      asked = review.question()
      expect asked.json_at("likelihood_at_most") == "0.0011"
      expect asked.int_at("question.event") == 4
        and asked.json_at("question.share_of_risk") == "0.818182"
      expect asked.text_at("question.text").contains("at least")

      tree = review.tree()
      expect tree.int_at("events.size") == 4 and tree.body.count(`"count"`) == 1
      expect tree.json_at("events.0")
        == `{"event":1,"name":"Loss of drive","kind":"at_least","count":2,"causes":[2,3,4]}`

      kill()
      start([])
    }
  })
}

test "a counted cause can have causes of its own" {
  with_server(() => {
    review = two_of_three(sign_up("ann"))
    reply =
      review.answer(4, needs_any([cause("Motor burns out", 0.02), cause("Inlet blocks", 0.005)]))
    expect combinations(review.report())
      == [([3, 5], 0.0004), ([2, 3], 0.0002), ([2, 5], 0.0002), ([3, 6], 0.0001), ([2, 6], 0.00005)]
    expect reply.int_at("question.event") == 3
      and reply.json_at("question.share_of_risk") == "0.736842"
  })
}

test "a count can be corrected, and only drops work with permission" {
  with_server(() => {
    review = two_of_three(sign_up("ann"))
    _ = review.correct(1, needs_at_least(1, links([2, 3, 4])))
    expect single_points(review.report()) == [4, 3, 2]
    expect review.tree().text_at("events.0.kind") == "at_least"

    _ = review.correct(1, needs_at_least(3, links([2, 3, 4])))
    expect combinations(review.report()) == [([2, 3, 4], 0.000006)]

    _ = review.answer(4, root_at(0.03))
    without_4 = needs_at_least(2, links([2, 3]))
    expect work_at_risk(review.correct(1, without_4)) == [4]
    expect review.correct(1, dropping(without_4, [4])).status() == 200
    expect combinations(review.report()) == [([2, 3], 0.0002)]
  })
}

test "a count that doesn't fit is refused, and changes nothing" {
  with_server(() => {
    review = new_review(sign_up("ann"))
    before = review.tree().body
    uncounted = listing("at_least", three_pumps())
    for count in ["0", "-1", "4", "99999999999999999999", "-1e30"] {
      expect is_refused(review.answer(1, with_field(uncounted, "count", count)), 400, "bad_count")
    }

    for count in [1, 0] {
      expect is_refused(review.answer(1, needs_at_least(count, [])), 400, "no_causes")
    }

    expect is_refused(review.answer(1, uncounted), 400, "bad_request")
    for count in ["1.5", `"two"`, `"2"`, "null"] {
      expect is_refused(review.answer(1, with_field(uncounted, "count", count)), 400, "bad_request")
    }

    for (body, count) in [
      (needs_any(three_pumps()), "1"),
      (needs_all(three_pumps()), "3"),
      (root_at(0.1), "1"),
      (guess_at(0.1), "1"),
      (same_as(1), "1"),
    ] {
      expect is_refused(review.answer(1, with_field(body, "count", count)), 400, "unknown_name")
    }

    expect review.tree().body == before
    _ = review.answer(1, needs_at_least(2, three_pumps()))
    expect review.tree().json_at("events.0.causes") == "[2,3,4]"
  })
}

test "its causes get the same refusals as those of any other answer" {
  with_server(() => {
    review = two_of_three(sign_up("ann"))
    before = review.tree().body
    refused: List<(List<Cause>, Int, Text)> = [
      (links([1]), 409, "circular"),
      (links([99]), 409, "unknown_event"),
      (three_pumps(), 409, "name_taken"),
      ([cause("Bolt"), cause("Bolt")], 400, "named_twice"),
      ([Cause { name: "Debris" }], 400, "invalid_cause"),
      (many(197, "Bolt"), 422, "too_many_events"),
    ]

    for (causes, status, code) in refused {
      expect is_refused(review.answer(2, needs_at_least(1, causes)), status, code)
    }

    expect is_refused(review.answer(1, needs_at_least(1, many(2, "Bolt"))), 409, "already_answered")
    expect review.tree().body == before
  })
}

test "an event that's listed twice is counted once" {
  with_server(() => {
    review = two_of_three(sign_up("ann"))
    expect is_refused(review.correct(1, needs_at_least(3, links([2, 2, 3]))), 400, "bad_count")
    _ = review.correct(1, needs_at_least(2, links([2, 2, 3])))
    expect combinations(review.report()) == [([2, 3], 0.0002)]
    expect review.tree().json_at("events.0.causes") == "[2,3]"
  })
}

test "a count is checked before the names and links, unless only a repeated cause makes it too high" {
  with_server(() => {
    review = two_of_three(sign_up("ann"))
    for (body, status, code) in [
      (needs_at_least(4, [link(2), link(3), cause("Pump C stops")]), 400, "bad_count"),
      (needs_at_least(3, [link(2), link(2), cause("Pump C stops")]), 409, "name_taken"),
      (needs_at_least(3, links([2, 2, 1])), 409, "circular"),
    ] {
      expect is_refused(review.correct(1, body), status, code)
    }
  })
}
