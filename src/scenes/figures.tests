// What a response's figure buys, and what answers and merges do to it.
import server/scenarios { kill, start, TestClient }
import /src/main { with_server }
import ./bodies { cause, dropping, guess_at, link, needs_all, needs_any, root_at, same_as }
import ./gearboxes { examined_review, review_with, two_of_three, two_seals }
import ./replies { has_just_words, is_refused, likelihood_after, savings }
import ./requests { ReviewClient, sign_up }

with scenarios

test "figures lower the likelihoods after, and leave today's as they are" {
  with_server(() => {
    review = examined_review(sign_up("ann"))
    before = review.report()
    expect likelihood_after(before) == 0.0003 and savings(before) == []
    for field in ["target", "meets_target", "justification"] {
      expect before.json_at(field) == "null"
    }

    _ = review.respond(2, figure: 0.00001)
    _ = review.respond(4, figure: 0.002)
    reply = review.respond(5, figure: 0.005)
    report = review.report()
    for shown in [reply, report] {
      expect shown.json_at("likelihood_after") == "0.00002"
      expect shown.json_at("likelihood_at_most") == "0.0003"
    }

    for i, likelihood in ["0.0002", "0.0001"] {
      expect report.json_at("combinations.{i}.likelihood") == likelihood
      expect report.json_at("combinations.{i}.likelihood_after") == "0.00001"
    }

    expect savings(report) == [(2, 0.00009), (4, 0.00009), (5, 0.00001)]
  })
}

// Both lubricating systems need the sump:
// 1 = all(2, 3), 2 = any(4 pump, 5 sump), 3 = any(6 pump, 5 sump).
fn shared_sump(engineer: TestClient) -> ReviewClient {
  review_with(engineer, [
    (1, needs_all([cause("Main lube fails", 0.1), cause("Backup lube fails", 0.1)])),
    (2, needs_any([cause("Main pump", 0.02), cause("Sump is empty", 0.001)])),
    (3, needs_any([cause("Backup pump", 0.01), link(5)])),
  ])
}

test "a shared cause's figure counts once, and one that's designed out is still listed" {
  with_server(() => {
    review = shared_sump(sign_up("ann"))
    _ = review.respond(5, figure: 0.0001)
    expect likelihood_after(review.report()) == 0.0003 and savings(review.report()) == [(5, 0.0009)]

    for event in [4, 5, 6] { _ = review.respond(event, figure: 0.0) }
    expect likelihood_after(review.report()) == 0.0
    expect savings(review.report()) == [(5, 0.001), (4, 0.0), (6, 0.0)]
    expect review.set_target(1e-9).json_at("meets_target") == "true"
    report = review.report()
    expect report.json_at("combinations.0.causes") == `[{"event":5,"name":"Sump is empty"}]`
    expect report.int_at("single_points.0.event") == 5
    asked = review.question()
    expect asked.text_at("question.ask") == "causes" and asked.int_at("question.event") == 5
  })
}

test "a figure for a counted cause lowers each of its pairs" {
  with_server(() => {
    review = two_of_three(sign_up("ann"))
    _ = review.respond(4, figure: 0.003)
    expect likelihood_after(review.report()) == 0.00029
      and savings(review.report()) == [(4, 0.00081)]
    expect review.set_target(0.0003).json_at("meets_target") == "true"
    expect is_refused(review.respond(1, figure: 0.0001), 409, "has_causes")
  })
}

test "a refused figure says why, and changes nothing" {
  with_server(() => {
    review = examined_review(sign_up("ann"))
    before = review.tree().body
    expect is_refused(review.respond(3, figure: 0.0), 409, "has_causes")
    expect is_refused(review.respond(4, figure: 0.03), 409, "above_likelihood")
    for outside in [-0.1, 1.5] { expect review.respond(4, figure: outside).status() == 400 }
    for body in [`{"response":"TBD","likelihood_after":"0.001"}`, `{"likelihood_after":0.001}`] {
      expect review.call("PUT", "/events/4/response", body).status() == 400
    }

    expect review.tree().body == before
  })
}

type NextEdit = lower | explore | replace | withdraw

test "a figure stays if its cause gets rarer or gets causes, and goes with its response" {
  with_server(() => {
    ann = sign_up("ann")
    for (next, after) in [
      (NextEdit.lower, 0.00011),
      (:explore, 0.0004),
      (:replace, 0.0003),
      (:withdraw, 0.0003),
    ] {
      review = examined_review(ann)
      _ = review.respond(4, "Make it stronger", 0.002)
      expect likelihood_after(review.report()) == 0.00012
      expect review.tree().json_at("events.3")
        == `{"event":4,"name":"Main pump stops","kind":"root","likelihood":0.02,"evidence":"Rig test","response":"Make it stronger","likelihood_after":0.002}`

      reply = match next {
        :lower => review.correct(4, root_at(0.001))
        :explore => review.correct(4, needs_any([cause("Quill shears", 0.03)]))
        :replace => review.respond(4, "Redesign it")
        :withdraw => review.withdraw_response(4)
      }

      expect reply.status() == 200 and likelihood_after(review.report()) == after
      expect review.report().json_at("improvements")
        == if next is :lower {
          `[{"event":4,"name":"Main pump stops","response":"Make it stronger","likelihood":0.001,"likelihood_after":0.001,"saves":0}]`
        } else {
          "[]"
        }

      if next is :lower | :explore {
        expect review.tree().json_at("events.3.likelihood_after") == "0.002"
      } else {
        expect not review.tree().contains("likelihood_after")
      }
    }
  })
}

// Its one cause (2) has a likelihood, a figure and a target of 0.001.
fn accepted_seal(engineer: TestClient) -> ReviewClient {
  review = review_with(engineer, [(1, needs_any([cause("Seal leaks", 0.001)]))])
  _ = review.respond(2, "Accept as is", 0.001)
  expect review.set_target(0.001).json_at("meets_target") == "true"
  review
}

test "a cause that turns out likelier needs a new figure to meet the target" {
  with_server(() => {
    review = accepted_seal(sign_up("ann"))
    reply = review.answer(2, root_at(0.1))
    expect reply.status() == 200 and reply.json_at("likelihood_after") == "0.1"
    expect reply.json_at("meets_target") == "false"
    expect reply.text_at("question.ask") == "reduce" and reply.int_at("question.event") == 2
    for _ in 0..2 {
      expect review.question().body == reply.body
      expect has_just_words(review.tree(), 1, "Accept as is") and savings(review.report()) == []
      expect is_refused(review.close(), 409, "misses_target")

      kill()
      start([])
    }

    expect review.respond(2, figure: 0.001).json_at("meets_target") == "true"
    expect savings(review.report()) == [(2, 0.099)]
  })
}

test "a cause that turns out no likelier keeps its figure" {
  likelihood = each(0.001, 0.0005)
  with_server(() => {
    review = accepted_seal(sign_up("ann"))
    expect review.answer(2, root_at(likelihood)).json_at("meets_target") == "true"
    expect review.tree().json_at("events.1.likelihood_after") == "0.001"
  })
}

test "a figure doesn't count again when its event's causes are withdrawn" {
  with_server(() => {
    review = accepted_seal(sign_up("ann"))
    _ = review.answer(2, needs_any([cause("Lip wears", 0.01)]))
    expect review.tree().json_at("events.1.likelihood_after") == "0.001"

    expect review.correct(2, guess_at(0.0005)).status() == 200
    expect has_just_words(review.tree(), 1, "Accept as is") and savings(review.report()) == []
  })
}

test "a merge moves a figure only with its response" {
  with_server(() => {
    (ann, leaks) = (sign_up("ann"), needs_any([cause("Seal leaks", 0.01), cause("Oil leak", 0.02)]))
    (moved, dropped) = (review_with(ann, [(1, leaks)]), review_with(ann, [(1, leaks)]))
    for review in [moved, dropped] { _ = review.respond(3, "Make it stronger", 0.005) }

    expect moved.answer(3, same_as(2)).status() == 200
    expect moved.tree().text_at("events.1.response") == "Make it stronger"
    expect moved.tree().json_at("events.1.likelihood_after") == "0.005"
    expect likelihood_after(moved.report()) == 0.005

    _ = dropped.respond(2, "Redesign it")
    expect is_refused(dropped.answer(3, same_as(2)), 409, "would_drop_work")
    expect dropped.answer(3, dropping(same_as(2), [3])).status() == 200
    expect dropped.tree().text_at("events.1.response") == "Redesign it"
    expect not dropped.tree().contains("likelihood_after")
    expect likelihood_after(dropped.report()) == 0.02
  })
}

test "a response moves to a likelier cause without its figure" {
  (likelihood, after) = each((0.1, 0.1), (0.001, 0.0005))
  with_server(() => {
    review = review_with(sign_up("ann"), [
      (1, needs_any([cause("Seal weeps", 0.001), cause("Seal leaks", 0.1)])),
      (3, root_at(likelihood)),
    ])
    _ = review.respond(2, "Make it stronger", 0.0005)

    expect review.answer(2, same_as(3)).status() == 200
    expect likelihood_after(review.report()) == after
    expect review.tree().text_at("events.1.response") == "Make it stronger"
    expect has_just_words(review.tree(), 1, "Make it stronger") == (likelihood == 0.1)
  })
}

test "a merge of two guesses only keeps a figure that was given for the higher" {
  with_server(() => {
    ann = sign_up("ann")
    (higher, lower) = (two_seals(ann), two_seals(ann))
    _ = higher.respond(2, figure: 0.01)
    expect higher.answer(2, same_as(3)).json_at("likelihood_after") == "0.01"

    _ = lower.respond(3, "Design it out", 0.0)
    expect lower.answer(2, same_as(3)).json_at("likelihood_after") == "0.1"
    expect has_just_words(lower.tree(), 1, "Design it out")
  })
}

test "a figure that's merged into an event with causes never counts" {
  with_server(() => {
    review = review_with(sign_up("ann"), [
      (1, needs_any([cause("Seal weeps"), cause("Seal leaks", 0.1)])),
      (3, needs_any([cause("Lip wears", 0.01)])),
    ])
    _ = review.respond(2, "Better lip", 0.0005)

    expect review.answer(2, same_as(3)).status() == 200
    expect review.tree().json_at("events.1")
      == `{"event":3,"name":"Seal leaks","kind":"any","causes":[4],"response":"Better lip","likelihood_after":0.0005}`
    expect savings(review.report()) == [] and likelihood_after(review.report()) == 0.01

    expect review.correct(3, guess_at(0.001)).status() == 200
    expect has_just_words(review.tree(), 1, "Better lip")
  })
}
