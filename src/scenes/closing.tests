// Closing and reopening, and the responses and justification that closing needs.
import tasks
import server/scenarios { kill, start, TestClient }
import /src/main { with_server }
import ./bodies { root_at, same_as }
import ./gearboxes { examined_review, pump_review, rig_tested, two_of_three }
import ./replies { is_refused, likelihood_after, savings }
import ./requests { new_review, ReviewClient, sign_up, with_key }

with scenarios

test "once all is explored, the interview asks for responses, and then the review closes" {
  with_server(() => {
    review = pump_review(sign_up("ann"))
    for event in [7, 2, 6, 8] { _ = review.answer(event, rig_tested) }
    asked = review.question()
    expect asked.text_at("question.ask") == "response" and asked.int_at("question.event") == 2

    expect review.respond(2).int_at("question.event") == 7
    expect review.close().text_at("error") == "needs_responses"
    expect review.respond(7, " ").status() == 400
    expect review.respond(7, "Redesign it").text_at("question.ask") == "close"
    expect review.close().json_at("question") == "null"

    kill()
    start([])
    expect review.tree().text_at("review.closed").starts_with("2027-03-01")
    expect review.tree().text_at("events.6.response") == "Redesign it"
    expect review.withdraw_response(7).text_at("error") == "closed"

    expect review.reopen().text_at("question.ask") == "close"
    expect review.withdraw_response(7).int_at("question.event") == 7
  })
}

test "a refused close lists the single points that have no response, until it can go ahead" {
  with_server(() => {
    ann = sign_up("ann")
    review = two_of_three(ann)
    retrying = review.by(with_key(ann))
    _ = review.answer(2, root_at(1.0))
    for (events, next) in [("[3,4]", 3), ("[4]", 4)] {
      refused = retrying.close()
      message = refused.text_at("message")
      expect is_refused(refused, 409, "needs_responses") and refused.json_at("events") == events
      expect not message.is_empty() and not message.bytes.any(byte => byte.is_digit())
      _ = review.respond(next)
    }

    expect retrying.close().status() == 200
  })
}

test "a response that shows as nothing doesn't let a review close" {
  with_server(() => {
    review = new_review(sign_up("ann"))

    // That's a zero-width space, which some editors leave in an empty box.
    reply = review.call("PUT", "/events/1/response", `{"response":"\u200b"}`)
    expect review.close().status() == 409 and reply.status() == 400
  })
}

// Its likelihood after is 0.00002 more than this figure for the shaft, and its target is 0.00005.
fn review_with_target(engineer: TestClient, shaft: F64) -> ReviewClient {
  review = examined_review(engineer)
  expect review.set_target(0.00005).json_at("meets_target") == "false"
  _ = review.respond(4, figure: 0.02)
  _ = review.respond(5, figure: 0.001)
  _ = review.respond(2, figure: shaft)
  review
}

test "a review that just meets its target closes, and keeps no justification" {
  with_server(() => {
    review = review_with_target(sign_up("ann"), 0.00003)
    expect likelihood_after(review.report()) == 0.00005
    expect savings(review.report()) == [(5, 0.00018), (2, 0.00007), (4, 0.0)]
    closed = review.close("Accepted for the prototype only")
    expect closed.status() == 200 and closed.json_at("meets_target") == "true"
    expect review.report().json_at("justification") == "null"
  })
}

test "a review that misses its target only closes with a justification, which its reviewers read" {
  with_server(() => {
    (ann, reviewer) = (sign_up("ann"), sign_up("bo"))
    review = review_with_target(ann, 0.00004)
    _ = review.add_reviewer("bo")
    expect likelihood_after(review.report()) == 0.00006
    for body in ["", "\n", `{}`, `{"justification":null}`] {
      expect is_refused(review.call("POST", "/close", body), 409, "misses_target")
    }

    for words in ["", " ", "\u{200b}", "a".repeat(2001)] {
      expect review.close(words).status() == 400
    }

    expect review.call("POST", "/close", `{"reason":"It's a prototype"}`).status() == 400
    expect review.close("Accepted for the prototype only").status() == 200
    report = review.by(reviewer).report()
    expect report.text_at("justification") == "Accepted for the prototype only"
    expect report.json_at("target") == "0.00005" and report.json_at("meets_target") == "false"

    expect review.close("Other words").status() == 200
    expect review.close().status() == 200
    expect is_refused(review.set_target(0.5), 409, "closed")
    expect is_refused(review.remove_target(), 409, "closed")
    kill()
    start([])
    expect review.by(reviewer).report().body == report.body

    _ = review.reopen()
    expect review.report().json_at("justification") == "null"
    expect is_refused(review.close(), 409, "misses_target")
    _ = review.withdraw_response(2)
    expect is_refused(review.close(), 409, "needs_responses")
    expect is_refused(review.close("Accepted anyway"), 409, "needs_responses")
  })
}

test "closing can't slip past an answer that makes a new single point" {
  with_server(() => {
    review = pump_review(sign_up("ann"))
    for event in [2, 7] { _ = review.respond(event) }
    statuses = simulate(only: [], () => tasks.map_index(2, i => {
      if i == 0 { review.close().status() } else { review.answer(8, same_as(6)).status() }
    }))

    expect statuses.sorted() == [200, 409]
  })
}

type RivalEdit = lower_target | remove_figure

test "closing can't slip past an edit that makes a review miss its target" {
  rival = each(RivalEdit.all)
  with_server(() => {
    review = review_with_target(sign_up("ann"), 0.00003)
    statuses = simulate(only: [], () => tasks.map_index(2, i => {
      if i == 0 { return review.close().status() }
      match rival {
        :lower_target => review.set_target(0.00001).status()
        :remove_figure => review.respond(5, "TBD").status()
      }
    }))

    expect statuses.sorted() == [200, 409]
  })
}
