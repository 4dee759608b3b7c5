// Answers, and the questions that they lead to.
import tasks
import server/scenarios
import /src/main { with_server }
import ./bodies { cause, Cause, link, needs_any, same_as, with_field }
import ./gearboxes {
  both_pumps, motor_or, pump_review, review_with, rig_tested, rotor_or_strainer, shaft_or_oil,
}
import ./replies { is_refused }
import ./requests { new_review, sign_up, with_key }

with scenarios

test "each answer leads to a question about the riskiest unexplored cause" {
  with_server(() => {
    review = new_review(sign_up("ann"))
    first = review.question()
    expect first.int_at("question.event") == 1
      and first.contains(`What could cause "Loss of drive"?`)

    expect review.answer(1, shaft_or_oil).int_at("question.event") == 3
    expect review.answer(3, both_pumps).int_at("question.event") == 4
    third = review.answer(4, rotor_or_strainer)
    expect third.int_at("question.event") == 2
      and third.json_at("question.share_of_risk") == "0.625"

    // The strainer turns out to stop both pumps, and so goes from a fair risk to the largest.
    fourth = review.answer(5, motor_or(7))
    expect fourth.int_at("question.event") == 7 and fourth.int_at("combination_count") == 3
    expect fourth.json_at("likelihood_at_most") == "0.005104"
    expect fourth.json_at("question.leads_to")
      == `[{"event":4,"name":"Main pump stops"},{"event":5,"name":"Backup pump stops"}]`
    expect fourth.int_at("question.elsewhere.size") == 3
    expect review.question().body == fourth.body

    expect review.answer(7, rig_tested).int_at("question.event") == 2
  })
}

test "the whole tree shows what was answered" {
  with_server(() => {
    review = pump_review(sign_up("ann"))
    _ = review.answer(7, rig_tested)
    tree = review.tree()
    expect tree.json_at("events.2")
      == `{"event":3,"name":"No oil pressure","kind":"all","causes":[4,5]}`
    expect tree.json_at("events.4")
      == `{"event":5,"name":"Backup pump stops","kind":"any","causes":[8,7]}`
    expect tree.json_at("events.6")
      == `{"event":7,"name":"Strainer blocks","kind":"root","likelihood":0.005,"evidence":"Rig test"}`
  })
}

test "a refused answer says why, and changes nothing" {
  with_server(() => {
    review = pump_review(sign_up("ann"))
    before = review.tree().body
    for (event, body, status, code) in [
      (1, rig_tested, 409, "already_answered"),
      (99, rig_tested, 404, "not_found"),
      (7, needs_any([cause("Debris"), link(3)]), 409, "circular"),
      (7, same_as(7), 409, "circular"),
      (7, same_as(99), 409, "unknown_event"),
      (7, needs_any([cause("shaft BREAKS")]), 409, "name_taken"),
      (7, needs_any([cause("a"), cause("a")]), 400, "named_twice"),
      (7, needs_any([]), 400, "no_causes"),
      (7, needs_any([Cause { name: "Debris" }]), 400, "invalid_cause"),
      (7, needs_any([Cause { event: 2, likelihood: 0.1 }]), 400, "invalid_cause"),
    ] {
      expect is_refused(review.answer(event, body), status, code)
    }

    for likelihood in ["0", "-0.1", "1.01", "1e-999", "1e999", `"0.1"`] {
      expect review.answer(7, with_field(`{"kind":"guess"}`, "likelihood", likelihood)).status()
        == 400
    }

    expect review.tree().body == before
  })
}

test "of a body's bad fields, the first is reported, even if drop is among them" {
  with_server(() => {
    review = new_review(sign_up("ann"))
    for (body, field) in [
      (`{"kind":"same_as","event":"two","drop":"all"}`, "event"),
      (`{"kind":"same_as","drop":"all","event":"two"}`, "drop"),
    ] {
      expect review.answer(1, body).text_at("field") == field
    }
  })
}

test "of answers that race, each event takes one, and no loop is made" {
  with_server(() => {
    review = pump_review(sign_up("ann"))
    calls = [(7, rig_tested), (7, rig_tested), (8, needs_any([link(6)])), (6, needs_any([link(8)]))]
    statuses = simulate(
      only: [],
      () => tasks.map_index(4, i => review.answer(calls[i].0, calls[i].1).status()),
    )
    expect statuses[..2].sorted() == [200, 409] and statuses[2..].sorted() == [200, 409]
  })
}

test "whatever fails, an accepted answer is kept, and a retry doesn't apply it twice" {
  with_server(() => {
    ann = sign_up("ann")
    review = review_with(ann, [(1, shaft_or_oil)])
    retrying = review.by(with_key(ann))
    reply = simulate(() => retrying.answer(3, both_pumps))
    if reply.end is :status(200) { expect review.tree().int_at("events.size") == 5 }

    expect retrying.answer(3, both_pumps).status() == 200
    expect review.tree().int_at("events.size") == 5
  })
}
