// Setting a target, and the questions that are asked while it's missed. What it does to closing is
// in closing.tests.
import server/scenarios { anonymous, Reply }
import /src/main { with_server }
import ./gearboxes { examined_review }
import ./replies { likelihood_after }
import ./requests { sign_up }

with scenarios

test "only its engineer sets or removes a review's target" {
  with_server(() => {
    (ann, reviewer, stranger) = (sign_up("ann"), sign_up("bo"), sign_up("cy"))
    review = examined_review(ann)
    _ = review.add_reviewer("bo")
    before = review.report().body
    for likelihood in [0.0, -0.1, 1.5] { expect review.set_target(likelihood).status() == 400 }
    expect review.call("PUT", "/target", `{"likelihood":null}`).status() == 400

    for (client, status) in [(reviewer, 403), (stranger, 404), (anonymous(), 401)] {
      expect review.by(client).set_target(0.5).status() == status
      expect review.by(client).remove_target().status() == status
    }

    expect review.remove_target().status() == 200
    expect review.report().body == before

    expect review.set_target(0.0003).json_at("meets_target") == "true"
    missed = review.set_target(0.0002999999999999999)
    expect missed.json_at("meets_target") == "false"
    expect missed.body == review.question().body
    expect review.remove_target().json_at("meets_target") == "null"
    expect review.report().body == before
  })
}

fn asks_to_reduce(reply: Reply, event: Int, share: Str) -> Bool {
  reply.text_at("question.ask") == "reduce"
    and reply.int_at("question.event") == event
    and reply.json_at("question.share_of_risk") == share
}

test "while the target is missed, the interview asks for the figure that matters most" {
  (shaft, last_ask) = each((0.00003, "close"), (0.00004, "justify"))
  with_server(() => {
    review = examined_review(sign_up("ann"))
    first = review.set_target(0.00005)
    expect first.text_at("question.ask") == "response" and first.int_at("question.event") == 2

    second = review.respond(2)
    expect asks_to_reduce(second, 4, "0.666667")
    expect second.text_at("question.text").contains("Main pump")
    expect asks_to_reduce(review.respond(4, figure: 0.02), 5, "0.666667")
    expect asks_to_reduce(review.respond(5, figure: 0.001), 2, "0.833333")
    expect likelihood_after(review.report()) == 0.00012

    last = review.respond(2, figure: shaft)
    expect last.text_at("question.ask") == last_ask and not last.text_at("question.text").is_empty()
  })
}

test "a cause is passed over if it adds no risk, but not if that's only too small to show" {
  with_server(() => {
    review = examined_review(sign_up("ann"))
    _ = review.set_target(0.00005)
    _ = review.respond(2, figure: 0.0001)
    expect review.respond(4, figure: 0.0).text_at("question.ask") == "justify"
    expect asks_to_reduce(review.respond(4, figure: 5e-324), 5, "0")
  })
}
