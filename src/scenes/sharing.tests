// Naming a review's reviewers, and what they may do.
import server/scenarios { anonymous, as_user, Reply }
import /src/main { with_server }
import ./bodies { cause, guess_at, link, needs_all, needs_any, needs_at_least, same_as }
import ./gearboxes { pump_review, rig_tested }
import ./replies { is_refused }
import ./requests { join, new_review, ReviewClient, sign_up }

with scenarios

test "a reviewer reads a review but can't change it, until they're removed or leave" {
  with_server(() => {
    (ann, bo) = (sign_up("ann"), sign_up("bo"))
    (review, other) = (pump_review(ann), new_review(ann))
    shared = review.by(bo)
    expect shared.add_reviewer("bo").status() == 404
    expect review.add_reviewer("nobody").status() == 404
    expect review.add_reviewer("ann").status() == 409
    expect review.add_reviewer("bo").status() == 204
    expect review.reviewers().json_at("reviewers") == `["bo"]`

    expect bo.get("/shared-reviews").int_at("reviews.size") == 1
      and other.by(bo).tree().status() == 404
    expect shared.tree().body == review.tree().body
    expect shared.report().body == review.report().body
    expect shared.question().body == review.question().body

    for refused in [
      shared.answer(7, rig_tested),
      shared.respond(7),
      shared.delete(),
      shared.add_reviewer("ann"),
    ] {
      expect refused.status() == 403
    }

    expect review.remove_reviewer("bo").status() == 204
    expect shared.report().status() == 404

    _ = review.add_reviewer("bo")
    expect shared.stop_reviewing().status() == 204
    expect shared.tree().status() == 404 and review.tree().status() == 200
  })
}

test "a closed review can be shared and deleted, and its reviewer can't reopen it" {
  with_server(() => {
    (ann, bob) = (sign_up("ann"), sign_up("bob"))
    review = new_review(ann)
    _ = review.respond(1)
    expect review.close().status() == 200 and review.add_reviewer("bob").status() == 204
    expect review.call("POST", "/close", `{"reason": "x"}`).status() == 400

    shared = review.by(bob)
    expect shared.reviewers().status() == 404 and is_refused(shared.reopen(), 403, "read_only")

    expect review.tree().json_at("review.closed") != "null" and review.delete().status() == 204
    expect shared.report().status() == 404 and bob.get("/shared-reviews").json_at("reviews") == "[]"
  })
}

test "each shared review says whose it is" {
  with_server(() => {
    (ann, cy, bob) = (sign_up("ann"), sign_up("Cy"), sign_up("bob"))
    for engineer in [ann, cy] { _ = new_review(engineer).add_reviewer("bob") }

    // An entry is the one in its engineer's own list, with their name as they typed it.
    shared = bob.get("/shared-reviews")
    expect shared.int_at("reviews.size") == 2 and shared.json_at("next") == "null"
    for i, (engineer, name) in [(cy, "Cy"), (ann, "ann")] {
      own = engineer.get("/reviews").json_at("reviews.0")
      expect shared.json_at("reviews.{i}") == own.trim_suffix("}") + `,"engineer":"` + name + `"}`
    }

    next = bob.get("/shared-reviews?limit=1").text_at("next")
    expect bob.get("/shared-reviews?from={next}").text_at("reviews.0.engineer") == "ann"
  })
}

const name_parts: List<Text> = [
  "Cy",
  "example.com",
  "@",
  " ",
  ".",
  "/",
  "%41",
  "+",
  "?",
  "é",
  "e\u{301}",
]

test "whoever can sign up can be named as a reviewer, and removed" (picks: List<u8>) {
  name = picks.first_items(4).map(pick => name_parts[Int(pick) % name_parts.size]).join("")
  with_server(() => {
    joined = join(anonymous(), name, "a long password")
    if joined.status() == 400 { return }

    review = new_review(sign_up("ann"))
    shared = review.by(as_user("reviewer").with_login(joined))
    expect review.add_reviewer(name).status() == 204 and shared.tree().status() == 200
    expect review.remove_reviewer(name).status() == 204 and shared.tree().status() == 404
  })
}

type Verb = answer | correct

fn send(review: ReviewClient, verb: Verb, body: Str) -> Reply {
  match verb {
    :answer => review.answer(7, body)
    :correct => review.correct(7, body)
  }
}

test "each kind of answer works for the engineer, and for nobody else" {
  with_server(() => {
    (ann, reviewer, removed, stranger) =
      (sign_up("ann"), sign_up("bo"), sign_up("cy"), sign_up("di"))
    causes = [cause("Debris", 0.1), link(2)]
    bodies = [
      needs_any(causes),
      needs_all(causes),
      needs_at_least(2, causes),
      rig_tested,
      guess_at(0.2),
      same_as(2),
    ]

    for verb in Verb.all {
      for body in bodies {
        review = pump_review(ann)
        for member in ["bo", "cy"] { _ = review.add_reviewer(member) }
        _ = review.remove_reviewer("cy")

        before = review.tree().body
        expect [reviewer, removed, stranger, anonymous()].map(
          client => send(review.by(client), verb, body).status()
        ) == [403, 404, 404, 401]
        expect review.tree().body == before
        expect send(review, verb, body).status() == 200 and review.tree().body != before
      }
    }
  })
}
