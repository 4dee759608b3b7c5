// Searches that find each route by themselves, and look for one that tells a secret, reaches
// another engineer's review or breaks a rule.
import server/access_test { Customer }
import server/request_search
import server/scenarios { anonymous, as_user }
import server/two_worlds
import /src/main { with_server }
import ./bodies { cause, Cause, dropping, guess_at, link, listing, many, needs_at_least, same_as }
import ./gearboxes { rig_tested, shaft_or_oil }
import ./requests {
  delete_account, join, new_review, password_of, ReviewClient, sign_up, start_review,
}

with scenarios

type Secret = a_review | an_answer | a_closing

test "nothing tells of a review to someone who isn't its reviewer" {
  set_time_limit(5m)

  secret = each(Secret.all)
  two_worlds.run(with_server, worlds => {
    // Bo reviews something else for Ann, Cy used to review this, and Di has a review of her own.
    (ann, bo, cy, di) = (sign_up("ann"), sign_up("bo"), sign_up("cy"), sign_up("di"))
    (review, other) = (new_review(ann), new_review(ann))
    _ = other.add_reviewer("bo")
    _ = review.add_reviewer("cy")
    _ = review.remove_reviewer("cy")
    _ = review.respond(1)
    _ = new_review(di)

    made = worlds.secretly(owner: ann, outsiders: [bo, cy, di, anonymous()], () => match secret {
      :a_review => start_review(ann, "Stuck in gear")
      :an_answer => review.answer(1, shaft_or_oil)
      :a_closing => review.close()
    })

    expect made.status() == if secret is :a_review { 201 } else { 200 }

    // The test can't make up these two writes by itself.
    id = if secret is :a_review { made.text_at("id") } else { review.id }
    for client in [bo, cy, di, anonymous()] {
      hidden = ReviewClient { client, id }
      _ = hidden.correct(1, rig_tested)
      _ = hidden.close()
    }

    worlds.also_get(["/reviews?limit=1", "/shared-reviews?limit=1"])
  })
}

// `kind` is "any", "all" or "at_least", which needs two of the causes.
fn needing(kind: Str, causes: [Cause]) -> Text {
  if kind == "at_least" { needs_at_least(2, causes) } else { listing(kind, causes) }
}

// The tests below start from what this sends. Its answers that give causes are of these two kinds.
fn set_up_customer(name: Str, first_kind: Str, second_kind: Str) -> Customer {
  (engineer, reviewer, spare) = (sign_up(name), sign_up("{name}2"), sign_up("{name}3"))
  review = new_review(engineer, "{name} loses drive")
  for member in ["{name}2", "{name}3"] { _ = review.add_reviewer(member) }

  _ = review.answer(1, needing(first_kind, many(12, "Bolt", 0.1)))
  others: List<Text> = [rig_tested, guess_at(0.2), same_as(2)]
  answers: List<Text> = [
    needing(first_kind, [cause("Shaft breaks", 0.0001), cause("No oil pressure", 0.002)]),
    needing(second_kind, [cause("Main pump stops", 0.02), cause("Backup pump stops", 0.01)]),
  ]
  for i, body in answers + others { _ = review.answer(3 + i, dropping(body, [3 + i, 2])) }

  corrections: List<Text> = [
    needing(first_kind, [cause("Main rotor seizes", 0.001), cause("Strainer blocks", 0.005)]),
    needing(second_kind, [cause("Motor burns out", 0.004), link(2)]),
  ]
  for i, body in corrections + others { _ = review.correct(8 + i, dropping(body, [8 + i, 2])) }

  _ = review.respond(2, figure: 0.0)
  _ = new_review(reviewer, "{name} sticks in gear").add_reviewer(name)

  small = new_review(engineer)
  _ = small.respond(1)
  _ = small.set_target(0.5)
  _ = small.close("Accepted for now")
  _ = small.reopen()

  // The tests can't guess a password. This one is the engineer's too, so a copy works for them.
  leaving = as_user("{name}4").with_login(join(anonymous(), "{name}4", password_of(name)))
  _ = delete_account(leaving, password_of(name))

  removal = engineer.new_request("DELETE", "/reviews/{review.id}/reviewers/{name}3", "")
  Customer {
    people: [engineer, reviewer],
    refused: [(spare, "POST PUT DELETE /reviews/:id/*")],
    leavers: [(spare, removal)],
  }
}

// This copies one list of causes from the set-up for each answer route. For the other kinds that
// have causes it makes up an empty cause, which is refused, and notes that it didn't test them. So
// it runs once for each of those kinds.
test "each route keeps customers apart" {
  set_time_limit(5m)

  kind = each("any", "all", "at_least")
  access_test.run(with_server, x => set_up_customer(x, kind, kind), [
    // An engineer may ask any member to review.
    :shared_input("PUT /reviews/:id/reviewers/:member", "member"),
    :shared_input("DELETE /reviews/:id/reviewers/:member", "member"),
    // A cause's name is unique in its review, so the test takes it for an id, but another review
    // may use the same words.
    :shared_input("PUT /reviews/:id/events/:event/answer", "name"),
  ])
}

test "no sequence of requests breaks a rule" (seed: request_search.Seed) {
  set_time_limit(5m)
  request_search.run(with_server, seed, x => set_up_customer(x, "any", "all"))
}
