// Starting, listing and deleting reviews.
import server/scenarios { anonymous, kill, start }
import /src/main { with_server }
import ./requests { new_review, sign_up, start_review, with_key }

with scenarios

test "a review is started once for each idempotency key, even across a crash" {
  with_server(() => {
    ann = with_key(sign_up("ann"))
    first = start_review(ann, "Loss of drive")
    expect first.status() == 201 and first.text_at("failure") == "Loss of drive"

    kill()
    start([])
    expect start_review(ann, "Loss of drive").text_at("id") == first.text_at("id")
  })
}

test "a review needs a signed-in engineer and a failure with a name" {
  with_server(() => {
    expect start_review(anonymous(), "Loss of drive").status() == 401
    ann = sign_up("ann")
    for name in ["", " \t", "\u{a0}", "a".repeat(201)] {
      expect start_review(ann, name).status() == 400
    }
  })
}

test "an engineer lists, reads and deletes their own reviews" {
  with_server(() => {
    (ann, bo) = (sign_up("ann"), sign_up("bo"))
    review = new_review(ann)
    _ = start_review(ann, "Stuck in gear")

    newest = ann.get("/reviews?limit=1")
    expect newest.text_at("reviews.0.failure") == "Stuck in gear"
    older = ann.get("/reviews?from={newest.text_at("next")}")
    expect older.int_at("reviews.size") == 1
      and older.text_at("reviews.0.failure") == "Loss of drive"
    expect review.tree().json_at("events")
      == `[{"event":1,"name":"Loss of drive","kind":"guess","likelihood":1}]`

    expect bo.get("/reviews").int_at("reviews.size") == 0
    expect review.by(bo).tree().status() == 404 and review.by(bo).delete().status() == 404
    expect review.delete().status() == 204 and review.tree().status() == 404
  })
}
