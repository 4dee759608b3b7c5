// Causes that are single points of failure because their partners are certain.
import server/scenarios { TestClient }
import /src/main { with_server }
import ./bodies { cause, guess_at, needs_all, needs_any, root_at }
import ./gearboxes { review_with, two_of_three }
import ./replies { combinations, is_refused, single_points }
import ./requests { ReviewClient, sign_up }

with scenarios

// Event 1 needs both 2 and 3, which have these likelihoods.
fn leak_while_running(engineer: TestClient, leak: F64, running: F64) -> ReviewClient {
  both = needs_all([cause("Oil leak", leak), cause("Gearbox is running", running)])
  review_with(engineer, [(1, both)])
}

test "a cause whose partner is certain is a single point, and needs a response" {
  with_server(() => {
    ann = sign_up("ann")
    review = leak_while_running(ann, 0.001, 1.0)
    report = review.report()
    expect report.int_at("combination_count") == 1 and combinations(report) == [([2, 3], 0.001)]
    expect single_points(report) == [2]
    expect is_refused(review.close(), 409, "needs_responses")
    _ = review.respond(2)
    expect review.close().status() == 200

    nearly = leak_while_running(ann, 0.001, 0.999)
    expect single_points(nearly.report()) == [] and nearly.close().status() == 200
    expect single_points(leak_while_running(ann, 1.0, 1.0).report()) == [2, 3]
  })
}

test "a single point with a certain partner is ranked by all of its combinations" {
  with_server(() => {
    review = review_with(sign_up("ann"), [
      (1, needs_any([cause("Shaft breaks", 0.002), cause("No oil", 0.1)])),
      (3, needs_all([cause("Oil leak", 0.001), cause("No top-up", 0.1)])),
      (5, needs_any([cause("Gauge isn't read", 1.0), cause("Tank is empty", 0.5)])),
    ])

    report = review.report()
    expect report.int_at("combination_count") == 3
    expect combinations(report) == [([2], 0.002), ([4, 6], 0.001), ([4, 7], 0.0005)]
    expect single_points(report) == [2, 4]
    expect report.json_at("single_points.0.share_of_risk") == "0.571429"
      and report.json_at("single_points.1.share_of_risk") == "0.428571"

    _ = review.correct(6, guess_at(0.9))
    expect single_points(review.report()) == [2]
  })
}

test "once one pump is certain to stop, the others are single points" {
  with_server(() => {
    review = two_of_three(sign_up("ann"))
    _ = review.answer(2, root_at(1.0))
    expect single_points(review.report()) == [4, 3]
    expect is_refused(review.close(), 409, "needs_responses")
  })
}
