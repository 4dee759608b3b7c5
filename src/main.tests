// These tests run the real server on a simulated network, disk and clock.
import json
import server/access_test { Customer }
import server/request_search
import server/scenarios { Reply, TestClient, anonymous, as_user, day, kill, start, wait }

with scenarios

fn with_server(scenario: fn()) { scenarios.run(main, scenario) }

fn sign_up(name: Str) -> TestClient {
  as_user(name).with_login(anonymous().post("/join", "name={name}&password={name}+password", :form))
}

fn log_in(name: Str) -> TestClient {
  as_user(name)
    .with_login(anonymous().post("/login", "name={name}&password={name}+password", :form))
}

fn start_review(engineer: TestClient, failure: Str) -> Reply {
  engineer.post("/reviews", json.object().put("failure", failure).finish())
}

test "a review is started once for each idempotency key, even across a crash" {
  with_server(() => {
    ann = sign_up("ann").with_header("idempotency-key", "k")
    first = start_review(ann, "Loss of drive")
    expect first.status() == 201 and first.text_at("failure") == "Loss of drive"

    kill()
    start([])
    expect start_review(ann, "Loss of drive").text_at("id") == first.text_at("id")
  })
}

test "a review needs a signed-in engineer and a failure with a name" {
  with_server(() => {
    expect start_review(anonymous(), "Loss of drive").status() == 401
    ann = sign_up("ann")
    for name in ["", " \t", "\u{a0}", "a".repeat(201)] {
      expect start_review(ann, name).status() == 400
    }
  })
}

// Starts a review, and returns its path.
fn new_review(engineer: TestClient) -> Text {
  "/reviews/{start_review(engineer, "Loss of drive").text_at("id")}"
}

test "an engineer lists, reads and deletes their own reviews" {
  with_server(() => {
    (ann, bo) = (sign_up("ann"), sign_up("bo"))
    review = new_review(ann)
    _ = start_review(ann, "Stuck in gear")

    newest = ann.get("/reviews?limit=1")
    expect newest.text_at("reviews.0.failure") == "Stuck in gear"
    older = ann.get("/reviews?from={newest.text_at("next")}")
    expect older.int_at("reviews.size") == 1
      and older.text_at("reviews.0.failure") == "Loss of drive"
    expect ann.get(review).json_at("events")
      == `[{"event":1,"name":"Loss of drive","kind":"guess","likelihood":1}]`

    expect bo.get("/reviews").int_at("reviews.size") == 0
    expect bo.get(review).status() == 404 and bo.delete(review).status() == 404
    expect ann.delete(review).status() == 204 and ann.get(review).status() == 404
  })
}

test "an old session needs the password to delete the account" {
  with_server(() => {
    ann = sign_up("ann")
    wait(day)
    expect ann.delete("/me").status() == 403
    expect ann.call("DELETE", "/me", `{"password":"ann password"}`).status() == 204
  })
}

// The generated tests below find each route by themselves, starting from what this sends.
fn set_up_customer(name: Str) -> Customer {
  (engineer, spare) = (sign_up(name), log_in(name))
  Customer { people: [engineer], leavers: [(spare, spare.new_request("POST", "/logout", ""))] }
}

test "each route keeps customers apart" {
  set_time_limit(5m)
  access_test.run(with_server, set_up_customer)
}

test "no sequence of requests breaks a rule" (seed: request_search.Seed) {
  request_search.run(with_server, seed, set_up_customer)
}
