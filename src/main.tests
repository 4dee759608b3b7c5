// These tests run the real server on a simulated network, disk and clock.
import json
import tasks
import server/scenarios { Reply, TestClient, anonymous, as_user, day, kill, start, wait }
import ./random_interview

with scenarios

pub fn with_server(scenario: fn()) { scenarios.run(main, scenario) }

pub fn sign_up(name: Str) -> TestClient {
  as_user(name).with_login(anonymous().post("/join", "name={name}&password={name}+password", :form))
}

pub fn start_review(engineer: TestClient, failure: Str) -> Reply {
  engineer.post("/reviews", json.object().put("failure", failure).finish())
}

// Starts a review, and returns its path.
pub fn new_review(engineer: TestClient) -> Text {
  "/reviews/{start_review(engineer, "Loss of drive").text_at("id")}"
}

test "a random interview gets the replies of a plain, exact model" (seed: u64) {
  set_time_limit(2m)
  with_server(() => {
    ann = sign_up("ann")
    random_interview.run(ann, new_review(ann), seed)
  })
}
