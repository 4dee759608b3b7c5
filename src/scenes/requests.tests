// The one way to send each request, for the scenes in this folder. A scene runs the real server on
// a simulated network, disk and clock, and each other file here has those about one subject.
//
// To send a body that these can't make, such as a malformed one, use `ReviewClient.call`.
import json { Json }
import server/scenarios { anonymous, as_user, Reply, TestClient }

pub fn password_of(name: Str) -> Text { "{name} password" }

fn login_of(name: Str, password: Str) -> Text {
  json.object().put("name", name).put("password", password).finish()
}

pub fn join(visitor: TestClient, name: Str, password: Str) -> Reply {
  visitor.post("/join", login_of(name, password))
}

// Makes an account, and returns a client that's signed in to it.
pub fn sign_up(name: Str) -> TestClient {
  as_user(name).with_login(join(anonymous(), name, password_of(name)))
}

pub fn log_in(name: Str) -> TestClient {
  as_user(name).with_login(anonymous().post("/login", login_of(name, password_of(name))))
}

pub fn delete_account(member: TestClient, password: Str) -> Reply {
  member.call("DELETE", "/me", json.object().put("password", password).finish())
}

// Returns the same client, sending one idempotency key with every request.
pub fn with_key(client: TestClient) -> TestClient { client.with_header("idempotency-key", "k") }

pub fn start_review(engineer: TestClient, failure: Str) -> Reply {
  engineer.post("/reviews", json.object().put("failure", failure).finish())
}

// Sends one client's requests about one review.
pub data ReviewClient { client: TestClient, id: Text }

pub fn new_review(engineer: TestClient, failure: Str = "Loss of drive") -> ReviewClient {
  ReviewClient { client: engineer, id: start_review(engineer, failure).text_at("id") }
}

// Returns the same review, with another client sending the requests.
pub fn ReviewClient.by(self, client: TestClient) -> ReviewClient {
  ReviewClient { client, id: @id }
}

// `path` is what follows the review's own.
pub fn ReviewClient.call(self, method: Str, path: Str, body: Str = "") -> Reply {
  @client.call(method, "/reviews/{@id}{path}", body)
}

pub fn ReviewClient.tree(self) -> Reply { @call("GET", "") }
pub fn ReviewClient.question(self) -> Reply { @call("GET", "/question") }
pub fn ReviewClient.report(self, query: Str = "") -> Reply { @call("GET", "/report{query}") }
pub fn ReviewClient.delete(self) -> Reply { @call("DELETE", "") }

// bodies.tests makes the body of an answer or a correction.
pub fn ReviewClient.answer(self, event: Int, body: Str) -> Reply {
  @call("POST", "/events/{event}/answer", body)
}

pub fn ReviewClient.correct(self, event: Int, body: Str) -> Reply {
  @call("PUT", "/events/{event}/answer", body)
}

pub fn ReviewClient.rename(self, event: Int, name: Str) -> Reply {
  @call("PUT", "/events/{event}/name", json.object().put("name", name).finish())
}

data ResponseBody is Json { response: Text, likelihood_after: F64? }

pub fn ReviewClient.respond(
  self,
  event: Int,
  words: Str = "Redesign it",
  figure: F64? = none,
) -> Reply {
  body = ResponseBody { response: words, likelihood_after: figure }
  @call("PUT", "/events/{event}/response", json.encode(body))
}

pub fn ReviewClient.withdraw_response(self, event: Int) -> Reply {
  @call("DELETE", "/events/{event}/response")
}

pub fn ReviewClient.set_target(self, likelihood: F64) -> Reply {
  @call("PUT", "/target", json.object().put("likelihood", likelihood).finish())
}

pub fn ReviewClient.remove_target(self) -> Reply { @call("DELETE", "/target") }

pub fn ReviewClient.close(self, justification: Str? = none) -> Reply {
  body = justification.map(words => json.object().put("justification", words).finish())
  @call("POST", "/close", body else "")
}

pub fn ReviewClient.reopen(self) -> Reply { @call("POST", "/reopen") }

pub fn ReviewClient.reviewers(self) -> Reply { @call("GET", "/reviewers") }

pub fn ReviewClient.add_reviewer(self, name: Str) -> Reply {
  @call("PUT", "/reviewers/{name.percent_encode()}")
}

pub fn ReviewClient.remove_reviewer(self, name: Str) -> Reply {
  @call("DELETE", "/reviewers/{name.percent_encode()}")
}

pub fn ReviewClient.stop_reviewing(self) -> Reply { @client.delete("/shared-reviews/{@id}") }
