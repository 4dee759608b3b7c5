// These tests run the real server on a simulated network, disk and clock.
import json
import tasks
import server/access_test { Customer }
import server/request_search
import server/scenarios { Reply, TestClient, anonymous, as_user, day, kill, start, wait }
import server/two_worlds
import ./random_interview

with scenarios

pub fn with_server(scenario: fn()) { scenarios.run(main, scenario) }

pub fn sign_up(name: Str) -> TestClient {
  as_user(name).with_login(anonymous().post("/join", "name={name}&password={name}+password", :form))
}

pub fn start_review(engineer: TestClient, failure: Str) -> Reply {
  engineer.post("/reviews", json.object().put("failure", failure).finish())
}

// Starts a review, and returns its path.
pub fn new_review(engineer: TestClient) -> Text {
  "/reviews/{start_review(engineer, "Loss of drive").text_at("id")}"
}

pub fn answer(engineer: TestClient, review: Str, event: Int, body: Str) -> Reply {
  engineer.post("{review}/events/{event}/answer", body)
}

const two_ways = `{"kind":"any","causes":[{"name":"Shaft breaks","likelihood":0.0001},{"name":"No oil pressure","likelihood":0.002}]}`
const two_pumps = `{"kind":"all","causes":[{"name":"Main pump stops","likelihood":0.02},{"name":"Backup pump stops","likelihood":0.01}]}`
const main_pump = `{"kind":"any","causes":[{"name":"Main rotor seizes","likelihood":0.001},{"name":"Strainer blocks","likelihood":0.005}]}`

const backup_pump =
  `{"kind":"any","causes":[{"name":"Motor burns out","likelihood":0.004},{"event":7}]}`

const rig_tested = `{"kind":"root","likelihood":0.005,"evidence":"Rig test 12"}`

// Returns the path of a review with these events, in which the pumps share the strainer:
// 1 = any(2 shaft, 3), 3 = all(4, 5), 4 = any(6 rotor, 7 strainer), 5 = any(8 motor, 7 strainer).
fn pump_review(engineer: TestClient) -> Text {
  review = new_review(engineer)
  for (event, body) in [(1, two_ways), (3, two_pumps), (4, main_pump), (5, backup_pump)] {
    expect answer(engineer, review, event, body).status() == 200
  }

  review
}

pub fn correct(engineer: TestClient, review: Str, event: Int, body: Str) -> Reply {
  engineer.put("{review}/events/{event}/answer", body)
}

// Adds `drop` to an answer.
pub fn dropping(body: Str, numbers: [Int]) -> Text {
  body.trim_suffix("}") + `,"drop":` + json.encode(numbers) + "}"
}

pub fn respond(engineer: TestClient, review: Str, event: Int) -> Reply {
  engineer.put("{review}/events/{event}/response", `{"response":"Redesign it"}`)
}

// Changes the kind of an answer that gives causes. With "at_least", it needs two of them.
fn of_kind(body: Str, kind: Str) -> Text {
  count = if kind == "at_least" { `,"count":2` } else { "" }
  `{"kind":"` + kind + `"` + count + "," + (body.cut(',').1 else panic("it has causes"))
}

// Returns an answer that gives an event this many new causes.
fn new_causes(kind: Str, event: Int, count: Size) -> Text {
  causes = List.filled_by(count, i => `{"likelihood":0.1,"name":` + json.quote("{event}.{i}") + "}")
  `{"kind":"` + kind + `","causes":[` + causes.join(",") + "]}"
}

test "a random interview gets the replies of a plain, exact model" (seed: u64) {
  set_time_limit(2m)
  with_server(() => {
    ann = sign_up("ann")
    random_interview.run(ann, new_review(ann), seed)
  })
}

test "a reviewer reads a review but can't change it, until they're removed or leave" {
  with_server(() => {
    (ann, bo) = (sign_up("ann"), sign_up("bo"))
    (review, other) = (pump_review(ann), new_review(ann))
    expect bo.put("{review}/reviewers/bo", "").status() == 404
    expect ann.put("{review}/reviewers/nobody", "").status() == 404
    expect ann.put("{review}/reviewers/ann", "").status() == 409
    expect ann.put("{review}/reviewers/bo", "").status() == 204
    expect ann.get("{review}/reviewers").json_at("reviewers") == `["bo"]`

    expect bo.get("/shared-reviews").int_at("reviews.size") == 1 and bo.get(other).status() == 404
    for path in [review, "{review}/report", "{review}/question"] {
      expect bo.get(path).body == ann.get(path).body
    }

    for refused in [
      answer(bo, review, 7, rig_tested),
      respond(bo, review, 7),
      bo.delete(review),
      bo.put("{review}/reviewers/ann", ""),
    ] {
      expect refused.status() == 403
    }

    expect ann.delete("{review}/reviewers/bo").status() == 204
    expect bo.get("{review}/report").status() == 404

    _ = ann.put("{review}/reviewers/bo", "")
    expect bo.delete(review.replace("/reviews", "/shared-reviews")).status() == 204
    expect bo.get(review).status() == 404 and ann.get(review).status() == 200
  })
}

test "each shared review says whose it is" {
  with_server(() => {
    (ann, cy, bob) = (sign_up("ann"), sign_up("Cy"), sign_up("bob"))
    for engineer in [ann, cy] { _ = engineer.put("{new_review(engineer)}/reviewers/bob", "") }

    // An entry is the one in its engineer's own list, with their name as they typed it.
    shared = bob.get("/shared-reviews")
    expect shared.int_at("reviews.size") == 2 and shared.json_at("next") == "null"
    for i, (engineer, name) in [(cy, "Cy"), (ann, "ann")] {
      own = engineer.get("/reviews").json_at("reviews.0")
      expect shared.json_at("reviews.{i}") == own.trim_suffix("}") + `,"engineer":"` + name + `"}`
    }

    next = bob.get("/shared-reviews?limit=1").text_at("next")
    expect bob.get("/shared-reviews?from={next}").text_at("reviews.0.engineer") == "ann"
  })
}

const name_parts: List<Text> = [
  "Cy",
  "example.com",
  "@",
  " ",
  ".",
  "/",
  "%41",
  "+",
  "?",
  "é",
  "e\u{301}",
]

test "whoever can sign up can be named as a reviewer, and removed" (picks: List<u8>) {
  name = picks.first_items(4).map(pick => name_parts[Int(pick) % name_parts.size]).join("")
  with_server(() => {
    login = json.object().put("name", name).put("password", "a long password").finish()
    joined = anonymous().post("/join", login)
    if joined.status() == 400 { return }

    (ann, reviewer) = (sign_up("ann"), as_user("reviewer").with_login(joined))
    review = new_review(ann)
    seat = "{review}/reviewers/{name.percent_encode()}"
    expect ann.put(seat, "").status() == 204 and reviewer.get(review).status() == 200
    expect ann.delete(seat).status() == 204 and reviewer.get(review).status() == 404
  })
}

test "each kind of answer works for the engineer, and for nobody else" {
  with_server(() => {
    (ann, reviewer, removed, stranger) =
      (sign_up("ann"), sign_up("bo"), sign_up("cy"), sign_up("di"))
    bodies = [
      `{"kind":"any","causes":[{"name":"Debris","likelihood":0.1},{"event":2}]}`,
      `{"kind":"all","causes":[{"name":"Debris","likelihood":0.1},{"event":2}]}`,
      `{"kind":"at_least","count":2,"causes":[{"name":"Debris","likelihood":0.1},{"event":2}]}`,
      rig_tested,
      `{"kind":"guess","likelihood":0.2}`,
      `{"kind":"same_as","event":2}`,
    ]

    for method in ["POST", "PUT"] {
      for body in bodies {
        review = pump_review(ann)
        for member in ["bo", "cy"] { _ = ann.put("{review}/reviewers/{member}", "") }
        _ = ann.delete("{review}/reviewers/cy")

        (path, before) = ("{review}/events/7/answer", ann.get(review).body)
        expect [reviewer, removed, stranger, anonymous()].map(
          client => client.call(method, path, body).status()
        ) == [403, 404, 404, 401]
        expect ann.get(review).body == before
        expect ann.call(method, path, body).status() == 200 and ann.get(review).body != before
      }
    }
  })
}

type Secret = a_review | an_answer | a_closing

test "nothing tells of a review to someone who isn't its reviewer" {
  set_time_limit(5m)

  secret = each(Secret.all)
  two_worlds.run(with_server, worlds => {
    // Bo reviews something else for Ann, Cy used to review this, and Di has a review of her own.
    (ann, bo, cy, di) = (sign_up("ann"), sign_up("bo"), sign_up("cy"), sign_up("di"))
    (review, other) = (new_review(ann), new_review(ann))
    _ = ann.put("{other}/reviewers/bo", "")
    _ = ann.put("{review}/reviewers/cy", "")
    _ = ann.delete("{review}/reviewers/cy")
    _ = respond(ann, review, 1)
    _ = new_review(di)

    made = worlds.secretly(owner: ann, outsiders: [bo, cy, di, anonymous()], () => match secret {
      :a_review => start_review(ann, "Stuck in gear")
      :an_answer => answer(ann, review, 1, two_ways)
      :a_closing => ann.post("{review}/close", "")
    })

    expect made.status() == if secret is :a_review { 201 } else { 200 }

    // The test can't make up these two writes by itself.
    hidden = if secret is :a_review { "/reviews/{made.text_at("id")}" } else { review }
    for outsider in [bo, cy, di, anonymous()] {
      _ = outsider.put("{hidden}/events/1/answer", rig_tested)
      _ = outsider.post("{hidden}/close", "")
    }

    worlds.also_get(["/reviews?limit=1", "/shared-reviews?limit=1"])
  })
}

// The generated tests below find each route by themselves, starting from what this sends. Its
// answers that give causes are of these two kinds, each "any", "all" or "at_least".
fn set_up_customer(name: Str, first_kind: Str, second_kind: Str) -> Customer {
  (engineer, reviewer, spare) = (sign_up(name), sign_up("{name}2"), sign_up("{name}3"))
  review = "/reviews/{start_review(engineer, "{name} loses drive").text_at("id")}"
  for member in ["{name}2", "{name}3"] { _ = engineer.put("{review}/reviewers/{member}", "") }

  _ = answer(engineer, review, 1, of_kind(new_causes("any", 1, 12), first_kind))
  others: List<Text> = [
    rig_tested,
    `{"kind":"guess","likelihood":0.2}`,
    `{"kind":"same_as","event":2}`,
  ]
  answers: List<Text> = [of_kind(two_ways, first_kind), of_kind(two_pumps, second_kind)]
  for i, body in answers + others {
    _ = answer(engineer, review, 3 + i, dropping(body, [3 + i, 2]))
  }

  corrections: List<Text> = [
    of_kind(main_pump, first_kind),
    of_kind(backup_pump.replace("7", "2"), second_kind),
  ]
  for i, body in corrections + others {
    _ = correct(engineer, review, 8 + i, dropping(body, [8 + i, 2]))
  }

  _ = engineer.put("{review}/events/2/response", `{"response":"Redesign it","likelihood_after":0}`)

  theirs = start_review(reviewer, "{name} sticks in gear").text_at("id")
  _ = reviewer.put("/reviews/{theirs}/reviewers/{name}", "")

  small = new_review(engineer)
  _ = respond(engineer, small, 1)
  _ = engineer.put("{small}/target", `{"likelihood":0.5}`)
  _ = engineer.post("{small}/close", `{"justification":"Accepted for now"}`)
  _ = engineer.post("{small}/reopen", "")

  // The tests can't guess a password. This one is the engineer's too, so a copy works for them.
  password = "password={name}+password"
  leaving =
    as_user("{name}4").with_login(anonymous().post("/join", "name={name}4&{password}", :form))
  _ = leaving.call("DELETE", "/me", password, :form)

  Customer {
    people: [engineer, reviewer],
    refused: [(spare, "POST PUT DELETE /reviews/:id/*")],
    leavers: [(spare, engineer.new_request("DELETE", "{review}/reviewers/{name}3", ""))],
  }
}

// This copies one list of causes from the set-up for each answer route. For the other kinds that
// have causes it makes up an empty cause, which is refused, and notes that it didn't test them. So
// it runs once for each of those kinds.
test "each route keeps customers apart" {
  set_time_limit(5m)

  kind = each("any", "all", "at_least")
  access_test.run(with_server, x => set_up_customer(x, kind, kind), [
    // An engineer may ask any member to review.
    :shared_input("PUT /reviews/:id/reviewers/:member", "member"),
    :shared_input("DELETE /reviews/:id/reviewers/:member", "member"),
    // A cause's name is unique in its review, so the test takes it for an id, but another review
    // may use the same words.
    :shared_input("PUT /reviews/:id/events/:event/answer", "name"),
  ])
}

test "no sequence of requests breaks a rule" (seed: request_search.Seed) {
  set_time_limit(5m)
  request_search.run(with_server, seed, x => set_up_customer(x, "any", "all"))
}
