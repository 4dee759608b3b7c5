// What the responses buy, against a target. These tests run the real server, as main.tests does.
import json { Json }
import tasks
import server/scenarios { anonymous, kill, Reply, start, TestClient }
import ./main { answer, correct, new_review, respond, sign_up, with_server }

with scenarios

const shaft_or_oil = `{"kind":"any","causes":[{"name":"Shaft breaks","likelihood":0.1},{"name":"No oil","likelihood":0.1}]}`
const two_pumps = `{"kind":"all","causes":[{"name":"Main pump","likelihood":0.1},{"name":"Backup pump","likelihood":0.1}]}`
const just_the_quill = `{"kind":"any","causes":[{"name":"Quill shears","likelihood":0.03}]}`

pub fn root(likelihood: Str) -> Text {
  `{"kind":"root","evidence":"Rig test","likelihood":` + likelihood + "}"
}

// Returns the path of a review with these events: 1 = any(2 shaft, 3), 3 = all(4 pump, 5 pump).
// Its combinations are {4, 5} at 0.0002 and {2} at 0.0001.
fn examined_review(engineer: TestClient) -> Text {
  review = new_review(engineer)
  _ = answer(engineer, review, 1, shaft_or_oil)
  _ = answer(engineer, review, 3, two_pumps)
  for (event, likelihood) in [(2, "0.0001"), (4, "0.02"), (5, "0.01")] {
    expect answer(engineer, review, event, root(likelihood)).status() == 200
  }

  review
}

pub fn give_figure(engineer: TestClient, review: Str, event: Int, figure: Str) -> Reply {
  body = `{"response":"Make it stronger","likelihood_after":` + figure + "}"
  engineer.put("{review}/events/{event}/response", body)
}

pub fn set_target(engineer: TestClient, review: Str, likelihood: Str) -> Reply {
  engineer.put("{review}/target", `{"likelihood":` + likelihood + "}")
}

fn close_because(engineer: TestClient, review: Str, justification: Str) -> Reply {
  engineer.post("{review}/close", json.object().put("justification", justification).finish())
}

pub fn is_conflict(reply: Reply, code: Str) -> Bool {
  reply.status() == 409 and reply.text_at("error") == code
}

pub fn likelihood_after(engineer: TestClient, review: Str) -> F64 {
  json.decode<F64>(engineer.get("{review}/report").json_at("likelihood_after"))
}

data Saving is Json { event: Int, saves: F64 }

pub fn savings(engineer: TestClient, review: Str) -> List<(Int, F64)> {
  listed = json.decode<List<Saving>>(engineer.get("{review}/report").json_at("improvements"))
  listed.map(saving => (saving.event, saving.saves))
}

test "only its engineer sets or removes a review's target" {
  with_server(() => {
    (ann, reviewer, stranger) = (sign_up("ann"), sign_up("bo"), sign_up("cy"))
    review = examined_review(ann)
    _ = ann.put("{review}/reviewers/bo", "")
    before = ann.get("{review}/report").body
    for likelihood in ["0", "-0.1", "1.5", "null"] {
      expect set_target(ann, review, likelihood).status() == 400
    }

    for (client, status) in [(reviewer, 403), (stranger, 404), (anonymous(), 401)] {
      expect set_target(client, review, "0.5").status() == status
      expect client.delete("{review}/target").status() == status
    }

    expect ann.delete("{review}/target").status() == 200
    expect ann.get("{review}/report").body == before

    expect set_target(ann, review, "0.0003").json_at("meets_target") == "true"
    missed = set_target(ann, review, "0.0002999999999999999")
    expect missed.json_at("meets_target") == "false"
    expect missed.body == ann.get("{review}/question").body
    expect ann.delete("{review}/target").json_at("meets_target") == "null"
    expect ann.get("{review}/report").body == before
  })
}

fn asks_to_reduce(reply: Reply, event: Int, share: Str) -> Bool {
  reply.text_at("question.ask") == "reduce"
    and reply.int_at("question.event") == event
    and reply.json_at("question.share_of_risk") == share
}

test "while the target is missed, the interview asks for the figure that matters most" {
  (shaft, last_ask) = each(("0.00003", "close"), ("0.00004", "justify"))
  with_server(() => {
    ann = sign_up("ann")
    review = examined_review(ann)
    first = set_target(ann, review, "0.00005")
    expect first.text_at("question.ask") == "response" and first.int_at("question.event") == 2

    second = respond(ann, review, 2)
    expect asks_to_reduce(second, 4, "0.666667")
    expect second.text_at("question.text").contains("Main pump")
    expect asks_to_reduce(give_figure(ann, review, 4, "0.02"), 5, "0.666667")
    expect asks_to_reduce(give_figure(ann, review, 5, "0.001"), 2, "0.833333")
    expect likelihood_after(ann, review) == 0.00012

    last = give_figure(ann, review, 2, shaft)
    expect last.text_at("question.ask") == last_ask and not last.text_at("question.text").is_empty()
  })
}

test "a cause is passed over if it adds no risk, but not if that's only too small to show" {
  with_server(() => {
    ann = sign_up("ann")
    review = examined_review(ann)
    _ = set_target(ann, review, "0.00005")
    _ = give_figure(ann, review, 2, "0.0001")
    expect give_figure(ann, review, 4, "0").text_at("question.ask") == "justify"
    expect asks_to_reduce(give_figure(ann, review, 4, "5e-324"), 5, "0")
  })
}

// Returns the path of a review whose likelihood after is 0.00002 more than this figure for the
// shaft, and whose target is 0.00005.
fn review_with_target(engineer: TestClient, shaft: Str) -> Text {
  review = examined_review(engineer)
  expect set_target(engineer, review, "0.00005").json_at("meets_target") == "false"
  _ = give_figure(engineer, review, 4, "0.02")
  _ = give_figure(engineer, review, 5, "0.001")
  _ = give_figure(engineer, review, 2, shaft)
  review
}

test "a review that just meets its target closes, and keeps no justification" {
  with_server(() => {
    ann = sign_up("ann")
    review = review_with_target(ann, "0.00003")
    expect likelihood_after(ann, review) == 0.00005
    expect savings(ann, review) == [(5, 0.00018), (2, 0.00007), (4, 0.0)]
    closed = close_because(ann, review, "Accepted for the prototype only")
    expect closed.status() == 200 and closed.json_at("meets_target") == "true"
    expect ann.get("{review}/report").json_at("justification") == "null"
  })
}

test "a review that misses its target only closes with a justification, which its reviewers read" {
  with_server(() => {
    (ann, reviewer) = (sign_up("ann"), sign_up("bo"))
    review = review_with_target(ann, "0.00004")
    _ = ann.put("{review}/reviewers/bo", "")
    expect likelihood_after(ann, review) == 0.00006
    for body in ["", "\n", `{}`, `{"justification":null}`] {
      expect is_conflict(ann.post("{review}/close", body), "misses_target")
    }

    for words in ["", " ", "\u{200b}", "a".repeat(2001)] {
      expect close_because(ann, review, words).status() == 400
    }

    expect ann.post("{review}/close", `{"reason":"It's a prototype"}`).status() == 400
    expect close_because(ann, review, "Accepted for the prototype only").status() == 200
    report = reviewer.get("{review}/report")
    expect report.text_at("justification") == "Accepted for the prototype only"
    expect report.json_at("target") == "0.00005" and report.json_at("meets_target") == "false"

    expect close_because(ann, review, "Other words").status() == 200
    expect ann.post("{review}/close", "").status() == 200
    expect is_conflict(set_target(ann, review, "0.5"), "closed")
    expect is_conflict(ann.delete("{review}/target"), "closed")
    kill()
    start([])
    expect reviewer.get("{review}/report").body == report.body

    _ = ann.post("{review}/reopen", "")
    expect ann.get("{review}/report").json_at("justification") == "null"
    expect is_conflict(ann.post("{review}/close", ""), "misses_target")
    _ = ann.delete("{review}/events/2/response")
    expect is_conflict(ann.post("{review}/close", ""), "needs_responses")
    expect is_conflict(close_because(ann, review, "Accepted anyway"), "needs_responses")
  })
}

test "closing can't slip past an edit that makes a review miss its target" {
  (path, body) =
    each(("target", `{"likelihood":0.00001}`), ("events/5/response", `{"response":"TBD"}`))
  with_server(() => {
    ann = sign_up("ann")
    review = review_with_target(ann, "0.00003")
    calls = [("POST", "{review}/close", ""), ("PUT", "{review}/{path}", body)]
    statuses = simulate(
      only: [],
      () => tasks.map_index(2, i => ann.call(calls[i].0, calls[i].1, calls[i].2).status()),
    )
    expect statuses.sorted() == [200, 409]
  })
}
