// Answers that need at least some of their causes. These tests run the real server, as main.tests
// does.
import json { Json }
import server/scenarios { kill, Reply, start, TestClient }
import ./main {
  answer, correct, dropping, respond, sign_up, single_points, start_review, with_server,
  work_at_risk,
}
import ./targets { is_conflict, root }

with scenarios

const three_pumps = `[{"name":"Pump A stops","likelihood":0.01},{"name":"Pump B stops","likelihood":0.02},{"name":"Pump C stops","likelihood":0.03}]`

fn at_least(count: Str, causes: Str) -> Text {
  `{"kind":"at_least","count":` + count + `,"causes":` + causes + "}"
}

fn links(events: [Int]) -> Text {
  "[" + events.map(event => json.object().put("event", event).finish()).join(",") + "]"
}

fn bolts(count: Size) -> Text {
  causes = List.filled_by(count, i => `{"likelihood":0.01,"name":` + json.quote("Bolt {i}") + "}")
  "[" + causes.join(",") + "]"
}

fn unexplored_review(engineer: TestClient) -> Text {
  "/reviews/{start_review(engineer, "No oil pressure").text_at("id")}"
}

// Returns the path of a review in which event 1 needs at least 2 of the pumps 2, 3 and 4.
fn two_of_three(engineer: TestClient) -> Text {
  review = unexplored_review(engineer)
  expect answer(engineer, review, 1, at_least("2", three_pumps)).status() == 200
  review
}

data Listed is Json { causes: List<Named>, likelihood: F64 }
data Named { event: Int }

fn combinations(engineer: TestClient, review: Str) -> List<(List<Int>, F64)> {
  json.decode<List<Listed>>(engineer.get("{review}/report").json_at("combinations"))
    .map(listed => (listed.causes.map(cause => cause.event), listed.likelihood))
}

fn is_bad_request(reply: Reply, code: Str) -> Bool {
  reply.status() == 400 and reply.text_at("error") == code
}

test "any two of three pumps lose the pressure, and still do after a restart" {
  with_server(() => {
    ann = sign_up("ann")
    review = two_of_three(ann)
    for _ in 0..2 {
      expect combinations(ann, review) == [([3, 4], 0.0006), ([2, 4], 0.0003), ([2, 3], 0.0002)]
      expect single_points(ann, review) == []

      asked = ann.get("{review}/question")
      expect asked.json_at("likelihood_at_most") == "0.0011"
      expect asked.int_at("question.event") == 4
        and asked.json_at("question.share_of_risk") == "0.818182"
      expect asked.text_at("question.text").contains("at least")

      tree = ann.get(review)
      expect tree.int_at("events.size") == 4 and tree.body.count(`"count"`) == 1
      expect tree.json_at("events.0")
        == `{"event":1,"name":"No oil pressure","kind":"at_least","count":2,"causes":[2,3,4]}`

      kill()
      start([])
    }
  })
}

test "a counted cause can have causes of its own" {
  with_server(() => {
    ann = sign_up("ann")
    review = two_of_three(ann)
    reply = answer(
      ann,
      review,
      4,
      `{"kind":"any","causes":[{"name":"Motor burns out","likelihood":0.02},{"name":"Inlet blocks","likelihood":0.005}]}`,
    )
    expect combinations(ann, review)
      == [([3, 5], 0.0004), ([2, 3], 0.0002), ([2, 5], 0.0002), ([3, 6], 0.0001), ([2, 6], 0.00005)]
    expect reply.int_at("question.event") == 3
      and reply.json_at("question.share_of_risk") == "0.736842"
  })
}

test "a count can be corrected, and only drops work with permission" {
  with_server(() => {
    ann = sign_up("ann")
    review = two_of_three(ann)
    _ = correct(ann, review, 1, at_least("1", links([2, 3, 4])))
    expect single_points(ann, review) == [4, 3, 2]
    expect ann.get(review).text_at("events.0.kind") == "at_least"

    _ = correct(ann, review, 1, at_least("3", links([2, 3, 4])))
    expect combinations(ann, review) == [([2, 3, 4], 0.000006)]

    _ = answer(ann, review, 4, root("0.03"))
    without_4 = at_least("2", links([2, 3]))
    expect work_at_risk(correct(ann, review, 1, without_4)) == [4]
    expect correct(ann, review, 1, dropping(without_4, [4])).status() == 200
    expect combinations(ann, review) == [([2, 3], 0.0002)]
  })
}

test "once one pump is certain to stop, the others are single points" {
  with_server(() => {
    ann = sign_up("ann")
    review = two_of_three(ann)
    _ = answer(ann, review, 2, root("1"))
    expect single_points(ann, review) == [4, 3]
    expect is_conflict(ann.post("{review}/close", ""), "needs_responses")
  })
}

test "a count that doesn't fit is refused, and changes nothing" {
  with_server(() => {
    ann = sign_up("ann")
    review = unexplored_review(ann)
    before = ann.get(review).body
    for count in ["0", "-1", "4", "99999999999999999999", "-1e30"] {
      expect is_bad_request(answer(ann, review, 1, at_least(count, three_pumps)), "bad_count")
    }

    for count in ["1", "0"] {
      expect is_bad_request(answer(ann, review, 1, at_least(count, "[]")), "no_causes")
    }

    for body in [
      `{"kind":"at_least","causes":` + three_pumps + "}",
      at_least("1.5", three_pumps),
      at_least(`"two"`, three_pumps),
      at_least(`"2"`, three_pumps),
      at_least("null", three_pumps),
    ] {
      expect is_bad_request(answer(ann, review, 1, body), "bad_request")
    }

    for body in [
      at_least("1", three_pumps).replace("at_least", "any"),
      at_least("3", three_pumps).replace("at_least", "all"),
      `{"kind":"root","likelihood":0.1,"evidence":"Rig test","count":1}`,
      `{"kind":"guess","likelihood":0.1,"count":1}`,
      `{"kind":"same_as","event":1,"count":1}`,
    ] {
      expect is_bad_request(answer(ann, review, 1, body), "unknown_name")
    }

    expect ann.get(review).body == before
    _ = answer(ann, review, 1, at_least("2", three_pumps))
    expect ann.get(review).json_at("events.0.causes") == "[2,3,4]"
  })
}

test "its causes get the same refusals as those of any other answer" {
  with_server(() => {
    ann = sign_up("ann")
    review = two_of_three(ann)
    before = ann.get(review).body
    for (causes, status, code) in [
      (links([1]), 409, "circular"),
      (links([99]), 409, "unknown_event"),
      (three_pumps, 409, "name_taken"),
      (bolts(2).replace("Bolt 1", "Bolt 0"), 400, "named_twice"),
      (`[{"name":"Debris"}]`, 400, "invalid_cause"),
      (bolts(197), 422, "too_many_events"),
    ] {
      reply = answer(ann, review, 2, at_least("1", causes))
      expect reply.status() == status and reply.text_at("error") == code
    }

    expect is_conflict(answer(ann, review, 1, at_least("1", bolts(2))), "already_answered")
    expect ann.get(review).body == before
  })
}

// 10 of 20 is in test/run.stet, since a scene counts its work as far more CPU time than it takes.
test "two of eight bolts and 19 of 20 fit the limits" {
  with_server(() => {
    ann = sign_up("ann")
    flange = answer(ann, unexplored_review(ann), 1, at_least("2", bolts(8)))
    expect flange.int_at("combination_count") == 28
      and flange.json_at("likelihood_at_most") == "0.0028"

    most = answer(ann, unexplored_review(ann), 1, at_least("19", bolts(20)))
    expect most.int_at("combination_count") == 20
  })
}

test "an event that's listed twice is counted once" {
  with_server(() => {
    ann = sign_up("ann")
    review = two_of_three(ann)
    expect is_bad_request(correct(ann, review, 1, at_least("3", links([2, 2, 3]))), "bad_count")
    _ = correct(ann, review, 1, at_least("2", links([2, 2, 3])))
    expect combinations(ann, review) == [([2, 3], 0.0002)]
    expect ann.get(review).json_at("events.0.causes") == "[2,3]"
  })
}
