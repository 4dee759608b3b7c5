// What answers and merges do to the figures and guesses that a review already has. These tests run
// the real server, as main.tests does.
import json
import server/scenarios { kill, start, TestClient }
import ./main { answer, correct, dropping, new_review, sign_up, with_server, work_at_risk }
import ./targets { give_figure, is_conflict, likelihood_after, root, savings, set_target }

with scenarios

fn any_of(causes: [(Str, F64)]) -> Text {
  listed = causes.map(((name, likelihood)) => {
    json.object().put("name", name).put("likelihood", likelihood).finish()
  })

  `{"kind":"any","causes":[` + listed.join(",") + "]}"
}

// Whether the tree shows an event with the response that `give_figure` sends, and no figure.
fn has_just_words(engineer: TestClient, review: Str, position: Int) -> Bool {
  tree = engineer.get(review)
  tree.text_at("events.{position}.response") == "Make it stronger"
    and not tree.json_at("events.{position}").contains("likelihood_after")
}

// Returns the path of a review whose one cause (2) has a likelihood, a figure and a target of
// 0.001.
fn accepted_seal(engineer: TestClient) -> Text {
  review = new_review(engineer)
  _ = answer(engineer, review, 1, any_of([("Seal leaks", 0.001)]))
  _ = give_figure(engineer, review, 2, "0.001")
  expect set_target(engineer, review, "0.001").json_at("meets_target") == "true"
  review
}

test "a cause that turns out likelier needs a new figure to meet the target" {
  with_server(() => {
    ann = sign_up("ann")
    review = accepted_seal(ann)
    reply = answer(ann, review, 2, root("0.1"))
    expect reply.status() == 200 and reply.json_at("likelihood_after") == "0.1"
    expect reply.json_at("meets_target") == "false"
    expect reply.text_at("question.ask") == "reduce" and reply.int_at("question.event") == 2
    for _ in 0..2 {
      expect ann.get("{review}/question").body == reply.body
      expect has_just_words(ann, review, 1) and savings(ann, review) == []
      expect is_conflict(ann.post("{review}/close", ""), "misses_target")

      kill()
      start([])
    }

    expect give_figure(ann, review, 2, "0.001").json_at("meets_target") == "true"
    expect savings(ann, review) == [(2, 0.099)]
  })
}

test "a cause that turns out no likelier keeps its figure" {
  likelihood = each("0.001", "0.0005")
  with_server(() => {
    ann = sign_up("ann")
    review = accepted_seal(ann)
    expect answer(ann, review, 2, root(likelihood)).json_at("meets_target") == "true"
    expect ann.get(review).json_at("events.1.likelihood_after") == "0.001"
  })
}

test "a figure doesn't count again when its event's causes are withdrawn" {
  with_server(() => {
    ann = sign_up("ann")
    review = accepted_seal(ann)
    _ = answer(ann, review, 2, any_of([("Lip wears", 0.01)]))
    expect ann.get(review).json_at("events.1.likelihood_after") == "0.001"

    expect correct(ann, review, 2, `{"kind":"guess","likelihood":0.0005}`).status() == 200
    expect has_just_words(ann, review, 1) and savings(ann, review) == []
  })
}

const same_as_3 = `{"kind":"same_as","event":3}`

test "a response moves to a likelier cause without its figure" {
  (likelihood, after) = each(("0.1", 0.1), ("0.001", 0.0005))
  with_server(() => {
    ann = sign_up("ann")
    review = new_review(ann)
    _ = answer(ann, review, 1, any_of([("Seal weeps", 0.001), ("Seal leaks", 0.1)]))
    _ = answer(ann, review, 3, root(likelihood))
    _ = give_figure(ann, review, 2, "0.0005")

    expect answer(ann, review, 2, same_as_3).status() == 200
    expect likelihood_after(ann, review) == after
    expect ann.get(review).text_at("events.1.response") == "Make it stronger"
    expect has_just_words(ann, review, 1) == (likelihood == "0.1")
  })
}

// Returns the path of a review whose causes are guesses of 0.1 (2) and 0.000001 (3). Only the
// second is within its target.
fn two_seals(engineer: TestClient) -> Text {
  review = new_review(engineer)
  _ = answer(engineer, review, 1, any_of([("Seal leaks", 0.1), ("Seal weeps", 0.000001)]))
  _ = set_target(engineer, review, "0.0001")
  review
}

test "a merge of two guesses only keeps a figure that was given for the higher" {
  with_server(() => {
    ann = sign_up("ann")
    (higher, lower) = (two_seals(ann), two_seals(ann))
    _ = give_figure(ann, higher, 2, "0.01")
    expect answer(ann, higher, 2, same_as_3).json_at("likelihood_after") == "0.01"

    _ = give_figure(ann, lower, 3, "0")
    expect answer(ann, lower, 2, same_as_3).json_at("likelihood_after") == "0.1"
    expect has_just_words(ann, lower, 1)
  })
}
