// Takes the built server through the largest review that its limits allow, and a kill.
import exec
import json { Json }
import unix
import web
import ./built_server

data Started is Json { id: Text }
data Answer is Json { kind: Text, count: Int? = none, causes: List<Cause> }
data Cause is Json { name: Text, likelihood: F64 }
data Progress is Json { combination_count: Int }
data Refusal is Json { error: Text }
data Named is Json { event: Int }
data Combination is Json { rank: Int, causes: List<Named> }
data Response is Json { response: Text, likelihood_after: F64 }

data Report is Json {
  combinations: List<Combination>,
  guesses: List<Named>,
  improvements: List<Named>,
}

// Gives an event new causes with the longest names, and returns the number of combinations.
fn explore(api: web.Client, id: Str, event: Int, kind: Str, count: Size) -> Int {
  causes =
    List.filled_by(count, i => Cause { name: "{event}.{i}".pad_end(200, 'x'), likelihood: 0.001 })
  answer = json.encode(Answer { kind, causes })
  api.post_json<Progress>("/reviews/{id}/events/{event}/answer", answer).combination_count
}

// Gives an event the longest response, with this figure.
fn respond(api: web.Client, id: Str, event: Int, figure: F64) {
  body = json.encode(Response { response: "x".repeat(2000), likelihood_after: figure })
  request = web.Request { method: "PUT", body: :json(body) }
  _ = api.request("/reviews/{id}/events/{event}/response", request)
}

fn improvements(api: web.Client, id: Str) -> List<Int> {
  api.get_json<Report>("/reviews/{id}/report?limit=200").improvements.map(listed => listed.event)
}

// Answers that the failure needs at least `count` of this many new causes.
fn answer_at_least(api: web.Client, id: Str, count: Int, size: Size) -> web.Response {
  causes = List.filled_by(size, i => Cause { name: "Bolt {i}", likelihood: 0.01 })
  body = json.encode(Answer { kind: "at_least", count, causes })
  request = web.Request { method: "POST", body: :json(body) }
  :response(reply) =
    api.send("/reviews/{id}/events/1/answer", request) else panic("there's no reply")
  reply
}

// Counts that are past the limits are refused quickly, and one that's just within them isn't.
fn try_counts(api: web.Client) {
  id = api.post_json<Started>("/reviews", `{"failure":"No oil pressure"}`).id
  before = api.get("/reviews/{id}").body
  for (count, size) in [(10, 20), (100, 199)] {
    sent = Clock.monotonic()
    reply = answer_at_least(api, id, count, size)
    if Clock.monotonic() - sent > 1s { panic("the refusal took over a second") }
    if reply.status != 422 or json.decode<Refusal>(reply.body).error != "too_complex" {
      panic("too many combinations weren't refused")
    }
  }

  if api.get("/reviews/{id}").body != before { panic("a refusal changed the tree") }
  if json.decode<Progress>(answer_at_least(api, id, 98, 100).body).combination_count != 4950 {
    panic("98 of 100 has the wrong combinations")
  }
}

fn main() {
  var server = built_server.start()
  api = built_server.as_ann("/join")
  id = api.post_json<Started>("/reviews", `{"failure":"Loss of drive"}`).id

  // That's 200 events, and 5,000 combinations of 144 causes, each far too rare for a float.
  _ = explore(api, id, 1, "all", 144)
  _ = explore(api, id, 2, "any", 10)
  _ = explore(api, id, 3, "any", 20)

  // Every cause gets a figure. That's quicker for those that have theirs before the last answer.
  causes = List.filled_by(196, i => 5 + i)
  for event in causes[..171] { respond(api, id, event, 0.000377) }
  if explore(api, id, 4, "any", 25) != 5000 { panic("some combinations are missing") }
  for event in causes[171..] { respond(api, id, event, 0.000377) }

  _ = exec.stop(server, :kill, 0s)
  server = built_server.start()
  report = api.get_json<Report>("/reviews/{id}/report?skip=4800&limit=200")
  last = report.combinations.last() else panic("the review is lost")
  if last.rank != 5000 or last.causes.size != 144 { panic("the last combination is wrong") }
  if report.guesses.size != 196 or report.guesses[0].event != 5 { panic("the guesses are wrong") }

  // The causes that are in the most combinations save the most, and like causes tie.
  if improvements(api, id) != causes { panic("the improvements are wrong") }

  // Once a cause that's in every combination is designed out, no other saves anything.
  respond(api, id, 145, 0.0)
  if improvements(api, id) != [145] + causes.filter(event => event != 145) {
    panic("the improvements are wrong with a cause designed out")
  }

  try_counts(api)

  // On Windows, :term is a kill.
  stopped = exec.stop(server, :term, 10s)
  if stopped is not :exited(0) and Process.system() is not :windows {
    panic("the server didn't stop cleanly")
  }
}
