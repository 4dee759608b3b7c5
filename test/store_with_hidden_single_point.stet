// Starts the built server on a store that was written when Review was at version 1. In it, Ann has
// closed two reviews in which "Oil leak" needs only a certain partner. The newer has a response.
import json { Json }
import web
import ./built_server

const old_store = embed "store_with_hidden_single_point/"

data Summary is Json { id: Text, closed: Text? }
data Page is Json { reviews: List<Summary> }
data WholeTree is Json { events: json.RawJson }
data Named is Json { event: Int }
data Report is Json { single_points: List<Named> }

const old_events = `[{"event":1,"name":"Loss of drive","kind":"all","causes":[2,3]},{"event":2,"name":"Oil leak","kind":"guess","likelihood":0.001},{"event":3,"name":"Gearbox is running","kind":"guess","likelihood":1}]`

fn main() { built_server.with_old_store(old_store, check) }

fn check(api: web.Client) {
  [covered, exposed] = api.get_json<Page>("/reviews").reviews else panic("a review is lost")
  if covered.closed != "2027-01-07T11:33:33.185Z" { panic("a review lost its closing time") }
  if exposed.closed is not none { panic("a review is still closed over a single point") }
  if json.encode(api.get_json<WholeTree>("/reviews/{exposed.id}").events) != old_events {
    panic("the tree has changed")
  }

  for review in [covered, exposed] {
    points = api.get_json<Report>("/reviews/{review.id}/report").single_points
    if points != [Named { event: 2 }] { panic("the single points are wrong") }
  }

  closing = api.send("/reviews/{exposed.id}/close", web.Request { method: "POST" })
  :response(refusal) = closing else panic("the server didn't answer")
  if refusal.status != 409 or not refusal.body.contains("needs_responses") {
    panic("the review closed again")
  }
}
