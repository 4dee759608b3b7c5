// Starts the built server on a store that was written when a response was only text. In it, Ann has
// two reviews of the same tree, with "TBD" as the response to event 2. The newer is closed.
import json { Json }
import web
import ./built_server

const old_store = embed "store_without_figures/"

data Summary is Json { id: Text, closed: Text? }
data Page is Json { reviews: List<Summary> }
data WholeTree is Json { events: json.RawJson }
data Report is Json { likelihood_after: F64, target: F64?, justification: Text? }

const old_events = `[{"event":1,"name":"Loss of drive","kind":"any","causes":[2,3]},{"event":2,"name":"Shaft breaks","kind":"root","likelihood":0.0001,"evidence":"Rig test","response":"TBD"},{"event":3,"name":"No oil","kind":"all","causes":[4,5]},{"event":4,"name":"Main pump","kind":"root","likelihood":0.02,"evidence":"Rig test"},{"event":5,"name":"Backup pump","kind":"root","likelihood":0.01,"evidence":"Rig test"}]`

fn main() { built_server.with_old_store(old_store, check) }

fn check(api: web.Client) {
  [closed, open] = api.get_json<Page>("/reviews").reviews else panic("a review is lost")
  if closed.closed != "2027-01-07T12:46:42.423Z" { panic("a review lost its closing time") }
  if open.closed is not none { panic("an open review has closed") }
  for review in [closed, open] {
    if json.encode(api.get_json<WholeTree>("/reviews/{review.id}").events) != old_events {
      panic("the tree has changed")
    }

    report = api.get_json<Report>("/reviews/{review.id}/report")
    if report != Report { likelihood_after: 0.0003, target: none, justification: none } {
      panic("the report is wrong")
    }
  }
}
