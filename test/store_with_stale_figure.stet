// Starts the built server on a store that was written when a figure outlasted a rise in its cause's
// likelihood, and each kind of hyphen made a different name. In it, Ann has closed a review whose
// target is met by such a figure. In another, events 4 and 5 differ only in their hyphens.
import json { Json }
import web
import ./built_server

const old_store = embed "store_with_stale_figure/"

data SinglePoint is Json { event: Int, likelihood: F64 }
data Report is Json { single_points: List<SinglePoint> }

const seal_id = "06647db3987678f1357cf98e43476d16"
const pumps_id = "06647db39891d07d88e7bed9e3812b7e"

// This is what that version replied.
const seal_tree = `{"review":{"id":"06647db3987678f1357cf98e43476d16","failure":"Loss of drive","started":"2027-01-07T16:55:07.067Z","closed":"2027-01-07T16:55:07.073Z"},"events":[{"event":1,"name":"Loss of drive","kind":"any","causes":[2]},{"event":2,"name":"Seal leaks","kind":"root","likelihood":0.1,"evidence":"Rig test","response":"Accept as is","likelihood_after":0.001}]}`
const seal_report = `{"review":{"id":"06647db3987678f1357cf98e43476d16","failure":"Loss of drive","started":"2027-01-07T16:55:07.067Z","closed":"2027-01-07T16:55:07.073Z"},"likelihood_at_most":0.1,"likelihood_after":0.001,"target":0.001,"meets_target":true,"justification":null,"combination_count":1,"combinations":[{"rank":1,"causes":[{"event":2,"name":"Seal leaks"}],"likelihood":0.1,"likelihood_after":0.001,"share_of_risk":1}],"single_points":[{"event":2,"name":"Seal leaks","likelihood":0.1,"share_of_risk":1,"is_guess":false,"response":"Accept as is"}],"guesses":[],"improvements":[{"event":2,"name":"Seal leaks","response":"Accept as is","likelihood":0.1,"likelihood_after":0.001,"saves":0.099}]}`
const pumps_tree = `{"review":{"id":"06647db39891d07d88e7bed9e3812b7e","failure":"Loss of drive","started":"2027-01-07T16:55:07.074Z","closed":null},"events":[{"event":1,"name":"Loss of drive","kind":"all","causes":[2,3]},{"event":2,"name":"Pump A stops","kind":"any","causes":[4]},{"event":3,"name":"Pump B stops","kind":"any","causes":[5]},{"event":4,"name":"O-ring leaks","kind":"guess","likelihood":0.001},{"event":5,"name":"O‑ring leaks","kind":"guess","likelihood":0.001}]}`
const pumps_report = `{"review":{"id":"06647db39891d07d88e7bed9e3812b7e","failure":"Loss of drive","started":"2027-01-07T16:55:07.074Z","closed":null},"likelihood_at_most":0.000001,"likelihood_after":0.000001,"target":null,"meets_target":null,"justification":null,"combination_count":1,"combinations":[{"rank":1,"causes":[{"event":4,"name":"O-ring leaks"},{"event":5,"name":"O‑ring leaks"}],"likelihood":0.000001,"likelihood_after":0.000001,"share_of_risk":1}],"single_points":[],"guesses":[{"event":4,"name":"O-ring leaks","likelihood":0.001,"share_of_risk":1,"is_guess":true,"response":null},{"event":5,"name":"O‑ring leaks","likelihood":0.001,"share_of_risk":1,"is_guess":true,"response":null}],"improvements":[]}`

fn main() { built_server.with_old_store(old_store, check) }

fn check(api: web.Client) {
  for (id, tree, report) in [
    (seal_id, seal_tree, seal_report),
    (pumps_id, pumps_tree, pumps_report),
  ] {
    if api.get("/reviews/{id}").body != tree.bytes { panic("a tree has changed") }
    if api.get("/reviews/{id}/report").body != report.bytes { panic("a report has changed") }
  }

  // The two names don't stop an edit, and a merge shows the single point that they hid.
  response = web.Request { method: "PUT", body: :json(`{"response":"Use Viton"}`) }
  _ = api.request("/reviews/{pumps_id}/events/5/response", response)
  merge = web.Request { method: "POST", body: :json(`{"kind":"same_as","event":4}`) }
  _ = api.request("/reviews/{pumps_id}/events/5/answer", merge)
  points = api.get_json<Report>("/reviews/{pumps_id}/report").single_points
  if points != [SinglePoint { event: 4, likelihood: 0.001 }] {
    panic("the single points are wrong")
  }
}
