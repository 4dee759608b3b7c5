// Starts the built server on a store that was written before an answer could have a count. In it,
// Ann has one closed review, which has every kind of event, a figure, a target and a justification.
import web
import ./built_server

const old_store = embed "store_without_counts/"

// This is what that version replied.
const old_tree = `{"review":{"id":"06647c07485c68baf54987078e41d08b","failure":"Loss of drive","started":"2027-01-07T14:55:21.169Z","closed":"2027-01-07T14:55:21.179Z"},"events":[{"event":1,"name":"Loss of drive","kind":"any","causes":[2,3]},{"event":2,"name":"Shaft breaks","kind":"root","likelihood":0.0001,"evidence":"Rig test","response":"Shot peen it","likelihood_after":0.00001},{"event":3,"name":"No oil","kind":"all","causes":[4,5]},{"event":4,"name":"Main pump","kind":"guess","likelihood":0.02},{"event":5,"name":"Backup pump","kind":"guess","likelihood":0.01}]}`
const old_report = `{"review":{"id":"06647c07485c68baf54987078e41d08b","failure":"Loss of drive","started":"2027-01-07T14:55:21.169Z","closed":"2027-01-07T14:55:21.179Z"},"likelihood_at_most":0.0003,"likelihood_after":0.00021,"target":0.00005,"meets_target":false,"justification":"Prototype only","combination_count":2,"combinations":[{"rank":1,"causes":[{"event":4,"name":"Main pump"},{"event":5,"name":"Backup pump"}],"likelihood":0.0002,"likelihood_after":0.0002,"share_of_risk":0.666667},{"rank":2,"causes":[{"event":2,"name":"Shaft breaks"}],"likelihood":0.0001,"likelihood_after":0.00001,"share_of_risk":0.333333}],"single_points":[{"event":2,"name":"Shaft breaks","likelihood":0.0001,"share_of_risk":0.333333,"is_guess":false,"response":"Shot peen it"}],"guesses":[{"event":4,"name":"Main pump","likelihood":0.02,"share_of_risk":0.666667,"is_guess":true,"response":null},{"event":5,"name":"Backup pump","likelihood":0.01,"share_of_risk":0.666667,"is_guess":true,"response":null}],"improvements":[{"event":2,"name":"Shaft breaks","response":"Shot peen it","likelihood":0.0001,"likelihood_after":0.00001,"saves":0.00009}]}`

fn main() { built_server.with_old_store(old_store, check) }

fn check(api: web.Client) {
  id = "06647c07485c68baf54987078e41d08b"
  if api.get("/reviews/{id}").body != old_tree.bytes { panic("the tree has changed") }
  if api.get("/reviews/{id}/report").body != old_report.bytes { panic("the report has changed") }
}
