// The report, and its pages.
import server/scenarios
import /src/main { with_server }
import ./gearboxes { pump_review, rig_tested }
import ./requests { new_review, sign_up }

with scenarios

test "the report has the ranked combinations, the single points and the guesses" {
  with_server(() => {
    review = pump_review(sign_up("ann"))
    _ = review.answer(7, rig_tested)
    _ = review.respond(7, "Redesign it")

    report = review.report()
    expect report.int_at("combination_count") == 3
      and report.json_at("likelihood_at_most") == "0.005104"
    expect report.json_at("combinations.0")
      == `{"rank":1,"causes":[{"event":7,"name":"Strainer blocks"}],"likelihood":0.005,"likelihood_after":0.005,"share_of_risk":0.979624}`
    expect report.int_at("combinations.1.causes.0.event") == 2
    expect report.json_at("combinations.2.causes")
      == `[{"event":6,"name":"Main rotor seizes"},{"event":8,"name":"Motor burns out"}]`

    expect report.int_at("single_points.size") == 2
    expect report.json_at("single_points.0")
      == `{"event":7,"name":"Strainer blocks","likelihood":0.005,"share_of_risk":0.979624,"is_guess":false,"response":"Redesign it"}`
    expect report.json_at("single_points.1")
      == `{"event":2,"name":"Shaft breaks","likelihood":0.0001,"share_of_risk":0.019592,"is_guess":true,"response":null}`

    expect report.int_at("guesses.size") == 3
    expect [0, 1, 2].map(i => report.int_at("guesses.{i}.event")) == [2, 6, 8]

    page = review.report("?skip=1&limit=1")
    expect page.int_at("combinations.size") == 1
      and page.json_at("combinations.0") == report.json_at("combinations.1")
    expect review.report("?skip=9").int_at("combinations.size") == 0
  })
}

test "a page has 1 to 200 combinations, and can't start before the first" {
  with_server(() => {
    review = new_review(sign_up("ann"))
    for query in ["?limit=0", "?limit=201", "?skip=-1"] {
      expect review.report(query).status() == 400
    }

    expect review.report("?limit=200").status() == 200
  })
}
