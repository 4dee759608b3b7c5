// Merging two events that turn out to be one. What that does to a figure is in figures.tests.
import server/scenarios
import /src/main { with_server }
import ./bodies { cause, dropping, link, needs_any, root_at, same_as }
import ./gearboxes { review_with, rig_tested, two_of_three, two_seals }
import ./replies { event_numbers, is_refused, single_points, work_at_risk }
import ./requests { sign_up }

with scenarios

type Merged = response_moves | both_have_responses | has_evidence

test "a merge needs permission unless all of the duplicate's work moves" {
  merged = each(Merged.all)
  with_server(() => {
    leaks = needs_any([cause("Seal leaks", 0.0001), cause("Oil leak", 0.02)])
    review = review_with(sign_up("ann"), [(1, leaks)])
    _ = review.respond(3, "Inspect it")
    if merged is :both_have_responses { _ = review.respond(2, "Redesign it") }
    if merged is :has_evidence { _ = review.answer(3, rig_tested) }

    reply = match merged {
      :response_moves => review.answer(3, same_as(2))
      :both_have_responses => {
        expect work_at_risk(review.answer(3, same_as(2))) == [3]
        review.answer(3, dropping(same_as(2), [3]))
      }
      :has_evidence => {
        expect work_at_risk(review.correct(3, same_as(2))) == [3]
        review.correct(3, dropping(same_as(2), [3]))
      }
    }

    expect reply.status() == 200 and event_numbers(review.tree()) == [1, 2]
    expect review.tree().text_at("events.1.response")
      == if merged is :both_have_responses { "Redesign it" } else { "Inspect it" }
  })
}

test "merging a likely guess into a rare one leaves the risk as it was" {
  with_server(() => {
    review = two_seals(sign_up("ann"))
    expect review.answer(2, same_as(3)).json_at("meets_target") == "false"
    expect review.tree().json_at("events.1")
      == `{"event":3,"name":"Seal weeps","kind":"guess","likelihood":0.1}`
  })
}

test "if either event of a merge was examined, the one that stays keeps what was known of it" {
  with_server(() => {
    ann = sign_up("ann")
    (into_root, of_root) = (two_seals(ann), two_seals(ann))
    _ = into_root.answer(3, root_at(0.000001))
    expect into_root.answer(2, same_as(3)).status() == 200
    expect into_root.tree().json_at("events.1")
      == `{"event":3,"name":"Seal weeps","kind":"root","likelihood":0.000001,"evidence":"Rig test"}`

    _ = of_root.answer(2, root_at(0.1))
    expect work_at_risk(of_root.correct(2, same_as(3))) == [2]
    expect of_root.correct(2, dropping(same_as(3), [2])).status() == 200
    expect of_root.tree().json_at("events.1")
      == `{"event":3,"name":"Seal weeps","kind":"guess","likelihood":0.000001}`
  })
}

test "when two of three pumps turn out to be one event, the engineer says what that means" {
  with_server(() => {
    review = two_of_three(sign_up("ann"))
    before = review.tree().body
    expect is_refused(review.answer(3, same_as(2)), 409, "counted_twice")
    expect review.tree().body == before

    // Whatever stops pump A stops pump B too.
    _ = review.answer(3, needs_any([link(2)]))
    expect single_points(review.report()) == [2]
  })
}

test "a merge is only refused as counted twice if nothing else is wrong with it" {
  with_server(() => {
    review = two_of_three(sign_up("ann"))
    expect review.answer(3, needs_any([link(2)])).status() == 200
    expect is_refused(review.answer(2, same_as(3)), 409, "circular")
    expect is_refused(review.answer(2, same_as(4)), 409, "counted_twice")
    expect is_refused(review.correct(3, same_as(4)), 409, "has_causes")
  })
}
