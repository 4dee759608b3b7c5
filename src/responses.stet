// Recording an event's response, and what becomes of its figure when the event changes.
import ./meaning { is_carried_over, is_rearranged }
import ./rearranging { rearrange }
import ./refusal { Refusal }
import ./tree { Event, Finding, names_differ, Response, Tree }

pub fn respond(tree: Tree, at: Size, response: Response?) -> Tree {
  require at < tree.events.size
  claim if succeeds {
    is_rearranged(result.events, tree.events.with_item_at(at, Event {
      ..tree.events[at],
      response,
    }))
  }

  claim if succeeds and names_differ(tree.events) { names_differ(result.events) }

  claim if succeeds and response?.figure is some(figure) {
    tree.events[at].finding is :guess(given) | :root(given, _) and figure <= given
  }

  if response?.figure is some(figure) {
    event = tree.events[at]
    likelihood = event.likelihood() else fail Refusal.figure_with_causes(event.number)
    if figure > likelihood { fail Refusal.above_likelihood(event.number) }
  }

  var events = copy tree.events
  events[at].response = response
  rearrange(tree, events)
}

// Replaces what's known of an event.
pub fn revise(edit event: Event, take finding: Finding) {
  event.response = carried_over(event, finding)
  event.finding = finding
}

// Returns the response of `source`, for an event with this finding. Its figure was judged against
// the likelihood of `source`, so it says nothing of a cause that may be likelier.
pub fn carried_over(source: Event, finding: Finding) -> Response? {
  claim is_carried_over(result, source, finding)

  response = try source.response
  :guess(now) | :root(now, _) = finding else return response
  if source.likelihood() is some(was) and now <= was { return response }
  Response { ..response, figure: none }
}
