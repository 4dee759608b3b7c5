// The work that an answer would remove, which it needs permission for.
import ./answers { Answer }
import ./meaning { keeps_work }
import ./tree { Event, Tree }

// Returns the numbers of the events whose causes, evidence or response are lost when this answer
// for the event numbered `answered` turns `before` into `after`. They're in rising order.
pub fn between(before: Tree, after: Tree, answered: Int, answer: Answer) -> List<Int> {
  claim keeps_work(after.events, before.events, answered, answer, result)

  var dropped = List<Int>()
  for done, event in before.events {
    invariant every earlier in before.events[..done] {
      dropped.has(earlier.number)
        or meaning.work_survives(earlier, after.events, before.events, answered, answer)
    }

    if after.position(event.number) is not none { continue }
    if event.finding is :guess(_) {
      if event.response is none { continue }
      if event.number == answered
          and answer is :same_as(into)
          and takes_response(before, after, into, event) {
        continue
      }
    }

    dropped.push(event.number)
  }

  dropped.sorted()
}

// Whether the event numbered `into` had no response, and now has the words of `duplicate`'s.
fn takes_response(before: Tree, after: Tree, into: Int, duplicate: Event) -> Bool {
  before.events.any(event => event.number == into and event.response is none)
    and after.events.any(
      event => event.number == into and event.response?.text == duplicate.response?.text
    )
}
