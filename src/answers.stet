// What an engineer can say about an event, and the tree that results.
part proofs/answers

import ./meaning { is_answered, is_carried_over, is_meant, records }
import ./merges
import ./names { check_names, have_new_names }
import ./rearranging
import ./refusal { Refusal }
import ./responses
import ./tree {
  are_copies, Event, Finding, is_same, Likelihood, names_differ, Needs, numbers_differ, Tree,
}
import ./words { Name, Note }

pub type Answer =
  | caused(Needs, List<Cause>)
  | root(Likelihood, Note)
  | guess(Likelihood)
  | same_as(Int)  // It turns out to be the event with this number.

pub type Cause = new(Name, Likelihood) | existing(Int)

// Returns the tree with this answer for the event at `at`, in place of what was known of it. New
// causes are numbered from `next_number`. Events that no longer lead to the failure are dropped.
pub fn apply(tree: Tree, at: Size, answer: Answer, edit next_number: Int) -> Tree {
  require at < tree.events.size
  proved require are_numbered_below(tree.events, next_number)
  claim if succeeds {
    is_answered(result.events, tree.events, at, answer, old next_number)
  }

  claim next_number >= old next_number
  claim if succeeds { are_numbered_below(result.events, next_number) }
  claim if succeeds and names_differ(tree.events) { names_differ(result.events) }

  events = match answer {
    :same_as(number) => return merges.merge(tree, at, number)
    :guess(likelihood) => with_finding(tree.events, at, :guess(likelihood))
    :root(likelihood, evidence) => with_finding(tree.events, at, :root(likelihood, evidence))
    :caused(needs, causes) => {
      if causes.is_empty() { fail Refusal.no_causes }

      // This puts a count that can't be right ahead of the refusals about names and links.
      // Arranging checks it again after those, once it knows how many of the causes are different.
      if needs is :at_least(count) and not 1 <= count <= causes.size { fail Refusal.bad_count }

      check_names(tree, causes)
      var grown = copy tree.events
      positions = add_causes(tree, causes, edit grown, edit next_number)
      with_finding(grown, at, :caused(needs, positions))
    }
  }

  prove if names_differ(tree.events) { names_differ(events) }
  arranged = Tree.arrange(events, tree.top())
  proof arranging_keeps_the_answer(tree, events, arranged, at, answer, old next_number)
  arranged
}

fn with_finding(take events: List<Event>, at: Size, take finding: Finding) -> List<Event> {
  responses.revise(edit events[at], finding)
  events
}

pub spec fn are_numbered_below(events: [Event], limit: Int) -> Bool {
  every event in events { event.number < limit }
}

// Adds the new causes to `events`, and returns the positions of all of them.
fn add_causes(
  tree: Tree,
  causes: [Cause],
  edit events: List<Event>,
  edit next_number: Int,
) -> List<Size> {
  proved require identical(events, tree.events), are_numbered_below(events, next_number)
  proved require have_new_names(causes, tree.events)
  claim if succeeds {
    numbers_differ(events) and are_numbered_below(events, next_number)
  }

  claim if succeeds and names_differ(tree.events) { names_differ(events) }
  claim next_number >= old next_number and tree.events.is_prefix_of(events)
  claim every added in tree.events.size..events.size {
    events[added].number >= old next_number and events[added].response is none
  }

  claim if succeeds {
    result.size == causes.size and every i, at in result {
      at < events.size and is_meant(events[at], causes[i], old next_number)
    }
  }

  var positions = List<Size>()
  for done, cause in causes {
    invariant numbers_differ(events) and are_numbered_below(events, next_number)
    invariant if names_differ(tree.events) { names_differ(events) }
    invariant positions.size == done and every i, at in positions {
      at < events.size and is_meant(events[at], causes[i], old next_number)
    }

    invariant have_new_names(causes[done..], events)

    match cause {
      :existing(number) =>
        positions.push(tree.position(number) else fail Refusal.unknown_event(number))
      :new(name, likelihood) => {
        positions.push(events.size)
        events.push(Event { number: next_number, name, finding: :guess(likelihood) })
        next_number += 1
      }
    }
  }

  positions
}
