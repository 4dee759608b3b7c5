// What an engineer can say about an event, and the tree that results.
part proofs/answers

import ./meaning {
  has_merged_response, is_answered, is_carried_over, is_higher_guess, is_meant, is_merged, records,
}
import ./names { check_names, have_new_names }
import ./rearranging
import ./refusal { Refusal }
import ./responses { carried_over, revise }
import ./tree {
  are_copies, Event, Finding, is_same, Likelihood, names_differ, numbers_differ, Needs, Response,
  Tree,
}
import ./words { Name, Note }

pub type Answer =
  | caused(Needs, List<Cause>)
  | root(Likelihood, Note)
  | guess(Likelihood)
  | same_as(Int)  // It turns out to be the event with this number.

pub type Cause = new(Name, Likelihood) | existing(Int)

// Returns the tree with this answer for the event at `at`, in place of what was known of it. New
// causes are numbered from `next_number`. Events that no longer lead to the failure are dropped.
pub fn apply(tree: Tree, at: Size, answer: Answer, edit next_number: Int) -> Tree {
  require at < tree.events.size
  proved require are_numbered_below(tree.events, next_number)
  claim if succeeds {
    is_answered(result.events, tree.events, at, answer, old next_number)
  }

  claim next_number >= old next_number
  claim if succeeds { are_numbered_below(result.events, next_number) }
  claim if succeeds and names_differ(tree.events) { names_differ(result.events) }

  var events = copy tree.events
  match answer {
    :guess(likelihood) => revise(edit events[at], :guess(likelihood))
    :root(likelihood, evidence) => revise(edit events[at], :root(likelihood, evidence))
    :same_as(number) => merge(edit events, at, into: position(tree, number))
    :caused(needs, causes) => {
      if causes.is_empty() { fail Refusal.no_causes }
      if needs is :at_least(count) and not 1 <= count <= causes.size { fail Refusal.bad_count }
      check_names(tree, causes)
      positions = add_causes(tree, causes, edit events, edit next_number)
      revise(edit events[at], :caused(needs, positions))
    }
  }

  prove if names_differ(tree.events) { names_differ(events) }
  arranged = Tree.arrange(events, tree.top())
  if answer is :same_as(number) {
    into = position(tree, number)
    check_counts(tree, at, into)
    proof arranging_keeps_the_merge(tree, events, arranged, at, into)
  }

  prove if answer is not :same_as(_) {
    is_answered(arranged.events, tree.events, at, answer, old next_number)
  } by {
    arranging_keeps_the_answer(tree, events, arranged, at, answer, old next_number)
  }

  arranged
}

pub spec fn are_numbered_below(events: [Event], limit: Int) -> Bool {
  every event in events { event.number < limit }
}

// Adds the new causes to `events`, and returns the positions of all of them.
fn add_causes(
  tree: Tree,
  causes: [Cause],
  edit events: List<Event>,
  edit next_number: Int,
) -> List<Size> {
  proved require identical(events, tree.events), are_numbered_below(events, next_number)
  proved require have_new_names(causes, tree.events)
  claim if succeeds {
    numbers_differ(events) and are_numbered_below(events, next_number)
  }

  claim if succeeds and names_differ(tree.events) { names_differ(events) }
  claim next_number >= old next_number and tree.events.is_prefix_of(events)
  claim every added in tree.events.size..events.size {
    events[added].number >= old next_number and events[added].response is none
  }

  claim if succeeds {
    result.size == causes.size and every i, at in result {
      at < events.size and is_meant(events[at], causes[i], old next_number)
    }
  }

  var positions = List<Size>()
  for done, cause in causes {
    invariant numbers_differ(events) and are_numbered_below(events, next_number)
    invariant if names_differ(tree.events) { names_differ(events) }
    invariant positions.size == done and every i, at in positions {
      at < events.size and is_meant(events[at], causes[i], old next_number)
    }

    invariant have_new_names(causes[done..], events)

    match cause {
      :existing(number) => positions.push(position(tree, number))
      :new(name, likelihood) => {
        positions.push(events.size)
        events.push(Event { number: next_number, name, finding: :guess(likelihood) })
        next_number += 1
      }
    }
  }

  positions
}

fn position(tree: Tree, number: Int) -> Size {
  tree.position(number) else fail Refusal.unknown_event(number)
}

// Makes every branch that has `duplicate` as a cause use `into` instead.
fn merge(edit events: List<Event>, duplicate: Size, into: Size) {
  claim events.size == (old events).size
  claim if succeeds {
    duplicate != into and are_swapped(events, old events, duplicate, into)
  }

  number = events[duplicate].number
  if duplicate == into { fail Refusal.causes_itself(number) }

  // Its own causes would be dropped, though nobody had withdrawn them.
  if not events[duplicate].causes().is_empty() { fail Refusal.has_causes(number) }

  // Nobody has examined either of two guesses, so the higher one stands.
  if (events[duplicate].finding, events[into].finding) is (:guess(given), :guess(kept))
      and given > kept {
    revise(edit events[into], :guess(given))
  }

  if events[into].response is none {
    events[into].response = carried_over(events[duplicate], events[into].finding)
  }

  for edit event in events { event.finding = swapped(event.finding, duplicate, into) }
}

spec fn are_swapped(events: [Event], before: [Event], duplicate: Size, into: Size) -> Bool {
  events.size == before.size and duplicate < before.size and every at, event in events {
    was = before[at]
    event.number == was.number
      and event.name == was.name
      and (if at == into {
        has_merged_response(event, was, before[duplicate])
      } else {
        identical(event.response, was.response)
      })
      and if at == into and is_higher_guess(before[duplicate].finding, was.finding) {
        identical(event.finding, before[duplicate].finding)
      } else {
        is_swapped(event.finding, was.finding, duplicate, into)
      }
  }
}

fn swapped(finding: Finding, duplicate: Size, into: Size) -> Finding {
  claim is_swapped(result, finding, duplicate, into)

  :caused(needs, causes) = finding else return finding
  merged: List<Size> = causes.map(cause => if cause == duplicate { into } else { cause })

  // An event that needed all of its causes still does, and now has one fewer.
  if needs == :at_least(causes.size) and causes.has(duplicate) and causes.has(into) {
    return :caused(:at_least(causes.size - 1), merged)
  }

  :caused(needs, merged)
}

spec fn is_swapped(finding: Finding, was: Finding, duplicate: Size, into: Size) -> Bool {
  match (finding, was) {
    (:caused(needs, causes), :caused(old_needs, old_causes)) => is_recounted(
      needs, old_needs, old_causes, duplicate, into,
    )
      and causes.size == old_causes.size
      and every i, cause in old_causes {
        causes[i] == if cause == duplicate { into } else { cause }
      }
    else => identical(finding, was)
  }
}

spec fn is_recounted(
  needs: Needs,
  was: Needs,
  causes: [Size],
  duplicate: Size,
  into: Size,
) -> Bool {
  if was is :at_least(count)
      and count == causes.size
      and causes.has(duplicate)
      and causes.has(into) {
    return needs is :at_least(lowered) and lowered == count - 1
  }

  needs == was
}

// If two of three pumps must stop, and two of those turn out to be one event, then either a pump
// was entered twice, or that event is a single point of failure. So the engineer has to say which.
fn check_counts(tree: Tree, duplicate: Size, into: Size) {
  claim succeeds == counts_allow_merge(tree.events, duplicate, into)

  for event in tree.events {
    :caused(:at_least(count), causes) = event.finding else continue
    if 1 < count < causes.size and causes.has(duplicate) and causes.has(into) {
      fail Refusal.counted_twice(event.number)
    }
  }
}

spec fn counts_allow_merge(events: [Event], duplicate: Size, into: Size) -> Bool {
  every event in events {
    if event.finding is :caused(:at_least(count), causes)
        and causes.has(duplicate)
        and causes.has(into) {
      count == 1 or count == causes.size
    }
  }
}
