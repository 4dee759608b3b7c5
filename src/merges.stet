// Merging an event into another that it turns out to be the same as.
part proofs/merges

import ./answers { are_numbered_below }
import ./meaning { has_merged_response, is_answered, is_higher_guess, is_merged }
import ./refusal { Refusal }
import ./responses { carried_over, revise }
import ./tree { are_copies, Event, Finding, is_same, names_differ, Needs, Tree }

// Returns the tree in which the event with this number takes the place of the one at `duplicate`,
// in every branch. If several things are wrong, the order of these steps decides which refusal is
// sent.
pub fn merge(tree: Tree, duplicate: Size, number: Int) -> Tree {
  require duplicate < tree.events.size
  claim if succeeds {
    every first_new: Int {
      is_answered(result.events, tree.events, duplicate, :same_as(number), first_new)
    }
  }

  claim if succeeds {
    every limit: Int {
      if are_numbered_below(tree.events, limit) { are_numbered_below(result.events, limit) }
    }
  }

  claim if succeeds and names_differ(tree.events) { names_differ(result.events) }

  into = tree.position(number) else fail Refusal.unknown_event(number)
  if duplicate == into { fail Refusal.causes_itself(number) }

  // Its own causes would be dropped, though nobody had withdrawn them.
  if not tree.events[duplicate].causes().is_empty() {
    fail Refusal.has_causes(tree.events[duplicate].number)
  }

  events = combined(tree.events, duplicate, into)

  // Arranging refuses a loop. That goes before the counts, since correcting one wouldn't cure it.
  merged = Tree.arrange(events, tree.top())
  check_counts(tree, duplicate, into)

  proof arranging_keeps_the_merge(tree, events, merged, duplicate, into)
  merged
}

// Returns the events once `into` has taken what it keeps of `duplicate`, which is then no event's
// cause.
fn combined(before: [Event], duplicate: Size, into: Size) -> List<Event> {
  proved require duplicate != into
  claim are_swapped(result, before, duplicate, into)

  var events = copy before

  // Nobody has examined either of two guesses, so the higher one stands.
  if (events[duplicate].finding, events[into].finding) is (:guess(given), :guess(kept))
      and given > kept {
    revise(edit events[into], :guess(given))
  }

  if events[into].response is none {
    events[into].response = carried_over(events[duplicate], events[into].finding)
  }

  for edit event in events { event.finding = swapped(event.finding, duplicate, into) }
  events
}

fn swapped(finding: Finding, duplicate: Size, into: Size) -> Finding {
  claim is_swapped(result, finding, duplicate, into)

  :caused(needs, causes) = finding else return finding
  merged: List<Size> = causes.map(cause => if cause == duplicate { into } else { cause })

  // An event that needed all of its causes still does, and now has one fewer.
  if needs == :at_least(causes.size) and causes.has(duplicate) and causes.has(into) {
    return :caused(:at_least(causes.size - 1), merged)
  }

  :caused(needs, merged)
}

// If two of three pumps must stop, and two of those turn out to be one event, then either a pump
// was entered twice, or that event is a single point of failure. So the engineer has to say which.
fn check_counts(tree: Tree, duplicate: Size, into: Size) {
  claim succeeds == counts_allow_merge(tree.events, duplicate, into)

  for event in tree.events {
    :caused(:at_least(count), causes) = event.finding else continue
    if 1 < count < causes.size and causes.has(duplicate) and causes.has(into) {
      fail Refusal.counted_twice(event.number)
    }
  }
}
