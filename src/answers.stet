// What an engineer can say about an event, and the tree that results.
import unicode
import ./tree { Event, Flaw, Likelihood, names_differ, numbers_differ, Needs, Tree }
import ./words { Name, Note }

pub type Answer =
  | caused(Needs, List<Cause>)
  | root(Likelihood, Note)
  | guess(Likelihood)
  | same_as(Int)  // It turns out to be the event with this number.

pub type Cause = new(Name, Likelihood) | existing(Int)

// Each number is an event's.
pub type Mistake = no_causes | unknown_event(Int) | name_taken(Int) | named_twice | has_causes(Int)

// Returns the tree with this answer for the event at `at`, in place of what was known of it. New
// causes are numbered from `next_number`. Events that no longer lead to the failure are dropped.
pub fn apply(tree: Tree, at: Size, answer: Answer, edit next_number: Int) -> Tree {
  proved require are_numbered_below(tree.events, next_number)
  claim if succeeds { are_numbered_below(result.events, next_number) }
  claim if succeeds and names_differ(tree.events) { names_differ(result.events) }

  var events = copy tree.events
  match answer {
    :guess(likelihood) => events[at].finding = :guess(likelihood)
    :root(likelihood, evidence) => events[at].finding = :root(likelihood, evidence)
    :same_as(number) => merge(edit events, at, into: position(tree, number))
    :caused(needs, causes) => {
      if causes.is_empty() { fail Mistake.no_causes }
      check_names(tree, causes)
      positions = add_causes(tree, causes, edit events, edit next_number)
      events[at].finding = :caused(needs, positions)
    }
  }

  Tree.arrange(events, tree.top())
}

pub spec fn are_numbered_below(events: [Event], limit: Int) -> Bool {
  every event in events { event.number < limit }
}

// Adds the new causes to `events`, and returns the positions of all of them.
fn add_causes(
  tree: Tree,
  causes: [Cause],
  edit events: List<Event>,
  edit next_number: Int,
) -> List<Size> {
  proved require identical(events, tree.events), are_numbered_below(events, next_number)
  proved require have_new_names(causes, tree.events)
  claim if succeeds {
    numbers_differ(events) and are_numbered_below(events, next_number)
  }

  claim if succeeds and names_differ(tree.events) { names_differ(events) }

  var positions = List<Size>()
  for done, cause in causes {
    invariant numbers_differ(events) and are_numbered_below(events, next_number)
    invariant if names_differ(tree.events) { names_differ(events) }
    invariant have_new_names(causes[done..], events)

    match cause {
      :existing(number) => positions.push(position(tree, number))
      :new(name, likelihood) => {
        positions.push(events.size)
        events.push(Event { number: next_number, name, finding: :guess(likelihood) })
        next_number += 1
      }
    }
  }

  positions
}

spec fn have_new_names(causes: [Cause], events: [Event]) -> Bool {
  every i, cause in causes {
    if cause is :new(name, _) {
      (every event in events { unicode.name_key(event.name) != unicode.name_key(name) })
        and every j in 0..i {
          if causes[j] is :new(other, _) { unicode.name_key(other) != unicode.name_key(name) }
        }
    }
  }
}

pub fn rename(tree: Tree, at: Size, name: Name) -> Tree {
  claim if succeeds and names_differ(tree.events) { names_differ(result.events) }

  if numbers_by_name(tree).get(unicode.name_key(name)) is some(number) {
    if number != tree.events[at].number { fail Mistake.name_taken(number) }
  }

  var events = copy tree.events
  events[at].name = name
  Tree.arrange(events, tree.top())
}

pub fn respond(tree: Tree, at: Size, response: Note?) -> Tree {
  claim if succeeds and names_differ(tree.events) { names_differ(result.events) }

  var events = copy tree.events
  events[at].response = response
  Tree.arrange(events, tree.top())
}

fn position(tree: Tree, number: Int) -> Size {
  tree.position(number) else fail Mistake.unknown_event(number)
}

// Makes every branch that has `duplicate` as a cause use `into` instead.
fn merge(edit events: List<Event>, duplicate: Size, into: Size) {
  claim events.size == (old events).size
  claim every at, event in events {
    event.number == (old events)[at].number and event.name == (old events)[at].name
  }

  number = events[duplicate].number
  if duplicate == into { fail Flaw.causes_itself(number) }

  // Its own causes would be dropped, though nobody had withdrawn them.
  if not events[duplicate].causes().is_empty() { fail Mistake.has_causes(number) }

  if events[into].response is none { events[into].response = events[duplicate].response }
  for edit event in events {
    :caused(_, causes) = edit event.finding else continue
    for edit cause in causes {
      if cause == duplicate { cause = into }
    }
  }
}

// A cause that was entered twice would count as two independent events, which can hide a single
// point of failure. So a name that's in use is refused, and the engineer says which was meant.
fn check_names(tree: Tree, causes: [Cause]) {
  claim succeeds == have_new_names(causes, tree.events)

  taken = numbers_by_name(tree)
  var new_names = Set<Text>()
  for cause in causes {
    :new(name, _) = cause else continue
    key = unicode.name_key(name)
    if taken.get(key) is some(number) { fail Mistake.name_taken(number) }
    if not new_names.add(key) { fail Mistake.named_twice }
  }
}

fn numbers_by_name(tree: Tree) -> Map<Text, Int> {
  Map.of(tree.events, event => (unicode.name_key(event.name), event.number))
}
