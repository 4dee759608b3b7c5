// Makes a Tree again once one of its events has a new name or response.
import ./meaning { is_rearranged }
import ./tree { are_copies, Event, names_differ, numbers_differ, Tree }

// Returns the tree of `events`, which have the same numbers and findings as those of `tree`.
pub fn rearrange(tree: Tree, events: [Event]) -> Tree {
  proved require events.size == tree.events.size,
    every at, event in tree.events {
      events[at].number == event.number and identical(events[at].finding, event.finding)
    }

  claim if succeeds { is_rearranged(result.events, events) }
  claim if succeeds and names_differ(events) { names_differ(result.events) }

  arranged = Tree.arrange(events, tree.top())
  prove every at, original in events {
    any event in arranged.events { event.number == original.number }
  } by {
    keeps_those_above(tree, events, arranged, 0, at)
  }

  arranged
}

// An edit only drops events that are below the one whose causes it changes.
pub proof fn keeps_those_above(
  tree: Tree,
  edited: [Event],
  arranged: Tree,
  changed: Size,
  at: Size,
) {
  require changed <= at < tree.events.size <= edited.size, numbers_differ(edited)
  require every i, event in tree.events {
    edited[i].number == event.number
      and (i <= changed or identical(edited[i].finding, event.finding))
  }

  require are_copies(arranged.events, edited)
  require arranged.events[arranged.top()].number == tree.events[tree.top()].number
  claim any event in arranged.events { event.number == tree.events[at].number }
  decreases tree.events.size - at

  prove every above, event in tree.events {
    if event.finding is :caused(_, causes) and causes.has(at) {
      any kept in arranged.events { kept.number == tree.events[at].number }
    }
  } by {
    keeps_those_above(tree, edited, arranged, changed, above)
  }
}
