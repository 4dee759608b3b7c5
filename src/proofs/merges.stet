// What each step of a merge does, and why that's still there once the events have been arranged.
part of merges

spec fn are_swapped(events: [Event], before: [Event], duplicate: Size, into: Size) -> Bool {
  events.size == before.size and duplicate < before.size and every at, event in events {
    was = before[at]
    event.number == was.number
      and event.name == was.name
      and (if at == into {
        has_merged_response(event, was, before[duplicate])
      } else {
        identical(event.response, was.response)
      })
      and if at == into and is_higher_guess(before[duplicate].finding, was.finding) {
        identical(event.finding, before[duplicate].finding)
      } else {
        is_swapped(event.finding, was.finding, duplicate, into)
      }
  }
}

spec fn is_swapped(finding: Finding, was: Finding, duplicate: Size, into: Size) -> Bool {
  match (finding, was) {
    (:caused(needs, causes), :caused(old_needs, old_causes)) => is_recounted(
      needs, old_needs, old_causes, duplicate, into,
    )
      and causes.size == old_causes.size
      and every i, cause in old_causes {
        causes[i] == if cause == duplicate { into } else { cause }
      }
    else => identical(finding, was)
  }
}

spec fn is_recounted(
  needs: Needs,
  was: Needs,
  causes: [Size],
  duplicate: Size,
  into: Size,
) -> Bool {
  if was is :at_least(count)
      and count == causes.size
      and causes.has(duplicate)
      and causes.has(into) {
    return needs is :at_least(lowered) and lowered == count - 1
  }

  needs == was
}

spec fn counts_allow_merge(events: [Event], duplicate: Size, into: Size) -> Bool {
  every event in events {
    if event.finding is :caused(:at_least(count), causes)
        and causes.has(duplicate)
        and causes.has(into) {
      count == 1 or count == causes.size
    }
  }
}

proof fn arranging_keeps_the_merge(
  tree: Tree,
  edited: [Event],
  arranged: Tree,
  duplicate: Size,
  into: Size,
) {
  require duplicate < tree.events.size, into < tree.events.size, duplicate != into
  require are_swapped(edited, tree.events, duplicate, into), are_copies(arranged.events, edited)
  require counts_allow_merge(tree.events, duplicate, into)
  claim is_merged(arranged.events, tree.events, tree.events[duplicate], tree.events[into].number)

  prove every event in arranged.events {
    every at, original in tree.events {
      if is_same(event, arranged.events, edited[at], edited)
          and not (at == into
            and is_higher_guess(tree.events[duplicate].finding, original.finding)) {
        meaning.is_redirected(
          event,
          arranged.events,
          original,
          tree.events,
          tree.events[duplicate].number,
          tree.events[into].number,
        )
      }
    }
  } by {
    redirects_one(tree, edited, arranged, duplicate, into, event, at)
  }
}

proof fn redirects_one(
  tree: Tree,
  edited: [Event],
  arranged: Tree,
  duplicate: Size,
  into: Size,
  event: Event,
  at: Size,
) {
  spec before = tree.events

  require duplicate < before.size, into < before.size, duplicate != into, at < before.size
  require are_swapped(edited, before, duplicate, into), counts_allow_merge(before, duplicate, into)
  require is_same(event, arranged.events, edited[at], edited)
  require not (at == into and is_higher_guess(before[duplicate].finding, before[at].finding))

  claim meaning.is_redirected(
    event,
    arranged.events,
    before[at],
    before,
    before[duplicate].number,
    before[into].number,
  )
}
