// Why an edit to a tree's events is still there once they've been arranged.
part of answers

proof fn arranging_keeps_the_answer(
  tree: Tree,
  edited: [Event],
  arranged: Tree,
  at: Size,
  answer: Answer,
  first_new: Int,
) {
  require at < tree.events.size <= edited.size, numbers_differ(edited)
  require every i, event in tree.events {
    identical(
      edited[i],
      if i == at {
        Event { ..event, finding: edited[i].finding, response: edited[i].response }
      } else {
        event
      },
    )
  }

  require is_carried_over(edited[at].response, tree.events[at], edited[at].finding)
  require every added in tree.events.size..edited.size {
    edited[added].number >= first_new and edited[added].response is none
  }

  require records(edited[at], edited, answer, first_new)
  require are_copies(arranged.events, edited)
  require arranged.events[arranged.top()].number == tree.events[tree.top()].number
  claim is_answered(arranged.events, tree.events, at, answer, first_new)

  rearranging.keeps_those_above(tree, edited, arranged, at, at)
  prove every event in arranged.events {
    every original in edited {
      if event.number == original.number { is_same(event, arranged.events, original, edited) }
    }
  }

  prove every event in arranged.events {
    every i, original in tree.events {
      if i != at and event.number == original.number {
        is_same(event, arranged.events, original, tree.events)
      }
    }
  }

  prove every event in arranged.events {
    if is_same(event, arranged.events, edited[at], edited) {
      records(event, arranged.events, answer, first_new)
    }
  }
}

proof fn arranging_keeps_the_merge(
  tree: Tree,
  edited: [Event],
  arranged: Tree,
  duplicate: Size,
  into: Size,
) {
  require duplicate < tree.events.size, into < tree.events.size, duplicate != into
  require are_swapped(edited, tree.events, duplicate, into), are_copies(arranged.events, edited)
  require counts_allow_merge(tree.events, duplicate, into)
  claim is_merged(arranged.events, tree.events, tree.events[duplicate], tree.events[into].number)

  prove every event in arranged.events {
    every at, original in tree.events {
      if is_same(event, arranged.events, edited[at], edited)
          and not (at == into
            and is_higher_guess(tree.events[duplicate].finding, original.finding)) {
        meaning.is_redirected(
          event,
          arranged.events,
          original,
          tree.events,
          tree.events[duplicate].number,
          tree.events[into].number,
        )
      }
    }
  } by {
    redirects_one(tree, edited, arranged, duplicate, into, event, at)
  }
}

proof fn redirects_one(
  tree: Tree,
  edited: [Event],
  arranged: Tree,
  duplicate: Size,
  into: Size,
  event: Event,
  at: Size,
) {
  spec before = tree.events

  require duplicate < before.size, into < before.size, duplicate != into, at < before.size
  require are_swapped(edited, before, duplicate, into), counts_allow_merge(before, duplicate, into)
  require is_same(event, arranged.events, edited[at], edited)
  require not (at == into and is_higher_guess(before[duplicate].finding, before[at].finding))

  claim meaning.is_redirected(
    event,
    arranged.events,
    before[at],
    before,
    before[duplicate].number,
    before[into].number,
  )
}
