// Why an answer is still there once the events have been arranged.
part of answers

proof fn arranging_keeps_the_answer(
  tree: Tree,
  edited: [Event],
  arranged: Tree,
  at: Size,
  answer: Answer,
  first_new: Int,
) {
  require at < tree.events.size <= edited.size, numbers_differ(edited)
  require every i, event in tree.events {
    identical(
      edited[i],
      if i == at {
        Event { ..event, finding: edited[i].finding, response: edited[i].response }
      } else {
        event
      },
    )
  }

  require is_carried_over(edited[at].response, tree.events[at], edited[at].finding)
  require every added in tree.events.size..edited.size {
    edited[added].number >= first_new and edited[added].response is none
  }

  require records(edited[at], edited, answer, first_new)
  require are_copies(arranged.events, edited)
  require arranged.events[arranged.top()].number == tree.events[tree.top()].number
  claim is_answered(arranged.events, tree.events, at, answer, first_new)

  rearranging.keeps_those_above(tree, edited, arranged, at, at)
  prove every event in arranged.events {
    every original in edited {
      if event.number == original.number { is_same(event, arranged.events, original, edited) }
    }
  }

  prove every event in arranged.events {
    every i, original in tree.events {
      if i != at and event.number == original.number {
        is_same(event, arranged.events, original, tree.events)
      }
    }
  }

  prove every event in arranged.events {
    if is_same(event, arranged.events, edited[at], edited) {
      records(event, arranged.events, answer, first_new)
    }
  }
}
