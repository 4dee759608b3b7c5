// What each kind of edit has to do to a tree, for the claims of review.stet and of the edits that
// it calls. Positions change with every edit, so events are matched by their numbers.
//
// Most only have to describe the events that are left. A Tree has just those that lead to its
// last event, so that event and the causes of each settle which those are.
import ./answers { Answer, Cause }
import ./tree { are_copies, Event, Finding, is_same, lists, Needs, Response }

// Whether `after` is `before` with this answer for the event at `at`, and no other change. New
// events are numbered from `first_new`.
pub spec fn is_answered(
  after: [Event],
  before: [Event],
  at: Int,
  answer: Answer,
  first_new: Int,
) -> Bool {
  if not 0 <= at < before.size or not has_same_failure(after, before) { return false }
  asked = before[at]
  if answer is :same_as(into) { return is_merged(after, before, asked, into) }

  (any event in after { event.number == asked.number }) and every event in after {
    if event.number == asked.number {
      event.name == asked.name
        and is_carried_over(event.response, asked, event.finding)
        and records(event, after, answer, first_new)
    } else {
      (event.number >= first_new and event.response is none)
        or any original in before { is_same(event, after, original, before) }
    }
  }
}

// Whether `response` is that of `source`, on an event with this finding. It loses its figure just
// if the event has a likelihood, and `source` had a lower one or none.
pub spec fn is_carried_over(response: Response?, source: Event, finding: Finding) -> Bool {
  if finding is :caused(_, _) or is_no_likelier(finding, source.finding) {
    identical(response, source.response)
  } else {
    response?.text == source.response?.text and response?.figure is none
  }
}

// Whether an answer for the event numbered `answered` has lost no work, except that of the events
// in `drop`.
pub spec fn keeps_work(
  after: [Event],
  before: [Event],
  answered: Int,
  answer: Answer,
  drop: [Int],
) -> Bool {
  every original in before {
    drop.has(original.number) or work_survives(original, after, before, answered, answer)
  }
}

// Whether `original` is still there, or was a guess with no response, or was a guess whose response
// a merge has moved, with or without its figure.
pub spec fn work_survives(
  original: Event,
  after: [Event],
  before: [Event],
  answered: Int,
  answer: Answer,
) -> Bool {
  if any event in after { event.number == original.number } { return true }
  if original.finding is not :guess(_) { return false }
  original.response is none
    or (original.number == answered
      and answer is :same_as(into)
      and lacks_response(before, into)
      and any event in after {
        event.number == into and event.response?.text == original.response?.text
      })
}

// The harm to rule out: a figure counts for a cause that's likelier than the one it was given for.
// So each figure that counts must have counted before, for a cause that was at least as likely.
// That was the same event, unless this one had no response.
pub spec fn has_no_stale_figure(after: [Event], before: [Event]) -> Bool {
  every event in after {
    if event.finding is not :caused(_, _) and event.response?.figure is not none {
      any source in before {
        identical(event.response, source.response)
          and is_no_likelier(event.finding, source.finding)
          and (source.number == event.number or lacks_response(before, event.number))
      }
    }
  }
}

// Whether both have a likelihood, and the first is at most the second.
spec fn is_no_likelier(finding: Finding, other: Finding) -> Bool {
  finding is :guess(now) | :root(now, _) and other is :guess(was) | :root(was, _) and now <= was
}

spec fn lacks_response(events: [Event], number: Int) -> Bool {
  any event in events { event.number == number and event.response is none }
}

// The harm to rule out: a merge of two guesses lowers the risk, though nobody has examined either.
pub spec fn lowers_no_guess(
  after: [Event],
  before: [Event],
  answered: Int,
  answer: Answer,
) -> Bool {
  :same_as(into) = answer else return true
  merged = before.filter(event => event.number == answered or event.number == into)
  if every original in merged { original.finding is :guess(_) } {
    every event in after {
      if event.number == into {
        every original in merged { is_no_likelier(original.finding, event.finding) }
      }
    }
  }
}

// Whether the two lists have the same events, and end in the same one.
pub spec fn is_rearranged(after: [Event], before: [Event]) -> Bool {
  has_same_failure(after, before) and are_copies(after, before) and every original in before {
    any event in after { event.number == original.number }
  }
}

spec fn has_same_failure(after: [Event], before: [Event]) -> Bool {
  after.size > 0
    and before.size > 0
    and after[after.size - 1].number == before[before.size - 1].number
}

pub spec fn records(event: Event, events: [Event], answer: Answer, first_new: Int) -> Bool {
  match answer {
    :guess(likelihood) => identical(event.finding, :guess(likelihood))
    :root(likelihood, evidence) => identical(event.finding, :root(likelihood, evidence))
    :caused(needs, causes) => event.finding is :caused(recorded, positions)
      and recorded == needs
      and (every cause in causes {
        any at in positions { at < events.size and is_meant(events[at], cause, first_new) }
      })
      and every at in positions {
        at < events.size and any cause in causes { is_meant(events[at], cause, first_new) }
      }
    :same_as(_) => false
  }
}

pub spec fn is_meant(event: Event, cause: Cause, first_new: Int) -> Bool {
  match cause {
    :existing(number) => event.number == number and number < first_new
    :new(name, likelihood) => event.number >= first_new
      and event.name == name
      and identical(event.finding, :guess(likelihood))
      and event.response is none
  }
}

// Whether the event numbered `into` has taken the place of `duplicate` in every branch, and has
// taken its response if it had none, and its guess if that was the higher of two.
pub spec fn is_merged(after: [Event], before: [Event], duplicate: Event, into: Int) -> Bool {
  every event in after {
    any original in before {
      event.number == original.number
        and event.name == original.name
        and (if event.number == into {
          has_merged_response(event, original, duplicate)
        } else {
          identical(event.response, original.response)
        })
        and if event.number == into and is_higher_guess(duplicate.finding, original.finding) {
          identical(event.finding, duplicate.finding)
        } else {
          is_redirected(event, after, original, before, duplicate.number, into)
        }
    }
  }
}

pub spec fn has_merged_response(event: Event, original: Event, duplicate: Event) -> Bool {
  source = if original.response is none { duplicate } else { original }
  is_carried_over(event.response, source, event.finding)
}

pub spec fn is_higher_guess(finding: Finding, other: Finding) -> Bool {
  finding is :guess(higher) and other is :guess(lower) and higher > lower
}

pub spec fn is_redirected(
  event: Event,
  after: [Event],
  original: Event,
  before: [Event],
  duplicate: Int,
  into: Int,
) -> Bool {
  match (event.finding, original.finding) {
    (:caused(needs, causes), :caused(old_needs, old_causes)) => needs_as_much(
      needs, old_needs, old_causes, before, duplicate, into,
    )
      and (every at in causes {
        any old_at in old_causes { stands_for(after, at, before, old_at, duplicate, into) }
      })
      and every old_at in old_causes {
        any at in causes { stands_for(after, at, before, old_at, duplicate, into) }
      }
    else => identical(event.finding, original.finding)
  }
}

// Whether an event needs what it did. If two of the causes that it counts have become one, it must
// have needed one or all of them, since no count between those has a meaning that's sure to stay.
pub spec fn needs_as_much(
  needs: Needs,
  old_needs: Needs,
  old_causes: [Size],
  before: [Event],
  duplicate: Int,
  into: Int,
) -> Bool {
  has_both = lists(old_causes, before, duplicate) and lists(old_causes, before, into)
  if old_needs is :at_least(old_count) and old_count != 1 and has_both {
    return old_count == old_causes.size and needs is :at_least(count) and count == old_count - 1
  }

  needs == old_needs
}

spec fn stands_for(
  after: [Event],
  at: Size,
  before: [Event],
  old_at: Size,
  duplicate: Int,
  into: Int,
) -> Bool {
  at < after.size
    and old_at < before.size
    and after[at].number
      == if before[old_at].number == duplicate { into } else { before[old_at].number }
}
