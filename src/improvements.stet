// What each response with a figure saves.
import bitset { BitSet }
import ./outlook { Outlook }
import ./ranking
import ./risk { Risk }
import ./tree { Event, Tree }

// `saves` is how far the sum over all the combinations would rise without the response to the event
// at `at`.
pub data Improvement { at: Size, saves: Risk }

pub spec fn has_figure_that_counts(events: [Event], at: Int) -> Bool {
  events.get(at) is some(event)
    and event.finding is not :caused(_, _)
    and event.response?.figure is not none
}

// Returns one for each cause whose figure counts, starting with the largest saving. Of two that
// tie, the one that was named earlier is first.
pub fn ranked(tree: Tree, after: Outlook) -> List<Improvement> {
  claim every at: Size {
    has_figure_that_counts(tree.events, at) == any listed in result { listed.at == at }
  }

  claim every later in 0..result.size {
    every i in 0..later {
      result[i].saves > result[later].saves
        or (result[i].saves == result[later].saves
          and tree.events[result[i].at].number <= tree.events[result[later].at].number)
    }
  }

  var found = tree
    .positions_where(event => event.likelihood() is not none and event.response?.figure is not none)
    .sorted_by(at => tree.events[at].number)
    .map(at => Improvement { at, saves: saving(tree, after, at) })
  found.sort_with((a, b) => a.saves > b.saves)
  found
}

// Each combination that has a cause grows in proportion to it. Working out the whole sum again for
// each cause would take seconds, and subtracting two sums would lose a small saving to rounding.
fn saving(tree: Tree, after: Outlook, at: Size) -> Risk {
  today = Risk.of(tree.events[at].likelihood() else panic("it has no causes"))
  left = after.likelihoods[at] else panic("it has no causes")
  if left == risk.zero { return risk_if_restored(after, at, today) }

  after.contributions[at].times_ratio(today.minus(left), left)
}

// Returns what a cause that's designed out would contribute at this likelihood. A combination with
// another such cause would still be 0, so each is multiplied out for at most one of its causes.
fn risk_if_restored(after: Outlook, at: Size, likelihood: Risk) -> Risk {
  var likelihoods = copy after.likelihoods, still_out = BitSet.new(), total = risk.zero
  likelihoods[at] = likelihood
  for other, left in likelihoods {
    if left == risk.zero { still_out.add(other) }
  }

  for combination in after.combinations {
    if combination.causes.has(at) and not combination.causes.has_any(still_out) {
      total = total.plus(ranking.product(combination.causes.list(), likelihoods))
    }
  }

  total
}
