// What each response with a figure saves.
import bitset { BitSet }
import ./outlook { Outlook }
import ./ranking
import ./risk { Risk }
import ./tally
import ./tree { Event, Tree }

pub data Improvements {
  // For each event, how far the sum over all the combinations would rise without its response.
  savings: List<Risk>,
  ranked: List<Size>,  // The positions of the causes whose figures count, largest saving first.
}

pub fn Improvements.of(tree: Tree, after: Outlook) -> Improvements {
  claim every at: Size {
    result.ranked.has(at) == has_figure_that_counts(tree.events, at)
  }

  claim result.savings.size == tree.events.size
    and ranking.is_largest_first(tree, result.savings, result.ranked)

  counted = tree.positions_where(
    event => event.likelihood() is not none and event.response?.figure is not none
  )
  var savings = List.filled(tree.events.size, risk.zero)
  for at in counted { savings[at] = saving(tree, after, at) }
  ranked = ranking.largest_first(tree, savings, counted)
  Improvements { savings, ranked }
}

spec fn has_figure_that_counts(events: [Event], at: Int) -> Bool {
  events.get(at) is some(event)
    and event.finding is not :caused(_, _)
    and event.response?.figure is not none
}

// Each combination that has a cause grows in proportion to it. Working out the whole sum again for
// each cause would take seconds, and subtracting two sums would lose a small saving to rounding.
fn saving(tree: Tree, after: Outlook, at: Size) -> Risk {
  today = Risk.of(tree.events[at].likelihood() else panic("it has no causes"))
  left = after.likelihoods[at] else panic("it has no causes")
  if left == risk.zero { return risk_if_restored(after, at, today) }

  after.tally.contributions[at].times_ratio(today.minus(left), left)
}

// Returns what a cause that's designed out would contribute at this likelihood. A combination with
// another such cause would still be 0, so each is multiplied out for at most one of its causes.
fn risk_if_restored(after: Outlook, at: Size, likelihood: Risk) -> Risk {
  var likelihoods = copy after.likelihoods, still_out = BitSet.new(), total = risk.zero
  likelihoods[at] = likelihood
  for other, left in likelihoods {
    if left == risk.zero { still_out.add(other) }
  }

  for combination in after.tally.combinations {
    if combination.causes.has(at) and not combination.causes.has_any(still_out) {
      total = total.plus(tally.product(combination.causes.list(), likelihoods))
    }
  }

  total
}
