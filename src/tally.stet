// The risk in a list of combinations. A Ranking has today's, and an Outlook has what the responses
// leave.
import bitset { BitSet }
import ./risk { Risk }

pub data Combination { causes: BitSet, likelihood: Risk }

pub data Tally {
  combinations: List<Combination>,
  contributions: List<Risk>,  // For each event, the sum over the combinations that it's in.
  total: Risk,                // The sum over all the combinations.
}

pub fn Tally.of(take ranked: List<Combination>, event_count: Size) -> Tally {
  claim identical(result.combinations, ranked)
  claim sum_of(ranked) == result.total and result.contributions.size == event_count
  claim every at, contribution in result.contributions {
    sum_of_those_with(ranked, at) == contribution
  }

  var contributions = List.filled(event_count, risk.zero), total = risk.zero
  for done, combination in ranked {
    invariant sum_of(ranked[..done]) == total and contributions.size == event_count
    invariant every at, contribution in contributions {
      sum_of_those_with(ranked[..done], at) == contribution
    }

    total = total.plus(combination.likelihood)
    causes = combination.causes.list()
    for i, cause in causes {
      invariant every at, contribution in contributions {
        counted = if causes[..i].has(at) { done + 1 } else { done }
        sum_of_those_with(ranked[..counted], at) == contribution
      }

      prove not causes[..i].has(cause)
      contributions[cause] = contributions[cause].plus(combination.likelihood)
    }
  }

  Tally { combinations: ranked, contributions, total }
}

pub fn Tally.share(self, at: Size) -> F64 { @contributions[at].share_of(@total) }

// The combinations can overlap, so their sum is only an upper bound on the unwanted event's
// likelihood. It's a close one when every cause is rare.
pub fn Tally.upper_bound(self) -> Risk { min(@total, risk.certain) }

pub fn product(causes: [Size], likelihoods: [Risk?]) -> Risk {
  claim product_of(causes, likelihoods) == result

  var so_far = risk.certain
  for done, at in causes {
    invariant product_of(causes[..done], likelihoods) == so_far

    so_far =
      so_far.times(likelihoods[at] else panic("a combination only has events with no causes"))
  }

  so_far
}

// Whether its products and sums are those of these likelihoods.
pub spec fn Tally.adds_up(self, likelihoods: [Risk?]) -> Bool {
  (every combination in @combinations {
    product_of(combination.causes.list(), likelihoods) == combination.likelihood
  })
    and sum_of(@combinations) == @total
    and @contributions.size == likelihoods.size
    and every at, contribution in @contributions {
      sum_of_those_with(@combinations, at) == contribution
    }
}

// The product of the likelihoods of the events at these positions.
pub spec fn product_of(positions: [Size], likelihoods: [Risk?]) -> Risk? {
  last = positions.last() else return risk.certain
  times(try product_of(positions[..positions.size - 1], likelihoods), try try likelihoods.get(last))
}

// The sum of these combinations' likelihoods.
pub spec fn sum_of(ranked: [Combination]) -> Risk? {
  last = ranked.last() else return risk.zero
  plus(try sum_of(ranked[..ranked.size - 1]), last.likelihood)
}

// The same, for those that have the event at `at`.
pub spec fn sum_of_those_with(ranked: [Combination], at: Int) -> Risk? {
  last = ranked.last() else return risk.zero
  so_far = try sum_of_those_with(ranked[..ranked.size - 1], at)
  if last.causes.has(at) { plus(so_far, last.likelihood) } else { so_far }
}

// A recursive spec can only call code whose result is optional.
fn times(a: Risk, b: Risk) -> Risk? { a.times(b) }
fn plus(a: Risk, b: Risk) -> Risk? { a.plus(b) }
