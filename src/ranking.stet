// How much risk each combination and each cause of a tree contributes.
import bitset { BitSet }
import ./combinations
import ./refusal { Refusal }
import ./risk { Risk }
import ./single_points { is_single_point }
import ./tree { Tree }

pub data Combination { causes: BitSet, likelihood: Risk }

pub data Ranking {
  combinations: List<Combination>,  // The likeliest is first.
  contributions: List<Risk>,        // For each event, the sum over the combinations that it's in.
  single_points: List<Size>,        // The positions of the single points of failure.
  total: Risk,                      // The sum over all the combinations.
}

// The product of the likelihoods of the events at these positions.
pub spec fn product_of(positions: [Size], likelihoods: [Risk?]) -> Risk? {
  last = positions.last() else return risk.certain
  times(try product_of(positions[..positions.size - 1], likelihoods), try try likelihoods.get(last))
}

// The sum of these combinations' likelihoods.
pub spec fn sum_of(ranked: [Combination]) -> Risk? {
  last = ranked.last() else return risk.zero
  plus(try sum_of(ranked[..ranked.size - 1]), last.likelihood)
}

// The same, for those that have the event at `at`.
pub spec fn sum_of_those_with(ranked: [Combination], at: Int) -> Risk? {
  last = ranked.last() else return risk.zero
  so_far = try sum_of_those_with(ranked[..ranked.size - 1], at)
  if last.causes.has(at) { plus(so_far, last.likelihood) } else { so_far }
}

// A recursive spec can only call code whose result is optional.
fn times(a: Risk, b: Risk) -> Risk? { a.times(b) }
fn plus(a: Risk, b: Risk) -> Risk? { a.plus(b) }

// Returns each event's likelihood, or none if it has causes.
pub fn likelihoods_in(tree: Tree) -> List<Risk?> {
  claim result.size == tree.events.size
  claim every at, event in tree.events {
    match event.finding {
      :guess(given) | :root(given, _) => result[at] == Risk.of(given)
      :caused(_, _) => result[at] is none
    }
  }

  tree.events.map(event => event.likelihood().map(each_one => Risk.of(each_one)))
}

pub fn Ranking.of(tree: Tree) -> Ranking {
  claim if succeeds {
    every i in 1..result.combinations.size {
      result.combinations[i - 1].likelihood >= result.combinations[i].likelihood
    }
  }

  claim if succeeds {
    sets = result.combinations.map(combination => combination.causes)
    combinations.explain(sets, tree.events, tree.top()) and combinations.none_contains_another(sets)
  }

  claim if succeeds { result.adds_up(likelihoods_in(tree)) }
  claim if succeeds { result.has_single_points_of(tree) }

  ranked = ranked_combinations(tree) catch _ { fail Refusal.too_complex }
  (contributions, total) = add_up(ranked, tree.events.size)
  points = single_points.among(tree, ranked.map(combination => combination.causes))
  Ranking { combinations: ranked, contributions, single_points: points, total }
}

// Whether its products and sums are those of these likelihoods.
pub spec fn Ranking.adds_up(self, likelihoods: [Risk?]) -> Bool {
  (every combination in @combinations {
    product_of(combination.causes.list(), likelihoods) == combination.likelihood
  })
    and sum_of(@combinations) == @total
    and @contributions.size == likelihoods.size
    and every at, contribution in @contributions {
      sum_of_those_with(@combinations, at) == contribution
    }
}

pub spec fn Ranking.has_single_points_of(self, tree: Tree) -> Bool {
  every at: Size { @single_points.has(at) == is_single_point(tree.events, at) }
}

fn ranked_combinations(tree: Tree) -> List<Combination> {
  claim if succeeds {
    every i in 1..result.size { result[i - 1].likelihood >= result[i].likelihood }
  }

  claim if succeeds {
    sets = result.map(combination => combination.causes)
    combinations.explain(sets, tree.events, tree.top()) and combinations.none_contains_another(sets)
  }

  claim if succeeds {
    every combination in result {
      product_of(combination.causes.list(), likelihoods_in(tree)) == combination.likelihood
    }
  }

  likelihoods = likelihoods_in(tree)
  var ranked = combinations.smallest(tree)
    .map(causes => Combination { causes, likelihood: product(causes.list(), likelihoods) })
  spec unsorted = ranked
  ranked.sort_with(
    (a, b) => a.likelihood > b.likelihood
      or (a.likelihood == b.likelihood and a.causes.count() < b.causes.count())
  )

  proof order_is_ignored(
    ranked.map(each_one => each_one.causes),
    unsorted.map(each_one => each_one.causes),
  )
  ranked
}

proof fn order_is_ignored(a: [BitSet], b: [BitSet]) {
  require is_permutation(a, b)
  claim if combinations.none_contains_another(b) { combinations.none_contains_another(a) }
  claim every failed: BitSet {
    combinations.any_has_failed(a, failed) == combinations.any_has_failed(b, failed)
  }
}

pub fn add_up(ranked: [Combination], event_count: Size) -> (List<Risk>, Risk) {
  claim sum_of(ranked) == result.1 and result.0.size == event_count
  claim every at, contribution in result.0 { sum_of_those_with(ranked, at) == contribution }

  var contributions = List.filled(event_count, risk.zero), total = risk.zero
  for done, combination in ranked {
    invariant sum_of(ranked[..done]) == total and contributions.size == event_count
    invariant every at, contribution in contributions {
      sum_of_those_with(ranked[..done], at) == contribution
    }

    total = total.plus(combination.likelihood)
    causes = combination.causes.list()
    for i, cause in causes {
      invariant every at, contribution in contributions {
        counted = if causes[..i].has(at) { done + 1 } else { done }
        sum_of_those_with(ranked[..counted], at) == contribution
      }

      prove not causes[..i].has(cause)
      contributions[cause] = contributions[cause].plus(combination.likelihood)
    }
  }

  (contributions, total)
}

pub fn product(causes: [Size], likelihoods: [Risk?]) -> Risk {
  claim product_of(causes, likelihoods) == result

  var so_far = risk.certain
  for done, at in causes {
    invariant product_of(causes[..done], likelihoods) == so_far

    so_far =
      so_far.times(likelihoods[at] else panic("a combination only has events with no causes"))
  }

  so_far
}

// Returns the positions of the unexplored causes, starting with the one that contributes the most
// risk.
pub fn Ranking.guesses(self, tree: Tree) -> List<Size> {
  require @contributions.size == tree.events.size
  claim every at: Size {
    result.has(at) == (at < tree.events.size and tree.events[at].finding is :guess(_))
  }

  claim every i in 0..result.size {
    every later in i..result.size { @contributions[result[i]] >= @contributions[result[later]] }
  }

  claim @is_riskiest_first(tree, result)

  @riskiest_first(tree, tree.positions_where(event => event.finding is :guess(_)))
}

pub fn Ranking.riskiest_first(self, tree: Tree, positions: [Size]) -> List<Size> {
  proved require every at in positions { at < tree.events.size and at < @contributions.size }
  claim is_permutation(result, positions)
  claim @is_riskiest_first(tree, result)

  largest_first(tree, @contributions, positions)
}

pub spec fn Ranking.is_riskiest_first(self, tree: Tree, positions: [Size]) -> Bool {
  is_largest_first(tree, @contributions, positions)
}

pub spec fn Ranking.goes_before(self, tree: Tree, a: Int, b: Int) -> Bool {
  is_ahead(tree, @contributions, a, b)
}

// Sorts events by their entries in `risks`. Of two that tie, the one that was named earlier is
// first.
pub fn largest_first(tree: Tree, risks: [Risk], positions: [Size]) -> List<Size> {
  proved require every at in positions { at < tree.events.size and at < risks.size }
  claim is_permutation(result, positions)
  claim is_largest_first(tree, risks, result)

  var sorted = positions.sorted_by(at => tree.events[at].number)
  sorted.sort_with((a, b) => risks[a] > risks[b])
  sorted
}

pub spec fn is_largest_first(tree: Tree, risks: [Risk], positions: [Size]) -> Bool {
  every later in 0..positions.size {
    every i in 0..later { is_ahead(tree, risks, positions[i], positions[later]) }
  }
}

// Whether the event at `a` has more risk than the one at `b`, or as much and was named no later.
pub spec fn is_ahead(tree: Tree, risks: [Risk], a: Int, b: Int) -> Bool {
  risks.get(a) is some(risk_of_a)
    and risks.get(b) is some(risk_of_b)
    and tree.events.get(a) is some(event_a)
    and tree.events.get(b) is some(event_b)
    and (risk_of_a > risk_of_b or (risk_of_a == risk_of_b and event_a.number <= event_b.number))
}

pub fn Ranking.share(self, at: Size) -> F64 { @contributions[at].share_of(@total) }

// The combinations can overlap, so their sum is only an upper bound on the unwanted event's
// likelihood. It's a close one when every cause is rare.
pub fn Ranking.upper_bound(self) -> Risk {
  if @total < risk.certain { @total } else { risk.certain }
}
