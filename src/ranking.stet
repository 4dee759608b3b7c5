// How much risk each combination and each cause of a tree contributes.
import bitset { BitSet }
import ./combinations
import ./risk { Risk }
import ./tree { Tree }

pub data Combination { causes: BitSet, likelihood: Risk }

pub data Ranking {
  combinations: List<Combination>,  // The likeliest is first.
  contributions: List<Risk>,        // For each event, the sum over the combinations that it's in.
  total: Risk,                      // The sum over all the combinations.
}

pub fn Ranking.of(tree: Tree) -> Ranking {
  claim if succeeds {
    every i in 1..result.combinations.size {
      result.combinations[i - 1].likelihood >= result.combinations[i].likelihood
    }
  }

  claim if succeeds {
    sets = result.combinations.map(combination => combination.causes)
    combinations.explain(sets, tree.events, tree.top()) and combinations.none_contains_another(sets)
  }

  likelihoods = tree.events.map(event => event.likelihood().map(each_one => Risk.of(each_one)))
  var ranked = combinations.smallest(tree)
    .map(causes => Combination { causes, likelihood: product(causes, likelihoods) })
  ranked.sort_with(
    (a, b) => a.likelihood > b.likelihood
      or (a.likelihood == b.likelihood and a.causes.count() < b.causes.count())
  )

  var contributions = List.filled(tree.events.size, risk.zero), total = risk.zero
  for combination in ranked {
    total = total.plus(combination.likelihood)
    for at in combination.causes.iter() {
      contributions[at] = contributions[at].plus(combination.likelihood)
    }
  }

  Ranking { combinations: ranked, contributions, total }
}

fn product(causes: BitSet, likelihoods: [Risk?]) -> Risk {
  var so_far = risk.certain
  for at in causes.iter() {
    so_far =
      so_far.times(likelihoods[at] else panic("a combination only has events with no causes"))
  }

  so_far
}

// Returns the positions of the unexplored causes, starting with the one that contributes the most
// risk.
pub fn Ranking.guesses(self, tree: Tree) -> List<Size> {
  require @contributions.size == tree.events.size
  claim every at: Size {
    result.has(at) == (at < tree.events.size and tree.events[at].finding is :guess(_))
  }

  claim every i in 0..result.size {
    every later in i..result.size { @contributions[result[i]] >= @contributions[result[later]] }
  }

  @riskiest_first(tree, tree.positions_where(event => event.finding is :guess(_)))
}

// Of two events that tie, the one that was named earlier is first.
pub fn Ranking.riskiest_first(self, tree: Tree, positions: [Size]) -> List<Size> {
  var sorted = positions.sorted_by(at => tree.events[at].number)
  sorted.sort_with((a, b) => @contributions[a] > @contributions[b])
  sorted
}

pub fn Ranking.share(self, at: Size) -> F64 { @contributions[at].share_of(@total) }

// The combinations can overlap, so their sum is only an upper bound on the unwanted event's
// likelihood. It's a close one when failures are rare.
pub fn Ranking.upper_bound(self) -> Risk {
  if @total < risk.certain { @total } else { risk.certain }
}
