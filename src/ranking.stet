// How much risk each combination and each cause of a tree contributes.
import bitset { BitSet }
import ./combinations
import ./refusal { Refusal }
import ./risk { Risk }
import ./single_points { is_single_point }
import ./tally { Combination, product, product_of, Tally }
import ./tree { Tree }

pub data Ranking {
  tally: Tally,               // Its likeliest combination is first.
  single_points: List<Size>,  // The positions of the single points of failure.
}

// Returns each event's likelihood, or none if it has causes.
pub fn likelihoods_in(tree: Tree) -> List<Risk?> {
  claim result.size == tree.events.size
  claim every at, event in tree.events {
    match event.finding {
      :guess(given) | :root(given, _) => result[at] == Risk.of(given)
      :caused(_, _) => result[at] is none
    }
  }

  tree.events.map(event => event.likelihood().map(each_one => Risk.of(each_one)))
}

pub fn Ranking.of(tree: Tree) -> Ranking {
  claim if succeeds {
    every i in 1..result.tally.combinations.size {
      result.tally.combinations[i - 1].likelihood >= result.tally.combinations[i].likelihood
    }
  }

  claim if succeeds {
    sets = result.tally.combinations.map(combination => combination.causes)
    combinations.explain(sets, tree.events, tree.top()) and combinations.none_contains_another(sets)
  }

  claim if succeeds { result.tally.adds_up(likelihoods_in(tree)) }
  claim if succeeds { result.has_single_points_of(tree) }

  ranked = ranked_combinations(tree) catch _ { fail Refusal.too_complex }
  points = single_points.among(tree, ranked.map(combination => combination.causes))
  Ranking { tally: Tally.of(ranked, tree.events.size), single_points: points }
}

pub spec fn Ranking.has_single_points_of(self, tree: Tree) -> Bool {
  every at: Size { @single_points.has(at) == is_single_point(tree.events, at) }
}

fn ranked_combinations(tree: Tree) -> List<Combination> {
  claim if succeeds {
    every i in 1..result.size { result[i - 1].likelihood >= result[i].likelihood }
  }

  claim if succeeds {
    sets = result.map(combination => combination.causes)
    combinations.explain(sets, tree.events, tree.top()) and combinations.none_contains_another(sets)
  }

  claim if succeeds {
    every combination in result {
      product_of(combination.causes.list(), likelihoods_in(tree)) == combination.likelihood
    }
  }

  likelihoods = likelihoods_in(tree)
  var ranked = combinations.smallest(tree)
    .map(causes => Combination { causes, likelihood: product(causes.list(), likelihoods) })
  spec unsorted = ranked
  ranked.sort_with(
    (a, b) => a.likelihood > b.likelihood
      or (a.likelihood == b.likelihood and a.causes.count() < b.causes.count())
  )

  proof order_is_ignored(
    ranked.map(each_one => each_one.causes),
    unsorted.map(each_one => each_one.causes),
  )
  ranked
}

proof fn order_is_ignored(a: [BitSet], b: [BitSet]) {
  require is_permutation(a, b)
  claim if combinations.none_contains_another(b) { combinations.none_contains_another(a) }
  claim every failed: BitSet {
    combinations.any_has_failed(a, failed) == combinations.any_has_failed(b, failed)
  }
}

// Returns the positions of the unexplored causes, starting with the one that contributes the most
// risk.
pub fn Ranking.guesses(self, tree: Tree) -> List<Size> {
  require @tally.contributions.size == tree.events.size
  claim every at: Size {
    result.has(at) == (at < tree.events.size and tree.events[at].finding is :guess(_))
  }

  claim is_largest_first(tree, @tally.contributions, result)

  guessed = tree.positions_where(event => event.finding is :guess(_))
  largest_first(tree, @tally.contributions, guessed)
}

// Sorts events by their entries in `risks`. Of two that tie, the one that was named earlier is
// first.
pub fn largest_first(tree: Tree, risks: [Risk], positions: [Size]) -> List<Size> {
  proved require every at in positions { at < tree.events.size and at < risks.size }
  claim is_permutation(result, positions)
  claim is_largest_first(tree, risks, result)

  var sorted = positions.sorted_by(at => tree.events[at].number)
  sorted.sort_with((a, b) => risks[a] > risks[b])
  sorted
}

pub spec fn is_largest_first(tree: Tree, risks: [Risk], positions: [Size]) -> Bool {
  every later in 0..positions.size {
    every i in 0..later { is_ahead(tree, risks, positions[i], positions[later]) }
  }
}

// Whether the event at `a` has more risk than the one at `b`, or as much and was named no later.
pub spec fn is_ahead(tree: Tree, risks: [Risk], a: Int, b: Int) -> Bool {
  risks.get(a) is some(risk_of_a)
    and risks.get(b) is some(risk_of_b)
    and tree.events.get(a) is some(event_a)
    and tree.events.get(b) is some(event_b)
    and (risk_of_a > risk_of_b or (risk_of_a == risk_of_b and event_a.number <= event_b.number))
}
