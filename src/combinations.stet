// The smallest combinations of causes that produce a failure, which are also called minimal cut
// sets. A combination is a set of positions in a tree.
import bitset { BitSet }
import ./tree { Event, happens, how_many_happen, Tree }

// The number of combinations can double with every few events, so the search has limits. Past them
// it fails, since a partial list would hide ways to fail. A step is a comparison of two sets.
// Each report searches again, so a stored tree must never come to need more steps or room.
pub data Budget { max_combinations: Int = 5_000, steps: Int = 60_000_000 }

// The upgrade of stored reviews runs this search too, so it has a failure of its own. An edit turns
// that into `Refusal.too_complex`.
pub data TooManyCombinations {}

const steps_to_copy = 20

pub spec fn contains(larger: BitSet, smaller: BitSet) -> Bool {
  every at: Int {
    if smaller.has(at) { larger.has(at) }
  }
}

pub spec fn any_has_failed(combinations: [BitSet], failed: BitSet) -> Bool {
  any combination in combinations { contains(failed, combination) }
}

pub spec fn none_contains_another(combinations: [BitSet]) -> Bool {
  every i, larger in combinations {
    every j, smaller in combinations {
      if i != j { not contains(larger, smaller) }
    }
  }
}

// Whether the event at `at` happens exactly when all of one of the combinations has failed.
pub spec fn explain(combinations: [BitSet], events: [Event], at: Int) -> Bool {
  every failed: BitSet {
    any_has_failed(combinations, failed) == happens(events, at, failed)
  }
}

pub fn smallest(tree: Tree, limits: Budget = Budget {}) -> List<BitSet> {
  claim if succeeds {
    explain(result, tree.events, tree.top()) and none_contains_another(result)
  }

  var found = List<List<BitSet>>(), budget = limits
  for at, event in tree.events {
    invariant every earlier, combinations in found {
      explain(combinations, tree.events, earlier) and none_contains_another(combinations)
    }

    found.push(match event.finding {
      :caused(:any_one, causes) => for_any_one(causes, found, edit budget)
      :caused(:all_together, causes) => for_all_together(causes, found, edit budget)
      :caused(:at_least(count), causes) => {
        proof counts_agree(tree.events, at, causes, found)
        for_at_least(count, causes, found, edit budget)
      }
      :guess(_) | :root(_, _) => [BitSet.of([at])]
    })
  }

  found[tree.top()]
}

// How many of these causes have a combination that has failed.
spec fn how_many_failed(causes: [Size], found: [List<BitSet>], failed: BitSet) -> Int {
  causes.count(cause => cause < found.size and any_has_failed(found[cause], failed))
}

proof fn counts_agree(events: [Event], at: Size, causes: [Size], found: [List<BitSet>]) {
  require found.size == at,
    every earlier, combinations in found { explain(combinations, events, earlier) }
  claim every failed: BitSet {
    how_many_happen(events, at, causes, failed) == how_many_failed(causes, found, failed)
  }
}

// The harm that `smallest` must never do, whatever its method: list a combination that's harmless,
// or one with a cause to spare.
pub proof fn each_is_enough_and_none_can_shrink(
  tree: Tree,
  combinations: [BitSet],
  index: Size,
  part: BitSet,
) {
  require explain(combinations, tree.events, tree.top()), none_contains_another(combinations)
  require index < combinations.size
  require contains(combinations[index], part)

  claim happens(tree.events, tree.top(), part) == contains(part, combinations[index])
}

fn for_any_one(causes: [Size], found: [List<BitSet>], edit budget: Budget) -> List<BitSet> {
  proved require every cause in causes {
    cause < found.size and none_contains_another(found[cause])
  }

  claim if succeeds { none_contains_another(result) }
  claim if succeeds {
    every failed: BitSet {
      any_has_failed(result, failed) == any cause in causes { any_has_failed(found[cause], failed) }
    }
  }

  var combinations = List<BitSet>()
  for cause in causes {
    combinations = either(combinations, found[cause], edit budget)
  }

  combinations
}

fn for_all_together(causes: [Size], found: [List<BitSet>], edit budget: Budget) -> List<BitSet> {
  proved require every cause in causes {
    cause < found.size and none_contains_another(found[cause])
  }

  claim if succeeds { none_contains_another(result) }
  claim if succeeds {
    every failed: BitSet {
      any_has_failed(result, failed)
        == every cause in causes { any_has_failed(found[cause], failed) }
    }
  }

  var combinations: List<BitSet> = [BitSet.new()]
  for cause in causes { combinations = both(combinations, found[cause], edit budget) }

  combinations
}

fn for_at_least(
  count: Int,
  causes: [Size],
  found: [List<BitSet>],
  edit budget: Budget,
) -> List<BitSet> {
  proved require 1 <= count <= causes.size
  proved require every cause in causes {
    cause < found.size and none_contains_another(found[cause])
  }

  claim if succeeds { none_contains_another(result) }
  claim if succeeds {
    every failed: BitSet {
      any_has_failed(result, failed) == (how_many_failed(causes, found, failed) >= count)
    }
  }

  // These two then have the same order and limits as the answers that say the same.
  if count == 1 { return for_any_one(causes, found, edit budget) }
  if count == causes.size { return for_all_together(causes, found, edit budget) }

  // ways[n] has the smallest ways for at least n of the causes so far to happen.
  var ways = List.filled(count + 1, List<BitSet>())
  ways[0] = [BitSet.new()]
  for done, cause in causes {
    invariant every n in max(count - (causes.size - done), 0)..count + 1 {
      every failed: BitSet {
        any_has_failed(ways[n], failed) == (how_many_failed(causes[..done], found, failed) >= n)
      }
    }

    // Leave out any n that the remaining causes can't bring up to `count`. Otherwise 19 of 20 would
    // have to list the 184,756 ways for 10 of them to happen.
    remaining = causes.size - done - 1
    count_in(
      edit ways,
      found[cause],
      max(count - remaining, 1),
      min(done + 1, count) + 1,
      edit budget,
    )
  }

  ways[count]
}

// Counts one more cause, which has these combinations, in `ways[from..to]`.
fn count_in(
  edit ways: List<List<BitSet>>,
  of_cause: [BitSet],
  from: Int,
  to: Int,
  edit budget: Budget,
) {
  proved require 1 <= from <= to <= ways.size, none_contains_another(of_cause)
  proved require every some_ways in ways { none_contains_another(some_ways) }
  claim if succeeds { is_counted_in(ways, old ways, of_cause, from, to) }

  for n in reverse from..to {
    with_this_one = both(ways[n - 1], of_cause, edit budget)
    ways[n] = either(ways[n], with_this_one, edit budget)
  }
}

spec fn is_counted_in(
  ways: [List<BitSet>],
  before: [List<BitSet>],
  of_cause: [BitSet],
  from: Int,
  to: Int,
) -> Bool {
  ways.size == before.size and every n, some_ways in ways {
    none_contains_another(some_ways) and every failed: BitSet {
      any_has_failed(some_ways, failed)
        == (any_has_failed(before[n], failed)
          or (max(from, 1) <= n < to
            and any_has_failed(before[n - 1], failed)
            and any_has_failed(of_cause, failed)))
    }
  }
}

// Returns the smallest ways for one of `left` or one of `right` to fail.
fn either(left: [BitSet], right: [BitSet], edit budget: Budget) -> List<BitSet> {
  proved require none_contains_another(left) and none_contains_another(right)
  claim if succeeds { none_contains_another(result) }
  claim if succeeds {
    every failed: BitSet {
      any_has_failed(result, failed)
        == (any_has_failed(left, failed) or any_has_failed(right, failed))
    }
  }

  budget.spend(steps_to_copy * (left.size + right.size))
  new = split(right, by: left, edit budget).rest
  kept = split(left, by: new, edit budget).rest
  budget.check_room(kept.size + new.size)
  kept + new
}

// Returns the smallest ways for one of `left` and one of `right` to fail together.
fn both(left: [BitSet], right: [BitSet], edit budget: Budget) -> List<BitSet> {
  proved require none_contains_another(left) and none_contains_another(right)
  claim if succeeds { none_contains_another(result) }
  claim if succeeds {
    every failed: BitSet {
      any_has_failed(result, failed)
        == (any_has_failed(left, failed) and any_has_failed(right, failed))
    }
  }

  budget.spend(steps_to_copy * (left.size + right.size))
  if not causes_in(left).has_any(causes_in(right)) { return every_pair(left, right, edit budget) }

  // Where branches share causes, many a combination of one side is enough for both, and needs no
  // partner.
  (of_left, of_right) = (split(left, by: right, edit budget), split(right, by: left, edit budget))
  var combinations = either(of_left.covered, of_right.covered, edit budget)
  add_pairs(edit combinations, of_left.rest, of_right.rest, edit budget)
  combinations
}

fn add_pairs(
  edit combinations: List<BitSet>,
  left: [BitSet],
  right: [BitSet],
  edit budget: Budget,
) {
  proved require none_contains_another(combinations)
  claim none_contains_another(combinations)
  claim if succeeds {
    every failed: BitSet {
      any_has_failed(combinations, failed)
        == (any_has_failed(old combinations, failed)
          or (any_has_failed(left, failed) and any_has_failed(right, failed)))
    }
  }

  for i, first in left {
    for j, second in right {
      invariant every failed: BitSet {
        any_has_failed(combinations, failed)
          == (any_has_failed(old combinations, failed)
            or (any_has_failed(left[..i], failed) and any_has_failed(right, failed))
            or (contains(failed, first) and any_has_failed(right[..j], failed)))
      }

      add(edit combinations, union(first, second), edit budget)
    }
  }
}

// The same as `both`, for two sides that share no cause. No pair can then contain another, so none
// have to be compared.
fn every_pair(left: [BitSet], right: [BitSet], edit budget: Budget) -> List<BitSet> {
  proved require none_contains_another(left) and none_contains_another(right)
  proved require every first in left {
    every second in right { are_apart(first, second) }
  }

  claim if succeeds { none_contains_another(result) }
  claim if succeeds {
    every failed: BitSet {
      any_has_failed(result, failed)
        == (any_has_failed(left, failed) and any_has_failed(right, failed))
    }
  }

  count = Size.of(i128(left.size) * right.size) else fail TooManyCombinations {}
  budget.check_room(count)
  budget.spend(steps_to_copy * count)
  var pairs = List<BitSet>()
  for i, first in left {
    invariant none_contains_another(pairs)
    invariant every pair in pairs {
      every later in i..left.size { not contains(pair, left[later]) }
    }

    invariant every pair in pairs {
      any earlier in 0..i { contains(pair, left[earlier]) }
    }

    invariant every failed: BitSet {
      any_has_failed(pairs, failed)
        == (any_has_failed(left[..i], failed) and any_has_failed(right, failed))
    }

    pairs.append(with_each(first, right))
  }

  pairs
}

fn with_each(first: BitSet, right: [BitSet]) -> List<BitSet> {
  claim result.size == right.size
  claim every j, pair in result {
    every at: Int { pair.has(at) == (first.has(at) or right[j].has(at)) }
  }

  right.map(second => union(first, second))
}

spec fn are_apart(first: BitSet, second: BitSet) -> Bool {
  every at: Int { not (first.has(at) and second.has(at)) }
}

fn causes_in(combinations: [BitSet]) -> BitSet {
  claim every combination in combinations { contains(result, combination) }

  var causes = BitSet.new()
  for combination in combinations { causes.add_all(combination) }
  causes
}

fn add(edit combinations: List<BitSet>, take new: BitSet, edit budget: Budget) {
  proved require none_contains_another(combinations)
  claim none_contains_another(combinations)
  claim if succeeds {
    every failed: BitSet {
      any_has_failed(combinations, failed)
        == (any_has_failed(old combinations, failed) or contains(failed, new))
    }
  }

  budget.spend(steps_to_copy)
  if covers(combinations, new, edit budget) { return }

  budget.spend(combinations.size)
  combinations.retain(combination => not combination.has_all(new))
  combinations.push(new)
  budget.check_room(combinations.size)
}

data Split { covered: List<BitSet> = [], rest: List<BitSet> = [] }

// Separates the candidates that contain one of `by` from the rest.
fn split(candidates: [BitSet], by: [BitSet], edit budget: Budget) -> Split {
  proved require none_contains_another(candidates)
  claim if succeeds { result.is_of(candidates, by) }

  var parts = Split {}
  for candidate in candidates {
    if covers(by, candidate, edit budget) {
      parts.covered.push(candidate)
    } else {
      parts.rest.push(candidate)
    }
  }

  parts
}

spec fn Split.is_of(self, candidates: [BitSet], by: [BitSet]) -> Bool {
  none_contains_another(@covered)
    and none_contains_another(@rest)
    and (every set in @covered { is_among(set, candidates) and any_has_failed(by, set) })
    and (every set in @rest { is_among(set, candidates) and not any_has_failed(by, set) })
    and every set in candidates { is_among(set, @covered) or is_among(set, @rest) }
}

spec fn is_among(set: BitSet, sets: [BitSet]) -> Bool {
  any other in sets { identical(other, set) }
}

// Returns whether `candidate` contains one of the combinations. It stops at the first, and spends a
// step for each one that it passes.
fn covers(combinations: [BitSet], candidate: BitSet, edit budget: Budget) -> Bool {
  claim if succeeds { result == any_has_failed(combinations, candidate) }

  found = combinations.find_where(combination => candidate.has_all(combination))
  budget.spend(found else combinations.size)
  found is not none
}

fn union(first: BitSet, second: BitSet) -> BitSet {
  claim every at: Int { result.has(at) == (first.has(at) or second.has(at)) }

  var all = copy first
  all.add_all(second)
  all
}

fn Budget.spend(edit self, steps: Int) {
  if steps > @steps { fail TooManyCombinations {} }
  @steps -= steps
}

fn Budget.check_room(self, count: Int) {
  if count > @max_combinations { fail TooManyCombinations {} }
}
