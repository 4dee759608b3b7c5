import bitset { BitSet }
import ./answers { answered, causes_of, two_paths }
import ./sample { any_of, at_least, guess, position, Sketch, tree_of }

test "a duplicate is replaced in every branch" {
  tree = answered(
    answered(two_paths(), 2, :caused(:any_one, [:existing(3), :existing(4)])),
    3,
    :same_as(4),
  )
  expect causes_of(tree, 1) == [4] and causes_of(tree, 2) == [4] and tree.position(3) is none
}

test "an event with causes can't be merged away" {
  expect answered(two_paths(), 1, :same_as(2)) fails Refusal.has_causes(1)
}

// Event 0 needs at least this many of 1, 2 and 3, and event 3 has the cause 4.
fn of_three(count: Int) -> Tree {
  tree_of([at_least(count, 0, [1, 2, 3]), guess(1), guess(2), any_of(3, [4]), guess(4)])
}

fn needs_of(tree: Tree, number: Int) -> Needs? {
  if tree.events[position(tree, number)].finding is :caused(needs, _) { needs } else { none }
}

test "two causes that are counted together only merge if one or all are needed" {
  for (count, after) in [(1, 1), (3, 2)] {
    tree = answered(of_three(count), 2, :same_as(1))
    expect causes_of(tree, 0) == [1, 3] and needs_of(tree, 0) == :at_least(after)
  }

  expect answered(of_three(2), 2, :same_as(1)) fails Refusal.counted_twice(0)
  expect answered(of_three(2), 3, :same_as(1)) fails Refusal.has_causes(3)
}

test "a merge with an event that's counted elsewhere leaves the count as it is" {
  count = each(1..=3)
  tree = answered(of_three(count), 2, :same_as(4))
  expect causes_of(tree, 0) == [1, 4, 3] and needs_of(tree, 0) == :at_least(count)
}

fn fails_with(tree: Tree, numbers: [Int]) -> Bool {
  tree.fails_with(BitSet.of(tree.positions_where(event => numbers.has(event.number))))
}

test "a merge never hides a way to fail, or makes one up" (sketch: Sketch, picks: [u8; 2]) {
  tree = tree_of(sketch.events())
  guesses = tree.events.filter(event => event.causes().is_empty()).map(event => event.number)
  [duplicate, into] = picks.map(pick => guesses[Int(pick) % guesses.size]) else return
  if duplicate == into { return }

  merged = answered(tree, duplicate, :same_as(into)) catch Refusal.counted_twice(number) {
    expect needs_of(tree, number) is some(:at_least(_))
    return
  }

  for failed in sample.subsets(guesses.filter(number => number != duplicate)) {
    with_both = if failed.has(into) { failed + [duplicate] } else { failed }
    expect fails_with(merged, failed) == fails_with(tree, with_both)
  }
}
