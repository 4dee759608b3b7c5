import ./sample { all_of, any_of, at_least, guess, one_from_each, Sketch, tree_of }

// Returns the smallest combinations as sorted lists of the events' numbers.
fn numbered(tree: Tree) -> List<List<Int>> {
  smallest(tree).map(set => set.list().map(at => tree.events[at].number).sorted()).sorted()
}

test "a cause that two redundant paths share is enough by itself" {
  tree =
    tree_of([all_of(0, [1, 2]), any_of(1, [3, 4]), any_of(2, [3, 5]), guess(3), guess(4), guess(5)])
  expect numbered(tree) == [[3], [4, 5]]
}

test "a combination that contains another isn't listed, whichever is found first" {
  for causes in [[1, 2], [2, 1]] {
    tree = tree_of([any_of(0, [causes[0], causes[1]]), all_of(1, [2, 3]), guess(2), guess(3)])
    expect numbered(tree) == [[2]]
  }
}

test "an unexplored failure is its own only combination" {
  expect numbered(tree_of([guess(0)])) == [[0]]
}

test "the combinations are those found by trying every set of causes" (sketch: Sketch) {
  expect numbered(tree_of(sketch.events())) == sketch.smallest_combinations()
}

test "past its limits, the search fails and doesn't give a partial list" {
  tree = one_from_each([3, 4])
  expect smallest(tree, Budget { max_combinations: 12 }).size == 12
  expect smallest(tree, Budget { max_combinations: 11 }) fails TooManyCombinations {}
  expect smallest(tree, Budget { steps: 100 }) fails TooManyCombinations {}
  expect smallest(one_from_each([5]), Budget { max_combinations: 4 }) fails TooManyCombinations {}
}

test "branches that share no cause are combined without comparing every pair" {
  expect smallest(one_from_each([10, 20, 25, 1, 1, 1]), Budget { steps: 2_000_000 }).size == 5_000
  expect smallest(one_from_each([10, 20, 26])) fails TooManyCombinations {}
}

test "a branch that's already part of the other side adds little work" {
  // The failure needs both of two groups of 30, and also the first of those groups again.
  var events: List<Event> = [
    all_of(0, [1, 2]),
    any_of(1, List.filled_by(30, i => 4 + i)),
    all_of(2, [1, 3]),
    any_of(3, List.filled_by(30, i => 34 + i)),
  ]
  for number in 4..64 { events.push(guess(number)) }
  expect smallest(tree_of(events), Budget { steps: 1_000_000 }).size == 900
}

type GroupSize = Int where 1 <= it <= 22
type FewCauses = Int where 0 <= it <= 2

// One of two paths to the failure. Any of its causes is enough, and one is the shared branch.
data Path { causes_before: FewCauses, causes_after: FewCauses }

test "a branch that's within the limits still is when two paths share it" (
  first_group: GroupSize,
  second_group: GroupSize,
  paths: [Path; 2],
  needs_both: Bool,
) {
  var events = copy one_from_each([first_group, second_group]).events, path_positions = List<Size>()
  branch = events.size - 1
  for path in paths {
    var causes: List<Size> =
      List.filled_by(path.causes_before + path.causes_after, i => events.size + i)
    for cause in causes { events.push(guess(cause)) }
    causes.insert(path.causes_before, branch)
    path_positions.push(events.size)
    events.push(any_of(events.size, causes))
  }

  top = events.size
  events.push(if needs_both { all_of(top, path_positions) } else { any_of(top, path_positions) })

  // The real limits, scaled down: a tenth of the combinations makes a hundredth of the pairs.
  real = Budget {}
  limits = Budget { max_combinations: real.max_combinations / 10, steps: real.steps / 100 }
  own = paths.map(path => path.causes_before + path.causes_after)
  expect smallest(Tree.arrange(events, top), limits).size
    == first_group * second_group + if needs_both { own[0] * own[1] } else { own[0] + own[1] }
}

// Returns a tree that needs at least `count` of this many guesses.
fn some_of(count: Int, size: Size) -> Tree {
  causes: List<Size> = List.filled_by(size, i => 1 + i)
  tree_of([at_least(count, 0, causes)] + causes.map(number => guess(number)))
}

test "two of three paths fail with any pair of their own causes, or with one that two share" {
  expect numbered(some_of(2, 3)) == [[1, 2], [1, 3], [2, 3]]

  paths = [at_least(2, 0, [1, 2, 3]), any_of(1, [4, 5]), any_of(2, [4, 6])]
  tree = tree_of(paths + [guess(3), guess(4), guess(5), guess(6)])
  expect numbered(tree) == [[3, 5], [3, 6], [4], [5, 6]]
}

test "a count of 1 is the same as any, and a count of them all is the same as all" (
  sketch: Sketch,
  room: u8,
  steps: u16,
) {
  tree = tree_of(sketch.events())
  counted = tree.events.map(event => match event.finding {
    :caused(:any_one, causes) => at_least(1, event.number, causes)
    :caused(:all_together, causes) => at_least(causes.size, event.number, causes)
    else => event
  })

  with_counts = Tree.arrange(counted, tree.top())
  expect smallest(with_counts) == smallest(tree)

  // The same limits refuse them too. But 1 of 1 is both, and gets the fewer steps that `any` takes.
  plain = tree.events.map(event => match event.finding {
    :caused(:all_together, causes) if causes.size == 1 => any_of(event.number, causes)
    else => event
  })

  tight = Budget { max_combinations: Int(room) % 12, steps: Int(steps) % 4_000 }
  expected = smallest(Tree.arrange(plain, tree.top()), tight) catch _ {
    expect smallest(with_counts, tight) fails TooManyCombinations {}
    return
  }

  expect smallest(with_counts, tight) == expected
}

test "at least some of many separate causes fit, so long as their combinations do" {
  // Each has the most causes that there's room for, with that count or with that many to spare.
  (count, size, combinations) = each(
    (2, 100, 4_950),
    (3, 32, 4_960),
    (4, 20, 4_845),
    (5, 16, 4_368),
    (7, 14, 3_432),
    (11, 16, 4_368),
    (16, 20, 4_845),
    (29, 32, 4_960),
    (98, 100, 4_950),
    (198, 199, 199),
  )

  expect smallest(some_of(count, size)).size == combinations
}

test "at least some of many causes are refused past the limits" {
  (count, size) = each((2, 101), (10, 20), (99, 101), (100, 199))
  expect smallest(some_of(count, size)) fails TooManyCombinations {}
}
