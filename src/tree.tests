import ./sample { all_of, any_of, at_least, guess, tree_of }

fn numbers(tree: Tree) -> List<Int> { tree.events.map(event => event.number) }

test "a shared cause is stored once, before all that it causes" {
  tree = tree_of([all_of(0, [1, 2]), any_of(1, [3, 4]), any_of(2, [3, 3]), guess(3), guess(4)])
  expect numbers(tree) == [3, 4, 1, 2, 0]
  expect tree.events.map(event => copy event.causes()) == [[], [], [0, 1], [0], [2, 3]]
  expect tree.position(2) == 3 and tree.position(5) is none
}

test "events that lead nowhere are left out" {
  expect numbers(tree_of([any_of(0, [2]), any_of(1, [2, 3]), guess(2), guess(3)])) == [2, 0]
}

test "an event can't cause itself" {
  expect tree_of([any_of(0, [0])]) fails :causes_itself(0)
  expect tree_of([
    any_of(0, [1]),
    all_of(1, [3, 2]),
    any_of(2, [1]),
    guess(3),
  ]) fails :causes_itself(1)
}

fn chain(size: Size) -> List<Event> {
  List.filled_by(size, at => if at == size - 1 { guess(at) } else { any_of(at, [at + 1]) })
}

test "a tree has at most 200 events" {
  expect tree_of(chain(200)).events.size == 200
  expect tree_of(chain(201)) fails :too_many_events
}

test "any one cause is enough, or all are needed" {
  // The causes 2, 3 and 4 end up at the positions 0, 1 and 3.
  tree = tree_of([any_of(0, [1, 4]), all_of(1, [2, 3]), guess(2), guess(3), guess(4)])
  expect tree.fails_with(BitSet.of([3])) and tree.fails_with(BitSet.of([0, 1]))
  expect not tree.fails_with(BitSet.of([0])) and not tree.fails_with(BitSet.new())
}

test "an event can need at least some of its causes" {
  tree = tree_of([at_least(2, 0, [1, 2, 3]), guess(1), guess(2), guess(3)])
  expect tree.fails_with(BitSet.of([0, 2])) and tree.fails_with(BitSet.of([0, 1, 2]))
  expect not tree.fails_with(BitSet.of([1])) and not tree.fails_with(BitSet.new())
}

test "a count is from 1 to the number of different causes" {
  expect tree_of([at_least(2, 0, [1, 1, 2]), guess(1), guess(2)]).events[2].causes() == [0, 1]
  for count in [0, 3] {
    expect tree_of([at_least(count, 0, [1, 1, 2]), guess(1), guess(2)]) fails :bad_count
  }
}
