import ./sample { all_of, any_of, guess, Sketch, tree_of }

fn numbers(tree: Tree, positions: [Size]) -> List<Int> {
  positions.map(at => tree.events[at].number)
}

fn listed(tree: Tree) -> List<(List<Int>, F64)> {
  Ranking.of(tree).tally.combinations.map(each_one => {
    (numbers(tree, each_one.causes.list()).sorted(), each_one.likelihood.to_float())
  })
}

fn order_of_guesses(tree: Tree) -> List<Int> { numbers(tree, Ranking.of(tree).guesses(tree)) }

test "a shared cause's likelihood counts once" {
  tree =
    tree_of([all_of(0, [1, 2]), all_of(1, [3, 4]), any_of(2, [3]), guess(3, 0.1), guess(4, 0.5)])
  expect listed(tree) == [([3, 4], 0.05)]
}

test "a likely cause that needs a rare partner ranks below a rarer one that needs none" {
  tree =
    tree_of([any_of(0, [1, 4]), all_of(1, [2, 3]), guess(2, 0.5), guess(3, 0.001), guess(4, 0.002)])
  expect listed(tree) == [([4], 0.002), ([2, 3], 0.0005)]
  expect order_of_guesses(tree) == [4, 2, 3]
}

test "a cause contributes through every combination that it's in" {
  events = [
    any_of(0, [1, 2]),
    guess(1, 0.03),
    all_of(2, [3, 4]),
    any_of(3, [5, 6]),
    guess(4, 0.2),
    guess(5),
    guess(6),
  ]
  expect order_of_guesses(tree_of(events)) == [4, 1, 5, 6]
}

test "ties go to the shorter combination, and to the cause that was named first" {
  tree =
    tree_of([any_of(0, [2, 1]), guess(1, 0.001), all_of(2, [4, 3]), guess(3, 0.1), guess(4, 0.01)])
  expect listed(tree) == [([1], 0.001), ([3, 4], 0.001)]
  expect order_of_guesses(tree) == [1, 3, 4]
}

test "a guess that's in no combination comes last" {
  tree = tree_of([any_of(0, [1, 3]), all_of(1, [2, 3]), guess(2, 1.0), guess(3, 1e-300)])
  expect order_of_guesses(tree) == [3, 2]
}

test "the bound on the failure's likelihood is at most 1" {
  expect Ranking.of(tree_of([any_of(0, [1, 2]), guess(1, 0.9), guess(2, 0.9)])).tally.upper_bound()
    == risk.certain
}

// The model counts in ten-millionths, which is exact for seven likelihoods in tenths.
fn ten_millionths(sketch: Sketch, combination: [Int]) -> Int {
  var product = 1
  for i, tenths in sketch.guesses {
    product *= if combination.has(sketch.gates.size + i) { tenths } else { 10 }
  }

  product
}

test "likelihoods and contributions agree with a model in whole numbers" (sketch: Sketch) {
  tree = tree_of(sketch.events())
  (ranking, model) = (Ranking.of(tree), sketch.smallest_combinations())
  for (causes, likelihood) in listed(tree) {
    expect likelihood == F64.from_decimal(ten_millionths(sketch, causes), -7)
  }

  for at, event in tree.events {
    expected = model.filter(set => set.has(event.number)).sum(set => ten_millionths(sketch, set))
    expect ranking.tally.contributions[at].to_float() == F64.from_decimal(expected, -7)
  }

  expect ranking.tally.total.to_float()
    == F64.from_decimal(model.sum(set => ten_millionths(sketch, set)), -7)
}
