import ./ranking { Ranking }
import ./sample { all_of, any_of, Figures, guess, Sketch, tree_of, with_figure }

fn savings(events: [Event]) -> List<(Int, F64)> {
  tree = tree_of(events)
  found = Improvements.of(tree, Outlook.of(tree, Ranking.of(tree).tally))
  found.ranked.map(at => (tree.events[at].number, found.savings[at].to_float()))
}

test "a saving isn't lost beside a far larger risk, or cut short at 1" {
  rare = with_figure(guess(2, 3e-40), 1e-40)
  expect savings([any_of(0, [1, 2]), guess(1, 0.5), rare]) == [(2, 2e-40)]

  common = with_figure(guess(1, 1.0), 0.1)
  expect savings([all_of(0, [1, 2]), common, any_of(2, [3, 4]), guess(3, 1.0), guess(4, 1.0)])
    == [(1, 1.8)]
}

test "like causes tie, even when their product has to be rounded" {
  bolts = List.filled_by(30, i => with_figure(guess(i + 1, 0.731), 0.377))
  listed = savings([all_of(0, List.filled_by(30, i => 30 - i))] + bolts)
  expect listed == List.filled_by(30, i => (i + 1, listed[0].1))
}

test "savings and their order agree with a model in whole numbers" (
  sketch: Sketch,
  figures: Figures,
) {
  events = sketch.events_with(figures)
  var expected = List<(Int, Int)>()
  for i, figure in figures {
    number = sketch.gates.size + i
    if figure is none or tree_of(events).position(number) is none { continue }
    var without = figures
    without[i] = none
    expected.push((number, sketch.sum_after(without) - sketch.sum_after(figures)))
  }

  expected.sort_by(((number, saves)) => (-saves, number))
  expect savings(events) == expected.map(((number, saves)) => (number, F64.from_decimal(saves, -7)))
}
