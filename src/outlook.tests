import ./ranking { Ranking }
import ./responses
import ./sample { any_of, Figures, guess, Sketch, tree_of, with_figure }
import ./tree { Figure, Response }

fn outlook_of(tree: Tree) -> Outlook { Outlook.of(tree, Ranking.of(tree).tally) }

test "the likelihood after is at most 1" {
  tree = tree_of([any_of(0, [1, 2]), with_figure(guess(1, 0.9), 0.8), guess(2, 0.9)])
  expect outlook_of(tree).tally.upper_bound() == risk.certain
    and outlook_of(tree).meets(1.0) == true
}

test "a target is compared with the first 18 digits of the sum" {
  for (extra, is_met) in [(1e-18, false), (9e-19, true)] {
    tree = tree_of([any_of(0, [1, 2]), guess(1, 0.1), guess(2, extra)])
    expect outlook_of(tree).meets(0.1) == is_met
  }
}

test "a figure of minus zero designs a cause out" {
  expect outlook_of(tree_of([with_figure(guess(0), -0.0)])).tally.total == risk.zero
}

test "no figure changes today's ranking, or raises the risk" (
  sketch: Sketch,
  figures: [Figure; 7],
) {
  var tree = tree_of(sketch.events())
  today = Ranking.of(tree)
  guesses = today.guesses(tree).map(at => tree.events[at].number)
  for i, figure in figures {
    at = tree.position(sketch.gates.size + i) else continue
    likelihood = tree.events[at].likelihood() else panic("it's a guess")
    tree =
      responses.respond(tree, at, Response { text: "Redesign it", figure: figure * likelihood })
    ranking = Ranking.of(tree)
    expect ranking == today and ranking.guesses(tree).map(n => tree.events[n].number) == guesses
    expect outlook_of(tree).tally.upper_bound().to_float() <= today.tally.upper_bound().to_float()
  }
}

test "the sum after agrees with a model in whole numbers" (sketch: Sketch, figures: Figures) {
  expect outlook_of(tree_of(sketch.events_with(figures))).tally.total.to_float()
    == F64.from_decimal(sketch.sum_after(figures), -7)
}
