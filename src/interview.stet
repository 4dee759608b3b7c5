// What to ask next.
import ./ranking { Ranking }
import ./review { Review }
import ./tree { Tree }

// The first two hold the position of the event that they're about.
pub type Question = explore(Size) | respond(Size) | close | nothing_more

pub fn next_question(review: Review, ranking: Ranking) -> Question {
  require ranking.contributions.size == review.tree.events.size
  spec events = review.tree.events
  claim (result is :explore(_))
    == (review.closed is none and any event in events { event.finding is :guess(_) })
  claim if result is :explore(chosen) {
    events[chosen].finding is :guess(_) and every at, event in events {
      if event.finding is :guess(_) { ranking.contributions[at] <= ranking.contributions[chosen] }
    }
  }

  if review.closed is not none { return :nothing_more }
  if ranking.guesses(review.tree).first() is some(at) { return :explore(at) }
  if ranking.riskiest_first(review.tree, review.tree.open_single_points()).first() is some(at) {
    return :respond(at)
  }

  :close
}

// Returns the positions of the events that may be given as causes of the one at `at`. That's all
// but itself and those that it leads to.
pub fn possible_causes(tree: Tree, at: Size) -> List<Size> {
  var follows = List<Bool>(), possible = List<Size>()
  for other, event in tree.events {
    follows.push(other == at or event.causes().any(cause => follows[cause]))
    if not follows[other] { possible.push(other) }
  }

  possible
}
