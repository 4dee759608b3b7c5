// What to ask next.
import ./outlook { Outlook }
import ./ranking { is_ahead, largest_first, Ranking }
import ./review { Review }
import ./risk
import ./single_points { is_single_point }
import ./tree { Event, Tree }

// The first three hold the position of the event that they're about.
pub type NextStep = explore(Size) | respond(Size) | reduce(Size) | justify | close | nothing_more

pub fn next_question(review: Review, ranking: Ranking, outlook: Outlook) -> NextStep {
  require ranking.tally.contributions.size == review.tree.events.size
  require outlook.tally.contributions.size == review.tree.events.size
  proved require ranking.has_single_points_of(review.tree)
  spec events = review.tree.events
  spec is_open = review.closed is none
  spec has_guess = any event in events { event.finding is :guess(_) }
  spec has_gap = any at in 0..events.size { needs_response(events, at) }
  spec is_worked_through = is_open and not has_guess and not has_gap
  spec is_missed = outlook.meets(review.target) == false
  spec has_room = any at in 0..events.size { can_reduce(events, outlook, at) }
  claim (result is :explore(_)) == (is_open and has_guess)
  claim (result is :respond(_)) == (is_open and not has_guess and has_gap)
  claim (result is :reduce(_)) == (is_worked_through and is_missed and has_room)
  claim (result is :justify) == (is_worked_through and is_missed and not has_room)
  claim (result is :close) == (is_worked_through and not is_missed)
  claim (result is :nothing_more) == not is_open
  claim if result is :explore(chosen) {
    events[chosen].finding is :guess(_) and every at, event in events {
      if event.finding is :guess(_) {
        is_ahead(review.tree, ranking.tally.contributions, chosen, at)
      }
    }
  }

  claim if result is :respond(chosen) {
    needs_response(events, chosen) and every at in 0..events.size {
      if needs_response(events, at) {
        is_ahead(review.tree, ranking.tally.contributions, chosen, at)
      }
    }
  }

  claim if result is :reduce(chosen) { is_next_to_reduce(review.tree, outlook, chosen) }

  if review.closed is not none { return :nothing_more }
  if ranking.guesses(review.tree).first() is some(at) { return :explore(at) }
  open = ranking.single_points.filter(at => review.tree.events[at].response is none)
  if largest_first(review.tree, ranking.tally.contributions, open).first() is some(at) {
    return :respond(at)
  }

  if outlook.meets(review.target) != false { return :close }
  if next_to_reduce(review.tree, outlook) is some(at) { return :reduce(at) }

  :justify
}

spec fn needs_response(events: [Event], at: Int) -> Bool {
  is_single_point(events, at) and events[at].response is none
}

// Whether the event at `at` is a cause with no figure that still contributes some risk.
spec fn can_reduce(events: [Event], outlook: Outlook, at: Int) -> Bool {
  events.get(at) is some(event)
    and event.finding is not :caused(_, _)
    and event.response?.figure is none
    and outlook.tally.contributions.get(at) is some(left)
    and left != risk.zero
}

// Whether it contributes the most of those, and was named the earliest of any that tie.
spec fn is_next_to_reduce(tree: Tree, outlook: Outlook, chosen: Int) -> Bool {
  can_reduce(tree.events, outlook, chosen) and every at in 0..tree.events.size {
    if can_reduce(tree.events, outlook, at) {
      is_ahead(tree, outlook.tally.contributions, chosen, at)
    }
  }
}

fn next_to_reduce(tree: Tree, outlook: Outlook) -> Size? {
  proved require outlook.tally.contributions.size == tree.events.size
  claim (result is not none)
    == any at in 0..tree.events.size { can_reduce(tree.events, outlook, at) }
  claim if result is some(chosen) { is_next_to_reduce(tree, outlook, chosen) }

  open = tree
    .positions_where(event => event.likelihood() is not none and event.response?.figure is none)
    .filter(at => outlook.tally.contributions[at] != risk.zero)
  prove every at: Size { open.has(at) == can_reduce(tree.events, outlook, at) }
  largest_first(tree, outlook.tally.contributions, open).first()
}

// Whether the event at `at` is the one at `effect`, or one of its causes, or one of theirs, and so
// on.
pub spec fn leads_to(events: [Event], at: Int, effect: Int) -> Bool {
  decreases effect

  0 <= effect < events.size
    and (at == effect
      or (events[effect].finding is :caused(_, causes)
        and any cause in causes { cause < effect and leads_to(events, at, cause) }))
}

// Returns the positions of the events that may be given as causes of the one at `at`. That's all
// but itself and those that it leads to.
pub fn possible_causes(tree: Tree, at: Size) -> List<Size> {
  claim every other: Size {
    result.has(other) == (other < tree.events.size and not leads_to(tree.events, at, other))
  }

  var follows = List<Bool>(), possible = List<Size>()
  for other, event in tree.events {
    invariant every earlier, does_follow in follows {
      does_follow == leads_to(tree.events, at, earlier)
    }

    follows.push(other == at or event.causes().any(cause => follows[cause]))
    if not follows[other] { possible.push(other) }
  }

  possible
}
