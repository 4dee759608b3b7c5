// The route of the report that reviewers get: the ranked combinations, the single points of
// failure, the guesses, and what the responses save.
import json { Json }
import server/http { Request, SignedIn }
import server/verbs { Verbs }
import ../access
import ../improvements { Improvements }
import ../outlook { Outlook }
import ../progress { Named, names_just }
import ../ranking { is_largest_first, largest_first, Ranking }
import ../review { Review }
import ../single_points { is_single_point }
import ../state { database, State }
import ../tree { Tree }
import ./reviews { Summary }

pub fn add_routes(edit router: http.Router<Text>) { router.read("GET /reviews/:id/report", show) }

pub data Report {
  review: Summary,
  likelihood_at_most: F64,
  likelihood_after: F64,
  target: F64?,
  meets_target: Bool?,
  justification: Text?,
  combination_count: Int,
  combinations: List<RankedCombination>,
  single_points: List<RankedCause>,
  guesses: List<RankedCause>,
  improvements: List<RankedImprovement>,
}

pub Report is Json { writes_null = true }

pub data RankedCombination {
  rank: Int,
  causes: List<Named>,
  likelihood: F64,
  likelihood_after: F64,
  share_of_risk: F64,
}

pub data RankedCause {
  event: Int,
  name: Text,
  likelihood: F64,
  share_of_risk: F64,
  is_guess: Bool,
  response: Text?,
}

pub RankedCause is Json { writes_null = true }

pub data RankedImprovement {
  event: Int,
  name: Text,
  response: Text,
  likelihood: F64,
  likelihood_after: F64,
  saves: F64,
}

// Which of the combinations to show. The other lists are always whole.
pub data ReportQuery is http.Query { skip: Size = 0, limit: reviews.PageSize = 50 }

fn show(caller: SignedIn<Text>, request: Request, id: Str, query: ReportQuery) -> Report {
  database.read(request, state => report_for(state, caller, id, query))
}

pub fn report_for(state: State, caller: SignedIn<Text>, id: Str, query: ReportQuery) -> Report {
  Report.of(id, access.review_to_read(state, caller, id), query)
}

fn Report.of(id: Str, review: Review, query: ReportQuery) -> Report {
  spec tree = review.tree
  claim if Ranking.of(tree) returns ranking {
    outlook = Outlook.of(tree, ranking.tally)
    succeeds
      and result.combination_count == ranking.tally.combinations.size
      and identical(result.likelihood_at_most, ranking.tally.upper_bound().to_float())
      and identical(result.likelihood_after, outlook.tally.upper_bound().to_float())
      and identical(result.target, review.target)
      and result.meets_target == outlook.meets(review.target)
      and result.justification == review.justification
      and is_page(result.combinations, tree, ranking, outlook, query)
      and are_ranked_causes(
        result.single_points,
        tree,
        ranking,
        ranked_single_points(tree, ranking),
      )
      and are_ranked_causes(result.guesses, tree, ranking, ranking.guesses(tree))
      and are_ranked_improvements(
        result.improvements,
        tree,
        outlook,
        Improvements.of(tree, outlook),
      )
  }

  ranking = progress.rank(review.tree)
  outlook = Outlook.of(review.tree, ranking.tally)
  Report {
    review: reviews.summary(id, review),
    likelihood_at_most: ranking.tally.upper_bound().to_float(),
    likelihood_after: outlook.tally.upper_bound().to_float(),
    target: review.target,
    meets_target: outlook.meets(review.target),
    justification: review.justification,
    combination_count: ranking.tally.combinations.size,
    combinations: page_of_combinations(review.tree, ranking, outlook, query),
    single_points: ranked_causes(review.tree, ranking, ranked_single_points(review.tree, ranking)),
    guesses: ranked_causes(review.tree, ranking, ranking.guesses(review.tree)),
    improvements: ranked_improvements(review.tree, outlook, Improvements.of(review.tree, outlook)),
  }
}

// Whether the page has the combinations from `skip` on, in order, and is only short if they run
// out.
spec fn is_page(
  page: [RankedCombination],
  tree: Tree,
  ranking: Ranking,
  outlook: Outlook,
  query: ReportQuery,
) -> Bool {
  page.size == min(query.limit, max(ranking.tally.combinations.size - query.skip, 0))
    and every i, shown in page {
      combination = ranking.tally.combinations[query.skip + i]
      shown.rank == query.skip + i + 1
        and names_just(shown.causes, tree, combination.causes.list())
        and identical(shown.likelihood, combination.likelihood.to_float())
        and outlook.tally.combinations.get(query.skip + i) is some(after)
        and identical(shown.likelihood_after, after.likelihood.to_float())
        and identical(shown.share_of_risk, combination.likelihood.share_of(ranking.tally.total))
    }
}

// Whether these entries are for the events at these positions, in the same order.
spec fn are_ranked_causes(
  entries: [RankedCause],
  tree: Tree,
  ranking: Ranking,
  positions: [Size],
) -> Bool {
  entries.size == positions.size and every i, entry in entries {
    tree.events.get(positions[i]) is some(event)
      and entry.event == event.number
      and entry.name == event.name
      and entry.response == event.response?.text
      and entry.is_guess == (event.finding is :guess(_))
      and (event.finding is :guess(given) | :root(given, _) and identical(entry.likelihood, given))
      and identical(entry.share_of_risk, ranking.tally.share(positions[i]))
  }
}

fn ranked_single_points(tree: Tree, ranking: Ranking) -> List<Size> {
  require ranking.tally.contributions.size == tree.events.size
  proved require ranking.has_single_points_of(tree)
  claim every at: Size { result.has(at) == is_single_point(tree.events, at) }
  claim is_largest_first(tree, ranking.tally.contributions, result)

  largest_first(tree, ranking.tally.contributions, ranking.single_points)
}

fn page_of_combinations(
  tree: Tree,
  ranking: Ranking,
  outlook: Outlook,
  query: ReportQuery,
) -> List<RankedCombination> {
  claim is_page(result, tree, ranking, outlook, query)

  var page = List<RankedCombination>()
  for index, combination in ranking.tally.combinations {
    if index < query.skip or page.size == query.limit { continue }
    page.push(RankedCombination {
      rank: index + 1,
      causes: progress.named(tree, combination.causes.list()),
      likelihood: combination.likelihood.to_float(),
      likelihood_after: outlook.tally.combinations[index].likelihood.to_float(),
      share_of_risk: combination.likelihood.share_of(ranking.tally.total),
    })
  }

  page
}

fn ranked_causes(tree: Tree, ranking: Ranking, positions: [Size]) -> List<RankedCause> {
  claim are_ranked_causes(result, tree, ranking, positions)

  positions.map(at => ranked_cause(tree, ranking, at))
}

fn ranked_cause(tree: Tree, ranking: Ranking, at: Size) -> RankedCause {
  event = tree.events[at]
  RankedCause {
    event: event.number,
    name: event.name,
    likelihood: event.likelihood() else panic("only events with no causes are ranked"),
    share_of_risk: ranking.tally.share(at),
    is_guess: event.finding is :guess(_),
    response: event.response?.text,
  }
}

// Whether these entries are for the improvements that were found, in the same order.
spec fn are_ranked_improvements(
  entries: [RankedImprovement],
  tree: Tree,
  outlook: Outlook,
  found: Improvements,
) -> Bool {
  entries.size == found.ranked.size and every i, entry in entries {
    at = found.ranked[i]
    tree.events.get(at) is some(event)
      and entry.event == event.number
      and entry.name == event.name
      and event.response?.text == entry.response
      and (event.finding is :guess(given) | :root(given, _) and identical(entry.likelihood, given))
      and outlook.likelihoods.get(at) is some(some(after))
      and identical(entry.likelihood_after, after.to_float())
      and found.savings.get(at) is some(saves)
      and identical(entry.saves, saves.to_float())
  }
}

fn ranked_improvements(
  tree: Tree,
  outlook: Outlook,
  found: Improvements,
) -> List<RankedImprovement> {
  claim are_ranked_improvements(result, tree, outlook, found)

  found.ranked.map(at => {
    event = tree.events[at]
    RankedImprovement {
      event: event.number,
      name: event.name,
      response: event.response?.text else panic("a figure is part of a response"),
      likelihood: event.likelihood() else panic("it has no causes"),
      likelihood_after: outlook.likelihoods[at]?.to_float() else panic("it has no causes"),
      saves: found.savings[at].to_float(),
    }
  })
}
