// What reviewers get: the ranked combinations, the single points of failure and the guesses.
import json { Json }
import server/http { Request, SignedIn }
import server/verbs { Verbs }
import ./access
import ./progress { Named }
import ./ranking { Ranking }
import ./reviews { Summary }
import ./state { database }
import ./tree { Tree }

pub fn add_routes(edit router: http.Router<Text>) { router.read("GET /reviews/:id/report", show) }

data Report is Json {
  review: Summary,
  likelihood_at_most: F64,
  combination_count: Int,
  combinations: List<RankedCombination>,
  single_points: List<RankedCause>,
  guesses: List<RankedCause>,
}

data RankedCombination { rank: Int, causes: List<Named>, likelihood: F64, share_of_risk: F64 }

data RankedCause {
  event: Int,
  name: Text,
  likelihood: F64,
  share_of_risk: F64,
  is_guess: Bool,
  response: Text?,
}

RankedCause is Json { writes_null = true }

// Which of the combinations to show. The other lists are always whole.
data Wanted is http.Query { skip: Size = 0, limit: reviews.PageSize = 50 }

fn show(caller: SignedIn<Text>, request: Request, id: Str, wanted: Wanted) -> Report {
  database.read(request, state => {
    review = access.review_to_read(state, caller, id)
    ranking = progress.rank(review.tree)
    single_points = ranking.riskiest_first(review.tree, review.tree.single_points())
    Report {
      review: reviews.summary(id, review),
      likelihood_at_most: ranking.upper_bound().to_float(),
      combination_count: ranking.combinations.size,
      combinations: page_of_combinations(review.tree, ranking, wanted),
      single_points: single_points.map(at => ranked_cause(review.tree, ranking, at)),
      guesses: ranking.guesses(review.tree).map(at => ranked_cause(review.tree, ranking, at)),
    }
  })
}

fn page_of_combinations(tree: Tree, ranking: Ranking, wanted: Wanted) -> List<RankedCombination> {
  var page = List<RankedCombination>()
  for index, combination in ranking.combinations {
    if index < wanted.skip or page.size == wanted.limit { continue }
    page.push(RankedCombination {
      rank: index + 1,
      causes: progress.named(tree, combination.causes.list()),
      likelihood: combination.likelihood.to_float(),
      share_of_risk: combination.likelihood.share_of(ranking.total),
    })
  }

  page
}

fn ranked_cause(tree: Tree, ranking: Ranking, at: Size) -> RankedCause {
  event = tree.events[at]
  RankedCause {
    event: event.number,
    name: event.name,
    likelihood: event.likelihood() else panic("only events with no causes are ranked"),
    share_of_risk: ranking.share(at),
    is_guess: event.finding is :guess(_),
    response: event.response,
  }
}
