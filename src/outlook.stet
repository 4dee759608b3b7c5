// The risk that's left once a tree's responses have been carried out.
part proofs/outlook

import ./ranking { Combination, likelihoods_in, product_of, Ranking, sum_of, sum_of_those_with }
import ./risk { max_factors, Risk }
import ./tree { Event, Likelihood, max_events, Tree }

// Each of these is like a Ranking's, but with the likelihoods that the responses leave.
pub data Outlook {
  likelihoods: List<Risk?>,         // For each event, or none if it has causes.
  combinations: List<Combination>,  // They're in the order of today's ranking.
  contributions: List<Risk>,
  total: Risk,
}

pub fn Outlook.of(tree: Tree, today: Ranking) -> Outlook {
  proved require today.adds_up(likelihoods_in(tree))
  claim result.likelihoods.size == tree.events.size
    and every at, event in tree.events { counts_as(event, result.likelihoods[at]) }
  claim result.is_worked_out_from(today)

  // The harm to rule out: the responses seem to make things worse. No larger tree is ever stored.
  claim if tree.events.size <= max_events { result.upper_bound() <= today.upper_bound() } by {
    total_is_no_higher(result, today, likelihoods_in(tree))
  }

  likelihoods = tree.events.map(event => likelihood_after(event))
  if likelihoods == likelihoods_in(tree) {
    Ranking { combinations, contributions, total, single_points: _ } = today
    return Outlook { likelihoods, combinations, contributions, total }
  }

  combinations = today.combinations.map(combination => Combination {
    ..combination,
    likelihood: ranking.product(combination.causes.list(), likelihoods),
  })

  (contributions, total) = ranking.add_up(combinations, tree.events.size)
  Outlook { likelihoods, combinations, contributions, total }
}

// Whether it has today's combinations, with the products and sums of its own likelihoods.
spec fn Outlook.is_worked_out_from(self, today: Ranking) -> Bool {
  @combinations.size == today.combinations.size
    and (every i, combination in @combinations {
      identical(combination.causes, today.combinations[i].causes)
        and product_of(combination.causes.list(), @likelihoods) == combination.likelihood
    })
    and sum_of(@combinations) == @total
    and @contributions.size == @likelihoods.size
    and every at, contribution in @contributions {
      sum_of_those_with(@combinations, at) == contribution
    }
}

// Whether `after` is the lower of an event's likelihood and any figure, or none if it has causes.
spec fn counts_as(event: Event, after: Risk?) -> Bool {
  match (event.finding, event.response?.figure) {
    (:caused(_, _), _) => after is none
    (:guess(given) | :root(given, _), none) => after == Risk.of(given)
    (:guess(given) | :root(given, _), some(figure)) => after
      == if Risk.of(figure) < Risk.of(given) { Risk.of(figure) } else { Risk.of(given) }
  }
}

fn likelihood_after(event: Event) -> Risk? {
  claim counts_as(event, result)

  today = Risk.of(try event.likelihood())
  figure = event.response?.figure else return today
  min(Risk.of(figure), today)
}

pub fn Outlook.share(self, at: Size) -> F64 { @contributions[at].share_of(@total) }

// The review's likelihood after. Like today's, it's a sum of combinations that can overlap.
pub fn Outlook.upper_bound(self) -> Risk { min(@total, risk.certain) }

// Returns none if there's no target.
pub fn Outlook.meets(self, target: Likelihood?) -> Bool? {
  claim match target {
    some(given) => result == (@total <= Risk.of(given) or risk.certain <= Risk.of(given))
    none => result is none
  }

  @upper_bound() <= Risk.of(try target)
}
