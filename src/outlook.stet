// The risk that's left once a tree's responses have been carried out.
part proofs/outlook

import ./ranking { likelihoods_in }
import ./risk { max_factors, Risk }
import ./tally { Combination, product, product_of, sum_of, Tally }
import ./tree { Event, Likelihood, max_events, Tree }

pub data Outlook {
  likelihoods: List<Risk?>,  // What the responses leave of each event's, or none if it has causes.
  tally: Tally,              // Its combinations are in today's order.
}

pub fn Outlook.of(tree: Tree, today: Tally) -> Outlook {
  proved require today.adds_up(likelihoods_in(tree))
  claim result.likelihoods.size == tree.events.size
    and every at, event in tree.events { counts_as(event, result.likelihoods[at]) }
  claim result.is_worked_out_from(today)

  // The harm to rule out: the responses seem to make things worse. No larger tree is ever stored.
  claim if tree.events.size <= max_events { result.tally.upper_bound() <= today.upper_bound() } by {
    total_is_no_higher(result, today, likelihoods_in(tree))
  }

  likelihoods = tree.events.map(event => likelihood_after(event))
  if likelihoods == likelihoods_in(tree) { return Outlook { likelihoods, tally: today } }

  combinations = today.combinations.map(combination => Combination {
    ..combination,
    likelihood: product(combination.causes.list(), likelihoods),
  })

  Outlook { likelihoods, tally: Tally.of(combinations, tree.events.size) }
}

// Whether it has today's combinations, with the products and sums of its own likelihoods.
spec fn Outlook.is_worked_out_from(self, today: Tally) -> Bool {
  @tally.adds_up(@likelihoods)
    and @tally.combinations.size == today.combinations.size
    and every i, combination in @tally.combinations {
      identical(combination.causes, today.combinations[i].causes)
    }
}

// Whether `after` is the lower of an event's likelihood and any figure, or none if it has causes.
spec fn counts_as(event: Event, after: Risk?) -> Bool {
  match (event.finding, event.response?.figure) {
    (:caused(_, _), _) => after is none
    (:guess(given) | :root(given, _), none) => after == Risk.of(given)
    (:guess(given) | :root(given, _), some(figure)) => after
      == if Risk.of(figure) < Risk.of(given) { Risk.of(figure) } else { Risk.of(given) }
  }
}

fn likelihood_after(event: Event) -> Risk? {
  claim counts_as(event, result)

  today = Risk.of(try event.likelihood())
  figure = event.response?.figure else return today
  min(Risk.of(figure), today)
}

// Returns none if there's no target.
pub fn Outlook.meets(self, target: Likelihood?) -> Bool? {
  claim match target {
    some(given) => result == (@tally.total <= Risk.of(given) or risk.certain <= Risk.of(given))
    none => result is none
  }

  @tally.upper_bound() <= Risk.of(try target)
}
