// Where an interview stands, and its next question, as they're sent to a client.
import json { Json }
import ./outlook { Outlook }
import ./questions
import ./ranking { Ranking }
import ./review { Review }
import ./tree { Tree }

pub data Progress {
  combination_count: Int,
  likelihood_at_most: F64,
  likelihood_after: F64,
  meets_target: Bool?,
  question: Question?,
}

pub Progress is Json { writes_null = true }

pub type Question =
  | causes(AboutCauses)
  | response(AboutResponse)
  | reduce(AboutResponse)
  | justify(AboutClosing)
  | close(AboutClosing)

pub Question is Json { tag = :member("ask") }

pub data AboutCauses {
  event: Int,
  text: Text,
  likelihood: F64,
  share_of_risk: F64,
  leads_to: List<Named>,
  elsewhere: List<Named>,  // The events that may be given as its causes.
}

pub data AboutResponse { event: Int, text: Text, share_of_risk: F64 }
pub data AboutClosing { text: Text }

pub data Named is Json { event: Int, name: Text }

// Whether `listed` has the number and name of each event at these positions, and nothing else.
pub spec fn names_just(listed: [Named], tree: Tree, positions: [Size]) -> Bool {
  listed.size == positions.size
    and (every at in positions {
      any entry in listed { entry.is_for(tree, at) }
    })
    and every entry in listed {
      any at in positions { entry.is_for(tree, at) }
    }
}

spec fn Named.is_for(self, tree: Tree, at: Size) -> Bool {
  tree.events.get(at) is some(event) and @event == event.number and @name == event.name
}

pub fn named(tree: Tree, positions: [Size]) -> List<Named> {
  claim names_just(result, tree, positions)

  positions
    .map(at => Named { event: tree.events[at].number, name: tree.events[at].name })
    .sorted_by(each_one => each_one.event)
}

// Fails if the tree is past what can be worked out in full.
pub fn rank(tree: Tree) -> Ranking {
  claim if Ranking.of(tree) returns ranking { succeeds and identical(result, ranking) }
  claim if succeeds { Ranking.of(tree) succeeds }

  Ranking.of(tree) catch refusal { fail refusal.error() }
}

pub fn Progress.of(review: Review) -> Progress {
  spec tree = review.tree
  claim if succeeds { Ranking.of(tree) succeeds }
  claim if Ranking.of(tree) returns ranking {
    today = ranking.tally
    outlook = Outlook.of(tree, today)
    succeeds
      and result.combination_count == today.combinations.size
      and identical(result.likelihood_at_most, today.upper_bound().to_float())
      and identical(result.likelihood_after, outlook.tally.upper_bound().to_float())
      and result.meets_target == outlook.meets(review.target)
      and match (questions.next_question(review, ranking, outlook), result.question) {
        (:explore(at), some(:causes(asked))) => asked.event == tree.events[at].number
          and tree.events[at].finding is :guess(guessed)
          and identical(asked.likelihood, guessed)
          and identical(asked.share_of_risk, today.share(at))
          and names_just(asked.leads_to, tree, tree.direct_effects(at))
          and names_just(asked.elsewhere, tree, questions.possible_causes(tree, at))
        (:respond(at), some(:response(asked))) =>
          asked.event == tree.events[at].number and identical(asked.share_of_risk, today.share(at))
        (:reduce(at), some(:reduce(asked))) => asked.event == tree.events[at].number
          and identical(asked.share_of_risk, outlook.tally.share(at))
        (:justify, some(:justify(_))) | (:close, some(:close(_))) | (:nothing_more, none) => true
        else => false
      }
  }

  ranking = rank(review.tree)
  outlook = Outlook.of(review.tree, ranking.tally)
  Progress {
    combination_count: ranking.tally.combinations.size,
    likelihood_at_most: ranking.tally.upper_bound().to_float(),
    likelihood_after: outlook.tally.upper_bound().to_float(),
    meets_target: outlook.meets(review.target),
    question: match questions.next_question(review, ranking, outlook) {
      :explore(at) => :causes(about_causes(review.tree, ranking, at))
      :respond(at) => :response(about_response(review, ranking, at))
      :reduce(at) => :reduce(about_reducing(review.tree, outlook, at))
      :justify => :justify(AboutClosing {
        text: "The target is missed, and every cause that still adds risk has a figure. Why should the review close anyway?",
      })
      :close => :close(AboutClosing {
        text: "Every cause is explored, and every single point of failure has a response. Close the review?",
      })
      :nothing_more => none
    },
  }
}

fn about_causes(tree: Tree, ranking: Ranking, at: Size) -> AboutCauses {
  event = tree.events[at]
  AboutCauses {
    event: event.number,
    text: "What could cause \"{event.name}\"? Is any one cause enough, are all needed, "
      + "or does it take at least a certain number of them? "
      + "How likely is each, and does it already appear elsewhere?",
    likelihood: event.likelihood() else panic("an unexplored event has a likelihood"),
    share_of_risk: ranking.tally.share(at),
    leads_to: named(tree, tree.direct_effects(at)),
    elsewhere: named(tree, questions.possible_causes(tree, at)),
  }
}

fn about_response(review: Review, ranking: Ranking, at: Size) -> AboutResponse {
  event = review.tree.events[at]
  AboutResponse {
    event: event.number,
    text: "\"{event.name}\" is a single point of failure. What will be done about it?",
    share_of_risk: ranking.tally.share(at),
  }
}

fn about_reducing(tree: Tree, outlook: Outlook, at: Size) -> AboutResponse {
  event = tree.events[at]
  AboutResponse {
    event: event.number,
    text: "The target is missed. What will be done about \"{event.name}\", and how likely will it be then?",
    share_of_risk: outlook.tally.share(at),
  }
}
