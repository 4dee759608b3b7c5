// Trees for tests.
import ./tree { Event, Likelihood, Tree }

pub fn guess(number: Int, likelihood: Likelihood = 0.1) -> Event {
  Event { number, name: "event {number}", finding: :guess(likelihood) }
}

pub fn any_of(number: Int, causes: [Size]) -> Event {
  Event { number, name: "event {number}", finding: :caused(:any_one, causes) }
}

pub fn all_of(number: Int, causes: [Size]) -> Event {
  Event { number, name: "event {number}", finding: :caused(:all_together, causes) }
}

// Returns the tree of the first event. Tests number each event by its place in `events`.
pub fn tree_of(events: [Event]) -> Tree { Tree.arrange(events, 0) }
