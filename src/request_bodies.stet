// The bodies of the requests that edit a review.
import error
import json { Json }
import ./answers { Answer, Cause }
import ./tree { Figure, Likelihood, Needs }
import ./words { Name, Note }

pub data SentName is Json { name: Name }
pub data SentResponse is Json { response: Note, likelihood_after: Figure? = none }
pub data SentTarget is Json { likelihood: Likelihood }
pub data SentClosing is Json { justification: Note? = none }

pub type SentAnswer =
  | any(SentCauses)
  | all(SentCauses)
  | at_least(SentCount)
  | root(SentRoot)
  | guess(SentGuess)
  | same_as(SentLink)

pub SentAnswer is Json { tag = :member("kind") }

// Each kind has its own `drop`. Sharing one through format.Flat would have it read first, and so
// change which of a body's mistakes is reported.
pub data SentCauses { causes: List<SentCause>, drop: List<Int> = [] }
pub data SentCount { count: WholeNumber, causes: List<SentCause>, drop: List<Int> = [] }
pub data SentRoot { likelihood: Likelihood, evidence: Note, drop: List<Int> = [] }
pub data SentGuess { likelihood: Likelihood, drop: List<Int> = [] }
pub data SentLink { event: Int, drop: List<Int> = [] }

pub data SentCause { name: Name? = none, likelihood: Likelihood? = none, event: Int? = none }

// It isn't an Int, since a count that's too large for one still gets bad_count.
pub type WholeNumber = F64 where it == it.floor(), "must be a whole number"

// Returns the answer, and the events whose work it may drop.
pub fn SentAnswer.checked(self) -> (Answer, [Int]) {
  match self {
    :any(sent) => (caused(:any_one, sent.causes), sent.drop)
    :all(sent) => (caused(:all_together, sent.causes), sent.drop)
    :at_least(sent) => (caused(:at_least(sent.count.to_int_clamped()), sent.causes), sent.drop)
    :root(sent) => (:root(sent.likelihood, sent.evidence), sent.drop)
    :guess(sent) => (:guess(sent.likelihood), sent.drop)
    :same_as(sent) => (:same_as(sent.event), sent.drop)
  }
}

fn caused(needs: Needs, causes: [SentCause]) -> Answer {
  :caused(needs, causes.map(cause => cause.checked()))
}

fn SentCause.checked(self) -> Cause {
  match (@name, @likelihood, @event) {
    (some(name), some(likelihood), none) => :new(name, likelihood)
    (none, none, some(number)) => :existing(number)
    else => fail error.bad_request(
      "a cause has either a name and a likelihood, or an event",
      code: "invalid_cause",
    )
  }
}
