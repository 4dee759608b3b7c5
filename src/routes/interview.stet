// The routes of the interview itself.
import error
import json { Json }
import server/http { Request, SignedIn }
import server/verbs { Verbs }
import ../access
import ../answers { Answer, Cause, Mistake }
import ../combinations { TooManyCombinations }
import ../progress { Progress }
import ../review { NeedsResponses, Refusal, Review, WouldDropWork }
import ../state { database, State }
import ../tree { Figure, Flaw, Likelihood, max_events }
import ../words { Name, Note }

pub fn add_routes(edit router: http.Router<Text>) {
  router.read("GET /reviews/:id/question", show_question)

  // These recalculate inside their change, which takes up to about 0.2 s for the hardest tree.
  router.with(http.Options { cpu: 1s }, group => {
    group.write("POST /reviews/:id/events/:event/answer", answer)
    group.write("PUT /reviews/:id/events/:event/answer", correct)
    group.write("PUT /reviews/:id/events/:event/name", rename)
    group.write("PUT /reviews/:id/events/:event/response", respond)
    group.write("DELETE /reviews/:id/events/:event/response", withdraw_response)
    group.write("PUT /reviews/:id/target", set_target)
    group.write("DELETE /reviews/:id/target", remove_target)
    group.write("POST /reviews/:id/close", close)
    group.write("POST /reviews/:id/reopen", reopen)
  })
}

fn show_question(caller: SignedIn<Text>, request: Request, id: Str) -> Progress {
  database.read(request, state => question_for(state, caller, id))
}

pub fn question_for(state: State, caller: SignedIn<Text>, id: Str) -> Progress {
  Progress.of(access.review_to_read(state, caller, id))
}

type SentAnswer =
  | any(SentCauses)
  | all(SentCauses)
  | at_least(SentCount)
  | root(SentRoot)
  | guess(SentGuess)
  | same_as(SentLink)

SentAnswer is Json { tag = :member("kind") }

data SentCauses { causes: List<SentCause>, drop: List<Int> = [] }
data SentCount { count: WholeNumber, causes: List<SentCause>, drop: List<Int> = [] }
data SentCause { name: Name? = none, likelihood: Likelihood? = none, event: Int? = none }
data SentRoot { likelihood: Likelihood, evidence: Note, drop: List<Int> = [] }
data SentGuess { likelihood: Likelihood, drop: List<Int> = [] }
data SentLink { event: Int, drop: List<Int> = [] }

// It isn't an Int, since a count that's too large for one still gets bad_count.
type WholeNumber = F64 where it == it.floor(), "must be a whole number"

fn SentAnswer.checked(self) -> Answer {
  match self {
    :any(sent) => :caused(:any_one, sent.causes.map(cause => cause.checked()))
    :all(sent) => :caused(:all_together, sent.causes.map(cause => cause.checked()))
    :at_least(sent) =>
      :caused(:at_least(sent.count.to_int_clamped()), sent.causes.map(cause => cause.checked()))
    :root(sent) => :root(sent.likelihood, sent.evidence)
    :guess(sent) => :guess(sent.likelihood)
    :same_as(sent) => :same_as(sent.event)
  }
}

fn SentAnswer.may_drop(self) -> [Int] {
  match self {
    :any(sent) | :all(sent) => sent.drop
    :at_least(sent) => sent.drop
    :root(sent) => sent.drop
    :guess(sent) => sent.drop
    :same_as(sent) => sent.drop
  }
}

fn SentCause.checked(self) -> Cause {
  match (@name, @likelihood, @event) {
    (some(name), some(likelihood), none) => :new(name, likelihood)
    (none, none, some(number)) => :existing(number)
    else => fail error.bad_request(
      "a cause has either a name and a likelihood, or an event",
      code: "invalid_cause",
    )
  }
}

fn answer(
  caller: SignedIn<Text>,
  request: Request,
  id: Str,
  event: Int,
  sent: SentAnswer,
) -> http.Response {
  given = sent.checked()
  change(caller, request, id, (review, _) => review.answer(event, given, sent.may_drop()))
}

fn correct(
  caller: SignedIn<Text>,
  request: Request,
  id: Str,
  event: Int,
  sent: SentAnswer,
) -> http.Response {
  given = sent.checked()
  change(caller, request, id, (review, _) => review.correct(event, given, sent.may_drop()))
}

data SentName is Json { name: Name }

fn rename(
  caller: SignedIn<Text>,
  request: Request,
  id: Str,
  event: Int,
  sent: SentName,
) -> http.Response {
  change(caller, request, id, (review, _) => review.rename(event, sent.name))
}

data SentResponse is Json { response: Note, likelihood_after: Figure? = none }

fn respond(
  caller: SignedIn<Text>,
  request: Request,
  id: Str,
  event: Int,
  sent: SentResponse,
) -> http.Response {
  response = tree.Response { text: sent.response, figure: sent.likelihood_after }
  change(caller, request, id, (review, _) => review.respond(event, response))
}

fn withdraw_response(
  caller: SignedIn<Text>,
  request: Request,
  id: Str,
  event: Int,
) -> http.Response {
  change(caller, request, id, (review, _) => review.respond(event, none))
}

data SentTarget is Json { likelihood: Likelihood }

fn set_target(
  caller: SignedIn<Text>,
  request: Request,
  id: Str,
  sent: SentTarget,
) -> http.Response {
  change(caller, request, id, (review, _) => review.set_target(sent.likelihood))
}

fn remove_target(caller: SignedIn<Text>, request: Request, id: Str) -> http.Response {
  change(caller, request, id, (review, _) => review.set_target(none))
}

data SentClosing is Json { justification: Note? = none }

fn close(
  caller: SignedIn<Text>,
  request: Request,
  id: Str,
  body: http.Body,
  sent: http.Later<SentClosing>,
) -> http.Response {
  justification = if body.bytes.trim().is_empty() { none } else { sent.read().justification }
  change(caller, request, id, (review, now) => review.close(now, justification))
}

fn reopen(caller: SignedIn<Text>, request: Request, id: Str) -> http.Response {
  change(caller, request, id, (review, _) => review.reopen())
}

// Edits a review, and replies with its next question. Nothing is saved unless the combinations can
// still be worked out, so every stored review has a report.
fn change(
  caller: SignedIn<Text>,
  request: Request,
  id: Str,
  make_edit: pure fn(
    edit Review,
    Moment,
  ) fails Refusal | Mistake | Flaw | TooManyCombinations | WouldDropWork | NeedsResponses,
) -> http.Response {
  database.write(request, caller, (state, tx) => {
    var review = access.review_to_change(state, tx, id)
    make_edit(edit review, tx.now) catch e {
      fail match e {
        Refusal(refusal) => refusal_error(refusal)
        Mistake(mistake) => mistake_error(mistake)
        Flaw(flaw) => flaw_error(flaw)
        TooManyCombinations(_) => progress.too_complex()
        WouldDropWork(work) => return ask_permission(work)
        NeedsResponses(gaps) => return ask_for_responses(gaps)
      }
    }

    next = Progress.of(review)
    state.replace_review(tx.user_id, id, review)
    http.json_of(200, next)
  })
}

// The library's errors have no room for a list, so these refusals are replies of their own.
data EventsRefusal is Json { error: Text, message: Text, events: List<Int> }

fn ask_permission(work: WouldDropWork) -> http.Response {
  refusal = EventsRefusal {
    error: "would_drop_work",
    message: "this would remove events that have causes, evidence or a response, so to go ahead, send it again with their numbers in drop",
    events: work.events,
  }

  http.json(409, json.encode(refusal))
}

fn ask_for_responses(gaps: NeedsResponses) -> http.Response {
  refusal = EventsRefusal {
    error: "needs_responses",
    message: "these events are single points of failure, and need responses before the review can close",
    events: gaps.events,
  }

  http.json(409, json.encode(refusal))
}

fn refusal_error(refusal: Refusal) -> error.Error {
  match refusal {
    :no_such_event => error.not_found()
    :is_closed => error.conflict("this review is closed, so reopen it first", code: "closed")
    :misses_target => error.conflict(
      "this review misses its target, so it needs a justification to close",
      code: "misses_target",
    )
    :already_answered =>
      error.conflict("this event has been answered already", code: "already_answered")
  }
}

fn mistake_error(mistake: Mistake) -> error.Error {
  match mistake {
    :no_causes => error.bad_request("give at least one cause", code: "no_causes")
    :named_twice => error.bad_request("two of these causes have the same name", code: "named_twice")
    :unknown_event(number) =>
      error.conflict("this review has no event {number}", code: "unknown_event")
    :name_taken(number) => error.conflict(
      "event {number} has that name, so link to it if it's the same event, or else choose another name",
      code: "name_taken",
    )
    :has_causes(number) => error.conflict(
      "event {number} has causes of its own, which merging it would drop",
      code: "has_causes",
    )
    :figure_with_causes(number) => error.conflict(
      "event {number} has causes, so give a likelihood_after for those instead",
      code: "has_causes",
    )
    :above_likelihood(number) => error.conflict(
      "likelihood_after can't be above the likelihood of event {number}",
      code: "above_likelihood",
    )
    :counted_twice(number) => error.conflict(
      "event {number} counts these as two causes, so if one was entered twice, correct event {number} to leave it out, or if one brings about the other, give it as the other's cause",
      code: "counted_twice",
    )
  }
}

fn flaw_error(flaw: Flaw) -> error.Error {
  match flaw {
    :causes_itself(number) => error.conflict("event {number} would cause itself", code: "circular")
    :too_many_events =>
      error.new(422, "a review has at most {max_events} events", code: "too_many_events")
    :bad_count =>
      error.bad_request("count must be from 1 to the number of different causes", code: "bad_count")
  }
}
