// The routes of the interview itself.
import error
import json { Json }
import server/http { Request, SignedIn }
import server/verbs { Verbs }
import ../access
import ../answers { Answer, Cause }
import ../progress { Progress }
import ../refusal { Refusal }
import ../review { Review }
import ../state { database, State }
import ../tree { Figure, Likelihood }
import ../words { Name, Note }

pub fn add_routes(edit router: http.Router<Text>) {
  router.read("GET /reviews/:id/question", show_question)

  // These recalculate inside their change, which takes up to about 0.2 s for the hardest tree.
  router.with(http.Options { cpu: 1s }, group => {
    group.write("POST /reviews/:id/events/:event/answer", answer)
    group.write("PUT /reviews/:id/events/:event/answer", correct)
    group.write("PUT /reviews/:id/events/:event/name", rename)
    group.write("PUT /reviews/:id/events/:event/response", respond)
    group.write("DELETE /reviews/:id/events/:event/response", withdraw_response)
    group.write("PUT /reviews/:id/target", set_target)
    group.write("DELETE /reviews/:id/target", remove_target)
    group.write("POST /reviews/:id/close", close)
    group.write("POST /reviews/:id/reopen", reopen)
  })
}

fn show_question(caller: SignedIn<Text>, request: Request, id: Str) -> Progress {
  database.read(request, state => question_for(state, caller, id))
}

pub fn question_for(state: State, caller: SignedIn<Text>, id: Str) -> Progress {
  Progress.of(access.review_to_read(state, caller, id))
}

type SentAnswer =
  | any(SentCauses)
  | all(SentCauses)
  | at_least(SentCount)
  | root(SentRoot)
  | guess(SentGuess)
  | same_as(SentLink)

SentAnswer is Json { tag = :member("kind") }

data SentCauses { causes: List<SentCause>, drop: List<Int> = [] }
data SentCount { count: WholeNumber, causes: List<SentCause>, drop: List<Int> = [] }
data SentCause { name: Name? = none, likelihood: Likelihood? = none, event: Int? = none }
data SentRoot { likelihood: Likelihood, evidence: Note, drop: List<Int> = [] }
data SentGuess { likelihood: Likelihood, drop: List<Int> = [] }
data SentLink { event: Int, drop: List<Int> = [] }

// It isn't an Int, since a count that's too large for one still gets bad_count.
type WholeNumber = F64 where it == it.floor(), "must be a whole number"

fn SentAnswer.checked(self) -> Answer {
  match self {
    :any(sent) => :caused(:any_one, sent.causes.map(cause => cause.checked()))
    :all(sent) => :caused(:all_together, sent.causes.map(cause => cause.checked()))
    :at_least(sent) =>
      :caused(:at_least(sent.count.to_int_clamped()), sent.causes.map(cause => cause.checked()))
    :root(sent) => :root(sent.likelihood, sent.evidence)
    :guess(sent) => :guess(sent.likelihood)
    :same_as(sent) => :same_as(sent.event)
  }
}

fn SentAnswer.may_drop(self) -> [Int] {
  match self {
    :any(sent) | :all(sent) => sent.drop
    :at_least(sent) => sent.drop
    :root(sent) => sent.drop
    :guess(sent) => sent.drop
    :same_as(sent) => sent.drop
  }
}

fn SentCause.checked(self) -> Cause {
  match (@name, @likelihood, @event) {
    (some(name), some(likelihood), none) => :new(name, likelihood)
    (none, none, some(number)) => :existing(number)
    else => fail error.bad_request(
      "a cause has either a name and a likelihood, or an event",
      code: "invalid_cause",
    )
  }
}

fn answer(
  caller: SignedIn<Text>,
  request: Request,
  id: Str,
  event: Int,
  sent: SentAnswer,
) -> http.Response {
  given = sent.checked()
  change(caller, request, id, (review, _) => review.answer(event, given, sent.may_drop()))
}

fn correct(
  caller: SignedIn<Text>,
  request: Request,
  id: Str,
  event: Int,
  sent: SentAnswer,
) -> http.Response {
  given = sent.checked()
  change(caller, request, id, (review, _) => review.correct(event, given, sent.may_drop()))
}

data SentName is Json { name: Name }

fn rename(
  caller: SignedIn<Text>,
  request: Request,
  id: Str,
  event: Int,
  sent: SentName,
) -> http.Response {
  change(caller, request, id, (review, _) => review.rename(event, sent.name))
}

data SentResponse is Json { response: Note, likelihood_after: Figure? = none }

fn respond(
  caller: SignedIn<Text>,
  request: Request,
  id: Str,
  event: Int,
  sent: SentResponse,
) -> http.Response {
  response = tree.Response { text: sent.response, figure: sent.likelihood_after }
  change(caller, request, id, (review, _) => review.respond(event, response))
}

fn withdraw_response(
  caller: SignedIn<Text>,
  request: Request,
  id: Str,
  event: Int,
) -> http.Response {
  change(caller, request, id, (review, _) => review.respond(event, none))
}

data SentTarget is Json { likelihood: Likelihood }

fn set_target(
  caller: SignedIn<Text>,
  request: Request,
  id: Str,
  sent: SentTarget,
) -> http.Response {
  change(caller, request, id, (review, _) => review.set_target(sent.likelihood))
}

fn remove_target(caller: SignedIn<Text>, request: Request, id: Str) -> http.Response {
  change(caller, request, id, (review, _) => review.set_target(none))
}

data SentClosing is Json { justification: Note? = none }

fn close(
  caller: SignedIn<Text>,
  request: Request,
  id: Str,
  body: http.Body,
  sent: http.Later<SentClosing>,
) -> http.Response {
  justification = if body.bytes.trim().is_empty() { none } else { sent.read().justification }
  change(caller, request, id, (review, now) => review.close(now, justification))
}

fn reopen(caller: SignedIn<Text>, request: Request, id: Str) -> http.Response {
  change(caller, request, id, (review, _) => review.reopen())
}

// Edits a review, and replies with its next question. Nothing is saved unless the combinations can
// still be worked out, so every stored review has a report.
fn change(
  caller: SignedIn<Text>,
  request: Request,
  id: Str,
  make_edit: pure fn(edit Review, Moment) fails Refusal,
) -> http.Response {
  database.write(request, caller, (state, tx) => {
    var review = access.review_to_change(state, tx, id)
    make_edit(edit review, tx.now) catch refusal { return refusal.reply() }

    next = Progress.of(review)
    state.replace_review(tx.user_id, id, review)
    http.json_of(200, next)
  })
}
