// The routes of the interview itself.
import server/http { Request, SignedIn }
import server/verbs { Verbs }
import ../access
import ../progress { Progress }
import ../refusal { Refusal }
import ../request_bodies { SentAnswer, SentClosing, SentName, SentResponse, SentTarget }
import ../review { Review }
import ../state { database, State }
import ../tree { Response }

pub fn add_routes(edit router: http.Router<Text>) {
  router.read("GET /reviews/:id/question", show_question)

  // These recalculate inside their change, which takes up to about 0.2 s for the hardest tree.
  router.with(http.Options { cpu: 1s }, group => {
    group.write("POST /reviews/:id/events/:event/answer", answer)
    group.write("PUT /reviews/:id/events/:event/answer", correct)
    group.write("PUT /reviews/:id/events/:event/name", rename)
    group.write("PUT /reviews/:id/events/:event/response", respond)
    group.write("DELETE /reviews/:id/events/:event/response", withdraw_response)
    group.write("PUT /reviews/:id/target", set_target)
    group.write("DELETE /reviews/:id/target", remove_target)
    group.write("POST /reviews/:id/close", close)
    group.write("POST /reviews/:id/reopen", reopen)
  })
}

fn show_question(caller: SignedIn<Text>, request: Request, id: Str) -> Progress {
  database.read(request, state => question_for(state, caller, id))
}

pub fn question_for(state: State, caller: SignedIn<Text>, id: Str) -> Progress {
  Progress.of(access.review_to_read(state, caller, id))
}

fn answer(
  caller: SignedIn<Text>,
  request: Request,
  id: Str,
  event: Int,
  sent: SentAnswer,
) -> http.Response {
  (given, drop) = sent.checked()
  change(caller, request, id, (review, _) => review.answer(event, given, drop))
}

fn correct(
  caller: SignedIn<Text>,
  request: Request,
  id: Str,
  event: Int,
  sent: SentAnswer,
) -> http.Response {
  (given, drop) = sent.checked()
  change(caller, request, id, (review, _) => review.correct(event, given, drop))
}

fn rename(
  caller: SignedIn<Text>,
  request: Request,
  id: Str,
  event: Int,
  sent: SentName,
) -> http.Response {
  change(caller, request, id, (review, _) => review.rename(event, sent.name))
}

fn respond(
  caller: SignedIn<Text>,
  request: Request,
  id: Str,
  event: Int,
  sent: SentResponse,
) -> http.Response {
  response = Response { text: sent.response, figure: sent.likelihood_after }
  change(caller, request, id, (review, _) => review.respond(event, response))
}

fn withdraw_response(
  caller: SignedIn<Text>,
  request: Request,
  id: Str,
  event: Int,
) -> http.Response {
  change(caller, request, id, (review, _) => review.respond(event, none))
}

fn set_target(
  caller: SignedIn<Text>,
  request: Request,
  id: Str,
  sent: SentTarget,
) -> http.Response {
  change(caller, request, id, (review, _) => review.set_target(sent.likelihood))
}

fn remove_target(caller: SignedIn<Text>, request: Request, id: Str) -> http.Response {
  change(caller, request, id, (review, _) => review.set_target(none))
}

fn close(
  caller: SignedIn<Text>,
  request: Request,
  id: Str,
  body: http.Body,
  sent: http.Later<SentClosing>,
) -> http.Response {
  justification = if body.bytes.trim().is_empty() { none } else { sent.read().justification }
  change(caller, request, id, (review, now) => review.close(now, justification))
}

fn reopen(caller: SignedIn<Text>, request: Request, id: Str) -> http.Response {
  change(caller, request, id, (review, _) => review.reopen())
}

// Edits a review, and replies with its next question. Nothing is saved unless the combinations can
// still be worked out, so every stored review has a report.
fn change(
  caller: SignedIn<Text>,
  request: Request,
  id: Str,
  make_edit: pure fn(edit Review, Moment) fails Refusal,
) -> http.Response {
  database.write(request, caller, (state, tx) => {
    var review = access.review_to_change(state, tx, id)
    make_edit(edit review, tx.now) catch refusal { return refusal.reply() }

    next = Progress.of(review)
    state.replace_review(tx.user_id, id, review)
    http.json_of(200, next)
  })
}
