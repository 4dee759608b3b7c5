// Every reason for which an edit of a review is refused, and the reply that each gets.
//
// To add one, give it a case and an arm in `error`, and fail with it where it's found. Whatever is
// wrong with the caller or with the request itself isn't here, since the routes and access.stet
// find that before the edit starts.
import error
import json { Json }
import server/http
import ./tree { max_events }

// Each number is an event's.
pub type Refusal =
  | is_closed
  | no_such_event
  | already_answered
  | no_causes
  | bad_count
  | unknown_event(Int)
  | name_taken(Int)
  | named_twice
  | causes_itself(Int)
  | has_causes(Int)
  | counted_twice(Int)
  | too_many_events
  | too_complex
  | would_drop_work(List<Int>)
  | figure_with_causes(Int)
  | above_likelihood(Int)
  | needs_responses(List<Int>)
  | misses_target

pub fn Refusal.error(self) -> error.Error {
  match self {
    :is_closed => error.conflict("this review is closed, so reopen it first", code: "closed")
    :no_such_event => error.not_found()
    :already_answered =>
      error.conflict("this event has been answered already", code: "already_answered")
    :no_causes => error.bad_request("give at least one cause", code: "no_causes")
    :bad_count =>
      error.bad_request("count must be from 1 to the number of different causes", code: "bad_count")
    :unknown_event(number) =>
      error.conflict("this review has no event {number}", code: "unknown_event")
    :name_taken(number) => error.conflict(
      "event {number} has that name, so link to it if it's the same event, or else choose another name",
      code: "name_taken",
    )
    :named_twice => error.bad_request("two of these causes have the same name", code: "named_twice")
    :causes_itself(number) => error.conflict("event {number} would cause itself", code: "circular")
    :has_causes(number) => error.conflict(
      "event {number} has causes of its own, which merging it would drop",
      code: "has_causes",
    )
    :counted_twice(number) => error.conflict(
      "event {number} counts these as two causes, so if one was entered twice, correct event {number} to leave it out, or if one brings about the other, give it as the other's cause",
      code: "counted_twice",
    )
    :too_many_events =>
      error.new(422, "a review has at most {max_events} events", code: "too_many_events")
    :too_complex => error.new(
      422,
      "that makes too many combinations to work out, so split the review or join some causes",
      code: "too_complex",
    )
    :would_drop_work(_) => error.conflict(
      "this would remove events that have causes, evidence or a response, so to go ahead, send it again with their numbers in drop",
      code: "would_drop_work",
    )
    :figure_with_causes(number) => error.conflict(
      "event {number} has causes, so give a likelihood_after for those instead",
      code: "has_causes",
    )
    :above_likelihood(number) => error.conflict(
      "likelihood_after can't be above the likelihood of event {number}",
      code: "above_likelihood",
    )
    :needs_responses(_) => error.conflict(
      "these events are single points of failure, and need responses before the review can close",
      code: "needs_responses",
    )
    :misses_target => error.conflict(
      "this review misses its target, so it needs a justification to close",
      code: "misses_target",
    )
  }
}

data ErrorWithEvents is Json { error: Text, message: Text, events: List<Int> }

// Fails with the refusal's error. But an error has no room for a list, so a refusal that lists
// events returns a reply of its own.
pub fn Refusal.reply(self) -> http.Response {
  failure = @error()
  :would_drop_work(events) | :needs_responses(events) = self else fail failure
  body = ErrorWithEvents { error: failure.code, message: failure.public_message(), events }
  http.json(failure.status, json.encode(body))
}
