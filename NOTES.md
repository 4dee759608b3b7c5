# Notes

## Rules that must always hold
1. A cause shared by several branches counts as one event.
2. No event causes itself, directly or through others.
3. A `count` is from 1 to the number of its event's different causes, even after a merge, and no event
   counts twice toward it. A count of 1 gives the same combinations as `any`, and a count of them all
   gives the same as `all`.
4. Every listed combination produces the failure, no way to fail is left out, and no listed
   combination contains another.
5. The next question is about the unexplored cause that contributes the most risk.
6. A review is never closed while a single point of failure has no recorded response, including one
   whose partners are certain. Nor is it closed with its target missed, unless it has a justification
   that its reviewers can read.
7. An answer that was refused changes nothing, and one that was accepted is never lost, unless its
   engineer's later edit replaces or drops it. An answer only drops an event with causes, evidence or a
   response if its `drop` names that event, or it's a merged guess whose response moves.
8. No figure or target changes the combinations, their order or likelihoods, the single points, or
   the order of guesses. `likelihood_after` is never above `likelihood_at_most`.
9. No answer or merge leaves a figure counting for a cause that it made likelier, or moves one to a
   likelier cause.
10. Merging two guesses leaves the higher likelihood, whichever is merged into which.
11. Only its engineer changes a review, and only they and its reviewers see it.
12. Every stored review opens, with its whole tree and a report. So no new version may need more steps
    or room for a tree.

## Other rules
### Risk
- A likelihood is a probability above 0 and at most 1. A review's likelihoods should all be over the
  same span, such as the design life, which the service can't check.
- The unwanted event starts as a guess of 1, and is its own single point of failure until explored.
- Once an event has causes, its own guess is dropped, and only events with no causes are in
  combinations or are single points of failure.
- A single point's partners must have a likelihood of exactly 1, whether guessed or examined. A certain
  cause is one too, if its whole combination is certain. Each is ranked by its whole contribution.
- Causes are taken to be independent of each other, unless they're the same event.
- `likelihood_at_most` is the sum of all the combinations, or 1 if that's more. It's an upper bound, and
  is close when every cause is rare.
- `share_of_risk` is a combination's likelihood, or a cause's contribution, over that sum before it's
  limited, to six places. Causes' shares overlap, so they can add up to more than 1.
- A risk below about 1e-324 is shown as 0, but is ranked correctly, and `reduce` still asks about it.
- A guess that's in no smallest combination is still asked about, last.

### Answers
- `POST` of an answer to an event that's already explored gets 409 `already_answered`.
- An event that an answer lists twice is one cause. So at least 2 of events 2, 2 and 3 needs both 2 and
  3, and at least 3 of them gets 400 `bad_count`.
- To keep a cause through a correction, list it by its `event`, since its name is still taken.
- Only an event with no causes can be merged by `same_as`. The other event keeps its name, and takes the
  duplicate's response if it has none.
- A count that's above the number of causes listed gets `bad_count` before any name or link is looked at.
  One that's only too high because an event is listed twice gets it after those. A merge gets `circular`
  before `counted_twice`, and `would_drop_work` comes after every other refusal of an answer.
- The `events` of `would_drop_work` include those that `drop` already names. A merge of two events with
  responses gets it even if they're the same words.
- Of two stored names that count as the same, neither can be renamed to another spelling of that name
  (409 `name_taken`).
- A name has up to 200 bytes, evidence, a response or a justification 2,000, and a request 64 KiB. Each of
  those texts gets 400 if it has only spaces and invisible characters. The blank Braille character (U+2800)
  isn't counted as one of those.

### Responses and closing
- Any event may have a response. It stays through corrections and renames, and doesn't cover the
  causes that are found beneath it.
- A merge moves a figure with its response even to an event that's rarer than the figure, or has causes.
  In the second case it never counts, since withdrawing those causes removes it.
- A cause whose figure counts is an improvement even if it saves nothing, or is in no combination.
- `saves` is worked out from the sum before that's limited to 1, so it can be more than 1. A target of
  1 is always met.
- A review may close with unexamined guesses, which stay in its report.
- A closed review can be shared or deleted, and closing it again changes nothing.
- A body that's sent with `close` is checked like any other, even if the review is closed already or
  needs no justification. So an unknown field gets 400.

### Accounts and reviewers
- A name with an @ after its first character gets 400 `bad_name`, since the server can't confirm an email
  address. Someone who already has such a name can log in, but needs a new account to be a reviewer.
- A wrong password sent to `DELETE /me` counts toward a limit on guessing. After five, further tries are
  slowed, and one that can't wait gets 429. A body that can't be read gets 400 or 415. None deletes anything.
- A deleted account's reviews leave shared lists at once, and are deleted a moment after the reply.
- A reviewer's write gets 403, and a review that isn't yours to see gets 404. So does a reviewer who
  asks for the list of a review's reviewers.
