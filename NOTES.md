# Notes

## Open questions about the spec
None.

## Rules that must always hold
1. A cause shared by several branches counts as one event. No event counts twice toward a `count`.
2. No event causes itself, directly or through others.
3. Every listed combination produces the failure, no way to fail is left out, and no listed
   combination contains another.
4. The next question is about the unexplored cause that contributes the most risk.
5. A review is never closed while a single point of failure has no recorded response, including one
   whose partners are certain.
6. An answer that was accepted is never lost, unless its engineer's later edit replaces or drops it.
   One that was refused changes nothing.
7. Only its engineer changes a review, and only they and its reviewers see it.
8. Every stored review opens, with its whole tree and a report. So no new version may need more steps
   or room for a tree. One from before there were targets has none.
9. No answer removes an event with causes, evidence or a response unless its `drop` names that event,
   or it's a merged guess whose response moves.
10. A review is never closed with its target missed, unless it has a justification that its reviewers
    can read.
11. No figure or target changes the combinations, their order or likelihoods, the single points, or
    the order of guesses. `likelihood_after` is never above `likelihood_at_most`.
12. A `count` is from 1 to the number of its event's different causes, even after a merge. A count of 1
    gives the same combinations as `any`, and a count of them all gives the same as `all`.
13. No answer or merge leaves a figure counting for a cause that it made likelier, or moves one to a
    likelier cause.
14. Merging two guesses leaves the higher likelihood, whichever is merged into which.

## Other rules
- A likelihood is a probability above 0 and at most 1. A review's likelihoods should all be over the
  same span, such as the design life, which the service can't check.
- A cause is a single point of failure if it's in a listed combination whose other causes, if any,
  all have a likelihood of exactly 1, whether guessed or examined. It's listed once, and is ranked by
  its whole contribution. A certain cause is one too, if its whole combination is certain.
- A review that an earlier version closed is open again if it has a single point with no response.
  Any other keeps its closing time.
- The unwanted event starts as a guess of 1, and is its own single point of failure until explored.
- Once an event has causes, its own guess is dropped, and only events with no causes are in
  combinations or are single points of failure.
- A cause's contribution is the summed likelihood of the smallest combinations that it's in, with
  causes independent of each other unless they're the same event.
- `share_of_risk` is a combination's likelihood, or a cause's contribution, over the sum of all the
  combinations, to six places. Causes' shares overlap, so they can add up to more than 1.
- `likelihood_at_most` is that sum, or 1 if it's more. It's an upper bound, and is close when
  every cause is rare.
- Risks are worked out to 18 digits. One below about 1e-324 is shown as 0, but is ranked correctly.
- Of combinations that tie, the shorter is first. Of causes that tie, the one named earlier is. A tie
  is between the risks as they're worked out, so rounding in the last digits can break one.
- A guess that's in no smallest combination is still asked about, last.
- A question's `elsewhere` lists the events that can be linked as causes without making a loop.
- Two names that count as the same, and are already stored, stay until they're merged or renamed.
  Renaming either to another spelling of that name gets 409 `name_taken`.
- `POST` of an answer to an event that's already explored gets 409, so that it can't overwrite one.
- An event that an answer lists twice is one cause. So at least 2 of events 2, 2 and 3 needs both 2 and
  3, and at least 3 of them gets 400 `bad_count`.
- A merge of two causes of an event whose `count` is all of its causes lowers that count by one.
- A correction drops the events that no longer lead to the failure, with their responses. To keep a
  cause, list it by its `event`, since its name is still taken. An event's number is never used again.
- Only an event with no causes can be merged by `same_as`, whatever is in `drop`. The other event keeps
  its name, and takes the duplicate's response if it has none.
- `would_drop_work` comes after every other refusal of an answer. Its `events` includes those that
  `drop` already names. A merge of two events with responses gets it even if they're the same words.
- Any event may have a response. It stays through corrections and renames, and doesn't cover the
  causes that are found beneath it.
- A merge moves a figure with its response even to an event that's rarer than the figure, or has causes.
  In the second case it never counts, since withdrawing those causes removes it.
- A figure that an earlier version kept when its cause became likelier still counts, until it's replaced
  or an answer removes it.
- A cause counts at the lower of its figure and its likelihood. It's an improvement even if it saves
  nothing, or is in no combination.
- `saves` is worked out from the sum before that's limited to 1, so it can be more than 1. A target of
  1 is always met.
- A `reduce` question passes over a cause only if its sum is exactly 0, and not if it's just too small
  to show.
- A missed target only stops a review from closing if it has no justification. Causes that are
  unexplored or have no figure don't.
- A body that's sent with `close` is checked like any other, even if the review is closed already or
  needs no justification. So an unknown field gets 400.
- A review may close with unexamined guesses, which stay in its report.
- A closed review can't be edited until it's reopened, but can be shared or deleted. Closing it
  again changes nothing.
- An answer gets 422 if it would make over 200 events, over 5,000 combinations at any stage of the
  calculation, or more work than about 0.2 s (counted in steps). No list is ever cut short instead.
- A name, evidence, a response or a justification gets 400 if it has only spaces and invisible
  characters.
- A name has up to 200 bytes, evidence, a response or a justification 2,000, and a request 64 KiB. An
  engineer has up to 500 reviews, and a review up to 50 reviewers.
- Anyone who can reach the server can sign up, but not with an @ after the name's first character
  (400 `bad_name`), since it can't confirm an email address. Someone who already has such a name can
  log in, but needs a new account to be a reviewer.
- A wrong password sent to `DELETE /me` counts toward a limit on guessing. After five, further tries are
  slowed, and one that can't wait gets 429. A body that can't be read gets 400 or 415. None deletes anything.
- Deleting an account deletes its reviews, a moment after the reply. They leave shared lists at once.
- A reviewer's write gets 403, and a review that isn't yours to see gets 404.
- Only its engineer can list a review's reviewers. A reviewer who tries gets 404.
