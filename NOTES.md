# Notes

## Open questions about the spec
- **What does "contributes the most risk" mean?** We take a cause's contribution to be the summed
  likelihood of the smallest combinations that it's in (the Fussell-Vesely measure), with causes
  independent of each other unless they're the same event. That overstates a cause whose partners are
  likely: one of 0.0001 that needs any of ten others of 0.9 counts as 0.0009, and so is asked about
  before a single point of 0.0005. Exact probabilities would put it second.
- **May a review close with unexamined guesses?** Yes. The spec only names single points of failure,
  so guesses stay in the report for the reviewers to see.
- **Is a cause a single point if all its partners are certain?** Not here. If a leak needs "Gearbox is
  running", with a likelihood of 1, the review closes with no response to the leak.
- **How large is "modest-sized"?** Up to 200 events, 5,000 combinations at each stage of the
  calculation, and about 0.2 s of work. That refuses some trees with a short answer. A failure that
  needs two paths, which each need one shared branch of 625 combinations, is too much work. Another,
  with one combination, is accepted only if its shared cause is listed early. Accepting all of those
  would take another method, such as a decision diagram.
- **Should an edit that drops work be refused, or be undoable?** A correction drops the branches that
  it leaves out, and a merge drops the duplicate's likelihood and evidence, and its response if both
  have one. Neither warns. Sending a correction's causes again by name gets 409, which guards against
  that, but also meets anyone who only changes `any` to `all`, or retries with no `Idempotency-Key`.
- **Who may see a review?** The spec doesn't say. Weaknesses of a design are confidential, so there
  are accounts: the engineer who starts a review answers, and the reviewers they name can read.
- **Can everyone who reaches the server be trusted?** Anyone can sign up, under any free name. They
  can put a review in anyone's shared list, which doesn't say whose it is. One account can store about
  500 MB, and once memory is full, everyone's answers get 507. Invitations would close all three.
- **Should an email address be allowed as a name?** It isn't, since a stranger could take a
  colleague's. Someone who already has one needs a new account to be a reviewer.

## Rules that must always hold
1. A cause shared by several branches counts as one event.
2. No event causes itself, directly or through others.
3. Every listed combination produces the failure, no way to fail is left out, and no listed
   combination contains another.
4. The next question is about the unexplored cause that contributes the most risk.
5. A review is never closed while a single point of failure has no recorded response.
6. An answer that was accepted is never lost, unless its engineer's later edit replaces or drops it.
   One that was refused changes nothing.
7. Only its engineer changes a review, and only they and its reviewers see it.
8. Every stored review has a report, so no new version may need more steps or room for a tree.

## Other rules
- A likelihood is a probability above 0 and at most 1. A review's likelihoods should all be over the
  same span, such as the design life, which the service can't check.
- The unwanted event starts as a guess of 1, and is its own single point of failure until explored.
- Once an event has causes, its own guess is dropped, and only events with no causes are in
  combinations or are single points of failure.
- `share_of_risk` is a combination's likelihood, or a cause's contribution, over the sum of all the
  combinations, to six places. Causes' shares overlap, so they can add up to more than 1.
- `likelihood_at_most` is that sum, or 1 if it's more. It's an upper bound, and is close when
  every cause is rare.
- Risks are worked out to 18 digits. One below about 1e-324 is shown as 0, but is ranked correctly.
- Of combinations that tie, the shorter is first. Of causes that tie, the one named earlier is. A tie
  is between the risks as they're worked out, so rounding in the last digits can break one.
- A guess that's in no smallest combination is still asked about, last.
- A question's `elsewhere` lists the events that can be linked as causes without making a loop.
- Two events of a review can't have the same name (409 `name_taken`), ignoring case, invisible
  characters, outer spaces, and the kind and number of spaces between words. Two such names that are
  already stored stay until they're merged or renamed.
- `POST` of an answer to an event that's already explored gets 409, so that it can't overwrite one.
- A correction drops the events that no longer lead to the failure, with their responses. To keep a
  cause, list it by its `event`, since its name is still taken. An event's number is never used again.
- Only an event with no causes can be merged by `same_as`. The other event keeps its own likelihood,
  and takes the duplicate's response if it has none.
- Any event may have a response. It stays through corrections and renames, and doesn't cover the
  causes that are found beneath it.
- A closed review can't be edited until it's reopened, but can be shared or deleted. Closing it
  again changes nothing.
- An answer gets 422 if it would make over 200 events, over 5,000 combinations at any stage of the
  calculation, or more work than about 0.2 s (counted in steps). No list is ever cut short instead.
- A name, evidence or a response gets 400 if it has only spaces and invisible characters.
- A name has up to 200 bytes, evidence or a response 2,000, and a request 64 KiB. An engineer has up
  to 500 reviews, and a review up to 50 reviewers.
- Anyone who can reach the server can sign up, but not with an @ after the name's first character
  (400 `bad_name`), since it can't confirm an email address.
- Deleting an account deletes its reviews, a moment after the reply.
- A reviewer's write gets 403, and a review that isn't yours to see gets 404.
- Only its engineer can list a review's reviewers. A reviewer who tries gets 404.
