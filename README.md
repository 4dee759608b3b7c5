# How Could This Gearbox Fail

This is an HTTP service for design reviews. An engineer names an unwanted event, such as losing drive, and
the service interviews them about its causes, and then about the causes of those. After each answer it works
out the smallest combinations of causes that produce the failure, and asks about the unexplored cause that
contributes the most risk.

Reviewers get a report of the ranked combinations, the guesses that nobody has examined, and the single
points of failure. A *single point of failure* is a cause that's in a combination by itself, or only with
causes that have a likelihood of 1. A review can't close until each one has a *response*, which says what
will be done about it.

## Running a review
Build the server and start it. It listens on 127.0.0.1:8080 and keeps its data in data/, unless you set
HOST, PORT or DATA.

    stet build
    tmp/main

Then paste this into another terminal. It needs python3, and curl 7.82 or later.

```sh
field() { python3 -c "import json, sys; print(json.load(sys.stdin)['$1'])"; }
api() { route=$1; shift; curl -sS "127.0.0.1:8080$route" -H "Authorization: Bearer $token" "$@"; echo; }

# Sign up, and start a review. Its first question asks what could cause event 1, "Loss of drive".
token=$(curl -sS 127.0.0.1:8080/join --json '{"name": "ann", "password": "a long password"}' | field token)
review=/reviews/$(api /reviews --json '{"failure": "Loss of drive"}' | field id)
api $review/question

# Either of these is enough. They become events 2 and 3, and the reply asks about 3, the riskier one.
api $review/events/1/answer --json '{"kind": "any", "causes": [
  {"name": "Shaft breaks", "likelihood": 0.0001}, {"name": "No oil pressure", "likelihood": 0.002}]}'

# Both of these are needed. The report then has two combinations, which add up to 0.0003.
api $review/events/3/answer --json '{"kind": "all", "causes": [
  {"name": "Main pump stops", "likelihood": 0.02}, {"name": "Backup pump stops", "likelihood": 0.01}]}'
api $review/report

# Closing is refused, since the shaft is a single point of failure. So give it a response.
api $review/close -X POST
api $review/events/2/response -X PUT --json '{"response": "Shot peen it", "likelihood_after": 0.00001}'

# Set a target. The risk that's left is 0.00021, which misses it, so closing needs a justification.
api $review/target -X PUT --json '{"likelihood": 0.00005}'
api $review/close -X POST
api $review/close --json '{"justification": "Accepted for the prototype only"}'
```

Once Ann has an account, use `/login` in place of `/join` to run it again.

### Questions
Each edit of a review replies with `combination_count`, `likelihood_at_most`, `likelihood_after`,
`meets_target` and the next `question`. The question's `ask` is `causes` while any event is unexplored, and
then `response` for each single point of failure. After that it's `close`, or if the target is missed,
`reduce` and then `justify`. A closed review's question is null. A cause's *contribution*, which decides
what's asked about first, is the summed likelihood of the combinations that it's in.

A refusal has an `error` code and a `message`.

### Answers
You can answer for any unexplored event, and not just the one that was asked about.

| Answer | What it means |
|-|-|
| `{"kind": "any", "causes": […]}` | Any one of the causes is enough. |
| `{"kind": "all", "causes": […]}` | All of the causes are needed. |
| `{"kind": "at_least", "count": 2, "causes": […]}` | The event happens when at least `count` of the causes do. |
| `{"kind": "root", "likelihood": 0.005, "evidence": "Rig test 12"}` | The event has been examined, and needs no more digging. |
| `{"kind": "guess", "likelihood": 0.01}` | The event has a new guess, and stays unexplored. |
| `{"kind": "same_as", "event": 4}` | The event is merged into another, which takes its place in every branch. |

A cause is `{name, likelihood}` if it's new, or `{event}` if it already appears elsewhere. A `count` is a whole
number from 1 to the number of different causes, and any other whole number gets 400 `bad_count`. The tree
shows `at_least` and its `count` even if `any` or `all` would say the same.

### Names
Two events of a review can't have the same name. One that's in use gets 409 `name_taken`, and one that an
answer gives twice gets 400 `named_twice`. Names are shown as they were given, but comparing them ignores
case, invisible characters, outer spaces, the kind and number of spaces between words, and whether an
accent is a character of its own. U+2010 to U+2015 and U+2212 count as `-`, U+2018 and U+2019 as `'`, and
U+201C and U+201D as `"`.

**The matching stops there.** "O-ring", "O ring" and "Oring" are three names. Other marks, such as a prime
(′), and letters that look alike, such as a Latin and a Cyrillic O, also make different names. A cause that's
entered under two names counts as two, which can hide a single point, so look through the question's
`elsewhere` before you add one.

### Merges and corrections
When both events of a merge are guesses, the one that stays takes the higher guess. In every other merge
it keeps what was known of it, even if the duplicate was likelier.

Merging two causes of the same `at_least` event gets 409 `counted_twice`, unless it needs just one of its
causes or all of them. If one of the two was entered twice, correct that event to leave it out. If one brings
about the other, give it as the other's cause, and both then count when it happens.

A correction removes the events that no longer lead to the failure, and a merge removes the duplicate.
If any of those has causes, evidence or a response, the answer gets 409 `would_drop_work`, with all
their numbers in `events`, in rising order. To go ahead, send it again with those numbers in `drop`,
as in `{"kind": "same_as", "event": 2, "drop": [3]}`. Any kind of answer may have `drop`, and other
numbers in it are ignored. No permission is needed to merge a guess whose response moves to the other
event, to replace what was known of an event that stays, or to replace or withdraw a response.

### Figures and the target
A response may have a *figure*, which is its `likelihood_after`. That's the cause's likelihood once the response
is carried out, from 0 (designed out) up to what it is today. A higher one gets 409 `above_likelihood`, and one
for an event with causes gets 409 `has_causes`. A figure is replaced, withdrawn and merged with its response,
and the tree shows it as it was given. If the event's likelihood later falls below it, the lower counts, and
while the event has causes, it counts for nothing. A cause with no figure keeps its likelihood.

A figure has to be given again if its cause turns out likelier. An answer or merge that raises an event's
likelihood removes its figure, even one of 0, and so does an answer that gives a likelihood to an event
that had causes. A merge moves a response without its figure if the event that stays is then likelier than
the duplicate was. The response's words stay, and none of this needs `drop`.

A combination's `likelihood_after` is the product of its causes' likelihoods after, and the review's is
the sum of those, or 1 if that's more. `meets_target` says whether that's at most the target, and is
null if there's none. The report's `improvements` has each cause whose figure counts, with its `event`,
`name`, `response`, `likelihood`, `likelihood_after` and `saves`, which is how far the sum would rise
without that response alone. The rest of the report, and the questions about causes and responses,
describe today's design.

A `reduce` question is about the cause with no figure whose combinations have the largest summed
`likelihood_after`, and its `share_of_risk` is that over the sum for all of them. When no such cause adds
any risk, the question is `justify`.

### Closing
Closing gets 409 `needs_responses` while any single point of failure has no response, with all their numbers
in `events`, in rising order. If the review misses its target, closing gets 409 `misses_target` unless it has
a `justification`, which never excuses a single point with no response. A justification is only kept if the
target is missed, and reopening clears it.

### How large a tree can be
An answer gets 422 if the tree would have over 200 events, or would take over 5,000 combinations or about
0.2 s to work out. No list is ever cut short instead. Those limits apply at every stage of the calculation, so
they can refuse a tree whose final list of combinations is short, and the order of an event's causes can
decide that. At least 2 of 100 new causes fit, and so do 19 of 20, but 10 of 20 don't.

**A tree of about 40 events can be past the limits, and a branch that's then left as a guess can hide a single
point.** Say that the failure needs all of four paths to fail, and each fails by any of nine causes of its own
or by one that all four share. The fourth path's answer is refused. If that path stays a guess, the report has
no single point and the review can close, though the shared cause is enough by itself. Joining that path's own
causes into one makes its answer fit, and shows the single point.

## Routes
| Route | What it does |
|-|-|
| `POST /join`, `/login` | These take `{name, password}`, and return a `token`. The name can't be an email address. |
| `POST /logout` | This ends the token that it's sent with. |
| `DELETE /me` | This deletes the account and its reviews. It always needs `{password}`, and a wrong or missing one gets 403. |
| `POST /reviews` | This starts a review of `{failure}`, which is event 1. |
| `GET /reviews`, `/shared-reviews` | These list your own reviews, and those that you review, which have the name of their `engineer`. They take `limit`, and the last page's `next` as `from`. |
| `GET`, `DELETE /reviews/:id` | These show the whole tree, or delete the review. |
| `GET /reviews/:id/question` | This shows the next question. |
| `POST /reviews/:id/events/:event/answer` | This answers for an unexplored event. |
| `PUT /reviews/:id/events/:event/answer` | This corrects an event's answer, by replacing it. |
| `PUT /reviews/:id/events/:event/name` | This renames an event to `{name}`. |
| `PUT`, `DELETE /reviews/:id/events/:event/response` | These record `{response}`, which may have a `likelihood_after`, or withdraw it. |
| `PUT`, `DELETE /reviews/:id/target` | These set the target to `{likelihood}`, or remove it. |
| `POST /reviews/:id/close`, `/reopen` | These close the review, with no body or `{justification}`, or open it again. |
| `GET /reviews/:id/report` | This shows the `combinations`, `single_points` and `guesses`, riskiest first, and the `improvements`, `target` and `justification`. `skip` and `limit` (50, from 1 to 200) page the combinations. |
| `PUT`, `DELETE /reviews/:id/reviewers/:member` | These let a member read the review, or stop that. |
| `GET /reviews/:id/reviewers` | This lists the review's reviewers, for its engineer. |
| `DELETE /shared-reviews/:id` | This stops you being a reviewer. |

To retry a write safely, send it with an `Idempotency-Key` header. A repeat of a write that was accepted usually
gets the first reply, and isn't applied again. **But a repeat doesn't always get the first reply.**
- A write that was refused runs again, so a repeated `close` can succeed once the responses are there.
- A repeated `/join` gets 409 `taken`.
- Replies are kept for a day, after which a repeat runs as a new write. If the server is short of memory, it
  keeps fewer, and a repeat may get 409 `already_done`.

## Looking after the server
**Run it only on a network where everyone is trusted.** Anyone who can reach it can sign up, under any
name that's free, including a colleague's. They can then put reviews in anyone's shared list, or fill
the server's memory, after which everyone's answers get 507. One account's reviews can take about 500 MB, and
the replies that are kept for its idempotency keys can take it well past that. On one large review, 20,000
of them took 1 GB of memory, which deleting the review didn't free.

There's no way to change or reset a password, or to hand a review to another engineer.

**Stop the server before you copy its data,** since a copy that's cut short can open with reviews missing.
Make a copy before you upgrade, because an earlier version may refuse what this one has written.

Reviews from earlier versions open with their whole trees, but a few are worth a second look.
- A review that was closed before a cause with certain partners counted as a single point is open again if
  such a cause has no response. Those reviews are checked at each start, which can take about 0.2 s for one
  that's near the limits and has certain causes.
- A figure that was kept when its cause became likelier still counts, until it's replaced or an answer removes it.
- Two stored names that now count as the same stay two events, until they're merged or one is renamed.

## What's proved
The proofs cover every tree, for calls that don't panic. They trust the library's store, sign-in and JSON. They
start once a request has been read, and end before its reply is sent. They rank risks, and compare them with the
target, as those are worked out to 18 digits. So rounding can break a tie, and a target can be missed by less
than a reply shows.

**The tree**
- No event causes itself, and every event leads to the failure.
- No two events of a review have the same number, and a number is never used again.
- A `count` is from 1 to the number of its event's causes, and none of those is listed twice. Two of them
  can only be merged if the count is 1, or is all of them. In the second case it falls by one.
- If a review's names all differ, no edit makes two of them the same. Even if they don't, no rename gives
  an event another's name.
- An answer, correction, merge, rename, response or target that's accepted is recorded as it was given.
  The other events that still lead to the failure stay as they were, except as a merge requires. The
  target only changes when it's set or removed.
- Merging two guesses leaves the higher, whichever is merged into which. In any other merge, the event
  that stays keeps its own likelihood and evidence.
- An edit that's refused changes nothing.
- No answer removes an event with causes, evidence or a response unless its `drop` names that event,
  or it's a merged guess whose response's words are now the other event's.

**The combinations and their risk**
- Each combination produces the failure and has no cause to spare, none contains another, and no way to
  fail is missing.
- A cause that's linked or merged into several branches counts as one event.
- A count of 1 gives the same combinations as `any`, and a count of all the causes the same as `all`.
- A combination's likelihood is the product of its causes', and a cause's contribution is the sum
  over the combinations that it's in. Each multiplication and addition is exact to 18 digits.

**What the responses buy**
- Once the responses are carried out, each cause counts at the lower of its likelihood and any figure.
  The combinations stay the same, in the same order, and are multiplied and added up in the same way.
- No answer or merge leaves a figure counting for a cause that it made likelier, or whose causes it
  withdrew. A figure that a merge moves never counts for a cause that's likelier than the duplicate was.
  In every other case, a figure stays or moves with its response.
- The review's likelihood after is never above today's, even with rounding.
- The target is met just when the likelihood after is at most the target.
- Today's combinations, likelihoods, single points and guesses take no account of figures or the target.
- The improvements are just the causes whose figures count. The largest saving is first, and ties go to the
  lower number.

**The question and the report**
- A closed review has no question. An open review's is the first of these that applies, and ties go to the
  lower number.
  1. It asks for the causes of the unexplored event that contributes the most risk.
  2. It asks for a response to the riskiest single point of failure that has none.
  3. It asks whether to close, unless the target is missed.
  4. It asks how to reduce the cause that still adds the most risk, of those that add some and have no figure.
  5. It asks for a justification.
- The question has that event's number. Its `leads_to` has just the events that it directly causes, and
  `elsewhere` just those that can be its causes without making a loop.
- A page of the report has the combinations from `skip` on, likeliest first, each with the numbers
  and names of just its causes.
- The report's single points of failure and guesses are exactly those of the tree, riskiest first.
  If the causes with a likelihood of 1 don't produce the failure, but do with one more, that one is listed.

**Closing**
- A review only closes with a response for every single point of failure, and keeps those while it's closed.
- A review has a justification just while it's closed with its target missed. It's the one that it was
  closed with, and its report has it.
- Nothing but those two rules stops a review from closing, so long as its combinations can be worked out.
- A closed review refuses every edit. No route can change its tree or its target until it's been reopened,
  or leave it closed with another justification. Closing and reopening change neither the tree nor the target.
- Upgrading a review from the first stored version keeps its tree, and reopens it if a single point has
  no response. Otherwise it keeps its closing time, if its combinations can be worked out.

**Who may do what**
- No route changes a review for anyone but its engineer.
- Only its engineer and those recorded as its reviewers can read a review, and it's always found for them.
- Anyone else who asks for its tree, question or report gets the same reply as if it didn't exist, apart
  from how long that takes. The check of who may change it tells them nothing either.

## What's checked on every change
The store refuses any change that would break one of these rules.
- Only its engineer changes a review, and only they choose its reviewers, who may leave.
- An engineer has at most 500 reviews, and a review at most 50 reviewers.

## What's only tested
Random interviews get the same replies, refusals, whole tree and report from the server as from a plain model with
exact arithmetic. They reach about 50 events, and up to 700 combinations. Everything below rests on that and
the other tests alone.

**Requests and replies**
- A request is turned into the right edit, which is saved, and the right reply is sent.
- Accepted answers survive crashes, disk faults and races.
- The right edits are refused, each with the right error. Permission to drop work is only asked when it's
  needed, and that refusal and a refused close list the right events.
- The right names count as the same, and the right text counts as blank.
- New causes are numbered in the order they're given, the whole tree is shown as it's stored, and each
  question has the right wording.

**Risks and their order**
- The roundings add up to very little, and the 18 digits become the right likelihoods and shares in a reply.
- Each saving is worked out correctly.
- The report lists no single point, guess or improvement twice.
- Of two combinations that tie, the shorter is first, and no figure or target reorders them.

**Limits**
- The right trees are refused as too complex, and every stored review is within the limits.
- A count of 1, or of all the causes, has the same order and limits as `any` or `all`.
- The built server works out the largest review that's allowed, with a figure on every cause, and refuses
  10 of 20 within a second. That review's report was timed by hand, at under 0.2 s.

**Accounts and privacy**
- Every write starts with the check of who may change the review, and no route lets one engineer reach
  another's, with any kind of answer.
- No list or other reply tells an outsider of a review.
- Whoever can sign up can be named as a reviewer.
- Only its own password deletes an account, however new the session is, and its reviews are then deleted.

**Earlier versions**
- The server opens stores that four earlier versions wrote. It runs the upgrade, and reads reviews from before
  there were figures, targets or counts.

## Changing the program
NOTES.md has the rules that must always hold, and the finer ones that this page leaves out. Before you commit, run
`stet prove --thorough` and `stet test --thorough --scripts`.

- The routes are in src/routes/, apart from the health check in src/main.stet.
- Every edit goes through src/review.stet, which calls answers.stet, merges.stet, names.stet or responses.stet.
  Each reason for refusing one is in src/refusal.stet.
- combinations.stet finds the combinations. ranking.stet has today's risk in them, outlook.stet has what the
  responses leave, and questions.stet chooses what to ask.
- A module's own tests are beside it. The server's are in src/scenes/, with a file for each subject. They send
  requests by requests.tests, build answers by bodies.tests, and read replies by replies.tests.
- The scripts in test/ run the built server. Each store_ script opens the old store of the same name.
