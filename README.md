# How Could This Gearbox Fail

An HTTP service that interviews an engineer about an unwanted event, such as losing drive, and grows
a tree of its causes. After each answer it works out the smallest combinations of causes that produce
the failure, and asks about the unexplored cause that contributes the most risk. Reviewers get the
ranked combinations, the single points of failure and the guesses that nobody has examined.
A single point of failure is a cause that's in a combination by itself, or only with causes that have
a likelihood of 1. A response can say how likely its cause will be afterward, and the report then shows
what the responses buy, against the review's target.

## Running it
    stet build
    tmp/main

It listens on 127.0.0.1:8080 and keeps its data in data/. Set HOST, PORT or DATA to change those.
Back that folder up before you upgrade, since an earlier version may refuse what this one has written.
Reviews that were closed before a cause with certain partners counted as a single point are checked
again at each start. That's quick, except for one that's near the limits below and has certain causes,
which can add about 0.2 s.

**Run it only on a network where everyone is trusted.** Anyone who can reach it can sign up, under any
name that's free, including a colleague's. They can then put reviews in anyone's shared list, or fill
the server's memory, after which everyone's answers get 507. One account can store about 500 MB.

```sh
field() { python3 -c "import json, sys; print(json.load(sys.stdin)['$1'])"; }
api() { path=$1; shift; curl -sS "127.0.0.1:8080$path" -H "Authorization: Bearer $token" "$@"; echo; }

token=$(curl -sS 127.0.0.1:8080/join --json '{"name": "ann", "password": "a long password"}' | field token)
review=/reviews/$(api /reviews --json '{"failure": "Loss of drive"}' | field id)
api $review/question  # What could cause event 1, "Loss of drive"?

# These become events 2 and 3. The reply asks about 3, which has most of the risk.
api $review/events/1/answer --json '{"kind": "any", "causes": [
  {"name": "Shaft breaks", "likelihood": 0.0001}, {"name": "No oil pressure", "likelihood": 0.002}]}'
api $review/events/3/answer --json '{"kind": "all", "causes": [
  {"name": "Main pump stops", "likelihood": 0.02}, {"name": "Backup pump stops", "likelihood": 0.01}]}'

api $review/report
api $review/close -X POST  # Refused: the shaft is a single point of failure.
api $review/events/2/response -X PUT --json '{"response": "Shot peen it", "likelihood_after": 0.00001}'
api $review/target -X PUT --json '{"likelihood": 0.00005}'
api $review/close -X POST  # Refused: the pumps leave it at 0.00021.
api $review/close --json '{"justification": "Accepted for the prototype only"}'
```

## Routes
| Route | What it does |
|-|-|
| `POST /join`, `/login` | Take `{name, password}`, and return a `token`. The name can't be an email address. `POST /logout` ends it, and `DELETE /me` deletes the account |
| `POST /reviews` | Starts a review of `{failure}`, which is event 1 |
| `GET /reviews`, `/shared-reviews` | List your own reviews, and those you review, which have the name of their `engineer`. Take `limit`, and the last page's `next` as `from` |
| `GET`, `DELETE /reviews/:id` | Show the whole tree, or delete the review |
| `GET /reviews/:id/question` | The next question |
| `POST /reviews/:id/events/:event/answer` | Answers for any unexplored event |
| `PUT /reviews/:id/events/:event/answer` | Corrects an event's answer, by replacing it |
| `PUT /reviews/:id/events/:event/name` | Renames an event to `{name}` |
| `PUT`, `DELETE /reviews/:id/events/:event/response` | Record `{response}`, which may have a `likelihood_after`, or withdraw it |
| `PUT`, `DELETE /reviews/:id/target` | Set the target to `{likelihood}`, or remove it |
| `POST /reviews/:id/close`, `/reopen` | Close the review, with no body or `{justification}`, or open it again |
| `GET /reviews/:id/report` | `combinations`, `single_points` and `guesses`, riskiest first, and the `improvements`, `target` and `justification`. `skip` and `limit` (50, up to 200) page the combinations |
| `PUT`, `DELETE /reviews/:id/reviewers/:member` | Let a member read the review, or stop that. `GET /reviews/:id/reviewers` lists them |
| `DELETE /shared-reviews/:id` | Stop being a reviewer |

An answer is one of these:

| Answer | Meaning |
|-|-|
| `{"kind": "any", "causes": […]}` | Any one cause is enough. A cause is `{name, likelihood}` if it's new, or `{event}` if it appears elsewhere |
| `{"kind": "all", "causes": […]}` | All the causes are needed |
| `{"kind": "at_least", "count": 2, "causes": […]}` | It happens when at least `count` of the causes do. The tree shows this kind and its `count`, even if `any` or `all` would say the same |
| `{"kind": "root", "likelihood": 0.005, "evidence": "Rig test 12"}` | It needs no more digging |
| `{"kind": "same_as", "event": 4}` | It turns out to be another event, which takes its place in every branch |
| `{"kind": "guess", "likelihood": 0.01}` | A new guess. It stays unexplored |

A `count` is a whole number from 1 to the number of different causes, and any other whole number gets
400 `bad_count`. Merging two causes of the same `at_least` event gets 409 `counted_twice`, unless it needs
just one of its causes or all of them. If one of the two was entered twice, correct that event to leave
it out. If one brings about the other, give it as the other's cause, and both then count when it happens.

A correction removes the events that no longer lead to the failure, and a merge removes the duplicate.
If any of those has causes, evidence or a response, the answer gets 409 `would_drop_work`, with all
their numbers in `events`, in rising order. To go ahead, send it again with those numbers in `drop`,
as in `{"kind": "same_as", "event": 2, "drop": [3]}`. Any kind of answer may have `drop`, and other
numbers in it are ignored. No permission is needed to merge a guess whose response moves to the other
event, to replace what was known of an event that stays, or to replace or withdraw a response.

Each answer, rename, response, change of target, close and reopen replies with `combination_count`,
`likelihood_at_most`, `likelihood_after`, `meets_target` and the next `question`. Its `ask` is `causes`
while any is unexplored, then `response` for each single point of failure, and then `close`, or if the
target is missed, `reduce` and then `justify`. A closed review's question is null.
A refusal has an `error` code and a `message`. A write that repeats an `Idempotency-Key` header gets
its first reply again.

An answer gets 422 if the tree would have over 200 events, or would take over 5,000 combinations or
about 0.2 s to work out. Those limits apply at every stage of the calculation, so they can refuse a
tree whose final list of combinations is short, and the order of an event's causes can decide that.
At least 2 of 100 new causes fit, and so do 19 of 20, but 10 of 20 don't.

## Figures and the target
A response's *figure* is its `likelihood_after`: the cause's likelihood once the response is carried out,
from 0 (designed out) up to what it is today. A higher one gets 409 `above_likelihood`, and one for an
event with causes gets 409 `has_causes`. It's replaced, withdrawn and merged with its response, and the
tree shows it as it was given. If the event's likelihood later falls below it, the lower counts, and
while the event has causes, it counts for nothing. A cause with no figure keeps its likelihood.

A combination's `likelihood_after` is the product of its causes' likelihoods after, and the review's is
the sum of those, or 1 if that's more. `meets_target` says whether that's at most the target, and is
null if there's none. The report's `improvements` has each cause whose figure counts, with its `event`,
`name`, `response`, `likelihood`, `likelihood_after` and `saves`, which is how far the sum would rise
without that response alone. The largest saving is first, and ties go to the lower number. The rest of
the report, and the questions about causes and responses, describe today's design.

A `reduce` question is about the cause with no figure whose combinations have the largest summed
`likelihood_after`, and its `share_of_risk` is that over the sum for all of them. When no such cause adds
any risk, the question is `justify`. Closing a review that misses its target gets 409 `misses_target`
unless it has a `justification`, which never excuses a single point with no response. A justification
is only kept if the target is missed, and reopening clears it.

## What's proved, and what's tested
The proofs cover every tree, for calls that don't panic. They trust the library's store, sign-in and
JSON. Which names count as the same, and which text counts as blank, is only tested.

### Proved
**The tree**
- No event causes itself, and every event leads to the failure.
- No two events of a review have the same number, and a number is never used again.
- A `count` is from 1 to the number of its event's causes, and none of those is listed twice. A merge of
  two of them only goes ahead if the count is 1, which stays, or all of them, which falls by one.
- No edit gives two events the same name, in a review whose names all differ.
- An answer, correction, merge, rename, response or target that's accepted is recorded as it was given.
  The other events that still lead to the failure keep their names, causes, counts, likelihoods,
  responses and figures, except as a merge requires, and no other edit changes the target. An edit that's
  refused changes nothing. Which edits are accepted, and with what error the others are refused, is only
  tested.
- No answer removes an event with causes, evidence or a response unless its `drop` names that event,
  or it's a merged guess whose response is now the other event's. That permission is only asked when
  it's needed, and which events the refusal lists, is only tested.

**The combinations and their risk**
- Whenever combinations are worked out, each one produces the failure and has no cause to spare,
  none contains another, and no way to fail is missing. A shared cause counts as one event in that.
  Which trees are refused as too complex is only tested (NOTES.md has the limits).
- That includes events that need at least some of their causes. A count of 1 means the same as `any`,
  and a count of them all the same as `all`. That they also have the same order and limits is only tested.
- A combination's likelihood is the product of its causes', and a cause's contribution is the sum
  over the combinations that it's in. Each product and sum is exact to 18 digits, for anything above
  1e-999000, which is far below what a tree can make. How far those roundings add up is only tested,
  and so is working out the `likelihood`, `likelihood_at_most` and `share_of_risk` that are shown.

**What the responses buy**
- Each cause counts at the lower of its likelihood and any figure. The combinations after are today's,
  in the same order, with the products and sums of those, worked out as today's are.
- The review's likelihood after is never above today's, however they're rounded to 18 digits, in any
  tree of up to 200 events. Turning those digits into the numbers that are shown is only tested.
- The target is met just when the likelihood after is at most the target.
- What's proved above and below of today's combinations, single points and guesses holds whatever the
  figures and the target are. That those don't reorder combinations which tie is only tested.
- The improvements are just the causes whose figures count, largest saving first, and ties go to the
  event that was named first. Working out each saving, and that none is listed twice, is only tested.

**The question and the report**
- While a review is open, the question is about the unexplored cause with the largest contribution.
  If there's none, it asks for a response to the riskiest single point of failure that lacks one. If
  there's none of those, it asks whether to close, unless the target is missed. Then it's about the cause
  with no figure that contributes the most after, or asks for a justification if none contributes
  anything. Ties go to the event that was named first. A closed review has no question.
- The question has that event's number, and `leads_to` and `elsewhere` have just the right events.
  Its wording is only tested.
- A page of the report has the combinations from `skip` on, likeliest first, each with the numbers
  and names of just its causes. That the shorter of two that tie is first is only tested.
- The report's single points of failure and guesses are exactly those of the tree, riskiest first.
  Any cause that's all that stands between some certain causes and the failure is a single point.
  That none is listed twice is only tested.

**Closing**
- A review only closes with a response for every single point of failure, and keeps those while it's
  closed.
- A review has a justification just while it's closed with its target missed. It's the one that it was
  closed with, and its report has it.
- Nothing but those two rules stops a review from closing, so long as its combinations can be worked out.
- Upgrading a review from the first stored version keeps its tree, and opens it if a single point has
  no response. Otherwise it keeps its closing time, if its combinations can be worked out. That the store
  runs the upgrade, and reads reviews from before there were figures and targets, is only tested.
- A closed review refuses every edit. No route changes the tree or the target of one that's stored, or
  its justification while it stays closed. Closing and reopening leave the tree and the target as they
  are.

**Who may do what**
- No route changes a review for anyone but its engineer. That's also checked on every change.
- A stored review is only read for its engineer, or for someone who's recorded as its reviewer, and
  the lookup finds it for them.
- For anyone else, whether a review exists and what's in it make no difference to any tree, question
  or report that they ask for, or to its refusal. Nor do they to the lookup that a write begins with.
  That leaves out timing, and the lists of reviews and reviewers.

The proofs about edits and replies stop at the handlers. That each one passes on the caller and the
answer that it was sent, and saves or replies with the result, is only tested.

### Checked on every change
Only its engineer chooses a review's reviewers, who may leave. An engineer has at most 500 reviews,
and a review at most 50 reviewers.

### Only tested
- Random interviews get the same replies, refusals, whole tree and report from the server as from a
  plain model with exact arithmetic (src/model.tests). They reach about 50 events, and up to 700
  combinations.
- No list or other reply tells an outsider of a review, and each route keeps customers apart. That
  generated test can only send one of the three kinds of answer that have causes, and notes that, so
  it runs once for each.
- Accepted answers survive crashes, disk faults and races.
- Whoever can sign up can be named as a reviewer, and a deleted account's reviews are deleted.
- The built server works out the largest review that's allowed, with a figure on every cause
  (test/run.stet). That report was timed by hand, at under 0.2 s. It refuses 10 of 20 within a second.
- It opens stores that three earlier versions wrote (test/upgrade.stet, test/upgrade_responses.stet,
  test/upgrade_counts.stet).
