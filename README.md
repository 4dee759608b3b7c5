# How Could This Gearbox Fail

An HTTP service that interviews an engineer about an unwanted event, such as losing drive, and grows
a tree of its causes. After each answer it works out the smallest combinations of causes that produce
the failure, and asks about the unexplored cause that contributes the most risk. Reviewers get the
ranked combinations, the single points of failure and the guesses that nobody has examined.
A single point of failure is a cause that's in a combination by itself, or only with causes that have
a likelihood of 1. A response can say how likely its cause will be afterward, and the report then shows
what the responses buy, against the review's target.

## Running it
    stet build
    tmp/main

It listens on 127.0.0.1:8080 and keeps its data in data/. Set HOST, PORT or DATA to change those.
Back that folder up before you upgrade, since an earlier version may refuse what this one has written.
Reviews that were closed before a cause with certain partners counted as a single point are checked
again at each start. That's quick, except for one that's near the limits below and has certain causes,
which can add about 0.2 s.

**Run it only on a network where everyone is trusted.** Anyone who can reach it can sign up, under any
name that's free, including a colleague's. They can then put reviews in anyone's shared list, or fill
the server's memory, after which everyone's answers get 507. One account can store about 500 MB.

```sh
field() { python3 -c "import json, sys; print(json.load(sys.stdin)['$1'])"; }
api() { path=$1; shift; curl -sS "127.0.0.1:8080$path" -H "Authorization: Bearer $token" "$@"; echo; }

token=$(curl -sS 127.0.0.1:8080/join --json '{"name": "ann", "password": "a long password"}' | field token)
review=/reviews/$(api /reviews --json '{"failure": "Loss of drive"}' | field id)
api $review/question  # What could cause event 1, "Loss of drive"?

# These become events 2 and 3. The reply asks about 3, which has most of the risk.
api $review/events/1/answer --json '{"kind": "any", "causes": [
  {"name": "Shaft breaks", "likelihood": 0.0001}, {"name": "No oil pressure", "likelihood": 0.002}]}'
api $review/events/3/answer --json '{"kind": "all", "causes": [
  {"name": "Main pump stops", "likelihood": 0.02}, {"name": "Backup pump stops", "likelihood": 0.01}]}'

api $review/report
api $review/close -X POST  # Refused: the shaft is a single point of failure.
api $review/events/2/response -X PUT --json '{"response": "Shot peen it", "likelihood_after": 0.00001}'
api $review/target -X PUT --json '{"likelihood": 0.00005}'
api $review/close -X POST  # Refused: the pumps leave it at 0.00021.
api $review/close --json '{"justification": "Accepted for the prototype only"}'
```

## Routes
| Route | What it does |
|-|-|
| `POST /join`, `/login` | Take `{name, password}`, and return a `token`. The name can't be an email address. `POST /logout` ends it |
| `DELETE /me` | Deletes the account and its reviews. It always needs `{password}`, and a wrong or missing one gets 403 |
| `POST /reviews` | Starts a review of `{failure}`, which is event 1 |
| `GET /reviews`, `/shared-reviews` | List your own reviews, and those you review, which have the name of their `engineer`. Take `limit`, and the last page's `next` as `from` |
| `GET`, `DELETE /reviews/:id` | Show the whole tree, or delete the review |
| `GET /reviews/:id/question` | The next question |
| `POST /reviews/:id/events/:event/answer` | Answers for any unexplored event |
| `PUT /reviews/:id/events/:event/answer` | Corrects an event's answer, by replacing it |
| `PUT /reviews/:id/events/:event/name` | Renames an event to `{name}` |
| `PUT`, `DELETE /reviews/:id/events/:event/response` | Record `{response}`, which may have a `likelihood_after`, or withdraw it |
| `PUT`, `DELETE /reviews/:id/target` | Set the target to `{likelihood}`, or remove it |
| `POST /reviews/:id/close`, `/reopen` | Close the review, with no body or `{justification}`, or open it again |
| `GET /reviews/:id/report` | `combinations`, `single_points` and `guesses`, riskiest first, and the `improvements`, `target` and `justification`. `skip` and `limit` (50, up to 200) page the combinations |
| `PUT`, `DELETE /reviews/:id/reviewers/:member` | Let a member read the review, or stop that. `GET /reviews/:id/reviewers` lists them |
| `DELETE /shared-reviews/:id` | Stop being a reviewer |

An answer is one of these:

| Answer | Meaning |
|-|-|
| `{"kind": "any", "causes": […]}` | Any one cause is enough. A cause is `{name, likelihood}` if it's new, or `{event}` if it appears elsewhere |
| `{"kind": "all", "causes": […]}` | All the causes are needed |
| `{"kind": "at_least", "count": 2, "causes": […]}` | It happens when at least `count` of the causes do. The tree shows this kind and its `count`, even if `any` or `all` would say the same |
| `{"kind": "root", "likelihood": 0.005, "evidence": "Rig test 12"}` | It needs no more digging |
| `{"kind": "same_as", "event": 4}` | It turns out to be another event, which takes its place in every branch |
| `{"kind": "guess", "likelihood": 0.01}` | A new guess. It stays unexplored |

A `count` is a whole number from 1 to the number of different causes, and any other whole number gets
400 `bad_count`. Merging two causes of the same `at_least` event gets 409 `counted_twice`, unless it needs
just one of its causes or all of them. If one of the two was entered twice, correct that event to leave
it out. If one brings about the other, give it as the other's cause, and both then count when it happens.

Two events of a review can't have the same name. One that's in use gets 409 `name_taken`, and one that an
answer gives twice gets 400 `named_twice`. Names are shown as they were given, but comparing them ignores
case, invisible characters, outer spaces, the kind and number of spaces between words, and whether an
accent is a character of its own. U+2010 to U+2015 and U+2212 count as `-`, U+2018 and U+2019 as `'`, and
U+201C and U+201D as `"`. **The matching stops there.** "O-ring", "O ring" and "Oring" are three names.
Other marks, such as a prime (′), and letters that look alike, such as a Latin and a Cyrillic O, also make
different names. A cause that's entered under two names counts as two, which can hide a single point, so
look through the question's `elsewhere` before you add one.

When both events of a merge are guesses, the one that stays takes the higher guess. In every other merge
it keeps what was known of it, even if the duplicate was likelier.

A correction removes the events that no longer lead to the failure, and a merge removes the duplicate.
If any of those has causes, evidence or a response, the answer gets 409 `would_drop_work`, with all
their numbers in `events`, in rising order. To go ahead, send it again with those numbers in `drop`,
as in `{"kind": "same_as", "event": 2, "drop": [3]}`. Any kind of answer may have `drop`, and other
numbers in it are ignored. No permission is needed to merge a guess whose response moves to the other
event, to replace what was known of an event that stays, or to replace or withdraw a response.

Each answer, rename, response, change of target, close and reopen replies with `combination_count`,
`likelihood_at_most`, `likelihood_after`, `meets_target` and the next `question`. Its `ask` is `causes`
while any is unexplored, then `response` for each single point of failure, and then `close`, or if the
target is missed, `reduce` and then `justify`. A closed review's question is null.
A refusal has an `error` code and a `message`. Closing gets 409 `needs_responses` while any single point of
failure has no response, with all their numbers in `events`, in rising order. A write that repeats an
`Idempotency-Key` header gets its first reply again.

An answer gets 422 if the tree would have over 200 events, or would take over 5,000 combinations or
about 0.2 s to work out. Those limits apply at every stage of the calculation, so they can refuse a
tree whose final list of combinations is short, and the order of an event's causes can decide that.
At least 2 of 100 new causes fit, and so do 19 of 20, but 10 of 20 don't.

## Figures and the target
A response's *figure* is its `likelihood_after`: the cause's likelihood once the response is carried out,
from 0 (designed out) up to what it is today. A higher one gets 409 `above_likelihood`, and one for an
event with causes gets 409 `has_causes`. It's replaced, withdrawn and merged with its response, and the
tree shows it as it was given. If the event's likelihood later falls below it, the lower counts, and
while the event has causes, it counts for nothing. A cause with no figure keeps its likelihood.

A figure has to be given again if its cause turns out likelier. An answer or merge that raises an event's
likelihood removes its figure, even one of 0, and so does an answer that gives a likelihood to an event
that had causes. A merge moves a response without its figure if the event that stays is then likelier than
the duplicate was. The response's words stay, and none of this needs `drop`.

A combination's `likelihood_after` is the product of its causes' likelihoods after, and the review's is
the sum of those, or 1 if that's more. `meets_target` says whether that's at most the target, and is
null if there's none. The report's `improvements` has each cause whose figure counts, with its `event`,
`name`, `response`, `likelihood`, `likelihood_after` and `saves`, which is how far the sum would rise
without that response alone. The largest saving is first, and ties go to the lower number. The rest of
the report, and the questions about causes and responses, describe today's design.

A `reduce` question is about the cause with no figure whose combinations have the largest summed
`likelihood_after`, and its `share_of_risk` is that over the sum for all of them. When no such cause adds
any risk, the question is `justify`. Closing a review that misses its target gets 409 `misses_target`
unless it has a `justification`, which never excuses a single point with no response. A justification
is only kept if the target is missed, and reopening clears it.

## What's proved, and what's tested
The proofs cover every tree, for calls that don't panic. They trust the library's store, sign-in and
JSON. These gaps apply to all of the rules below:
- Turning a request into an edit, saving it and sending the reply are only tested. So is showing the
  whole tree.
- Risks are ranked, and compared with the target, as they're worked out to 18 digits. So rounding can
  break a tie. How far the roundings add up is only tested, and so is turning those digits into the
  likelihoods and shares that are shown.
- That the report lists no single point, guess or improvement twice is only tested.

### Proved
**The tree**
- No event causes itself, and every event leads to the failure.
- No two events of a review have the same number, and a number is never used again. That new causes are
  numbered in the order they're given is only tested.
- A `count` is from 1 to the number of its event's causes, and none of those is listed twice. Two of them
  can only be merged if the count is 1, or is all of them. In the second case it falls by one.
- If a review's names all differ, no edit makes two of them the same. Even if they don't, no rename gives
  an event another's name. Which names count as the same, and which text counts as blank, is only tested.
- An answer, correction, merge, rename, response or target that's accepted is recorded as it was given.
  The other events that still lead to the failure stay as they were, except as a merge requires. The
  target only changes when it's set or removed.
- Merging two guesses leaves the higher, whichever is merged into which. In any other merge, the event
  that stays keeps its own likelihood and evidence.
- An edit that's refused changes nothing. Which edits are refused, and with what error, is only tested.
- No answer removes an event with causes, evidence or a response unless its `drop` names that event,
  or it's a merged guess whose response's words are now the other event's. That permission is only asked
  when it's needed, and which events the refusal lists, is only tested.

**The combinations and their risk**
- Each combination produces the failure and has no cause to spare, none contains another, and no way to
  fail is missing. Which trees are refused as too complex, and that every stored review is within those
  limits, is only tested.
- A cause that's linked or merged into several branches counts as one event. One that's entered twice,
  under different names, counts as two.
- A count of 1 gives the same combinations as `any`, and a count of all the causes the same as `all`.
  That they also have the same order and limits is only tested.
- A combination's likelihood is the product of its causes', and a cause's contribution is the sum
  over the combinations that it's in. Each multiplication and addition is exact to 18 digits.

**What the responses buy**
- Once the responses are carried out, each cause counts at the lower of its likelihood and any figure.
  The combinations stay the same, in the same order, and are multiplied and added up in the same way.
- No answer or merge leaves a figure counting for a cause that it made likelier, or whose causes it
  withdrew. A figure that a merge moves never counts for a cause that's likelier than the duplicate was.
  In every other case, a figure stays or moves with its response.
- The review's likelihood after is never above today's, even with rounding.
- The target is met just when the likelihood after is at most the target.
- Today's combinations, likelihoods, single points and guesses take no account of figures or the target.
  That those don't reorder combinations which tie is only tested.
- The improvements are just the causes whose figures count, largest saving first, and ties go to the
  lower number. Working out each saving is only tested.

**The question and the report**
- An open review's question is the first of these that applies, and ties go to the lower number. A closed
  review has no question.
  1. The causes of the unexplored event that contributes the most risk.
  2. A response to the riskiest single point of failure that has none.
  3. Whether to close, unless the target is missed.
  4. How to reduce the cause that still adds the most risk, of those that add some and have no figure.
  5. A justification.
- The question has that event's number. Its `leads_to` has just the events that it directly causes, and
  `elsewhere` just those that can be its causes without making a loop. Its wording is only tested.
- A page of the report has the combinations from `skip` on, likeliest first, each with the numbers
  and names of just its causes. That the shorter of two that tie is first is only tested.
- The report's single points of failure and guesses are exactly those of the tree, riskiest first.
  If the causes with a likelihood of 1 don't produce the failure, but do with one more, that one is listed.

**Closing**
- A review only closes with a response for every single point of failure, and keeps those while it's
  closed. Which events a refusal lists is only tested.
- A review has a justification just while it's closed with its target missed. It's the one that it was
  closed with, and its report has it.
- Nothing but those two rules stops a review from closing, so long as its combinations can be worked out.
- A closed review refuses every edit. No route can change its tree or its target until it's been reopened,
  or leave it closed with another justification. Closing and reopening change neither the tree nor the
  target.
- Upgrading a review from the first stored version keeps its tree, and reopens it if a single point has
  no response. Otherwise it keeps its closing time, if its combinations can be worked out. That the store
  runs the upgrade, and reads reviews from before there were figures, targets or counts, is only tested.

**Who may do what**
- No route changes a review for anyone but its engineer. That's also checked on every change.
- Only its engineer and those recorded as its reviewers can read a review, and it's always found for them.
- Anyone else who asks for its tree, question or report gets the same reply as if it didn't exist, apart
  from how long that takes. The check of who may change it tells them nothing either. That every write
  starts with that check, and that the lists of reviews and reviewers give nothing away, is only tested.

### Checked on every change
Only its engineer chooses a review's reviewers, who may leave. An engineer has at most 500 reviews,
and a review at most 50 reviewers.

### Only tested
- Random interviews get the same replies, refusals, whole tree and report from the server as from a
  plain model with exact arithmetic (src/scenes/model.tests). They reach about 50 events, and up to 700
  combinations.
- No list or other reply tells an outsider of a review, and no route lets one engineer reach another's,
  with any kind of answer.
- Accepted answers survive crashes, disk faults and races.
- Whoever can sign up can be named as a reviewer, and a deleted account's reviews are deleted.
- Only its own password deletes an account, however new the session is.
- The built server works out the largest review that's allowed, with a figure on every cause
  (test/run.stet). That report was timed by hand, at under 0.2 s. It refuses 10 of 20 within a second.
- It opens stores that four earlier versions wrote (the store_ scripts in test/).
