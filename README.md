# How Could This Gearbox Fail

An HTTP service that interviews an engineer about an unwanted event, such as losing drive, and grows
a tree of its causes. After each answer it works out the smallest combinations of causes that produce
the failure, and asks about the unexplored cause that contributes the most risk. Reviewers get the
ranked combinations, the single points of failure and the guesses that nobody has examined.

## Running it
    stet build
    tmp/main

It listens on 127.0.0.1:8080 and keeps its data in data/. Set HOST, PORT or DATA to change those.

```sh
field() { python3 -c "import json, sys; print(json.load(sys.stdin)['$1'])"; }
api() { path=$1; shift; curl -sS "127.0.0.1:8080$path" -H "Authorization: Bearer $token" "$@"; echo; }

token=$(curl -sS 127.0.0.1:8080/join --json '{"name": "ann", "password": "a long password"}' | field token)
review=/reviews/$(api /reviews --json '{"failure": "Loss of drive"}' | field id)
api $review/question  # What could cause event 1, "Loss of drive"?

# These become events 2 and 3. The reply asks about 3, which has most of the risk.
api $review/events/1/answer --json '{"kind": "any", "causes": [
  {"name": "Shaft breaks", "likelihood": 0.0001}, {"name": "No oil pressure", "likelihood": 0.002}]}'
api $review/events/3/answer --json '{"kind": "all", "causes": [
  {"name": "Main pump stops", "likelihood": 0.02}, {"name": "Backup pump stops", "likelihood": 0.01}]}'

api $review/report
api $review/close -X POST  # Refused: the shaft is a single point of failure.
api $review/events/2/response -X PUT --json '{"response": "Shot peen the splines"}'
api $review/close -X POST
```

## Routes
| Route | What it does |
|-|-|
| `POST /join`, `/login` | Take `{name, password}`, and return a `token`. `POST /logout` ends it, and `DELETE /me` deletes the account |
| `POST /reviews` | Starts a review of `{failure}`, which is event 1 |
| `GET /reviews`, `/shared-reviews` | List your own reviews, and those you review. Take `limit`, and the last page's `next` as `from` |
| `GET`, `DELETE /reviews/:id` | Show the whole tree, or delete the review |
| `GET /reviews/:id/question` | The next question |
| `POST /reviews/:id/events/:event/answer` | Answers for any unexplored event |
| `PUT /reviews/:id/events/:event/answer` | Corrects an event's answer, by replacing it |
| `PUT /reviews/:id/events/:event/name` | Renames an event to `{name}` |
| `PUT`, `DELETE /reviews/:id/events/:event/response` | Record `{response}`, or withdraw it |
| `POST /reviews/:id/close`, `/reopen` | Close the review, or open it again |
| `GET /reviews/:id/report` | `combinations`, `single_points` and `guesses`, riskiest first. `skip` and `limit` (50, up to 200) page the combinations |
| `PUT`, `DELETE /reviews/:id/reviewers/:member` | Let a member read the review, or stop that. `GET /reviews/:id/reviewers` lists them |
| `DELETE /shared-reviews/:id` | Stop being a reviewer |

An answer is one of these:

| Answer | Meaning |
|-|-|
| `{"kind": "any", "causes": […]}` | Any one cause is enough. A cause is `{name, likelihood}` if it's new, or `{event}` if it appears elsewhere |
| `{"kind": "all", "causes": […]}` | All the causes are needed |
| `{"kind": "root", "likelihood": 0.005, "evidence": "Rig test 12"}` | It needs no more digging |
| `{"kind": "same_as", "event": 4}` | It turns out to be another event, which takes its place in every branch |
| `{"kind": "guess", "likelihood": 0.01}` | A new guess. It stays unexplored |

Each answer, rename, response, close and reopen replies with `combination_count`,
`likelihood_at_most` and the next `question`. Its `ask` is `causes` while any is unexplored, then
`response` for each single point of failure, and then `close`. A closed review's question is null.
A refusal has an `error` code and a `message`. A write that repeats an `Idempotency-Key` header gets
its first reply again.

## What's proved, and what's tested
Proved, for every tree:
- No event causes itself.
- Whenever combinations are worked out, each one produces the failure and has no cause to spare,
  none contains another, and no way to fail is missing. A shared cause counts as one event in that.
- The combinations are in order of the likelihoods worked out for them, and while a review is open,
  the question is about an unexplored cause with the largest contribution, if there's any left.
  Working out the likelihoods and contributions is only tested.
- The single points of failure and the guesses that are found are exactly those of the tree.
- A closed review has a response for every single point of failure, and nothing else in its tree
  stops a review from closing.
- A stored review is only read for its engineer, or for someone who's recorded as its reviewer. That
  trusts the library's sign-in and store.

Checked on every change: only its engineer changes a review or chooses its reviewers.

Only tested: that answers build the tree that they describe, that the search finishes within its
limits at the largest size, the routes and their JSON, and that accepted answers survive crashes,
disk faults and races.
