// The routes that share a review with its reviewers.
import error
import format
import json { Json }
import server/http { Request, SignedIn }
import server/verbs { Verbs }
import ../access
import ../state { database, Seat }
import ./reviews { Summary, ListQuery }

pub fn add_routes(edit router: http.Router<Text>) {
  router.read("GET /reviews/:id/reviewers", list)
  router.write("PUT /reviews/:id/reviewers/:member", add)
  router.write("DELETE /reviews/:id/reviewers/:member", remove)
  router.read("GET /shared-reviews", list_shared)
  router.write("DELETE /shared-reviews/:id", leave)
}

data Reviewers is Json { reviewers: List<Text> }

fn list(caller: SignedIn<Text>, request: Request, id: Str) -> Reviewers {
  ids = database.read(request, state => access.reviewer_ids(state, caller, id))
  members = database.members()
  Reviewers { reviewers: ids.filter_map(reviewer => members.get(reviewer)?.name).sorted() }
}

fn add(caller: SignedIn<Text>, request: Request, id: Str, member: Str) -> http.Response {
  database.write(request, caller, (state, tx) => {
    _ = access.review_to_change(state, tx, id)
    reviewer = error.found(tx.members.by_name(member))
    if reviewer.id == tx.user_id {
      fail error.conflict("this is your own review", code: "own_review")
    }

    state.seats.put((reviewer.id, id), Seat { engineer: tx.user_id })
    http.empty(204)
  })
}

fn remove(caller: SignedIn<Text>, request: Request, id: Str, member: Str) -> http.Response {
  database.write(request, caller, (state, tx) => {
    _ = access.review_to_change(state, tx, id)
    state.seats.remove((error.found(tx.members.by_name(member)).id, id))
    http.empty(204)
  })
}

data SharedReview { summary: format.Flat<Summary>, engineer: Text }
data SharedPage { reviews: List<SharedReview>, next: Text? }
SharedPage is Json { writes_null = true }

// A deleted account has no name, so its reviews are left out for the moment until they're deleted.
fn list_shared(caller: SignedIn<Text>, request: Request, query: ListQuery) -> SharedPage {
  members = database.members()
  database.read(request, state => {
    rows = state.seats.all().under(caller.id).reversed()
    page = rows.page(query.from, query.limit, ((_, id), seat) => {
      summary = reviews.summary(id, try access.visible_review(state, caller, id))
      SharedReview { summary: format.Flat(summary), engineer: try members.get(seat.engineer)?.name }
    })

    SharedPage { reviews: page.items, next: page.next }
  })
}

fn leave(caller: SignedIn<Text>, request: Request, id: Str) -> http.Response {
  database.write(request, caller, (state, tx) => {
    if not state.seats.has((tx.user_id, id)) { fail error.not_found() }
    state.seats.remove((tx.user_id, id))
    http.empty(204)
  })
}
