// The routes that start, list, show and delete reviews.
import json { Json }
import server/http { Created, Reply, Request, SignedIn }
import server/private_rows { Private }
import server/verbs { Verbs }
import ../access
import ../review { Review }
import ../state { database, State }
import ../tree { Event, Tree }
import ../words { Name }

pub fn add_routes(edit router: http.Router<Text>) {
  router.write("POST /reviews", start)
  router.read("GET /reviews", list)
  router.read("GET /reviews/:id", show)
  router.write("DELETE /reviews/:id", delete)
}

pub data Summary { id: Text, failure: Text, started: Moment, closed: Moment? }
pub Summary is Json { writes_null = true }

pub fn summary(id: Str, review: Review) -> Summary {
  Summary { id, failure: review.failure(), started: review.started, closed: review.closed }
}

data NewReview is Json { failure: Name }

fn start(caller: SignedIn<Text>, request: Request, new: NewReview) -> http.Response {
  database.write(request, caller, (state, tx) => {
    id = tx.new_id()
    review = Review(new.failure, tx.now)
    state.reviews.insert((tx.user_id, id), Private(tx.user_id, review))
    Created(summary(id, review)).respond()
  })
}

pub type PageSize = Int where 1 <= it <= 200
pub data ListQuery is http.Query { from: Text = "", limit: PageSize = 50 }

data Page { reviews: List<Summary>, next: Text? }
Page is Json { writes_null = true }

fn list(caller: SignedIn<Text>, request: Request, query: ListQuery) -> Page {
  database.read(request, state => {
    rows = state.reviews.all().under(caller.id).reversed()
    page = rows.page(
      query.from,
      query.limit,
      ((_, id), _) => summary(id, try access.visible_review(state, caller, id)),
    )
    Page { reviews: page.items, next: page.next }
  })
}

pub data WholeTree is Json { review: Summary, events: List<EventView> }

pub data EventView is Json {
  event: Int,
  name: Text,
  kind: Literal,
  likelihood: F64? = none,
  evidence: Text? = none,
  count: Int? = none,
  causes: List<Int>? = none,
  response: Text?,
  likelihood_after: F64?,
}

fn event_view(tree: Tree, event: Event) -> EventView {
  var view = EventView {
    event: event.number,
    name: event.name,
    kind: "guess",
    likelihood: event.likelihood(),
    response: event.response?.text,
    likelihood_after: event.response?.figure,
  }

  match event.finding {
    :guess(_) => {}
    :root(_, evidence) => {
      view.kind = "root"
      view.evidence = evidence
    }
    :caused(needs, causes) => {
      view.kind = match needs {
        :any_one => "any"
        :all_together => "all"
        :at_least(_) => "at_least"
      }

      if needs is :at_least(count) { view.count = count }
      view.causes = causes.map(at => tree.events[at].number)
    }
  }

  view
}

fn show(caller: SignedIn<Text>, request: Request, id: Str) -> WholeTree {
  database.read(request, state => tree_for(state, caller, id))
}

pub fn tree_for(state: State, caller: SignedIn<Text>, id: Str) -> WholeTree {
  review = access.review_to_read(state, caller, id)
  var events = review.tree.events.map(event => event_view(review.tree, event))
  events.sort_by(view => view.event)
  WholeTree { review: summary(id, review), events }
}

fn delete(caller: SignedIn<Text>, request: Request, id: Str) -> http.Response {
  database.write(request, caller, (state, tx) => {
    _ = access.review_to_change(state, tx, id)  // This fails unless the caller has such a review.
    state.remove_review(tx.user_id, id)
    http.empty(204)
  })
}
