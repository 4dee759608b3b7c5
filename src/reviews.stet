// The routes that start, list and delete reviews.
import json { Json }
import server/http { Created, Reply, Request, Response, SignedIn }
import server/private_rows { Private }
import server/verbs { Verbs }
import ./review { Review }
import ./state { database }
import ./words { Name }

pub fn add_routes(edit router: http.Router<Text>) { router.write("POST /reviews", start) }

data NewReview is Json { failure: Name }
data Summary is Json { id: Text, failure: Text, started: Moment }

fn start(caller: SignedIn<Text>, request: Request, new: NewReview) -> Response {
  database.write(request, caller, (state, tx) => {
    id = tx.new_id()
    review = Review { failure: new.failure, started: tx.now }
    state.reviews.insert((tx.user_id, id), Private(tx.user_id, review))
    Created(Summary { id, failure: new.failure, started: tx.now }).respond()
  })
}
