// Proves that a request about one review tells its caller nothing of any that they may not see.
// Nothing calls this code. The lists of reviews and of reviewers are left to the scenes.
import error
import server/http { SignedIn }
import server/private_rows { Private }
import server/saved_state { Tx }
import ./access
import ./progress { Progress }
import ./review { Review }
import ./routes/interview
import ./routes/report { Report }
import ./routes/reviews { WholeTree }
import ./state { State }

type Outcome<T> = replied(T) | refused(error.Error)

fn outcome<T>(reply: fn() -> T fails error.Error) -> Outcome<T> {
  :replied(reply() catch refusal { return :refused(refusal) })
}

// Each route that shows a review. Add a case for a new one.
pub type Read = tree | question | report(report.ReportQuery)

type View = tree(WholeTree) | question(Progress) | report(Report)

fn reply_to(state: State, caller: SignedIn<Text>, id: Str, asked: Read) -> View {
  match asked {
    :tree => :tree(reviews.tree_for(state, caller, id))
    :question => :question(interview.question_for(state, caller, id))
    :report(query) => :report(report.report_for(state, caller, id, query))
  }
}

// Adding, changing or deleting a review makes no difference to the tree, the question or the report
// that's shown for any id, or to its refusal, unless the caller is its engineer or its reviewer.
pub fn hidden_review_changes_no_read(
  edit state: State,
  caller: SignedIn<Text>,
  id: Str,
  asked: Read,
  hidden: Hidden,
) -> ProofOnly<Bool> fails nothing {
  claim result

  is_reviewer = state.seats.get((caller.id, hidden.id))?.engineer == hidden.engineer
  if caller.id == hidden.engineer or is_reviewer { return proof_only(true) }

  before = outcome(() => reply_to(state, caller, id, asked))
  hidden.save(edit state)
  after = outcome(() => reply_to(state, caller, id, asked))
  proof_only(identical(before, after))
}

// Nor does it change the review that a write by anyone but its engineer starts from, or its
// refusal.
pub fn hidden_review_changes_no_write(
  edit state: State,
  tx: Tx,
  id: Str,
  hidden: Hidden,
) -> ProofOnly<Bool> fails nothing {
  claim result

  if tx.user_id == hidden.engineer { return proof_only(true) }
  before = outcome(() => access.review_to_change(state, tx, id))
  hidden.save(edit state)
  after = outcome(() => access.review_to_change(state, tx, id))
  proof_only(identical(before, after))
}

// What's stored under one engineer and id, which may be nothing.
pub data Hidden { engineer: Text, id: Text, review: Review? }

fn Hidden.save(self, edit state: State) {
  match @review {
    some(review) => state.reviews.put((@engineer, @id), Private(@engineer, review))
    none => state.reviews.remove((@engineer, @id))
  }
}
