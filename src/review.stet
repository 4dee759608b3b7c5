// One design review, and the ways in which it can change.
import server/store
import ./answers { Answer }
import ./tree { Event, Tree }
import ./words { Name }

pub type Review {
  pub readonly tree: Tree,
  pub readonly started: Moment,
  next_number: Int,  // Numbers aren't used again, so a late answer can't land on another event.
}

pub Review is store.Row
pub Review is Equal

// Until something is known of it, the unwanted event is taken to be certain.
pub fn Review.new(failure: Name, now: Moment) -> Review {
  tree = Tree.of_one(Event { number: 1, name: failure, finding: :guess(1.0) })
  Review { tree, started: now, next_number: 2 }
}

pub fn Review.failure(self) -> Str { @tree.events[@tree.top()].name }

pub type Refusal = no_such_event | already_answered

// Takes the first answer for an unexplored event, which needn't be the one that was asked about.
pub fn Review.answer(edit self, number: Int, answer: Answer) {
  if @tree.events[@position(number)].finding is not :guess(_) { fail Refusal.already_answered }
  @correct(number, answer)
}

// Replaces whatever was known of an event.
pub fn Review.correct(edit self, number: Int, answer: Answer) {
  var next_number = @next_number
  @tree = answers.apply(@tree, @position(number), answer, edit next_number)
  @next_number = next_number
}

pub fn Review.rename(edit self, number: Int, name: Name) {
  @tree = answers.rename(@tree, @position(number), name)
}

fn Review.position(self, number: Int) -> Size {
  @tree.position(number) else fail Refusal.no_such_event
}
