// One design review, and the ways in which it can change.
import server/store
import ./answers { Answer }
import ./combinations
import ./meaning { is_answered, is_rearranged, keeps_work }
import ./single_points { all_have_responses }
import ./tree { Event, names_differ, Response, Tree }
import ./words { Name }

pub type Review {
  pub readonly tree: Tree,
  pub readonly started: Moment,
  next_number: Int,  // Numbers aren't used again, so a late answer can't land on another event.
  pub readonly closed: Moment? = none,
}
  claim answers.are_numbered_below(@tree.events, @next_number)
  claim every method {
    if (old self).is_open_or_covered() { @is_open_or_covered() }
  }
  claim every method {
    if names_differ((old self).tree.events) { names_differ(@tree.events) }
  }
  claim every method { @next_number >= (old self).next_number }
  // A refusal changes nothing.
  claim every method {
    if fails { identical(self, old self) }
  }
  // A closed review refuses every edit.
  claim every method except [close, reopen] {
    if (old self).closed is not none { identical(self, old self) and fails }
  }

// Each function that makes or changes a Review claims this. As a claim of the type, it would be
// tested as each saved review is read, and those searches could hold up every start of the server.
spec fn Review.is_open_or_covered(self) -> Bool {
  @closed is none or all_have_responses(@tree.events)
}

pub Review is Equal

pub Review is store.Row {
  version = 2

  fn upgrade(take old: ReviewV1) -> Review { Review.of_v1(old) }
}

// In version 1, a review could close over a single point of failure whose partners were certain.
type ReviewV1 { tree: Tree, started: Moment, next_number: Int, closed: Moment? = none }
  claim answers.are_numbered_below(@tree.events, @next_number)

pub ReviewV1 is store.Row

// Opens such a review again, and changes nothing else.
fn Review.of_v1(take saved: ReviewV1) -> Review {
  claim identical(result.tree, saved.tree)
    and result.started == saved.started
    and result.next_number == saved.next_number
  claim result.is_open_or_covered() and (result.closed is none or result.closed == saved.closed)
  claim if all_have_responses(saved.tree.events) and combinations.smallest(saved.tree) succeeds {
    result.closed == saved.closed
  }

  var review = Review { tree: saved.tree, started: saved.started, next_number: saved.next_number }
  if saved.closed is some(when) {
    review.close(when) catch _ {}  // If today's rule refuses that, it stays open.
  }

  review
}

// Until something is known of it, the unwanted event is taken to be certain.
pub fn Review.new(failure: Name, now: Moment) -> Review {
  claim names_differ(result.tree.events) and result.closed is none

  tree = Tree.of_one(Event { number: 1, name: failure, finding: :guess(1.0) })
  Review { tree, started: now, next_number: 2 }
}

pub fn Review.failure(self) -> Str { @tree.events[@tree.top()].name }

pub type Refusal = no_such_event | already_answered | is_closed | needs_responses(Int)

// An answer needs permission to remove these events, which have causes, evidence or a response.
pub data WouldDropWork { events: List<Int> }

// Takes the first answer for an unexplored event, which needn't be the one that was asked about.
pub fn Review.answer(edit self, number: Int, answer: Answer, drop: [Int] = []) {
  spec before = (old self).tree
  claim if succeeds {
    before.position(number) is some(at)
      and before.events[at].finding is :guess(_)
      and is_answered(@tree.events, before.events, at, answer, (old self).next_number)
  }

  claim keeps_work(@tree.events, before.events, number, answer, drop)

  if @tree.events[@position_to_edit(number)].finding is not :guess(_) {
    fail Refusal.already_answered
  }

  @correct(number, answer, drop)
}

// Replaces whatever was known of an event. `drop` has the events whose work it may remove.
pub fn Review.correct(edit self, number: Int, answer: Answer, drop: [Int] = []) {
  spec before = (old self).tree
  claim if succeeds {
    before.position(number) is some(at)
      and is_answered(@tree.events, before.events, at, answer, (old self).next_number)
  }

  claim keeps_work(@tree.events, before.events, number, answer, drop)

  var next_number = @next_number
  tree = answers.apply(@tree, @position_to_edit(number), answer, edit next_number)
  dropped = answers.work_dropped(@tree, tree, number, answer)
  if not dropped.all(event => drop.has(event)) {
    // Don't ask permission for a tree that would then be refused as too complex.
    _ = combinations.smallest(tree)
    fail WouldDropWork { events: dropped }
  }

  @tree = tree
  @next_number = next_number
}

pub fn Review.rename(edit self, number: Int, name: Name) {
  spec before = (old self).tree
  claim if succeeds {
    before.position(number) is some(at)
      and is_rearranged(@tree.events, before.events.with_item_at(at, Event {
        ..before.events[at],
        name,
      }))
  }

  @tree = answers.rename(@tree, @position_to_edit(number), name)
}

// Records what will be done about an event, or with none, withdraws that.
pub fn Review.respond(edit self, number: Int, response: Response?) {
  spec before = (old self).tree
  claim if succeeds {
    before.position(number) is some(at)
      and is_rearranged(@tree.events, before.events.with_item_at(at, Event {
        ..before.events[at],
        response,
      }))
  }

  @tree = answers.respond(@tree, @position_to_edit(number), response)
}

fn Review.position_to_edit(self, number: Int) -> Size {
  if @closed is not none { fail Refusal.is_closed }
  @tree.position(number) else fail Refusal.no_such_event
}

pub fn Review.close(edit self, now: Moment) {
  claim if succeeds { all_have_responses(@tree.events) }
  claim if all_have_responses(@tree.events) and combinations.smallest(@tree) succeeds { succeeds }
  claim if succeeds {
    identical(self, Review { ..old self, closed: (old self).closed else now })
  }

  open = single_points.without_responses(@tree)
  if not open.is_empty() { fail Refusal.needs_responses(open.size) }
  if @closed is none { @closed = now }
}

pub fn Review.reopen(edit self) {
  claim identical(self, Review { ..old self, closed: none })

  @closed = none
}
