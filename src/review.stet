// One design review, and the ways in which it can change.
import server/store
import ./answers { Answer }
import ./combinations
import ./dropped_work
import ./meaning { has_no_stale_figure, is_answered, is_rearranged, keeps_work, lowers_no_guess }
import ./names
import ./outlook { Outlook }
import ./ranking { Ranking }
import ./refusal { Refusal }
import ./responses
import ./risk { Risk }
import ./single_points { all_have_responses }
import ./tree { Event, Likelihood, names_differ, Response, Tree }
import ./words { Name, Note, SavedNote }

pub type Review {
  pub readonly tree: Tree,
  pub readonly started: Moment,
  next_number: Int,  // Numbers aren't used again, so a late answer can't land on another event.
  pub readonly closed: Moment? = none,
  pub readonly target: Likelihood? = none,
  pub readonly justification: SavedNote? = none,  // Why it was closed with its target missed.
}
  claim answers.are_numbered_below(@tree.events, @next_number)
  claim every method {
    if (old self).is_open_or_covered() { @is_open_or_covered() }
  }
  claim every method {
    if (old self).is_justified_as_needed() { @is_justified_as_needed() }
  }
  claim every method except [set_target] { identical(@target, (old self).target) }
  claim every method {
    if names_differ((old self).tree.events) { names_differ(@tree.events) }
  }
  claim every method except [respond] { has_no_stale_figure(@tree.events, (old self).tree.events) }
  claim every method { @next_number >= (old self).next_number }
  // A refusal changes nothing.
  claim every method {
    if fails { identical(self, old self) }
  }
  // A closed review refuses every edit.
  claim every method except [close, reopen] {
    if (old self).closed is not none { identical(self, old self) and fails }
  }

// Each function that makes or changes a Review claims this. As a claim of the type, it would be
// tested as each saved review is read, and those searches could hold up every start of the server.
spec fn Review.is_open_or_covered(self) -> Bool {
  @closed is none or all_have_responses(@tree.events)
}

// A review has a justification just while it's closed with its target missed. This is claimed in
// the same way.
spec fn Review.is_justified_as_needed(self) -> Bool {
  (@justification is not none) == (@closed is not none and not @is_within_target())
}

spec fn Review.is_within_target(self) -> Bool {
  target = @target else return true
  Ranking.of(@tree) returns ranking
    and Outlook.of(@tree, ranking.tally).tally.upper_bound() <= Risk.of(target)
}

pub Review is Equal

pub Review is store.Row {
  version = 2

  fn upgrade(take old: ReviewV1) -> Review { Review.of_v1(old) }
}

// In version 1, a review could close over a single point of failure whose partners were certain.
type ReviewV1 { tree: Tree, started: Moment, next_number: Int, closed: Moment? = none }
  claim answers.are_numbered_below(@tree.events, @next_number)

pub ReviewV1 is store.Row

// Opens such a review again, and changes nothing else.
fn Review.of_v1(take saved: ReviewV1) -> Review {
  claim identical(result.tree, saved.tree)
    and result.started == saved.started
    and result.next_number == saved.next_number
  claim result.is_open_or_covered() and (result.closed is none or result.closed == saved.closed)
  claim result.target is none and result.is_justified_as_needed()
  claim if all_have_responses(saved.tree.events) and combinations.smallest(saved.tree) succeeds {
    result.closed == saved.closed
  }

  var review = Review { tree: saved.tree, started: saved.started, next_number: saved.next_number }
  if saved.closed is none { return review }

  open = single_points.without_responses(review.tree) catch _ { return review }
  if open.is_empty() { review.closed = saved.closed }
  review
}

// Until something is known of it, the unwanted event is taken to be certain.
pub fn Review.new(failure: Name, now: Moment) -> Review {
  claim names_differ(result.tree.events) and result.closed is none
  claim result.target is none and result.is_justified_as_needed()

  tree = Tree.of_one(Event { number: 1, name: failure, finding: :guess(1.0) })
  Review { tree, started: now, next_number: 2 }
}

pub fn Review.failure(self) -> Str { @tree.events[@tree.top()].name }

// Takes the first answer for an unexplored event, which needn't be the one that was asked about.
pub fn Review.answer(edit self, number: Int, answer: Answer, drop: [Int] = []) {
  spec before = (old self).tree
  claim if succeeds {
    before.position(number) is some(at)
      and before.events[at].finding is :guess(_)
      and is_answered(@tree.events, before.events, at, answer, (old self).next_number)
  }

  claim keeps_work(@tree.events, before.events, number, answer, drop)
  claim if succeeds { lowers_no_guess(@tree.events, before.events, number, answer) }

  if @tree.events[@position_to_edit(number)].finding is not :guess(_) {
    fail Refusal.already_answered
  }

  @correct(number, answer, drop)
}

// Replaces whatever was known of an event. `drop` has the events whose work it may remove.
pub fn Review.correct(edit self, number: Int, answer: Answer, drop: [Int] = []) {
  spec before = (old self).tree
  claim if succeeds {
    before.position(number) is some(at)
      and is_answered(@tree.events, before.events, at, answer, (old self).next_number)
  }

  claim keeps_work(@tree.events, before.events, number, answer, drop)
  claim if succeeds { lowers_no_guess(@tree.events, before.events, number, answer) }

  var next_number = @next_number
  tree = answers.apply(@tree, @position_to_edit(number), answer, edit next_number)
  dropped = dropped_work.between(@tree, tree, number, answer)
  if not dropped.all(event => drop.has(event)) {
    // Don't ask permission for a tree that would then be refused as too complex.
    _ = combinations.smallest(tree) catch _ { fail Refusal.too_complex }
    fail Refusal.would_drop_work(dropped)
  }

  @tree = tree
  @next_number = next_number
}

pub fn Review.rename(edit self, number: Int, name: Name) {
  spec before = (old self).tree
  claim if succeeds {
    before.position(number) is some(at)
      and is_rearranged(@tree.events, before.events.with_item_at(at, Event {
        ..before.events[at],
        name,
      }))
  }

  @tree = names.rename(@tree, @position_to_edit(number), name)
}

// Records what will be done about an event, or with none, withdraws that.
pub fn Review.respond(edit self, number: Int, response: Response?) {
  spec before = (old self).tree
  claim if succeeds {
    before.position(number) is some(at)
      and is_rearranged(@tree.events, before.events.with_item_at(at, Event {
        ..before.events[at],
        response,
      }))
  }

  @tree = responses.respond(@tree, @position_to_edit(number), response)
}

// Sets the target, or with none, removes it.
pub fn Review.set_target(edit self, target: Likelihood?) {
  claim succeeds == ((old self).closed is none)
  claim if succeeds { identical(self, Review { ..old self, target }) }

  if @closed is not none { fail Refusal.is_closed }
  @target = target
}

fn Review.position_to_edit(self, number: Int) -> Size {
  if @closed is not none { fail Refusal.is_closed }
  @tree.position(number) else fail Refusal.no_such_event
}

// The justification is only kept if it's needed.
pub fn Review.close(edit self, now: Moment, justification: Note? = none) {
  spec was_open = (old self).closed is none
  spec is_missed = not (old self).is_within_target()
  claim if succeeds { all_have_responses(@tree.events) }
  claim if succeeds and was_open and is_missed { justification is not none }
  claim if all_have_responses(@tree.events)
      and combinations.smallest(@tree) succeeds
      and (not was_open
        or not is_missed
        or (justification is not none and Ranking.of(@tree) succeeds)) {
    succeeds
  }

  claim if succeeds {
    identical(self, Review {
      ..old self,
      closed: (old self).closed else now,
      justification: if was_open and is_missed { justification } else { (old self).justification },
    })
  }

  open = single_points.without_responses(@tree) catch _ { fail Refusal.too_complex }
  if not open.is_empty() {
    fail Refusal.needs_responses(open.map(at => @tree.events[at].number).sorted())
  }

  if @closed is not none { return }

  if @target is not none and Outlook.of(@tree, Ranking.of(@tree).tally).meets(@target) == false {
    @justification = justification else fail Refusal.misses_target
  }

  @closed = now
}

pub fn Review.reopen(edit self) {
  claim identical(self, Review { ..old self, closed: none, justification: none })

  @closed = none
  @justification = none
}
