// A fault tree: an unwanted event and its causes. A cause that several branches share is stored
// once, and each of them links to it.
import bitset { BitSet }
import server/store
import ./refusal { Refusal }
import ./words { SavedName, SavedNote }

pub const max_events = 200

// The probability that an event happens, over whatever span the review is about.
pub type Likelihood = F64 where 0.0 < it <= 1.0, "must be above 0, and at most 1"

// Whether any one cause is enough, or all are needed, or at least this many of them.
pub type Needs = any_one | all_together | at_least(Int)

// What the interview has found out about an event.
pub type Finding =
  | guess(Likelihood)            // It's unexplored.
  | root(Likelihood, SavedNote)  // It needs no more digging, and the note has the evidence.
  | caused(Needs, List<Size>)    // These are the positions of its causes, in the list that it's in.

// A cause's likelihood once its response has been carried out. With 0, it's designed out.
pub type Figure = F64 where 0.0 <= it <= 1.0, "must be from 0 to 1"

// What the team has decided to do about an event.
pub data Response { text: SavedNote, figure: Figure? = none }

pub Response is store.Row {
  version = 2

  // In version 1, a response was only its text.
  fn upgrade(take old: SavedNote) -> Response { Response { text: old } }
}

// An event's position changes as the tree grows, so people know it by `number`, which never does.
pub data Event { number: Int, name: SavedName, finding: Finding, response: Response? = none }

pub fn Event.causes(self) -> [Size] {
  if @finding is :caused(_, causes) { causes } else { [] }
}

// Returns none for an event that has causes, since its likelihood follows from theirs.
pub fn Event.likelihood(self) -> Likelihood? {
  match @finding {
    :guess(likelihood) | :root(likelihood, _) => likelihood
    :caused(_, _) => none
  }
}

// Every event comes after its causes, so the unwanted event is the last.
pub type Tree { pub readonly events: List<Event> }
  claim @events.size > 0
  claim causes_come_first(@events)
  // allow(slow-guard): only trees that `arrange` has limited are saved.
  claim numbers_differ(@events)
  claim all_lead_to_the_last(@events)
  claim counts_fit(@events)

pub Tree is store.Row
pub Tree is Equal

pub spec fn causes_come_first(events: [Event]) -> Bool {
  every at, event in events {
    if event.finding is :caused(_, causes) {
      every cause in causes { cause < at }
    }
  }
}

pub spec fn numbers_differ(events: [Event]) -> Bool {
  every i in 0..events.size {
    every j in 0..i { events[i].number != events[j].number }
  }
}

// Each change to a Review claims to keep this. It isn't a claim of Tree, which saved trees are
// tested against as they're read, since some were saved with two names that have come to share a
// key.
pub spec fn names_differ(events: [Event]) -> Bool {
  keys = events.map(event => words.name_key(event.name))
  every i in 0..events.size {
    every j in 0..i { keys[i] != keys[j] }
  }
}

pub spec fn all_lead_to_the_last(events: [Event]) -> Bool {
  every at in 0..events.size - 1 { is_a_cause(events, at) }
}

pub spec fn is_a_cause(events: [Event], at: Int) -> Bool {
  any event in events {
    event.finding is :caused(_, causes) and any cause in causes { cause == at }
  }
}

// Whether each event that needs at least some of its causes has that many, and lists none twice.
pub spec fn counts_fit(events: [Event]) -> Bool {
  every event in events {
    if event.finding is :caused(:at_least(count), causes) {
      1 <= count <= causes.size and all_differ(causes)
    }
  }
}

spec fn all_differ(positions: [Size]) -> Bool {
  every i in 0..positions.size {
    every j in 0..i { positions[i] != positions[j] }
  }
}

pub fn Tree.of_one(take event: Event) -> Tree {
  require event.finding is not :caused(_, _)

  Tree { events: [event] }
}

// Returns the tree of the event at `top`, from events in any order. Those that don't lead to `top`
// are left out, and a cause that an event lists twice is kept once.
pub fn Tree.arrange(events: [Event], top: Size) -> Tree {
  proved require numbers_differ(events)
  claim if succeeds and names_differ(events) { names_differ(result.events) }
  claim if succeeds { result.events[result.top()].number == events[top].number }
  claim if succeeds { are_copies(result.events, events) }

  var placed = List<Event>(), marks = List.filled(events.size, Mark.unseen)
  _ = place(events, top, edit marks, edit placed)
  if placed.size > max_events { fail Refusal.too_many_events }
  Tree { events: placed }
}

// Whether each of `copies` is one of `originals`, though it may have moved.
pub spec fn are_copies(copies: [Event], originals: [Event]) -> Bool {
  every event in copies {
    any original in originals { is_same(event, copies, original, originals) }
  }
}

// Whether two events say the same, though they're in different lists.
pub spec fn is_same(a: Event, a_events: [Event], b: Event, b_events: [Event]) -> Bool {
  a.number == b.number
    and a.name == b.name
    and identical(a.response, b.response)
    and has_same_finding(a, a_events, b, b_events)
}

pub spec fn has_same_finding(a: Event, a_events: [Event], b: Event, b_events: [Event]) -> Bool {
  match (a.finding, b.finding) {
    (:caused(a_needs, a_causes), :caused(b_needs, b_causes)) => a_needs == b_needs
      and (every cause in a_causes {
        cause < a_events.size and lists(b_causes, b_events, a_events[cause].number)
      })
      and (every cause in b_causes {
        cause < b_events.size and lists(a_causes, a_events, b_events[cause].number)
      })
    else => identical(a.finding, b.finding)
  }
}

// Whether one of these positions holds the event with this number.
pub spec fn lists(positions: [Size], events: [Event], number: Int) -> Bool {
  any at in positions { at < events.size and events[at].number == number }
}

type Mark = unseen | waiting_for_causes | placed_at(Size)

spec fn is_in_order(placed: [Event], marks: [Mark]) -> Bool {
  causes_come_first(placed) and counts_fit(placed) and every mark in marks {
    if mark is :placed_at(at) { at < placed.size }
  }
}

spec fn marks_match(events: [Event], marks: [Mark], placed: [Event]) -> Bool {
  marks.size == events.size
    and (every at, mark in marks {
      if mark is :placed_at(position) {
        position < placed.size and is_same(placed[position], placed, events[at], events)
      }
    })
    and every position in 0..placed.size {
      any mark in marks { mark is :placed_at(marked) and marked == position }
    }
}

// Adds an event to `placed` after its causes, unless it's there already, and returns its position.
fn place(events: [Event], at: Size, edit marks: List<Mark>, edit placed: List<Event>) -> Size {
  proved require is_in_order(placed, marks), marks_match(events, marks, placed)
  claim if succeeds {
    is_in_order(placed, marks) and marks_match(events, marks, placed)
  }

  claim if succeeds { at < marks.size and marks[at] == :placed_at(result) }
  claim if succeeds and (old marks)[at] is :unseen { result == placed.size - 1 }
  claim if succeeds {
    every other, mark in old marks {
      if mark is not :unseen { marks[other] == mark }
    }
  }

  claim (old placed).is_prefix_of(placed)
  claim if succeeds {
    every added in (old placed).size..placed.size { added == result or is_a_cause(placed, added) }
  }

  match marks[at] {
    :placed_at(position) => return position
    :waiting_for_causes => fail Refusal.causes_itself(events[at].number)
    :unseen => marks[at] = :waiting_for_causes
  }

  var event = events[at]
  if events[at].finding is :caused(needs, causes) {
    var positions = List<Size>()
    for done, cause in causes {
      invariant is_in_order(placed, marks) and marks_match(events, marks, placed)

      // Each event that's been added is a cause of this one, or of another that's been added.
      invariant every added in (old placed).size..placed.size {
        positions.has(added) or is_a_cause(placed, added)
      }

      invariant marks[at] is :waiting_for_causes and all_differ(positions)
      invariant every other, mark in old marks {
        if mark is not :unseen { marks[other] == mark }
      }

      invariant every position in positions {
        position < placed.size and lists(causes, events, placed[position].number)
      }

      invariant every earlier in causes[..done] {
        earlier < events.size and lists(positions, placed, events[earlier].number)
      }

      // allow(may-not-terminate): each level marks another event, so the list limits the depth.
      positions.push_unique(place(events, cause, edit marks, edit placed))
    }

    // A cause that was listed twice is now there once, so a count that fitted the list may not fit.
    if needs is :at_least(count) and not 1 <= count <= positions.size { fail Refusal.bad_count }
    event.finding = :caused(needs, positions)
  }

  position = placed.size
  placed.push(event)
  marks[at] = :placed_at(position)
  position
}

// The position of the unwanted event.
pub fn Tree.top(self) -> Size { @events.size - 1 }

pub fn Tree.position(self, number: Int) -> Size? {
  claim every at, event in @events { (event.number == number) == (result == at) }

  @events.find_where(event => event.number == number)
}

pub fn Tree.positions_where(self, matches: fn(Event) -> Bool) -> List<Size> {
  var positions = List<Size>()
  for at, event in @events {
    if matches(event) { positions.push(at) }
  }

  positions
}

// Returns the positions of the events that have the one at `at` as a cause.
pub fn Tree.direct_effects(self, at: Size) -> List<Size> {
  claim every effect: Size {
    result.has(effect)
      == (effect < @events.size
        and @events[effect].finding is :caused(_, causes)
        and causes.has(at))
  }

  @positions_where(event => event.causes().has(at))
}

// What a tree means: whether the event at `at` happens, if the events with no causes that happen
// are those at the positions in `failed`. A shared cause has one position, so it happens in all of
// its branches or in none.
pub spec fn happens(events: [Event], at: Int, failed: BitSet) -> Bool {
  decreases (at + 1, 0)

  if not 0 <= at < events.size { return false }
  match events[at].finding {
    :caused(:any_one, causes) => any cause in causes {
      cause < at and happens(events, cause, failed)
    }
    :caused(:all_together, causes) => every cause in causes {
      cause < at and happens(events, cause, failed)
    }
    :caused(:at_least(count), causes) => how_many_happen(events, at, causes, failed) >= count
    else => failed.has(at)
  }
}

// How many of these causes of the event at `at` happen. It doesn't use `count`, since the prover
// can't see that a recursion through a closure ends.
pub spec fn how_many_happen(events: [Event], at: Size, causes: [Size], failed: BitSet) -> Int {
  decreases (at, causes.size + 1)

  last = causes.last() else return 0
  how_many_happen(events, at, causes[..causes.size - 1], failed)
    + Int(last < at and happens(events, last, failed))
}

// It still gives the answer that `count` would.
pub proof fn is_a_count(events: [Event], at: Size, causes: [Size], failed: BitSet) {
  claim how_many_happen(events, at, causes, failed)
    == causes.count(cause => cause < at and happens(events, cause, failed))
}

// A count of 1 means the same as any one, and a count of all the causes the same as all together.
pub proof fn counts_span_any_and_all(tree: Tree, at: Size, failed: BitSet) {
  require at < tree.events.size

  spec events = tree.events
  claim if events[at].finding is :caused(:at_least(1), causes) {
    happens(events, at, failed) == any cause in causes { happens(events, cause, failed) }
  }

  claim if events[at].finding is :caused(:at_least(count), causes) and count == causes.size {
    happens(events, at, failed) == every cause in causes { happens(events, cause, failed) }
  }
}

// Returns whether the unwanted event happens, given the positions of the causes that have failed.
pub fn Tree.fails_with(self, failed: BitSet) -> Bool {
  claim result == happens(@events, @top(), failed)

  var happened = List<Bool>()
  for at, event in @events {
    invariant happened.size == at
    invariant every earlier in 0..at { happened[earlier] == happens(@events, earlier, failed) }

    happened.push(match event.finding {
      :caused(:any_one, causes) => causes.any(cause => happened[cause])
      :caused(:all_together, causes) => causes.all(cause => happened[cause])
      :caused(:at_least(count), causes) => causes.count(cause => happened[cause]) >= count
      :guess(_) | :root(_, _) => failed.has(at)
    })
  }

  happened[@top()]
}

pub proof fn more_failures_never_help(events: [Event], at: Int, fewer: BitSet, more: BitSet) {
  require every position: Int {
    if fewer.has(position) { more.has(position) }
  }

  claim if happens(events, at, fewer) { happens(events, at, more) }
  decreases at

  if 0 <= at < events.size and events[at].finding is :caused(_, causes) {
    prove every cause in causes {
      if cause < at and happens(events, cause, fewer) { happens(events, cause, more) }
    } by {
      more_failures_never_help(events, cause, fewer, more)
    }
  }
}

// A chain of events in which each is directly caused by the next never comes back to its start.
pub proof fn no_event_causes_itself(tree: Tree, chain: [Size]) {
  require chain.size >= 2, every at in chain { at < tree.events.size }
  require every i in 1..chain.size { tree.events[chain[i - 1]].causes().has(chain[i]) }

  claim chain[chain.size - 1] < chain[0]

  if chain.size > 2 { no_event_causes_itself(tree, chain[..chain.size - 1]) }
}
