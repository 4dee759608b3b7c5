import bitset { BitSet }
import ./sample { all_of, any_of, at_least, guess, Sketch, tree_of }

// Two redundant paths, 1 and 2, each with a cause of its own.
fn two_paths() -> Tree {
  tree_of([all_of(0, [1, 2]), any_of(1, [3]), any_of(2, [4]), guess(3), guess(4)])
}

fn answered(tree: Tree, number: Int, answer: Answer) -> Tree {
  var next_number = max(10, (tree.events.map(event => event.number).max() else 0) + 1)
  apply(tree, position(tree, number), answer, edit next_number)
}

// Returns each event's number with those of its causes.
fn outline(tree: Tree) -> Map<Int, List<Int>> {
  Map.of(tree.events, event => (event.number, event.causes().map(at => tree.events[at].number)))
}

fn causes_of(tree: Tree, number: Int) -> List<Int>? { outline(tree).get(number) }

test "an answer adds new causes, and links to those that appear elsewhere" {
  tree =
    answered(two_paths(), 3, :caused(:any_one, [:new("Wear", 0.2), :existing(4), :existing(4)]))
  expect causes_of(tree, 3) == [10, 4] and causes_of(tree, 2) == [4] and tree.events.size == 6
  expect tree.events[position(tree, 10)].finding == :guess(0.2)
}

test "a duplicate is replaced in every branch" {
  tree = answered(
    answered(two_paths(), 2, :caused(:any_one, [:existing(3), :existing(4)])),
    3,
    :same_as(4),
  )
  expect causes_of(tree, 1) == [4] and causes_of(tree, 2) == [4] and tree.position(3) is none
}

test "an event with causes can't be merged away" {
  expect answered(two_paths(), 1, :same_as(2)) fails Refusal.has_causes(1)
}

test "neither a link nor a merge can make an event cause itself" {
  for above in [3, 1, 0] {
    expect answered(two_paths(), 3, :caused(:any_one, [
      :existing(above),
    ])) fails Refusal.causes_itself(_)
    expect answered(two_paths(), 3, :same_as(above)) fails Refusal.causes_itself(_)
  }
}

// Event 0 needs at least this many of 1, 2 and 3, and event 3 has the cause 4.
fn of_three(count: Int) -> Tree {
  tree_of([at_least(count, 0, [1, 2, 3]), guess(1), guess(2), any_of(3, [4]), guess(4)])
}

fn needs_of(tree: Tree, number: Int) -> Needs? {
  if tree.events[position(tree, number)].finding is :caused(needs, _) { needs } else { none }
}

test "two causes that are counted together only merge if one or all are needed" {
  for (count, after) in [(1, 1), (3, 2)] {
    tree = answered(of_three(count), 2, :same_as(1))
    expect causes_of(tree, 0) == [1, 3] and needs_of(tree, 0) == :at_least(after)
  }

  expect answered(of_three(2), 2, :same_as(1)) fails Refusal.counted_twice(0)
  expect answered(of_three(2), 3, :same_as(1)) fails Refusal.has_causes(3)
}

test "a merge with an event that's counted elsewhere leaves the count as it is" {
  count = each(1..=3)
  tree = answered(of_three(count), 2, :same_as(4))
  expect causes_of(tree, 0) == [1, 4, 3] and needs_of(tree, 0) == :at_least(count)
}

fn fails_with(tree: Tree, numbers: [Int]) -> Bool {
  tree.fails_with(BitSet.of(tree.positions_where(event => numbers.has(event.number))))
}

test "a merge never hides a way to fail, or makes one up" (sketch: Sketch, picks: [u8; 2]) {
  tree = tree_of(sketch.events())
  guesses = tree.events.filter(event => event.causes().is_empty()).map(event => event.number)
  [duplicate, into] = picks.map(pick => guesses[Int(pick) % guesses.size]) else return
  if duplicate == into { return }

  merged = answered(tree, duplicate, :same_as(into)) catch Refusal.counted_twice(number) {
    expect needs_of(tree, number) is some(:at_least(_))
    return
  }

  for failed in sample.subsets(guesses.filter(number => number != duplicate)) {
    with_both = if failed.has(into) { failed + [duplicate] } else { failed }
    expect fails_with(merged, failed) == fails_with(tree, with_both)
  }
}

test "a correction drops only the causes that nothing else needs" {
  shared = answered(two_paths(), 1, :caused(:any_one, [:existing(3), :existing(4)]))
  tree = answered(shared, 1, :root(0.5, "Rig test"))
  expect tree.position(3) is none and causes_of(tree, 2) == [4]
}

test "a name can't be used for two events" {
  expect answered(two_paths(), 3, :caused(:any_one, [
    :new(" EVENT 4", 0.1),
  ])) fails Refusal.name_taken(4)
  expect answered(two_paths(), 3, :caused(:any_one, [
    :new("a", 0.1),
    :new("A", 0.1),
  ])) fails Refusal.named_twice
  expect rename(two_paths(), 0, "Event 4") fails Refusal.name_taken(4)
  expect rename(two_paths(), 0, "Event 3").events[0].name == "Event 3"
}

// How someone might write a name: its case, the space between its words, and something that can't
// be seen, at any place in it.
data Spelling { is_upper: Bool, gap: Gap, unseen: Unseen, unseen_at: u8 }

table Gap     | typed: Str {
  space       | " "
  spaces      | "  "
  tab         | "\t"
  line_break  | " \r\n"
  no_break    | "\u{a0}"
  thin        | "\u{2009}"
  ideographic | "\u{3000}"
}

table Unseen         | typed: Str {
  nothing            | ""
  soft_hyphen        | "\u{ad}"
  zero_width_space   | "\u{200b}"
  left_to_right_mark | "\u{200e}"
  byte_order_mark    | "\u{feff}"
  null               | "\u{0}"
}

fn Spelling.of(self, plain: Str) -> Name {
  var name = if @is_upper { plain.upper_ascii() } else { copy plain }
  name.insert(Int(@unseen_at) % (name.size + 1), @unseen.typed)
  name.replace(" ", @gap.typed)
}

test "names clash just when they read the same" (first: Spelling, second: Spelling) {
  tree = rename(two_paths(), position(two_paths(), 4), first.of("oil seal leaks"))
  (same, other) = (second.of("oil seal leaks"), second.of("oil seals leak"))
  expect answered(tree, 3, :caused(:any_one, [:new(same, 0.1)])) fails Refusal.name_taken(4)
  expect rename(tree, position(tree, 3), same) fails Refusal.name_taken(4)

  both: List<Cause> = [:new(first.of("oil seals leak"), 0.1), :new(other, 0.1)]
  expect answered(tree, 3, :caused(:any_one, both)) fails Refusal.named_twice

  added = answered(tree, 3, :caused(:any_one, [:new(other, 0.1)]))
  expect added.events[position(added, 10)].name == other
}

// Each of these has the ways to write one mark.
const same_marks: List<Text> = [
  "-\u{2010}\u{2011}\u{2012}\u{2013}\u{2014}\u{2015}\u{2212}",
  "'\u{2018}\u{2019}",
  "\"\u{201c}\u{201d}",
]

// These are like those, or next to them in Unicode, but each makes a different name.
const other_marks = " _`\u{b4}\u{2016}\u{2017}\u{201a}\u{201b}\u{201e}\u{2032}\u{2211}\u{2213}"

test "names with a mark clash just when it's the same dash or quote" (spelling: Spelling) {
  marks = (same_marks.join("") + other_marks).char_list()
  for first in marks {
    tree = rename(two_paths(), position(two_paths(), 4), "o{first}ring{first}s leak")
    for second in marks {
      name: Name = spelling.of("o#ring#s leak").replace("#", "{second}")
      answer = Answer.caused(:any_one, [:new(name, 0.1)])
      if first == second
          or same_marks.any(ways => ways.contains("{first}") and ways.contains("{second}")) {
        expect answered(tree, 3, answer) fails Refusal.name_taken(4)
        expect rename(tree, position(tree, 3), name) fails Refusal.name_taken(4)
      } else {
        added = answered(tree, 3, answer)
        expect added.events[position(added, 10)].name == name
      }
    }
  }
}

test "a saved tree with names that would now be refused can still be edited" {
  tree = tree_of([
    Event { ..all_of(0, [1, 2]), name: "\u{200b}", response: Response { text: "\u{200b}" } },
    Event { ..guess(1), name: "Oil leak" },
    Event { ..guess(2), name: "Oil  leak" },
  ])
  expect causes_of(answered(tree, 2, :same_as(1)), 0) == [1]
  expect rename(tree, position(tree, 2), "Seal leak").events[1].name == "Seal leak"
}

test "of two saved names that now count as one, neither event can be given the other's" {
  (typed, pasted): (Name, Name) = ("O-ring leaks", "O\u{2011}ring leaks")
  tree = tree_of([
    all_of(0, [1, 2]),
    Event { ..guess(1), name: typed },
    Event { ..guess(2), name: pasted },
  ])
  expect rename(tree, position(tree, 1), pasted) fails Refusal.name_taken(2)
  expect rename(tree, position(tree, 2), typed) fails Refusal.name_taken(1)
}

test "an answer needs causes that exist" {
  expect answered(two_paths(), 3, :caused(:all_together, [])) fails Refusal.no_causes
  expect answered(two_paths(), 3, :caused(:any_one, [:existing(10)])) fails Refusal.unknown_event(
    10
  )
  expect answered(two_paths(), 3, :same_as(-1)) fails Refusal.unknown_event(-1)
}

type Number = Int where 0 <= it < 6
type Step = link(Number, Number) | add(Number) | merge_into(Number, Number) | withdraw(Number)

fn reachable(model: Map<Int, List<Int>>, starts: [Int]) -> Set<Int> {
  var seen = Set<Int>(), todo = copy starts
  while todo.pop() is some(number) {
    if seen.add(number) { todo.extend(model.get(number) else []) }
  }

  seen
}

test "answers agree with a plain graph, and are refused just when it would loop" (
  steps: List<Step>,
) {
  var tree = two_paths(), model = outline(two_paths()), next_number = 5
  for step in steps.first_items(50) {
    numbers = model.keys()
    (:link(pick, _) | :add(pick) | :merge_into(pick, _) | :withdraw(pick)) = step
    event = numbers[pick % numbers.size]
    causes = copy model.get(event) else []
    kept = causes.map(number => Cause.existing(number))
    var expected = copy model, answer = Answer.guess(0.1)
    match step {
      :withdraw(_) => expected[event] = []
      :add(_) => {
        answer = :caused(:any_one, kept + [Cause.new("new {next_number}", 0.1)])
        expected[event] = causes + [next_number]
        expected[next_number] = []
      }
      :link(_, other_pick) => {
        other = numbers[other_pick % numbers.size]
        answer = :caused(:any_one, kept + [Cause.existing(other)])
        expected[event] = causes + [other]
      }
      :merge_into(_, other_pick) => {
        other = numbers[other_pick % numbers.size]
        if other == event or not causes.is_empty() { continue }
        answer = :same_as(other)
        for number, below in model {
          expected[number] = below.map(n => if n == event { other } else { n })
        }
      }
    }

    at = position(tree, event)
    if expected.any((number, below) => reachable(expected, below).has(number)) {
      expect apply(tree, at, answer, edit next_number) fails Refusal.causes_itself(_)
      continue
    }

    tree = apply(tree, at, answer, edit next_number)
    model =
      Map.of(reachable(expected, [0]).keys(), n => (n, Set.of(expected.get(n) else []).keys()))
    expect outline(tree) == model and tree.events.size == model.size
  }
}
