import ./sample { all_of, any_of, guess, position, tree_of }

// Two redundant paths, 1 and 2, each with a cause of its own.
pub fn two_paths() -> Tree {
  tree_of([all_of(0, [1, 2]), any_of(1, [3]), any_of(2, [4]), guess(3), guess(4)])
}

pub fn answered(tree: Tree, number: Int, answer: Answer) -> Tree {
  var next_number = max(10, (tree.events.map(event => event.number).max() else 0) + 1)
  apply(tree, position(tree, number), answer, edit next_number)
}

// Returns each event's number with those of its causes.
fn outline(tree: Tree) -> Map<Int, List<Int>> {
  Map.of(tree.events, event => (event.number, event.causes().map(at => tree.events[at].number)))
}

pub fn causes_of(tree: Tree, number: Int) -> List<Int>? { outline(tree).get(number) }

test "an answer adds new causes, and links to those that appear elsewhere" {
  tree =
    answered(two_paths(), 3, :caused(:any_one, [:new("Wear", 0.2), :existing(4), :existing(4)]))
  expect causes_of(tree, 3) == [10, 4] and causes_of(tree, 2) == [4] and tree.events.size == 6
  expect tree.events[position(tree, 10)].finding == :guess(0.2)
}

test "neither a link nor a merge can make an event cause itself" {
  for above in [3, 1, 0] {
    expect answered(two_paths(), 3, :caused(:any_one, [
      :existing(above),
    ])) fails Refusal.causes_itself(_)
    expect answered(two_paths(), 3, :same_as(above)) fails Refusal.causes_itself(_)
  }
}

test "a correction drops only the causes that nothing else needs" {
  shared = answered(two_paths(), 1, :caused(:any_one, [:existing(3), :existing(4)]))
  tree = answered(shared, 1, :root(0.5, "Rig test"))
  expect tree.position(3) is none and causes_of(tree, 2) == [4]
}

test "an answer needs causes that exist" {
  expect answered(two_paths(), 3, :caused(:all_together, [])) fails Refusal.no_causes
  expect answered(two_paths(), 3, :caused(:any_one, [:existing(10)])) fails Refusal.unknown_event(
    10
  )
  expect answered(two_paths(), 3, :same_as(-1)) fails Refusal.unknown_event(-1)
}

type Number = Int where 0 <= it < 6
type Step = link(Number, Number) | add(Number) | merge_into(Number, Number) | withdraw(Number)

fn reachable(model: Map<Int, List<Int>>, starts: [Int]) -> Set<Int> {
  var seen = Set<Int>(), todo = copy starts
  while todo.pop() is some(number) {
    if seen.add(number) { todo.extend(model.get(number) else []) }
  }

  seen
}

test "answers agree with a plain graph, and are refused just when it would loop" (
  steps: List<Step>,
) {
  var tree = two_paths(), model = outline(two_paths()), next_number = 5
  for step in steps.first_items(50) {
    numbers = model.keys()
    (:link(pick, _) | :add(pick) | :merge_into(pick, _) | :withdraw(pick)) = step
    event = numbers[pick % numbers.size]
    causes = copy model.get(event) else []
    kept = causes.map(number => Cause.existing(number))
    var expected = copy model, answer = Answer.guess(0.1)
    match step {
      :withdraw(_) => expected[event] = []
      :add(_) => {
        answer = :caused(:any_one, kept + [Cause.new("new {next_number}", 0.1)])
        expected[event] = causes + [next_number]
        expected[next_number] = []
      }
      :link(_, other_pick) => {
        other = numbers[other_pick % numbers.size]
        answer = :caused(:any_one, kept + [Cause.existing(other)])
        expected[event] = causes + [other]
      }
      :merge_into(_, other_pick) => {
        other = numbers[other_pick % numbers.size]
        if other == event or not causes.is_empty() { continue }
        answer = :same_as(other)
        for number, below in model {
          expected[number] = below.map(n => if n == event { other } else { n })
        }
      }
    }

    at = position(tree, event)
    if expected.any((number, below) => reachable(expected, below).has(number)) {
      expect apply(tree, at, answer, edit next_number) fails Refusal.causes_itself(_)
      continue
    }

    tree = apply(tree, at, answer, edit next_number)
    model =
      Map.of(reachable(expected, [0]).keys(), n => (n, Set.of(expected.get(n) else []).keys()))
    expect outline(tree) == model and tree.events.size == model.size
  }
}
