import ./answers { answered, causes_of, two_paths }
import ./sample { all_of, guess, position, tree_of }
import ./tree { Response }

test "a name can't be used for two events" {
  expect answered(two_paths(), 3, :caused(:any_one, [
    :new(" EVENT 4", 0.1),
  ])) fails Refusal.name_taken(4)
  expect answered(two_paths(), 3, :caused(:any_one, [
    :new("a", 0.1),
    :new("A", 0.1),
  ])) fails Refusal.named_twice
  expect rename(two_paths(), 0, "Event 4") fails Refusal.name_taken(4)
  expect rename(two_paths(), 0, "Event 3").events[0].name == "Event 3"
}

// How someone might write a name: its case, the space between its words, and something that can't
// be seen, at any place in it.
data Spelling { is_upper: Bool, gap: Gap, unseen: Unseen, unseen_at: u8 }

table Gap     | typed: Str {
  space       | " "
  spaces      | "  "
  tab         | "\t"
  line_break  | " \r\n"
  no_break    | "\u{a0}"
  thin        | "\u{2009}"
  ideographic | "\u{3000}"
}

table Unseen         | typed: Str {
  nothing            | ""
  soft_hyphen        | "\u{ad}"
  zero_width_space   | "\u{200b}"
  left_to_right_mark | "\u{200e}"
  byte_order_mark    | "\u{feff}"
  null               | "\u{0}"
}

fn Spelling.of(self, plain: Str) -> Name {
  var name = if @is_upper { plain.upper_ascii() } else { copy plain }
  name.insert(Int(@unseen_at) % (name.size + 1), @unseen.typed)
  name.replace(" ", @gap.typed)
}

test "names clash just when they read the same" (first: Spelling, second: Spelling) {
  tree = rename(two_paths(), position(two_paths(), 4), first.of("oil seal leaks"))
  (same, other) = (second.of("oil seal leaks"), second.of("oil seals leak"))
  expect answered(tree, 3, :caused(:any_one, [:new(same, 0.1)])) fails Refusal.name_taken(4)
  expect rename(tree, position(tree, 3), same) fails Refusal.name_taken(4)

  both: List<Cause> = [:new(first.of("oil seals leak"), 0.1), :new(other, 0.1)]
  expect answered(tree, 3, :caused(:any_one, both)) fails Refusal.named_twice

  added = answered(tree, 3, :caused(:any_one, [:new(other, 0.1)]))
  expect added.events[position(added, 10)].name == other
}

// Each of these has the ways to write one mark.
const same_marks: List<Text> = [
  "-\u{2010}\u{2011}\u{2012}\u{2013}\u{2014}\u{2015}\u{2212}",
  "'\u{2018}\u{2019}",
  "\"\u{201c}\u{201d}",
]

// These are like those, or next to them in Unicode, but each makes a different name.
const other_marks = " _`\u{b4}\u{2016}\u{2017}\u{201a}\u{201b}\u{201e}\u{2032}\u{2211}\u{2213}"

test "names with a mark clash just when it's the same dash or quote" (spelling: Spelling) {
  marks = (same_marks.join("") + other_marks).char_list()
  for first in marks {
    tree = rename(two_paths(), position(two_paths(), 4), "o{first}ring{first}s leak")
    for second in marks {
      name: Name = spelling.of("o#ring#s leak").replace("#", "{second}")
      answer = answers.Answer.caused(:any_one, [:new(name, 0.1)])
      if first == second
          or same_marks.any(ways => ways.contains("{first}") and ways.contains("{second}")) {
        expect answered(tree, 3, answer) fails Refusal.name_taken(4)
        expect rename(tree, position(tree, 3), name) fails Refusal.name_taken(4)
      } else {
        added = answered(tree, 3, answer)
        expect added.events[position(added, 10)].name == name
      }
    }
  }
}

test "a saved tree with names that would now be refused can still be edited" {
  tree = tree_of([
    Event { ..all_of(0, [1, 2]), name: "\u{200b}", response: Response { text: "\u{200b}" } },
    Event { ..guess(1), name: "Oil leak" },
    Event { ..guess(2), name: "Oil  leak" },
  ])
  expect causes_of(answered(tree, 2, :same_as(1)), 0) == [1]
  expect rename(tree, position(tree, 2), "Seal leak").events[1].name == "Seal leak"
}

test "of two saved names that now count as one, neither event can be given the other's" {
  (typed, pasted): (Name, Name) = ("O-ring leaks", "O\u{2011}ring leaks")
  tree = tree_of([
    all_of(0, [1, 2]),
    Event { ..guess(1), name: typed },
    Event { ..guess(2), name: pasted },
  ])
  expect rename(tree, position(tree, 1), pasted) fails Refusal.name_taken(2)
  expect rename(tree, position(tree, 2), typed) fails Refusal.name_taken(1)
}
