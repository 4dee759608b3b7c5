import ./answers
import ./sample { Sketch, tree_of }

test "the causes that are offered are just those that can be linked" (sketch: Sketch) {
  tree = tree_of(sketch.events())
  for at in 0..tree.events.size {
    for other, event in tree.events {
      var next_number = 100
      answer: answers.Answer = :caused(:any_one, [:existing(event.number)])
      can_link = {
        _ = answers.apply(tree, at, answer, edit next_number)
        true
      } catch _ {
        false
      }

      expect possible_causes(tree, at).has(other) == can_link
    }
  }
}
