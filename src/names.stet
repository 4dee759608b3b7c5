// Keeps each event's name its own. words.stet says which names count as the same.
import ./answers { Cause }
import ./meaning { is_rearranged }
import ./rearranging { rearrange }
import ./refusal { Refusal }
import ./tree { Event, names_differ, Tree }
import ./words { Name }

// A cause that was entered twice would count as two independent events, which can hide a single
// point of failure. So a name that's in use is refused, and the engineer says which was meant.
pub fn check_names(tree: Tree, causes: [Cause]) {
  claim succeeds == have_new_names(causes, tree.events)

  taken = numbers_by_name(tree)
  var new_names = Set<Text>()
  for done, cause in causes {
    // Without these, the proof takes a long search.
    invariant have_new_names(causes[..done], tree.events)
    invariant every key: Text {
      new_names.has(key) == any earlier in causes[..done] {
        earlier is :new(name, _) and words.name_key(name) == key
      }
    }

    :new(name, _) = cause else continue
    key = words.name_key(name)
    if taken.get(key) is some(number) { fail Refusal.name_taken(number) }
    if not new_names.add(key) { fail Refusal.named_twice }
  }
}

pub spec fn have_new_names(causes: [Cause], events: [Event]) -> Bool {
  every i, cause in causes {
    if cause is :new(name, _) {
      (every event in events { words.name_key(event.name) != words.name_key(name) })
        and every j in 0..i {
          if causes[j] is :new(other, _) { words.name_key(other) != words.name_key(name) }
        }
    }
  }
}

fn numbers_by_name(tree: Tree) -> Map<Text, Int> {
  Map.of(tree.events, event => (words.name_key(event.name), event.number))
}

pub fn rename(tree: Tree, at: Size, name: Name) -> Tree {
  require at < tree.events.size
  claim if succeeds {
    is_rearranged(result.events, tree.events.with_item_at(at, Event { ..tree.events[at], name }))
  }

  claim if succeeds and names_differ(tree.events) { names_differ(result.events) }

  // This holds even if the tree was saved with two names that now count as one.
  claim if succeeds {
    every other, event in tree.events {
      other == at or words.name_key(event.name) != words.name_key(name)
    }
  }

  key = words.name_key(name)
  for other, event in tree.events {
    if other != at and words.name_key(event.name) == key { fail Refusal.name_taken(event.number) }
  }

  var events = copy tree.events
  events[at].name = name
  rearrange(tree, events)
}
