// The single points of failure: causes that need no partner, apart from any that are certain.
import bitset { BitSet }
import ./combinations { contains, explain, none_contains_another }
import ./tree { Event, happens, more_failures_never_help, Tree }

// Whether the event at `at` is in a smallest combination whose other causes, if any, are certain.
pub spec fn is_single_point(events: [Event], at: Int) -> Bool {
  is_leaf(events, at) and any causes: BitSet {
    is_smallest(events, causes) and causes.has(at) and others_are_certain(events, causes, at)
  }
}

spec fn is_leaf(events: [Event], at: Int) -> Bool {
  0 <= at < events.size and events[at].finding is not :caused(_, _)
}

// Whether these causes produce the failure, with none to spare.
spec fn is_smallest(events: [Event], causes: BitSet) -> Bool {
  happens(events, events.size - 1, causes) and every part: BitSet {
    if contains(causes, part) and happens(events, events.size - 1, part) { contains(part, causes) }
  }
}

spec fn others_are_certain(events: [Event], causes: BitSet, at: Int) -> Bool {
  every other: Int {
    if causes.has(other) and other != at { is_certain(events, other) }
  }
}

spec fn is_certain(events: [Event], at: Int) -> Bool {
  0 <= at < events.size and events[at].finding is :guess(given) | :root(given, _) and given == 1.0
}

pub spec fn all_have_responses(events: [Event]) -> Bool {
  every at, event in events {
    if is_single_point(events, at) { event.response is not none }
  }
}

// The harm to rule out, however a single point is defined: a cause is left off the list, though
// it's all that stands between some certain causes and the failure.
pub proof fn none_is_hidden(
  tree: Tree,
  smallest: [BitSet],
  failed: BitSet,
  spared: BitSet,
  at: Size,
) {
  require explain(smallest, tree.events, tree.top()), none_contains_another(smallest)
  require is_leaf(tree.events, at), others_are_certain(tree.events, failed, at)
  require every other: Int { spared.has(other) == (failed.has(other) and other != at) }
  require happens(tree.events, tree.top(), failed), not happens(tree.events, tree.top(), spared)

  claim is_single_point(tree.events, at)

  listed_are_the_smallest(tree, smallest, at)
}

// Returns the positions of the single points, given the tree's smallest combinations.
pub fn among(tree: Tree, smallest: [BitSet]) -> List<Size> {
  proved require explain(smallest, tree.events, tree.top()), none_contains_another(smallest)
  claim every at: Size { result.has(at) == is_single_point(tree.events, at) }

  prove every at: Size {
    is_single_point(tree.events, at)
      == (is_leaf(tree.events, at) and is_listed_alone(tree.events, smallest, at))
  } by {
    listed_are_the_smallest(tree, smallest, at)
  }

  certain = certain_causes(tree)
  candidates(tree).filter(at => {
    allowed = with_one_more(certain, at)
    smallest.any(causes => causes.has(at) and allowed.has_all(causes))
  })
}

spec fn is_listed_alone(events: [Event], smallest: [BitSet], at: Int) -> Bool {
  any causes in smallest { causes.has(at) and others_are_certain(events, causes, at) }
}

proof fn listed_are_the_smallest(tree: Tree, smallest: [BitSet], at: Size) {
  require explain(smallest, tree.events, tree.top()), none_contains_another(smallest)
  claim is_single_point(tree.events, at)
    == (is_leaf(tree.events, at) and is_listed_alone(tree.events, smallest, at))

  prove every causes in smallest { is_smallest(tree.events, causes) }
}

// Returns the positions of the single points that have no response. It only searches for the
// combinations if there may be one, since this runs on each review that's closed or upgraded.
pub fn without_responses(tree: Tree) -> List<Size> {
  claim if combinations.smallest(tree) succeeds { succeeds }
  claim if succeeds {
    every at: Size {
      result.has(at) == (is_single_point(tree.events, at) and tree.events[at].response is none)
    }
  }

  if candidates(tree).all(at => tree.events[at].response is not none) { return [] }
  among(tree, combinations.smallest(tree)).filter(at => tree.events[at].response is none)
}

// Returns the causes that produce the failure when they're added to all the certain ones. If the
// certain ones are enough by themselves, that's every cause, whether it plays a part or not.
fn candidates(tree: Tree) -> List<Size> {
  claim every at in result { is_leaf(tree.events, at) }
  claim every at: Size {
    if is_single_point(tree.events, at) { result.has(at) }
  }

  certain = certain_causes(tree)
  var found = List<Size>()
  for at, event in tree.events {
    invariant every earlier in 0..at {
      if is_single_point(tree.events, earlier) { found.has(earlier) }
    }

    if event.finding is :caused(_, _) { continue }
    failed = with_one_more(certain, at)
    proof single_point_is_enough(tree.events, at, failed)
    if tree.fails_with(failed) { found.push(at) }
  }

  found
}

proof fn single_point_is_enough(events: [Event], at: Int, failed: BitSet) {
  require every other: Int {
    if other == at or is_certain(events, other) { failed.has(other) }
  }

  claim if is_single_point(events, at) { happens(events, events.size - 1, failed) }

  prove every causes: BitSet {
    if is_smallest(events, causes) and others_are_certain(events, causes, at) {
      happens(events, events.size - 1, failed)
    }
  } by {
    more_failures_never_help(events, events.size - 1, causes, failed)
  }
}

fn certain_causes(tree: Tree) -> BitSet {
  claim every at: Int { result.has(at) == is_certain(tree.events, at) }

  var certain = BitSet.new()
  for at, event in tree.events {
    if event.likelihood() == 1.0 { certain.add(at) }
  }

  certain
}

fn with_one_more(causes: BitSet, at: Size) -> BitSet {
  claim every other: Int { result.has(other) == (other == at or causes.has(other)) }

  var more = copy causes
  more.add(at)
  more
}
