// A slow, plain review, written from README.md and NOTES.md. It shares no code with the server: it
// knows events only by number, and its arithmetic is exact.
import big { Nat }
import bitset { BitSet }

// It's `digits` over ten to the power `places`.
pub data Exact { digits: Nat, places: Size }

pub fn Exact.of(digits: Int, places: Size) -> Exact {
  Exact { digits: Nat.from_u64(u64(digits)), places }
}

fn Exact.scaled_to(self, places: Size) -> Nat {
  @digits.mul(Nat.from_u64(10).pow(places - @places))
}

fn Exact.times(self, other: Exact) -> Exact {
  Exact { digits: @digits.mul(other.digits), places: @places + other.places }
}

fn Exact.plus(self, other: Exact) -> Exact {
  places = max(@places, other.places)
  Exact { digits: @scaled_to(places).add(other.scaled_to(places)), places }
}

fn Exact.minus(self, other: Exact) -> Exact {
  places = max(@places, other.places)
  digits = @scaled_to(places).checked_sub(other.scaled_to(places)) else panic("it's negative")
  Exact { digits, places }
}

fn Exact.first_18_digits(self) -> Exact {
  written = "{@digits}"
  if written.size <= 18 { return self }
  Exact.of(written[..18].to_int() else panic("they're digits"), @places - (written.size - 18))
}

pub fn Exact.over(self, other: Exact) -> F64 {
  places = max(@places, other.places)
  @scaled_to(places).to_integer().divide_to_float(other.scaled_to(places).to_integer())
    else panic("the ratio is too large")
}

pub fn Exact.to_float(self) -> F64 { @over(Exact.of(1, 0)) }

// This allows one part in a trillion, since the server keeps 18 digits at each of many steps.
pub fn Exact.is_at_most(self, other: Exact) -> Bool {
  bound = other.times(Exact.of(1_000_000_000_001, 12))
  places = max(@places, bound.places)
  @scaled_to(places).compare(bound.scaled_to(places)) <= 0
}

pub fn Exact.is_above(self, other: Exact) -> Bool {
  places = max(@places, other.places)
  @scaled_to(places).compare(other.scaled_to(places)) > 0
}

pub type Kind = any | all | at_least | root | guess

pub data Node {
  name: Text,
  kind: Kind,
  likelihood: Exact? = none,
  count: Int? = none,
  causes: List<Int> = [],
  response: Text? = none,
  figure: Exact? = none,
}

fn Node.is_likelier_than(self, other: Node) -> Bool {
  (@likelihood, other.likelihood) is (some(first), some(second)) and first.is_above(second)
}

pub type Given = new(Text, Exact) | existing(Int)
pub type Said = causes(Kind, Int?, List<Given>) | likelihood(Kind, Exact) | same_as(Int)
pub type Edit = answer(Said) | correct(Said) | rename(Text) | respond(Text, Exact?) | withdraw

pub data Refused { code: Text, events: List<Int> = [] }

pub data Model {
  nodes: Map<Int, Node>,
  next: Int = 2,
  is_closed: Bool = false,
  target: Exact? = none,
  justification: Text? = none,
}

pub fn Model.new(name: Str) -> Model {
  Model { nodes: Map.of_pairs([(1, Node { name, kind: :guess, likelihood: Exact.of(1, 0) })]) }
}

pub fn Model.after_edit(self, event: Int, change: Edit, drop: [Int] = []) -> Model {
  if @is_closed { fail Refused { code: "closed" } }
  node = @nodes.get(event) else fail Refused { code: "not_found" }
  var after = copy self
  match change {
    :answer(_) if node.kind is not :guess => fail Refused { code: "already_answered" }
    :answer(said) | :correct(said) => after.record(event, said)
    :rename(name) => {
      if @has_name(name, except: event) { fail Refused { code: "name_taken" } }
      after.nodes[event] = Node { ..node, name }
    }
    :respond(response, figure) => {
      if figure is some(given) {
        likelihood = node.likelihood else fail Refused { code: "has_causes" }
        if given.is_above(likelihood) { fail Refused { code: "above_likelihood" } }
      }

      after.nodes[event] = Node { ..node, response, figure }
    }
    :withdraw => after.nodes[event] = Node { ..node, response: none, figure: none }
  }

  if after.nodes.any((number, each_one) => after.below(each_one.causes).has(number)) {
    fail Refused { code: "circular" }
  }

  if after.nodes.any(
    (_, each_one) => each_one.count is some(count) and count > each_one.causes.size
  ) {
    fail Refused { code: "bad_count" }
  }

  if change is :answer(:same_as(other)) | :correct(:same_as(other))
      and @counts_apart(event, other) {
    fail Refused { code: "counted_twice" }
  }

  needed = after.below([1])
  after.nodes.retain((number, _) => needed.has(number))

  lost = @nodes.keys().sorted().filter(number => {
    not needed.has(number) and @needs_permission(number, event, change)
  })

  if not lost.all(number => drop.has(number)) {
    fail Refused { code: "would_drop_work", events: lost }
  }

  after
}

// Whether both are causes of an event that needs more than one of its causes, but not all.
fn Model.counts_apart(self, first: Int, second: Int) -> Bool {
  @nodes.any((_, node) => {
    Set.of(node.causes).has_all(Set.of([first, second]))
      and node.count is some(count)
      and count != 1
      and count != node.causes.size
  })
}

// Whether this change to `event` needs permission to remove the one with this number.
fn Model.needs_permission(self, number: Int, event: Int, change: Edit) -> Bool {
  node = @nodes[number]
  if node.kind is not :guess { return true }
  if node.response is none { return false }
  match change {
    :answer(:same_as(other)) | :correct(:same_as(other)) if number == event =>
      @nodes[other].response is not none
    else => true
  }
}

pub fn Model.with_target(self, target: Exact?) -> Model {
  if target?.is_above(Exact.of(1, 0)) == true { fail Refused { code: "bad_request" } }
  if @is_closed { fail Refused { code: "closed" } }
  Model { ..self, target }
}

pub fn Model.meets_target(self) -> Bool? {
  target = try @target
  after = @carried_out()
  total = sum(@combinations().map(way => after.likelihood_of(way)))
  not total.first_18_digits().is_above(target) or not Exact.of(1, 0).is_above(target)
}

pub fn Model.after_closing(self, justification: Text? = none) -> Model {
  gaps = @needing_responses().sorted()
  if not gaps.is_empty() { fail Refused { code: "needs_responses", events: gaps } }
  if @is_closed or @meets_target() != false { return Model { ..self, is_closed: true } }
  if justification is none { fail Refused { code: "misses_target" } }
  Model { ..self, is_closed: true, justification }
}

pub fn Model.after_reopening(self) -> Model {
  Model { ..self, is_closed: false, justification: none }
}

fn Model.record(edit self, event: Int, said: Said) {
  node = @nodes[event]
  match said {
    :likelihood(kind, likelihood) => @nodes[event] = Node {
      ..node,
      kind,
      likelihood,
      count: none,
      causes: [],
      figure: if node.likelihood is some(was) and not likelihood.is_above(was) {
        node.figure
      } else {
        none
      },
    }
    :causes(kind, count, given) => {
      if count is some(n) and (n < 1 or n > given.size) { fail Refused { code: "bad_count" } }
      if given.any(cause => cause is :new(name, _) and @has_name(name)) {
        fail Refused { code: "name_taken" }
      }

      if given.any(cause => cause is :existing(number) and not @nodes.has(number)) {
        fail Refused { code: "unknown_event" }
      }

      var causes = List<Int>()
      for cause in given {
        match cause {
          :existing(number) => causes.push_unique(number)
          :new(name, likelihood) => {
            @nodes[@next] = Node { name, kind: :guess, likelihood }
            causes.push(@next)
            @next += 1
          }
        }
      }

      @nodes[event] = Node { ..node, kind, likelihood: none, count, causes }
    }
    :same_as(other) => {
      var kept = @nodes.get(other) else fail Refused { code: "unknown_event" }
      if other == event { fail Refused { code: "circular" } }
      if not node.causes.is_empty() { fail Refused { code: "has_causes" } }
      if node.kind is :guess and kept.kind is :guess and node.is_likelier_than(kept) {
        kept = Node { ..kept, likelihood: node.likelihood, figure: none }
      }

      if kept.response is none {
        figure = if kept.is_likelier_than(node) { none } else { node.figure }
        kept = Node { ..kept, response: node.response, figure }
      }

      @nodes[other] = kept
      for number in @nodes.keys() {
        was = @nodes[number]
        causes = Set.of(was.causes.map(cause => if cause == event { other } else { cause })).keys()
        count: Int? = if was.count == was.causes.size { causes.size } else { was.count }
        @nodes[number] = Node { ..was, count, causes }
      }
    }
  }
}

fn Model.has_name(self, name: Str, except: Int? = none) -> Bool {
  key = name.trim().lower_ascii()
  @nodes.any((number, node) => except != number and node.name.trim().lower_ascii() == key)
}

// Returns these events, their causes, and so on down.
pub fn Model.below(self, starts: [Int]) -> Set<Int> {
  var seen = Set<Int>(), todo = copy starts
  while todo.pop() is some(number) {
    if seen.add(number) { todo.extend(@nodes[number].causes) }
  }

  seen
}

// Returns the smallest ways for an event to happen, each as a sorted list of events.
pub fn Model.combinations(self, event: Int = 1) -> List<List<Int>> {
  node = @nodes[event]
  if node.causes.is_empty() { return [[event]] }
  of_causes = Map.of(node.causes, cause => (cause, @combinations(cause)))
  needed: Int = node.count else (if node.kind is :all { node.causes.size } else { 1 })
  smallest(groups(node.causes, needed).flat_map(group => {
    var ways: List<List<Int>> = [[]]
    for cause in group {
      more = of_causes[cause]
      ways = smallest(ways.flat_map(way => more.map(other => Set.of(way + other).keys().sorted())))
    }

    ways
  }))
}

// Returns every way to choose `size` of these events.
fn groups(events: [Int], size: Int) -> List<List<Int>> {
  if size == 0 { return [[]] }
  first = events.first() else return []
  groups(events[1..], size - 1).map(rest => [first] + rest) + groups(events[1..], size)
}

fn smallest(ways: [List<Int>]) -> List<List<Int>> {
  var kept = List<List<Int>>(), kept_sets = List<BitSet>()
  for way in ways.sorted_by(each_one => each_one.size) {
    set = BitSet.of(way.map(event => Size(event)))  // With lists, the largest runs take minutes.
    if kept_sets.any(smaller => set.has_all(smaller)) { continue }
    kept.push(way)
    kept_sets.push(set)
  }

  kept
}

pub fn Model.likelihood_of(self, combination: [Int]) -> Exact {
  var product = Exact.of(1, 0)
  for event in combination {
    product = product.times(@nodes[event].likelihood else panic("it has no causes"))
  }

  product
}

// Returns the review as it will be once its responses are carried out.
pub fn Model.carried_out(self) -> Model {
  var after = copy self
  for number, node in @nodes {
    if (node.likelihood, node.figure) is (some(today), some(figure)) and today.is_above(figure) {
      after.nodes[number] = Node { ..node, likelihood: figure }
    }
  }

  after
}

pub fn Model.improvements(self) -> List<Int> {
  @nodes.keys()
    .filter(event => @nodes[event].causes.is_empty() and @nodes[event].figure is not none)
}

// How far the sum over `ways` would rise if only this event's response weren't carried out.
pub fn Model.saving(self, ways: [List<Int>], event: Int) -> Exact {
  after = @carried_out()
  var without = copy after
  without.nodes[event] = @nodes[event]
  sum(ways.map(way => without.likelihood_of(way)))
    .minus(sum(ways.map(way => after.likelihood_of(way))))
}

pub fn sum(terms: [Exact]) -> Exact {
  var total = Exact.of(0, 0)
  for term in terms { total = total.plus(term) }
  total
}

pub fn Model.guesses(self) -> List<Int> {
  @nodes.keys().filter(event => @nodes[event].kind is :guess)
}

pub fn Model.single_points(self) -> List<Int> {
  ways = @combinations()
  @nodes.keys().filter(event => {
    ways.any(way => way.has(event) and way.all(other => other == event or @is_certain(other)))
  })
}

fn Model.is_certain(self, event: Int) -> Bool {
  @nodes[event].likelihood is some(given)
    and given.digits.compare(Exact.of(1, 0).scaled_to(given.places)) == 0
}

pub fn Model.needing_responses(self) -> List<Int> {
  @single_points().filter(event => @nodes[event].response is none)
}

// Returns the causes with no figure that are in a combination which could still happen.
pub fn Model.needing_figures(self) -> List<Int> {
  after = @carried_out()
  ways = @combinations().filter(way => after.likelihood_of(way).is_above(Exact.of(0, 0)))
  @nodes.keys().filter(event => @nodes[event].figure is none and ways.any(way => way.has(event)))
}
