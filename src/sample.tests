// Trees for tests.
import ./tree { Event, Figure, Likelihood, Response, Tree }

pub fn guess(number: Int, likelihood: Likelihood = 0.1) -> Event {
  Event { number, name: "event {number}", finding: :guess(likelihood) }
}

pub fn any_of(number: Int, causes: [Size]) -> Event {
  Event { number, name: "event {number}", finding: :caused(:any_one, causes) }
}

pub fn all_of(number: Int, causes: [Size]) -> Event {
  Event { number, name: "event {number}", finding: :caused(:all_together, causes) }
}

pub fn at_least(count: Int, number: Int, causes: [Size]) -> Event {
  Event { number, name: "event {number}", finding: :caused(:at_least(count), causes) }
}

pub fn with_figure(event: Event, figure: Figure) -> Event {
  Event { ..event, response: Response { text: "Redesign it", figure } }
}

// Returns the tree of the first event. Tests number each event by its place in `events`.
pub fn tree_of(events: [Event]) -> Tree { Tree.arrange(events, 0) }

pub fn position(tree: Tree, number: Int) -> Size {
  tree.position(number) else panic("there's no event {number}")
}

// Returns a tree that needs one cause from each of several groups, which have these sizes.
pub fn one_from_each(group_sizes: [Size]) -> Tree {
  var events: List<Event> = [guess(0)], groups = List<Size>()
  for size in group_sizes {
    group = events.size
    events.push(any_of(group, List.filled_by(size, i => group + 1 + i)))
    for _ in 0..size { events.push(guess(events.size)) }
    groups.push(group)
  }

  events[0] = all_of(0, groups)
  tree_of(events)
}

// What a test generates to get a tree. Each of the gates takes its causes from the later gates and
// from `guesses`, so many causes are shared.
pub data Sketch { gates: [Gate; 6], guesses: [Tenths; 7] }
pub data Gate { kind: GateKind, first: u8, second: u8, third: u8? }
pub type GateKind = any | all | at_least(count_pick: u8, more_picks: [u8; 3])
pub type Tenths = Int where 1 <= it <= 10

// Returns the events, each numbered by its place in the list. The first is the unwanted one.
pub fn Sketch.events(self) -> List<Event> {
  var events = List<Event>()
  count = @gates.size + @guesses.size
  for at, gate in @gates {
    var picks: List<u8> = [gate.first, gate.second, gate.third else gate.first]
    if gate.kind is :at_least(_, more_picks) { picks.extend(more_picks) }
    causes: List<Size> = picks.map(pick => at + 1 + Int(pick) % (count - at - 1))
    events.push(match gate.kind {
      :any => any_of(at, causes)
      :all => all_of(at, causes)
      :at_least(pick, _) => at_least(1 + Int(pick) % Set.of(causes).size, at, causes)
    })
  }

  for tenths in @guesses { events.push(guess(events.size, F64(tenths) / 10.0)) }
  events
}

// A figure for each guess, in tenths. It may be above the guess, as it is after a correction.
pub type Figures = [FigureTenths?; 7]
pub type FigureTenths = Int where 0 <= it <= 10

// Returns the events, with a response for each guess that has a figure.
pub fn Sketch.events_with(self, figures: Figures) -> List<Event> {
  var events = @events()
  for i, figure in figures {
    events[@gates.size + i].response =
      figure.map(tenths => Response { text: "Redesign it", figure: F64(tenths) / 10.0 })
  }

  events
}

// A slow model of the smallest combinations, as sorted lists of numbers. It tries every set of
// guesses, and keeps those that produce the failure but wouldn't with one cause fewer.
pub fn Sketch.smallest_combinations(self) -> List<List<Int>> {
  events = @events()
  subsets(List.filled_by(@guesses.size, i => @gates.size + i))
    .filter(set => {
      occurs(events, 0, set)
        and set.all(spared => not occurs(events, 0, set.filter(n => n != spared)))
    })
    .sorted()
}

// A slow model of the sum over the combinations after these figures. It's in ten-millionths, which
// is exact for seven likelihoods in tenths.
pub fn Sketch.sum_after(self, figures: Figures) -> Int {
  @smallest_combinations().sum(combination => {
    var product = 1
    for i, tenths in @guesses {
      after: Int = min(figures[i] else tenths, tenths)
      product *= if combination.has(@gates.size + i) { after } else { 10 }
    }

    product
  })
}

// Returns the sketch with a likelihood of 1 for each guess that's flagged.
pub fn Sketch.with_certain(self, flags: [Bool; 7]) -> Sketch {
  var sketch = self
  for i, is_certain in flags {
    if is_certain { sketch.guesses[i] = 10 }
  }

  sketch
}

// A slow model of the single points, which doesn't look at combinations. A guess is one if adding
// it to some of the certain ones, which are harmless together, produces the failure.
pub fn Sketch.single_points(self) -> List<Int> {
  events = @events()
  guessed = List.filled_by(@guesses.size, i => @gates.size + i)
  certain = guessed.filter(number => @guesses[number - @gates.size] == 10)
  harmless = subsets(certain).filter(set => not occurs(events, 0, set))
  guessed.filter(number => harmless.any(set => occurs(events, 0, set + [number])))
}

pub fn subsets(numbers: [Int]) -> List<List<Int>> {
  var sets: List<List<Int>> = [[]]
  for number in numbers { sets = sets + sets.map(set => set + [number]) }
  sets
}

fn occurs(events: [Event], number: Int, failed: [Int]) -> Bool {
  match events[number].finding {
    :caused(:any_one, causes) => causes.any(cause => occurs(events, cause, failed))
    :caused(:all_together, causes) => causes.all(cause => occurs(events, cause, failed))
    :caused(:at_least(count), causes) =>
      Set.of(causes.filter(cause => occurs(events, cause, failed))).size >= count
    else => failed.has(number)
  }
}
