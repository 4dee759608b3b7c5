// Sends random edits to a server and to the model in model.tests, and compares all that they show.
import json { Json }
import random { Rng }
import server/scenarios { kill, Reply, start }
import /src/main { with_server }
import ./bodies { dropping, guess_at, listing, needs_at_least, root_at, same_as }
import ./model { Edit, Exact, Given, Kind, Model, Node, Refused, Said }
import ./requests { new_review, ReviewClient, sign_up }

with scenarios

test "a random interview gets the replies of a plain, exact model" (seed: u64) {
  set_time_limit(2m)
  with_server(() => interview(seed))
}

fn interview(seed: u64) {
  review = new_review(sign_up("ann"), "Loss of drive")
  var rng = random.new(seed), expected = Model("Loss of drive")
  for _ in 0..56 {
    (event, change) = draw_edit(edit rng, expected)
    drop = draw_drop(edit rng, expected)
    if is_too_large(expected, event, change, drop) { continue }
    reply = send(review, event, change, drop)
    follow(edit expected, reply, before => before.after_edit(event, change, drop))
  }

  check_review(review, expected, edit rng)

  // Finish the interview, trying to close it too early and to edit it too late.
  for event in expected.guesses() {
    change = Edit.answer(:likelihood(:root, draw_likelihood(edit rng)))
    reply = send(review, event, change)
    follow(edit expected, reply, before => before.after_edit(event, change))
  }

  for event in expected.needing_responses() + [1] {
    follow(edit expected, review.close(), before => before.after_closing())
    change = Edit.respond("Redesign it", none)
    reply = send(review, event, change)
    follow(edit expected, reply, before => before.after_edit(event, change))
  }

  chase_target(review, edit expected, edit rng)

  kill()
  start([])
  expect expected.is_closed
  check_review(review, expected, edit rng)
}

// The model takes minutes over a review with thousands of combinations, which a few runs would
// reach.
fn is_too_large(before: Model, event: Int, change: Edit, drop: [Int]) -> Bool {
  after = before.after_edit(event, change, drop) catch _ { return false }
  after.combinations().size > 700
}

// Reopens a finished review, and gives figures against a few targets, trying to close it after
// each.
fn chase_target(review: ReviewClient, edit expected: Model, edit rng: Rng) {
  for _ in 0..3 {
    follow(edit expected, review.reopen(), before => before.after_reopening())
    target = draw_target(edit rng, expected)
    reply = match target {
      some(given) => review.set_target(given.to_float())
      none => review.remove_target()
    }

    follow(edit expected, reply, before => before.with_target(target))
    for event in expected.needing_figures().first_items(4) {
      change = Edit.respond("Make it stronger", draw_figure(edit rng, expected, event))
      figured = send(review, event, change)
      follow(edit expected, figured, before => before.after_edit(event, change))
    }

    follow(edit expected, review.close(), before => before.after_closing())
    justified = review.close("It's a prototype")
    follow(edit expected, justified, before => before.after_closing("It's a prototype"))
  }
}

// Most are a little below or above the sum after, as it now stands.
fn draw_target(edit rng: Rng, expected: Model) -> Exact? {
  if rng.below(6) == 0 { return none }
  total = Risks.of(expected.carried_out()).total.to_float()
  if not 1e-300 < total < 0.5 { return draw_likelihood(edit rng) }
  Exact.of(1 + rng.below(1_500), 2 - (total.log10().floor().to_int() else 0))
}

data ShownRefusal is Json { events: List<Int> = [] }

// Takes a step in the model, and expects the server to have taken or refused the same one.
fn follow(edit expected: Model, reply: Reply, step: fn(Model) -> Model fails Refused) {
  expected = step(expected) catch refused {
    expect reply.text_at("error") == refused.code
    expect json.decode<ShownRefusal>(reply.body).events == refused.events

    // A number in its message could be taken for one of those events.
    expect refused.events.is_empty()
      or not reply.text_at("message").bytes.any(byte => byte.is_digit())
    return
  }

  expect reply.status() == 200
  check_progress(json.decode<Progress>(reply.body), expected)
}

// A likelihood has up to 15 digits, which a float keeps exactly. Some are so small that a product
// of two is too small for a float, and some are certain.
fn draw_likelihood(edit rng: Rng) -> Exact {
  if rng.below(5) == 0 { return Exact.of(1, 0) }
  length = 1 + rng.below(15)
  zeros = if rng.below(12) == 0 { 170 } else { rng.below(6) }
  Exact.of(1 + rng.below(Int(10).pow(length)), length + zeros)
}

// A figure may be 0, or the event's likelihood, or a fraction of that, or unrelated to it.
fn draw_figure(edit rng: Rng, expected: Model, event: Int) -> Exact? {
  likelihood = expected.nodes.get(event)?.likelihood else Exact.of(1, 0)
  match rng.below(8) {
    0 | 1 => none
    2 => Exact.of(0, 0)
    3 => likelihood
    4 | 5 => Exact { ..likelihood, places: likelihood.places + 1 + rng.below(3) }
    else => draw_likelihood(edit rng)
  }
}

// Now and then it's an event that has been dropped, or that never was.
fn draw_event(edit rng: Rng, expected: Model) -> Int {
  if rng.below(10) == 0 {
    rng.below(expected.next + 1)
  } else {
    rng.choice(expected.nodes.keys()) else 1
  }
}

// Permission to drop nothing, or about half of the numbers, or all of them.
fn draw_drop(edit rng: Rng, expected: Model) -> List<Int> {
  var drop = List<Int>()
  halves = rng.below(3)
  for number in 0..=expected.next {
    if rng.below(2) < halves { drop.push(number) }
  }

  rng.shuffle(edit drop)
  drop
}

fn draw_name(edit rng: Rng, expected: Model, fresh: Str) -> Text {
  if rng.below(20) > 0 { return fresh }
  " " + (rng.choice(expected.nodes.values())?.name else fresh).upper_ascii()
}

fn draw_edit(edit rng: Rng, expected: Model) -> (Int, Edit) {
  any_event = draw_event(edit rng, expected)
  match rng.below(14) {
    0 => (any_event, :rename(draw_name(edit rng, expected, "Name {rng.below(3)}")))
    1..=3 if rng.below(4) == 0 => (any_event, :withdraw)
    1..=3 =>
      (any_event, :respond("Plan {rng.below(99)}", draw_figure(edit rng, expected, any_event)))
    4 | 5 => (any_event, :correct(draw_answer(edit rng, expected)))
    6 => (any_event, :answer(draw_answer(edit rng, expected)))
    7 => draw_close_merge(edit rng, expected)
    else => (rng.choice(expected.guesses()) else 1, :answer(draw_answer(edit rng, expected)))
  }
}

// A merge of two causes of the same event, if any has causes.
fn draw_close_merge(edit rng: Rng, expected: Model) -> (Int, Edit) {
  var causes =
    rng.choice(expected.nodes.values().filter(node => node.causes.size > 1))?.causes else [1, 1]
  rng.shuffle(edit causes)
  (causes[0], :correct(:same_as(causes[1])))
}

fn draw_answer(edit rng: Rng, expected: Model) -> Said {
  match rng.below(12) {
    0 => return :likelihood(:root, draw_likelihood(edit rng))
    1 => return :likelihood(:guess, draw_likelihood(edit rng))
    2 | 3 => return :same_as(draw_event(edit rng, expected))
    else => {}
  }

  var causes = List<Given>()
  for i in 0..2 + rng.below(3) {
    causes.push(
      if rng.below(5) == 0 {
        :existing(draw_event(edit rng, expected))
      } else {
        fresh = "Cause {expected.next + i}.{expected.next}"
        :new(
          if i == 0 { draw_name(edit rng, expected, fresh) } else { fresh },
          draw_likelihood(edit rng),
        )
      }
    )
  }

  match rng.below(7) {
    0 | 1 => :causes(:all, none, causes)
    2 if rng.below(4) == 0 => :causes(:at_least, rng.below(causes.size + 3) - 1, causes)
    2 | 3 => :causes(:at_least, 1 + rng.below(causes.size), causes)
    else => :causes(:any, none, causes)
  }
}

fn send(review: ReviewClient, event: Int, change: Edit, drop: [Int] = []) -> Reply {
  match change {
    :answer(said) => review.answer(event, body_of(said, drop))
    :correct(said) => review.correct(event, body_of(said, drop))
    :rename(name) => review.rename(event, name)
    :respond(words, figure) => review.respond(event, words, figure?.to_float())
    :withdraw => review.withdraw_response(event)
  }
}

fn body_of(said: Said, drop: [Int]) -> Text {
  body = match said {
    :same_as(event) => same_as(event)
    :likelihood(:root, likelihood) => root_at(likelihood.to_float())
    :likelihood(_, likelihood) => guess_at(likelihood.to_float())
    :causes(_, some(count), given) => needs_at_least(count, causes_of(given))
    :causes(kind, none, given) => listing(kind.name, causes_of(given))
  }

  if drop.is_empty() { body } else { dropping(body, drop) }
}

fn causes_of(given: [Given]) -> List<bodies.Cause> {
  given.map(cause => match cause {
    :new(name, likelihood) => bodies.cause(name, likelihood.to_float())
    :existing(event) => bodies.link(event)
  })
}

// The model's combinations, and the risk in them.
data Risks { of_combinations: Map<List<Int>, Exact>, total: Exact }

fn Risks.of(expected: Model) -> Risks {
  of_combinations = Map.of(expected.combinations(), way => (way, expected.likelihood_of(way)))
  Risks { of_combinations, total: model.sum(of_combinations.values()) }
}

fn Risks.of_cause(self, event: Int) -> Exact {
  model.sum(@of_combinations.filter_map((way, likelihood) => if way.has(event) {
    likelihood
  } else {
    none
  }))
}

fn Risks.has_share(self, part: Exact, share: F64) -> Bool {
  (share - part.over(@total)).abs() <= 0.5000001e-6
}

fn is_about(shown: F64, exact: F64) -> Bool { (shown - exact).abs() <= exact * 1e-12 + 5e-324 }

fn is_descending(risks: [Exact]) -> Bool {
  every i in 1..risks.size { risks[i].is_at_most(risks[i - 1]) }
}

data Named { event: Int, name: Text }

fn named(expected: Model, events: [Int]) -> List<Named> {
  events.sorted().map(event => Named { event, name: expected.nodes[event].name })
}

data Progress is Json {
  combination_count: Int,
  likelihood_at_most: F64,
  likelihood_after: F64,
  meets_target: Bool?,
  question: ShownQuestion?,
}

data ShownQuestion {
  ask: Text,
  event: Int = 0,
  text: Text,
  share_of_risk: F64 = 0.0,
  leads_to: List<Named> = [],
  elsewhere: List<Named> = [],
}

// Returns the kind of question that's due, and the events that it could be about.
fn next_ask(expected: Model) -> (Text, List<Int>) {
  if not expected.guesses().is_empty() { return ("causes", expected.guesses()) }
  gaps = expected.needing_responses()
  if not gaps.is_empty() { return ("response", gaps) }
  if expected.meets_target() != false { return ("close", []) }
  open = expected.needing_figures()
  (if open.is_empty() { "justify" } else { "reduce" }, open)
}

fn check_progress(progress: Progress, expected: Model) {
  (risks, after) = (Risks.of(expected), Risks.of(expected.carried_out()))
  expect progress.combination_count == risks.of_combinations.size
  expect is_about(progress.likelihood_at_most, min(risks.total.to_float(), 1.0))
  expect is_about(progress.likelihood_after, min(after.total.to_float(), 1.0))
  expect progress.likelihood_after <= progress.likelihood_at_most
  expect progress.meets_target == expected.meets_target()
  expect (progress.question is none) == expected.is_closed
  question = progress.question else return

  (ask, candidates) = next_ask(expected)
  expect question.ask == ask
  if candidates.is_empty() { return }

  ranked_by = if ask == "reduce" { after } else { risks }
  risk = ranked_by.of_cause(question.event)
  expect candidates.has(question.event)
    and question.text.contains(expected.nodes[question.event].name)
  expect candidates.all(other => ranked_by.of_cause(other).is_at_most(risk))
  expect ranked_by.has_share(risk, question.share_of_risk)
  if ask != "causes" { return }

  events = expected.nodes.keys()
  expect question.leads_to
    == named(expected, events.filter(other => expected.nodes[other].causes.has(question.event)))
  expect question.elsewhere
    == named(expected, events.filter(other => not expected.below([other]).has(question.event)))
}

data WholeTree is Json { events: List<ShownEvent> }

data ShownEvent {
  event: Int,
  name: Text,
  kind: Kind,
  likelihood: F64?,
  count: Int?,
  causes: List<Int> = [],
  response: Text?,
  likelihood_after: F64?,
}

data Report is Json {
  combination_count: Int,
  likelihood_at_most: F64,
  likelihood_after: F64,
  target: F64?,
  meets_target: Bool?,
  justification: Text?,
  combinations: List<ShownCombination>,
  single_points: List<ShownCause>,
  guesses: List<ShownCause>,
  improvements: List<ShownImprovement>,
}

data ShownImprovement {
  event: Int,
  name: Text,
  response: Text,
  likelihood: F64,
  likelihood_after: F64,
  saves: F64,
}

data ShownCombination {
  rank: Int,
  causes: List<Named>,
  likelihood: F64,
  likelihood_after: F64,
  share_of_risk: F64,
}

data ShownCause {
  event: Int,
  name: Text,
  likelihood: F64,
  share_of_risk: F64,
  is_guess: Bool,
  response: Text?,
}

fn check_review(review: ReviewClient, expected: Model, edit rng: Rng) {
  check_progress(json.decode<Progress>(review.question().body), expected)
  expect json.decode<WholeTree>(review.tree().body).events
    == expected.nodes.keys().sorted().map(event => {
      Node { name, kind, likelihood, count, causes, response, figure } = expected.nodes[event]
      ShownEvent {
        event,
        name,
        kind,
        likelihood: likelihood.map(exact => exact.to_float()),
        count,
        causes,
        response,
        likelihood_after: figure?.to_float(),
      }
    })

  (risks, after) = (Risks.of(expected), Risks.of(expected.carried_out()))
  report = json.decode<Report>(review.report().body)
  expect report.combination_count == risks.of_combinations.size
  expect is_about(report.likelihood_at_most, min(risks.total.to_float(), 1.0))
  expect is_about(report.likelihood_after, min(after.total.to_float(), 1.0))
  expect report.likelihood_after <= report.likelihood_at_most
  expect report.target == expected.target?.to_float()
  expect report.meets_target == expected.meets_target()
  expect report.justification == expected.justification
  check_causes(report.single_points, expected.single_points(), expected, risks)
  check_causes(report.guesses, expected.guesses(), expected, risks)
  check_improvements(report.improvements, expected, risks.of_combinations.keys())

  // Read the combinations in a few pages, and then one that's past the end.
  limit = min(1 + rng.below(3) + report.combination_count / 4, 200)
  var listed = List<ShownCombination>()
  for skip in 0..report.combination_count + limit by limit {
    page = review.report("?skip={skip}&limit={limit}")
    listed.append(json.decode<Report>(page.body).combinations)
  }

  ways = listed.map(shown => shown.causes.map(cause => cause.event))
  expect ways.sorted() == risks.of_combinations.keys().sorted()
  expect is_descending(ways.map(way => risks.of_combinations[way]))
  for i, shown in listed {
    exact = risks.of_combinations[ways[i]]
    expect shown.rank == i + 1 and shown.causes == named(expected, ways[i])
    expect is_about(shown.likelihood, exact.to_float())
      and risks.has_share(exact, shown.share_of_risk)
    expect is_about(shown.likelihood_after, after.of_combinations[ways[i]].to_float())
  }
}

fn check_causes(listed: [ShownCause], events: [Int], expected: Model, risks: Risks) {
  expect listed.map(shown => shown.event).sorted() == events.sorted()
  expect is_descending(listed.map(shown => risks.of_cause(shown.event)))
  for shown in listed {
    node = expected.nodes[shown.event]
    expect shown.name == node.name and shown.response == node.response
    expect shown.is_guess == (node.kind is :guess)
    expect node.likelihood?.to_float() == shown.likelihood
    expect risks.has_share(risks.of_cause(shown.event), shown.share_of_risk)
  }
}

fn check_improvements(listed: [ShownImprovement], expected: Model, ways: [List<Int>]) {
  expect listed.map(shown => shown.event).sorted() == expected.improvements().sorted()
  savings = listed.map(shown => expected.saving(ways, shown.event))
  expect is_descending(savings)
  after = expected.carried_out()
  for i, shown in listed {
    node = expected.nodes[shown.event]
    expect shown.name == node.name and node.response == shown.response
    expect node.likelihood?.to_float() == shown.likelihood
    expect after.nodes[shown.event].likelihood?.to_float() == shown.likelihood_after
    expect is_about(shown.saves, savings[i].to_float())
  }
}
