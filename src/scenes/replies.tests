// Reads what the server replied.
import json { Json }
import server/scenarios { Reply }

pub fn is_refused(reply: Reply, status: Int, code: Str) -> Bool {
  reply.status() == status and reply.text_at("error") == code
}

// Returns the events that an answer needs permission to drop.
pub fn work_at_risk(reply: Reply) -> List<Int> {
  expect is_refused(reply, 409, "would_drop_work") and not reply.text_at("message").is_empty()
  json.decode<List<Int>>(reply.json_at("events"))
}

data Numbered is Json { event: Int }

fn numbers_at(reply: Reply, path: Str) -> List<Int> {
  json.decode<List<Numbered>>(reply.json_at(path)).map(entry => entry.event)
}

pub fn event_numbers(tree: Reply) -> List<Int> { numbers_at(tree, "events") }
pub fn single_points(report: Reply) -> List<Int> { numbers_at(report, "single_points") }

data Combination is Json { causes: List<Numbered>, likelihood: F64 }

pub fn combinations(report: Reply) -> List<(List<Int>, F64)> {
  json.decode<List<Combination>>(report.json_at("combinations"))
    .map(listed => (listed.causes.map(cause => cause.event), listed.likelihood))
}

pub fn likelihood_after(report: Reply) -> F64 {
  json.decode<F64>(report.json_at("likelihood_after"))
}

data Saving is Json { event: Int, saves: F64 }

pub fn savings(report: Reply) -> List<(Int, F64)> {
  json.decode<List<Saving>>(report.json_at("improvements"))
    .map(saving => (saving.event, saving.saves))
}

// Whether the event at this place in the tree's list has these words as its response, and no
// figure.
pub fn has_just_words(tree: Reply, index: Int, words: Str) -> Bool {
  tree.text_at("events.{index}.response") == words
    and not tree.json_at("events.{index}").contains("likelihood_after")
}
