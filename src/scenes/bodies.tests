// The one way to make the JSON of each kind of answer.
import json { Json }

// A test can build one itself, to leave out a field that's needed.
pub data Cause is Json { name: Text? = none, likelihood: F64? = none, event: Int? = none }

pub fn cause(name: Str, likelihood: F64 = 0.001) -> Cause { Cause { name, likelihood } }

// A cause that already appears elsewhere.
pub fn link(event: Int) -> Cause { Cause { event } }

pub fn links(events: [Int]) -> List<Cause> { events.map(event => link(event)) }

// Returns this many new causes, with names such as "Bolt 0" and "Bolt 1".
pub fn many(count: Size, name: Str, likelihood: F64 = 0.001) -> List<Cause> {
  List.filled_by(count, i => cause("{name} {i}", likelihood))
}

pub fn needs_any(causes: [Cause]) -> Text { listing("any", causes) }
pub fn needs_all(causes: [Cause]) -> Text { listing("all", causes) }

pub fn needs_at_least(count: Int, causes: [Cause]) -> Text {
  with_field(listing("at_least", causes), "count", "{count}")
}

// An answer with just a kind and these causes.
pub fn listing(kind: Str, causes: [Cause]) -> Text { of_kind(kind).put("causes", causes).finish() }

pub fn root_at(likelihood: F64, evidence: Str = "Rig test") -> Text {
  of_kind("root").put("likelihood", likelihood).put("evidence", evidence).finish()
}

pub fn guess_at(likelihood: F64) -> Text { of_kind("guess").put("likelihood", likelihood).finish() }
pub fn same_as(event: Int) -> Text { of_kind("same_as").put("event", event).finish() }

fn of_kind(kind: Str) -> json.Writer { json.object().put("kind", kind) }

// Adds `drop` to an answer.
pub fn dropping(body: Str, events: [Int]) -> Text { with_field(body, "drop", json.encode(events)) }

// Adds a field to a body. Its value is JSON, so it can be of the wrong type or out of range.
pub fn with_field(body: Str, name: Str, value: Str) -> Text {
  body.trim_suffix("}") + "," + json.quote(name) + ":" + value + "}"
}
