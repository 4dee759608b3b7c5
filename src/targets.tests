// What the responses buy, against a target. These tests run the real server, as main.tests does.
import json { Json }
import tasks
import server/scenarios { anonymous, kill, Reply, start, TestClient }

with scenarios

pub fn root(likelihood: Str) -> Text {
  `{"kind":"root","evidence":"Rig test","likelihood":` + likelihood + "}"
}

pub fn is_conflict(reply: Reply, code: Str) -> Bool {
  reply.status() == 409 and reply.text_at("error") == code
}

pub fn likelihood_after(engineer: TestClient, review: Str) -> F64 {
  json.decode<F64>(engineer.get("{review}/report").json_at("likelihood_after"))
}
