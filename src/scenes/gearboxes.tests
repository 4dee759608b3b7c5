// The answers and reviews that the scenes of several subjects start from.
import server/scenarios { TestClient }
import ./bodies { cause, Cause, link, needs_all, needs_any, needs_at_least, root_at }
import ./requests { new_review, ReviewClient }

pub const shaft_or_oil = needs_any([cause("Shaft breaks", 0.0001), cause("No oil pressure", 0.002)])
pub const both_pumps = needs_all([cause("Main pump stops", 0.02), cause("Backup pump stops", 0.01)])

pub const rotor_or_strainer =
  needs_any([cause("Main rotor seizes", 0.001), cause("Strainer blocks", 0.005)])

pub fn motor_or(event: Int) -> Text { needs_any([cause("Motor burns out", 0.004), link(event)]) }

pub const rig_tested = root_at(0.005)

// Starts a review, and gives these events these answers, which must all be accepted.
pub fn review_with(engineer: TestClient, answers: [(Int, Text)]) -> ReviewClient {
  review = new_review(engineer)
  for (event, body) in answers { expect review.answer(event, body).status() == 200 }
  review
}

// The pumps share the strainer:
// 1 = any(2 shaft, 3), 3 = all(4, 5), 4 = any(6 rotor, 7 strainer), 5 = any(8 motor, 7 strainer).
pub fn pump_review(engineer: TestClient) -> ReviewClient {
  review_with(engineer, [
    (1, shaft_or_oil),
    (3, both_pumps),
    (4, rotor_or_strainer),
    (5, motor_or(7)),
  ])
}

pub fn three_pumps() -> List<Cause> {
  [cause("Pump A stops", 0.01), cause("Pump B stops", 0.02), cause("Pump C stops", 0.03)]
}

// Event 1 needs at least 2 of the pumps 2, 3 and 4.
pub fn two_of_three(engineer: TestClient) -> ReviewClient {
  review_with(engineer, [(1, needs_at_least(2, three_pumps()))])
}

// Event 1 needs any of two guesses, of 0.1 (2) and 0.000001 (3). Only the second is within its
// target.
pub fn two_seals(engineer: TestClient) -> ReviewClient {
  seals = needs_any([cause("Seal leaks", 0.1), cause("Seal weeps", 0.000001)])
  review = review_with(engineer, [(1, seals)])
  _ = review.set_target(0.0001)
  review
}

// Every cause is examined: 1 = any(2 shaft, 3), 3 = all(4 pump, 5 pump). Its combinations are {4,
// 5} at 0.0002 and {2} at 0.0001.
pub fn examined_review(engineer: TestClient) -> ReviewClient {
  review_with(engineer, [
    (1, shaft_or_oil),
    (3, both_pumps),
    (2, root_at(0.0001)),
    (4, root_at(0.02)),
    (5, root_at(0.01)),
  ])
}
