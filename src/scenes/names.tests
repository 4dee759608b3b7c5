// Which names count as the same, and which text counts as blank.
import server/scenarios
import /src/main { with_server }
import ./bodies { cause, needs_any, root_at }
import ./gearboxes { both_pumps, pump_review, review_with, rotor_or_strainer }
import ./replies { is_refused }
import ./requests { new_review, sign_up, start_review }

with scenarios

test "an event can be renamed, but not to another's name" {
  with_server(() => {
    review = pump_review(sign_up("ann"))
    expect review.rename(1, "No drive").status() == 200
    expect review.rename(1, "Shaft breaks").status() == 409
    expect review.tree().text_at("review.failure") == "No drive"
  })
}

test "a cause can't be entered twice by spacing its name differently" {
  with_server(() => {
    review = review_with(sign_up("ann"), [(1, both_pumps), (2, rotor_or_strainer)])

    // The second has a no-break space, and the third a soft hyphen, as in text from a document.
    for name in ["Strainer  blocks", "Strainer\u{a0}blocks", "Strai\u{ad}ner blocks"] {
      expect is_refused(review.answer(3, needs_any([cause(name)])), 409, "name_taken")
    }
  })
}

test "a cause can't be entered twice by pasting another kind of hyphen or apostrophe" {
  with_server(() => {
    review = review_with(sign_up("ann"), [(1, both_pumps), (2, needs_any([cause("O-ring leaks")]))])
    for name in ["O\u{2011}ring leaks", "O\u{2013}ring leaks"] {
      expect is_refused(review.answer(3, needs_any([cause(name)])), 409, "name_taken")
      expect is_refused(review.rename(3, name), 409, "name_taken")
    }

    both = needs_any([cause("Pump's seal leaks"), cause("Pump\u{2019}s seal leaks")])
    expect is_refused(review.answer(3, both), 400, "named_twice")
    expect review.answer(3, needs_any([cause("O ring leaks")])).status() == 200
    expect review.rename(4, "O\u{2011}ring leaks").status() == 200
    expect review.tree().text_at("events.3.name") == "O\u{2011}ring leaks"
  })
}

test "an accent's case and encoding are ignored, but not the accent or the alphabet" {
  with_server(() => {
    review =
      review_with(sign_up("ann"), [(1, needs_any([cause("\u{d6}l leaks"), cause("Pump stops")]))])
    for name in ["\u{f6}l leaks", "O\u{308}l leaks"] {
      expect is_refused(review.answer(3, needs_any([cause(name)])), 409, "name_taken")
    }

    // The second starts with a Cyrillic O.
    expect review.answer(3, needs_any([cause("Ol leaks"), cause("\u{41e}l leaks")])).status() == 200
  })
}

// Spaces, control characters, and others that show as nothing.
const blanks =
  " \t\n\u{a0}\u{3000}\u{0}\u{1f}\u{7f}\u{ad}\u{200b}\u{200e}\u{2060}\u{3164}\u{fe0f}\u{feff}"

test "a name, evidence or a response is accepted just if it shows something" (
  picks: List<u8>,
  has_letter: Bool,
) {
  choices = blanks.char_list()
  var text = ""
  for pick in picks.first_items(20) { text.push_char(choices[Int(pick) % choices.size]) }
  if has_letter { text = "{text}é{text}" }

  with_server(() => {
    ann = sign_up("ann")
    expect start_review(ann, text).status() == if has_letter { 201 } else { 400 }
    for reply in [
      new_review(ann).rename(1, text),
      new_review(ann).respond(1, text),
      new_review(ann).answer(1, root_at(0.1, evidence: text)),
      new_review(ann).correct(1, needs_any([cause(text)])),
    ] {
      expect reply.status() == if has_letter { 200 } else { 400 }
    }
  })
}
