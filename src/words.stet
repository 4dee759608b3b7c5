// The text that people write in a review.
import unicode

// What an event is called, such as "Input shaft breaks".
pub type Name = SavedName where not as_read(it).is_empty(), "must not be blank"

// A few sentences, such as the evidence for a likelihood.
pub type Note = SavedNote where not as_read(it).is_empty(), "must not be blank"

// A saved review is tested against these as it's read, so they must never get stricter. A new rule
// about what people may write goes in Name or Note.
pub type SavedName = Text
  where it.size <= 200 and not unicode.trim(it).is_empty(),
    "must have 1 to 200 bytes, and not be blank"

pub type SavedNote = Text
  where it.size <= 2000 and not unicode.trim(it).is_empty(),
    "must have 1 to 2,000 bytes, and not be blank"

// Two names have the same key if they only differ in case, spacing, invisible characters, how an
// accent is encoded, or the dashes and quotes below. Others that look alike, such as a Latin and a
// Cyrillic O, have different keys.
pub fn name_key(name: Str) -> Text {
  var typed = ""
  for c in as_read(name).chars { typed.push_char(as_typed(c)) }
  unicode.name_key(typed)
}

// A word processor puts these dashes and quotes in place of the keyboard's.
fn as_typed(c: Char) -> Char {
  match c {
    '\u{2010}'..='\u{2015}' | '\u{2212}' => '-'
    '\u{2018}' | '\u{2019}' => '\''
    '\u{201c}' | '\u{201d}' => '"'
    else => c
  }
}

// Returns the words that a reader sees, with one space between each. Text that's pasted from a
// document often has other spaces, and characters that show as nothing.
fn as_read(text: Str) -> Text {
  var shown = ""
  for c in text.chars {
    is_unseen = unicode.is_default_ignorable(c) or unicode.category(c) is :control
    if c.is_space() or not is_unseen { shown.push_char(c) }
  }

  unicode.words(shown).join(" ")
}
