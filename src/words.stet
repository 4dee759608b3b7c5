// The text that people write in a review.
import unicode

// What an event is called, such as "Input shaft breaks".
pub type Name = Text
  where it.size <= 200 and not unicode.trim(it).is_empty(),
    "must have 1 to 200 bytes, and not be blank"

// A few sentences, such as the evidence for a likelihood.
pub type Note = Text
  where it.size <= 2000 and not unicode.trim(it).is_empty(),
    "must have 1 to 2,000 bytes, and not be blank"
