// The text that people write in a review.
import unicode

// What an event is called, such as "Input shaft breaks".
pub type Name = Text
  where it.size <= 200 and not unicode.trim(it).is_empty(),
    "must have 1 to 200 bytes, and not be blank"
