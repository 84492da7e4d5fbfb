// Kinds of input that several routes take.
import unicode

pub type Name = Text
  where it.char_count() <= 200 and not unicode.trim(it).is_empty(), "must have 1 to 200 characters"
