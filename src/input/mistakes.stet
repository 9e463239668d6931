// Why the trainmaster's file is refused.

// There's no line number if the mistake is something that the file leaves out.
pub data Mistake { message: Text, line_number: Int? = none }

pub fn unexpected(word: Str, wanted: Str) -> Mistake {
  Mistake { message: "expected {wanted}, but found '{word}'" }
}
