// A mistake in a file. It has no line number if it's about the file as a whole.
pub data Mistake { line_number: Int?, message: Text }

pub fn file_mistake(message: Str) -> Mistake { Mistake { line_number: none, message } }
