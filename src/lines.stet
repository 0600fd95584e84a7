// What the readers of plans and of results share.
must only panic explicitly

// A mistake in a file. It has no line number if it's about the file as a whole.
pub data Mistake { line_number: Int?, message: Text }

pub fn file_mistake(message: Str) -> Mistake { Mistake { line_number: none, message } }

// Only LF and CR LF end a line here, but an editor may show any of these as the end of one.
const other_breaks: List<Text> = ["\r", "\u{b}", "\u{c}", "\u{85}", "\u{2028}", "\u{2029}"]

// Refuses a comment that would swallow what its writer sees as the next line.
pub fn check_comment(line: [u8], line_number: Int) {
  comment = line.cut('#').1 else return
  if other_breaks.any(line_break => comment.trim_end().contains(line_break)) {
    fail Mistake {
      line_number,
      message: "a comment runs on past a line break. End each line with LF or CR LF.",
    }
  }
}
