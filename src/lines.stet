// The layout that plans and results share: lines of fields, in which # starts a comment.

pub data Line { number: Int, keyword: Str, fields: List<Str> }

// A mistake in a file. It has no line number if it's about the file as a whole.
pub data Mistake { line_number: Int?, message: Text }

// Returns the lines that have something on them.
pub fn split(text: Str) -> List<Line> {
  var lines = List<Line>()
  for index, line in text.trim_prefix("\u{feff}").lines() {
    var fields = line.cut('#').0.words().list()
    if fields.is_empty() { continue }
    keyword = fields.remove(0)
    lines.push(Line { number: index + 1, keyword, fields })
  }

  lines
}

pub fn Line.mistake(self, message: Str) -> Mistake { Mistake { line_number: @number, message } }

pub fn file_mistake(message: Str) -> Mistake { Mistake { line_number: none, message } }

test "comments, blank lines, CR LF and a byte-order mark are passed over" {
  expect split("\u{feff}a 1\t2 # note\r\n\r\n  # only a note\r\nb") == [
    Line { number: 1, keyword: "a", fields: ["1", "2"] },
    Line { number: 4, keyword: "b", fields: [] },
  ]
}
