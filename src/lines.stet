// The layout that plans and results share: lines of fields, in which # starts a comment.

pub data Line { number: Int, keyword: Str, fields: Str }

// A mistake in a file. It has no line number if it's about the file as a whole.
pub data Mistake { line_number: Int?, message: Text }

// Visits the lines that have something on them.
pub fn visit_all<E>(text: Str, visit: fn(Line) fails E) {
  for index, line in text.trim_prefix("\u{feff}").lines() {
    content = line.cut('#').0.trim()
    keyword = content.words().first() else continue
    visit(Line { number: index + 1, keyword, fields: content.trim_prefix(keyword) })
  }
}

pub fn Line.mistake(self, message: Str) -> Mistake { Mistake { line_number: @number, message } }

pub fn file_mistake(message: Str) -> Mistake { Mistake { line_number: none, message } }

test "comments, blank lines, CR LF and a byte-order mark are passed over" {
  var seen = List<Text>()
  visit_all("\u{feff}a 1\t2 # note\r\n\r\n  # only a note\r\nb", line => {
    seen.push("{line.number} {line.keyword}({line.fields.words().list().join(",")})")
  })

  expect seen == ["1 a(1,2)", "4 b()"]
}
