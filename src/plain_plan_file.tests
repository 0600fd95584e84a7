// A slow writer and reader of plans, with the whole text in memory. The real ones have to agree.
import bitset { BitSet }
import ./lines { Mistake, file_mistake }
import ./samples
import ./plan { Flaw, Plan }
import ./words { Word, Words }

data Line { number: Int, keyword: Str, fields: List<Str>, runs_on: Bool }

fn Line.mistake(self, message: Str) -> Mistake { Mistake { line_number: @number, message } }

fn Line.check_comment(self) {
  if @runs_on {
    fail @mistake("a comment runs on past a line break. End each line with LF or CR LF.")
  }
}

const digits_per_limb = 16

pub fn write(plan: Plan) -> Text {
  var text = "batches {plan.words.count()}\npools {plan.pool_count}\n"
  text.add("dilution {plan.dilution}\npositives {plan.positives}\n")

  text.add("\n# The batches that go into each pool.\n")
  for pool, members in plan.pools {
    text.add("pool {pool + 1}:")
    for batch in members { text.add(" {batch + 1}") }
    text.add("\n")
  }

  text.add("\n# Each batch's word, in hexadecimal. The lowest bit is pool 1.\n")
  for batch in 0..plan.words.count() {
    text.add("batch {batch + 1}: ")
    write_word(edit text, plan.words.at(batch), plan.pool_count.ceil_div(4))
    text.add("\n")
  }

  text
}

fn write_word(edit text: Text, word: Word, digits: Size) {
  bits = BitSet.of(word.map(pool => Size(pool)))
  limbs = bits.key()  // This leaves off the high limbs that are zero.
  for at in reverse 0..digits.ceil_div(digits_per_limb) {
    limb = if at < limbs.size { limbs[at] } else { 0 }
    text.add(limb.hex(min(digits - at * digits_per_limb, digits_per_limb)))
  }
}

// A plan that's written by hand may leave out its pool lines. If it has them, they have to agree
// with the words, since the technician follows the one and the results are read against the other.
pub fn read(text: Str) -> Plan {
  all = split(text)
  batch_count = read_setting(all, 0, "batches", 1)
  pool_count = read_setting(all, 1, "pools", 1)
  dilution = read_setting(all, 2, "dilution", 1)
  positives = read_setting(all, 3, "positives", 0)

  var words = Words.new(), pool_lines = List<Line>()
  for line in all[4..] {
    line.check_comment()
    match line.keyword {
      "batch" => {
        check_label(line, words.count() + 1)
        words.add(read_word(line, pool_count.ceil_div(4)))
      }
      "pool" => {
        check_label(line, pool_lines.size + 1)
        pool_lines.push(line)
      }
      else => fail line.mistake("expected a line that begins with batch or pool")
    }
  }

  if words.count() != batch_count {
    fail file_mistake("expected {batch_count.with_noun("batch line")}, but found {words.count()}")
  }

  // A word has a digit for every four pools, so by now the file's size limits `pool_count`.
  plan = Plan.new(words, pool_count, dilution, positives) catch flaw {
    fail file_mistake(describe(flaw, dilution))
  }

  if not pool_lines.is_empty() { check_pool_lines(pool_lines, plan) }
  plan
}

fn split(text: Str) -> List<Line> {
  var all = List<Line>()
  for index, line in text.trim_prefix("\u{feff}").lines() {
    (content, comment) = line.trim_end().cut('#')
    runs_on = samples.line_breaks.any(line_break => (comment else "").contains(line_break))
    var fields = content.words().list()
    if fields.is_empty() and not runs_on { continue }
    keyword = if fields.is_empty() { "" } else { fields.remove(0) }
    all.push(Line { number: index + 1, keyword, fields, runs_on })
  }

  all
}

fn read_setting(all: [Line], at: Size, name: Str, least: Int) -> Int {
  line = all.get(at) else fail file_mistake("the plan ends before its {name} line")
  line.check_comment()
  if line.keyword == name and line.fields is [digits] {
    if digits.parse_digits(10) is some(number) and number >= least {
      if at < 2 and number >= 1 << 32 { fail line.mistake("expected at most 4294967295 {name}") }
      return number
    }
  }

  fail line.mistake("expected \"{name} N\", where N is at least {least}")
}

fn check_label(line: Line, number: Int) {
  if line.fields.first() != "{number}:" {
    fail line.mistake("expected \"{line.keyword} {number}:\"")
  }
}

// A word has to be its full width, or one that was cut short would read as a different word.
fn read_word(line: Line, digit_count: Int) -> List<u32> {
  bad_word = line.mistake("expected a word of {digit_count.with_noun("hexadecimal digit")}")
  [_, digits] = line.fields else fail bad_word
  if digits.size != digit_count { fail bad_word }

  var limbs = List.filled(digit_count.ceil_div(digits_per_limb), u64(0))
  for at, digit in digits.bytes {
    value = digit.to_digit(16) else fail bad_word
    place = digit_count - 1 - at
    limbs[place / digits_per_limb] |= u64(value) << (4 * (place % digits_per_limb))
  }

  BitSet.of_words(limbs).list().map(pool => u32(pool))
}

fn check_pool_lines(pool_lines: [Line], plan: Plan) {
  if pool_lines.size != plan.pool_count {
    expected = plan.pool_count.with_noun("pool line")
    fail file_mistake("expected {expected} or none, but found {pool_lines.size}")
  }

  for pool, members in plan.pools {
    line = pool_lines[pool]
    listed = line.fields[1..].map(field => {
      number = field.parse_digits(10) else fail line.mistake("expected only batch numbers")
      number - 1
    })

    if listed.sorted() != members.map(batch => Int(batch)) {
      fail line.mistake("pool {pool + 1} doesn't match the batches' words")
    }
  }
}

fn describe(flaw: Flaw, dilution: Int) -> Text {
  match flaw {
    :untested(batch) => "batch {batch + 1} isn't in any pool"
    :no_such_pool(batch, pool) => "batch {batch + 1} is in pool {pool + 1}, which doesn't exist"
    :repeated(_, _) => panic("a BitSet lists each bit once")
    :overfull(pool, load) =>
      "pool {pool + 1} holds {load} batches, but the dilution limit is {dilution}"
  }
}
