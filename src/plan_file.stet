// The text of a plan, which is both the technician's worksheet and what the results are read
// against.
import bitset { BitSet }
import ./lines { Line, Mistake, file_mistake }
import ./plan { Flaw, Plan }
import ./words { Word, Words }

const digits_per_limb = 16

// A plan's text may be a hundred times the size of the plan, so it's passed on in pieces.
const piece_size = 64 * 1024

pub fn write<E>(plan: Plan, heading: Str, emit: fn([u8]) fails E) {
  var piece = List<u8>()
  piece.reserve(2 * piece_size)
  piece.extend("{heading}batches {plan.words.count()}\npools {plan.pool_count}\n")
  piece.extend("dilution {plan.dilution}\npositives {plan.positives}\n")

  piece.extend("\n# The batches that go into each pool.\n")
  for pool, members in plan.pools {
    piece.extend("pool ")
    piece.extend_number(pool + 1, 10)
    piece.push(':')
    for batch in members {
      piece.push(' ')
      piece.extend_number(Int(batch) + 1, 10)
    }

    end_line(edit piece, emit)
  }

  piece.extend("\n# Each batch's word, in hexadecimal. The lowest bit is pool 1.\n")
  digit_count = plan.pool_count.ceil_div(4)
  for batch in 0..plan.words.count() {
    piece.extend("batch ")
    piece.extend_number(batch + 1, 10)
    piece.extend(": ")
    write_word(edit piece, plan.words.at(batch), digit_count)
    end_line(edit piece, emit)
  }

  emit(piece)
}

inline fn end_line<E>(edit piece: List<u8>, emit: fn([u8]) fails E) {
  piece.push('\n')
  if piece.size >= piece_size {
    emit(piece)
    piece.clear()
  }
}

inline fn write_word(edit piece: List<u8>, word: Word, digit_count: Size) {
  piece.grow_by(digit_count, '0')
  for pool in word {
    edit digit = piece[piece.size - 1 - pool / 4]
    value = (digit & 15) + 9 * (digit >> 6)
    digit = "0123456789abcdef".bytes[value | (u8(1) << (pool % 4))]
  }
}

// A plan that's written by hand may leave out its pool lines. If it has them, they have to agree
// with the words, since the technician follows the one and the results are read against the other.
pub fn read(text: Str) -> Plan {
  all = lines.split(text)
  batch_count = read_setting(all, 0, "batches", 1)
  pool_count = read_setting(all, 1, "pools", 1)
  dilution = read_setting(all, 2, "dilution", 1)
  positives = read_setting(all, 3, "positives", 0)

  var words = Words.new(), pool_lines = List<Line>()
  for line in all[4..] {
    match line.keyword {
      "batch" => {
        check_label(line, words.count() + 1)
        words.add(read_word(line, pool_count.ceil_div(4)))
      }
      "pool" => {
        check_label(line, pool_lines.size + 1)
        pool_lines.push(line)
      }
      else => fail line.mistake("expected a line that begins with batch or pool")
    }
  }

  if words.count() != batch_count {
    fail file_mistake("expected {batch_count.with_noun("batch line")}, but found {words.count()}")
  }

  // A word has a digit for every four pools, so by now the file's size limits `pool_count`.
  plan = Plan.new(words, pool_count, dilution, positives) catch flaw {
    fail file_mistake(describe(flaw, dilution))
  }

  if not pool_lines.is_empty() { check_pool_lines(pool_lines, plan) }
  plan
}

fn read_setting(all: [Line], at: Size, name: Str, least: Int) -> Int {
  line = all.get(at) else fail file_mistake("the plan ends before its {name} line")
  if line.keyword == name and line.fields is [digits] {
    if digits.parse_digits(10) is some(number) and number >= least { return number }
  }

  fail line.mistake("expected \"{name} N\", where N is at least {least}")
}

fn check_label(line: Line, number: Int) {
  if line.fields.first() != "{number}:" {
    fail line.mistake("expected \"{line.keyword} {number}:\"")
  }
}

// A word has to be its full width, or one that was cut short would read as a different word.
fn read_word(line: Line, digit_count: Int) -> List<u32> {
  bad_word = line.mistake("expected a word of {digit_count.with_noun("hexadecimal digit")}")
  [_, digits] = line.fields else fail bad_word
  if digits.size != digit_count { fail bad_word }

  var limbs = List.filled(digit_count.ceil_div(digits_per_limb), u64(0))
  for at, digit in digits.bytes {
    value = digit.to_digit(16) else fail bad_word
    place = digit_count - 1 - at
    limbs[place / digits_per_limb] |= u64(value) << (4 * (place % digits_per_limb))
  }

  BitSet.of_words(limbs).list().map(pool => u32(pool))
}

fn check_pool_lines(pool_lines: [Line], plan: Plan) {
  if pool_lines.size != plan.pool_count {
    expected = plan.pool_count.with_noun("pool line")
    fail file_mistake("expected {expected} or none, but found {pool_lines.size}")
  }

  for pool, members in plan.pools {
    line = pool_lines[pool]
    listed = line.fields[1..].map(field => {
      number = field.parse_digits(10) else fail line.mistake("expected only batch numbers")
      number - 1
    })

    if listed.sorted() != members.map(batch => Int(batch)) {
      fail line.mistake("pool {pool + 1} doesn't match the batches' words")
    }
  }
}

fn describe(flaw: Flaw, dilution: Int) -> Text {
  match flaw {
    :untested(batch) => "batch {batch + 1} isn't in any pool"
    :no_such_pool(batch, pool) => "batch {batch + 1} is in pool {pool + 1}, which doesn't exist"
    :overfull(pool, load) =>
      "pool {pool + 1} holds {load} batches, but the dilution limit is {dilution}"
  }
}
