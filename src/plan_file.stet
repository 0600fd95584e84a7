// The text of a plan, which is both the technician's worksheet and what the results are read
// against.
must only panic explicitly

part proofs/plan_file

import ./fields { fields_of, first_field, only_field, read_numbers }
import ./hex_words
import ./lines { Mistake, check_comment, file_mistake }
import ./plan { Flaw, Plan }
import ./plan_lines {
  Entry, describes, entry_of, has_setting, has_word, is_word_of, label_of, names_just,
}
import ./words { Words }

// A plan's text is the settings, a line for each pool, a comment and a line for each batch.
pub fn part_count(plan: Plan) -> Int { 2 + plan.pools.size + plan.words.count() }

pub spec fn text_of_parts(plan: Plan, start: Int, end: Int) -> [u8] {
  opaque
  range_list(start, end).flat_map(at => part_of(plan, at) + "\n")
}

pub spec fn whole_text(plan: Plan) -> [u8] {
  text_of_parts(plan, 0, 2 + plan.pools.size + plan.words.count())
}

pub proof fn pieces_join(plan: Plan, middle: Int, end: Int) {
  require 0 <= middle <= end
  claim text_of_parts(plan, 0, end)
    == text_of_parts(plan, 0, middle) + text_of_parts(plan, middle, end)

  range_list_join(0, middle, end)
}

spec fn part_of(plan: Plan, at: Int) -> [u8] {
  opaque
  (pool, batch) = (at - 1, at - 2 - plan.pools.size)
  if pool < 0 {
    "batches {plan.words.count()}\npools {plan.pool_count}\n".bytes
      + "dilution {plan.dilution}\npositives {plan.positives}\n"
      + pools_comment
  } else if pool < plan.pools.size {
    "pool {pool + 1}:".bytes + plan.pools[pool].flat_map(member => " {member + 1}".bytes)
  } else if 0 <= batch < plan.words.count() {
    "batch {batch + 1}: ".bytes
      + hex_words.digits_for(plan.words.at(batch), (plan.pool_count + 3) / 4)
  } else {
    words_comment
  }
}

const pools_comment = "\n# The batches that go into each pool."
const words_comment = "\n# Each batch's word, in hexadecimal. The lowest bit is pool 1."

// A plan's text may be a hundred times the size of the plan, so it's passed on in pieces.
const piece_size = 64 * 1024

// Appends parts from `start` on, until the piece is large enough. Returns where it stopped.
pub fn write_piece(edit piece: List<u8>, plan: Plan, start: Size) -> Size {
  require start < part_count(plan)
  claim start < result <= part_count(plan)
  claim piece == old piece + text_of_parts(plan, start, result)

  piece.reserve(2 * piece_size)
  var at = start
  loop {
    invariant start <= at < part_count(plan)

    write_part(edit piece, plan, at)
    piece.push('\n')
    at += 1
    if at == part_count(plan) or piece.size >= piece_size { return at }
  }
}

inline fn write_part(edit piece: List<u8>, plan: Plan, at: Size) {
  claim piece == old piece + part_of(plan, at)

  (pool, batch) = (at - 1, at - 2 - plan.pools.size)
  if batch >= 0 {
    piece.extend("batch ")
    piece.extend_number(batch + 1, 10)
    piece.extend(": ")
    hex_words.write(edit piece, plan.words.at(batch), plan.pool_count.ceil_div(4))
  } else if pool == plan.pools.size {
    piece.extend(words_comment)
  } else if pool >= 0 {
    piece.extend("pool ")
    piece.extend_number(pool + 1, 10)
    piece.push(':')
    write_members(edit piece, plan.pools[pool])
  } else {
    piece.extend("batches {plan.words.count()}\npools {plan.pool_count}\n")
    piece.extend("dilution {plan.dilution}\npositives {plan.positives}\n")
    piece.extend(pools_comment)
  }
}

inline fn write_members(edit piece: List<u8>, members: [u32]) {
  claim piece == old piece + members.flat_map(member => " {member + 1}".bytes)

  for batch in members {
    piece.push(' ')
    piece.extend_number(Int(batch) + 1, 10)
  }
}

// A plan that's written by hand may leave out its pool lines. If it has them, they have to agree
// with the words, since the technician follows the one and the results are read against the other.
pub type Parser {
  draft: Draft = Draft {},
  pub readonly entries: ProofOnly<List<Entry>> = proof_only([]),  // What each line so far has said.
}
  claim @entries.size == @draft.line_count and @draft.is_read_from(@entries)

type Draft {
  line_count: Size = 0,
  settings: List<Int> = [],  // The values so far, in the order of `Setting`.
  words: Words = Words.new(),
  pool_lines: List<PoolLine> = [],
  listed: Size = 0,  // How many numbers those have.

  // Space that's reused from one line to the next.
  numbers: List<u32> = [],
  bits: List<u32> = [],
}
  claim @settings.size <= 4 and every at, value in @settings { Setting.all[at].allows(value) }

// Batches and pools are numbered in 32 bits.
table Setting | least: Int | most: Int {
  batches     | 1          | u32.max_value()
  pools       | 1          | u32.max_value()
  dilution    | 1          | Int.max_value()
  positives   | 0          | Int.max_value()
}

fn Setting.allows(self, value: Int) -> Bool { @least <= value <= @most }

// It has no numbers if anything else is among them, and 0 for one that's too large.
data PoolLine { line_number: Int, numbers: List<u32>? }

pub fn Parser.new() -> Parser {
  claim result.entries.size == 0

  Parser {}
}

pub fn Parser.add_line(edit self, line: [u8]) {
  spec is_marked = old @entries.size == 0 and line.starts_with("\u{feff}")
  claim if succeeds {
    @entries == old @entries + [entry_of(if is_marked { line[3..] } else { line })]
  }

  content = if @draft.line_count == 0 { line.strip_prefix("\u{feff}") else line } else { line }
  @draft.add_line(content)
  @entries = proof_only(@entries + [entry_of(content)])
}

pub fn Parser.finish(take self) -> Plan {
  // The plan is the one that the lines describe.
  claim if succeeds { describes(@entries, result) }

  spec (draft, entries) = (@draft, @entries)
  Draft { settings, words, pool_lines, .. } = take @draft
  [batch_count, pool_count, dilution, positives] = settings
    else fail file_mistake("the plan ends before its {Setting.all[settings.size].name} line")

  if words.count() != batch_count {
    fail file_mistake("expected {batch_count.with_noun("batch line")}, but found {words.count()}")
  }

  // A word has a digit for every four pools, so by now the file's size limits `pool_count`.
  plan = Plan.new(words, pool_count, dilution, positives) catch flaw {
    fail file_mistake(describe(flaw, dilution))
  }

  if not pool_lines.is_empty() { check_pool_lines(pool_lines, plan) }
  proof a_finished_draft_is_described(draft, entries, plan)
  plan
}

fn Draft.add_line(edit self, line: [u8]) {
  claim if succeeds {
    @line_count == old @line_count + 1 and @follows(old self, entry_of(line))
  }

  claim if fails { @line_count == old @line_count and @has_same_plan(old self) }

  check_comment(line, @line_count + 1)
  (keyword, rest) = first_field(line)
  if keyword.is_empty() {
    // It's blank, or only has a comment.
  } else if Setting.all.get(@settings.size) is some(setting) {
    value = @read_setting(setting, keyword, rest)
    @settings.push(value)
  } else if keyword == "batch".bytes {
    text = after_label(rest, "batch", @words.count() + 1, @line_count + 1)
    @add_word(text)
  } else if keyword == "pool".bytes {
    text = after_label(rest, "pool", @pool_lines.size + 1, @line_count + 1)
    numbers = if read_numbers(text, edit @numbers) { some(copy @numbers) } else { none }
    @pool_lines.push(PoolLine { line_number: @line_count + 1, numbers })
    @listed = Size.of(@listed + @numbers.size) else panic("no file has 2^56 numbers")
  } else {
    fail @mistake("expected a line that begins with batch or pool")
  }

  @line_count += 1
}

fn Draft.mistake(self, message: Str) -> Mistake {
  Mistake { line_number: @line_count + 1, message }
}

fn Draft.read_setting(self, setting: Setting, keyword: [u8], text: [u8]) -> Int {
  claim if succeeds {
    keyword == setting.name.bytes
      and fields_of(text) is [digits]
      and digits.parse_digits(10) == result
      and setting.allows(result)
  }

  (digits, rest) = first_field(text)
  if keyword == setting.name.bytes and first_field(rest).0.is_empty() {
    if digits.parse_digits(10) is some(number) {
      if setting.allows(number) { return number }
      if number > setting.most {
        fail @mistake("expected at most {setting.most} {setting.name}")
      }
    }
  }

  fail @mistake("expected \"{setting.name} N\", where N is at least {setting.least}")
}

inline fn after_label(text: [u8], keyword: Str, number: Int, line_number: Int) -> [u8] {
  claim if succeeds {
    fields_of(text) is [label, ..]
      and label_of(label) == number
      and fields_of(text)[1..] == fields_of(result)
  }

  (label, rest) = first_field(text)
  if label.strip_suffix(":") is some(digits) and digits.parse_digits(10) == number {
    if digits[0] != '0' { return rest }
  }

  fail Mistake { line_number, message: "expected \"{keyword} {number}:\"" }
}

// A word has to be its full width, or one that was cut short would read as a different word.
fn Draft.add_word(edit self, text: [u8]) {
  proved require @settings.size == 4
  claim if fails { identical(@words, old @words) }
  claim if succeeds {
    fields_of(text) is [digits] and has_one_more(@words, old @words, digits)
  }

  digit_count = @settings[Int(Setting.pools)].ceil_div(4)
  if only_field(text, digit_count) is some(digits)
      and hex_words.read(digits, edit @bits) is some(count) {
    if @words.count() == 0 {
      @words.reserve(min(@settings[Int(Setting.batches)], @listed), @listed)
    }

    @words.add(@bits[..count])
  } else {
    fail @mistake("expected a word of {digit_count.with_noun("hexadecimal digit")}")
  }
}

fn check_pool_lines(pool_lines: [PoolLine], plan: Plan) {
  claim if succeeds { pool_lines_match(pool_lines, plan, pool_lines.size) }

  if pool_lines.size != plan.pool_count {
    expected = plan.pool_count.with_noun("pool line")
    fail file_mistake("expected {expected} or none, but found {pool_lines.size}")
  }

  for pool, members in plan.pools {
    line_number = pool_lines[pool].line_number
    numbers = pool_lines[pool].numbers
      else fail Mistake { line_number, message: "expected only batch numbers" }
    if not names_in_any_order(numbers, members) {
      fail Mistake { line_number, message: "pool {pool + 1} doesn't match the batches' words" }
    }
  }
}

fn names_in_any_order(numbers: [u32], batches: [u32]) -> Bool {
  claim if result { names_just(numbers, batches) }

  names(numbers, batches) or names(numbers.sorted(), batches)
}

// Returns true if the numbers name just these batches, in order.
fn names(numbers: [u32], batches: [u32]) -> Bool {
  claim if result {
    numbers.size == batches.size and every at in 0..batches.size { numbers[at] == batches[at] + 1 }
  }

  if numbers.size != batches.size { return false }
  for at, batch in batches {
    if numbers[at] != Int(batch) + 1 { return false }
  }

  true
}

fn describe(flaw: Flaw, dilution: Int) -> Text {
  match flaw {
    :untested(batch) => "batch {batch + 1} isn't in any pool"
    :no_such_pool(batch, pool) => "batch {batch + 1} is in pool {pool + 1}, which doesn't exist"
    :repeated(_, _) => panic("a hexadecimal number has each bit once")
    :overfull(pool, load) =>
      "pool {pool + 1} holds {load} batches, but the dilution limit is {dilution}"
  }
}
