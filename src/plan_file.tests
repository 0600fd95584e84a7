import random
import ./samples
import ./plain_plan_file

fn text_of(plan: Plan) -> Text {
  var bytes = List<u8>(), piece = List<u8>(), written: Size = 0
  while written < part_count(plan) {
    written = write_piece(edit piece, plan, written)
    bytes.extend(piece)
    piece.clear()
  }

  text = bytes.utf8_lossy()
  expect text == plain_plan_file.write(plan)
  text
}

fn parse(bytes: [u8]) -> Plan {
  var parser = Parser.new()
  for line in bytes.lines() { parser.add_line(line) }
  parser.finish()
}

// Parses a file, and checks that the plain reader makes the same of it.
fn read(bytes: [u8]) -> Plan {
  expected = plain_plan_file.read(bytes.utf8_lossy()) catch mistake {
    var found: Mistake? = none
    _ = parse(bytes) catch other { found = other }
    expect found == mistake
    fail mistake
  }

  plan = parse(bytes) catch _ {
    panic("the parser refuses a plan that the plain reader accepts")
  }

  expect plain_plan_file.write(plan) == plain_plan_file.write(expected)
  plan
}

const scraps: List<Text> = [
  " ",
  "\t",
  "\r",
  "\n",
  "\u{b}",
  "\u{c}",
  "#",
  " # é",
  "é",
  "\u{feff}",
  ":",
  "/",
  "0",
  "00000",
  "1",
  " 1",
  "F",
  "g",
  "4294967296",
  "99999999999999999999",
  "pool",
  "batch",
]

test "it reads an edited plan as the plain reader does" (seed: u64) {
  var rng = random.new(seed)
  all_pools: List<Size> = List.filled_by(rng.between(1, [8, 70, 300][rng.below(3)]), pool => pool)
  pools_of = List.filled_by(rng.between(1, 12), _ => {
    rng.sample(all_pools, rng.between(1, all_pools.size))
  })

  text = text_of(Plan.new(samples.words_of(pools_of), all_pools.size, 12, 1))
  var bytes = text.into_bytes()
  for _ in 0..rng.below(3) {
    at = rng.below(bytes.size)
    bytes = concat([bytes[..at], scraps[rng.below(scraps.size)].bytes, bytes[at + rng.below(2)..]])
  }

  _ = read(bytes) catch _ {}
}

test "it reads a small plan as the plain reader does, with any scrap put anywhere" {
  scrap = each(scraps)
  text =
    "batches 2\npools 5\ndilution 2\npositives 0\npool 1: 1 2       \npool 2:\npool 3:\npool 4:\n"
      + "pool 5: 2\nbatch 1: 01\nbatch 2: 11"
  for at in 0..=text.size {
    _ = read(concat([text.bytes[..at], scrap.bytes, text.bytes[at..]])) catch _ {}
  }
}

test "numbers of any length are read" (numbers: List<(u32, u8)>) {
  expected = numbers.map(((number, shift)) => number >> (shift % 32))
  var found = List<u32>()
  expect read_numbers(expected.map(number => " {number}").join(""), edit found)
  expect found == expected
}

test "a plan of several pieces reads back" {
  pools_of: List<List<Size>> = List.filled_by(300, batch => [batch, 1999 - batch * 5])
  plan = Plan.new(samples.words_of(pools_of), 2000, 2, 1)
  expect read(text_of(plan)).pools == plan.pools
}

test "a wide word is written in full, with its highest pool first" {
  text = text_of(Plan.new(samples.words_of([[0, 63, 64], [4], [68]]), 69, 1, 0))
  expect text.lines().last_items(3)
    == ["batch 1: 018000000000000001", "batch 2: 000000000000000010", "batch 3: 100000000000000000"]
}

type Pool = Size where it < 150

test "a plan reads back as it was written" (first: Pool, others: List<(Pool, Pool)>, spare: Pool) {
  words = samples.words_of(([(first, first)] + others).map(((a, b)) => [Size(a), Size(b)]))
  highest = words.bits.max() else panic("there's a first word")
  plan = Plan.new(words, highest + 1 + spare, words.count(), spare)
  again = read(text_of(plan))
  expect again.pools == plan.pools and again.words.count() == words.count()
  expect again.dilution == plan.dilution and again.positives == plan.positives
}

const settings = "batches 2\npools 3\ndilution 1\npositives 1\n"
const two_words = "batch 1: 1\nbatch 2: 6\n"

test "pool lines may be left out, or list their batches in any order" {
  expect read(settings + two_words).pools == [[0], [1], [1]]
  text = "batches 2\npools 1\ndilution 2\npositives 0\nbatch 1: 1\nbatch 2: 1\npool 1: 2 1"
  expect read(text).pools == [[0, 1]]
}

test "a comment may hold any other text, in any encoding, and end in white space" {
  comment = concat(["# Åsa’s plan ", [each(0x85, 0xe9)], each("", "\r", " \r\r", "\u{c}")])
  expect read(concat([comment, "\n", settings, two_words])).pools == [[0], [1], [1]]
}

fn mistake_in(text: Str) -> Text {
  _ = read(text) catch mistake { return "{mistake.line_number else 0}: {mistake.message}" }
  "none"
}

test "a mistake in the settings is named" {
  expect mistake_in("") == "0: the plan ends before its batches line"
  expect mistake_in("batches 0") == `1: expected "batches N", where N is at least 1`
  expect mistake_in("batches 1\ndilution 1") == `2: expected "pools N", where N is at least 1`
  expect mistake_in(settings + "tests 4") == "5: expected a line that begins with batch or pool"
}

test "a mistake in the words is named" {
  expect mistake_in(settings + "batch 2: 1") == `5: expected "batch 1:"`
  expect mistake_in(settings + "batch 1: {each("", "01", "g", "1 1")}")
    == "5: expected a word of 1 hexadecimal digit"
  expect mistake_in(settings + "batch 1: 1") == "0: expected 2 batch lines, but found 1"
}

test "a plan that breaks a rule is refused" {
  start = settings + "batch 1: 1\nbatch 2: "
  expect mistake_in(start + "0") == "0: batch 2 isn't in any pool"
  expect mistake_in(start + "8") == "0: batch 2 is in pool 4, which doesn't exist"
  expect mistake_in(start + "3") == "0: pool 1 holds 2 batches, but the dilution limit is 1"
}

test "pool lines that disagree with the words are refused" {
  start = settings + two_words + "pool 1: 1\npool 2: 2\n"
  expect mistake_in(start) == "0: expected 3 pool lines or none, but found 2"
  expect mistake_in(start + "pool 3: x") == "9: expected only batch numbers"
  expect mistake_in(start + "pool 3: {each("", "1", "1 2", "2 2")}")
    == "9: pool 3 doesn't match the batches' words"
}

test "a line that's false of the plan is never passed over, however the one before it ends" {
  comment = each("", "#", " # checked", "\n# Changes:")
  false_line = each("batch 2: 2", "batch 3: 4", "pool 1: 2", "dilution 5")
  text = "{settings}{two_words.trim()}{comment}{each(samples.line_breaks)}{false_line}"
  expect read(text) fails Mistake { .. }
}

test "a huge count is refused before any memory is set aside for it" {
  start = "batches 1\npools 4294967295\ndilution 1\npositives 1\n"
  expect mistake_in(start) == "0: expected 1 batch line, but found 0"
  expect mistake_in(start + "batch 1: 1").starts_with("5: expected a word of")
}

test "a count that doesn't fit in 32 bits is refused at once" {
  count = each(1 << 32, Int.max_value())
  expect mistake_in("batches {count}") == "1: expected at most 4294967295 batches"
  expect mistake_in("batches 1\npools {count}") == "2: expected at most 4294967295 pools"
  expect mistake_in("batches 1\npools 1\ndilution {count}\npositives {count}\nbatch 1: 1") == "none"
}

test "damage to a plan never changes its pools unnoticed" (position: u16, new_byte: u8?) {
  plan = Plan.new(samples.words_of([[0, 4], [1, 4], [2, 3]]), 5, 2, 1)
  var bytes = text_of(plan).into_bytes()
  at = Int(position) % bytes.size
  if new_byte is some(byte) { bytes[at] = byte } else { bytes.truncate(at) }
  damaged = read(bytes) catch _ { return }
  expect damaged.pools == plan.pools
}
