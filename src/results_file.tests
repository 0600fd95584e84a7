import random
import ./samples

fn mistake_in(text: Str) -> Text {
  _ = read(text, 3) catch mistake { return "{mistake.line_number else 0}: {mistake.message}" }
  "none"
}

test "pools come singly or in ranges, in any order" {
  expect read("Positive 4  # faint\nnegative 5 1-2\ninvalid 3\npositive", 5)
    == [:negative, :negative, :invalid, :positive, :negative]
}

test "comments, blank lines, CR LF and a byte-order mark are passed over" {
  start = "\u{feff}negative 1\t2 # 3\r\n\r\n  # negative 3\r\n"
  expect read(start + "positive 3", 3) == [:negative, :negative, :positive]
  expect mistake_in(start + "positive 2") == "4: pool 2 already has a result"
}

test "results read back as they were written" (readings: List<Reading>) {
  var text = ""
  for pool, reading in reverse readings { text.add("{reading.name} {pool + 1}\n") }
  expect read(text, readings.size) == readings
}

test "results are accepted in ranges, in any order and any layout" (
  runs: List<(Reading, u8)>,
  seed: u64,
) {
  var rng = random.new(seed), readings = List<Reading>(), written = List<Text>()
  for (reading, extra) in runs {
    first = readings.size + 1
    readings.grow_by(1 + extra % 5, reading)
    keyword = if rng.below(2) == 0 { reading.name.upper_ascii() } else { copy reading.name }
    (gap, ending) = ([" ", "\t", "  "][rng.below(3)], ["", " ", "\r", "#1", "\n"][rng.below(5)])
    written.push("{keyword}{gap}{first}-{readings.size}{ending}")
  }

  rng.shuffle(edit written)
  expect read(written.join("\n"), readings.size) == readings
}

test "however the lines end, each of them is true of the readings that are accepted" (seed: u64) {
  var rng = random.new(seed), text = ""
  said = List.filled_by(rng.between(2, 5), _ => (Reading.all[rng.below(3)], rng.below(2)))
  for (reading, pool) in said {
    ending = samples.line_breaks[rng.below(2) * rng.below(samples.line_breaks.size)]
    text.add("{reading.name} {pool + 1}{["", "#", " # faint"][rng.below(3)]}{ending}")
  }

  readings = read(text, 2) catch _ { return }
  expect said.size == 2 and said.all(((reading, pool)) => readings[pool] == reading)
}

test "a pool with no result, or with two, is refused" {
  expect mistake_in("") == "0: pool 1 has no result. If its test failed, list it as invalid."
  expect mistake_in("negative 1 3").starts_with("0: pool 2 has no result")
  expect mistake_in("positive 2\nnegative 1-3") == "2: pool 2 already has a result"
}

test "an unknown reading is refused" {
  expect mistake_in("clean 1-3")
    == "1: expected a line that begins with negative, positive or invalid"
}

test "a pool that doesn't exist is refused" {
  field = each("0", "4", "1-4", "3-1", "-1", "1-", "1-2-3", "1,2", "x", "99999999999999999999")
  expect mistake_in("negative {field}")
    == "1: \"{field}\" isn't a pool or a range of pools from 1 to 3"
}

test "damage to the results never makes a pool negative" (position: u16, new_byte: u8?) {
  var bytes = copy "negative 1-3 10\npositive 4 11\ninvalid 5\nnegative 6-9 12\n".bytes
  at = Int(position) % bytes.size
  if new_byte is some(byte) { bytes[at] = byte } else { bytes.truncate(at) }
  readings = read(bytes.utf8_lossy(), 12) catch _ { return }
  expect readings[3] == :positive and readings[10] == :positive and readings[4] == :invalid
}
