// The text of the results. Each line is a reading and then its pools, as in "negative 1-4 7".
must only panic explicitly

import ./lines { Mistake, check_comment, file_mistake }
import ./ranges { numbers_in }
import ./screening { Reading }

// Says that some line of the text gives the pool this reading.
pub spec fn says(text: Str, pool: Int, reading: Reading) -> Bool {
  any line in text.trim_prefix("\u{feff}").lines() { line_says(line, pool, reading) }
}

spec fn line_says(line: [u8], pool: Int, reading: Reading) -> Bool {
  opaque
  fields = line.cut('#').0.word_list()
  any at in 1..fields.size {
    fields[0].lower_ascii() == keyword_for(reading) and numbers_in(fields[at]).has(pool + 1)
  }
}

spec fn keyword_for(reading: Reading) -> [u8] {
  match reading {
    :negative => "negative"
    :positive => "positive"
    :invalid => "invalid"
  }
}

// Every pool has to be listed exactly once, so a result that was forgotten is never taken for a
// negative.
pub fn read(text: Str, pool_count: Size) -> List<Reading> {
  claim if succeeds { result.size == pool_count }

  // The text gives each pool the reading that's returned for it, and no other.
  claim if succeeds {
    every pool in 0..pool_count {
      every reading: Reading { says(text, pool, reading) == (result[pool] == reading) }
    }
  }

  var given: List<Reading?> = List.filled(pool_count, none)
  all_lines = text.trim_prefix("\u{feff}").lines()
  for index, line in all_lines {
    invariant every pool in 0..pool_count {
      every reading: Reading {
        (given[pool] == reading) == any i in 0..index { line_says(all_lines[i], pool, reading) }
      }
    }

    check_comment(line, index + 1)
    read_line(line, index + 1, edit given)
  }

  var readings = List<Reading>()
  for pool, entry in given {
    invariant readings.size == pool and every p in 0..pool { given[p] == readings[p] }

    reading = entry else fail file_mistake(
      "pool {pool + 1} has no result. If its test failed, list it as invalid."
    )

    readings.push(reading)
  }

  readings
}

fn read_line(line: Str, line_number: Int, edit given: [Reading?]) {
  claim if succeeds {
    every pool in 0..given.size {
      every reading: Reading {
        (given[pool] == reading) == ((old given)[pool] == reading or line_says(line, pool, reading))
      }
    }
  }

  spec all_fields = line.bytes.cut('#').0.word_list()
  var fields = line.cut('#').0.words()
  keyword = fields.next() else return
  reading = Reading.from_name(keyword.lower_ascii()) else fail Mistake {
    line_number,
    message: "expected a line that begins with negative, positive or invalid",
  }

  prove every r: Reading {
    (all_fields[0].lower_ascii() == keyword_for(r)) == (r == reading)
  }

  spec var done = 1
  while fields.next() is some(field) {
    invariant 1 <= done <= all_fields.size and fields.remaining() == all_fields[done..]
    invariant every pool in 0..given.size {
      if any at in 1..done { numbers_in(all_fields[at]).has(pool + 1) } {
        (old given)[pool] is none and given[pool] == reading
      } else {
        given[pool] == (old given)[pool]
      }
    }

    prove field.bytes == all_fields[done]
    read_field(field, reading, line_number, edit given)
    spec done += 1
  }
}

fn read_field(field: Str, reading: Reading, line_number: Int, edit given: [Reading?]) {
  claim if succeeds {
    every pool in 0..given.size {
      if numbers_in(field).has(pool + 1) {
        (old given)[pool] is none and given[pool] == reading
      } else {
        given[pool] == (old given)[pool]
      }
    }
  }

  (first, last) = read_range(field, given.size) else fail Mistake {
    line_number,
    message: "\"{field}\" isn't a pool or a range of pools from 1 to {given.size}",
  }

  prove every pool in 0..given.size {
    numbers_in(field).has(pool + 1) == (first - 1 <= pool < last)
  } by {
    ranges.range_has(first, last, pool + 1)
  }

  for pool in first - 1..last {
    if given[pool] is not none {
      fail Mistake { line_number, message: "pool {pool + 1} already has a result" }
    }

    given[pool] = reading
  }
}

fn read_range(field: Str, pool_count: Size) -> (Int, Int)? {
  claim if result is some((first, last)) {
    1 <= first <= last <= pool_count and numbers_in(field) == range_list(first, last + 1)
  }

  (from, to) = field.cut('-')
  first = try from.parse_digits(10)
  last = try (to else from).parse_digits(10)
  if 1 <= first <= last <= pool_count { (first, last) } else { none }
}
