// The text of the results. Each line is a reading and then its pools, as in "negative 1-4 7".
import ./lines { Line, file_mistake }
import ./screening { Reading }

// Every pool has to be listed exactly once, so a result that was forgotten is never taken for a
// negative.
pub fn read(text: Str, pool_count: Size) -> List<Reading> {
  claim if succeeds { result.size == pool_count }

  var given: List<Reading?> = List.filled(pool_count, none)
  lines.visit_all(text, line => {
    reading = Reading.from_name(line.keyword.lower_ascii())
      else fail line.mistake("expected a line that begins with negative, positive or invalid")

    for field in line.fields.words() {
      (first, last) = read_range(line, field, pool_count)
      for number in first..=last {
        if given[number - 1] is not none { fail line.mistake("pool {number} already has a result") }
        given[number - 1] = reading
      }
    }
  })

  var readings = List<Reading>()
  for pool, entry in given {
    reading = entry else fail file_mistake(
      "pool {pool + 1} has no result. If its test failed, list it as invalid."
    )

    readings.push(reading)
  }

  readings
}

fn read_range(line: Line, field: Str, pool_count: Size) -> (Int, Int) {
  (from, to) = field.cut('-')
  if from.parse_digits(10) is some(first) and (to else from).parse_digits(10) is some(last) {
    if 1 <= first <= last <= pool_count { return (first, last) }
  }

  fail line.mistake("\"{field}\" isn't a pool or a range of pools from 1 to {pool_count}")
}
