// Lists of batches or pools with ranges in them, such as "1-3 5". The results are read in this
// form, and the answers are written in it.
part proofs/ranges

// What a field such as "7" or "5-9" means. It's empty if the field is anything else.
pub spec fn numbers_in(field: [u8]) -> [Int] {
  opaque
  (from, to) = field.cut('-')
  first = from.parse_digits(10) else return []
  last = (to else from).parse_digits(10) else return []
  range_list(first, last + 1)
}

pub proof fn range_has(first: Int, last: Int, number: Int) {
  claim range_list(first, last + 1).has(number) == (first <= number <= last)
}

pub table Noun | singular: Str | plural: Str {
  batch        | "batch"       | "batches"
  pool         | "pool"        | "pools"
}

// Names the batches or the pools, with a range for each run of them, as in "batches 1-3 5".
pub fn list_of(noun: Noun, items: [Size]) -> Text {
  claim result.bytes == listing(noun, items)

  // Whoever reads it gets the numbers of just these items, each once.
  claim numbers_listed(result) == items.map(item => item + 1)

  var text: Text = if items.size == 1 { noun.singular } else { noun.plural }
  for at, item in items {
    starts_run = at == 0 or items[at - 1] != item - 1
    ends_run = at == items.size - 1 or items[at + 1] != item + 1
    if starts_run { text.add(" {item + 1}") } else if ends_run { text.add("-{item + 1}") }
  }

  proof listing_reads_back(noun, items, items.size)
  text
}

spec fn numbers_listed(text: [u8]) -> [Int] { text.parts(' ').flat_map(field => numbers_in(field)) }

pub spec fn listing(noun: Noun, items: [Int]) -> [u8] { listing_up_to(noun, items, items.size) }

spec fn listing_up_to(noun: Noun, items: [Int], end: Int) -> [u8] {
  require 0 <= end <= items.size
  decreases end

  if end == 0 {
    return if items.size == 1 { noun.singular } else { noun.plural }
  }

  (before, number) = (listing_up_to(noun, items, end - 1), items[end - 1] + 1)
  if is_break(items, end - 1) { return before + " {number}" }
  if is_break(items, end) { before + "-{number}" } else { before }
}

// Says that no run goes on from the item before this position to the one at it.
spec fn is_break(items: [Int], at: Int) -> Bool {
  not (0 < at < items.size and items[at] == items[at - 1] + 1)
}
