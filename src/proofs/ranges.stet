part of ranges

// A list reads back, a run at a time.
proof fn listing_reads_back(noun: Noun, items: [Size], end: Int) {
  require 0 <= end <= items.size, is_break(items, end)
  decreases end
  claim numbers_listed(listing_up_to(noun, items, end)) == items[..end].map(batch => batch + 1)

  if end == 0 {
    prove numbers_in("batch").size == 0 and numbers_in("batches").size == 0
    prove numbers_in("pool").size == 0 and numbers_in("pools").size == 0
    return
  }

  start = run_start(items, end - 1)
  (first, last) = (items[start] + 1, items[end - 1] + 1)
  listing_reads_back(noun, items, start)
  run_is_one_field(noun, items, end)
  field_reads_back(first, last)
}

spec fn run_start(items: [Int], at: Int) -> Int {
  require 0 <= at < items.size
  decreases at
  claim 0 <= result <= at and is_break(items, result)
  claim every i in result..at + 1 { items[i] == items[result] + i - result }

  if is_break(items, at) { at } else { run_start(items, at - 1) }
}

spec fn field_for(first: Int, last: Int) -> [u8] {
  if first == last {
    signed_decimal(first)
  } else {
    signed_decimal(first) + ['-'] + signed_decimal(last)
  }
}

proof fn run_is_one_field(noun: Noun, items: [Int], end: Int) {
  require 0 < end <= items.size
  decreases end

  spec start = run_start(items, end - 1)
  spec last = if is_break(items, end) { items[end - 1] } else { items[start] }
  claim listing_up_to(noun, items, end)
    == listing_up_to(noun, items, start) + [' '] + field_for(items[start] + 1, last + 1)

  if not is_break(items, end - 1) { run_is_one_field(noun, items, end - 1) }
}

proof fn field_reads_back(first: Int, last: Int) {
  require 0 <= first <= last <= Int.max_value()
  claim numbers_in(field_for(first, last)) == range_list(first, last + 1)
  claim not field_for(first, last).has(' ')
}
