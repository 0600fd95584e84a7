// What a field such as "7" or "5-9" means, both in the results and in the report.

// It's empty if the field is anything else.
pub spec fn numbers_in(field: [u8]) -> [Int] {
  opaque
  (from, to) = field.cut('-')
  first = from.parse_digits(10) else return []
  last = (to else from).parse_digits(10) else return []
  range_list(first, last + 1)
}

pub proof fn range_has(first: Int, last: Int, number: Int) {
  claim range_list(first, last + 1).has(number) == (first <= number <= last)
}
