// The fields on a line of a plan. They're separated by spaces, and # starts a comment.
must only panic explicitly

spec fn ends_field(byte: u8) -> Bool { byte.is_space() or byte == '#' }

spec fn field_end(text: [u8], from: Int) -> Int {
  require 0 <= from <= text.size
  decreases text.size - from
  claim from <= result <= text.size and (result == text.size or ends_field(text[result]))
  claim every at in from..result { not ends_field(text[at]) }

  if from == text.size or ends_field(text[from]) { from } else { field_end(text, from + 1) }
}

pub spec fn fields_of(text: [u8]) -> [[u8]] {
  opaque

  decreases text.size

  start = text.word_start(0)
  end = field_end(text, start)
  if start == end { [] } else { [text[start..end]] + fields_of(text[end..]) }
}

pub spec fn is_field(bytes: [u8]) -> Bool {
  bytes.size > 0 and every byte in bytes { not ends_field(byte) }
}

inline fn skip_spaces(text: [u8]) -> Size {
  claim result <= text.size
  claim result == text.word_start(0)

  var start: Size = 0
  while start < text.size and text[start].is_space() { start += 1 }
  start
}

// Returns the first field and what follows it. The field is empty if there's only a comment left.
pub inline fn first_field(text: [u8]) -> ([u8], [u8]) {
  claim fields_of(text) == if result.0.size == 0 { [] } else { [result.0] + fields_of(result.1) }
  claim result.1.size <= text.size and result.1 == text[text.size - result.1.size..]

  start = skip_spaces(text)
  var end = start
  while end < text.size and not text[end].is_space() and text[end] != '#' { end += 1 }
  prove end == field_end(text, start)
  (text[start..end], text[end..])
}

// Returns the only field, given its size. It doesn't look inside it, since a word is long.
pub inline fn only_field(text: [u8], size: Int) -> [u8]? {
  require size >= 1
  claim if result is some(field) {
    field.size == size and (not is_field(field) or fields_of(text) == [field])
  }

  start = skip_spaces(text)
  if size > text.size - start { return none }
  rest = text[start + size..]
  if not first_field(rest).0.is_empty() { return none }

  text[start..start + size]
}

// The number in each field. It's 0, which is no batch's number, if that isn't a number of 32 bits.
pub spec fn values_of(fields: [[u8]]) -> [Int] {
  fields.map(field => if field.parse_digits(10) is some(number) and number < 1 << 32 {
    number
  } else {
    0
  })
}

// Replaces `numbers` with the line's. Returns false if it has anything else.
pub fn read_numbers(text: [u8], edit numbers: List<u32>) -> Bool {
  claim if result { values_of(fields_of(text)) == numbers }

  numbers.clear()
  var at: Size = 0
  loop {
    invariant at <= text.size and is_read_up_to(numbers, text, at)

    while text.le64(at) is some(bytes) and short_number(bytes) is some((number, size)) {
      invariant at <= text.size and is_read_up_to(numbers, text, at)

      proof short_number_is_a_field(text[at..], bytes, size)
      proof one_more_number(numbers, text, at, text[at..][1..size], at + size, number)
      numbers.push(number)
      at += size
    }

    (field, rest) = first_field(text[at..])
    if field.is_empty() { return true }
    value = field.parse_digits(10) else return false
    number = u32.of(value) else 0
    numbers.push(number)
    at = text.size - rest.size
  }
}

spec fn is_read_up_to(numbers: [Int], text: [u8], at: Int) -> Bool {
  opaque
  0 <= at <= text.size and values_of(fields_of(text)) == numbers + values_of(fields_of(text[at..]))
}

proof fn one_more_number(numbers: [u32], text: [u8], at: Int, field: [u8], end: Int, number: u32) {
  require 0 <= at <= text.size, 0 <= end <= text.size, is_read_up_to(numbers, text, at)
  require fields_of(text[at..]) == [field] + fields_of(text[end..]), values_of([field])[0] == number
  claim is_read_up_to(numbers + [number], text, end)
}

// The value of the digits in bytes 1 to `end`.
spec fn value_up_to(bytes: u64, end: Int) -> Int {
  require 1 <= end <= 8
  decreases end

  if end == 1 {
    0
  } else {
    10 * value_up_to(bytes, end - 1) + byte_of(bytes, end - 1) - '0'
  }
}

spec fn has_digits_up_to(bytes: u64, end: Int) -> Bool {
  2 <= end <= 7
    and byte_of(bytes, 0) == ' '
    and byte_of(bytes, end) == ' '
    and every k in 1..7 { k >= end or '0' <= byte_of(bytes, k) <= '9' }
}

proof fn short_number_is_a_field(text: [u8], bytes: u64, end: Int) {
  require text.size >= 8,
    has_digits_up_to(bytes, end),
    every k in 0..8 { byte_of(bytes, k) == text[k] }
  claim fields_of(text) == [text[1..end]] + fields_of(text[end..])
  claim every digit in text[1..end] { digit_of(digit) < 10 }
  claim value_of_digits(text[1..end], 10) == value_up_to(bytes, end)
}

// If eight bytes begin with digits between two spaces, returns their value and where they end.
inline fn short_number(bytes: u64) -> (u32, Size)? {
  claim if result is some((_, end)) { has_digits_up_to(bytes, end) }
  claim if result is some((number, end)) { 2 <= end <= 7 and number == value_up_to(bytes, end) }

  // Past the first space, 0x30 is '0', so each digit turns into its value and any other byte into
  // 10 or more.
  values = (bytes >> 8) ^ 0x3030_3030_3030_3030

  // 0x76 is 0x80 - 10, so a byte from 10 up has its top bit set either before or after that's
  // added. A carry can only spoil the bytes after one that isn't a digit, and only the first is
  // looked for.
  others = (values | (values +% 0x7676_7676_7676_7676)) & 0x8080_8080_8080_8080
  count = others.trailing_zeros() / 8
  if u8.wrap(bytes) != ' ' or not (1 <= count <= 6) or u8.wrap(bytes >> (8 * count + 8)) != ' ' {
    return none
  }

  digits = values <<% (64 - 8 * count)
  prove every k in 0..8 {
    byte_of(digits, k) == if k < 8 - count { 0 } else { byte_of(bytes, k + count - 7) - '0' }
  }

  number = join_digits(digits)
  prove number == value_up_to(bytes, count + 1) by { unfold value_up_to(bytes, count + 1) 7 }

  (number, count + 1)
}

// Returns the number whose eight digits are these bytes, from the lowest byte on.
inline fn join_digits(digits: u64) -> u32 {
  proved require every k in 0..8 { byte_of(digits, k) <= 9 }
  claim result == 10_000 * four_digits(digits, 0) + four_digits(digits, 4)

  // Each product joins neighbors: digits into pairs, pairs into fours, and those into the number.
  pairs = ((digits *% ((10 << 8) + 1)) >> 8) & 0x00ff_00ff_00ff_00ff
  fours = ((pairs *% ((100 << 16) + 1)) >> 16) & 0x0000_ffff_0000_ffff
  u32((fours *% ((10_000 << 32) + 1)) >> 32)
}

spec fn two_digits(digits: u64, at: Int) -> Int {
  require 0 <= at <= 6

  10 * byte_of(digits, at) + byte_of(digits, at + 1)
}

spec fn four_digits(digits: u64, at: Int) -> Int {
  require 0 <= at <= 4

  100 * two_digits(digits, at) + two_digits(digits, at + 2)
}
