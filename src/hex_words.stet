// A word as it's written in a plan: a hexadecimal number, whose lowest bit is the first pool.
must only panic explicitly

import masks
import ./words { Word }

// Says that the number has this pool's bit.
pub spec fn has_pool(digits: [u8], pool: Int) -> Bool {
  0 <= pool < 4 * digits.size and digit_has(digits[digits.size - 1 - pool / 4], pool % 4)
}

spec fn digit_has(digit: u8, bit: Int) -> Bool {
  opaque
  0 <= bit < 4 and (digit_of(digit) >> bit) & 1 == 1
}

pub spec fn is_hexadecimal(digits: [u8]) -> Bool {
  every digit in digits { digit_of(digit) < 16 }
}

// Says that the number has the bits of just the word's pools.
pub spec fn spells(digits: [u8], word: Word) -> Bool {
  opaque
  is_hexadecimal(digits) and every pool: Int { has_pool(digits, pool) == words.has_bit(word, pool) }
}

// Those digits, in lower case.
pub spec fn digits_for(word: Word, digit_count: Int) -> [u8] {
  opaque
  range_list(0, digit_count).map(at => digit_for(word, 4 * (digit_count - 1 - at)))
}

spec fn digit_for(word: Word, lowest: Int) -> u8 {
  "0123456789abcdef".bytes[
    Int(words.has_bit(word, lowest))
      + 2 * Int(words.has_bit(word, lowest + 1))
      + 4 * Int(words.has_bit(word, lowest + 2))
      + 8 * Int(words.has_bit(word, lowest + 3))
  ]
}

spec fn is_lower_case(digit: u8) -> Bool { digit is '0'..='9' | 'a'..='f' }

proof fn there_is_one_spelling(digits: [u8], word: Word) {
  require spells(digits, word), every digit in digits { is_lower_case(digit) }
  claim digits == digits_for(word, digits.size)

  prove every at in 0..digits.size {
    digits[at] == digit_for(word, 4 * (digits.size - 1 - at))
  } by {
    lowest = 4 * (digits.size - 1 - at)
    prove every bit in 0..4 {
      digit_has(digits[at], bit) == words.has_bit(word, lowest + bit)
    } by {
      // The digit at this position has the four pools from `lowest` on.
      prove has_pool(digits, lowest + bit) == digit_has(digits[at], bit)
    }
  }
}

pub inline fn write(edit text: List<u8>, word: Word, digit_count: Size) {
  proved require every pool in word { pool < 4 * digit_count }
  claim text == old text + digits_for(word, digit_count)
  claim spells(digits_for(word, digit_count), word)

  start = text.size
  text.grow_by(digit_count, '0')
  set_bits(edit text[start..], word)
  proof there_is_one_spelling(text[start..], word)
}

inline fn set_bits(edit digits: [u8], word: Word) {
  proved require every digit in digits { digit == '0' }
  proved require every pool in word { pool < 4 * digits.size }
  claim spells(digits, word) and every digit in digits { is_lower_case(digit) }

  for pool in word {
    invariant every digit in digits { is_lower_case(digit) }

    place = digits.size - 1 - pool / 4
    digits[place] = with_bit(digits[place], pool % 4)
  }
}

inline fn with_bit(digit: u8, bit: u32) -> u8 {
  proved require is_lower_case(digit), bit < 4
  claim is_lower_case(result)
  claim every b in 0..4 { digit_has(result, b) == (digit_has(digit, b) or b == bit) }

  // This reads the digit with no branch. The low four bits of '0' to '9' are their values. Those of
  // 'a' to 'f' are 1 to 6, which is 9 too few, and only the letters have bit 6.
  value = (digit & 15) + 9 * (digit >> 6)
  "0123456789abcdef".bytes[value | (u8(1) << bit)]
}

// What each byte means as a hexadecimal digit.
data Digit { bits: [u32; 4] = [0; 4], count: u8 = 0, is_valid: Bool = false }

const digit_table = make_digit_table()

fn make_digit_table() -> [Digit; 256] {
  var digits = [Digit {}; 256]
  for byte, edit digit in digits {
    value = u8(byte).to_digit(16) else continue
    digit.is_valid = true
    for bit in 0..4 {
      if (value >> bit) & 1 == 0 { continue }
      digit.bits[digit.count] = u32(bit)
      digit.count += 1
    }
  }

  digits
}

proof fn the_table_is_right(byte: u8) {
  spec digit = digit_table[byte]
  claim digit.is_valid == (digit_of(byte) < 16) and digit.count <= 4
  claim every k in 0..4 { digit.bits[k] < 4 }
  claim if digit.is_valid {
    every bit in 0..4 {
      digit_has(byte, bit) == any k in 0..4 { k < digit.count and digit.bits[k] == bit }
    }
  }
}

// Says that the bits are those of the digits before `end`.
spec fn has_read(bits: [u32], count: Int, digits: [u8], end: Int) -> Bool {
  opaque
  0 <= count <= bits.size
    and 0 <= end <= digits.size
    and (every at in 0..end { digit_of(digits[at]) < 16 })
    and every pool: Int {
      (any i in 0..count { bits[i] == pool })
        == (has_pool(digits, pool) and pool >= 4 * (digits.size - end))
    }
}

proof fn zeros_add_nothing(bits: [u32], count: Int, digits: [u8], start: Int, end: Int) {
  require 0 <= start <= end <= digits.size, has_read(bits, count, digits, start)
  require every at in start..end { digits[at] == '0' }
  claim has_read(bits, count, digits, end)
}

// Puts the positions of a hexadecimal number's set bits at the start of `bits`, and returns how
// many there are. Most digits are 0, and it passes over those 64 at a time.
pub simd fn read(digits: [u8], edit bits: List<u32>) -> Size? {
  proved require 4 * digits.size <= 1 << 32
  claim (result is not none) == is_hexadecimal(digits)
  claim if result is some(count) { count <= bits.size and spells(digits, bits[..count]) }

  var count: Size = 0
  spec var done = 0
  for start in 0..digits.size by 64 {
    // The digits before `done` have been read, or passed over as zeros.
    invariant done == min(start, digits.size) and has_read(bits, count, digits, done)

    var used = nonzero_digits(digits[start..])
    spec end = min(start + 64, digits.size)
    if used != 0 and bits.size < count + 4 * 64 { bits.grow_by(2 * 4 * 64, 0) }
    while used != 0 {
      invariant start <= done <= end and has_read(bits, count, digits, done)
      invariant used == 0 or count + 4 * (end - done) <= bits.size
      invariant every i in start..start + 64 {
        has_bit(used, i - start) == (done <= i < end and digits[i] != '0')
      }

      at = start + masks.first_set_bit(used)
      count = try read_digit(digits, at, edit bits, count)
      used = masks.clear_first_set_bit(used)
      spec done = at + 1
    }

    proof zeros_add_nothing(bits, count, digits, done, end)
    spec done = end
  }

  count
}

// Returns the new count. It always writes four bits, to save a branch.
inline fn read_digit(digits: [u8], at: Size, edit bits: [u32], count: Size) -> Size? {
  proved require 4 * digits.size <= 1 << 32, count + 4 <= bits.size
  proved require at < digits.size, has_read(bits, count, digits, at)
  claim if result is some(total) {
    total <= count + 4 and has_read(bits, total, digits, at + 1)
  } else {
    digit_of(digits[at]) >= 16
  }

  digit = digit_table[digits[at]]
  proof the_table_is_right(digits[at])
  if not digit.is_valid { return none }
  lowest = u32(4 * (digits.size - 1 - at))
  edit next = bits[count..count + 4]
  for k in 0..4 { next[k] = lowest | digit.bits[k] }

  count + digit.count
}

// Returns a bit for each of the first 64 bytes that isn't the digit 0.
inline fn nonzero_digits(digits: [u8]) -> u64 {
  claim every k in 0..64 { has_bit(result, k) == (k < digits.size and digits[k] != '0') }

  if digits.size >= 64 { return masks.bitmask_x64(k => digits[k] != '0') }
  var used: u64 = 0
  if digits.size < 16 {
    for at, digit in digits { used |= u64(Int(digit != '0')) << at }

    return used
  }

  for start in 0..digits.size by 16 {
    at = min(start, digits.size - 16)
    block = u64(masks.bitmask_x16(k => digits[at + k] != '0'))
    used |= block << at
  }

  used
}
