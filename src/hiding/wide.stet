// Masks of any width, for the shares of a batch that's in over 64 pools. A BitSet would do, except
// that a proof can't know what its counts are.
import masks

pub type Wide = List<u64>

pub spec fn has(mask: [u64], bit: Int) -> Bool {
  opaque

  claim if result { 0 <= bit < 64 * mask.size }

  0 <= bit < 64 * mask.size and has_bit(mask[bit / 64], bit % 64)
}

// How many of the mask's bits the share has too.
pub spec fn common_bits(share: [u64], mask: [u64]) -> Int {
  opaque
  range_list(0, 64 * mask.size).count(bit => has(share, bit) and has(mask, bit))
}

pub fn empty(width: Size) -> Wide {
  claim every bit: Int { not has(result, bit) }

  List.filled(width.ceil_div(64), u64(0))
}

pub fn full(width: Size) -> Wide {
  claim every bit: Int { has(result, bit) == (0 <= bit < width) }

  var mask = empty(width)
  for bit in 0..width { set(edit mask, bit) }

  mask
}

pub inline fn set(edit mask: [u64], bit: Size) {
  claim every b: Int { has(mask, b) == (has(old mask, b) or b == bit) }

  mask[bit / 64] |= u64(1) << (bit % 64)
}

pub inline fn is_set(mask: [u64], bit: Size) -> Bool {
  claim result == has(mask, bit)

  (mask[bit / 64] >> (bit % 64)) & 1 == 1
}

// Returns the positions of the set bits, lowest first.
pub fn list(mask: [u64]) -> List<Size> {
  claim every bit in result { has(mask, bit) }
  claim every bit: Int {
    if has(mask, bit) { result.size > 0 }
  }

  var positions = List<Size>()
  for at, limb in mask {
    invariant positions.size > 0 or every i in 0..at { mask[i] == 0 }

    var bits = limb
    while bits != 0 {
      invariant every k in 0..64 {
        if has_bit(bits, k) { has_bit(limb, k) }
      }

      positions.push(64 * at + masks.first_set_bit(bits))
      bits = masks.clear_first_set_bit(bits)
    }
  }

  positions
}

pub fn without(mask: [u64], share: [u64]) -> Wide {
  require share.size == mask.size
  claim every bit: Int { has(result, bit) == (has(mask, bit) and not has(share, bit)) }

  List.filled_by(mask.size, at => mask[at] & ~share[at])
}

pub inline fn overlaps(share: [u64], mask: [u64]) -> Bool {
  claim result == any bit in 0..64 * mask.size { has(share, bit) and has(mask, bit) }

  for at, limb in mask {
    if share[at] & limb != 0 { return true }
  }

  false
}

pub inline fn count_common_bits(share: [u64], mask: [u64]) -> Int {
  claim result == common_bits(share, mask)

  var count = 0
  for at, limb in mask {
    count += (share[at] & limb).count_ones()
    proof one_more_limb(share, mask, at)
  }

  count
}

proof fn one_more_limb(share: [u64], mask: [u64], at: Int) {
  require 0 <= at < min(share.size, mask.size)
  claim range_list(0, 64 * (at + 1)).count(bit => has(share, bit) and has(mask, bit))
    == range_list(0, 64 * at).count(bit => has(share, bit) and has(mask, bit))
      + (share[at] & mask[at]).count_ones()

  both = share[at] & mask[at]
  prove every k in 0..64 {
    has_bit(both, k) == (has(share, 64 * at + k) and has(mask, 64 * at + k))
  }

  prove both.count_ones() == range_list(0, 64).count(bit => has_bit(both, bit))
}

test "it agrees with lists of bits" (mine: List<u8>, yours: List<u8>) {
  var one = empty(256), other = empty(256)
  for bit in mine { set(edit one, bit) }
  for bit in yours { set(edit other, bit) }

  bits = list(full(256)).filter(bit => mine.has(u8(bit)))
  expect list(one) == bits and bits.is_sorted() and bits.size == Set.of(mine).size
  expect list(without(one, other)) == bits.filter(bit => not yours.has(u8(bit)))
  expect count_common_bits(one, other) == bits.count(bit => yours.has(u8(bit)))
  expect overlaps(one, other) == bits.any(bit => is_set(other, bit))
}
