// Counts how many of some masks have each bit set, for 512 bits at once. The counters are sliced:
// one mask has every counter's lowest bit, the next has their second bits, and so on.

pub const mask_bits = 512
pub type Mask = [u64; 8]
pub const empty: Mask = [0; 8]
pub const full: Mask = [u64.max_value(); 8]

// The counters have four bits, and the fifth mask says which of them have overflowed.
pub type Tally = [Mask; 5]

// The count at which four bits overflow, and so the highest goal that a tally can tell has been
// reached. With a higher goal it finds too many bits, which costs its callers only time.
pub const limit = 16

pub spec fn has(mask: Mask, bit: Int) -> Bool {
  opaque
  0 <= bit < mask_bits and has_bit(mask[bit / 64], bit % 64)
}

// What one bit's counter has reached, where `limit` stands for any overflow.
pub spec fn level(tally: Tally, bit: Int) -> Int {
  opaque

  claim 0 <= result <= limit

  if has(tally[4], bit) { return limit }
  Int(has(tally[0], bit))
    + 2 * Int(has(tally[1], bit))
    + 4 * Int(has(tally[2], bit))
    + 8 * Int(has(tally[3], bit))
}

pub proof fn empty_and_full() {
  claim every bit in 0..mask_bits { not has(empty, bit) and has(full, bit) }
}

pub inline fn set(edit mask: Mask, bit: Size) {
  claim every b in 0..mask_bits { has(mask, b) == (has(old mask, b) or b == bit) }

  mask[bit / 64] |= u64(1) << (bit % 64)
}

pub inline fn clear(edit mask: Mask, bit: Size) {
  claim every b in 0..mask_bits { has(mask, b) == (has(old mask, b) and b != bit) }

  mask[bit / 64] &= ~(u64(1) << (bit % 64))
}

// Returns counters that overflow when they reach `goal`, or `limit` if that's less. They get a head
// start, so that the overflow mask is the answer and nothing has to be compared.
pub inline fn start(goal: Int) -> Tally {
  require goal >= 1
  claim every bit in 0..mask_bits { level(result, bit) == limit - min(goal, limit) }

  head_start = u64(limit - min(goal, limit))
  var tally = [[u64(0); 8]; 5]
  for plane in 0..4 {
    bits = 0 -% ((head_start >> plane) & 1)
    for k in 0..8 { tally[plane][k] = bits }
  }

  tally
}

// Taking two masks at a time halves the work of carrying.
pub inline fn add_two(edit tally: Tally, a: Mask, b: Mask) {
  claim every bit in 0..mask_bits {
    level(tally, bit) == min(level(old tally, bit) + Int(has(a, bit)) + Int(has(b, bit)), limit)
  }

  var carry = [u64(0); 8]
  for k in 0..8 {
    carry[k] = (a[k] & b[k]) | ((a[k] ^ b[k]) & tally[0][k])
    tally[0][k] ^= a[k] ^ b[k]
  }

  for plane in 1..4 {
    for k in 0..8 {
      (tally[plane][k], carry[k]) = (tally[plane][k] ^ carry[k], tally[plane][k] & carry[k])
    }
  }

  for k in 0..8 { tally[4][k] |= carry[k] }
  proof limbs_add_up(tally, old tally, a, b)
}

// What `add_two` does to one limb of each mask.
spec fn is_limb_sum(sum: Tally, tally: Tally, a: Mask, b: Mask, k: Int) -> Bool {
  require 0 <= k < 8

  carry = (a[k] & b[k]) | ((a[k] ^ b[k]) & tally[0][k])
  sum[0][k] == tally[0][k] ^ (a[k] ^ b[k])
    and sum[1][k] == tally[1][k] ^ carry
    and sum[2][k] == tally[2][k] ^ (tally[1][k] & carry)
    and sum[3][k] == tally[3][k] ^ (tally[2][k] & (tally[1][k] & carry))
    and sum[4][k] == tally[4][k] | (tally[3][k] & (tally[2][k] & (tally[1][k] & carry)))
}

proof fn limbs_add_up(sum: Tally, tally: Tally, a: Mask, b: Mask) {
  require every k in 0..8 { is_limb_sum(sum, tally, a, b, k) }
  claim every bit in 0..mask_bits {
    level(sum, bit) == min(level(tally, bit) + Int(has(a, bit)) + Int(has(b, bit)), limit)
  } by {
    bit_adds_up(sum, tally, a, b, bit)
  }
}

proof fn bit_adds_up(sum: Tally, tally: Tally, a: Mask, b: Mask, bit: Int) {
  require 0 <= bit < mask_bits, is_limb_sum(sum, tally, a, b, bit / 64)
  claim level(sum, bit) == min(level(tally, bit) + Int(has(a, bit)) + Int(has(b, bit)), limit)

  is_odd = has(a, bit) != has(b, bit)
  twos = (has(a, bit) and has(b, bit)) or (is_odd and has(tally[0], bit))
  fours = twos and has(tally[1], bit)
  eights = fours and has(tally[2], bit)

  // Each of the counter's bits flips when the carry reaches it, and an overflow stays set.
  proof {
    prove has(sum[0], bit) == (has(tally[0], bit) != is_odd)
    prove has(sum[1], bit) == (has(tally[1], bit) != twos)
    prove has(sum[2], bit) == (has(tally[2], bit) != fours)
    prove has(sum[3], bit) == (has(tally[3], bit) != eights)
    prove has(sum[4], bit) == (has(tally[4], bit) or (eights and has(tally[3], bit)))
  }
}

// Returns those of the bits `among` whose counters have reached their goal.
pub inline fn reached(tally: Tally, among: Mask) -> Mask {
  claim every bit in 0..mask_bits {
    has(result, bit) == (level(tally, bit) == limit and has(among, bit))
  }

  both(tally[4], among)
}

pub inline fn both(a: Mask, b: Mask) -> Mask {
  claim every bit in 0..mask_bits { has(result, bit) == (has(a, bit) and has(b, bit)) }

  var mask = [u64(0); 8]
  for k in 0..8 { mask[k] = a[k] & b[k] }
  mask
}

pub inline fn either(a: Mask, b: Mask) -> Mask {
  claim every bit in 0..mask_bits { has(result, bit) == (has(a, bit) or has(b, bit)) }

  var mask = [u64(0); 8]
  for k in 0..8 { mask[k] = a[k] | b[k] }
  mask
}

// Returns a bit for each of the mask's eight limbs that isn't zero.
pub inline fn used_limbs(mask: Mask) -> u8 {
  claim every k in 0..64 { has_bit(result, k) == (k < 8 and mask[k] != 0) }
  claim every bit in 0..mask_bits {
    if has(mask, bit) { result != 0 }
  }

  var used: u8 = 0
  for k in 0..8 {
    used |= if mask[k] != 0 { u8(1) << k } else { 0 }
  }

  used
}

type Goal = Int where 1 <= it <= 20

test "it finds the bits that enough masks have" (pairs: List<(Mask, Mask)>, goal: Goal) {
  var tally = start(goal)
  for (a, b) in pairs { add_two(edit tally, a, b) }
  found = reached(tally, full)
  for limb in 0..8 {
    for bit in [0, 1, 2, 31, 63] {
      count = pairs.sum(((a, b)) => Int((a[limb] >> bit) & 1) + Int((b[limb] >> bit) & 1))
      expect ((found[limb] >> bit) & 1 == 1) == (count >= min(goal, limit))
    }
  }
}
