// Counts how many of some masks have each bit set, for 512 bits at once. The counters are sliced:
// one mask has every counter's lowest bit, the next has their second bits, and so on.

pub const mask_bits = 512
pub type Mask = [u64; 8]
pub const empty: Mask = [0; 8]

// The counters have four bits, and the fifth mask says which of them have overflowed.
pub type Tally = [Mask; 5]

pub inline fn toggle(edit mask: Mask, bit: Size) { mask[bit / 64] ^= u64(1) << (bit % 64) }

// Returns counters that overflow when they reach `goal`, or 16 if that's less.
pub inline fn start(goal: Int) -> Tally {
  require goal >= 1

  head_start = u64(16 - min(goal, 16))
  var tally = [[u64(0); 8]; 5]
  for plane in 0..4 {
    bits = 0 -% ((head_start >> plane) & 1)
    for k in 0..8 { tally[plane][k] = bits }
  }

  tally
}

// Taking two masks at a time halves the work of carrying.
pub inline fn add_two(edit tally: Tally, a: Mask, b: Mask) {
  var carry = [u64(0); 8]
  for k in 0..8 {
    carry[k] = (a[k] & b[k]) | ((a[k] ^ b[k]) & tally[0][k])
    tally[0][k] ^= a[k] ^ b[k]
  }

  for plane in 1..4 {
    for k in 0..8 {
      (tally[plane][k], carry[k]) = (tally[plane][k] ^ carry[k], tally[plane][k] & carry[k])
    }
  }

  for k in 0..8 { tally[4][k] |= carry[k] }
}

// Returns those of the bits `among` whose counters have reached their goal.
pub inline fn reached(tally: Tally, among: Mask) -> Mask { both(tally[4], among) }

pub inline fn both(a: Mask, b: Mask) -> Mask {
  var mask = [u64(0); 8]
  for k in 0..8 { mask[k] = a[k] & b[k] }
  mask
}

// Returns a bit for each of the mask's eight limbs that isn't zero.
pub inline fn used_limbs(mask: Mask) -> u8 {
  var used: u8 = 0
  for k in 0..8 {
    used |= if mask[k] != 0 { u8(1) << k } else { 0 }
  }

  used
}

type Goal = Int where 1 <= it <= 20

test "it finds the bits that enough masks have" (pairs: List<(Mask, Mask)>, goal: Goal) {
  var tally = start(goal)
  for (a, b) in pairs { add_two(edit tally, a, b) }
  found = reached(tally, [u64.max_value(); 8])
  for limb in 0..8 {
    for bit in [0, 1, 2, 31, 63] {
      count = pairs.sum(((a, b)) => Int((a[limb] >> bit) & 1) + Int((b[limb] >> bit) & 1))
      expect ((found[limb] >> bit) & 1 == 1) == (count >= min(goal, 16))
    }
  }
}
