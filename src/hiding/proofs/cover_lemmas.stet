// What it means for shares to cover some bits, and the facts about that which narrow_search's
// shortcuts rest on. They hold of any search. A share that has been set aside is written as 0.

// Says that at most `seats` of the shares have all the uncovered bits between them.
pub spec fn can_cover(shares: [u64], uncovered: u64, seats: Int) -> Bool {
  opaque

  decreases max(seats, 0)

  uncovered == 0
    or (seats > 0 and any share in shares { can_cover(shares, uncovered & ~share, seats - 1) })
}

// How many of the uncovered bits a share has.
pub spec fn gain_of(share: u64, uncovered: u64) -> Int {
  opaque

  claim 0 <= result <= uncovered.count_ones()
  claim if share == 0 or uncovered == 0 { result == 0 }

  (share & uncovered).count_ones()
}

pub proof fn group_can_cover(shares: [u64], group: [Int], uncovered: u64, seats: Int) {
  require group.size <= seats
  require every bit in 0..64 {
    if has_bit(uncovered, bit) {
      any share in group { 0 <= share < shares.size and has_bit(shares[share], bit) }
    }
  }

  decreases group.size
  claim can_cover(shares, uncovered, seats)

  if uncovered == 0 { return }
  last = group[group.size - 1]
  if 0 <= last < shares.size {
    rest = uncovered & ~shares[last]
    group_can_cover(shares, group[..group.size - 1], rest, seats - 1)
  } else {
    group_can_cover(shares, group[..group.size - 1], uncovered, seats)
  }
}

pub proof fn every_bit_needs_a_holder(shares: [u64], uncovered: u64, seats: Int, bit: Int) {
  require has_bit(uncovered, bit), every share in shares { not has_bit(share, bit) }
  decreases max(seats, 0)
  claim not can_cover(shares, uncovered, seats)

  if seats > 0 {
    prove every share in shares { not can_cover(shares, uncovered & ~share, seats - 1) } by {
      every_bit_needs_a_holder(shares, uncovered & ~share, seats - 1, bit)
    }
  }
}

pub proof fn a_share_covers_its_gain(share: u64, uncovered: u64, wanted: u64) {
  require wanted & ~uncovered == 0
  claim wanted.count_ones() <= gain_of(share, uncovered) + (wanted & ~share).count_ones()
  claim (wanted & ~share) & ~uncovered == 0
}

pub proof fn small_shares_cover_little(
  shares: [u64],
  uncovered: u64,
  wanted: u64,
  seats: Int,
  most: Int,
) {
  require seats >= 0, most >= 0, wanted & ~uncovered == 0
  require every share in shares { gain_of(share, uncovered) <= most }
  decreases seats
  claim if can_cover(shares, wanted, seats) { wanted.count_ones() <= seats * most }

  if seats > 0 {
    prove every share in shares {
      if can_cover(shares, wanted & ~share, seats - 1) { wanted.count_ones() <= seats * most }
    } by {
      a_share_covers_its_gain(share, uncovered, wanted)
      small_shares_cover_little(shares, uncovered, wanted & ~share, seats - 1, most)
    }
  }
}

// More shares, fewer bits and more seats never make it harder.
pub proof fn easier_to_cover(
  shares: [u64],
  uncovered: u64,
  seats: Int,
  more_shares: [u64],
  fewer_bits: u64,
  more_seats: Int,
) {
  require shares.size == more_shares.size,
    every i in 0..shares.size { shares[i] == 0 or shares[i] == more_shares[i] }
  require fewer_bits & ~uncovered == 0, seats <= more_seats
  decreases max(seats, 0)
  claim if can_cover(shares, uncovered, seats) { can_cover(more_shares, fewer_bits, more_seats) }

  if seats > 0 {
    prove every i in 0..shares.size {
      if can_cover(shares, uncovered & ~shares[i], seats - 1) {
        can_cover(more_shares, fewer_bits, more_seats)
      }
    } by {
      easier_to_cover(
        shares,
        uncovered & ~shares[i],
        seats - 1,
        more_shares,
        fewer_bits & ~more_shares[i],
        more_seats - 1,
      )
    }
  }
}

// A group either has this member, and needs it only once, or does without it.
pub proof fn with_or_without(shares: [u64], member: Int, uncovered: u64, seats: Int) {
  require 0 <= member < shares.size
  decreases max(seats, 0)

  spec others = shares.with_item_at(member, 0)
  claim if can_cover(shares, uncovered, seats) {
    can_cover(others, uncovered, seats)
      or (seats > 0 and can_cover(others, uncovered & ~shares[member], seats - 1))
  }

  if seats <= 0 or uncovered == 0 { return }
  left = uncovered & ~shares[member]
  prove every i in 0..shares.size {
    if can_cover(shares, uncovered & ~shares[i], seats - 1) {
      can_cover(others, uncovered, seats) or can_cover(others, left, seats - 1)
    }
  } by {
    with_or_without(shares, member, uncovered & ~shares[i], seats - 1)
    if i == member {
      easier_to_cover(others, left & ~shares[member], seats - 2, others, left, seats - 1)
    } else {
      prove (uncovered & ~shares[i]) & ~shares[member] == left & ~others[i]
    }
  }
}
