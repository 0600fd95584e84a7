// Finds a group of shares that has some bits between them, however many bits there are. It's slower
// than the narrow search, but it says which group, and that's the one that `check` names.
part proofs/wide_search

import ./narrow_search { NarrowSearch }
import ./proofs/counting
import ./wide { Wide }

pub spec fn holds(shares: [Wide], rival: Int, bit: Int) -> Bool {
  0 <= rival < shares.size and wide.has(shares[rival], bit)
}

spec fn is_among(rivals: [Size], rival: Int) -> Bool {
  any other in rivals { other == rival }
}

// Says that the group's members who are among the rivals have all the uncovered bits.
pub spec fn is_cover(group: [Int], uncovered: [u64], rivals: [Size], shares: [Wide]) -> Bool {
  every bit: Int {
    if wide.has(uncovered, bit) {
      any member in group { is_among(rivals, member) and holds(shares, member, bit) }
    }
  }
}

pub spec fn has_cover(uncovered: [u64], seats: Int, rivals: [Size], shares: [Wide]) -> Bool {
  opaque
  any group: List<Int> {
    group.size <= seats and is_cover(group, uncovered, rivals, shares)
  }
}

// Returns at most `seats` of the rivals whose shares have all the uncovered bits between them. Of
// all such groups, it's the first in the order of the bits, and then of the rivals.
pub fn find(
  uncovered: [u64],
  seats: Int,
  rivals: [Size],
  shares: [Wide],
  edit narrow: NarrowSearch,
) -> List<Size>? {
  require seats >= 0
  claim if has_cover(uncovered, seats, rivals, shares) { result is not none }
  claim if result is some(group) {
    group.size <= seats and (every member in group { member < shares.size }) and every bit: Int {
      if wide.has(uncovered, bit) {
        any member in group { holds(shares, member, bit) }
      }
    }
  }

  bits = wide.list(uncovered)
  first = bits.first() else return List<Size>()
  if seats == 0 or not has_large_share(uncovered, seats, rivals, shares) { return none }

  // A group that has all the bits has the first 64, and those are much quicker to ask about.
  if not covers_all(bits.first_items(64), seats, rivals, shares, edit narrow) { return none }

  // Some member has to cover the first bit, so try each rival that does.
  var untried = copy rivals
  while untried.first_where(rival => wide.is_set(shares[rival], first)) is some(found) {
    // If there's a group, there's one that needs none of the rivals dropped so far.
    invariant if has_cover(uncovered, seats, rivals, shares) {
      has_cover(uncovered, seats, untried, shares)
    }

    member = copy found
    rest = wide.without(uncovered, shares[member])

    // A rival with nothing in `rest` adds nothing to this member. It needn't be tried in the
    // member's place either, since the member would do at least as well in any group.
    spec before = untried
    keep_useful(edit untried, rest, shares)
    if find(rest, seats - 1, untried, shares, edit narrow) is some(others) {
      return others + [member]
    }

    proof dropped_rivals_are_needless(uncovered, rest, seats, before, untried, shares)
  }

  none
}

spec fn is_useful(shares: [Wide], rival: Int, rest: [u64]) -> Bool {
  any bit in 0..64 * rest.size { holds(shares, rival, bit) and wide.has(rest, bit) }
}

inline fn keep_useful(edit rivals: List<Size>, rest: [u64], shares: [Wide]) {
  claim every rival in old rivals {
    if is_useful(shares, rival, rest) { is_among(rivals, rival) }
  }

  rivals.retain(rival => wide.overlaps(shares[rival], rest))
}

// Some member has to cover at least an equal part of what's left.
fn has_large_share(uncovered: [u64], seats: Int, rivals: [Size], shares: [Wide]) -> Bool {
  require seats >= 1
  proved require any bit in 0..64 * uncovered.size { wide.has(uncovered, bit) }
  claim if has_cover(uncovered, seats, rivals, shares) { result }

  width = wide.count_common_bits(uncovered, uncovered)
  equal_part = width.ceil_div(seats)
  for rival in rivals {
    if wide.count_common_bits(shares[rival], uncovered) >= equal_part { return true }
  }

  proof small_shares_fall_short(uncovered, seats, rivals, shares, equal_part - 1)
  false
}

spec fn can_cover_all(bits: [Size], seats: Int, rivals: [Size], shares: [Wide]) -> Bool {
  opaque
  any group: List<Int> {
    group.size <= seats and every bit in bits {
      any member in group { is_among(rivals, member) and holds(shares, member, bit) }
    }
  }
}

// Packs up to 64 bits into one machine word, to ask the narrow search about them.
fn covers_all(
  bits: [Size],
  seats: Int,
  rivals: [Size],
  shares: [Wide],
  edit narrow: NarrowSearch,
) -> Bool {
  require 1 <= bits.size <= 64
  claim if can_cover_all(bits, seats, rivals, shares) { result }

  narrow.reset(rivals.size)
  for number, rival in rivals {
    share = shares[rival]
    for place, bit in bits {
      if wide.is_set(share, bit) { narrow.add(number, place) }
    }
  }

  proof packing_keeps_a_cover(narrow, bits, seats, rivals, shares)
  narrow.finds_a_cover(bits.size, seats)
}

spec fn is_packed(
  narrow: NarrowSearch,
  bits: [Size],
  rivals: [Size],
  shares: [Wide],
  end: Int,
) -> Bool {
  end <= rivals.size and every number in 0..end {
    every place in 0..bits.size {
      if holds(shares, rivals[number], bits[place]) { narrow.has(number, place) }
    }
  }
}
