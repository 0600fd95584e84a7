// Why the wide search misses no group.
part of wide_search

proof fn dropped_rivals_are_needless(
  uncovered: [u64],
  rest: [u64],
  seats: Int,
  rivals: [Size],
  kept: [Size],
  shares: [Wide],
) {
  require every bit: Int {
    if wide.has(rest, bit) { wide.has(uncovered, bit) }
  }

  require every rival in rivals {
    if is_useful(shares, rival, rest) { is_among(kept, rival) }
  }

  require not has_cover(rest, seats - 1, kept, shares)
  claim if has_cover(uncovered, seats, rivals, shares) { has_cover(uncovered, seats, kept, shares) }

  prove every group: List<Int> {
    if group.size <= seats and is_cover(group, uncovered, rivals, shares) {
      is_cover(group, uncovered, kept, shares)
    }
  } by {
    prove every at in 0..group.size { is_useful(shares, group[at], rest) } by {
      useless_member_can_go(group, at, rest, seats - 1, kept, shares)
    }
  }
}

proof fn useless_member_can_go(
  group: List<Int>,
  at: Int,
  rest: [u64],
  seats: Int,
  rivals: [Size],
  shares: [Wide],
) {
  require 0 <= at < group.size <= seats + 1, not is_useful(shares, group[at], rest)
  require is_cover(group, rest, rivals, shares)
  claim is_cover(group.without(at), rest, rivals, shares)
}

proof fn small_shares_fall_short(
  uncovered: [u64],
  seats: Int,
  rivals: [Size],
  shares: [Wide],
  most: Int,
) {
  require uncovered.size <= Size.max_items(),
    most >= 0,
    seats * most < wide.common_bits(uncovered, uncovered)
  require every rival in rivals {
    rival < shares.size and wide.common_bits(shares[rival], uncovered) <= most
  }

  claim not has_cover(uncovered, seats, rivals, shares)

  bits = range_list(0, 64 * uncovered.size).filter(bit => wide.has(uncovered, bit))
  prove every group: List<Int> {
    if is_cover(group, uncovered, rivals, shares) { group.size > seats }
  } by {
    prove every member in group {
      bits.count(bit => is_among(rivals, member) and holds(shares, member, bit)) <= most
    } by {
      if is_among(rivals, member) {
        prove bits.count(bit => is_among(rivals, member) and holds(shares, member, bit))
          == wide.common_bits(shares[member], uncovered)
      }
    }

    counting.some_member_has_an_equal_part(
      bits,
      group,
      (member, bit) => is_among(rivals, member) and holds(shares, member, bit),
      most,
    )
  }
}

proof fn packing_keeps_a_cover(
  narrow: NarrowSearch,
  bits: [Size],
  seats: Int,
  rivals: [Size],
  shares: [Wide],
) {
  require 1 <= bits.size <= 64, is_packed(narrow, bits, rivals, shares, rivals.size)
  claim if can_cover_all(bits, seats, rivals, shares) { narrow.has_cover(bits.size, seats) }

  prove every group: List<Int> {
    if group.size <= seats and every bit in bits {
      any member in group { is_among(rivals, member) and holds(shares, member, bit) }
    } {
      narrow.has_cover(bits.size, seats)
    }
  } by {
    numbers = group.map(member => rivals.find_where(rival => rival == member) else -1)
    narrow_search.a_cover_is_enough(narrow, numbers, bits.size, seats)
  }
}
