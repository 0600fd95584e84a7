import random

// Returns the fewest shares that have all the bits, by trying every subset.
fn fewest_that_cover(shares: [u64], everything: u64) -> Int? {
  var unions = [(u64(0), 0)].map(union => union)
  for share in shares {
    unions.append(unions.map(((bits, size)) => (bits | share, size + 1)))
  }

  unions.filter(((bits, _)) => bits == everything).map(((_, size)) => size).min()
}

test "it agrees with trying every subset" (seed: u64) {
  var rng = random.new(seed), search = NarrowSearch.new()
  width = if rng.below(4) == 0 { 64 } else { rng.between(1, 24) }
  everything = u64.max_value() >> (64 - width)
  shares = List.filled_by(rng.between(0, 11), _ => {
    rng.next() & everything & (if width == 64 { everything } else { rng.next() | rng.next() })
  })

  // Empty shares spread the others over several stripes.
  spacing = rng.between(1, 150)
  fewest = fewest_that_cover(shares, everything)
  for seats in 1..=8 {
    search.reset(shares.size * spacing)
    for at, share in shares {
      for bit in 0..width {
        if (share >> bit) & 1 == 1 { search.add(at * spacing, bit) }
      }
    }

    expect search.finds_a_cover(width, seats) == (fewest is some(size) and size <= seats)
  }
}
