// Decides whether a few masks of up to 64 bits, the shares, have some bits between them. It only
// answers yes or no, which leaves it free to try the groups in the quickest order.
//
// It enumerates the groups with their largest share first. That one has to cover an equal part of
// what's left, which few shares do, and a tally of the uncovered bits finds those 512 at a time.
part proofs/narrow_search

import masks
import cpu/simd512
import ./proofs/cover_lemmas {
  can_cover, every_bit_needs_a_holder, gain_of, group_can_cover, small_shares_cover_little,
}
import ./tally { Mask, mask_bits }

// For each of the 64 bits, which of 512 shares have it. And which shares are still worth trying.
type Stripe { holders: [Mask; 64] = [tally.empty; 64], untried: Mask = tally.full }

// A share that may be the group's next member, and how many uncovered bits it has.
data Choice { share: u32, gain: u8 }

// Its lists are kept from one question to the next.
pub type NarrowSearch {
  shares: List<u64> = [],
  stripes: List<Stripe> = [],
  choices: List<Choice> = [],  // A stack, with a run for each member of the group so far.
}
  claim holders_match(@shares, @stripes)

spec fn holders_match(shares: [u64], stripes: [Stripe]) -> Bool {
  shares.size <= stripes.size * mask_bits and every share in 0..shares.size {
    every bit in 0..64 {
      has_bit(shares[share], bit)
        == tally.has(stripes[share / mask_bits].holders[bit], share % mask_bits)
    }
  }
}

pub spec fn NarrowSearch.has(self, share: Int, bit: Int) -> Bool {
  0 <= share < @shares.size and has_bit(@shares[share], bit)
}

// Says that the group's shares have the lowest `width` bits between them.
pub spec fn NarrowSearch.is_cover(self, group: [Int], width: Int) -> Bool {
  every bit in 0..width {
    any share in group { @has(share, bit) }
  }
}

// Says that at most `seats` of the shares do. `a_cover_is_enough` ties it to `is_cover`.
pub spec fn NarrowSearch.has_cover(self, width: Int, seats: Int) -> Bool {
  opaque
  1 <= width <= 64 and can_cover(@shares, u64.max_value() >> (64 - width), seats)
}

pub proof fn a_cover_is_enough(search: NarrowSearch, group: [Int], width: Int, seats: Int) {
  require 1 <= width <= 64, group.size <= seats, search.is_cover(group, width)
  claim search.has_cover(width, seats)

  everything = u64.max_value() >> (64 - width)
  group_can_cover(search.shares, group, everything, seats)
}

pub fn NarrowSearch.new() -> NarrowSearch { NarrowSearch {} }

// Begins a new question, with this many empty shares.
pub fn NarrowSearch.reset(edit self, count: Size) {
  claim @is_fresh()

  @shares.clear()
  @shares.grow_to(count, 0)
  @stripes.clear()
  @stripes.grow_to(count.ceil_div(mask_bits), Stripe {})
  @choices.clear()
}

// Says that no share has been tried.
pub spec fn NarrowSearch.is_fresh(self) -> Bool {
  every share in 0..@shares.size { is_untried(@stripes, share) }
}

pub inline fn NarrowSearch.add(edit self, share: Size, bit: Size) {
  require bit < 64
  claim @has(share, bit)
  claim every s: Int {
    every b in 0..64 {
      if (old self).has(s, b) { @has(s, b) }
    }
  }

  claim if (old self).is_fresh() { @is_fresh() }

  @shares[share] |= u64(1) << bit
  tally.set(edit @stripes[share / mask_bits].holders[bit], share % mask_bits)
}

// Returns true if at most `seats` of the shares have the lowest `width` bits. It can be asked once
// after each reset.
pub simd fn NarrowSearch.finds_a_cover(edit self, width: Size, seats: Int) -> Bool {
  require 1 <= width <= 64, seats >= 1
  proved require @is_fresh()
  claim if (old self).has_cover(width, seats) { result }

  everything = u64.max_value() >> (64 - width)
  var unheld = everything
  for at, share in @shares {
    invariant unheld & ~everything == 0 and every i in 0..at { @shares[i] & unheld == 0 }

    unheld &= ~share
  }

  if unheld != 0 {
    proof every_bit_needs_a_holder(@shares, everything, seats, masks.first_set_bit(unheld))
    return false
  }

  @can_finish(everything, seats)
}

simd fn NarrowSearch.can_finish(edit self, uncovered: u64, seats: Int) -> Bool {
  proved require seats >= 0
  claim result or not can_cover(old untried_shares(@shares, @stripes), uncovered, seats)
  claim result or @is_back_to(old self)

  simd512.enable()
  left = uncovered.count_ones()
  if left <= seats { return true }  // Every bit has a holder.

  equal_part = left.ceil_div(seats)
  start = @choices.size
  spec live = untried_shares(@shares, @stripes)
  @push_large_shares(uncovered, equal_part)
  if @choices.size == start {
    proof small_shares_cover_little(live, uncovered, uncovered, seats, equal_part - 1)
    return false
  }

  // Some member has to cover the first bit too, and that may leave fewer to choose from.
  var others_gain = equal_part - 1
  prove are_enough(@choices, start, live, uncovered, seats, others_gain)
  first = masks.first_set_bit(uncovered)
  if @choices.size - start > 2 and @count_holders(first) < @choices.size - start {
    others_gain = left
    @choices.truncate(start)
    @push_holders(uncovered, first)
  }

  if @choices.size - start > 1 {
    spec unsorted = @choices
    sort_by_gain(edit @choices, start)
    proof order_is_ignored(unsorted, @choices, start, live, uncovered, seats, others_gain)
  }

  if @try_choices(uncovered, seats, start, others_gain) { return true }
  @choices.truncate(start)
  false
}

// Pushes the untried shares that have at least `least_gain` of the uncovered bits.
inline fn NarrowSearch.push_large_shares(edit self, uncovered: u64, least_gain: Int) {
  require least_gain >= 1
  spec live = old untried_shares(@shares, @stripes)
  claim (old @choices).is_prefix_of(@choices)
    and are_choices(@choices, old @choices.size, live, uncovered)
  claim every share in 0..live.size {
    if gain_of(live[share], uncovered) >= least_gain {
      is_listed(@choices, old @choices.size, share)
    }
  }

  for number in 0..@stripes.size {
    invariant every share in 0..live.size {
      if share / mask_bits < number and gain_of(live[share], uncovered) >= least_gain {
        is_listed(@choices, old @choices.size, share)
      }
    }

    large = @large_shares(number, uncovered, least_gain)
    @push_choices(large, number, uncovered, least_gain)
  }
}

// Pushes the untried shares that have one of the uncovered bits.
inline fn NarrowSearch.push_holders(edit self, uncovered: u64, bit: Int) {
  proved require has_bit(uncovered, bit)
  spec live = old untried_shares(@shares, @stripes)
  claim (old @choices).is_prefix_of(@choices)
    and are_choices(@choices, old @choices.size, live, uncovered)
  claim every share in 0..live.size {
    if has_bit(live[share], bit) { is_listed(@choices, old @choices.size, share) }
  }

  prove every share in @shares {
    if has_bit(share, bit) { gain_of(share, uncovered) >= 1 }
  }

  for number in 0..@stripes.size {
    invariant every share in 0..live.size {
      if share / mask_bits < number and has_bit(live[share], bit) {
        is_listed(@choices, old @choices.size, share)
      }
    }

    holders = tally.both(@stripes[number].holders[bit], @stripes[number].untried)
    @push_choices(holders, number, uncovered, 1)
  }
}

// Returns a stripe's untried shares that have `least_gain` of the uncovered bits, or `tally.limit`.
inline fn NarrowSearch.large_shares(self, stripe: Size, uncovered: u64, least_gain: Int) -> Mask {
  require stripe < @stripes.size, least_gain >= 1
  claim every share in 0..@shares.size {
    if share / mask_bits == stripe {
      tally.has(result, share % mask_bits)
        == (is_untried(@stripes, share)
          and gain_of(@shares[share], uncovered) >= min(least_gain, tally.limit))
    }
  }

  holders = @stripes[stripe].holders
  var counts = tally.start(least_gain), bits = uncovered
  for _pair in 0..uncovered.count_ones() / 2 {
    invariant bits.count_ones() == uncovered.count_ones() - 2 * _pair
    invariant has_counted(counts, @shares, stripe, least_gain, uncovered, bits)

    rest = masks.clear_first_set_bit(bits)
    proof first_bit_counts_once(@shares, @stripes, stripe, bits)
    proof first_bit_counts_once(@shares, @stripes, stripe, rest)
    tally.add_two(
      edit counts,
      holders[masks.first_set_bit(bits)],
      holders[masks.first_set_bit(rest)],
    )
    bits = masks.clear_first_set_bit(rest)
  }

  if bits != 0 {
    proof first_bit_counts_once(@shares, @stripes, stripe, bits)
    proof tally.empty_and_full()
    prove masks.clear_first_set_bit(bits) == 0
    tally.add_two(edit counts, holders[masks.first_set_bit(bits)], tally.empty)
  }

  prove has_counted(counts, @shares, stripe, least_gain, uncovered, 0)
  tally.reached(counts, @stripes[stripe].untried)
}

inline fn sort_by_gain(edit choices: [Choice], start: Size) {
  require start <= choices.size
  claim choices[..start] == (old choices)[..start] and is_largest_first(choices, start)
  claim is_permutation(choices[start..], (old choices)[start..])

  choices[start..].sort_with((a, b) => a.gain > b.gain)
}

// Tries the choices from `start` on, largest first. No other share gains over `others_gain`.
inline fn NarrowSearch.try_choices(
  edit self,
  uncovered: u64,
  seats: Int,
  start: Size,
  others_gain: Int,
) -> Bool {
  spec live = old untried_shares(@shares, @stripes)
  proved require seats >= 1, start <= @choices.size, is_largest_first(@choices, start)
  proved require are_choices(@choices, start, live, uncovered)
  proved require are_enough(@choices, start, live, uncovered, seats, others_gain)
  claim result or not can_cover(live, uncovered, seats)
  claim result or @is_back_to(old self)

  end = @choices.size
  var at = start
  while at < end {
    invariant start <= at <= end and @shares == old @shares and @choices == old @choices
    invariant untried_shares(@shares, @stripes) == without(live, old @choices, start, at)

    // No group needs a choice that's been tried, which is why it can stay set aside.
    invariant have_failed(live, old @choices, start, at, uncovered, seats)

    if most_covered(@choices, at, seats, others_gain) < uncovered.count_ones() {
      proof the_rest_fall_short(live, old @choices, start, at, uncovered, seats, others_gain)
      break
    }

    // A share is no use if one that has failed would do at least as well in any group.
    member = @choices[at].share
    prove member < live.size and live[member] == @shares[member]
    @set_aside(member)
    gained = @shares[member] & uncovered
    prove uncovered ^ gained == uncovered & ~live[member]
    if @choices[start..at].all(failed => gained & ~@shares[failed.share] != 0) {
      if @can_finish(uncovered ^ gained, seats - 1) { return true }
    } else {
      proof a_lesser_share_fails_too(live, old @choices, start, at, uncovered, seats)
    }

    at += 1
  }

  proof if at == end {
    a_choice_is_needed(live, old @choices, start, uncovered, seats, others_gain)
  }

  proof failed_choices_are_needless(live, old @choices, start, at, uncovered, seats)
  @put_back(start, at)
  false
}

// Returns a limit on the bits that a group can cover, if its largest share is this choice.
inline fn most_covered(choices: [Choice], at: Size, seats: Int, others_gain: Int) -> Int {
  require at < choices.size, seats >= 1
  claim result == limit_from(choices, at, seats, others_gain)

  var most = Int(choices[at].gain) + (seats - 1) * others_gain
  for later in at + 1..min(at + seats, choices.size) {
    most += max(choices[later].gain - others_gain, 0)
  }

  most
}

inline fn NarrowSearch.push_choices(
  edit self,
  found: Mask,
  stripe: Size,
  uncovered: u64,
  least_gain: Int,
) {
  spec live = old untried_shares(@shares, @stripes)
  proved require least_gain >= 1,
    every share in 0..@shares.size {
      if is_found(found, stripe, share) { is_untried(@stripes, share) }
    }

  claim (old @choices).is_prefix_of(@choices)
    and are_choices(@choices, old @choices.size, live, uncovered)
  claim every share in 0..@shares.size {
    if is_found(found, stripe, share) and gain_of(@shares[share], uncovered) >= least_gain {
      is_listed(@choices, old @choices.size, share)
    }
  }

  var limbs = u64(tally.used_limbs(found))
  while limbs != 0 {
    invariant every s in 0..@shares.size {
      if is_found(found, stripe, s) and gain_of(@shares[s], uncovered) >= least_gain {
        is_listed(@choices, old @choices.size, s) or has_bit(limbs, s % mask_bits / 64)
      }
    }

    limb = masks.first_set_bit(limbs)
    var bits = found[limb]
    while bits != 0 {
      invariant every k in 0..64 {
        if has_bit(bits, k) { has_bit(found[limb], k) }
      }

      invariant every s in 0..@shares.size {
        if is_found(found, stripe, s) and gain_of(@shares[s], uncovered) >= least_gain {
          is_listed(@choices, old @choices.size, s)
            or if s % mask_bits / 64 == limb {
              has_bit(bits, s % mask_bits % 64)
            } else {
              has_bit(limbs, s % mask_bits / 64)
            }
        }
      }

      share = u32(stripe * mask_bits + limb * 64 + masks.first_set_bit(bits))
      gain = u8((@shares[share] & uncovered).count_ones())
      prove is_found(found, stripe, share) and gain == gain_of(@shares[share], uncovered)
      spec before = @choices
      if gain >= least_gain {
        @choices.push(Choice { share, gain })
        proof more_choices(before, @choices, old @choices.size, live, uncovered)
      }

      bits = masks.clear_first_set_bit(bits)
    }

    limbs = masks.clear_first_set_bit(limbs)
  }
}

inline fn NarrowSearch.count_holders(self, bit: Int) -> Int {
  var count = 0
  for stripe in @stripes {
    for k in 0..8 {
      count += (stripe.holders[bit][k] & stripe.untried[k]).count_ones()
    }
  }

  count
}

inline fn NarrowSearch.set_aside(edit self, share: u32) {
  proved require share < @shares.size
  claim untried_shares(@shares, @stripes)
    == (old untried_shares(@shares, @stripes)).with_item_at(share, 0)

  tally.clear(edit @stripes[share / mask_bits].untried, share % mask_bits)
}

// Makes the choices from `start` to `end` untried again.
inline fn NarrowSearch.put_back(edit self, start: Size, end: Size) {
  require start <= end <= @choices.size
  claim every s in 0..@shares.size {
    is_untried(@stripes, s)
      == (is_untried(old @stripes, s) or any i in start..end { @choices[i].share == s })
  }

  for at in start..end {
    share = @choices[at].share
    tally.set(edit @stripes[share / mask_bits].untried, share % mask_bits)
  }
}
