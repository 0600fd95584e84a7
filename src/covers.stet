// Decides whether a few masks of up to 64 bits, the shares, have some bits between them.
//
// It enumerates the groups with their largest share first. That one has to cover an equal part of
// what's left, which few shares do, and a tally of the uncovered bits finds those 512 at a time.
import masks
import cpu/simd512
import ./tally { Mask, mask_bits }

// For each of the 64 bits, which of 512 shares have it. And which shares are still worth trying.
type Stripe { holders: [Mask; 64] = [tally.empty; 64], untried: Mask = [u64.max_value(); 8] }

// A share that may be the group's next member, and how many uncovered bits it has.
data Choice { share: u32, gain: u8 }

// Its lists are kept from one question to the next.
pub type Covers {
  shares: List<u64> = [],
  stripes: List<Stripe> = [],
  choices: List<Choice> = [],  // A stack, with a run for each member of the group so far.
}

pub fn Covers.new() -> Covers { Covers {} }

// Begins a new question, with this many empty shares.
pub fn Covers.reset(edit self, count: Size) {
  @shares.clear()
  @shares.grow_to(count, 0)
  @stripes.clear()
  @stripes.grow_to(count.ceil_div(mask_bits), Stripe {})
  @choices.clear()
}

// Gives a share a bit that it doesn't have yet.
pub inline fn Covers.add(edit self, share: Size, bit: Size) {
  require bit < 64

  @shares[share] |= u64(1) << bit
  tally.toggle(edit @stripes[share / mask_bits].holders[bit], share % mask_bits)
}

// Returns true if at most `seats` of the shares have the lowest `width` bits, which are all that
// were added. It can be asked once after each reset.
pub simd fn Covers.exists(edit self, width: Size, seats: Int) -> Bool {
  require 1 <= width <= 64, seats >= 1

  var held: u64 = 0
  for share in @shares { held |= share }
  held.count_ones() == width and @can_finish(held, seats)
}

// If it returns false, it leaves the stack and the untried shares as they were.
simd fn Covers.can_finish(edit self, uncovered: u64, seats: Int) -> Bool {
  simd512.enable()
  left = uncovered.count_ones()
  if left <= seats { return true }  // Every bit has a holder.

  equal_part = left.ceil_div(seats)
  start = @choices.size
  for number in 0..@stripes.size {
    var counts = tally.start(equal_part), bits = uncovered
    for _ in 0..left / 2 {
      rest = masks.clear_first_set_bit(bits)
      holders = @stripes[number].holders
      tally.add_two(
        edit counts,
        holders[masks.first_set_bit(bits)],
        holders[masks.first_set_bit(rest)],
      )
      bits = masks.clear_first_set_bit(rest)
    }

    if bits != 0 {
      tally.add_two(edit counts, @stripes[number].holders[masks.first_set_bit(bits)], [0; 8])
    }

    large = tally.reached(counts, @stripes[number].untried)
    @push_choices(large, number, uncovered, equal_part)
  }

  if @choices.size == start { return false }

  // Some member has to cover the first bit too, and that may leave fewer to choose from.
  var others_gain = equal_part - 1
  first = masks.first_set_bit(uncovered)
  if @choices.size - start > 2 and @count_holders(first) < @choices.size - start {
    others_gain = left
    @choices.truncate(start)
    for number in 0..@stripes.size {
      holders = tally.both(@stripes[number].holders[first], @stripes[number].untried)
      @push_choices(holders, number, uncovered, 1)
    }
  }

  @try_choices(uncovered, seats, start, others_gain)
}

// Tries the choices from `start` on, largest first. No other share gains over `others_gain`.
inline fn Covers.try_choices(
  edit self,
  uncovered: u64,
  seats: Int,
  start: Size,
  others_gain: Int,
) -> Bool {
  end = @choices.size
  if end - start > 1 { @choices[start..].sort_with((a, b) => a.gain > b.gain) }
  var at = start
  while at < end {
    var most = Int(@choices[at].gain) + (seats - 1) * others_gain
    for later in @choices[at + 1..min(at + seats, end)] { most += max(later.gain - others_gain, 0) }
    if most < uncovered.count_ones() { break }

    // A share is no use if one that has failed would do at least as well in any group.
    member = @choices[at].share
    @toggle_untried(member)
    gained = @shares[member] & uncovered
    if @choices[start..at].all(failed => gained & ~@shares[failed.share] != 0) {
      if @can_finish(uncovered ^ gained, seats - 1) { return true }
    }

    at += 1
  }

  for tried in start..at { @toggle_untried(@choices[tried].share) }
  @choices.truncate(start)
  false
}

inline fn Covers.push_choices(
  edit self,
  found: Mask,
  stripe: Size,
  uncovered: u64,
  least_gain: Int,
) {
  var limbs = u64(tally.used_limbs(found))
  while limbs != 0 {
    limb = masks.first_set_bit(limbs)
    var bits = found[limb]
    while bits != 0 {
      share = u32(stripe * mask_bits + limb * 64 + masks.first_set_bit(bits))
      gain = u8((@shares[share] & uncovered).count_ones())
      if gain >= least_gain { @choices.push(Choice { share, gain }) }
      bits = masks.clear_first_set_bit(bits)
    }

    limbs = masks.clear_first_set_bit(limbs)
  }
}

inline fn Covers.count_holders(self, bit: Int) -> Int {
  var count = 0
  for stripe in @stripes {
    for k in 0..8 {
      count += (stripe.holders[bit][k] & stripe.untried[k]).count_ones()
    }
  }

  count
}

inline fn Covers.toggle_untried(edit self, share: u32) {
  tally.toggle(edit @stripes[share / mask_bits].untried, share % mask_bits)
}
