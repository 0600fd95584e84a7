// The check's first step, taken for all the batches at once. Some member of a group that hides a
// batch is in at least an equal part of its pools, so a batch with no such rival is safe. The
// designs keep overlaps small, but retests don't, and leave batches for the later steps.
part proofs/overlaps

import bitset { BitSet }
import parallel
import cpu/simd512
import ./groups { can_be_hidden, times_in }
import ../plan { Plan }
import ./tally { Mask, mask_bits }
import ../words { Word, Words, has_bit, has_no_repeats }

const steps_worth_a_thread = 500_000

// Returns a set that has every batch that can be hidden, and usually few others.
pub fn doubtful_batches(plan: Plan) -> BitSet {
  require plan.positives >= 1
  claim every batch in 0..plan.words.count() {
    if can_be_hidden(plan, batch) { result.has(batch) }
  }

  var exposed = exposed_batches(plan)
  var lightest = Int.max_value(), heaviest = 0
  for batch in 0..plan.words.count() {
    invariant every b in 0..batch {
      if exposed.has(b) { lightest <= plan.words.at(b).size }
    }

    if not exposed.has(batch) { continue }
    lightest = min(lightest, plan.words.at(batch).size)
    heaviest = max(heaviest, plan.words.at(batch).size)
  }

  if heaviest == 0 or lightest <= plan.positives { return exposed }
  overlap = lightest.ceil_div(plan.positives)
  prove every batch in 0..plan.words.count() {
    if can_be_hidden(plan, batch) { has_rival(plan.words, batch, overlap) }
  } by {
    hidden_batch_has_a_rival(plan, batch, overlap)
  }

  // For each of a word's bits, the tallies take a step for each stripe, the pairs one for each of
  // its other bits, and the enumeration one for each of that pool's batches.
  stripes = plan.words.count().ceil_div(mask_bits)
  alternative = if overlap == 2 { 2 * heaviest } else { 4 * plan.words.bits.size / plan.pool_count }
  exposed.retain_all(
    if stripes <= alternative { by_tallies(plan, overlap) } else { by_pairs(plan) }
  )
  exposed
}

spec fn has_rival(words: Words, batch: Int, overlap: Int) -> Bool {
  require 0 <= batch < words.count()

  any other in 0..words.count() {
    other != batch and times_in(words, words.at(batch), other) >= overlap
  }
}

// Leaves out the batches that have a pool to themselves, since those are safe.
fn exposed_batches(plan: Plan) -> BitSet {
  claim every batch in 0..plan.words.count() {
    if can_be_hidden(plan, batch) { result.has(batch) }
  }

  var exposed = BitSet.new().complement(plan.words.count())
  for pool, members in plan.pools {
    if members is [batch] {
      proof lone_batch_is_safe(plan, pool)
      exposed.remove(batch)
    }
  }

  exposed
}

// Returns the batches that share two pools with another.
fn by_pairs(plan: Plan) -> BitSet {
  claim every batch in 0..plan.words.count() {
    if has_rival(plan.words, batch, 2) { result.has(batch) }
  }

  var found = BitSet.new()

  // For each pool, the last one that it was seen to share a batch with, and that batch.
  var partners = List.filled(plan.pool_count, (-1, u32(0)))
  for pool, members in plan.pools {
    invariant every p in 0..pool {
      every b in 0..plan.words.count() {
        if meets_again(plan.words, b, p) { found.has(b) }
      }
    }

    pair_up_pool(plan.words, pool, members, edit partners, edit found)
  }

  prove every batch in 0..plan.words.count() {
    if has_rival(plan.words, batch, 2) { found.has(batch) }
  } by {
    rivals_meet_again(plan, batch)
  }

  found
}

// Says that the batch is in this pool, and shares a second one with another of its members.
spec fn meets_again(words: Words, batch: Int, pool: Int) -> Bool {
  opaque
  words.has(batch, pool) and any other in 0..words.count() {
    other != batch
      and words.has(other, pool)
      and any second in words.at(batch) { second != pool and words.has(other, second) }
  }
}

inline fn pair_up_pool(
  words: Words,
  pool: Int,
  members: [u32],
  edit partners: [(Int, u32)],
  edit found: BitSet,
) {
  proved require every b: Int {
    if words.has(b, pool) {
      any member in members { member == b }
    }
  }

  claim every b: Int {
    if (old found).has(b) { found.has(b) }
  }

  claim every b in 0..words.count() {
    if meets_again(words, b, pool) { found.has(b) }
  }

  for at, batch in members {
    invariant every i in 0..at {
      every second: Int {
        if words.has(members[i], second) and second != pool {
          0 <= second < partners.size
            and partners[second].0 == pool
            and (partners[second].1 == members[i]
              or found.has(members[i]) and found.has(partners[second].1))
        }
      }
    }

    pair_up(words.at(batch), pool, batch, edit partners, edit found)
  }
}

inline fn pair_up(
  word: Word,
  pool: Int,
  batch: u32,
  edit partners: [(Int, u32)],
  edit found: BitSet,
) {
  claim is_paired_up(word, pool, batch, old partners, partners, found)
  claim every b: Int {
    if (old found).has(b) { found.has(b) }
  }

  for other in word {
    (partner, earlier) = partners[other]
    if (partner == pool) & (other != pool) {
      found.add(batch)
      found.add(earlier)
    }

    partners[other] = (pool, batch)
  }
}

spec fn is_paired_up(
  word: Word,
  pool: Int,
  batch: u32,
  was: [(Int, u32)],
  partners: [(Int, u32)],
  found: BitSet,
) -> Bool {
  partners.size == was.size
    and (every other in word {
      other < partners.size and partners[other].0 == pool and partners[other].1 == batch
    })
    and every other in 0..partners.size {
      partners[other] == was[other]
        or (partners[other].0 == pool
          and partners[other].1 == batch
          and (was[other].0 != pool
            or other == pool
            or found.has(batch) and found.has(was[other].1)))
    }
}

// Returns the batches that share `overlap` pools with another, and any that share `tally.limit`.
fn by_tallies(plan: Plan, overlap: Int) -> BitSet {
  claim every batch in 0..plan.words.count() {
    if has_rival(plan.words, batch, overlap) { result.has(batch) }
  }

  stripes = plan.words.count().ceil_div(mask_bits)
  parts = max(min(stripes * plan.words.bits.size / steps_worth_a_thread, stripes), 1)

  // The last stripe takes the longest, so it's started first.
  found_by_part = parallel.filled_by(parts, part => tally_part(plan, overlap, stripes, parts, part))
  var found = BitSet.new()
  for part, more in found_by_part {
    invariant every p in 0..part {
      every b: Int {
        if found_by_part[p].has(b) { found.has(b) }
      }
    }

    found.add_all(more)
  }

  prove every stripe in 0..stripes { is_tallied(plan.words, stripe, overlap, found) } by {
    prove is_tallied(plan.words, stripe, overlap, found_by_part[(stripes - 1 - stripe) % parts])
  }

  prove every batch in 0..plan.words.count() {
    if has_rival(plan.words, batch, overlap) { found.has(batch) }
  } by {
    stripes_have_every_pair(plan, stripes, overlap, found, batch)
  }

  found
}

// The parts take the stripes in turn.
fn tally_part(plan: Plan, overlap: Int, stripes: Int, parts: Int, part: Int) -> BitSet {
  require parts >= 1
  claim every stripe in 0..stripes {
    if (stripes - 1 - stripe) % parts == part { is_tallied(plan.words, stripe, overlap, result) }
  }

  var found = BitSet.new()
  for stripe in reverse 0..stripes {
    if (stripes - 1 - stripe) % parts == part { tally_stripe(plan, stripe, overlap, edit found) }
  }

  found
}

// Says that `found` has each two batches with that overlap, if the later one is in this stripe.
spec fn is_tallied(words: Words, stripe: Int, overlap: Int, found: BitSet) -> Bool {
  every later in 0..words.count() {
    every earlier in 0..later {
      if later / mask_bits == stripe and times_in(words, words.at(earlier), later) >= overlap {
        found.has(earlier) and found.has(later)
      }
    }
  }
}

// Compares a stripe's 512 batches with each other, and with all the earlier ones.
simd fn tally_stripe(plan: Plan, stripe: Size, overlap: Int, edit found: BitSet) {
  require overlap >= 1
  claim is_tallied(plan.words, stripe, overlap, found)
  claim every b: Int {
    if (old found).has(b) { found.has(b) }
  }

  simd512.enable()
  first = Size(stripe * mask_bits)
  end = min(first + mask_bits, plan.words.count())
  var members = List.filled(plan.pool_count, tally.empty), overlapped = tally.empty
  for batch in reverse 0..end {
    // Each pool's mask has those of the stripe's batches that are in it and have had their turn.
    invariant has_joined(members, plan.words, first, batch)

    invariant every later in first..end {
      every earlier in batch..later {
        if times_in(plan.words, plan.words.at(earlier), later) >= overlap {
          found.has(earlier) and tally.has(overlapped, later - first)
        }
      }
    }

    word = plan.words.at(batch)
    rivals = overlapping(word, members, overlap)
    prove every later in max(first, batch + 1)..end {
      if times_in(plan.words, plan.words.at(batch), later) >= overlap {
        tally.has(rivals, later - first)
      }
    } by {
      masks_count_shared_pools(members, plan.words, first, batch, later)
    }

    if tally.used_limbs(rivals) != 0 { found.add(batch) }
    overlapped = tally.either(overlapped, rivals)

    // A batch joins the stripe only after its own turn, so it's never compared with itself.
    if batch >= first { join(word, batch - first, edit members) }
  }

  add_marked(overlapped, first, edit found)
}

// Says that the pools' masks have just the stripe's batches from `start` on.
spec fn has_joined(members: [Mask], words: Words, first: Int, start: Int) -> Bool {
  every pool in 0..members.size {
    every bit in 0..mask_bits {
      tally.has(members[pool], bit) == (first + bit >= start and words.has(first + bit, pool))
    }
  }
}

// How many of the word's pools have this bit in their masks.
spec fn times_marked(word: Word, members: [Mask], bit: Int) -> Int {
  word.count(pool => pool < members.size and tally.has(members[pool], bit))
}

// Returns the bits that the masks of `overlap` of the word's pools have, or of `tally.limit`.
inline fn overlapping(word: Word, members: [Mask], overlap: Int) -> Mask {
  require overlap >= 1
  claim every pool in word { pool < members.size }
  claim every bit in 0..mask_bits {
    tally.has(result, bit) == (times_marked(word, members, bit) >= min(overlap, tally.limit))
  }

  var counts = tally.start(overlap)
  for pair in 0..word.size / 2 {
    invariant every i in 0..2 * pair { word[i] < members.size }
    invariant every bit in 0..mask_bits {
      tally.level(counts, bit) == min(
        tally.limit - min(overlap, tally.limit) + times_marked(word[..2 * pair], members, bit),
        tally.limit,
      )
    }

    tally.add_two(edit counts, members[word[2 * pair]], members[word[2 * pair + 1]])
  }

  if word.size % 2 == 1 {
    tally.add_two(edit counts, members[word[word.size - 1]], tally.empty)
  }

  tally.reached(counts, tally.full)
}

// Sets a batch's bit in the mask of each of its pools.
inline fn join(word: Word, bit: Size, edit members: [Mask]) {
  claim every pool in 0..members.size {
    every b in 0..mask_bits {
      tally.has(members[pool], b)
        == (tally.has((old members)[pool], b) or (b == bit and has_bit(word, pool)))
    }
  }

  for pool in word { tally.set(edit members[pool], bit) }
}

fn add_marked(mask: Mask, first: Size, edit found: BitSet) {
  claim every b: Int {
    if (old found).has(b) { found.has(b) }
  }

  claim every b in first..first + mask_bits {
    if tally.has(mask, b - first) { found.has(b) }
  }

  for bit in 0..mask_bits {
    invariant every b in first..first + bit {
      if tally.has(mask, b - first) { found.has(b) }
    }

    if (mask[bit / 64] >> (bit % 64)) & 1 == 1 { found.add(first + bit) }
  }
}
