// The enumeration's first step, taken for all the batches at once. Some member of a group that
// hides a batch is in at least an equal part of its pools. In a well-made plan no batch has such a
// rival.
import bitset { BitSet }
import parallel
import cpu/simd512
import ./plan { Plan }
import ./tally { mask_bits }

const steps_worth_a_thread = 500_000

// Returns a set that has every batch that can be hidden, and usually few others.
pub fn doubtful_batches(plan: Plan) -> BitSet {
  require plan.positives >= 1

  // A batch with a pool to itself is safe.
  var exposed = BitSet.new().complement(plan.words.count())
  for members in plan.pools {
    if members is [batch] { exposed.remove(batch) }
  }

  var lightest = Int.max_value(), heaviest = 0
  for batch in exposed.iter() {
    lightest = min(lightest, plan.words.at(batch).size)
    heaviest = max(heaviest, plan.words.at(batch).size)
  }

  if heaviest == 0 or lightest <= plan.positives { return exposed }
  overlap = lightest.ceil_div(plan.positives)

  // For each of a word's bits, the tallies take a step for each stripe, the pairs one for each of
  // its other bits, and the enumeration one for each of that pool's batches.
  stripes = plan.words.count().ceil_div(mask_bits)
  alternative = if overlap == 2 { 2 * heaviest } else { 4 * plan.words.bits.size / plan.pool_count }
  exposed.retain_all(
    if stripes <= alternative { by_tallies(plan, overlap) } else { by_pairs(plan) }
  )
  exposed
}

// Returns the batches that share two pools with another.
fn by_pairs(plan: Plan) -> BitSet {
  var found = BitSet.new()

  // For each pool, the last one that it was seen to share a batch with, and that batch.
  var partners = List.filled(plan.pool_count, (-1, u32(0)))
  for pool, members in plan.pools {
    for batch in members {
      for other in plan.words.at(batch) {
        (partner, earlier) = partners[other]
        if (partner == pool) & (other != pool) {
          found.add(batch)
          found.add(earlier)
        }

        partners[other] = (pool, batch)
      }
    }
  }

  found
}

// Returns the batches that share `overlap` pools with another, and any that share 16.
fn by_tallies(plan: Plan, overlap: Int) -> BitSet {
  stripes = plan.words.count().ceil_div(mask_bits)
  parts = max(min(stripes * plan.words.bits.size / steps_worth_a_thread, stripes), 1)

  // The last stripe takes the longest, so it's started first.
  parallel.fold(
    stripes,
    parts,
    BitSet.new(),
    (edit found, at) => tally_stripe(plan, (stripes - 1 - at) * mask_bits, overlap, edit found),
    (edit found, take more) => found.add_all(more),
  )
}

// Compares the 512 batches from `first` on with each other, and with all the earlier ones.
simd fn tally_stripe(plan: Plan, first: Size, overlap: Int, edit found: BitSet) {
  require overlap >= 1

  simd512.enable()
  end = min(first + mask_bits, plan.words.count())
  var members = List.filled(plan.pool_count, tally.empty), overlapped = tally.empty
  for batch in reverse 0..end {
    word = plan.words.at(batch)
    var counts = tally.start(overlap)
    for pair in 0..word.size / 2 {
      tally.add_two(edit counts, members[word[2 * pair]], members[word[2 * pair + 1]])
    }

    if word.size % 2 == 1 {
      tally.add_two(edit counts, members[word[word.size - 1]], [0; 8])
    }

    rivals = tally.reached(counts, [u64.max_value(); 8])
    if tally.used_limbs(rivals) != 0 { found.add(batch) }
    for k in 0..8 { overlapped[k] |= rivals[k] }

    // A batch joins the stripe only after its own turn, so it's never compared with itself.
    if batch >= first {
      for pool in word { tally.toggle(edit members[pool], batch - first) }
    }
  }

  for bit in BitSet.of_words(copy overlapped[..]).iter() { found.add(first + bit) }
}
