// Why the overlaps rule out no batch that can be hidden.
part of overlaps

proof fn lone_batch_is_safe(plan: Plan, pool: Int) {
  require 0 <= pool < plan.pools.size, plan.pools[pool].size == 1
  claim not can_be_hidden(plan, plan.pools[pool][0])
}

proof fn hidden_batch_has_a_rival(plan: Plan, batch: Int, overlap: Int) {
  require 0 <= batch < plan.words.count(), can_be_hidden(plan, batch)
  require overlap >= 1, plan.positives * (overlap - 1) < plan.words.at(batch).size
  claim has_rival(plan.words, batch, overlap)

  words = plan.words
  if not has_rival(words, batch, overlap) {
    groups.small_overlaps_hide_nothing(plan, batch, words.at(batch), overlap - 1)
  }
}

proof fn rivals_meet_again(plan: Plan, batch: Int) {
  require 0 <= batch < plan.words.count(), has_rival(plan.words, batch, 2)
  claim any pool in 0..plan.pool_count { meets_again(plan.words, batch, pool) }

  words = plan.words
  prove every other in 0..words.count() {
    if other != batch and times_in(words, words.at(batch), other) >= 2 {
      any pool in 0..plan.pool_count { meets_again(words, batch, pool) }
    }
  } by {
    common = words.at(batch).filter(pool => words.has(other, pool))
    prove meets_again(words, batch, common[0])
  }
}

proof fn stripes_have_every_pair(
  plan: Plan,
  stripes: Int,
  overlap: Int,
  found: BitSet,
  batch: Int,
) {
  require 0 <= batch < plan.words.count() <= stripes * mask_bits,
    has_rival(plan.words, batch, overlap)
  require every stripe in 0..stripes { is_tallied(plan.words, stripe, overlap, found) }
  claim found.has(batch)

  words = plan.words
  prove every other in 0..words.count() {
    if other != batch and times_in(words, words.at(batch), other) >= overlap { found.has(batch) }
  } by {
    sharing_is_mutual(words.at(batch), words.at(other))
    prove is_tallied(words, max(batch, other) / mask_bits, overlap, found)
  }
}

proof fn sharing_is_mutual(one: Word, other: Word) {
  require has_no_repeats(one), has_no_repeats(other)
  decreases one.size
  claim one.count(pool => has_bit(other, pool)) == other.count(pool => has_bit(one, pool))

  if one.last() is some(last) {
    rest = one[..one.size - 1]
    sharing_is_mutual(rest, other)
  }
}

proof fn masks_count_shared_pools(
  members: [Mask],
  words: Words,
  first: Int,
  batch: Int,
  later: Int,
) {
  require 0 <= batch < later < words.count(), first <= later < first + mask_bits
  require has_joined(members, words, first, batch + 1),
    every pool in words.at(batch) { pool < members.size }
  claim times_marked(words.at(batch), members, later - first)
    == times_in(words, words.at(batch), later)
}
