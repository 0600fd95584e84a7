// A group hides a batch just when its members' shares cover the bits of that batch's pools.
part of hiding

proof fn hiding_is_a_narrow_cover(
  plan: Plan,
  batch: Size,
  own_pools: [u32],
  rivals: Rivals,
  narrow: NarrowSearch,
) {
  require batch < plan.words.count(), every pool in own_pools { plan.words.at(batch).has(pool) }
  require 1 <= own_pools.size <= 64,
    are_added(narrow, plan.pools, batch, own_pools, rivals, own_pools.size)
  claim if can_be_hidden(plan, batch) { narrow.has_cover(own_pools.size, plan.positives) }

  prove every group: List<Size> {
    if group.size <= plan.positives and hides(plan.words, group, batch) {
      narrow.has_cover(own_pools.size, plan.positives)
    }
  } by {
    cover = group.map(member => rivals.share_of(member))
    narrow_search.a_cover_is_enough(narrow, cover, own_pools.size, plan.positives)
  }
}

proof fn hiding_is_a_wide_cover(
  plan: Plan,
  batch: Size,
  own_pools: [u32],
  rivals: Rivals,
  everything: [u64],
  everyone: [Size],
  shares: [Wide],
) {
  require batch < plan.words.count(), every pool in own_pools { plan.words.at(batch).has(pool) }
  require are_shares(shares, plan.pools, batch, own_pools, rivals, own_pools.size)
  require every bit: Int { wide.has(everything, bit) == (0 <= bit < own_pools.size) }
  require everyone.size == shares.size, every i in 0..everyone.size { everyone[i] == i }
  claim if can_be_hidden(plan, batch) {
    wide_search.has_cover(everything, plan.positives, everyone, shares)
  }

  prove every group: List<Size> {
    if group.size <= plan.positives and hides(plan.words, group, batch) {
      wide_search.has_cover(everything, plan.positives, everyone, shares)
    }
  } by {
    cover = group.map(member => rivals.share_of(member))
    prove every bit in 0..own_pools.size {
      every i in 0..group.size {
        if plan.words.has(group[i], own_pools[bit]) {
          holds(shares, cover[i], bit) and everyone[cover[i]] == cover[i]
        }
      }
    }

    prove wide_search.is_cover(cover, everything, everyone, shares)
  }
}

proof fn a_cover_hides(
  plan: Plan,
  batch: Size,
  own_pools: [u32],
  rivals: Rivals,
  shares: [Wide],
  cover: [Size],
  group: [Size],
) {
  require batch < plan.words.count(), every pool in plan.words.at(batch) { own_pools.has(pool) }
  require are_shares(shares, plan.pools, batch, own_pools, rivals, own_pools.size)
  require every i in 0..rivals.count { rivals.batches[i] != batch }
  require group.size == cover.size,
    every i in 0..cover.size {
      cover[i] < shares.size and group[i] == rivals.batches[cover[i]]
    }

  require every bit in 0..own_pools.size {
    any share in cover { holds(shares, share, bit) }
  }

  claim hides(plan.words, group, batch)
}
