// What it means for a group to hide a batch. The claims about the enumeration are in these terms.
import ../plan { Plan }
import ../words { Words }
import ./proofs/counting

// Says that each of the batch's pools holds a member of the group, which the batch isn't in.
pub spec fn hides(words: Words, group: [Size], batch: Int) -> Bool {
  0 <= batch < words.count()
    and (every member in group { member != batch })
    and every pool in words.at(batch) {
      any member in group { words.has(member, pool) }
    }
}

pub spec fn can_be_hidden(plan: Plan, batch: Int) -> Bool {
  any group: List<Size> {
    group.size <= plan.positives and hides(plan.words, group, batch)
  }
}

pub proof fn a_pool_is_left_free(plan: Plan, group: List<Size>, batch: Int) {
  require 0 <= batch < plan.words.count(), not can_be_hidden(plan, batch)
  require group.size <= min(plan.positives, Size.max_items()),
    every member in group { member != batch }
  claim any pool in plan.words.at(batch) {
    every member in group { not plan.words.has(member, pool) }
  }
}

pub proof fn more_pools_hide_no_more(earlier: Plan, later: Plan, batch: Int) {
  require later.extends(earlier)
  claim if can_be_hidden(later, batch) { can_be_hidden(earlier, batch) }

  prove every pool in 0..earlier.pool_count {
    every b: Int { later.words.has(b, pool) == earlier.words.has(b, pool) }
  }

  prove every group: List<Size> {
    if hides(later.words, group, batch) { hides(earlier.words, group, batch) }
  }
}

// How many of these pools the batch is in. If they're another batch's word, that's their overlap.
pub spec fn times_in(words: Words, pools: [u32], batch: Int) -> Int {
  pools.count(pool => words.has(batch, pool))
}

// A batch is safe if no other is in an equal part of some of its pools.
pub proof fn small_overlaps_hide_nothing(plan: Plan, batch: Int, pools: [u32], most: Int) {
  require every pool in pools { plan.words.has(batch, pool) }
  require every other: Int { other == batch or times_in(plan.words, pools, other) <= most }
  require most >= 0, plan.positives * most < pools.size
  claim not can_be_hidden(plan, batch)

  prove every group: List<Size> {
    if hides(plan.words, group, batch) { group.size > plan.positives }
  } by {
    prove every member in group { pools.count(pool => plan.words.has(member, pool)) <= most } by {
      unfold times_in(plan.words, pools, member)
    }

    counting.some_member_has_an_equal_part(
      pools,
      group,
      (member, pool) => plan.words.has(member, pool),
      most,
    )
  }
}
