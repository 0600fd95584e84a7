// A group hides a batch if the OR of the group's words has every bit of that batch's word. If the
// group were contaminated, all of the batch's pools would be positive, whether it's clean or not.
//
// The check enumerates subsets for each batch in turn, and only passes over the groups that can be
// seen not to work. It has four steps, and each takes the batches that the ones before it left:
//
// 1. overlaps takes the whole plan at once. It passes each batch that has a pool to itself, or that
//    no other overlaps much. That's usually all of a plan with no retests.
// 2. first_pools passes a batch that no other overlaps much in its lowest-numbered pools. That's
//    the rest of any plan that `plan` made and `retest` extended.
// 3. narrow_search tries the groups for a batch that's in at most 64 pools, and passes it if none
//    of them hides it.
// 4. wide_search takes a batch that step 3 couldn't pass, to name its group, and any batch that's
//    in over 64 pools. It has the last word.
part proofs/hiding

import ../plan { Plan }
import ./first_pools
import ./groups { can_be_hidden, hides }
import ./narrow_search { NarrowSearch }
import ./overlaps
import ./wide { Wide }
import ./wide_search { holds }

pub data Hiding { batch: Size, group: List<Size> }

// Returns the first batch that a group of at most `plan.positives` others hides, and such a group.
pub fn find(plan: Plan) -> Hiding? {
  // It misses no batch that can be hidden.
  claim every batch in 0..plan.words.count() {
    if can_be_hidden(plan, batch) { result is some(found) and found.batch <= batch }
  }

  // It raises no false alarm.
  claim if result is some(found) {
    found.group.size <= plan.positives and hides(plan.words, found.group, found.batch)
  }

  if plan.positives == 0 { return none }
  doubtful = overlaps.doubtful_batches(plan)
  if doubtful.first_from(0) is none { return none }

  var rivals = Rivals.new(plan.words.count()), narrow = NarrowSearch.new()
  var counters = List.filled(plan.words.count(), first_pools.Counter {})
  for batch in 0..plan.words.count() {
    if not doubtful.has(batch) or first_pools.protect(plan, batch, edit counters) { continue }
    if group_that_hides(plan, batch, edit rivals, edit narrow) is some(group) {
      return Hiding { batch, group: group.sorted() }
    }
  }

  none
}

// Takes steps 3 and 4. `rivals` and `narrow` are only space that's reused from one batch to the
// next.
fn group_that_hides(
  plan: Plan,
  batch: Size,
  edit rivals: Rivals,
  edit narrow: NarrowSearch,
) -> List<Size>? {
  require batch < plan.words.count()
  claim if can_be_hidden(plan, batch) { result is not none }
  claim if result is some(group) {
    group.size <= plan.positives and hides(plan.words, group, batch)
  }

  own_pools = smallest_first(plan, plan.words.at(batch))
  rivals.renumber(plan.pools, batch, own_pools)
  if own_pools.size <= 64 {
    add_shares(plan.pools, batch, own_pools, rivals, edit narrow)
    proof hiding_is_a_narrow_cover(plan, batch, own_pools, rivals, narrow)
    if not narrow.finds_a_cover(own_pools.size, plan.positives) { return none }
  }

  shares = wide_shares(plan.pools, batch, own_pools, rivals)
  everything = wide.full(own_pools.size)
  everyone: List<Size> = List.filled_by(shares.size, rival => rival)
  proof hiding_is_a_wide_cover(plan, batch, own_pools, rivals, everything, everyone, shares)
  cover = try wide_search.find(everything, plan.positives, everyone, shares, edit narrow)
  group = cover.map(rival => Size(rivals.batches[rival]))
  proof a_cover_hides(plan, batch, own_pools, rivals, shares, cover, group)
  group
}

// The smallest pools come first, since they leave the fewest members to choose from.
fn smallest_first(plan: Plan, pools: [u32]) -> List<u32> {
  claim every pool in result { pools.has(pool) }
  claim every pool in pools { result.has(pool) }

  // A key has the pool's size in its high half, and its number in the low half. So a plain sort of
  // integers, with no size to look up for each comparison, orders them by size and then by number.
  // Breaking ties another way would change which group is named.
  var keys = pools.map(pool => (u64(plan.pools[pool].size) << 32) | pool)
  keys.sort()
  keys.map(key => u32.wrap(key))
}

// A batch's rivals are the others in its pools. Bit k of a rival's share is set if it's in the k-th
// of those. So however wide the plan's words are, a share nearly always fits in one machine word.
type Rivals {
  batches: List<u32>,  // The first `count` of these.
  count: Size = 0,
  numbers: List<u32>,  // Each batch's place among the rivals, counting from 1, or else 0.
}
  claim numbers_match(@numbers, @batches, @count)

spec fn numbers_match(numbers: [u32], batches: [u32], count: Int) -> Bool {
  count <= batches.size and every batch in 0..numbers.size {
    numbers[batch] == 0 or (numbers[batch] <= count and batches[numbers[batch] - 1] == batch)
  }
}

// The number of a batch's share, or -1 if it isn't a rival.
spec fn Rivals.share_of(self, batch: Int) -> Int { Int(@numbers.get(batch) else 0) - 1 }

fn Rivals.new(batch_count: Size) -> Rivals {
  zeros = List.filled(batch_count, u32(0))
  Rivals { batches: zeros, numbers: zeros }
}

fn Rivals.renumber(edit self, pools: [List<u32>], batch: Size, own_pools: [u32]) {
  claim every i in 0..@count { @batches[i] != batch }

  for rival in @batches[..@count] { @numbers[rival] = 0 }

  var count: u32 = 0
  for pool in own_pools {
    for rival in pools[pool] {
      if rival == batch { continue }

      // Whether it's new is hard to predict, so there's no branch on that.
      is_new = u32(Int(@numbers[rival] == 0))
      @batches[count] = rival
      count += is_new
      @numbers[rival] += is_new * count
    }
  }

  @count = count
}

// Says that the shares have the bits of the first `end` pools.
spec fn are_added(
  narrow: NarrowSearch,
  pools: [List<u32>],
  batch: Size,
  own_pools: [u32],
  rivals: Rivals,
  end: Int,
) -> Bool {
  end <= own_pools.size and every bit in 0..end {
    own_pools[bit] < pools.size and every rival in pools[own_pools[bit]] {
      rival == batch or narrow.has(rivals.share_of(rival), bit)
    }
  }
}

inline fn add_shares(
  pools: [List<u32>],
  batch: Size,
  own_pools: [u32],
  rivals: Rivals,
  edit narrow: NarrowSearch,
) {
  require own_pools.size <= 64
  claim narrow.is_fresh() and are_added(narrow, pools, batch, own_pools, rivals, own_pools.size)

  narrow.reset(rivals.count)
  for bit, pool in own_pools {
    members = pools[pool]
    for rival in members {
      // The earlier pools' bits stay in the shares while this one's are added.
      invariant narrow.is_fresh() and are_added(narrow, pools, batch, own_pools, rivals, bit)

      if rival != batch { narrow.add(rivals.numbers[rival] - 1, bit) }
    }
  }
}

// Says that the shares have the bits of the first `end` pools, and no bit that they shouldn't.
spec fn are_shares(
  shares: [Wide],
  pools: [List<u32>],
  batch: Size,
  own_pools: [u32],
  rivals: Rivals,
  end: Int,
) -> Bool {
  end <= own_pools.size
    and shares.size == rivals.count
    and (every pool in own_pools { pool < pools.size })
    and (every bit in 0..end {
      every rival in pools[own_pools[bit]] {
        rival == batch or holds(shares, rivals.share_of(rival), bit)
      }
    })
    and every share in 0..shares.size {
      every bit in 0..own_pools.size {
        if wide.has(shares[share], bit) { pools[own_pools[bit]].has(rivals.batches[share]) }
      }
    }
}

fn wide_shares(pools: [List<u32>], batch: Size, own_pools: [u32], rivals: Rivals) -> List<Wide> {
  proved require every pool in own_pools { pool < pools.size }
  claim are_shares(result, pools, batch, own_pools, rivals, own_pools.size)

  var shares = List.filled(rivals.count, wide.empty(own_pools.size))
  for bit, pool in own_pools {
    members = pools[pool]
    for at, rival in members {
      invariant are_shares(shares, pools, batch, own_pools, rivals, bit)
      invariant every i in 0..at {
        members[i] == batch or holds(shares, rivals.share_of(members[i]), bit)
      }

      if rival != batch { wide.set(edit shares[rivals.numbers[rival] - 1], bit) }
    }
  }

  shares
}
