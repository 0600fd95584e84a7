// A group hides a batch if the OR of the group's words has every bit of that batch's word. If the
// group were contaminated, all of the batch's pools would be positive, whether it's clean or not.
//
// The check enumerates subsets for each batch in turn. It grows a group one member at a time, and
// only passes over the groups that can be seen not to work.
part proofs/hiding

import ./narrow_search { NarrowSearch }
import ./wide_search { holds }
import ./groups { can_be_hidden, hides, times_in }
import ./overlaps
import ../plan { Plan }
import ./wide { Wide }

pub data Hiding { batch: Size, group: List<Size> }

// Returns the first batch that a group of at most `plan.positives` others hides, and such a group.
pub fn find(plan: Plan) -> Hiding? {
  // It misses no batch that can be hidden.
  claim every batch in 0..plan.words.count() {
    if can_be_hidden(plan, batch) { result is some(found) and found.batch <= batch }
  }

  // It raises no false alarm.
  claim if result is some(found) {
    found.group.size <= plan.positives and hides(plan.words, found.group, found.batch)
  }

  if plan.positives == 0 { return none }
  var rivals = Rivals.new(plan.words.count()), narrow = NarrowSearch.new()
  doubtful = overlaps.doubtful_batches(plan)
  for batch in 0..plan.words.count() {
    if not doubtful.has(batch) { continue }
    if group_that_hides(plan, batch, edit rivals, edit narrow) is some(group) {
      return Hiding { batch, group: group.sorted() }
    }
  }

  none
}

// A batch's rivals are the others in its pools. Bit k of a rival's share is set if it's in the k-th
// of those. So however wide the plan's words are, a share nearly always fits in one machine word.
type Rivals {
  batches: List<u32>,  // The first `count` of these.
  count: Size = 0,
  numbers: List<u32>,  // Each batch's place among the rivals, counting from 1, or else 0.
}
  claim numbers_match(@numbers, @batches, @count)

spec fn numbers_match(numbers: [u32], batches: [u32], count: Int) -> Bool {
  count <= batches.size and every batch in 0..numbers.size {
    numbers[batch] == 0 or (numbers[batch] <= count and batches[numbers[batch] - 1] == batch)
  }
}

// The number of a batch's share, or -1 if it isn't a rival.
spec fn Rivals.share_of(self, batch: Int) -> Int { Int(@numbers.get(batch) else 0) - 1 }

fn Rivals.new(batch_count: Size) -> Rivals {
  zeros = List.filled(batch_count, u32(0))
  Rivals { batches: zeros, numbers: zeros }
}

// `rivals` and `narrow` are only space that's reused from one batch to the next.
fn group_that_hides(
  plan: Plan,
  batch: Size,
  edit rivals: Rivals,
  edit narrow: NarrowSearch,
) -> List<Size>? {
  require batch < plan.words.count()
  claim if can_be_hidden(plan, batch) { result is not none }
  claim if result is some(group) {
    group.size <= plan.positives and hides(plan.words, group, batch)
  }

  own_pools = smallest_first(plan, plan.words.at(batch))
  rivals.renumber(plan.pools, batch, own_pools)
  if first_pools_protect(plan, batch, rivals) { return none }
  if own_pools.size <= 64 {
    add_shares(plan.pools, batch, own_pools, rivals, edit narrow)
    proof hiding_is_a_narrow_cover(plan, batch, own_pools, rivals, narrow)
    if not narrow.finds_a_cover(own_pools.size, plan.positives) { return none }
  }

  shares = wide_shares(plan.pools, batch, own_pools, rivals)
  everything = wide.full(own_pools.size)
  everyone: List<Size> = List.filled_by(shares.size, rival => rival)
  proof hiding_is_a_wide_cover(plan, batch, own_pools, rivals, everything, everyone, shares)
  cover = try wide_search.find(everything, plan.positives, everyone, shares, edit narrow)
  group = cover.map(rival => Size(rivals.batches[rival]))
  proof a_cover_hides(plan, batch, own_pools, rivals, shares, cover, group)
  group
}

// Returns true if each rival is in so few of the batch's first pools, up to some point, that no
// group could cover those. That's how every design protects a batch, and a round only adds pools
// after the design's. So however much the retests overlap, no groups need be tried.
fn first_pools_protect(plan: Plan, batch: Size, rivals: Rivals) -> Bool {
  require batch < plan.words.count(), plan.positives >= 1
  claim if result { not can_be_hidden(plan, batch) }

  own_pools = plan.words.at(batch).sorted()
  equal_part = own_pools.size.ceil_div(plan.positives)
  var times_met = List.filled(rivals.count, 0), most = 0
  for at, pool in own_pools {
    // No other batch is in more of the pools so far than has been counted.
    invariant every other: Int {
      other == batch
        or times_in(plan.words, own_pools[..at], other)
          <= (times_met.get(rivals.share_of(other)) else 0)
    }

    members = plan.pools[pool]
    for done, rival in members {
      invariant most >= 0 and every times in times_met { times <= most }
      invariant every other: Int {
        other == batch
          or times_in(plan.words, own_pools[..at], other)
              + Int(any i in 0..done { members[i] == other })
            <= (times_met.get(rivals.share_of(other)) else 0)
      }

      if rival == batch { continue }
      edit times = times_met[rivals.numbers[rival] - 1]
      times += 1
      most = max(most, times)
    }

    if most >= equal_part { return false }
    if most * plan.positives <= at {
      proof groups.small_overlaps_hide_nothing(plan, batch, own_pools[..at + 1], most)
      return true
    }
  }

  false
}

// The smallest pools come first, since they leave the fewest members to choose from.
fn smallest_first(plan: Plan, pools: [u32]) -> List<u32> {
  claim every pool in result { pools.has(pool) }
  claim every pool in pools { result.has(pool) }

  var keys = pools.map(pool => (u64(plan.pools[pool].size) << 32) | pool)
  keys.sort()
  keys.map(key => u32.wrap(key))
}

fn Rivals.renumber(edit self, pools: [List<u32>], batch: Size, own_pools: [u32]) {
  claim every i in 0..@count { @batches[i] != batch }

  for rival in @batches[..@count] { @numbers[rival] = 0 }

  var count: u32 = 0
  for pool in own_pools {
    for rival in pools[pool] {
      if rival == batch { continue }

      // Whether it's new is hard to predict, so there's no branch on that.
      is_new = u32(Int(@numbers[rival] == 0))
      @batches[count] = rival
      count += is_new
      @numbers[rival] += is_new * count
    }
  }

  @count = count
}

// Says that the shares have the bits of the first `end` pools.
spec fn are_added(
  narrow: NarrowSearch,
  pools: [List<u32>],
  batch: Size,
  own_pools: [u32],
  rivals: Rivals,
  end: Int,
) -> Bool {
  end <= own_pools.size and every bit in 0..end {
    own_pools[bit] < pools.size and every rival in pools[own_pools[bit]] {
      rival == batch or narrow.has(rivals.share_of(rival), bit)
    }
  }
}

inline fn add_shares(
  pools: [List<u32>],
  batch: Size,
  own_pools: [u32],
  rivals: Rivals,
  edit narrow: NarrowSearch,
) {
  require own_pools.size <= 64
  claim narrow.is_fresh() and are_added(narrow, pools, batch, own_pools, rivals, own_pools.size)

  narrow.reset(rivals.count)
  for bit, pool in own_pools {
    members = pools[pool]
    for rival in members {
      invariant narrow.is_fresh() and are_added(narrow, pools, batch, own_pools, rivals, bit)

      if rival != batch { narrow.add(rivals.numbers[rival] - 1, bit) }
    }
  }
}

// Says that the shares have the bits of the first `end` pools, and no bit that they shouldn't.
spec fn are_shares(
  shares: [Wide],
  pools: [List<u32>],
  batch: Size,
  own_pools: [u32],
  rivals: Rivals,
  end: Int,
) -> Bool {
  end <= own_pools.size
    and shares.size == rivals.count
    and (every pool in own_pools { pool < pools.size })
    and (every bit in 0..end {
      every rival in pools[own_pools[bit]] {
        rival == batch or holds(shares, rivals.share_of(rival), bit)
      }
    })
    and every share in 0..shares.size {
      every bit in 0..own_pools.size {
        if wide.has(shares[share], bit) { pools[own_pools[bit]].has(rivals.batches[share]) }
      }
    }
}

fn wide_shares(pools: [List<u32>], batch: Size, own_pools: [u32], rivals: Rivals) -> List<Wide> {
  proved require every pool in own_pools { pool < pools.size }
  claim are_shares(result, pools, batch, own_pools, rivals, own_pools.size)

  var shares = List.filled(rivals.count, wide.empty(own_pools.size))
  for bit, pool in own_pools {
    members = pools[pool]
    for at, rival in members {
      invariant are_shares(shares, pools, batch, own_pools, rivals, bit)
      invariant every i in 0..at {
        members[i] == batch or holds(shares, rivals.share_of(members[i]), bit)
      }

      if rival != batch { wide.set(edit shares[rivals.numbers[rival] - 1], bit) }
    }
  }

  shares
}
