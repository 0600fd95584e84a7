// A group hides a batch if the OR of the group's words has every bit of that batch's word. If the
// group were contaminated, all of the batch's pools would be positive, whether it's clean or not.
//
// The check enumerates subsets for each batch in turn. It grows a group one member at a time, and
// only passes over the groups that can be seen not to work.
import ./covers { Covers }
import ./first_cover
import ./overlaps
import ./plan { Plan }
import ./wide

pub data Hiding { batch: Size, group: List<Size> }

// Returns the first batch that a group of at most `plan.positives` others hides, and such a group.
pub fn find(plan: Plan) -> Hiding? {
  if plan.positives == 0 { return none }
  var checker = Checker.new(plan)
  for batch in overlaps.doubtful_batches(plan).iter() {
    if checker.group_that_hides(plan, batch) is some(group) {
      return Hiding { batch, group: group.sorted() }
    }
  }

  none
}

// A batch's rivals are the others in its pools. Bit k of a rival's share is set if it's in the k-th
// of those. So however wide the plan's words are, a share nearly always fits in one machine word.
type Checker {
  rivals: List<u32>,  // The first `rival_count` of these.
  rival_count: Size = 0,
  numbers: List<u32>,  // Each batch's place among the rivals, counting from 1, or else 0.
  covers: Covers = Covers.new(),
}

fn Checker.new(plan: Plan) -> Checker {
  zeros = List.filled(plan.words.count(), u32(0))
  Checker { rivals: zeros, numbers: zeros }
}

fn Checker.group_that_hides(edit self, plan: Plan, batch: Size) -> List<Size>? {
  own_pools = smallest_first(plan, plan.words.at(batch))
  @number_rivals(plan, batch, own_pools)
  if own_pools.size <= 64 {
    @covers.reset(@rival_count)
    each_share_bit(plan, batch, own_pools, (rival, bit) => @covers.add(@numbers[rival] - 1, bit))
    if not @covers.exists(own_pools.size, plan.positives) { return none }
  }

  var shares = List.filled(@rival_count, wide.empty(own_pools.size))
  each_share_bit(
    plan,
    batch,
    own_pools,
    (rival, bit) => wide.set(edit shares[@numbers[rival] - 1], bit),
  )
  everything = wide.full(own_pools.size)
  everyone: List<Size> = List.filled_by(shares.size, rival => rival)
  group = try first_cover.find(everything, plan.positives, everyone, shares, edit @covers)
  group.map(rival => Size(@rivals[rival]))
}

// The smallest pools come first, since they leave the fewest members to choose from.
fn smallest_first(plan: Plan, pools: [u32]) -> List<u32> {
  var keys = pools.map(pool => (u64(plan.pools[pool].size) << 32) | pool)
  keys.sort()
  keys.map(key => u32.wrap(key))
}

inline fn each_share_bit(plan: Plan, batch: Size, own_pools: [u32], visit: fn(u32, Size)) {
  for bit, pool in own_pools {
    for member in plan.pools[pool] {
      if member != batch { visit(member, bit) }
    }
  }
}

fn Checker.number_rivals(edit self, plan: Plan, batch: Size, own_pools: [u32]) {
  for rival in @rivals[..@rival_count] { @numbers[rival] = 0 }
  var count: u32 = 0
  each_share_bit(plan, batch, own_pools, (rival, _) => {
    // Whether it's new is hard to predict, so there's no branch on that.
    is_new = u32(Int(@numbers[rival] == 0))
    @rivals[count] = rival
    count += is_new
    @numbers[rival] += is_new * count
  })

  @rival_count = count
}
