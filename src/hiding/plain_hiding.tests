// Two slow versions of the check against hiding, which call none of its code. `first_hidden` tries
// every group, straight from the spec. `find` is a plain enumeration that copes with larger plans,
// and the real one has to name the same batch and group.
import bitset { BitSet }
import ../plan { Plan }
import ../samples

pub fn hides(pools_of: [List<Int>], group: [Size], batch: Int) -> Bool {
  not group.has(batch) and pools_of[batch].all(p => group.any(member => pools_of[member].has(p)))
}

// Returns every subset of the batches that has at most `largest` members.
pub fn groups(batches: Size, largest: Int) -> List<List<Size>> {
  var all = [List<Size>()].map(group => copy group)
  for batch in 0..batches {
    all.append(all.filter(group => group.size < largest).map(group => group + [batch]))
  }

  all
}

// Returns the first batch that can be hidden, by trying every group.
pub fn first_hidden(plan: Plan) -> Int? {
  pools_of = samples.pools_by_batch(plan.words)
  candidates = groups(pools_of.size, plan.positives)
  for batch in 0..pools_of.size {
    if candidates.any(group => hides(pools_of, group, batch)) { return batch }
  }

  none
}

// Returns the first batch that a group of at most `plan.positives` others hides, and such a group.
pub fn find(plan: Plan) -> (Size, List<Size>)? {
  pools = plan.pools

  // Bit k of a share is set if that batch is in the k-th pool of the one being checked. So however
  // wide the plan's words are, a share nearly always fits in one machine word.
  var shares = List.filled(plan.words.count(), BitSet.new()), rivals = List<Size>()
  for batch in 0..plan.words.count() {
    // The smallest pools come first, since they leave the fewest members to choose from.
    own_pools = plan.words.at(batch).sorted_by(pool => (pools[pool].size, pool))
    for bit, pool in own_pools {
      for member in pools[pool] {
        if member == batch { continue }
        if shares[member].is_empty() { rivals.push(member) }
        shares[member].add(bit)
      }
    }

    everything = BitSet.new().complement(own_pools.size)
    if cover(everything, plan.positives, rivals, shares) is some(group) {
      return (batch, group.sorted())
    }

    for rival in rivals { shares[rival].clear() }
    rivals.clear()
  }

  none
}

// Returns at most `seats` of the rivals whose shares have all the uncovered bits between them.
fn cover(uncovered: BitSet, seats: Int, rivals: [Size], shares: [BitSet]) -> List<Size>? {
  first = uncovered.first_from(0) else return List<Size>()
  if seats == 0 { return none }

  // Some member has to cover at least an equal part of what's left.
  equal_part = uncovered.count().ceil_div(seats)
  if not rivals.any(rival => shares[rival].count_shared(uncovered) >= equal_part) { return none }

  // Some member has to cover the first bit, so try each rival that does.
  var untried = copy rivals
  while untried.first_where(rival => shares[rival].has(first)) is some(found) {
    member = copy found
    var rest = copy uncovered
    rest.remove_all(shares[member])

    // A rival with nothing in `rest` adds nothing to this member. It needn't be tried in the
    // member's place either, since the member would do at least as well in any group.
    untried.retain(rival => shares[rival].has_any(rest))
    if cover(rest, seats - 1, untried, shares) is some(others) { return others + [member] }
  }

  none
}
