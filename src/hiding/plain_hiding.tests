// The enumeration as it was before it was tuned. The fast one has to name the same batch and group.
import bitset { BitSet }
import ../plan { Plan }

// Returns the first batch that a group of at most `plan.positives` others hides, and such a group.
pub fn find(plan: Plan) -> (Size, List<Size>)? {
  pools = plan.pools

  // Bit k of a share is set if that batch is in the k-th pool of the one being checked. So however
  // wide the plan's words are, a share nearly always fits in one machine word.
  var shares = List.filled(plan.words.count(), BitSet.new()), rivals = List<Size>()
  for batch in 0..plan.words.count() {
    // The smallest pools come first, since they leave the fewest members to choose from.
    own_pools = plan.words.at(batch).sorted_by(pool => (pools[pool].size, pool))
    for bit, pool in own_pools {
      for member in pools[pool] {
        if member == batch { continue }
        if shares[member].is_empty() { rivals.push(member) }
        shares[member].add(bit)
      }
    }

    everything = BitSet.new().complement(own_pools.size)
    if cover(everything, plan.positives, rivals, shares) is some(group) {
      return (batch, group.sorted())
    }

    for rival in rivals { shares[rival].clear() }
    rivals.clear()
  }

  none
}

// Returns at most `seats` of the rivals whose shares have all the uncovered bits between them.
fn cover(uncovered: BitSet, seats: Int, rivals: [Size], shares: [BitSet]) -> List<Size>? {
  first = uncovered.first_from(0) else return List<Size>()
  if seats == 0 { return none }

  // Some member has to cover at least an equal part of what's left.
  equal_part = uncovered.count().ceil_div(seats)
  if not rivals.any(rival => shares[rival].count_shared(uncovered) >= equal_part) { return none }

  // Some member has to cover the first bit, so try each rival that does.
  var untried = copy rivals
  while untried.first_where(rival => shares[rival].has(first)) is some(found) {
    member = copy found
    var rest = copy uncovered
    rest.remove_all(shares[member])

    // A rival with nothing in `rest` adds nothing to this member. It needn't be tried in the
    // member's place either, since the member would do at least as well in any group.
    untried.retain(rival => shares[rival].has_any(rest))
    if cover(rest, seats - 1, untried, shares) is some(others) { return others + [member] }
  }

  none
}
