// The design for one positive. Different words with the same number of bits can't contain each
// other, so it's enough to choose some that load the pools evenly.
import ./layout { Layout }

// Returns the smallest such layout, if it has fewer pools than `to_beat`.
pub fn design(batches: Size, dilution: Int, to_beat: Size) -> Layout? {
  for pool_count in 3..to_beat {
    var choices = pool_count
    for weight in 2..=pool_count / 2 {
      if (batches * weight).ceil_div(pool_count) > dilution { break }
      choices = choices * (pool_count - weight + 1) / weight
      if choices >= batches { return balanced(batches, pool_count, weight) }
    }
  }

  none
}

// Chooses different subsets of the pools, so that no two loads differ by more than 1.
//
// All the rotations of a subset together load every pool equally, so it takes those a whole family
// at a time. The runs of neighboring pools are kept for last, since any number of them can be even.
fn balanced(batches: Size, pool_count: Size, weight: Size) -> Layout {
  require 1 <= weight < pool_count

  var chosen = Set<List<Size>>(), subset: List<Size> = List.filled_by(weight, pool => pool)
  run = copy subset
  runs = Set.of(List.filled_by(pool_count, turn => rotated(run, turn, pool_count)))
  while batches - chosen.size > pool_count {
    advance(edit subset, pool_count)
    if runs.has(subset) or chosen.has(subset) { continue }
    for turn in 0..pool_count { chosen.add(rotated(subset, turn, pool_count)) }
  }

  // Runs are laid end to end. When they come back to where they began, they move on by one pool.
  runs_per_lap = pool_count / pool_count.gcd(weight)
  for i in 0..batches - chosen.size {
    chosen.add(rotated(run, i * weight + i / runs_per_lap, pool_count))
  }

  Layout { pool_count, pools_by_batch: chosen.keys() }
}

fn rotated(subset: [Size], turn: Size, pool_count: Size) -> List<Size> {
  subset.map(pool => Size((pool + turn) % pool_count)).sorted()
}

// Moves to the next subset of the same size, in dictionary order.
fn advance(edit subset: [Size], pool_count: Size) {
  for at in reverse 0..subset.size {
    if subset[at] < pool_count - subset.size + at {
      subset[at] += 1
      for later in at + 1..subset.size { subset[later] = subset[later - 1] + 1 }
      return
    }
  }

  panic("there are fewer subsets than batches")
}
