// The design for one positive. Different words with the same number of bits can't contain each
// other, so it's enough to choose some that load the pools evenly.
import ../words { Words }

pub data Shape { pool_count: Size, weight: Size }

// Returns the shape of the smallest such layout, if it has fewer pools than `to_beat`.
pub fn design(batches: Size, dilution: Int, to_beat: Size) -> Shape? {
  for pool_count in 3..to_beat {
    var choices = pool_count
    for weight in 2..=pool_count / 2 {
      if (batches * weight).ceil_div(pool_count) > dilution { break }
      choices = choices * (pool_count - weight + 1) / weight
      if choices >= batches { return Shape { pool_count, weight } }
    }
  }

  none
}

// Chooses different subsets of the pools, so that no two loads differ by more than 1.
//
// All the rotations of a subset together load every pool equally, so it takes those a whole family
// at a time. The runs of neighboring pools are kept for last, since any number of them can be even.
pub fn Shape.lay_out(self, batches: Size) -> Words {
  require 1 <= @weight < @pool_count

  run: List<Size> = List.filled_by(@weight, pool => pool)
  var bits = List<u32>(), subset = copy run, left = Int(batches)
  while left > @pool_count {
    advance(edit subset, @pool_count)
    size = family_size(subset, @pool_count) else continue
    for turn in 0..size { add_rotated(edit bits, subset, turn, @pool_count) }
    left -= size
  }

  // Runs are laid end to end. When they come back to where they began, they move on by one pool.
  runs_per_lap = @pool_count / @pool_count.gcd(@weight)
  for i in 0..left {
    add_rotated(edit bits, run, i * @weight + i / runs_per_lap, @pool_count)
  }

  Words.of_weight(bits, @weight)
}

fn add_rotated(edit bits: List<u32>, subset: [Size], turn: Size, pool_count: Size) {
  for pool in subset { bits.push(u32((pool + turn) % pool_count)) }
}

// Returns how many different rotations a subset has, if it's the first of them in dictionary order.
// Of those that have pool 0, that's the one whose gaps come first.
fn family_size(subset: [Size], pool_count: Size) -> Size? {
  if subset[0] != 0 { return none }
  gaps = List.filled_by(subset.size, at => (subset.get(at + 1) else pool_count) - subset[at])
  for start in 1..subset.size {
    turned = gaps[start..] + gaps[..start]
    if turned < gaps { return none }
    if turned == gaps { return subset[start] }
  }

  pool_count
}

// Moves to the next subset of the same size, in dictionary order.
fn advance(edit subset: [Size], pool_count: Size) {
  for at in reverse 0..subset.size {
    if subset[at] < pool_count - subset.size + at {
      subset[at] += 1
      for later in at + 1..subset.size { subset[later] = subset[later - 1] + 1 }
      return
    }
  }

  panic("there are fewer subsets than batches")
}
