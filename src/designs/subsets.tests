import ../samples

// A plain version of the layout, which keeps a set of the subsets so far.
fn plain_layout(batches: Size, pool_count: Size, weight: Size) -> List<List<Size>> {
  require 1 <= weight < pool_count

  var chosen = Set<List<Size>>(), subset: List<Size> = List.filled_by(weight, pool => pool)
  run = copy subset
  runs = Set.of(List.filled_by(pool_count, turn => rotated(run, turn, pool_count)))
  while batches - chosen.size > pool_count {
    advance(edit subset, pool_count)
    if runs.has(subset) or chosen.has(subset) { continue }
    for turn in 0..pool_count { chosen.add(rotated(subset, turn, pool_count)) }
  }

  // Runs are laid end to end. When they come back to where they began, they move on by one pool.
  runs_per_lap = pool_count / pool_count.gcd(weight)
  for i in 0..batches - chosen.size {
    chosen.add(rotated(run, i * weight + i / runs_per_lap, pool_count))
  }

  chosen.keys()
}

fn rotated(subset: [Size], turn: Size, pool_count: Size) -> List<Size> {
  subset.map(pool => Size((pool + turn) % pool_count)).sorted()
}

test "any number of the subsets can be chosen, with even loads" {
  (pool_count, weight, most) = each((4, 2, 6), (6, 3, 20), (7, 3, 35), (8, 4, 70), (9, 3, 84))
  for batches in 1..=most {
    words = Shape { pool_count, weight }.lay_out(batches)
    subsets = samples.pools_by_batch(words).map(pools => pools.map(pool => Size(pool)).sorted())
    expect subsets == plain_layout(batches, pool_count, weight)
    expect subsets.size == batches and Set.of(subsets).size == batches
    expect subsets.all(subset => Set.of(subset).size == weight)
    for pool in 0..pool_count {
      expect subsets.count(subset => subset.has(pool)) <= (batches * weight).ceil_div(pool_count)
    }
  }
}

test "with no dilution to speak of, it meets Sperner's bound" {
  expect design(252, 1000, 252)?.pool_count == 10
  expect design(253, 1000, 253)?.pool_count == 11
}

test "with small pools, each batch goes into two and every pool is full" {
  expect design(500, 10, 500)?.pool_count == 100
}

test "it gives nothing if pooling saves no tests" {
  expect design(500, 2, 500) is none
  expect design(4, 10, 4) is none
}
