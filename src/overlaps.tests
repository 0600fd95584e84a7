import random
import ./plain

test "both ways find just the batches that overlap another" (seed: u64) {
  var rng = random.new(seed)
  all_pools: List<Size> = List.filled_by(rng.between(8, 60), pool => pool)

  // Batches in pools of their own spread the others over up to three stripes.
  count = rng.between(1, 1100)
  var pools_of: List<List<Size>> = List.filled_by(count, batch => [all_pools.size + batch])
  pooled = Set.of(List.filled_by(rng.below(12), _ => rng.below(count))).keys().sorted()
  for batch in pooled { pools_of[batch] = rng.sample(all_pools, rng.between(1, 8)) }
  plan = Plan.new(plain.words_of(pools_of), all_pools.size + count, 1000, 1)

  overlap = rng.between(2, 4)
  expected = pooled.filter(a => {
    pooled.any(b => a != b and pools_of[a].count(pool => pools_of[b].has(pool)) >= overlap)
  })

  expect by_tallies(plan, overlap).list().map(batch => Int(batch)) == expected
  if overlap == 2 {
    expect by_pairs(plan).list().map(batch => Int(batch)) == expected
  }
}
