import random
import ../samples { plan_of }
import ./plain_hiding

test "both ways find just the batches that overlap another" (seed: u64) {
  var rng = random.new(seed)
  all_pools: List<Size> = List.filled_by(rng.between(8, 60), pool => pool)

  // Batches in pools of their own spread the others over up to three stripes.
  count = rng.between(1, 1100)
  var pools_of: List<List<Size>> = List.filled_by(count, batch => [all_pools.size + batch])
  pooled = Set.of(List.filled_by(rng.below(12), _ => rng.below(count))).keys().sorted()
  for batch in pooled { pools_of[batch] = rng.sample(all_pools, rng.between(1, 8)) }
  plan = plan_of(pools_of, all_pools.size + count)

  overlap = rng.between(2, 4)
  expected = pooled.filter(a => {
    pooled.any(b => a != b and pools_of[a].count(pool => pools_of[b].has(pool)) >= overlap)
  })

  expect by_tallies(plan, overlap).list().map(batch => Int(batch)) == expected
  if overlap == 2 {
    expect by_pairs(plan).list().map(batch => Int(batch)) == expected
  }
}

test "a batch that can be hidden is doubtful, and one with a pool to itself isn't" (seed: u64) {
  var rng = random.new(seed)
  all_pools: List<Size> = List.filled_by(rng.between(9, 20), pool => pool)
  (weight, spread) = (rng.between(1, 7), rng.between(1, 3))
  words = samples.words_of(
    List.filled_by(rng.between(1, 9), _ => rng.sample(all_pools, weight + rng.below(spread)))
  )

  pools_of = samples.pools_by_batch(words)
  for positives in 1..=4 {
    plan = Plan.new(words, all_pools.size, 1000, positives)
    doubtful = doubtful_batches(plan)
    groups = plain_hiding.groups(pools_of.size, positives)
    for batch, pools in pools_of {
      if groups.any(group => plain_hiding.hides(pools_of, group, batch)) {
        expect doubtful.has(batch)
      }

      if pools.any(pool => plan.pools[pool].size == 1) { expect not doubtful.has(batch) }
    }
  }
}

// The batch's pools are dealt out to its rivals, which each have one of their own too. The largest
// weights make overlaps of 15 to 17, where the tallies' counters run out.
test "a batch is doubtful just when a rival has an equal part of its pools, or 16" {
  (weight, positives) = (each(2, 3, 4, 5, 6, 7, 30, 31, 32, 33, 34, 48), each(1, 2, 3))
  for rivals in 1..=5 {
    word: List<Size> = List.filled_by(weight, pool => pool)
    var pools_of: List<List<Size>> = [word]
    for rival in 0..rivals {
      pools_of.push(word.filter(pool => pool % rivals == rival) + [Size(weight + rival)])
    }

    largest = weight.ceil_div(rivals)
    is_doubtful = largest * positives >= weight or largest >= 16
    plan = Plan.new(samples.words_of(pools_of), weight + rivals, 2, positives)
    expect doubtful_batches(plan).list() == List.filled(Int(is_doubtful), Size(0))
  }
}

// The first two plans are sparse enough for the pairs, with overlaps of 2 and 3. The others go to
// the tallies.
test "the one batch that's hidden among thousands is the only doubtful one" {
  (batches, weight, prime) = each((3200, 3, 59), (4700, 5, 2309), (1100, 4, 37), (2100, 7, 47))
  (hidden, first, second) = each((0, batches - 1, 700), (512, 511, 3), (batches - 1, 0, 1024))
  plan = samples.plan_that_hides(hidden, [first, second], batches, weight, prime)
  expect doubtful_batches(plan).list() == [hidden]
}
