import random
import ../samples { plan_of }
import ./plain_hiding

test "in a grid, one batch hides nothing, but two on a diagonal do" {
  grid: List<List<Size>> = [[0, 2], [0, 3], [1, 2], [1, 3]]
  expect find(plan_of(grid, 4, 1)) is none
  expect find(plan_of(grid, 4, 2)) == Hiding { batch: 0, group: [1, 2] }
}

test "batches with the same word hide each other, unless no positives are expected" {
  expect find(plan_of([[0], [0]], 1, 1)) == Hiding { batch: 0, group: [1] }
  expect find(plan_of([[0], [0]], 1, 0)) is none
}

test "a batch with a pool to itself can't be hidden" {
  expect find(plan_of([[0, 1], [0, 2], [0, 3]], 4, 1_000_000)) is none
}

test "the largest share isn't always part of the group" {
  plan = plan_of([[0, 1, 2, 3, 4, 5], [0, 1, 3, 4, 6], [0, 1, 2, 7], [3, 4, 5, 8]], 9, 2)
  expect find(plan) == Hiding { batch: 0, group: [2, 3] }
}

test "a batch may be in more than 64 pools" {
  var pools_of = List<List<Size>>()
  pools_of.push(List.filled_by(70, pool => pool))
  for pool in 0..70 { pools_of.push([pool, 70 + pool]) }
  expect find(plan_of(pools_of, 140, 69)) is none
  expect find(plan_of(pools_of, 140, 70))?.group.size == 70
}

test "it agrees with trying every group" (seed: u64) {
  var rng = random.new(seed)
  all_pools: List<Size> = List.filled_by(rng.between(6, 16), pool => pool)
  weight = rng.between(2, 5)
  var pools_of = List<List<Size>>()
  for _ in 0..rng.between(1, 9) { pools_of.push(rng.sample(all_pools, weight + rng.below(2))) }

  for positives in 0..=4 {
    plan = plan_of(pools_of, all_pools.size, positives)
    found = find(plan)
    expect found?.batch == plain_hiding.first_hidden(plan)
    if found is some(hiding) {
      expect hiding.group.size <= positives
      expect plain_hiding.hides(samples.pools_by_batch(plan.words), hiding.group, hiding.batch)
    }
  }
}

fn expect_same_as_plain(plan: Plan) {
  expect find(plan).map(found => (found.batch, found.group)) == plain_hiding.find(plan)
}

test "it names the batch and the group that the plain enumeration does" (seed: u64) {
  var rng = random.new(seed)
  all_pools: List<Size> = List.filled_by(rng.between(10, 60), pool => pool)
  (weight, spread) = (rng.between(2, 12), rng.between(1, 4))
  var pools_of = List<List<Size>>()
  for _ in 0..rng.between(2, 50) {
    pools_of.push(rng.sample(all_pools, weight + rng.below(spread)))
  }

  for positives in 1..=6 {
    expect_same_as_plain(plan_of(pools_of, all_pools.size, positives))
  }
}

test "it does so with words of about 64 pools, and with over 512 rivals" {
  (batches, pool_count, weight, positives) =
    each((14, 100, 63, 3), (14, 110, 63, 4), (14, 150, 64, 6), (700, 40, 9, 2))
  var rng = random.new(batches)
  all_pools: List<Size> = List.filled_by(pool_count, pool => pool)
  pools_of = List.filled_by(batches, _ => rng.sample(all_pools, weight + rng.below(4)))
  expect_same_as_plain(plan_of(pools_of, pool_count, positives))
}

test "it does so with words of several limbs" (seed: u64) {
  var rng = random.new(seed)
  all_pools: List<Size> = List.filled_by(rng.between(140, 220), pool => pool)
  pools_of = List.filled_by(rng.between(2, 9), _ => rng.sample(all_pools, rng.between(60, 135)))
  expect_same_as_plain(plan_of(pools_of, all_pools.size, rng.between(1, 7)))
}

test "it finds the one batch that's hidden among thousands" {
  (batches, weight, prime) = each((4200, 4, 67), (2100, 9, 47))
  hidden = each(0, 511, 512, batches - 1)
  plan = samples.plan_that_hides(hidden, [1, 1023, batches - 2], batches, weight, prime)
  found = find(plan) else panic("the hidden batch is missed")
  expect found.batch == hidden and found.group.size <= 3
  expect plain_hiding.hides(samples.pools_by_batch(plan.words), found.group, hidden)
}
