import random
import ../samples

// Returns the number of pools and the words, if the search beats `to_beat`.
fn design(batches: Size, dilution: Int, positives: Int, to_beat: Size) -> (Size, Words)? {
  var attempts =
    make_attempts(batches, (edit known) => { _ = known.fewest_pools(dilution, positives, to_beat) })

  pool_count = attempts.fewest_pools(dilution, positives, to_beat)
  expect attempts.wanted is none
  if pool_count < to_beat { (pool_count, attempts.lay_out(pool_count, positives)) } else { none }
}

test "it reaches the bound, keeps the limit, and no two batches share two pools" {
  (batches, dilution, positives, fewest) = each(
    (12, 4, 2, 9),  // This is the affine plane of order 3.
    (50, 10, 2, 19),
    (101, 4, 2, 76),
    (100, 5, 3, 80),
  )
  (pool_count, words) =
    design(batches, dilution, positives, batches) else panic("there's a smaller layout")
  all = samples.pools_by_batch(words)
  expect pool_count == fewest and all.size == batches
  for pool in 0..fewest { expect all.count(pools => pools.has(pool)) <= dilution }
  for batch, own in all {
    expect Set.of(own).size == positives + 1
    for other in all[..batch] { expect own.count(pool => other.has(pool)) <= 1 }
  }
}

// Eleven pools have room for 18 triples by counting, but only 17 exist.
test "it goes on to more pools when the bound can't be reached" {
  expect lower_bound(18, 9, 3) == 11
  expect design(18, 9, 2, 18).map(found => found.0) == 12
}

test "it gives nothing unless it does better" {
  expect design(12, 4, 2, 9) is none
  expect design(10_000, 10, 2, 10_000) is none
}

// Stands in for the search, with outcomes that have nothing to do with the guesses.
fn is_lucky(seed: u64, pool_count: Int) -> Bool { (seed >> (pool_count % 64)) & 1 == 1 }

test "attempts may overlap and finish in any order, however wrong the guesses are" (seed: u64) {
  var rng = random.new(seed)
  (luck, to_beat) = (rng.next(), rng.between(100, 400))
  var low = lower_bound(500, 50, 5), high = to_beat, pool_count = low
  while low < high {
    if is_lucky(luck, pool_count) { high = pool_count } else { low = pool_count + 1 }
    pool_count = (low + high) / 2
  }

  var attempts = Attempts { batches: 500 }, running = List<(Size, Attempt)>()
  loop {
    if running.is_empty() or rng.below(3) > 0 {
      _ = attempts.fewest_pools(50, 4, to_beat)
      if attempts.start_wanted() is some(job) { running.push(job) }
      if running.is_empty() { break }
    } else {
      (number, attempt) = running.remove(rng.below(running.size))
      attempts.outcomes[number].1 = if is_lucky(luck, attempt.pool_count) {
        :found([])
      } else {
        :failed
      }
    }
  }

  expect attempts.fewest_pools(50, 4, to_beat) == high
  for goal in 90..410 {
    expect (attempts.fewest_pools(50, 4, to_beat, goal) <= goal) == (high <= goal)
  }

  expect attempts.wanted is none
}
