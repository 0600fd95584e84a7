import ../plain

test "it reaches the bound, keeps the limit, and no two batches share two pools" {
  (batches, dilution, positives, fewest) = each(
    (12, 4, 2, 9),  // This is the affine plane of order 3.
    (50, 10, 2, 19),
    (101, 4, 2, 76),
    (100, 5, 3, 80),
  )
  layout = design(batches, dilution, positives, batches) else panic("there's a smaller layout")
  all = plain.pools_by_batch(layout.lay_out())
  expect layout.pool_count == fewest and all.size == batches
  for pool in 0..fewest { expect all.count(pools => pools.has(pool)) <= dilution }
  for batch, own in all {
    expect Set.of(own).size == positives + 1
    for other in all[..batch] { expect own.count(pool => other.has(pool)) <= 1 }
  }
}

// Eleven pools have room for 18 triples by counting, but only 17 exist.
test "it goes on to more pools when the bound can't be reached" {
  expect lower_bound(18, 9, 3) == 11
  expect design(18, 9, 2, 18)?.pool_count == 12
}

test "it gives nothing unless it does better" {
  expect design(12, 4, 2, 9) is none
  expect design(10_000, 10, 2, 10_000) is none
}
