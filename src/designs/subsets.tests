test "any number of the subsets can be chosen, with even loads" {
  (pool_count, weight, most) = each((4, 2, 6), (6, 3, 20), (7, 3, 35), (8, 4, 70), (9, 3, 84))
  for batches in 1..=most {
    subsets = balanced(batches, pool_count, weight).pools_by_batch
    expect subsets.size == batches and Set.of(subsets).size == batches
    expect subsets.all(subset => Set.of(subset).size == weight)
    for pool in 0..pool_count {
      expect subsets.count(subset => subset.has(pool)) <= (batches * weight).ceil_div(pool_count)
    }
  }
}

test "with no dilution to speak of, it meets Sperner's bound" {
  expect design(252, 1000, 252)?.pool_count == 10
  expect design(253, 1000, 253)?.pool_count == 11
}

test "with small pools, each batch goes into two and every pool is full" {
  expect design(500, 10, 500)?.pool_count == 100
}

test "it gives nothing if pooling saves no tests" {
  expect design(500, 2, 500) is none
  expect design(4, 10, 4) is none
}
