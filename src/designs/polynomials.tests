import ../samples

fn pool_count_for(batches: Size, dilution: Int, positives: Int) -> Size? {
  design(batches, dilution, positives, batches).map(shape => shape.pool_count(batches))
}

test "it reaches the sizes of the classic codes" {
  expect pool_count_for(64, 16, 2) == 20
  expect pool_count_for(125, 25, 2) == 25
  expect pool_count_for(343, 49, 3) == 49
  expect pool_count_for(512, 64, 4) == 72
}

test "a few batches too many are tested alone, and a few too few save a pool" {
  expect pool_count_for(127, 25, 2) == 27
  expect pool_count_for(100, 25, 2) == 24
}

test "it gives nothing if pooling saves no tests" { expect pool_count_for(100, 100, 10) is none }

test "the pools keep the limit, and no two batches share too many" {
  (batches, dilution, positives) = (each(20, 66, 130), each(5, 9, 20), each(2, 3))
  shape = design(batches, dilution, positives, 2 * batches) else panic("there's room for one")
  all = samples.pools_by_batch(shape.lay_out(batches))
  expect all.size == batches
  for pool in 0..shape.pool_count(batches) {
    expect 1 <= all.count(pools => pools.has(pool)) <= dilution
  }

  for batch, own in all {
    for other in all[..batch] {
      expect positives * own.count(pool => other.has(pool)) < own.size
    }
  }
}

fn value_at(point: Int, batch: Size, order: Int, arithmetic: Field) -> Int {
  if batch == 0 { return 0 }
  higher = value_at(point, batch / order, order, arithmetic)
  var sums = List.filled(order, u32(0))
  arithmetic.list_sums(arithmetic.multiply(higher, point), edit sums)
  sums[batch % order]
}

test "each batch goes into the pools for its polynomial's values" {
  order = each(5, 8, 9)
  words = Shape { order, points: 5, leading_run: none, pooled: 700 }.lay_out(700)
  arithmetic = Field.new(order)
  for batch, pools in samples.pools_by_batch(words) {
    expect pools
      == List.filled_by(5, point => point * order + value_at(point, batch, order, arithmetic))
  }
}
