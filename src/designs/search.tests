import ./plain_search
import ./roomy_search { RoomySearch }

fn expect_same_trades(batches: Size, pool_count: Size, weight: Size, effort: Int) {
  var fast = Search.new(batches, pool_count, weight)
  var plain = plain_search.Search.new(batches, pool_count, weight)
  var roomy = RoomySearch.new(batches, pool_count, weight)
  is_untangled = plain.untangle(effort)
  expect fast.untangle(effort) == is_untangled and roomy.untangle(effort) == is_untangled
  expect fast.places == plain.places and fast.clashes == plain.clashes
  expect roomy.places == plain.places and roomy.clashes == plain.clashes
}

test "both make the plain search's trades, wherever the effort runs out" (seed: u64) {
  var rng = random.new(seed)
  weight = rng.between(2, 11)
  pool_count = rng.between(weight, 20 * weight)
  expect_same_trades(rng.between(1, 200), pool_count, weight, rng.below(100_000))
}

test "both make the plain search's trades in long searches, and at the edges of rows" {
  (batches, pool_count, weight) = each(
    (18, 11, 3),
    (64, 21, 3),
    (128, 64, 5),
    (193, 65, 5),
    (400, 257, 9),
    (70, 2048, 45),
    (65, 46, 45),
  )
  expect_same_trades(batches, pool_count, weight, 2_000_000)
}

test "the count of clashes stays exact as batches trade places" (effort: u16) {
  var search = Search.new(10, 7, 3)
  _ = search.untangle(effort)

  all = search.places.chunks(3).map(pools => pools.map(pool => Int(pool)))
  var clashes = 0
  for a in 0..7 {
    for b in 0..a {
      clashes += max(all.count(pools => pools.has(a) and pools.has(b)) - 1, 0)
    }
  }

  expect search.clashes == clashes
  expect all.all(pools => Set.of(pools).size == 3)
}
