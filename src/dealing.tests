fn deal_all(batches: Size, sets: List<List<u32>>, dilution: Dilution, pools: Size) -> List<Size>? {
  pool_of = try Dealer.new(List.filled(batches, true), sets, dilution).deal(pools)
  pool_of.map(pool => pool else panic("every batch was waiting"))
}

test "a batch goes into the emptiest pool, and the lowest on a tie" {
  expect deal_all(5, [], 9, 3) == [0, 1, 2, 0, 1]
}

test "only the waiting batches are dealt" {
  expect Dealer.new([true, false, true], [], 9).deal(2) == [some(0), none, some(1)]
  expect Dealer.new([false], [], 9).deal(0) == [none]
}

test "a pool that a batch would complete a set in is left for the next batch" {
  expect deal_all(5, [[0, 2]], 9, 2) == [0, 1, 1, 0, 0]
}

test "a set with a batch that isn't waiting bars no pool" {
  expect Dealer.new([true, false, true], [[0, 1, 2]], 9).deal(1) == [some(0), none, some(0)]
}

test "a batch has nowhere to go if each pool is full or barred" {
  expect deal_all(1, [], 9, 0) is none
  expect deal_all(5, [], 2, 2) is none
  expect deal_all(3, [[0, 2], [1, 2]], 9, 2) is none
  expect deal_all(4, [[1, 3]], 2, 2) is none
  expect deal_all(4, [[1, 3]], 3, 2) == [0, 1, 0, 0]
}
