import bitset { BitSet }

test "a wide word is written in full, with its highest pool first" {
  text = write(Plan.new([BitSet.of([0, 63, 64]), BitSet.of([4]), BitSet.of([68])], 69, 1, 0))
  expect text.lines().last_items(3)
    == ["batch 1: 018000000000000001", "batch 2: 000000000000000010", "batch 3: 100000000000000000"]
}
