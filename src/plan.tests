import bitset { BitSet }
import ./samples

fn words_of(masks: [u64]) -> Words {
  samples.words_of(masks.map(mask => BitSet.of_words([mask]).list()))
}

test "a pool's members are the batches whose words have its bit" {
  plan = Plan.new(words_of([0b011, 0b110, 0b010]), 4, 3, 1)
  expect plan.pools == [[0], [0, 1, 2], [1], []]
}

test "a word may be wider than 64 bits" {
  pools = Plan.new(samples.words_of([[63, 64], [64, 199]]), 200, 2, 1).pools
  expect pools[63] == [0] and pools[64] == [0, 1] and pools[199] == [1]
}

test "each flaw is named" {
  expect Plan.new(words_of([0b01, 0b00]), 2, 2, 1) fails :untested(1)
  expect Plan.new(words_of([0b001, 0b101]), 2, 2, 1) fails :no_such_pool(1, 2)
  expect Plan.new(samples.words_of([[3, 0, 2]]), 2, 2, 1) fails :no_such_pool(0, 2)
  expect Plan.new(Words.of_weight([0, 1, 2, 1, 0, 1], 3), 3, 3, 1) fails :repeated(1, 1)
  expect Plan.new(words_of([0b11, 0b10, 0b10]), 2, 2, 1) fails :overfull(1, 3)
}

type Mask = u64 where it < 32
type SmallDilution = Int where 1 <= it <= 6

test "a plan is accepted exactly when it keeps the rules" (
  masks: List<Mask>,
  dilution: SmallDilution,
) {
  var keeps_rules = masks.all(mask => 0 < mask < 16)
  for pool in 0..4 {
    if masks.count(mask => (mask >> pool) & 1 == 1) > dilution { keeps_rules = false }
  }

  var is_accepted = true
  _ = Plan.new(words_of(masks), 4, dilution, 1) catch _ { is_accepted = false }
  expect is_accepted == keeps_rules
}
