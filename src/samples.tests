// The helpers that tests share, which build plans, draw screenings and read answers back. The slow
// versions of the rules are in the plain_*.tests files.
import random
import ./plan { Plan }
import ./screening { Reading }
import ./words { Words }

// Each way to end a line in Unicode, and so in some editor.
pub const line_breaks: List<Text> = [
  "\n",
  "\r\n",
  "\r",
  "\u{b}",
  "\u{c}",
  "\u{85}",
  "\u{2028}",
  "\u{2029}",
]

// Returns the words of batches that go into these pools.
pub fn words_of(pools_of: [List<Size>]) -> Words {
  var words = Words.new()
  for pools in pools_of { words.add(Set.of(pools).map(pool => u32(pool))) }
  words
}

// Returns the plan whose batches go into these pools. Its dilution limit rules out none of them.
pub fn plan_of(pools_of: [List<Size>], pool_count: Size, positives: Size = 1) -> Plan {
  Plan.new(words_of(pools_of), pool_count, max(pools_of.size, 1), positives)
}

// Returns each batch's pools.
pub fn pools_by_batch(words: Words) -> List<List<Int>> {
  List.filled_by(words.count(), batch => words.at(batch).map(pool => Int(pool)))
}

// Returns a small plan and results for it, which needn't be consistent. Its pools may be empty,
// hold one batch or be at the dilution limit.
pub fn random_screening(seed: u64) -> (Plan, List<Reading>) {
  var rng = random.new(seed)
  pools: List<Size> = List.filled_by(rng.between(3, 12), pool => pool)
  pools_of = List.filled_by(rng.between(1, 14), _ => rng.sample(pools, rng.between(1, 3)))
  loads = pools.map(pool => pools_of.count(word => word.has(pool)))
  dilution = (loads.max() else panic("there are pools")) + rng.below(2)

  // Some screenings have no negative pools, and others have few positive ones.
  (negative_share, invalid_share) = (rng.below(8), rng.below(4))
  readings = pools.map(_ => {
    draw = rng.below(10)
    if draw < negative_share { return Reading.negative }
    if draw < negative_share + invalid_share { Reading.invalid } else { Reading.positive }
  })

  (Plan.new(words_of(pools_of), pools.size, dilution, rng.below(3)), readings)
}

// Returns the numbers in a list such as "batches 1-3 5".
pub fn numbers_listed(list: Str) -> List<Int> {
  var numbers = List<Int>()
  for field in list.words().list()[1..] {
    (from, to) = field.cut('-')
    first = from.to_int() else panic("not a number")
    last = (to else from).to_int() else panic("not a number")
    for number in first..=last { numbers.push(number) }
  }

  numbers
}

// Returns a plan in which `group` hides one batch, and no group of that size hides any other.
//
// The batches are lines across `weight` rows of `prime` pools, so two of them share at most one
// pool. The hidden one takes its pools from the group's members in turn, so that their overlaps are
// as small as they can be. Whichever batches then share two pools with it get one to themselves.
pub fn plan_that_hides(
  hidden: Size,
  group: [Size],
  batches: Size,
  weight: Size,
  prime: Size,
) -> Plan {
  require group.size < weight <= prime, batches <= prime * prime

  var pools_of: List<List<Size>> = List.filled_by(batches, batch => {
    List.filled_by(weight, row => Size(row * prime + (batch + row * (batch / prime)) % prime))
  })

  word = List.filled_by(weight, row => pools_of[group[row % group.size]][row])
  var pool_count = weight * prime
  for edit pools in pools_of {
    if pools.count(pool => word.has(pool)) < 2 { continue }
    pools.push(pool_count)
    pool_count += 1
  }

  pools_of[hidden] = word
  plan_of(pools_of, pool_count, group.size)
}
