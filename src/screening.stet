// Works out what the pools' results say about each batch. Nothing here relies on the number of
// positives that was expected, so the verdicts are still sound when there are more.
import bitset { BitSet }
import ./hiding/groups { can_be_hidden }
import ./plan { Plan }
import ./words { Word, Words, has_bit }

// A pool whose test failed is invalid, and is no evidence either way.
pub type Reading = negative | positive | invalid

pub type Verdict =
  | cleared
  | implicated(pool: Size)  // It's the only member of this positive pool that isn't cleared.
  | unresolved              // It's in no negative pool, but no positive pool singles it out.
  | withdrawn               // It's in a negative pool, but also in a contradiction.

pub data Findings { verdicts: List<Verdict>, contradictions: BitSet }

pub fn Findings.is_all_clear(self) -> Bool {
  @contradictions.first_from(0) is none and @verdicts.all(verdict => verdict is :cleared)
}

pub fn interpret(plan: Plan, readings: [Reading]) -> Findings {
  require readings.size == plan.pool_count

  claim result.verdicts.size == plan.words.count()
  claim every pool: Int {
    result.contradictions.has(pool) == is_contradiction(plan.words, readings, pool)
  }

  claim every batch, verdict in result.verdicts { is_right(verdict, plan.words, readings, batch) }

  words = plan.words
  negative = pools_that_read(readings, :negative)
  positive = pools_that_read(readings, :positive)

  // A suspect is a batch that's in no negative pool.
  is_suspect = List.filled_by(words.count(), batch => not touches(words.at(batch), negative))
  contradictions = unexplained(words, is_suspect, positive)

  // Without these two steps, the next one takes the prover's longest search.
  proof {
    prove every batch in 0..words.count() {
      is_suspect[batch] == not is_in_negative_pool(words, readings, batch)
    }

    prove every pool: Int {
      contradictions.has(pool) == is_contradiction(words, readings, pool)
    }
  }

  // A batch whose clearance is withdrawn may be why a pool is positive, so it counts here too.
  has_contradiction = contradictions.first_from(0) is not none
  is_open = List.filled_by(words.count(), batch => {
    is_suspect[batch] or (has_contradiction and touches(words.at(batch), contradictions))
  })

  prove every batch in 0..words.count() { is_open[batch] == not is_cleared(words, readings, batch) }

  var telling = copy positive
  telling.remove_all(shared_pools(words, is_open))
  prove every batch in 0..words.count() {
    every pool: Int {
      if is_open[batch] and words.has(batch, pool) {
        telling.has(pool) == singles_out(words, readings, pool, batch)
      }
    }
  }

  verdicts = List.filled_by(words.count(), batch => {
    if not is_open[batch] { return Verdict.cleared }
    if is_suspect[batch] { verdict_on_suspect(words.at(batch), telling) } else { Verdict.withdrawn }
  })

  Findings { verdicts, contradictions }
}

inline fn touches(word: Word, pools: BitSet) -> Bool { word.any(pool => pools.has(pool)) }

fn pools_that_read(readings: [Reading], wanted: Reading) -> BitSet {
  claim every pool: Int { result.has(pool) == reads(readings, pool, wanted) }

  var pools = BitSet.new()
  for pool, reading in readings {
    if reading == wanted { pools.add(pool) }
  }

  pools
}

// Returns the positive pools that hold no suspect.
fn unexplained(words: Words, is_suspect: [Bool], positive: BitSet) -> BitSet {
  require is_suspect.size == words.count()
  claim every pool: Int {
    result.has(pool)
      == (positive.has(pool)
        and every b in 0..words.count() { not holds(words, is_suspect, pool, b) })
  }

  var pools = copy positive
  for batch in 0..words.count() {
    if not is_suspect[batch] { continue }
    for pool in words.at(batch) { pools.remove(pool) }
  }

  pools
}

// Returns the pools that hold two or more open batches, by a two-bit counter for each pool.
fn shared_pools(words: Words, is_open: [Bool]) -> BitSet {
  require is_open.size == words.count()
  claim every pool: Int {
    result.has(pool) == holds_two(words, is_open, pool, words.count())
  }

  var once = BitSet.new(), twice = BitSet.new()
  for batch in 0..words.count() {
    // `once` has the pools with an open batch so far, and `twice` those with a second.
    invariant every pool: Int { twice.has(pool) == holds_two(words, is_open, pool, batch) }
    invariant every pool: Int {
      once.has(pool) == any b in 0..batch { holds(words, is_open, pool, b) }
    }

    if is_open[batch] { count_in(words.at(batch), edit once, edit twice) }
  }

  twice
}

fn count_in(word: Word, edit once: BitSet, edit twice: BitSet) {
  claim every pool: Int {
    once.has(pool) == ((old once).has(pool) or has_bit(word, pool))
  }

  claim every pool: Int {
    twice.has(pool) == ((old twice).has(pool) or ((old once).has(pool) and has_bit(word, pool)))
  }

  for pool in word {
    if once.has(pool) { twice.add(pool) }
  }

  for pool in word { once.add(pool) }
}

spec fn holds(words: Words, is_counted: [Bool], pool: Int, batch: Int) -> Bool {
  0 <= batch < is_counted.size and is_counted[batch] and words.has(batch, pool)
}

spec fn holds_two(words: Words, is_open: [Bool], pool: Int, end: Int) -> Bool {
  any b in 0..end {
    holds(words, is_open, pool, b) and any a in 0..b { holds(words, is_open, pool, a) }
  }
}

// `telling` has the positive pools with at most one member that isn't cleared.
fn verdict_on_suspect(word: Word, telling: BitSet) -> Verdict {
  claim result is :implicated(_) | :unresolved
  claim if result is :implicated(pool) { has_bit(word, pool) and telling.has(pool) }
  claim if result is :unresolved {
    every pool in word { not telling.has(pool) }
  }

  evidence = word.filter(pool => telling.has(pool))
  if evidence.min() is some(pool) { :implicated(pool) } else { :unresolved }
}

// The rules, a pool and a batch at a time. The claims above say that the masks agree with them.

pub spec fn reads(readings: [Reading], pool: Int, reading: Reading) -> Bool {
  0 <= pool < readings.size and readings[pool] == reading
}

spec fn is_in_negative_pool(words: Words, readings: [Reading], batch: Int) -> Bool {
  any pool: Int { words.has(batch, pool) and reads(readings, pool, :negative) }
}

spec fn is_contradiction(words: Words, readings: [Reading], pool: Int) -> Bool {
  reads(readings, pool, :positive) and every batch in 0..words.count() {
    not words.has(batch, pool) or is_in_negative_pool(words, readings, batch)
  }
}

spec fn is_withdrawn(words: Words, readings: [Reading], batch: Int) -> Bool {
  any pool: Int {
    words.has(batch, pool) and is_contradiction(words, readings, pool)
  }
}

spec fn is_cleared(words: Words, readings: [Reading], batch: Int) -> Bool {
  is_in_negative_pool(words, readings, batch) and not is_withdrawn(words, readings, batch)
}

pub spec fn singles_out(words: Words, readings: [Reading], pool: Int, batch: Int) -> Bool {
  reads(readings, pool, :positive) and words.has(batch, pool) and every other in 0..words.count() {
    other == batch or not words.has(other, pool) or is_cleared(words, readings, other)
  }
}

spec fn is_right(verdict: Verdict, words: Words, readings: [Reading], batch: Int) -> Bool {
  match verdict {
    :cleared => is_cleared(words, readings, batch)
    :withdrawn => is_withdrawn(words, readings, batch)
    :implicated(pool) =>
      not is_in_negative_pool(words, readings, batch) and singles_out(words, readings, pool, batch)
    :unresolved => not is_in_negative_pool(words, readings, batch)
      and every pool: Int { not singles_out(words, readings, pool, batch) }
  }
}

// Says that each valid pool is positive just when it holds a contaminated batch.
spec fn is_truthful(words: Words, readings: [Reading], is_contaminated: [Bool]) -> Bool {
  is_contaminated.size == words.count() and every pool, reading in readings {
    reading == :invalid
      or (reading == :positive)
        == any batch in 0..words.count() { words.has(batch, pool) and is_contaminated[batch] }
  }
}

pub proof fn true_results_never_mislead(plan: Plan, readings: [Reading], is_contaminated: [Bool]) {
  require readings.size == plan.pool_count
  require is_truthful(plan.words, readings, is_contaminated)

  // No contaminated batch is cleared, no clean one is blamed, and there's no false alarm.
  claim every batch, verdict in interpret(plan, readings).verdicts {
    if is_contaminated[batch] { verdict is not :cleared } else { verdict is not :implicated(_) }
  }

  claim every pool: Int { not interpret(plan, readings).contradictions.has(pool) }
}

// This is what the check against hiding is for.
pub proof fn expected_positives_need_no_retests(
  plan: Plan,
  readings: [Reading],
  contaminated: List<Size>,
) {
  require every batch in 0..plan.words.count() { not can_be_hidden(plan, batch) }
  require contaminated.size <= plan.positives
  require readings.size == plan.pool_count,
    every pool, reading in readings {
      reading
        == if any batch in contaminated { plan.words.has(batch, pool) } {
          :positive
        } else {
          :negative
        }
    }

  // Each contaminated batch is implicated, and each of the others is cleared.
  claim every batch, verdict in interpret(plan, readings).verdicts {
    if contaminated.has(batch) { verdict is :implicated(_) } else { verdict is :cleared }
  }

  words = plan.words

  // Each positive pool holds a contaminated batch, which no pool clears.
  prove every batch in contaminated { not is_in_negative_pool(words, readings, batch) }
  prove every pool: Int { not is_contradiction(words, readings, pool) }

  // A clean batch isn't hidden, so one of its pools is negative.
  prove every batch in 0..words.count() {
    if not contaminated.has(batch) { is_in_negative_pool(words, readings, batch) }
  } by {
    groups.a_pool_is_left_free(plan, contaminated, batch)
  }

  // Nor do the other contaminated batches hide one, so one of its pools has none of them.
  prove every batch in 0..words.count() {
    if contaminated.has(batch) {
      any pool in words.at(batch) { singles_out(words, readings, pool, batch) }
    }
  } by {
    others = contaminated.filter(other => other != batch)
    groups.a_pool_is_left_free(plan, others, batch)
  }
}

// Says that no pool is positive, and that every batch is in a negative one.
pub spec fn all_test_negative(plan: Plan, readings: [Reading]) -> Bool {
  opaque
  (every reading in readings { reading != :positive })
    and every batch in 0..plan.words.count() { is_in_negative_pool(plan.words, readings, batch) }
}

pub proof fn all_clear_means_no_positive(plan: Plan, readings: [Reading]) {
  require readings.size == plan.pool_count
  claim interpret(plan, readings).is_all_clear() == all_test_negative(plan, readings)

  (findings, words) = (interpret(plan, readings), plan.words)
  if findings.is_all_clear() {
    prove every batch in 0..words.count() { is_in_negative_pool(words, readings, batch) }
  }
}
