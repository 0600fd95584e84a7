// Works out what the pools' results say about each batch. Nothing here relies on the number of
// positives that was expected, so the verdicts are still sound when there are more.
import bitset { BitSet }
import ./plan { Plan, Word }

// A pool whose test failed is invalid, and is no evidence either way.
pub type Reading = negative | positive | invalid

pub type Verdict =
  | cleared
  | implicated(pool: Size)  // It's the only member of this positive pool that isn't cleared.
  | unresolved              // It's in no negative pool, but no positive pool singles it out.
  | withdrawn               // It's in a negative pool, but also in a contradiction.

pub data Findings { verdicts: List<Verdict>, contradictions: BitSet }

pub fn interpret(plan: Plan, readings: [Reading]) -> Findings {
  require readings.size == plan.pool_count

  claim result.verdicts.size == plan.words.size
  claim every pool: Int {
    result.contradictions.has(pool) == is_contradiction(plan.words, readings, pool)
  }

  claim every batch, verdict in result.verdicts { is_right(verdict, plan.words, readings, batch) }

  negative = pools_that_read(readings, :negative)
  positive = pools_that_read(readings, :positive)
  contradictions = unexplained(plan.words, negative, positive)

  // A batch whose clearance is withdrawn may be why a pool is positive, so it counts here too.
  is_open = plan.words.map(word => not word.has_any(negative) or word.has_any(contradictions))
  prove every batch, word in plan.words {
    is_open[batch] == not is_cleared(word, plan.words, readings)
  }

  var telling = copy positive
  telling.remove_all(shared_pools(plan.words, is_open))
  prove every batch, word in plan.words {
    every pool: Int {
      if is_open[batch] and word.has(pool) {
        telling.has(pool) == singles_out(plan.words, readings, pool, batch)
      }
    }
  }

  verdicts = plan.words.map(word => verdict_for(word, negative, contradictions, telling))
  Findings { verdicts, contradictions }
}

fn pools_that_read(readings: [Reading], wanted: Reading) -> BitSet {
  claim every pool: Int { result.has(pool) == reads(readings, pool, wanted) }

  var pools = BitSet.new()
  for pool, reading in readings {
    if reading == wanted { pools.add(pool) }
  }

  pools
}

// Returns the positive pools whose members are all in some negative pool.
fn unexplained(words: [Word], negative: BitSet, positive: BitSet) -> BitSet {
  claim every pool: Int {
    result.has(pool)
      == (positive.has(pool)
        and every word in words { not word.has(pool) or word.has_any(negative) })
  }

  var pools = copy positive
  for word in words {
    if not word.has_any(negative) { pools.remove_all(word) }
  }

  pools
}

// Returns the pools that hold two or more open batches, by a two-bit counter for each pool.
fn shared_pools(words: [Word], is_open: [Bool]) -> BitSet {
  require is_open.size == words.size
  claim every pool: Int {
    result.has(pool) == holds_two(words, is_open, pool, words.size)
  }

  var once = BitSet.new(), twice = BitSet.new()
  for batch, word in words {
    // `once` has the pools with an open batch so far, and `twice` those with a second.
    invariant every pool: Int { twice.has(pool) == holds_two(words, is_open, pool, batch) }
    invariant every pool: Int {
      once.has(pool) == any b in 0..batch { holds(words, is_open, pool, b) }
    }

    if not is_open[batch] { continue }
    var again = copy word
    again.retain_all(once)
    twice.add_all(again)
    once.add_all(word)
  }

  twice
}

spec fn holds(words: [Word], is_open: [Bool], pool: Int, batch: Int) -> Bool {
  0 <= batch < min(words.size, is_open.size) and is_open[batch] and words[batch].has(pool)
}

spec fn holds_two(words: [Word], is_open: [Bool], pool: Int, end: Int) -> Bool {
  any b in 0..end {
    holds(words, is_open, pool, b) and any a in 0..b { holds(words, is_open, pool, a) }
  }
}

// `telling` has the positive pools with at most one member that isn't cleared.
fn verdict_for(word: Word, negative: BitSet, contradictions: BitSet, telling: BitSet) -> Verdict {
  if word.has_any(contradictions) { return :withdrawn }
  if word.has_any(negative) { return :cleared }

  var evidence = copy word
  evidence.retain_all(telling)
  if evidence.first_from(0) is some(pool) { :implicated(pool) } else { :unresolved }
}

// The rules, a pool and a batch at a time. The claims above say that the masks agree with them.

spec fn reads(readings: [Reading], pool: Int, reading: Reading) -> Bool {
  0 <= pool < readings.size and readings[pool] == reading
}

spec fn is_in_negative_pool(word: Word, readings: [Reading]) -> Bool {
  any pool: Int { word.has(pool) and reads(readings, pool, :negative) }
}

spec fn is_contradiction(words: [Word], readings: [Reading], pool: Int) -> Bool {
  reads(readings, pool, :positive)
    and every word in words { not word.has(pool) or is_in_negative_pool(word, readings) }
}

spec fn is_withdrawn(word: Word, words: [Word], readings: [Reading]) -> Bool {
  any pool: Int { word.has(pool) and is_contradiction(words, readings, pool) }
}

spec fn is_cleared(word: Word, words: [Word], readings: [Reading]) -> Bool {
  is_in_negative_pool(word, readings) and not is_withdrawn(word, words, readings)
}

spec fn singles_out(words: [Word], readings: [Reading], pool: Int, batch: Int) -> Bool {
  reads(readings, pool, :positive)
    and 0 <= batch < words.size
    and words[batch].has(pool)
    and every other, word in words {
      other == batch or not word.has(pool) or is_cleared(word, words, readings)
    }
}

spec fn is_right(verdict: Verdict, words: [Word], readings: [Reading], batch: Int) -> Bool {
  word = words.get(batch) else return false
  match verdict {
    :cleared => is_cleared(word, words, readings)
    :withdrawn => is_withdrawn(word, words, readings)
    :implicated(pool) =>
      not is_in_negative_pool(word, readings) and singles_out(words, readings, pool, batch)
    :unresolved => not is_in_negative_pool(word, readings)
      and every pool: Int { not singles_out(words, readings, pool, batch) }
  }
}

// Says that each valid pool is positive just when it holds a contaminated batch.
spec fn is_truthful(words: [Word], readings: [Reading], is_contaminated: [Bool]) -> Bool {
  is_contaminated.size == words.size and every pool, reading in readings {
    reading == :invalid
      or (reading == :positive)
        == any batch, word in words { word.has(pool) and is_contaminated[batch] }
  }
}

pub proof fn true_results_never_mislead(plan: Plan, readings: [Reading], is_contaminated: [Bool]) {
  require readings.size == plan.pool_count
  require is_truthful(plan.words, readings, is_contaminated)

  // No contaminated batch is cleared, no clean one is blamed, and there's no false alarm.
  claim every batch, verdict in interpret(plan, readings).verdicts {
    if is_contaminated[batch] { verdict is not :cleared } else { verdict is not :implicated(_) }
  }

  claim every pool: Int { not interpret(plan, readings).contradictions.has(pool) }
}
