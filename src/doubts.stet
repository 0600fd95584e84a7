// Works out which result to doubt in a contradiction. That changes no verdict, but it can keep a
// cleared batch off the release sheet.
import bitset { BitSet }
import ./evidence { Evidence, is_alone_in, negatives_holding }
import ./plan { Plan }
import ./ranges
import ./screening { Reading, interpret, reads }

pub type Doubt =
  | negatives(pools: List<Size>)  // These pools cleared a batch that's positive on its own.
  | positive                      // Each of this pool's batches is negative twice, once on its own.
  | undecided

// Takes the members of a pool that's a contradiction.
pub fn doubt_about(evidence: Evidence, members: [u32]) -> Doubt {
  if members.size == 1 { return :negatives(evidence.negative_pools[members[0]]) }

  // Against just one negative result, the positive one is as likely to be right.
  all_clean = members.all(batch => {
    evidence.negative_alone.has(batch)
      and not evidence.positive_alone.has(batch)
      and evidence.negative_pools[batch].size >= 2
  })

  if members.size > 1 and all_clean { :positive } else { :undecided }
}

// Says that there are several batches. Each is alone in a negative pool, isn't alone in a positive
// one, and is in at least two negative pools in all.
pub spec fn outweigh_a_positive(plan: Plan, readings: [Reading], members: [Int]) -> Bool {
  members.size > 1 and every batch in members {
    is_alone_in(plan, readings, batch, :negative)
      and not is_alone_in(plan, readings, batch, :positive)
      and negatives_holding(plan, readings, batch, readings.size).size >= 2
  }
}

// Returns all the negative pools that `doubt_about` names. It only names any for a pool of one
// batch, so it's asked once for each batch that's positive on its own.
pub fn doubted_negatives(evidence: Evidence) -> BitSet {
  claim every pool: Int {
    result.has(pool) == is_doubted_negative(evidence.plan, evidence.readings, pool)
  }

  var doubted = BitSet.new()
  for batch in 0..evidence.negative_pools.size {
    invariant every pool: Int { doubted.has(pool) == is_named(evidence, batch, pool) }

    if not evidence.positive_alone.has(batch) { continue }
    :negatives(pools) = doubt_about(evidence, [u32(batch)])
      else panic("a pool of one batch always casts doubt on its negative pools")
    for at, pool in pools {
      invariant every p: Int {
        doubted.has(p) == (is_named(evidence, batch, p) or any i in 0..at { pools[i] == p })
      }

      doubted.add(pool)
    }
  }

  prove every pool: Int {
    every batch, pools in evidence.negative_pools {
      (any named in pools { named == pool })
        == (reads(evidence.readings, pool, :negative) and evidence.plan.words.has(batch, pool))
    }
  } by {
    ranges.range_has(0, evidence.readings.size - 1, pool)
  }

  doubted
}

// Says that it's a negative pool of one of the batches before `end` that are positive on their own.
spec fn is_named(evidence: Evidence, end: Int, pool: Int) -> Bool {
  any batch, pools in evidence.negative_pools {
    batch < end and evidence.positive_alone.has(batch) and any named in pools { named == pool }
  }
}

// Says that the pool is negative, though it holds a batch that's positive on its own.
pub spec fn is_doubted_negative(plan: Plan, readings: [Reading], pool: Int) -> Bool {
  reads(readings, pool, :negative) and any batch in 0..plan.words.count() {
    plan.words.has(batch, pool) and is_alone_in(plan, readings, batch, :positive)
  }
}

// Those are just the negative pools that the advice names, under one contradiction or another.
pub proof fn the_advice_names_each_doubted_negative(plan: Plan, readings: [Reading], pool: Int) {
  require readings.size == plan.pool_count
  claim is_doubted_negative(plan, readings, pool) == any positive, members in plan.pools {
    interpret(plan, readings).contradictions.has(positive)
      and members.size == 1
      and negatives_holding(plan, readings, members[0], readings.size).has(pool)
  }

  prove every batch: Int {
    negatives_holding(plan, readings, batch, readings.size).has(pool)
      == (reads(readings, pool, :negative) and plan.words.has(batch, pool))
  } by {
    ranges.range_has(0, readings.size - 1, pool)
  }

  // A batch that's positive on its own, and in a negative pool too, makes a contradiction.
  prove every positive, members in plan.pools {
    if members.size == 1
        and reads(readings, positive, :positive)
        and reads(readings, pool, :negative)
        and plan.words.has(members[0], pool) {
      interpret(plan, readings).contradictions.has(positive)
    }
  }
}

spec fn holds_any(plan: Plan, pool: Int, batches: [Size]) -> Bool {
  any batch in batches { plan.words.has(batch, pool) }
}

spec fn is_wrong(plan: Plan, readings: [Reading], contaminated: [Size], pool: Int) -> Bool {
  reads(readings, pool, if holds_any(plan, pool, contaminated) { :negative } else { :positive })
}

// If at most one result is wrong, a positive pool that holds a contaminated batch isn't doubted.
pub proof fn a_true_positive_is_not_doubted(
  plan: Plan,
  readings: [Reading],
  contaminated: [Size],
  pool: Int,
) {
  require readings.size == plan.pool_count
  require every one in 0..readings.size {
    every other in 0..one {
      not (is_wrong(plan, readings, contaminated, one)
        and is_wrong(plan, readings, contaminated, other))
    }
  }

  require reads(readings, pool, :positive), holds_any(plan, pool, contaminated)
  claim not outweigh_a_positive(plan, readings, plan.pools[pool])

  // Each negative pool that holds a contaminated batch is wrong.
  prove every batch in contaminated {
    negatives_holding(plan, readings, batch, readings.size).size < 2
  } by {
    missed = negatives_holding(plan, readings, batch, readings.size)
    if missed.size >= 2 {
      prove missed[0] < missed[1]
      prove is_wrong(plan, readings, contaminated, missed[0])
        and is_wrong(plan, readings, contaminated, missed[1])
    }
  }
}
