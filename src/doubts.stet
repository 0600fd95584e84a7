// Works out which result to doubt in a contradiction. That changes no verdict, but it can keep a
// cleared batch off the release sheet.
import bitset { BitSet }
import ./plan { Plan }
import ./ranges
import ./screening {
  Reading, interpret, is_alone_in, negative_pools_by_batch, negatives_holding, reads, tested_alone,
}

pub type Doubt =
  | negatives(pools: List<Size>)  // These pools cleared a batch that's positive on its own.
  | positive                      // Each of this pool's batches is negative twice, once on its own.
  | undecided

// What the results say about each batch. It's gathered once, since one batch may be in many
// contradictions.
pub type Evidence {
  negative_pools: List<List<Size>>,
  negative_alone: BitSet,
  positive_alone: BitSet,
  pub readonly plan: ProofOnly<Plan>,
  pub readonly readings: ProofOnly<List<Reading>>,
}
  claim every batch, pools in @negative_pools {
    negatives_holding(@plan, @readings, batch, @readings.size) == pools
  }
  claim every batch: Int {
    @negative_alone.has(batch) == is_alone_in(@plan, @readings, batch, :negative)
      and @positive_alone.has(batch) == is_alone_in(@plan, @readings, batch, :positive)
  }

pub fn Evidence.new(plan: Plan, readings: [Reading]) -> Evidence {
  require readings.size == plan.pool_count
  claim identical(result.plan, plan) and result.readings == readings

  Evidence {
    negative_pools: negative_pools_by_batch(plan, readings),
    negative_alone: tested_alone(plan, readings, :negative),
    positive_alone: tested_alone(plan, readings, :positive),
    plan: proof_only(plan),
    readings: proof_only(readings),
  }
}

// Takes the members of a pool that's a contradiction.
pub fn Evidence.doubt_about(self, members: [u32]) -> Doubt {
  if members.size == 1 { return :negatives(@negative_pools[members[0]]) }

  // Against just one negative result, the positive one is as likely to be right.
  all_clean = members.all(batch => {
    @negative_alone.has(batch)
      and not @positive_alone.has(batch)
      and @negative_pools[batch].size >= 2
  })

  if members.size > 1 and all_clean { :positive } else { :undecided }
}

// Says that there are several batches. Each is alone in a negative pool, isn't alone in a positive
// one, and is in at least two negative pools in all.
pub spec fn outweigh_a_positive(plan: Plan, readings: [Reading], members: [Int]) -> Bool {
  members.size > 1 and every batch in members {
    is_alone_in(plan, readings, batch, :negative)
      and not is_alone_in(plan, readings, batch, :positive)
      and negatives_holding(plan, readings, batch, readings.size).size >= 2
  }
}

pub fn doubted_negatives(plan: Plan, readings: [Reading]) -> BitSet {
  require readings.size == plan.pool_count
  claim every pool: Int {
    result.has(pool) == is_doubted_negative(plan, readings, pool)
  }

  positive_alone = tested_alone(plan, readings, :positive)
  var doubted = BitSet.new()
  for pool, members in plan.pools {
    invariant every p: Int {
      doubted.has(p) == (p < pool and is_doubted_negative(plan, readings, p))
    }

    if readings[pool] == :negative and members.any(batch => positive_alone.has(batch)) {
      doubted.add(pool)
    }
  }

  doubted
}

// Says that the pool is negative, though it holds a batch that's positive on its own.
pub spec fn is_doubted_negative(plan: Plan, readings: [Reading], pool: Int) -> Bool {
  reads(readings, pool, :negative) and any batch in 0..plan.words.count() {
    plan.words.has(batch, pool) and is_alone_in(plan, readings, batch, :positive)
  }
}

// Those are just the negative pools that the advice names, under one contradiction or another.
pub proof fn the_advice_names_each_doubted_negative(plan: Plan, readings: [Reading], pool: Int) {
  require readings.size == plan.pool_count
  claim is_doubted_negative(plan, readings, pool) == any positive, members in plan.pools {
    interpret(plan, readings).contradictions.has(positive)
      and members.size == 1
      and negatives_holding(plan, readings, members[0], readings.size).has(pool)
  }

  prove every batch: Int {
    negatives_holding(plan, readings, batch, readings.size).has(pool)
      == (reads(readings, pool, :negative) and plan.words.has(batch, pool))
  } by {
    ranges.range_has(0, readings.size - 1, pool)
  }

  // A batch that's positive on its own, and in a negative pool too, makes a contradiction.
  prove every positive, members in plan.pools {
    if members.size == 1
        and reads(readings, positive, :positive)
        and reads(readings, pool, :negative)
        and plan.words.has(members[0], pool) {
      interpret(plan, readings).contradictions.has(positive)
    }
  }
}

spec fn holds_any(plan: Plan, pool: Int, batches: [Size]) -> Bool {
  any batch in batches { plan.words.has(batch, pool) }
}

spec fn is_wrong(plan: Plan, readings: [Reading], contaminated: [Size], pool: Int) -> Bool {
  reads(readings, pool, if holds_any(plan, pool, contaminated) { :negative } else { :positive })
}

// If at most one result is wrong, a positive pool that holds a contaminated batch isn't doubted.
pub proof fn a_true_positive_is_not_doubted(
  plan: Plan,
  readings: [Reading],
  contaminated: [Size],
  pool: Int,
) {
  require readings.size == plan.pool_count
  require every one in 0..readings.size {
    every other in 0..one {
      not (is_wrong(plan, readings, contaminated, one)
        and is_wrong(plan, readings, contaminated, other))
    }
  }

  require reads(readings, pool, :positive), holds_any(plan, pool, contaminated)
  claim not outweigh_a_positive(plan, readings, plan.pools[pool])

  // Each negative pool that holds a contaminated batch is wrong.
  prove every batch in contaminated {
    negatives_holding(plan, readings, batch, readings.size).size < 2
  } by {
    missed = negatives_holding(plan, readings, batch, readings.size)
    if missed.size >= 2 {
      prove missed[0] < missed[1]
      prove is_wrong(plan, readings, contaminated, missed[0])
        and is_wrong(plan, readings, contaminated, missed[1])
    }
  }
}
