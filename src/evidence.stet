// What the results say about each batch, beyond its verdict: which negative pools hold it, and how
// it tested on its own. The advice, the release sheet and the retests go by these facts.
import bitset { BitSet }
import ./plan { Plan }
import ./screening { Reading, reads }

// It's gathered once for the whole plan, since one batch may be in many contradictions.
pub type Evidence {
  pub readonly negative_pools: List<List<Size>>,
  pub readonly negative_alone: BitSet,
  pub readonly positive_alone: BitSet,
  pub readonly plan: ProofOnly<Plan>,
  pub readonly readings: ProofOnly<List<Reading>>,
}
  claim @negative_pools.size == @plan.words.count()
  claim every batch, pools in @negative_pools {
    negatives_holding(@plan, @readings, batch, @readings.size) == pools
  }
  claim every batch: Int {
    @negative_alone.has(batch) == is_alone_in(@plan, @readings, batch, :negative)
      and @positive_alone.has(batch) == is_alone_in(@plan, @readings, batch, :positive)
  }

pub fn Evidence.new(plan: Plan, readings: [Reading]) -> Evidence {
  require readings.size == plan.pool_count
  claim identical(result.plan, plan) and result.readings == readings

  Evidence {
    negative_pools: negative_pools_by_batch(plan, readings),
    negative_alone: tested_alone(plan, readings, :negative),
    positive_alone: tested_alone(plan, readings, :positive),
    plan: proof_only(plan),
    readings: proof_only(readings),
  }
}

// Returns the batches that have a pool to themselves with this reading.
pub fn tested_alone(plan: Plan, readings: [Reading], wanted: Reading) -> BitSet {
  require readings.size == plan.pool_count
  claim every batch: Int {
    result.has(batch) == is_alone_in(plan, readings, batch, wanted)
  }

  var batches = BitSet.new()
  for pool, members in plan.pools {
    if members.size == 1 and readings[pool] == wanted { batches.add(members[0]) }
  }

  batches
}

fn negative_pools_by_batch(plan: Plan, readings: [Reading]) -> List<List<Size>> {
  require readings.size == plan.pool_count
  claim result.size == plan.words.count()
  claim every batch, pools in result {
    negatives_holding(plan, readings, batch, readings.size) == pools
  }

  var found = List.filled(plan.words.count(), List<Size>())
  for pool, members in plan.pools {
    invariant every b, pools in found { negatives_holding(plan, readings, b, pool) == pools }

    if readings[pool] != :negative { continue }
    for at, batch in members {
      invariant every b, pools in found {
        negatives_holding(plan, readings, b, pool)
            + (if any i in 0..at { members[i] == b } { [pool] } else { [] })
          == pools
      }

      found[batch].push(pool)
    }
  }

  found
}

pub spec fn is_alone_in(plan: Plan, readings: [Reading], batch: Int, reading: Reading) -> Bool {
  any pool, members in plan.pools {
    members.size == 1 and members[0] == batch and reads(readings, pool, reading)
  }
}

// The negative pools before `end` that hold the batch, in ascending order.
pub spec fn negatives_holding(plan: Plan, readings: [Reading], batch: Int, end: Int) -> [Int] {
  range_list(0, end)
    .filter(pool => reads(readings, pool, :negative) and plan.words.has(batch, pool))
}
