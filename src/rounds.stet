// Adds a round of retests to a plan.
part proofs/rounds

import ./dealing { Dealer, all_go_into, is_set_of }
import ./evidence { is_alone_in, tested_alone }
import ./hiding/groups { can_be_hidden }
import ./plan { Plan, goes_into }
import ./planner { TestCount }
import ./screening { Reading, Verdict, reads }

pub type Refusal = nothing_to_retest | too_few_tests(needed: Int)

type Need = no_pool | own_pool | further_pool

table need_of(verdict: Verdict, is_to_confirm: Bool) -> Need {
  :cleared       | _     => :no_pool
  :withdrawn     | _     => :own_pool
  :unresolved    | _     => :further_pool
  :implicated(_) | true  => :own_pool
  :implicated(_) | false => :no_pool
}

pub fn add_round(plan: Plan, readings: [Reading], tests: TestCount, confirm: Bool) -> Plan {
  require readings.size == plan.pool_count
  spec found = screening.interpret(plan, readings).verdicts

  // The old pools stay as they were, and the new ones take no more tests than there are.
  claim if succeeds {
    result.extends(plan) and 1 <= result.pool_count - plan.pool_count <= tests
  }

  // Each batch that's due a retest is in exactly one new pool, and no other batch is in any.
  claim if succeeds {
    every batch, verdict in found {
      (any pool: Int { is_added(plan, result, batch, pool) })
        == is_due(plan, readings, confirm, batch, verdict)
    }
  }

  claim if succeeds {
    every batch: Int, one: Int, other: Int {
      if is_added(plan, result, batch, one) and is_added(plan, result, batch, other) {
        one == other
      }
    }
  }

  // A withdrawn or an implicated batch has its new pool to itself.
  claim if succeeds {
    every a: Int, b: Int, pool: Int {
      if a != b and is_added(plan, result, a, pool) and is_added(plan, result, b, pool) {
        found.get(a) is some(:unresolved)
      }
    }
  }

  // No test of several batches is spent on a result that's known already.
  claim if succeeds {
    every pool in plan.pool_count..result.pool_count {
      not is_foregone(plan, readings, found, result, pool)
    }
  }

  // A plan that passed the check against hiding still does.
  claim if succeeds {
    every batch: Int {
      if can_be_hidden(result, batch) { can_be_hidden(plan, batch) }
    }
  }

  // It never says that there's nothing to retest while a batch is waiting.
  claim (fails Refusal.nothing_to_retest)
    == every batch, verdict in found { not is_due(plan, readings, confirm, batch, verdict) }

  verdicts = screening.interpret(plan, readings).verdicts
  needs = needs_of(plan, readings, verdicts, confirm)
  dealer = Dealer.new(
    needs.map(need => need == :further_pool),
    known_positives(plan, readings, verdicts),
    plan.dilution,
  )

  own_count = needs.count(need => need == :own_pool)
  most = own_count + dealer.waiting_count
  if most == 0 { fail Refusal.nothing_to_retest }

  taken = min(tests, most)
  further = deal_further(dealer, own_count, taken)
    else fail Refusal.too_few_tests(tests_needed(dealer, own_count, tests))

  pool_of = number_pools(needs, own_count, further)
  next = plan.with_pools(taken, pool_of) catch _ {
    panic("a round overfills a pool, or uses one that it doesn't have")
  }

  proof {
    prove every batch: Int, pool: Int {
      is_added(plan, next, batch, pool) == goes_into(pool_of, batch, pool - plan.pool_count)
    }

    prove every batch, added in pool_of {
      if added is some(pool) { is_added(plan, next, batch, plan.pool_count + pool) }
    }

    prove every batch: Int {
      if can_be_hidden(next, batch) { can_be_hidden(plan, batch) }
    } by {
      groups.more_pools_hide_no_more(plan, next, batch)
    }

    prove every pool in plan.pool_count..next.pool_count {
      not is_foregone(plan, readings, verdicts, next, pool)
    } by {
      if next.pools[pool].size > 1 {
        // Two batches share it, so it's one of the further pools.
        dealt = pool - plan.pool_count - own_count
        (a, b) = (next.pools[pool][0], next.pools[pool][1])
        prove a < b and is_added(plan, next, a, pool) and is_added(plan, next, b, pool)
        prove dealt >= 0
        prove every batch: Int {
          next.words.has(batch, pool) == goes_into(further, batch, dealt)
        }

        a_dealt_pool_is_not_foregone(plan, readings, dealer, further, dealt, next, pool)
      }
    }
  }

  next
}

spec fn is_added(plan: Plan, next: Plan, batch: Int, pool: Int) -> Bool {
  pool >= plan.pool_count and next.words.has(batch, pool)
}

spec fn is_due(
  plan: Plan,
  readings: [Reading],
  confirm: Bool,
  batch: Int,
  verdict: Verdict,
) -> Bool {
  match verdict {
    :cleared => false
    :unresolved | :withdrawn => true
    :implicated(_) => confirm and not is_alone_in(plan, readings, batch, :positive)
  }
}

spec fn is_uncleared(verdicts: [Verdict], batch: Int) -> Bool {
  verdicts.get(batch) is not some(:cleared)
}

// Says that the pool has several batches, and every uncleared member of a positive pool with any.
spec fn is_foregone(
  plan: Plan,
  readings: [Reading],
  verdicts: [Verdict],
  next: Plan,
  pool: Int,
) -> Bool {
  opaque
  next.pools.get(pool) is some(held) and held.size > 1 and any positive, members in plan.pools {
    reads(readings, positive, :positive)
      and (any batch in members { is_uncleared(verdicts, batch) })
      and every batch in members {
        if is_uncleared(verdicts, batch) { next.words.has(batch, pool) }
      }
  }
}

fn needs_of(plan: Plan, readings: [Reading], verdicts: [Verdict], confirm: Bool) -> List<Need> {
  claim result.size == verdicts.size
  claim every batch, verdict in verdicts {
    (result[batch] != :no_pool) == is_due(plan, readings, confirm, batch, verdict)
      and (result[batch] == :further_pool) == (verdict is :unresolved)
  }

  confirmed = tested_alone(plan, readings, :positive)
  List.filled_by(verdicts.size, batch => {
    need_of(verdicts[batch], confirm and not confirmed.has(batch))
  })
}

// Returns the uncleared members of each positive pool that has several. A new pool that held them
// all would be known to be positive.
fn known_positives(plan: Plan, readings: [Reading], verdicts: [Verdict]) -> List<List<u32>> {
  claim every set in result { is_set_of(set, plan.words.count()) }
  claim has_sets(result, plan, readings, verdicts, plan.pool_count)

  var sets = List<List<u32>>()
  for pool, members in plan.pools {
    if readings[pool] != :positive { continue }
    uncleared = members.filter(batch => verdicts[batch] != :cleared)
    prove every batch in uncleared { plan.words.has(batch, pool) }
    if uncleared.size > 1 { sets.push(uncleared) }
  }

  sets
}

// Deals to the pools that are left once `own_count` batches each have one to themselves.
fn deal_further(dealer: Dealer, own_count: Size, tests: Int) -> List<Size?>? {
  if tests < own_count { none } else { dealer.deal(tests - own_count) }
}

// A deal can fail with more pools than one that succeeds, so each number is tried in turn. With a
// pool for every batch, it can't fail.
fn tests_needed(dealer: Dealer, own_count: Size, too_few: Int) -> Int {
  claim result > too_few and deal_further(dealer, own_count, result) is not none
  claim every fewer in too_few + 1..result { deal_further(dealer, own_count, fewer) is none }

  var tests = too_few + 1
  while deal_further(dealer, own_count, tests) is none { tests += 1 }

  tests
}

// Returns each batch's place among the new pools. The batches' own pools come first.
fn number_pools(needs: [Need], own_count: Size, further: [Size?]) -> List<Size?> {
  proved require own_count == needs.count(need => need == :own_pool), further.size == needs.size
  claim result.size == needs.size and is_numbered(result, needs, own_count, further, own_count)

  var pool_of = List<Size?>(), next_own: Size = 0
  for batch, need in needs {
    invariant next_own == needs[..batch].count(earlier => earlier == :own_pool)
    invariant pool_of.size == batch and is_numbered(pool_of, needs, own_count, further, next_own)

    if need == :own_pool {
      pool_of.push(next_own)
      next_own += 1
    } else {
      pool_of.push(further[batch].map(pool => Size(own_count + pool)))
    }
  }

  pool_of
}
