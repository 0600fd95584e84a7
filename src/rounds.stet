// Adds a round of retests to a plan.
import ./dealing { Dealer }
import ./plan { Plan }
import ./planner { TestCount }
import ./screening { Reading, Verdict }

pub type Refusal = nothing_to_retest | too_few_tests(needed: Int)

type Need = no_pool | own_pool | further_pool

table need_of(verdict: Verdict, is_to_confirm: Bool) -> Need {
  :cleared       | _     => :no_pool
  :withdrawn     | _     => :own_pool
  :unresolved    | _     => :further_pool
  :implicated(_) | true  => :own_pool
  :implicated(_) | false => :no_pool
}

pub fn add_round(plan: Plan, readings: [Reading], tests: TestCount, confirm: Bool) -> Plan {
  require readings.size == plan.pool_count

  verdicts = screening.interpret(plan, readings).verdicts
  needs = needs_of(plan, readings, verdicts, confirm)
  dealer = Dealer.new(
    needs.map(need => need == :further_pool),
    known_positives(plan, readings, verdicts),
    plan.dilution,
  )

  own_count = needs.count(need => need == :own_pool)
  most = own_count + dealer.waiting_count
  if most == 0 { fail Refusal.nothing_to_retest }

  taken = min(tests, most)
  further = deal_further(dealer, own_count, taken)
    else fail Refusal.too_few_tests(tests_needed(dealer, own_count, tests))

  plan.with_pools(taken, number_pools(needs, own_count, further)) catch _ {
    panic("a round overfills a pool, or uses one that it doesn't have")
  }
}

fn needs_of(plan: Plan, readings: [Reading], verdicts: [Verdict], confirm: Bool) -> List<Need> {
  confirmed = screening.tested_alone(plan, readings, :positive)
  List.filled_by(verdicts.size, batch => {
    need_of(verdicts[batch], confirm and not confirmed.has(batch))
  })
}

// Returns the uncleared members of each positive pool that has several. A new pool that held them
// all would be known to be positive.
fn known_positives(plan: Plan, readings: [Reading], verdicts: [Verdict]) -> List<List<u32>> {
  var sets = List<List<u32>>()
  for pool, members in plan.pools {
    if readings[pool] != :positive { continue }
    uncleared = members.filter(batch => verdicts[batch] != :cleared)
    if uncleared.size > 1 { sets.push(uncleared) }
  }

  sets
}

// Deals to the pools that are left once `own_count` batches each have one to themselves.
fn deal_further(dealer: Dealer, own_count: Size, tests: Int) -> List<Size?>? {
  if tests < own_count { none } else { dealer.deal(tests - own_count) }
}

// A deal can fail with more pools than one that succeeds, so each number is tried in turn. With a
// pool for every batch, it can't fail.
fn tests_needed(dealer: Dealer, own_count: Size, too_few: Int) -> Int {
  var tests = too_few + 1
  while deal_further(dealer, own_count, tests) is none { tests += 1 }

  tests
}

// Returns each batch's place among the new pools. The batches' own pools come first.
fn number_pools(needs: [Need], own_count: Size, further: [Size?]) -> List<Size?> {
  var pool_of = List<Size?>(), next_own: Size = 0
  for batch, need in needs {
    if need == :own_pool {
      pool_of.push(next_own)
      next_own += 1
    } else {
      pool_of.push(further[batch].map(pool => Size(own_count + pool)))
    }
  }

  pool_of
}
