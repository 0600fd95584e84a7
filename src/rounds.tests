import random
import ./samples
import ./plain_rounds
import ./planner { Request }

fn new_pools(plan: Plan, readings: [Reading], tests: TestCount, confirm: Bool) -> List<List<u32>> {
  next = add_round(plan, readings, tests, confirm)
  expect next.pools[..plan.pool_count] == plan.pools
  copy next.pools[plan.pool_count..]
}

test "a round and its refusals are those of the plain version" (seed: u64, confirm: Bool) {
  (plan, readings) = samples.random_screening(seed)
  by_tests = List.filled_by(plan.words.count() + 2, tests => {
    plain_rounds.new_pools(plan, readings, tests, confirm)
  })

  for tests in 1..by_tests.size {
    match by_tests[tests] {
      some([]) => expect new_pools(plan, readings, tests, confirm) fails :nothing_to_retest
      some(pools) => expect new_pools(plan, readings, tests, confirm) == pools
      none => {
        more = by_tests[tests..].find_where(pools => pools is not none)
          else panic("a test for each batch is enough")
        expect tests_asked_for(plan, readings, tests, confirm) == tests + more
      }
    }
  }
}

fn tests_asked_for(plan: Plan, readings: [Reading], tests: TestCount, confirm: Bool) -> Int? {
  _ = add_round(plan, readings, tests, confirm) catch :too_few_tests(needed) { return needed }
  none
}

test "a refusal asks for more tests than were given, even if fewer would do" {
  plan = Plan.new(samples.words_of([[0], [1], [1, 2, 3], [2], [4], [0, 3, 4]]), 5, 9, 0)
  readings = List.filled(5, Reading.positive)
  expect tests_asked_for(plan, readings, 1, false) == 2
  expect tests_asked_for(plan, readings, 2, false) is none
  expect tests_asked_for(plan, readings, 3, false) == 4
}

test "any number of tests to spare are left unused" {
  plan = Plan.new(samples.words_of([[0], [0]]), 1, Int.max_value(), 0)
  expect new_pools(plan, [:positive], Int.max_value(), true) == [[0], [1]]
}

test "rounds of as few tests as will do end by finding just the contaminated batches" (seed: u64) {
  var rng = random.new(seed)
  batches = rng.between(1, 30)
  is_contaminated = List.filled_by(batches, _ => rng.below(5) == 0)
  var plan =
    planner.make_plan(Request { batches, tests: batches, dilution: 8, positives: rng.below(2) })
  for _ in 0..100 {
    readings = plan.pools.map(members => {
      if members.any(batch => is_contaminated[batch]) { Reading.positive } else { Reading.negative }
    })

    verdicts = screening.interpret(plan, readings).verdicts
    if not verdicts.has(:unresolved) {
      expect verdicts.map(verdict => verdict is :implicated(_)) == is_contaminated
      expect add_round(plan, readings, 1, false) fails :nothing_to_retest
      return
    }

    plan = add_round(plan, readings, tests_asked_for(plan, readings, 1, false) else 1, false)
  }

  panic("the screening doesn't end")
}
