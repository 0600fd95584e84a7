import ./hiding/plain_hiding
import ./screening { Reading }

type FewBatches = Int where 1 <= it <= 16
type SmallDilution = Int where 1 <= it <= 9
type FewPositives = Int where 0 <= it <= 3

fn plan_for(batches: Int, dilution: Int, positives: Int) -> Plan {
  make_plan(Request { batches, tests: batches, dilution, positives })
}

fn true_readings(plan: Plan, contaminated: [Size]) -> List<Reading> {
  List.filled_by(plan.pool_count, pool => {
    if contaminated.any(batch => plan.words.at(batch).has(u32(pool))) {
      :positive
    } else {
      :negative
    }
  })
}

test "a test for each batch is always enough, and no group hides a batch" (
  batches: FewBatches,
  dilution: SmallDilution,
  positives: FewPositives,
) {
  expect plain_hiding.first_hidden(plan_for(batches, dilution, positives)) is none
}

test "every set of expected positives is found exactly, with no retests" {
  (batches, dilution, positives) = each((40, 20, 1), (40, 5, 1), (20, 6, 2), (25, 5, 3))
  plan = plan_for(batches, dilution, positives)
  for group in plain_hiding.groups(batches, positives) {
    for batch, verdict in screening.interpret(plan, true_readings(plan, group)).verdicts {
      expect if group.has(batch) { verdict is :implicated(_) } else { verdict is :cleared }
    }
  }
}

test "one false negative doesn't clear a contaminated batch that has no pool to itself" {
  (batches, dilution, positives) = each((40, 20, 1), (40, 5, 1), (25, 5, 2))
  plan = plan_for(batches, dilution, positives)
  expect plan.pools.all(members => members.size > 1)
  for group in plain_hiding.groups(batches, positives) {
    truth = true_readings(plan, group)
    for pool, reading in truth {
      if reading != :positive { continue }
      var readings = copy truth
      readings[pool] = :negative
      verdicts = screening.interpret(plan, readings).verdicts
      expect group.all(batch => verdicts[batch] is not :cleared)
    }
  }
}

test "with no positives expected, each batch goes into one pool" {
  expect plan_for(5, 2, 0).pools == [[0, 1], [2, 3], [4]]
}

test "the tests may be exactly enough, but no fewer" {
  request = Request { batches: 20, tests: 6, dilution: 10, positives: 1 }
  expect make_plan(request).pool_count == 6
  expect make_plan(Request { ..request, tests: 5 }) fails :too_few_tests(6, 0)
  expect make_plan(Request { ..request, positives: 19 }) fails :too_few_tests(20, 1)
  expect make_plan(Request { ..request, tests: 2 }) fails :too_few_tests(6, 0)
  expect make_plan(Request { ..request, tests: 1 }) fails :no_room(2)
}

test "a refusal says how many tests would do, and the most positives that the tests do for" {
  (batches, dilution) = each((9, 2), (12, 4), (20, 10), (25, 5), (30, 30), (50, 6))
  sizes = List.filled_by(6, positives => plan_for(batches, dilution, positives).pool_count)
  for positives, needed in sizes {
    for tests in sizes[0]..needed {
      fits = sizes.find_last_where(size => size <= tests) else panic("they do for no positives")
      expect make_plan(Request { batches, tests, dilution, positives }) fails :too_few_tests(
        needed, fits,
      )
    }

    expect make_plan(Request { batches, tests: needed, dilution, positives }).pool_count == needed
  }
}

test "the largest numbers don't overflow" {
  huge = Int.max_value()
  positives = each(0, 1, 2, huge)
  expect make_plan(Request { batches: 7, tests: huge, dilution: huge, positives }).words.count()
    == 7
}
