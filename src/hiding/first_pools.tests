import random
import ../planner { Request }

test "a planned batch's first pools protect it, whatever pools are added" (seed: u64) {
  var rng = random.new(seed)
  (batches, positives) = (rng.between(2, 150), rng.between(1, 6))
  dilution = if rng.below(2) == 0 { batches } else { rng.between(2, 12) }
  var plan = planner.make_plan(Request { batches, tests: batches, dilution, positives })

  // The same batches meet in every round, which is as much as retests can overlap.
  pool_of: List<Size?> = List.filled_by(batches, batch => some(Size(batch / dilution)))
  for _ in 0..rng.below(12) { plan = plan.with_pools(batches.ceil_div(dilution), pool_of) }

  var counters = List.filled(batches, Counter {})
  for batch in 0..batches { expect protect(plan, batch, edit counters) }
}
