import ./samples { plan_of }
import ./report

fn sheet_for(pools_of: [List<Size>], readings: [Reading]) -> Text {
  plan = plan_of(pools_of, readings.size)
  write(plan, readings, screening.interpret(plan, readings)).sheet
}

test "a batch's negative pools are in order, whatever the order of its word" {
  expect sheet_for([[4, 0, 3, 2], [1]], [:negative, :positive, :invalid, :negative, :negative])
    == "batch,negative pools\n1,1 4 5\n"
}

test "a batch whose clearance is withdrawn is left off, but not the others in its negative pool" {
  expect sheet_for([[0, 1], [0], [0, 1]], [:negative, :positive]) == "batch,negative pools\n2,1\n"
}

test "those others are left off too if that pool is doubted, and they have no other" {
  expect sheet_for([[0, 1], [0]], [:negative, :positive]) == "batch,negative pools\n"
}

test "a positive pool with no batches keeps none off the sheet" {
  expect sheet_for([[0]], [:negative, :positive]) == "batch,negative pools\n1,1\n"
}

test "a batch's number has no commas" {
  expect sheet_for(List.filled(1000, [0]), [:negative]).ends_with("\n999,1\n1000,1\n")
}

// Returns the numbers of the negative pools that decode's report says to doubt.
fn doubted_in_report(plan: Plan, readings: [Reading]) -> List<Int> {
  report.write(plan, readings, screening.interpret(plan, readings))
    .lines()
    .filter_map(text => text.strip_prefix("    doubt negative "))
    .flat_map(list => samples.numbers_listed(list))
}

test "it has just the cleared batches with a negative pool that the report doesn't doubt" (
  seed: u64,
) {
  (plan, readings) = samples.random_screening(seed)
  pools_of = samples.pools_by_batch(plan.words)
  negatives = pools_of.map(pools => pools.sorted().filter(pool => readings[pool] == :negative))
  doubted = doubted_in_report(plan, readings)

  var expected = "batch,negative pools\n"
  for batch, pools in pools_of {
    is_withdrawn = pools.any(pool => {
      readings[pool] == :positive and plan.pools[pool].all(member => negatives[member].size > 0)
    })

    if negatives[batch].all(pool => doubted.has(pool + 1)) or is_withdrawn { continue }
    expected.add("{batch + 1},{negatives[batch].map(pool => "{pool + 1}").join(" ")}\n")
  }

  expect write(plan, readings, screening.interpret(plan, readings)).sheet == expected
}
