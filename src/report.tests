import bitset { BitSet }
import ./samples { plan_of }
import ./screening { Verdict }

fn report_on(pools_of: [List<Size>], readings: [Reading]) -> Text {
  plan = plan_of(pools_of, readings.size)
  write(plan, readings, screening.interpret(plan, readings))
}

test "a positive pool with no batches is reported" {
  expect report_on([[0]], [:negative, :positive])
    .starts_with("Contradictions: 1\n  pool 2 is positive, but it holds no batches\nCleared: 1\n")
}

test "a batch that's positive alone casts doubt on each of its negative pools, in order" {
  report = report_on(
    [[5, 4, 3, 1, 0], [2, 3]],
    [:positive, :negative, :negative, :negative, :negative, :invalid],
  )
  expect report.contains("holds: batch 1\n    doubt negative pools 2 4-5\nCleared: 1\n")
}

test "a positive pool is doubted only once each of its batches is negative twice, once alone" {
  readings: List<Reading> = [:positive, :negative, :negative, :negative]
  expect report_on([[0, 1, 3], [0, 2, 3]], readings).contains("1-2\n    doubt positive pool 1\n")
  expect not report_on([[0, 1, 3], [0, 2, 3], [2]], readings).contains("doubt")
  expect not report_on([[0, 1, 3], [0, 2]], readings).contains("doubt")
  expect not report_on([[0, 1], [0, 2]], readings).contains("doubt")
}

test "each contradiction gets just the advice that the rules give it" (seed: u64) {
  (plan, readings) = samples.random_screening(seed)
  findings = screening.interpret(plan, readings)
  pools: List<Size> = List.filled_by(plan.pool_count, pool => pool)
  negatives = pools.filter(pool => readings[pool] == :negative)
  positives = pools.filter(pool => readings[pool] == :positive)

  var expected = ""
  for pool in findings.contradictions.list() {
    members = plan.pools[pool]
    expected.add("  {contradiction(pool, members)}\n")
    if members is [batch] {
      doubted = negatives.filter(other => plan.pools[other].has(batch))
      expected.add("    doubt negative {list_of(:pool, doubted)}\n")
    } else if members.size >= 2
        and members.all(batch => negatives.any(other => plan.pools[other] == [batch]))
        and members.all(batch => negatives.count(other => plan.pools[other].has(batch)) >= 2)
        and not members.any(batch => positives.any(other => plan.pools[other] == [batch])) {
      expected.add("    doubt positive pool {pool + 1}\n")
    }
  }

  count = findings.contradictions.count()
  title = if count == 0 { "" } else { "Contradictions: {count}\n" }
  expect write(plan, readings, findings).starts_with("{title}{expected}Cleared: ")
}

// Returns the batch numbers that a section names, after checking them against its count.
fn listed_under(report: Str, title: Str) -> List<Int> {
  var numbers = List<Int>(), count: Int? = none, is_inside = false
  for line in report.lines() {
    if not line.starts_with(" ") {
      is_inside = line.starts_with("{title}: ")
      if is_inside { count = line.trim_prefix("{title}: ").to_int() }
    } else if is_inside {
      numbers.append(samples.numbers_listed(line.trim_prefix("  test each alone:").cut(':').0))
    }
  }

  expect count == numbers.size
  numbers
}

test "each batch is listed once, and retested just if it's uncertain" (verdicts: List<Verdict>) {
  plan = plan_of(verdicts.map(_ => [0]), 1, 0)
  report = write(plan, [:invalid], Findings { verdicts, contradictions: BitSet.new() })

  numbers = List.filled_by(verdicts.size, batch => batch + 1)
  uncertain = numbers.filter(n => verdicts[n - 1] is :unresolved | :withdrawn)
  expect listed_under(report, "Cleared") == numbers.filter(n => verdicts[n - 1] is :cleared)
  expect listed_under(report, "Implicated")
    == numbers.filter(n => verdicts[n - 1] is :implicated(_))
  expect listed_under(report, "Uncertain") == uncertain
  expect listed_under(report, "Retests") == uncertain
}
