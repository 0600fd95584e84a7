import bitset { BitSet }
import ./plain
import ./screening { Verdict }

expect list_of(:batch, [4]) == "batch 5"
expect list_of(:batch, [0, 1, 2, 4, 6, 7]) == "batches 1-3 5 7-8"
expect list_of(:pool, [1]) == "pool 2"
expect list_of(:pool, [1, 3, 4]) == "pools 2 4-5"

test "a positive pool with no batches is reported" {
  plan = Plan.new(plain.words_of([[0]]), 2, 1, 1)
  expect write(plan, screening.interpret(plan, [:negative, :positive]))
    .starts_with("Contradictions: 1\n  pool 2 is positive, but it holds no batches\nCleared: 1\n")
}

// Returns the batch numbers that a section names, after checking them against its count.
fn listed_under(report: Str, title: Str) -> List<Int> {
  var numbers = List<Int>(), count: Int? = none, is_inside = false
  for line in report.lines() {
    if not line.starts_with(" ") {
      is_inside = line.starts_with("{title}: ")
      if is_inside { count = line.trim_prefix("{title}: ").to_int() }
    } else if is_inside {
      for field in line.trim_prefix("  test each alone:").cut(':').0.words().list()[1..] {
        (from, to) = field.cut('-')
        first = from.to_int() else panic("not a batch number")
        last = (to else from).to_int() else panic("not a batch number")
        for number in first..=last { numbers.push(number) }
      }
    }
  }

  expect count == numbers.size
  numbers
}

test "each batch is listed once, and retested just if it's uncertain" (verdicts: List<Verdict>) {
  plan = Plan.new(plain.words_of(verdicts.map(_ => [0])), 1, verdicts.size + 1, 0)
  report = write(plan, Findings { verdicts, contradictions: BitSet.new() })

  numbers = List.filled_by(verdicts.size, batch => batch + 1)
  uncertain = numbers.filter(n => verdicts[n - 1] is :unresolved | :withdrawn)
  expect listed_under(report, "Cleared") == numbers.filter(n => verdicts[n - 1] is :cleared)
  expect listed_under(report, "Implicated")
    == numbers.filter(n => verdicts[n - 1] is :implicated(_))
  expect listed_under(report, "Uncertain") == uncertain
  expect listed_under(report, "Retests") == uncertain
}
