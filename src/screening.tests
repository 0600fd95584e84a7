import random
import ./samples { plan_of }

fn findings_for(pools_of: [List<Size>], readings: [Reading]) -> Findings {
  interpret(plan_of(pools_of, readings.size), readings)
}

// Pools 0 and 1 are the rows, and 2 and 3 the columns.
const grid: List<List<Size>> = [[0, 2], [0, 3], [1, 2], [1, 3]]

test "one positive is found where its row and column cross" {
  findings = findings_for(grid, [:positive, :negative, :negative, :positive])
  expect findings.verdicts == [:cleared, :implicated(0), :cleared, :cleared]
  expect findings.contradictions.is_empty()
}

test "two positives on a diagonal leave the grid unresolved" {
  findings = findings_for(grid, [:positive, :positive, :positive, :positive])
  expect findings.verdicts.all(verdict => verdict == :unresolved)
}

test "an invalid pool neither clears nor implicates" {
  findings = findings_for(grid, [:invalid, :negative, :negative, :invalid])
  expect findings.verdicts == [:cleared, :unresolved, :cleared, :cleared]
}

test "a positive row with no positive column is a contradiction" {
  findings = findings_for(grid, [:positive, :negative, :negative, :negative])
  expect findings.verdicts == [:withdrawn, :withdrawn, :cleared, :cleared]
  expect findings.contradictions.list() == [0]
}

test "a batch isn't implicated by a pool that it shares with a withdrawn one" {
  findings = findings_for([[0, 1, 2], [2]], [:negative, :positive, :positive])
  expect findings.verdicts == [:withdrawn, :unresolved]
}

test "a positive pool with no members is a contradiction" {
  findings = findings_for([[0]], [:negative, :positive])
  expect findings.verdicts == [:cleared] and findings.contradictions.list() == [1]
}

test "it agrees with the spec's words, on any results" (seed: u64) {
  var rng = random.new(seed)

  // These few pools lie in three different machine words.
  used: List<Size> = [0, 1, 62, 63, 64, 65, 128, 129]
  var pools_of = List<List<Size>>(), readings = List.filled(130, Reading.invalid)
  for _ in 0..rng.between(1, 8) { pools_of.push(rng.sample(used, rng.between(1, 3))) }
  for pool in used { readings[pool] = Reading.all[rng.below(5) % 3] }

  batches: List<Size> = List.filled_by(pools_of.size, batch => batch)
  members = List.filled_by(130, pool => batches.filter(batch => pools_of[batch].has(pool)))
  was_cleared = pools_of.map(pools => pools.any(pool => readings[pool] == :negative))
  contradictions = used.filter(pool => {
    readings[pool] == :positive and members[pool].all(batch => was_cleared[batch])
  })

  is_clear = batches.map(b => was_cleared[b] and not contradictions.any(p => members[p].has(b)))
  expected = batches.map(batch => {
    if is_clear[batch] { return Verdict.cleared }
    if was_cleared[batch] { return Verdict.withdrawn }
    for pool in pools_of[batch].sorted() {
      if readings[pool] == :positive and members[pool].count(other => not is_clear[other]) == 1 {
        return Verdict.implicated(pool)
      }
    }

    Verdict.unresolved
  })

  findings = findings_for(pools_of, readings)
  expect findings.verdicts == expected
  expect findings.contradictions.list() == contradictions
}
