// Writes the release sheet, which the warehouse ships from, and says which batches to hold back.
import ./doubts { doubted_negatives, is_doubted_negative }
import ./evidence { Evidence, negatives_holding }
import ./plan { Plan, is_ascending }
import ./screening { Findings, Reading, Verdict, interpret, reads }

// A batch is released if it has a line on the sheet. It's held back if it's in a negative pool but
// isn't released, since an earlier sheet may have had it.
pub data Release { sheet: Text, held_back: List<Size> }

pub spec fn text_of(plan: Plan, readings: [Reading], findings: Findings) -> [u8] {
  opaque
  "batch,negative pools\n".bytes + lines(plan, readings, findings.verdicts, findings.verdicts.size)
}

spec fn lines(plan: Plan, readings: [Reading], verdicts: [Verdict], end: Int) -> [u8] {
  released_batches(plan, readings, verdicts, end)
    .flat_map(batch => line(batch, negatives_holding(plan, readings, batch, readings.size)))
}

// Those of the batches before `end` that are released.
spec fn released_batches(plan: Plan, readings: [Reading], verdicts: [Verdict], end: Int) -> [Int] {
  range_list(0, end).filter(batch => is_released(plan, readings, verdicts, batch))
}

// Those that are held back.
pub spec fn held_back_batches(
  plan: Plan,
  readings: [Reading],
  verdicts: [Verdict],
  end: Int,
) -> [Int] {
  range_list(0, end).filter(batch => {
    negatives_holding(plan, readings, batch, readings.size).size > 0
      and not is_released(plan, readings, verdicts, batch)
  })
}

spec fn is_released(plan: Plan, readings: [Reading], verdicts: [Verdict], batch: Int) -> Bool {
  opaque
  verdicts.get(batch) is some(:cleared)
    and any pool in negatives_holding(plan, readings, batch, readings.size) {
      not is_doubted_negative(plan, readings, pool)
    }
}

spec fn line(batch: Int, pools: [Int]) -> [u8] {
  opaque
  "{batch + 1},".bytes + numbers(pools, pools.size) + "\n"
}

spec fn numbers(pools: [Int], end: Int) -> [u8] {
  require 0 <= end <= pools.size
  decreases end

  if end == 0 { return [] }
  if end == 1 { "{pools[0] + 1}" } else { numbers(pools, end - 1) + " {pools[end - 1] + 1}" }
}

pub fn write(plan: Plan, readings: [Reading], findings: Findings) -> Release {
  require readings.size == plan.pool_count, findings.verdicts.size == plan.words.count()
  claim result.sheet.bytes == text_of(plan, readings, findings)
  claim held_back_batches(plan, readings, findings.verdicts, plan.words.count()) == result.held_back

  evidence = Evidence.new(plan, readings)
  doubted = doubted_negatives(evidence)
  var text = "batch,negative pools\n", held_back = List<Size>()
  for batch, verdict in findings.verdicts {
    invariant text.bytes
      == "batch,negative pools\n".bytes + lines(plan, readings, findings.verdicts, batch)
    invariant held_back_batches(plan, readings, findings.verdicts, batch) == held_back

    pools = evidence.negative_pools[batch]
    released = verdict is :cleared and pools.any(pool => not doubted.has(pool))
    prove released == is_released(plan, readings, findings.verdicts, batch)
    if released {
      add_line(edit text, batch, pools)
    } else if not pools.is_empty() {
      held_back.push(batch)
    }
  }

  Release { sheet: text, held_back }
}

// It has no ranges, since a spreadsheet takes "3-4" for a date.
fn add_line(edit text: Text, batch: Size, pools: [Size]) {
  claim text.bytes == (old text).bytes + line(batch, pools)

  text.add("{batch + 1},")
  for at, pool in pools {
    if at > 0 { text.push(' ') }
    text.add("{pool + 1}")
  }

  text.push('\n')
}

pub proof fn each_released_batch_is_listed_once(
  plan: Plan,
  readings: [Reading],
  verdicts: [Verdict],
) {
  spec batches = released_batches(plan, readings, verdicts, verdicts.size)
  claim every batch: Int {
    batches.has(batch) == is_released(plan, readings, verdicts, batch)
  }

  claim is_ascending(batches)
}

// A batch that's in a negative pool is released or held back, and not both. No other is either.
pub proof fn no_batch_is_dropped_in_silence(
  plan: Plan,
  readings: [Reading],
  verdicts: [Verdict],
  batch: Int,
) {
  spec released = released_batches(plan, readings, verdicts, plan.words.count()).has(batch)
  spec held_back = held_back_batches(plan, readings, verdicts, plan.words.count()).has(batch)
  claim not (released and held_back)
  claim (released or held_back) == any pool: Int {
    reads(readings, pool, :negative) and plan.words.has(batch, pool)
  }

  a_line_has_just_the_negative_pools(plan, readings, batch)
}

pub proof fn a_line_has_just_the_negative_pools(plan: Plan, readings: [Reading], batch: Int) {
  spec pools = negatives_holding(plan, readings, batch, readings.size)
  claim every pool: Int {
    pools.has(pool) == (reads(readings, pool, :negative) and plan.words.has(batch, pool))
  }

  claim is_ascending(pools)
}

// Whichever results are wrong, the warehouse never ships all of a positive pool. So it never ships
// a batch that's positive on its own.
pub proof fn a_positive_pool_is_never_shipped_whole(plan: Plan, readings: [Reading], pool: Int) {
  require readings.size == plan.pool_count
  require reads(readings, pool, :positive), plan.pools[pool].size > 0
  claim any batch in plan.pools[pool] {
    not released_batches(plan, readings, interpret(plan, readings).verdicts, plan.words.count())
      .has(batch)
  }

  prove any batch in plan.pools[pool] {
    interpret(plan, readings).verdicts.get(batch) is not some(:cleared)
  }
}
