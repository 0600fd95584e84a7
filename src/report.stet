// Words the findings for the technician.
part proofs/report

import bitset { BitSet }
import ./doubts { doubt_about, outweigh_a_positive }
import ./evidence { Evidence, negatives_holding }
import ./plan { Plan }
import ./ranges { list_of, listing }
import ./screening { Findings, Reading, Verdict }

spec type Heading = cleared | implicated | uncertain

spec fn heading_of(verdict: Verdict) -> Heading {
  match verdict {
    :cleared => :cleared
    :implicated(_) => :implicated
    :unresolved | :withdrawn => :uncertain
  }
}

// Those of the batches before `end` that go under this heading.
spec fn under(heading: Heading, verdicts: [Verdict], end: Int) -> [Int] {
  range_list(0, end)
    .filter(batch => verdicts.get(batch) is some(verdict) and heading_of(verdict) == heading)
}

pub proof fn each_batch_is_listed_once(verdicts: [Verdict], batch: Int) {
  require 0 <= batch < verdicts.size
  claim under(:cleared, verdicts, verdicts.size).count(listed => listed == batch)
      + under(:implicated, verdicts, verdicts.size).count(listed => listed == batch)
      + under(:uncertain, verdicts, verdicts.size).count(listed => listed == batch)
    == 1

  prove every heading: Heading {
    under(heading, verdicts, verdicts.size).count(listed => listed == batch)
      == Int(heading_of(verdicts[batch]) == heading)
  } by {
    times_listed(heading, verdicts, batch, verdicts.size)
  }
}

// The whole report. The retests are the uncertain batches.
pub spec fn text_of(plan: Plan, readings: [Reading], findings: Findings) -> [u8] {
  opaque
  verdicts = findings.verdicts
  cleared = under(:cleared, verdicts, verdicts.size)
  implicated = under(:implicated, verdicts, verdicts.size)
  uncertain = under(:uncertain, verdicts, verdicts.size)
  alarms = contradiction_lines(plan, readings, findings.contradictions, plan.pools.size)

  (if alarms.size == 0 { [] } else { section("Contradictions", alarms) })
    + short_section("Cleared", "", cleared)
    + section("Implicated", reasons(implicated, verdicts))
    + section("Uncertain", reasons(uncertain, verdicts))
    + short_section("Retests", "test each alone: ", uncertain)
}

spec fn section(title: [u8], entries: [[u8]]) -> [u8] {
  opaque
  title + ": {entries.size}\n" + entries.flat_map(entry => "  ".bytes + entry + "\n")
}

spec fn short_section(title: [u8], advice: [u8], batches: [Int]) -> [u8] {
  opaque
  title
    + ": {batches.size}\n"
    + if batches.size == 0 { [] } else { "  ".bytes + advice + listing(:batch, batches) + "\n" }
}

spec fn reasons(batches: [Int], verdicts: [Verdict]) -> [[u8]] {
  batches.map(batch => reason(batch, verdicts.get(batch)))
}

spec fn reason(batch: Int, verdict: Verdict?) -> [u8] {
  opaque
  match verdict {
    some(:implicated(pool)) => "batch {batch + 1}: nothing else explains positive pool {pool + 1}"
    some(:unresolved) => "batch {batch + 1}: no pool clears it or singles it out"
    some(:withdrawn) => "batch {batch + 1}: its clearance is withdrawn"
    some(:cleared) | none => ""
  }
}

spec fn contradiction_lines(
  plan: Plan,
  readings: [Reading],
  contradictions: BitSet,
  end: Int,
) -> [[u8]] {
  require 0 <= end <= plan.pools.size
  decreases end

  if end == 0 { return [] }
  (pool, members) = (end - 1, plan.pools[end - 1])
  entry = contradiction_line(pool, members) + doubt_line(plan, readings, pool, members)
  contradiction_lines(plan, readings, contradictions, pool)
    + if contradictions.has(pool) { [entry] } else { [] }
}

spec fn doubt_line(plan: Plan, readings: [Reading], pool: Int, members: [Int]) -> [u8] {
  opaque
  if members.size == 1 {
    "\n    doubt negative ".bytes
      + listing(:pool, negatives_holding(plan, readings, members[0], readings.size))
  } else if outweigh_a_positive(plan, readings, members) {
    "\n    doubt positive pool {pool + 1}"
  } else {
    ""
  }
}

spec fn contradiction_line(pool: Int, members: [Int]) -> [u8] {
  opaque
  if members.size == 0 {
    return "pool {pool + 1} is positive, but it holds no batches"
  }

  "pool {pool + 1} is positive, but negative pools cleared all that it holds: ".bytes
    + listing(:batch, members)
}

pub fn write(plan: Plan, readings: [Reading], findings: Findings) -> Text {
  claim result.bytes == text_of(plan, readings, findings)

  var cleared = List<Size>(), retests = List<Size>()
  var implicated = List<Text>(), uncertain = List<Text>()
  verdicts = findings.verdicts
  cleared.reserve(verdicts.size)
  for batch, verdict in verdicts {
    invariant under(:cleared, verdicts, batch) == cleared
    invariant under(:uncertain, verdicts, batch) == retests
    invariant reasons(under(:implicated, verdicts, batch), verdicts) == implicated
    invariant reasons(under(:uncertain, verdicts, batch), verdicts) == uncertain

    match verdict {
      :cleared => cleared.push(batch)
      :implicated(pool) =>
        implicated.push("batch {batch + 1}: nothing else explains positive pool {pool + 1}")
      :unresolved => {
        uncertain.push("batch {batch + 1}: no pool clears it or singles it out")
        retests.push(batch)
      }
      :withdrawn => {
        uncertain.push("batch {batch + 1}: its clearance is withdrawn")
        retests.push(batch)
      }
    }
  }

  var text = ""
  contradictions = list_contradictions(plan, readings, findings.contradictions)
  if not contradictions.is_empty() { add_section(edit text, "Contradictions", contradictions) }
  add_short_section(edit text, "Cleared", "", cleared)
  add_section(edit text, "Implicated", implicated)
  add_section(edit text, "Uncertain", uncertain)
  add_short_section(edit text, "Retests", "test each alone: ", retests)
  text
}

fn list_contradictions(plan: Plan, readings: [Reading], contradictions: BitSet) -> List<Text> {
  claim contradiction_lines(plan, readings, contradictions, plan.pools.size) == result

  var entries = List<Text>()
  if contradictions.first_from(0) is none { return entries }
  evidence = Evidence.new(plan, readings)
  for pool, members in plan.pools {
    if not contradictions.has(pool) { continue }
    entries.push(contradiction(pool, members) + advice_on(pool, members, evidence))
  }

  entries
}

// This goes on the end of the contradiction's entry, so it isn't counted as one of its own.
fn advice_on(pool: Size, members: [u32], evidence: Evidence) -> Text {
  claim result.bytes == doubt_line(evidence.plan, evidence.readings, pool, members)

  match doubt_about(evidence, members) {
    :negatives(pools) => "\n    doubt negative {list_of(:pool, pools)}"
    :positive => "\n    doubt positive pool {pool + 1}"
    :undecided => ""
  }
}

fn contradiction(pool: Size, members: [u32]) -> Text {
  claim result.bytes == contradiction_line(pool, members)

  if members.is_empty() {
    return "pool {pool + 1} is positive, but it holds no batches"
  }

  held = list_of(:batch, members.map(batch => Size(batch)))
  "pool {pool + 1} is positive, but negative pools cleared all that it holds: {held}"
}

fn add_section(edit text: Text, title: Str, entries: [Text]) {
  claim text.bytes == (old text).bytes + section(title, entries)

  text.add("{title}: {entries.size}\n")
  for entry in entries { text.add("  {entry}\n") }
}

fn add_short_section(edit text: Text, title: Str, advice: Str, batches: [Size]) {
  claim text.bytes == (old text).bytes + short_section(title, advice, batches)

  text.add("{title}: {batches.size}\n")
  if not batches.is_empty() { text.add("  {advice}{list_of(:batch, batches)}\n") }
}
