// Words the findings for the technician.
import ./plan { Plan }
import ./screening { Findings }

pub fn write(plan: Plan, findings: Findings) -> Text {
  var cleared = List<Size>(), retests = List<Size>()
  var implicated = List<Text>(), uncertain = List<Text>()
  cleared.reserve(findings.verdicts.size)
  for batch, verdict in findings.verdicts {
    match verdict {
      :cleared => cleared.push(batch)
      :implicated(pool) =>
        implicated.push("batch {batch + 1}: nothing else explains positive pool {pool + 1}")
      :unresolved => {
        uncertain.push("batch {batch + 1}: no pool clears it or singles it out")
        retests.push(batch)
      }
      :withdrawn => {
        uncertain.push("batch {batch + 1}: its clearance is withdrawn")
        retests.push(batch)
      }
    }
  }

  var text = ""
  contradictions = findings.contradictions.list().map(pool => contradiction(pool, plan.pools[pool]))
  if not contradictions.is_empty() { add_section(edit text, "Contradictions", contradictions) }

  text.add("Cleared: {cleared.size}\n")
  if not cleared.is_empty() { text.add("  {batch_list(cleared)}\n") }
  add_section(edit text, "Implicated", implicated)
  add_section(edit text, "Uncertain", uncertain)
  text.add("Retests: {retests.size}\n")
  if not retests.is_empty() { text.add("  test each alone: {batch_list(retests)}\n") }
  text
}

fn contradiction(pool: Size, members: [u32]) -> Text {
  if members.is_empty() {
    return "pool {pool + 1} is positive, but it holds no batches"
  }

  held = batch_list(members.map(batch => Size(batch)))
  "pool {pool + 1} is positive, but negative pools cleared all that it holds: {held}"
}

fn add_section(edit text: Text, title: Str, entries: [Text]) {
  text.add("{title}: {entries.size}\n")
  for entry in entries { text.add("  {entry}\n") }
}

// Names batches that are in ascending order, as in "batches 1-3 5".
pub fn batch_list(batches: [Size]) -> Text {
  var text = if batches.size == 1 { "batch" } else { "batches" }
  for at, batch in batches {
    starts_run = at == 0 or batches[at - 1] != batch - 1
    ends_run = at == batches.size - 1 or batches[at + 1] != batch + 1
    if starts_run { text.add(" {batch + 1}") } else if ends_run { text.add("-{batch + 1}") }
  }

  text
}
