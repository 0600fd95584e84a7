// Writes the release sheet, which the warehouse ships from.
import ./plan { Plan }
import ./screening { Findings, Reading }

pub fn write(plan: Plan, readings: [Reading], findings: Findings) -> Text {
  require readings.size == plan.pool_count, findings.verdicts.size == plan.words.count()

  negative_pools = screening.negative_pools_by_batch(plan, readings)
  var text = "batch,negative pools\n"
  for batch, verdict in findings.verdicts {
    // A negative pool isn't enough, since a contradiction may have withdrawn the clearance.
    if verdict is :cleared { add_line(edit text, batch, negative_pools[batch]) }
  }

  text
}

// It has no ranges, since a spreadsheet takes "3-4" for a date.
fn add_line(edit text: Text, batch: Size, pools: [Size]) {
  text.add("{batch + 1},")
  for at, pool in pools {
    if at > 0 { text.push(' ') }
    text.add("{pool + 1}")
  }

  text.push('\n')
}
