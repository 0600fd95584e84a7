part of report

proof fn times_listed(heading: Heading, verdicts: [Verdict], batch: Int, end: Int) {
  require 0 <= batch < verdicts.size, end >= 0
  decreases end
  claim under(heading, verdicts, end).count(listed => listed == batch)
    == Int(batch < end and heading_of(verdicts[batch]) == heading)

  if end > 0 { times_listed(heading, verdicts, batch, end - 1) }
}
