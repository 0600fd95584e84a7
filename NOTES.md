# Notes

## Open questions about the spec
None.

## Rules that must always hold
1. No pool holds more batches than the dilution limit.
2. Every batch is tested, and a plan never takes more tests than I have.
3. No group of as many positives as I expect, or fewer, can hide another batch.
4. A batch is cleared only by a negative pool that contains it.
5. A positive pool whose members were all cleared is reported as a contradiction, and those
   clearances are withdrawn.
6. If the results are right, no contaminated batch is cleared and no clean batch is implicated,
   however many positives there really are.
7. Every batch is listed exactly once, as cleared, implicated or uncertain, and every uncertain
   batch gets a retest.
8. A pool's list has just the batches whose words have its bit, each once and in ascending order.
9. A new round leaves every old pool's number and members as they were, so earlier results stay true
   of it.
10. A round takes at most the tests that I have for it, puts every uncertain batch in exactly one new
    pool and no cleared batch in any, and keeps the dilution limit.
11. No new pool of several batches holds every uncleared member of a positive pool that has any.
12. The release sheet has just the cleared batches that have a negative pool which `decode` doesn't
    doubt, in ascending order, and none of them twice.
13. Every pool on a batch's line of the sheet is negative and holds that batch, and none of its negative
    pools is left out.
14. If at most one result is wrong, `decode` never says to doubt a positive pool that really holds a
    contaminated batch.
15. Every batch in a negative pool is either on the sheet or named to be held back, and never both.

## Other rules
- The same four numbers always give the same plan. Tests that it doesn't need are left unused.
- Too few tests is a refusal. The program never hands out a weaker plan than was asked for.
- The planner's effort is fixed, so it can refuse a request that has a plan. With 56 tests, 30 to a
  pool and 2 positives, it refuses 500 batches and plans 501.
- A count of batches or pools that's 2^32 or more is refused, as an option or in a plan. There's no
  other limit on size or time.
- The numbers in a plan's or a round's heading, in `plan`'s and `retest`'s refusals and on the release
  sheet have no commas.
- If an option is given twice, the last one counts.
- `decode` lists every uncertain batch as a retest, however few tests are left. It lists no implicated
  batch: those are retested only by `retest --confirm`.
- A contradiction withdraws only its own pool's members, and not the others in the negative pools
  that cleared them.
- In the verdicts and the rounds, the result that `decode` says to doubt counts like any other until
  it's marked `invalid`. So until then a withdrawn batch gets a pool to itself in every round, and a
  cleared batch that's kept off the sheet gets no retest.
- A batch is *alone* in a pool only if the pool holds no other, cleared or not. An *uncleared* batch
  is an implicated or an uncertain one.
- A refused round names the least number of tests, above those given, for which its steps succeed.
  A smaller number than was given may succeed too, and a larger one than it names may fail.
- A withdrawn batch is uncertain, and never implicated. No other batch is implicated by a pool that
  it shares with one.
- `release` names the batches to hold back before it prints the sheet, so it does so even if the sheet
  can't be written. If standard error can't be written, the sheet and the exit code are the same.
- An invalid pool neither clears nor implicates a batch.
- Results that leave a pool out, or list one twice, are refused, and no batch gets a verdict.
- Lines end in LF or CR LF. A file is refused if a comment runs on past any other line break, such as
  a lone CR, since it would swallow what looks like the next line.
- A plan's four settings come first, in order. Its batch lines and its pool lines are each in order,
  and a word has one digit for every four pools, rounded up.
- A plan is refused if its pool lines disagree with its words.
- `decode`, `retest` and `release` refuse a plan that breaks rule 1 or leaves a batch untested, but
  accept one in which a batch can be hidden, since the verdicts are sound either way.
- A plan that's written by hand may have an empty pool. If that's positive, it's a contradiction,
  with no advice on what to doubt.
