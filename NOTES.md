# Notes

## Rules that must always hold
1. No pool holds more batches than the dilution limit, in the first plan or in a later round.
2. Every batch is tested, and neither a plan nor a round takes more tests than I have for it.
3. No group of as many positives as I expect, or fewer, can hide another batch.
4. A pool's list has just the batches whose words have its bit, each once and in ascending order.
5. A batch is cleared only by a negative pool that contains it.
6. A positive pool whose members were all cleared is reported as a contradiction, and those
   clearances are withdrawn.
7. If the results are right, no contaminated batch is cleared and no clean batch is implicated,
   however many positives there really are.
8. If at most one result is wrong, `decode` never says to doubt a positive pool that really holds a
   contaminated batch.
9. Every batch is listed exactly once, as cleared, implicated or uncertain, and every uncertain
   batch gets a retest.
10. A new round leaves every old pool's number and members as they were, so earlier results stay true
    of it. It puts every uncertain batch in exactly one new pool, and no cleared batch in any.
11. No new pool of several batches holds every uncleared member of a positive pool that has any.
12. Every batch in a negative pool is either on the release sheet or named to be held back, and never
    both. The sheet has just the cleared batches with a negative pool that `decode` doesn't doubt,
    each once and in ascending order. A batch's line has all the negative pools that hold it, and no
    other pool.

## Other rules
### Plans and rounds
- The same four numbers always give the same plan. Tests that it doesn't need are left unused.
- The planner refuses a request rather than hand out a weaker plan. Its effort is fixed, so it can
  refuse one that has a plan. With 56 tests, 30 to a pool and 2 positives, it refuses 500 batches and
  plans 501.
- When a round is refused, fewer tests than were given may succeed, and more than it names may fail.

### Verdicts and the sheet
- An invalid pool neither clears nor implicates a batch.
- A batch is *alone* in a pool only if the pool holds no other, cleared or not. An *uncleared* batch
  is an implicated or an uncertain one.
- A contradiction withdraws only its own pool's members, and not the others in the negative pools that
  cleared them. Until it's settled, a withdrawn batch is uncertain and never implicated, gets a pool to
  itself in every round, and stops the pools that it's in from implicating any other batch.
- `release` names the batches to hold back before it prints the sheet, so it does so even if the sheet
  can't be written. If standard error can't be written, the sheet and the exit code are the same.

### Options and files
- If an option is given twice, the last one counts.
- A count of batches or pools that's 2^32 or more is refused, as an option or in a plan. There's no
  other limit on size or time.
- The numbers in a plan's or a round's heading, in `plan`'s and `retest`'s refusals and on the release
  sheet have no commas.
- Lines end in LF or CR LF. A file is refused if a comment runs on past any other line break, such as
  a lone CR, since it would swallow what looks like the next line.
- Results that leave a pool out, or list one twice, are refused, and no batch gets a verdict.
- A plan's four settings come first, in order. Its batch lines and its pool lines are each in order,
  and a word has one digit for every four pools, rounded up.
- A plan is refused if its pool lines disagree with its words, if a pool is over the dilution limit,
  or if a batch is in no pool.
- A plan that's written by hand may have an empty pool. If that's positive, it's a contradiction,
  with no advice on what to doubt.
