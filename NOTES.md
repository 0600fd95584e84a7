# Notes

## Open questions about the spec
- **Should a contradiction also cast doubt on the negative pools behind it?** The spec withdraws the
  clearances of the positive pool's members, and the program withdraws just those. If the wrong
  result was a negative pool, its other members stay cleared. With more positives than expected, a
  contaminated batch can be among them. The alternative is to retest those too.
- **Is an implicated batch retested?** The program lists retests for uncertain batches only. So a
  false positive can condemn a clean batch: with 500 batches, 30 to a pool and 2 positives, about one
  false positive in seven does. The alternative is a test for each implicated batch, or a warning when
  more are implicated than were expected.
- **What if the tests are too few to keep every batch from being hidden?** The program refuses, and
  says what would fit. It doesn't hand out a weaker plan than was asked for.
- **How hard should it look before it refuses?** Its search has a fixed effort, so it can refuse a
  request that has a plan. With 56 tests, 30 to a pool and 2 positives, it refuses 500 batches and
  plans 501. A longer search would refuse less often, but more slowly, and could never be sure.
- **Should there be limits on size and time?** There are none below 2^32 batches. A plan's text grows
  as batches times pools, so a million batches at 10 to a pool, for 2 positives, take 75 GB. Refusing
  a hundred million takes 11 s, and `check` takes as long as a dense plan needs. The alternative is to
  refuse counts far above the spec's hundreds, and give up on a check after some time.

## Rules that must always hold
1. No pool holds more batches than the dilution limit.
2. Every batch is tested, and a plan never takes more tests than I have.
3. No group of as many positives as I expect, or fewer, can hide another batch.
4. A batch is cleared only by a negative pool that contains it.
5. A positive pool whose members were all cleared is reported as a contradiction, and those
   clearances are withdrawn.
6. If the results are right, no contaminated batch is cleared and no clean batch is implicated,
   however many positives there really are.
7. Every batch is listed exactly once, as cleared, implicated or uncertain, and every uncertain
   batch gets a retest.
8. A pool's list has just the batches whose words have its bit, each once and in ascending order.

## Other rules
- The same four numbers always give the same plan. Tests that it doesn't need are left unused.
- A count of batches or pools that's 2^32 or more is refused, as an option or in a plan.
- If an option is given twice, the last one counts.
- The retests are listed even if they're more than the tests that are left.
- A withdrawn batch is uncertain, and never implicated. No other batch is implicated by a pool that
  it shares with one.
- An invalid pool neither clears nor implicates a batch.
- Results that leave a pool out, or list one twice, are refused, and no batch gets a verdict.
- Lines end in LF or CR LF. A file is refused if a comment runs on past any other line break, such as
  a lone CR, since it would swallow what looks like the next line.
- A plan's four settings come first, in order. Its batch lines and its pool lines are each in order,
  and a word has one digit for every four pools, rounded up.
- A plan is refused if its pool lines disagree with its words.
- `decode` refuses a plan that breaks rule 1 or leaves a batch untested, but accepts one in which a
  batch can be hidden, since the verdicts are sound either way.
- A plan that's written by hand may have an empty pool. If that's positive, it's a contradiction.
