# Notes

## Open questions about the spec
- **Should a contradiction also cast doubt on the negative pools behind it?** The spec withdraws the
  clearances of the positive pool's members, and the program withdraws just those. If the wrong
  result was a negative pool, its other members stay cleared.
- **Is an implicated batch retested?** The program lists retests for uncertain batches only.
- **What if the tests are too few to keep every batch from being hidden?** The program refuses, and
  says what would fit. It doesn't hand out a weaker plan than was asked for.

## Rules that must always hold
1. No pool holds more batches than the dilution limit.
2. Every batch is tested, and a plan never takes more tests than I have.
3. No group of as many positives as I expect, or fewer, can hide another batch.
4. A batch is cleared only by a negative pool that contains it.
5. A positive pool whose members were all cleared is reported as a contradiction, and those
   clearances are withdrawn.
6. If the results are right, no contaminated batch is cleared and no clean batch is implicated,
   however many positives there really are.
7. Every batch is listed exactly once, as cleared, implicated or uncertain, and every uncertain
   batch gets a retest.
8. A pool's list has just the batches whose words have its bit, each once and in ascending order.

## Other rules
- The same four numbers always give the same plan. Tests that it doesn't need are left unused.
- A count of batches or pools that's 2^32 or more is refused, as an option or in a plan.
- The retests are listed even if they're more than the tests that are left.
- A withdrawn batch is uncertain, and never implicated. No other batch is implicated by a pool that
  it shares with one.
- An invalid pool neither clears nor implicates a batch.
- Results that leave a pool out, or list one twice, are refused, and no batch gets a verdict.
- Lines end in LF or CR LF. A file is refused if a comment runs on past any other line break, such as
  a lone CR, since it would swallow what looks like the next line.
- A plan's four settings come first, in order. Its batch lines and its pool lines are each in order,
  and a word has one digit for every four pools, rounded up.
- A plan is refused if its pool lines disagree with its words.
- `decode` refuses a plan that breaks rule 1 or leaves a batch untested, but accepts one in which a
  batch can be hidden, since the verdicts are sound either way.
- A plan that's written by hand may have an empty pool. If that's positive, it's a contradiction.
