# Notes

## Open questions about the spec
- **Should a contradiction also cast doubt on the negative pools behind it?** The spec withdraws the
  clearances of the positive pool's members, and the program withdraws just those. If the wrong
  result was a negative pool, its other members stay cleared.
- **Is an implicated batch retested?** The program lists retests for uncertain batches only.
- **What if the tests are too few to keep every batch from being hidden?** The program refuses, and
  says what would fit. It doesn't hand out a weaker plan than was asked for.

## Rules that must always hold
1. No pool holds more batches than the dilution limit.
2. Every batch is tested, and a plan never takes more tests than I have.
3. No group of as many positives as I expect, or fewer, can hide another batch.
4. A batch is cleared only by a negative pool that contains it.
5. A positive pool whose members were all cleared is reported as a contradiction, and those
   clearances are withdrawn.
6. If the results are right, no contaminated batch is cleared and no clean batch is implicated,
   however many positives there really are.
7. Every batch is listed exactly once, as cleared, implicated or uncertain, and every uncertain
   batch gets a retest.
