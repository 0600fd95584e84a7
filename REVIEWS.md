# Reviews

## 2027-01-07, at 9bc24ee
**No bug found.**

### What I tried
- 6,000 random plans, through up to four rounds, with right, wrong and invalid results. `decode`,
  `retest` and `release` matched a separate model, and `check` matched brute force up to 12 batches.
- 11,370 requests to `plan`, of up to 3,000 batches. Every plan kept its limits and read back, every
  refusal's advice worked, and a looser dilution limit never took more tests. A million batches in
  large pools took under 3 s.
- A plan and its results cut short at every byte, and 5,000 small edits to the plan. Each was refused,
  or gave the same sheet.
- Odd text and numbers, files that were doubled or swapped, another round's results, links, pipes, a
  full disk, and the 16 given cases.

### For the owner to decide
README.md or NOTES.md allows each of these, but each could hurt. The worst is first. plan.txt,
plan2.txt and round1.txt are the README's.

1. **A batch can be shipped on nothing but a result that `decode` says to doubt.** Give plan2.txt
   `positive 1 6`, `invalid 4` and `negative 2 3 5 7`. `decode` says `doubt negative pool 2`, yet the
   sheet has the line `2,2`. `release` gives no warning, and its exit code of 1 is the same as for any
   positive. Marking pool 2 invalid takes batch 2 off the sheet, but it may have gone by then. You
   settled that a contradiction withdraws only its own pool's members before there was a sheet. Should
   `release` hold such a batch back, or at least warn of a contradiction on standard error?
2. **One false negative can ship a contaminated batch, with exit code 0.** The README warns of this
   for a batch in only one pool, or more positives than expected. A failed test is a third way. With
   plan.txt, suppose that only batch 1 is contaminated, pool 1 misses it and pool 3's test fails. Then
   `invalid 3`, `negative 1 2 4` releases all six batches, and `retest` says `nothing to retest`.
   Should a batch be retested when a failed test leaves it just one negative pool?
3. **Nothing ties results to their plan.** Any plan with as many pools is accepted. In round1.txt,
   `negative 1 3`, `positive 2` holds back batches 5-8. Make that plan again with `--dilution 5` by
   mistake, and the same results release batch 5. Should the results name their plan?
4. **The sheet leaves out withdrawn batches,** though the ticket asks for every batch that has tested
   negative. This is NOTES.md's open question. I'd keep it so, since otherwise a batch that's positive
   on its own could be shipped.
5. **`check` can take minutes on a plan that `retest` printed.** The README warns only of plans of your
   own. Plan 999 batches with `--dilution 32 --positives 25`, let every seventh be contaminated, and
   run eight rounds of `--tests 32`. `check` then takes 128 s to pass the plan. I saw this only with 20
   or more positives expected, about 100 present and six or more rounds, which is far from the spec's
   "nearly all are clean". A round can't make a batch hideable, so that check isn't needed. Is the time
   acceptable?
