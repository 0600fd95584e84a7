# Reviews
The owner has decided all nine points below. Points 1, 5, 6 and 7 are fixed. The others stay as they
are, and README.md says so.

## 2027-01-07, at 9bc24ee
**No bug found.**

### What I tried
- 6,000 random plans, through up to four rounds, with right, wrong and invalid results. `decode`,
  `retest` and `release` matched a separate model, and `check` matched brute force up to 12 batches.
- 11,370 requests to `plan`, of up to 3,000 batches. Every plan kept its limits and read back, every
  refusal's advice worked, and a looser dilution limit never took more tests. A million batches in
  large pools took under 3 s.
- A plan and its results cut short at every byte, and 5,000 small edits to the plan. Each was refused,
  or gave the same sheet.
- Odd text and numbers, files that were doubled or swapped, another round's results, links, pipes, a
  full disk, and the 16 given cases.

### For the owner to decide
README.md or NOTES.md allows each of these, but each could hurt. The worst is first. plan.txt,
plan2.txt and round1.txt are the README's.

1. **A batch can be shipped on nothing but a result that `decode` says to doubt.** Give plan2.txt
   `positive 1 6`, `invalid 4` and `negative 2 3 5 7`. `decode` says `doubt negative pool 2`, yet the
   sheet has the line `2,2`. `release` gives no warning, and its exit code of 1 is the same as for any
   positive. Marking pool 2 invalid takes batch 2 off the sheet, but it may have gone by then. You
   settled that a contradiction withdraws only its own pool's members before there was a sheet. Should
   `release` hold such a batch back, or at least warn of a contradiction on standard error?
2. **One false negative can ship a contaminated batch, with exit code 0.** The README warns of this
   for a batch in only one pool, or more positives than expected. A failed test is a third way. With
   plan.txt, suppose that only batch 1 is contaminated, pool 1 misses it and pool 3's test fails. Then
   `invalid 3`, `negative 1 2 4` releases all six batches, and `retest` says `nothing to retest`.
   Should a batch be retested when a failed test leaves it just one negative pool?
3. **Nothing ties results to their plan.** Any plan with as many pools is accepted. In round1.txt,
   `negative 1 3`, `positive 2` holds back batches 5-8. Make that plan again with `--dilution 5` by
   mistake, and the same results release batch 5. Should the results name their plan?
4. **The sheet leaves out withdrawn batches,** though the ticket asks for every batch that has tested
   negative. This is NOTES.md's open question. I'd keep it so, since otherwise a batch that's positive
   on its own could be shipped.
5. **`check` can take minutes on a plan that `retest` printed.** The README warns only of plans of your
   own. Plan 999 batches with `--dilution 32 --positives 25`, let every seventh be contaminated, and
   run eight rounds of `--tests 32`. `check` then takes 128 s to pass the plan. I saw this only with 20
   or more positives expected, about 100 present and six or more rounds, which is far from the spec's
   "nearly all are clean". A round can't make a batch hideable, so that check isn't needed. Is the time
   acceptable?

## 2027-01-08, at 1a4ca0f
**No bug found.** The code is the same as yesterday's, so I looked where that review didn't.

### What I tried
- 600 whole screenings, with each test wrong in turn (22,018 runs), following the advice on what to
  doubt and printing a sheet every round. All of them ended with no contradiction left. A contaminated
  batch was shipped only if it was in just one pool, as the README warns, or as in point 6.
- 4,000 requests for 3,000 to 200,000 batches and up to 129 positives. None crashed or took over 3 s.
- Every batch count up to 999, with ten dilution limits and 1 to 8 positives. Expecting more positives
  never took fewer tests.
- `check` on 3,000 changed plans: pools dropped, merged or doubled, batches added or reordered, and
  positives raised. Every group that it named does hide its batch. For up to 10 positives it took about
  10 ms at most. I stopped 16 runs at 20 s, all for 14 or more, as the README warns can happen.
- 2,000 requests on the release build, on one core and with 16 threads, and 100 of them under valgrind,
  which has no AVX-512. The answers were the same.
- A plan overwritten while it's read, 1,000 times. Each gave the old sheet, the new one or a refusal.
- Lines of up to 97 MB, CR LF at 400 offsets in a large plan, slow and non-blocking pipes, a terminal,
  closed streams, signals, odd file names, misspelt flags, and options of 2^63 - 1.

### For the owner to decide
README.md or NOTES.md allows these too. The worst is first, and the numbers go on from those above.

6. **After one false negative, following `decode`'s advice ships the contaminated batch.** With
   round1.txt, let only batch 8 be contaminated: `negative 1 3`, `positive 2`. `retest --tests 4` tests
   batches 5-8 alone, and batch 8's test misses it: `negative 4-7`. `decode` rightly withdraws all four,
   but at once says `doubt positive pool 2`, which is a true result. Mark that invalid, as the README
   shows, and `release` lists all twelve batches with exit code 0. One wrong result explains those
   readings either way. Another `retest`, in place of the advice, would have tested batch 8 again.
   Should that advice wait until the batches have been retested after their withdrawal?
7. **A later sheet drops batches that an earlier one shipped, and doesn't say so.** With plan.txt,
   `positive 1 2`, `negative 3-4` releases batches 1, 2, 4, 5 and 6. Run `retest --tests 1 --confirm`
   and add `negative 5`, and the sheet has only batch 4. Both sheets exit with 1 and no warning. Only
   `decode` says that the other four are withdrawn. Each sheet also repeats the earlier rounds' cleared
   batches. Should the warehouse get only the last sheet, or be told what to hold back?
8. **`plan` can ask for nearly half as many tests again as are needed.** For `--batches 253 --tests 23
   --dilution 77 --positives 2`, it says that it takes 34, and offers `--positives 1`. Yet the 253 words
   of weight 7 in the 23-bit Golay code make just that plan, and `check` passes it. The README says that
   a plan isn't always the smallest. Is a gap of this size acceptable?
9. **`retest` drops a plan's comments.** Change a line of round1.txt to `batch 5: 2 # lot A17`, and the
   next round's plan doesn't name the lot. A comment is the only place in a plan for a batch's real
   name, so the technician has to go back to the first file. Should comments be carried over?
