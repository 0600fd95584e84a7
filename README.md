# poolscreen
poolscreen helps a baby food laboratory to screen batches for traces of an unwanted allergen. Nearly
all batches are clean, so testing each one alone wastes tests. Instead, samples from several batches
are mixed into a *pool*, which takes one test. A negative pool clears its batches, and the pattern of
positive pools points to the contaminated ones. A pool can only hold so many batches before a trace is
too dilute to detect, and that number is the *dilution limit*.

The program plans the pools, works out what their results mean, plans any retests, and prints a
release sheet for the warehouse. It's proved that if the results are right, no contaminated batch is
cleared. It's only tested that a plan is found, and that it's small. [How sure it is](#how-sure-it-is)
has the rest, and [Limits](#limits) says what can go unnoticed.

## A first screening
Build the program with `stet build -o tmp/poolscreen`, and put that on your PATH.

Suppose that you have six batches and five tests, that a pool may hold three batches, and that you
expect at most one to be contaminated. Make a plan, and see which batches go into each pool.

    $ poolscreen plan --batches 6 --tests 5 --dilution 3 --positives 1 > plan.txt
    $ grep '^pool ' plan.txt
    pool 1: 1 3 6
    pool 2: 2 3 5
    pool 3: 1 4 5
    pool 4: 2 4 6

Mix and test those four pools. Say that the first two are positive. Write the results down, and ask what
they mean.

    $ printf 'positive 1 2\nnegative 3-4\n' > results.txt
    $ poolscreen decode plan.txt results.txt
    Cleared: 5
      batches 1-2 4-6
    Implicated: 1
      batch 3: nothing else explains positive pool 1
    Uncertain: 0
    Retests: 0

Batch 3 is the contaminated one, and nothing needs a retest. Print the sheet, which lists the batches
that may be shipped, each with the negative pools that cleared it.

    $ poolscreen release plan.txt results.txt
    batch,negative pools
    1,3
    2,4
    4,3 4
    5,3
    6,4

Both of those commands exit with 1 here, because a batch isn't cleared.

## Planning
    poolscreen plan --batches N --tests N --dilution N --positives N

Give the number of batches, the tests available, the most batches that a pool may hold, and the most
positives that you expect. The plan lists each pool's batches, and then each batch's *word*, a number
with a bit for each of its pools. Here is the whole of the plan above.

    $ cat plan.txt
    # This plan takes 4 of 5 available tests.
    # No single batch can hide another.
    batches 6
    pools 4
    dilution 3
    positives 1

    # The batches that go into each pool.
    pool 1: 1 3 6
    pool 2: 2 3 5
    pool 3: 1 4 5
    pool 4: 2 4 6

    # Each batch's word, in hexadecimal. The lowest bit is pool 1.
    batch 1: 5
    batch 2: a
    batch 3: 3
    batch 4: c
    batch 5: 6
    batch 6: 9

A group *hides* another batch if each of that batch's pools holds one of the group. Every plan is
checked, by enumerating subsets, to have no such group of `--positives` batches or fewer. With no
more positives than that, a full set of right results settles every batch, with no retests.

It prints the smallest plan that it finds, which isn't always the smallest that exists. If that takes
too many tests, it says how many, and how many positives your tests would do for. `--positives 0`
puts each batch in one pool, and leaves the rest to retests.

| Batches | Dilution limit | Positives | Tests |
|-:|-:|-:|-:|
| 500 | 10 | 0 | 50 |
| 500 | 10 | 1 | 100 |
| 500 | 10 | 2 | 150 |
| 500 | 30 | 2 | 57 |
| 500 | 250 | 1 | 12 |
| 999 | 999 | 3 | 75 |

Use `check` on a plan that you wrote or changed. Such a plan may leave out the `pool` lines.

    $ poolscreen check plan.txt
    No single batch can hide another.

## Reading the results
    poolscreen decode PLAN RESULTS

List every pool once, as `negative`, `positive` or `invalid` (its test failed). Ranges such as `5-9`
and `#` comments are allowed. Name a file, or `-` for standard input. Each batch gets one verdict.

- It's *cleared* if it's in a negative pool, and that clearance isn't withdrawn.
- It's *implicated* if it's in no negative pool, and nothing else explains one of its positive pools.
- Otherwise it's *uncertain*, and is listed for a retest.

A positive pool whose batches are all in negative pools is a *contradiction*, since some result has to
be wrong. Those batches' clearances are *withdrawn*.

    $ printf 'positive 1\nnegative 2-4\n' | poolscreen decode plan.txt -
    Contradictions: 1
      pool 1 is positive, but negative pools cleared all that it holds: batches 1 3 6
    Cleared: 3
      batches 2 4-5
    Implicated: 0
    Uncertain: 3
      batch 1: its clearance is withdrawn
      batch 3: its clearance is withdrawn
      batch 6: its clearance is withdrawn
    Retests: 3
      test each alone: batches 1 3 6

A wrong result doesn't always show as a contradiction. A false negative can clear a contaminated batch
unnoticed if that batch is in only one pool, or if there are more positives than you expected.
A failed test can have the same effect, as "Limits" says.

## Retesting
    poolscreen retest PLAN RESULTS --tests N [--confirm]

This prints the whole plan again, with up to N new pools after the old ones. Run those, add their
readings to the results, and use `decode` or `retest` on the new plan. Save each round under a new
name, since `>` empties its file before the program can read it.

1. Each withdrawn batch gets a pool to itself. With `--confirm`, so does each implicated batch that
   isn't already alone in a positive pool, which can expose a false positive. These pools come first,
   in batch order.
2. The other uncertain batches get a further pool for each test that's left, but no more than one each.
3. In ascending order, each goes into the emptiest further pool that can take it, the lowest-numbered
   on a tie. A pool can't if it's at the dilution limit, or if it would then hold every uncleared
   member of one of the batch's positive pools, since its result would be known already.

If those steps fail, it says `this round needs M tests`, where M is the least number above N for which
they succeed. If no batch needs a pool, it says `nothing to retest`.

### A screening with retests
Twelve batches go into three pools, and the second is positive.

    $ poolscreen plan --batches 12 --tests 3 --dilution 4 --positives 0 > round1.txt
    $ printf 'negative 1 3\npositive 2\n' > results.txt
    $ poolscreen decode round1.txt results.txt | tail -2
    Retests: 4
      test each alone: batches 5-8

There are only two tests for the next round, so those four batches share them.

    $ poolscreen retest round1.txt results.txt --tests 2 > round2.txt
    $ grep -e round -e '^pool [45]' round2.txt
    # This round takes 2 of 2 available tests: pools 4-5.
    pool 4: 5 7
    pool 5: 6 8

Pool 5 is positive, and one more round tells its two batches apart.

    $ printf 'negative 4\npositive 5\n' >> results.txt
    $ poolscreen retest round2.txt results.txt --tests 10 > round3.txt
    $ grep -e round -e '^pool [67]' round3.txt
    # This round takes 2 of 10 available tests: pools 6-7.
    pool 6: 6
    pool 7: 8
    $ printf 'negative 6\npositive 7\n' >> results.txt
    $ poolscreen decode round3.txt results.txt
    Cleared: 11
      batches 1-7 9-12
    Implicated: 1
      batch 8: nothing else explains positive pool 2
    Uncertain: 0
    Retests: 0

### Settling a contradiction
A contradiction outlasts its retests, because the wrong result is still in the file. `decode` says
which one to doubt when it can:
- If the positive pool holds just one batch, doubt every negative pool that holds that batch.
- If it holds several, doubt the positive pool once each of them is alone in a negative pool, is in at
  least two negative pools in all, and isn't alone in a positive one.

While there's no advice, retest. No verdict changes until you mark the doubted result `invalid`. In the
six batches' contradiction above, batches 1, 3 and 6 were withdrawn, so each is tested alone.

    $ printf 'positive 1\nnegative 2-4\n' | poolscreen retest plan.txt - --tests 5 > plan2.txt
    $ grep -e round -e '^pool [5-7]' plan2.txt
    # This round takes 3 of 5 available tests: pools 5-7.
    pool 5: 1
    pool 6: 3
    pool 7: 6

If all three are negative, pool 1 is the one to doubt. Marking it invalid clears every batch.

    $ printf 'positive 1\nnegative 2-7\n' | poolscreen decode plan2.txt - | head -3
    Contradictions: 1
      pool 1 is positive, but negative pools cleared all that it holds: batches 1 3 6
        doubt positive pool 1
    $ printf 'invalid 1\nnegative 2-7\n' | poolscreen decode plan2.txt - | head -2
    Cleared: 6
      batches 1-6

If batch 3 is positive instead, doubt the pool that cleared it. Marking that invalid implicates it.

    $ printf 'positive 1 6\nnegative 2-5 7\n' | poolscreen decode plan2.txt - | head -4
    Contradictions: 2
      pool 1 is positive, but negative pools cleared all that it holds: batches 1 3 6
      pool 6 is positive, but negative pools cleared all that it holds: batch 3
        doubt negative pool 2
    $ printf 'positive 1 6\ninvalid 2\nnegative 3-5 7\n' | poolscreen decode plan2.txt -
    Cleared: 5
      batches 1-2 4-6
    Implicated: 1
      batch 3: nothing else explains positive pool 1
    Uncertain: 0
    Retests: 0

Any batch that only the invalid pool had cleared is no longer cleared, and may need another round.

## Releasing batches
    poolscreen release PLAN RESULTS

This prints a sheet for the warehouse, in comma-separated lines, from a plan of any round. Each cleared
batch has a line, unless `decode` doubts every one of its negative pools. The line has the batch's
number and those of all its negative pools, doubted or not. The exit code is the one that `decode`
gives, and the sheet is printed whether that's 0 or 1.

If any batches are in a negative pool but aren't on the sheet, one line on standard error names them.
An earlier sheet may have had them, so tell the warehouse to stop them. For one, a batch whose
clearance is withdrawn is left off until its contradiction is settled.

    $ printf 'positive 1\nnegative 2-4\n' | poolscreen release plan.txt -
    poolscreen: hold back batches 1 3 6, whatever an earlier sheet says
    batch,negative pools
    2,2 4
    4,3 4
    5,2 3

Below, `decode` clears batch 2, but doubts its only negative pool, so that's left off too. Once pool 2
is marked invalid, `retest` gives the batch another test.

    $ printf 'positive 1 6\ninvalid 4\nnegative 2 3 5 7\n' | poolscreen release plan2.txt -
    poolscreen: hold back batches 1-3 6, whatever an earlier sheet says
    batch,negative pools
    4,3
    5,2 3

## Limits
- A failed test can leave a batch with just one negative pool. That still clears it, so a false negative
  there goes unnoticed.
- Nothing ties results to their plan, beyond the number of pools.
- `retest` doesn't carry a plan's comments over.
- `release` never sees earlier sheets, so it doesn't name a batch whose negative pools have all since
  been marked invalid.

## Exit codes
| Exit code | Meaning |
|-|-|
| 0 | A plan or a round was made, a plan passed the check, or every batch is cleared with no contradiction |
| 1 | No plan or round fits, there's nothing to retest, a batch can be hidden, a batch isn't cleared, or there's a contradiction |
| 2 | An option or a file is wrong |
| 3 | The output couldn't be written |
| 101, 102 | The program crashed, or ran out of memory |

## Speed
These are the slowest runs in a season of screening, on four cores with AVX-512. Its 704 runs take
1.3 s in all, or 1.6 s with AVX2, and none needs over 8 MB.

| Job | At most |
|-|-:|
| Planning up to 999 batches, for up to 8 positives | 10 ms |
| Checking or decoding such a plan | 2 ms |
| Checking a hand-written plan of 500 batches, each in up to 44 pools, for up to 8 positives | 6 ms |
| Planning 10,000 to 30,000 batches, for 2 or 3 positives | 45 ms |
| Checking or decoding such a plan, of up to 69 MB | 20 ms |

`bench/season.py FOLDER PROGRAM...` times that season, and checks that the builds print the same.
Other requests can take longer: 20,000 batches, 150 to a pool, take 0.14 s for 3 positives, and 2,047
batches take 0.3 s and 18 MB for 40. At worst, the time to check a plan of your own grows
exponentially with the positives, and it's slowest when each batch is in over 64 pools. With 500
batches in 384 pools, 4 positives take 0.2 s if each batch is in 96 of them, and 14 s if it's in 128.

A plan that `plan` made and `retest` extended has no such worst case. With 999 batches and 25
positives, `check` takes under 6 ms after eight rounds, and at most about 0.1 s after sixty.

A round of retests takes a few milliseconds for hundreds of batches, and 50 ms for 30,000. A refusal
tries each number of tests in turn, so a plan can be written to slow it. With a positive pool for every
pair of batches, it takes 0.2 s for 500 of them, and 3 s for 999, whose plan is 135 MB.

A release sheet takes 2 ms for 999 batches, and about 20 ms for 30,000.

## How sure it is
The proofs are about the runs that give an answer. They don't rule out a run that never ends, or a
crash, except that no index or conversion can fail in the code that parses the files' text. Where
an answer's text is proved, it's only tested that the program prints nothing else before or after it.

**Proved about the check,** with all its shortcuts, for a plan of any size:
- Once it has printed its answer, `check` exits with 0 just when no group of `--positives` batches or
  fewer can hide another. Otherwise it names the first batch that can be hidden, and such a group that
  does hide it.
- If a plan passes, there are no more positives than that, and no result is wrong or invalid, then each
  contaminated batch is implicated and all the others are cleared.

**Proved about the verdicts,** for every plan and every set of results:
- A batch is cleared just when it's in a negative pool and in no contradiction.
- A pool is a contradiction just when it's positive and all of its members are in negative pools.
  Those members' clearances are withdrawn.
- A batch is implicated just when it's in no negative pool, and is the only member of some positive
  pool that isn't cleared. Every batch gets one verdict.
- If the results are right, no contaminated batch is cleared, no clean batch is implicated and there's
  no contradiction, however many positives there are.

**Proved about a round of retests** that's printed:
- Every old pool keeps its number and its members, and the batch count, the dilution limit and the
  positives stay the same. A plan in which no batch could be hidden still has none.
- It takes at least one test, and no more than you have.
- Each uncertain batch is in exactly one new pool. With `--confirm`, so is each implicated batch that
  isn't alone in a positive pool. No other batch is in any.
- A withdrawn or an implicated batch has its new pool to itself.
- No new pool of several batches is known to be positive already. That is, none holds all the uncleared
  batches that remain in a positive pool.

**Proved about the release sheet:**
- The sheet that `release` prints has the heading, and a line for just those batches that your results
  clear and that have a negative pool which `decode` doesn't doubt. They're in ascending order, and
  none is there twice.
- A batch's line has just the negative pools that hold it, each written out once, in ascending order.
- `release` says to hold back just the batches that are in a negative pool and aren't on the sheet. With
  no such batch, it doesn't give that line. That the line reaches standard error whole is only tested.
- The sheet never has all the batches of a positive pool, so it never has a batch that's positive on
  its own. That holds even if a result is wrong, but then the batch that's left off may not be the
  contaminated one.

**Proved about what's read and printed:**
- A pool's list has just the batches whose words have its bit, each once and in ascending order. No
  word has a pool twice.
- A plan is printed whole: its settings, each pool's list, and each word with just its pools' bits.
- If a plan's lines are accepted, each is true of the plan that's used, and between them they give all
  its settings and words. So each pool line names just the batches whose words have that bit.
- If the results are accepted, each pool has the reading that they give it, and they give it no other.
- `decode` prints the report on those readings. It lists every contradiction, and each batch once,
  under its verdict. The retests are just the uncertain batches. A list such as `1-3 5` reads back as
  just the batches or pools that it was made from.
- The advice on what to doubt follows the two rules under "Settling a contradiction". If at most one
  result is wrong, it never doubts a positive pool that holds a contaminated batch.
- `retest` prints its heading, and then the plan with the round for your results and options.
- Once they have printed their answer, `decode` and `release` exit with 0 just when no pool is positive
  and every batch is in a negative one.
- No command exits with 0 if its options or a file were refused, or its answer couldn't be written.

**Checked on every run,** with a proof that the check can't be skipped:
- No pool exceeds the dilution limit, and every batch is tested, in a plan that's made, read or
  given a new round.
- A plan from `plan` has the batches that you asked for, takes no more tests than you have, and has no
  batch that can be hidden. The designs aren't proved, so a slip in one would stop the program.
  `decode`, `retest` and `release` don't look for hidden batches, so run `check` on a plan of your own.

**Only tested,** and not proved:
- The planner finds plans, which are as small as this page says, and the same on any number of cores.
- A round is made whenever its steps succeed. The tests compare its pools, their order and their members
  with those of a plain version of the steps.
- The numbers that a refusal suggests are right.
- A good file is accepted, including a plan that `plan` or `retest` printed.
- A file is refused if it has only some of its pool lines, has a word of the wrong width, gives a pool
  the same reading twice, or has a comment that runs on past a line break.
- The options are read rightly, the files are opened, and each line of a plan's file reaches the parser.
- A plan's or a round's heading is right, including how many tests it takes and which pools are new.
- The error messages and `check`'s answer when a plan passes are worded as they should be, and the right
  one of the exit codes above 0 is given.
- When several groups hide a batch, `check` names the one that a plain enumeration does. When several
  pools implicate a batch, `decode` names the first.
- `check` needs to try no groups on a plan that `plan` made and `retest` extended.
- The tuned search for a plan makes just the trades that its plain version does.

## The code
Start at src/main.stet, which reads the options and the files, and runs the commands. The other modules
are in src/ too.

| For | Open |
|-|-|
| What a plan is | words.stet and plan.stet |
| Making a plan | planner.stet, which takes the smallest layout from designs/: balanced subsets for one positive, and polynomial codes or a search for more |
| The check against hiding | hiding/hiding.stet, which lists its four steps and says which batches each takes. hiding/groups.stet defines hiding |
| The verdicts | screening.stet |
| Which result to doubt | doubts.stet, which goes by the facts that evidence.stet gathers |
| A round of retests | rounds.stet, whose further pools dealing.stet fills |
| The plan's file | plan_file.stet, with fields.stet and hex_words.stet. For the proofs, plan_lines.stet says what its lines mean |
| The results' file | results_file.stet. lines.stet has what it shares with the plan's reader |
| The answers | report.stet for `decode`, sheet.stet for `release`, and messages.stet for headings, refusals and the warning. ranges.stet writes lists such as `1-3 5` |

A claim stands beside the code that it's about. The folders src/proofs/ and src/hiding/proofs/ have
lemmas, and no running code.

A module's tests are in the .tests file of its name. src/main.tests and src/command_tests/ run whole
commands on a simulated machine, and src/samples.tests builds plans for tests. The plain_*.tests files
are slow versions of the code, which tests compare it with. Never merge one of those, or a claim's
spec function, with the code that it checks, since one slip would then change both. The scripts in
test/ run the built program on large inputs.

Before you commit a change, run `stet prove --thorough` and `stet test --thorough --scripts`. NOTES.md
has the rules that it has to keep.
