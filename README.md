# poolscreen
Plans pooled screening of food batches, and works out which batches the results clear, implicate or
leave uncertain. Build it with `stet build -o tmp/poolscreen`, and put that on your PATH.

## Planning
Give the number of batches, the tests available, the most batches that a pool may hold, and the most
positives that you expect.

    $ poolscreen plan --batches 6 --tests 5 --dilution 3 --positives 1 > plan.txt
    $ cat plan.txt
    # This plan takes 4 of 5 available tests.
    # No single batch can hide another.
    batches 6
    pools 4
    dilution 3
    positives 1

    # The batches that go into each pool.
    pool 1: 1 3 6
    pool 2: 2 3 5
    pool 3: 1 4 5
    pool 4: 2 4 6

    # Each batch's word, in hexadecimal. The lowest bit is pool 1.
    batch 1: 5
    batch 2: a
    batch 3: 3
    batch 4: c
    batch 5: 6
    batch 6: 9

A group *hides* another batch if each of that batch's pools holds one of the group. Every plan is
checked, by enumerating subsets, to have no such group of `--positives` batches or fewer. With no
more positives than that, a full set of right results settles every batch, with no retests.

It prints the smallest plan that it finds, which isn't always the smallest that exists. If that takes
too many tests, it says how many, and how many positives your tests would do for. `--positives 0`
puts each batch in one pool, and leaves the rest to retests.

| Batches | Dilution limit | Positives | Tests |
|-:|-:|-:|-:|
| 500 | 10 | 0 | 50 |
| 500 | 10 | 1 | 100 |
| 500 | 10 | 2 | 150 |
| 500 | 30 | 2 | 57 |
| 500 | 250 | 1 | 12 |
| 999 | 999 | 3 | 75 |

To check a plan that you wrote or changed, which may leave out the `pool` lines:

    $ poolscreen check plan.txt
    No single batch can hide another.

## Reading the results
List every pool once, as `negative`, `positive` or `invalid` (its test failed). Ranges such as `5-9`
and `#` comments are allowed. Name a file, or `-` for standard input.

    $ printf 'positive 1 2\nnegative 3-4\n' | poolscreen decode plan.txt -
    Cleared: 5
      batches 1-2 4-6
    Implicated: 1
      batch 3: nothing else explains positive pool 1
    Uncertain: 0
    Retests: 0

    $ printf 'positive 1\nnegative 2-4\n' | poolscreen decode plan.txt -
    Contradictions: 1
      pool 1 is positive, but negative pools cleared all that it holds: batches 1 3 6
    Cleared: 3
      batches 2 4-5
    Implicated: 0
    Uncertain: 3
      batch 1: its clearance is withdrawn
      batch 3: its clearance is withdrawn
      batch 6: its clearance is withdrawn
    Retests: 3
      test each alone: batches 1 3 6

| Exit code | Meaning |
|-|-|
| 0 | A plan was made, it passed the check, or every batch is cleared with no contradiction |
| 1 | No plan fits, a batch can be hidden, a batch isn't cleared, or there's a contradiction |
| 2 | An option or a file is wrong |
| 3 | The output couldn't be written |

## Speed
These are the slowest runs in a season of screening, on four cores with AVX-512. Its 704 runs take
1.3 s in all, or 1.6 s with AVX2, and none needs over 8 MB.

| Job | At most |
|-|-:|
| Planning up to 999 batches, for up to 8 positives | 10 ms |
| Checking or decoding such a plan | 2 ms |
| Checking a hand-written plan of 500 batches, each in up to 44 pools, for up to 8 positives | 6 ms |
| Planning 10,000 to 30,000 batches, for 2 or 3 positives | 45 ms |
| Checking or decoding such a plan, of up to 69 MB | 20 ms |

`bench/season.py FOLDER PROGRAM...` times that season, and checks that the builds print the same.
Other requests can take longer: 20,000 batches, 150 to a pool, take 0.14 s for 3 positives, and 2,047
batches take 0.3 s and 18 MB for 40. At worst, the time to check a plan of your own grows
exponentially with the positives.

## How sure it is
**Proved,** for every plan and every set of results:
- A batch is cleared just when it's in a negative pool and in no contradiction.
- A pool is a contradiction just when it's positive and all of its members are in negative pools.
  Those members' clearances are withdrawn.
- A batch is implicated just when it's in no negative pool, and is the only member of some positive
  pool that isn't cleared. Every batch gets one verdict.
- If the results are right, no contaminated batch is cleared, no clean batch is implicated and there's
  no contradiction, however many positives there are.
- The lists of each pool's batches match the words.

**Checked on every run,** with a proof that the check can't be skipped:
- No pool exceeds the dilution limit, and every batch is tested, in a plan that's made or read.
- A plan that's made has the batches that you asked for, takes no more tests than you have, and has
  passed the subset enumeration.

**Only tested:**
- That the enumeration misses no group. It's compared with trying every subset.
- That a plan is found, how small it is, and that it's the same on any number of cores.
- That the tuned search, enumeration and plan files give just what their plain versions do.
- Reading and printing the files and the report, including the retests.

## The code
src/words.stet and src/plan.stet have the words, and src/screening.stet the verdicts.

src/hiding.stet runs the enumeration. src/overlaps.stet first rules out the batches that no other
overlaps enough, and src/covers.stet tries the groups for the rest. Both count with the bit masks of
src/tally.stet.

src/planner.stet takes the smallest layout from src/designs/: balanced subsets for one positive, and
polynomial codes or a search for more. The plain versions of the tuned code are in the plain_*.tests
files.
