#!/bin/sh
# A refused round tries each number of tests in turn. The built program, $PROGRAM, may take only
# seconds over that, even on a plan that's written to slow it.
set -eu

# The last batch shares a positive pool with each of the others, so every deal fails at its very end
# until there's a test for each batch.
awk 'BEGIN {
  print "batches 997\npools 996\ndilution 997\npositives 0"
  for (i = 0; i < 249; i++) { zeros = zeros "0"; all = all "f" }
  for (pool = 0; pool < 996; pool++) {
    place = int(pool / 4)
    print "batch " pool + 1 ": " substr(zeros, 1, 248 - place) 2 ^ (pool % 4) substr(zeros, 1, place)
  }
  print "batch 997: " all
}' > plan
echo 'poolscreen: this round needs 997 tests' > expected
echo 'positive 1-996' | timeout 5 "$PROGRAM" retest plan - --tests 1 2>&1 | diff expected -
