#!/bin/sh
# Hides one batch in a year's stock, which is enough for the built program, $PROGRAM, to count the
# overlaps on several cores.
set -eu

# write_plan HIDDEN FIRST SECOND
# The batches are lines across six rows of 149 pools, so two share at most one pool. The hidden
# batch has three pools of the first and three of the second. A row takes 38 digits.
write_plan() {
  awk -v hidden="$1" -v first="$2" -v second="$3" 'BEGIN {
    print "batches 20000\npools 912\ndilution 200\npositives 2"
    zeros = sprintf("%038d", 0)
    for (batch = 1; batch <= 20000; batch++) {
      word = ""
      for (row = 0; row < 6; row++) {
        line = (batch != hidden ? batch : row % 2 ? first : second) - 1
        pool = (line + row * int(line / 149)) % 149
        place = int(pool / 4)
        word = word substr(zeros, 1, 37 - place) (2 ^ (pool % 4)) substr(zeros, 1, place)
      }
      print "batch " batch ": " word
    }
  }' > plan
}

# expect_check EXIT_CODE ANSWER
expect_check() {
  for cores in 1 4; do
    code=0
    answer=$(STET_CORES=$cores "$PROGRAM" check plan) || code=$?
    test "$code $answer" = "$1 $2" || { echo "expected $1 '$2', but got $code '$answer'"; exit 1; }
  done
}

write_plan 0 0 0
expect_check 0 'No group of up to 2 batches can hide another batch.'

for batches in '1 10000 20000' '10241 700 10240' '20000 1 513'; do
  set -- $batches
  write_plan "$1" "$2" "$3"
  expect_check 1 "Batch $1 can be hidden by batches $2 $3."
done
