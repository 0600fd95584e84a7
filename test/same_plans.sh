#!/bin/sh
# The search's attempts run at the same time, and finish in any order. On any number of cores, the
# built program, $PROGRAM, has to print the plan that making them one by one gives.
set -eu

# expect_plan BATCHES TESTS DILUTION POSITIVES CHECKSUM
expect_plan() {
  for cores in 1 2 3 4 8; do
    checksum=$(STET_CORES=$cores "$PROGRAM" plan --batches "$1" --tests "$2" --dilution "$3" \
      --positives "$4" 2>&1 | cksum | cut -d ' ' -f 1)
    test "$checksum" = "$5" || { echo "$1 batches on $cores cores: the answer has changed"; exit 1; }
  done
}

expect_plan 721 384 21 7 2744585600
expect_plan 311 192 24 4 686491962
expect_plan 791 192 30 8 2418234059
expect_plan 25000 999 300 2 3003347266
