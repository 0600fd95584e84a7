#!/bin/sh
# The built program, $PROGRAM, has to check hundreds of batches in seconds, even if each is in more
# pools than a machine word has bits.
set -eu

# expect_pass BATCHES POOLS WEIGHT POSITIVES
# Each batch is in WEIGHT pools, which are drawn in the same way by any awk.
expect_pass() {
  awk -v batches="$1" -v pools="$2" -v weight="$3" -v positives="$4" 'BEGIN {
    print "batches " batches "\npools " pools "\ndilution " batches "\npositives " positives
    seed = 1
    for (batch = 1; batch <= batches; batch++) {
      word = ""
      wanted = weight
      for (left = pools; left > 0; left--) {
        seed = seed * 48271 % 2147483647
        bit = seed % left < wanted
        wanted -= bit
        digit = (2 * digit + bit) % 16
        if (left % 4 == 1) word = word sprintf("%x", digit)
      }
      print "batch " batch ": " word
    }
  }' > plan
  timeout 20 "$PROGRAM" check plan > /dev/null || { echo "$*: exit code $?"; exit 1; }
}

expect_pass 999 1000 80 7

# Words of one to four limbs, for smaller and larger groups.
expect_pass 999 900 64 7
expect_pass 500 384 96 4
expect_pass 300 1000 130 7
expect_pass 500 3000 130 12
expect_pass 600 2000 200 7
