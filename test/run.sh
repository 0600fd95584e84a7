#!/bin/sh
# Runs the built program, $PROGRAM, as a technician would. It starts in an empty folder.
set -eu

# Runs a command, saves what it prints in the files out and err, and checks its exit code.
expect_exit() {
  expected_code=$1
  shift
  code=0
  "$@" > out 2> err || code=$?
  if [ "$code" != "$expected_code" ]; then
    echo "$*: expected exit code $expected_code, but got $code: $(cat err)"
    exit 1
  fi
}

expect_line() {
  grep -qxF -- "$1" out || { echo "expected the line '$1', but got: $(cat out)"; exit 1; }
}

expect_exit 0 "$PROGRAM" plan --batches 6 --tests 5 --dilution 3 --positives 1
expect_line 'pool 1: 1 3 6'

expect_exit 1 "$PROGRAM" plan --batches 6 --tests 3 --dilution 3 --positives 1

"$PROGRAM" plan --batches 6 --tests 5 --dilution 3 --positives 1 > plan
expect_exit 0 "$PROGRAM" check plan

printf 'positive 1 2\nnegative 3 4\n' | expect_exit 1 "$PROGRAM" decode plan -
expect_line '  batch 3: nothing else explains positive pool 1'

echo 'negative 1-4' > results
expect_exit 0 "$PROGRAM" decode plan results
expect_line 'Cleared: 6'

expect_exit 2 "$PROGRAM" decode plan missing

# This word has a bit for pool 2^32 + 1. The plan is refused before its gigabyte is read.
{
  printf 'batches 1\npools 4294967297\ndilution 1\npositives 1\nbatch 1: 1'
  head -c 1073741824 /dev/zero | tr '\0' 0
} | expect_exit 2 "$PROGRAM" check /dev/stdin

expect_exit 3 sh -c '"$PROGRAM" --help >&-'

# Every other batch of a year's stock is withdrawn. The one line names them all, however long it is,
# and even if the sheet is lost.
awk 'BEGIN {
  print "batches 30000\npools 2\ndilution 30000\npositives 0"
  for (batch = 1; batch <= 30000; batch++) print "batch " batch ": " (batch % 2 ? 3 : 1)
}' > plan
printf 'negative 1\npositive 2\n' > results
echo "poolscreen: hold back batches $(seq -s ' ' 1 2 30000), whatever an earlier sheet says" > warning
expect_exit 1 "$PROGRAM" release plan results
cmp warning err
expect_exit 3 sh -c '"$PROGRAM" release plan results >&-'
head -1 err | cmp warning -
