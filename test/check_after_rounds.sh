#!/bin/sh
# In the middle of a screening, few batches have a pool to themselves. The built program, $PROGRAM,
# may still take only seconds to check the plan.
set -eu
. "$(dirname "$0")/rounds_helper.sh"

# check_after BATCHES DILUTION POSITIVES SPACING TESTS_PER_ROUND TRIES
check_after() {
  run_rounds "$@"
  timeout 10 "$PROGRAM" check plan > /dev/null || { echo "$*: exit code $?"; exit 1; }
}

check_after 999 32 25 7 32 8

# Each of the designs, after rounds of large pools and of small ones. The most rounds put some
# batches in over 64 pools.
for request in '999 999 1' '721 21 7' '999 200 6' '302 27 15' '999 999 30'; do
  for rounds in '5 8 30' '2 64 12' '2 2 70'; do check_after $request $rounds; done
done
