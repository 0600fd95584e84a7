#!/bin/sh
# Carries screenings with far more positives than expected through their retests, with the built
# program, $PROGRAM. Each round's results are worked out from its new pools, and added to the old.
set -eu
. "$(dirname "$0")/rounds_helper.sh"

# screen BATCHES DILUTION POSITIVES SPACING TESTS_PER_ROUND
screen() {
  batches=$1 spacing=$4
  run_rounds "$@" 60 --confirm
  echo 'poolscreen: nothing to retest' | diff - refusal
  timeout 20 "$PROGRAM" check plan > /dev/null
  {
    echo "Cleared: $((batches - batches / spacing))"
    echo "Implicated: $((batches / spacing))"
    seq -f '  batch %.0f' "$spacing" "$spacing" "$batches"
    echo "Uncertain: 0"
    echo "Retests: 0"
  } > expected
  "$PROGRAM" decode plan results | sed -e '/^  batches /d' -e 's/: nothing else explains.*//' |
    diff expected -
}

screen 500 10 0 37 20
screen 500 250 1 71 8
screen 999 32 3 9 50
screen 30000 300 2 97 1000
