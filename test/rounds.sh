#!/bin/sh
# Carries screenings with far more positives than expected through their retests, with the built
# program, $PROGRAM. Each round's results are worked out from its new pools, and added to the old.
set -eu

# Every `spacing`th batch is contaminated.
add_results() {
  awk -v known="$(wc -l < results)" -v spacing="$spacing" '
    $1 == "pool" && ++pools > known {
      reading = "negative"
      for (i = 3; i <= NF; i++) if ($i % spacing == 0) reading = "positive"
      print reading, pools
    }
  ' plan >> results
}

# run_rounds BATCHES DILUTION POSITIVES SPACING TESTS_PER_ROUND TRIES [--confirm]
run_rounds() {
  batches=$1 spacing=$4 tests=$5
  "$PROGRAM" plan --batches "$batches" --tests "$batches" --dilution "$2" --positives "$3" > plan
  : > results
  for _ in $(seq "$6"); do
    add_results
    if timeout 20 "$PROGRAM" retest plan results --tests "$tests" ${7-} > next 2> refusal; then
      grep '^pool ' plan > old_pools
      grep -m "$(wc -l < old_pools)" '^pool ' next | cmp - old_pools
      test "$(grep -c '^pool ' next)" -le $(($(wc -l < old_pools) + tests))
      mv next plan
      tests=$5
    else
      tests=$(sed -n 's/^poolscreen: this round needs \([0-9]*\) tests$/\1/p' refusal)
      test -n "$tests" || { grep -q 'nothing to retest' refusal; break; }
    fi
  done
}

# screen BATCHES DILUTION POSITIVES SPACING TESTS_PER_ROUND
screen() {
  run_rounds "$@" 60 --confirm
  echo 'poolscreen: nothing to retest' | diff - refusal
  timeout 20 "$PROGRAM" check plan > /dev/null
  {
    echo "Cleared: $((batches - batches / spacing))"
    echo "Implicated: $((batches / spacing))"
    seq -f '  batch %.0f' "$spacing" "$spacing" "$batches"
    echo "Uncertain: 0"
    echo "Retests: 0"
  } > expected
  "$PROGRAM" decode plan results | sed -e '/^  batches /d' -e 's/: nothing else explains.*//' |
    diff expected -
}

screen 500 10 0 37 20
screen 500 250 1 71 8
screen 999 32 3 9 50
screen 30000 300 2 97 1000

# In the middle of a screening, few batches have a pool to themselves. `check` may still take only
# seconds.
check_after() {
  run_rounds "$@"
  timeout 10 "$PROGRAM" check plan > /dev/null || { echo "$*: exit code $?"; exit 1; }
}

check_after 999 32 25 7 32 8

# Each of the designs, after rounds of large pools and of small ones. The most rounds put some
# batches in over 64 pools.
for request in '999 999 1' '721 21 7' '999 200 6' '302 27 15' '999 999 30'; do
  for rounds in '5 8 30' '2 64 12' '2 2 70'; do check_after $request $rounds; done
done

# The last batch shares a positive pool with each of the others, so every deal fails at its very end
# until there's a test for each batch.
awk 'BEGIN {
  print "batches 997\npools 996\ndilution 997\npositives 0"
  for (i = 0; i < 249; i++) { zeros = zeros "0"; all = all "f" }
  for (pool = 0; pool < 996; pool++) {
    place = int(pool / 4)
    print "batch " pool + 1 ": " substr(zeros, 1, 248 - place) 2 ^ (pool % 4) substr(zeros, 1, place)
  }
  print "batch 997: " all
}' > plan
echo 'poolscreen: this round needs 997 tests' > expected
echo 'positive 1-996' | timeout 5 "$PROGRAM" retest plan - --tests 1 2>&1 | diff expected -
