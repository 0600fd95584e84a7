# For the scripts that carry a screening through its retests, with the built program, $PROGRAM.
# The functions keep their variables to themselves, and leave only files.

# add_results SPACING
# Adds a reading to `results` for each new pool in `plan`. Every SPACINGth batch is contaminated.
add_results() {
  awk -v known="$(wc -l < results)" -v spacing="$1" '
    $1 == "pool" && ++pools > known {
      reading = "negative"
      for (i = 3; i <= NF; i++) if ($i % spacing == 0) reading = "positive"
      print reading, pools
    }
  ' plan >> results
}

# run_rounds BATCHES DILUTION POSITIVES SPACING TESTS_PER_ROUND TRIES [--confirm]
# Makes a plan, and runs `retest` until there's nothing to retest or the tries run out. After a
# refusal, the next try has the tests that it asked for. This leaves the last plan in `plan`, the
# readings in `results`, and what the last try said on standard error in `refusal`.
run_rounds() (
  batches=$1 dilution=$2 positives=$3 spacing=$4 tests_per_round=$5 tries=$6 confirm=${7-}
  "$PROGRAM" plan --batches "$batches" --tests "$batches" --dilution "$dilution" \
    --positives "$positives" > plan
  : > results
  tests=$tests_per_round
  for _ in $(seq "$tries"); do
    add_results "$spacing"
    if timeout 20 "$PROGRAM" retest plan results --tests "$tests" $confirm > next 2> refusal; then
      grep '^pool ' plan > old_pools
      grep -m "$(wc -l < old_pools)" '^pool ' next | cmp - old_pools
      test "$(grep -c '^pool ' next)" -le $(($(wc -l < old_pools) + tests))
      mv next plan
      tests=$tests_per_round
    else
      tests=$(sed -n 's/^poolscreen: this round needs \([0-9]*\) tests$/\1/p' refusal)
      test -n "$tests" || { grep -q 'nothing to retest' refusal; break; }
    fi
  done
)
