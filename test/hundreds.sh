#!/bin/sh
# Screens hundreds of batches with the built program, $PROGRAM. The pools' results are worked out
# here from the printed worksheet, as they would be at the bench.
set -eu

# screen BATCHES TESTS DILUTION CONTAMINATED_BATCH...
screen() {
  batches=$1 tests=$2 dilution=$3
  shift 3
  timeout 20 "$PROGRAM" plan --batches "$batches" --tests "$tests" --dilution "$dilution" \
    --positives $# > plan
  timeout 20 "$PROGRAM" check plan > /dev/null

  awk -v contaminated=" $* " -v batches="$batches" -v tests="$tests" -v dilution="$dilution" '
    $1 == "pool" {
      if (NF - 2 > dilution || ++pools > tests) broken = 1
      reading = "negative"
      for (i = 3; i <= NF; i++) {
        tested[$i] = 1
        if (index(contaminated, " " $i " ")) reading = "positive"
      }
      print reading, pools
    }
    END {
      for (batch = 1; batch <= batches; batch++) if (!(batch in tested)) broken = 1
      exit broken
    }
  ' plan > results || { echo "the plan for $batches batches breaks a rule"; exit 1; }

  code=0
  timeout 20 "$PROGRAM" decode plan results > report || code=$?
  test "$code" = 1
  {
    echo "Cleared: $((batches - $#))"
    echo "Implicated: $#"
    for batch in "$@"; do echo "  batch $batch"; done
    echo "Uncertain: 0"
    echo "Retests: 0"
  } > expected
  sed -e '/^  batches /d' -e 's/: nothing else explains.*//' report | diff expected -

  # The sheet has each clean batch, with the negative pools that the worksheet puts it in.
  code=0
  timeout 5 "$PROGRAM" release plan results > sheet || code=$?
  test "$code" = 1
  awk -v contaminated=" $* " -v batches="$batches" '
    NR == FNR { reading[$2 ":"] = $1; next }
    $1 == "pool" && reading[$2] == "negative" {
      for (i = 3; i <= NF; i++) pools[$i] = pools[$i] " " ($2 + 0)
    }
    END {
      print "batch,negative pools"
      for (batch = 1; batch <= batches; batch++) {
        if (!index(contaminated, " " batch " ")) print batch "," substr(pools[batch], 2)
      }
    }
  ' results plan | cmp - sheet
}

screen 500 12 250 333
screen 500 100 10 500
screen 500 150 10 1 2
screen 500 57 30 64 65
screen 300 66 20 7 150 299
screen 999 75 999 1 500 999
screen 999 400 32 3 99 100 512 640 998

# A whole year's stock, with the widest words and with the fullest pools.
screen 30000 9100 10 1 30000
screen 30000 200 30000 512 513 29999
