import server/scenarios { CommandResult, run_command, write_file }
import ../main { six_retested, stopped, with_tool, write_plan }
import ../plain_plan_file
import ../samples
import ./decode { expect_report, pool_2_doubted }

// Runs `release` on a file and on standard input, and checks that `decode` exits the same way.
fn expect_sheet(results: Str, exit_code: u8, lines: Str, stderr: Str = "") {
  expected = CommandResult { exit_code, stdout: "batch,negative pools\n{lines}", stderr }
  write_file("results", results)
  expect run_command("release plan results") == expected
  expect run_command("release plan -", input: results) == expected
  expect run_command("decode plan results").exit_code == exit_code
}

fn hold_back(batches: Str) -> Text {
  "poolscreen: hold back {batches}, whatever an earlier sheet says\n"
}

test "release lists each cleared batch with its negative pools" with scenarios {
  with_tool(() => {
    expect_sheet("negative 1-4\n", 0, "1,1 3\n2,2 4\n3,1 2\n4,3 4\n5,2 3\n6,1 4\n")
    expect_sheet("positive 1 2\nnegative 3-4\n", 1, "1,3\n2,4\n4,3 4\n5,3\n6,4\n")
  })
}

test "release shows no invalid or positive pool, and may print only its heading" with scenarios {
  with_tool(() => {
    write_plan(4, 2, 1, "5 9 6 a")
    expect_sheet("invalid 1 3\nnegative 4 2\n", 1, "2,4\n3,2\n4,2 4\n")
    expect_sheet("positive 1-4\n", 1, "")
  })
}

test "release prints not even its heading if a result is missing" with scenarios {
  with_tool(() => {
    write_plan(4, 2, 1, "5 9 6 a")
    write_file("results", "negative 1-3\n")
    expect run_command("release plan results")
      == stopped(2, "results: pool 4 has no result. If its test failed, list it as invalid.")
  })
}

test "release refuses a plan that breaks the dilution limit" with scenarios {
  with_tool(() => {
    write_plan(1, 2, 0, "1 1 1")
    write_file("results", "negative 1\n")
    expect run_command("release plan results")
      == stopped(2, "plan: pool 1 holds 3 batches, but the dilution limit is 2")
  })
}

test "release takes a plan from a later round" with scenarios {
  with_tool(() => {
    write_plan(7, 4, 0, "01 01 01 01 0a 32 0a 52 04 04 04 04")
    expect_sheet(
      "negative 1 3\npositive 2\nnegative 4\npositive 5\nnegative 6\npositive 7\n",
      1,
      "1,1\n2,1\n3,1\n4,1\n5,4\n6,6\n7,4\n9,3\n10,3\n11,3\n12,3\n",
    )
  })
}

test "release writes every pool's number out, with no ranges or commas" with scenarios {
  words = "08{"0".repeat(248)}7 07{"f".repeat(248)}8 1{"0".repeat(250)}"
  with_tool(() => {
    write_plan(1001, 1, 1, words)
    expect_sheet("negative 1-3 1000-1001\ninvalid 4-999\n", 1, "1,1 2 3 1000\n3,1001\n")
  })
}

test "release leaves the withdrawn batches off until their contradiction is settled"
    with scenarios {
  (others, warning) = ("2,2 4\n4,3 4\n5,2 3\n", hold_back("batches 1 3 6"))
  with_tool(() => {
    expect_sheet("positive 1\nnegative 2-4", 1, others, warning)
    write_file("plan", six_retested)

    // Batch 3 is positive on its own, though pool 2 holds it and is negative.
    expect_sheet("positive 1 6\nnegative 2-5 7", 1, others, warning)
    expect_sheet("positive 1\nnegative 2-7", 1, others, warning)
    expect_sheet("invalid 1\nnegative 2-7", 0, "1,3 5\n2,2 4\n3,2 6\n4,3 4\n5,2 3\n6,4 7\n")
  })
}

test "release leaves a cleared batch off if decode doubts all its negative pools" with scenarios {
  results = "positive 1 6\ninvalid 4\nnegative 2 3 5 7\n"
  with_tool(() => {
    write_file("plan", six_retested)
    expect_report(results, 1, pool_2_doubted)
    expect_sheet(results, 1, "4,3\n5,2 3\n", hold_back("batches 1-3 6"))

    // Batch 2's two pools are doubted under different contradictions.
    write_plan(5, 2, 0, "05 03 0a 10")
    expect_sheet("negative 1 2 5\npositive 3 4\n", 1, "4,5\n", hold_back("batches 1-3"))
  })
}

test "a batch that stays on the sheet shows its doubted pools too" with scenarios {
  with_tool(() => {
    write_plan(3, 2, 0, "3 5")
    expect_sheet("negative 1 3\npositive 2\n", 1, "2,1 3\n", hold_back("batch 1"))
  })
}

test "release says to hold back the batches that a later round takes off the sheet" with scenarios {
  results = "positive 1 2\nnegative 3-4\nnegative 5\n"
  with_tool(() => {
    write_plan(5, 3, 1, "05 0a 13 0c 06 09")
    expect_sheet(results, 1, "4,3 4\n", hold_back("batches 1-3 5-6"))
  })
}

test "each batch in a negative pool is on the sheet or held back, and never both" (seed: u64)
    with scenarios {
  (plan, readings) = samples.random_screening(seed)
  var results = "", in_negative_pool = Set<Int>()
  for pool, reading in readings {
    results.add("{reading.name} {pool + 1}\n")
    if reading == :negative {
      in_negative_pool.extend(plan.pools[pool].map(batch => Int(batch) + 1))
    }
  }

  with_tool(() => {
    write_file("plan", plain_plan_file.write(plan))
    result = run_command("release plan -", input: results)
    shipped = result.stdout.lines().filter_map(line => line.cut(',').0.to_int())
    held_back = result.stderr.lines().flat_map(line => {
      samples.numbers_listed(line.trim_prefix("poolscreen: hold back ").cut(',').0)
    })

    expect (shipped + held_back).sorted() == in_negative_pool.keys().sorted()
  })
}
