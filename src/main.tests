// These tests run the real main on a simulated machine.
import server/scenarios { CommandResult, run_command, start_command, write_file }
import ./samples
import ./plain_plan_file

const plan_command = "plan --batches 6 --tests 5 --dilution 3 --positives 1"

const six_batches = """
  # This plan takes 4 of 5 available tests.
  # No single batch can hide another.
  batches 6
  pools 4
  dilution 3
  positives 1

  # The batches that go into each pool.
  pool 1: 1 3 6
  pool 2: 2 3 5
  pool 3: 1 4 5
  pool 4: 2 4 6

  # Each batch's word, in hexadecimal. The lowest bit is pool 1.
  batch 1: 5
  batch 2: a
  batch 3: 3
  batch 4: c
  batch 5: 6
  batch 6: 9

  """

fn with_tool(scene: fn()) {
  scenarios.run(main, autostart: false, files: [("plan", six_batches)], scene)
}

fn stopped(exit_code: u8, message: Str) -> CommandResult {
  CommandResult { exit_code, stderr: "poolscreen: {message}\n" }
}

test "plan prints the pools and the words" with scenarios {
  with_tool(() => {
    expect run_command(plan_command) == CommandResult { stdout: six_batches }
  })
}

test "plan puts each batch in one pool if no positives are expected" with scenarios {
  plan = """
    # This plan takes 3 of 9 available tests.
    # No positives are expected, so any that turns up may need retests.
    batches 5
    pools 3
    dilution 2
    positives 0

    # The batches that go into each pool.
    pool 1: 1 2
    pool 2: 3 4
    pool 3: 5

    # Each batch's word, in hexadecimal. The lowest bit is pool 1.
    batch 1: 1
    batch 2: 1
    batch 3: 2
    batch 4: 2
    batch 5: 4

    """
  with_tool(() => {
    expect run_command("plan --batches 5 --tests 9 --dilution 2 --positives 0")
      == CommandResult { stdout: plan }
  })
}

test "the numbers in a plan's heading have no commas" with scenarios {
  with_tool(() => {
    expect run_command("plan --batches 1250 --tests 5000 --dilution 1 --positives 0").stdout
      .starts_with("# This plan takes 1250 of 5000 available tests.\n")
    expect run_command("plan --batches 2 --tests 1 --dilution 2 --positives 0").stdout
      .starts_with("# This plan takes 1 of 1 available test.\n")
  })
}

test "plan says what would fit when the tests are too few" with scenarios {
  with_tool(() => {
    expect run_command("plan --batches 6 --tests 1 --dilution 3 --positives 1")
      == stopped(1, "1 test can't hold every batch within the dilution limit. That alone takes 2.")
    expect run_command("plan --batches 6 --tests 5 --dilution 3 --positives 2") == stopped(
      1,
      "the smallest plan found for 2 positives takes 6 tests. "
        + "With 5 tests, there's a plan for --positives 1.",
    )
  })
}

test "the numbers in a plan's refusals have no commas" with scenarios {
  with_tool(() => {
    expect run_command("plan --batches 9000 --tests 1000 --dilution 2 --positives 2") == stopped(
      1,
      "1000 tests can't hold every batch within the dilution limit. That alone takes 4500.",
    )
    expect run_command("plan --batches 2000 --tests 1000 --dilution 2 --positives 1500") == stopped(
      1,
      "the smallest plan found for 1500 positives takes 2000 tests. "
        + "With 1000 tests, there's a plan for --positives 0.",
    )
    expect run_command("plan --batches 2 --tests 1 --dilution 2 --positives 1") == stopped(
      1,
      "the smallest plan found for 1 positive takes 2 tests. "
        + "With 1 test, there's a plan for --positives 0.",
    )
  })
}

test "a number that's missing or out of range is refused" with scenarios {
  options = each(
    "--batches 0 --tests 5 --dilution 3 --positives 1",
    "--batches 4294967296 --tests 5 --dilution 3 --positives 1",
    "--batches 6 --tests 0 --dilution 3 --positives 1",
    "--batches 6 --tests 5 --dilution 0 --positives 1",
    "--batches 6 --tests 5 --dilution 3 --positives -1",
    "--batches 6 --tests 5 --positives 1",
  )
  with_tool(() => {
    result = run_command("plan {options}")
    expect result.exit_code == 2 and result.stdout == ""
  })
}

test "check passes a sound plan, and names a group that hides a batch" with scenarios {
  with_tool(() => {
    expect run_command("check plan")
      == CommandResult { stdout: "No single batch can hide another.\n" }
    write_file("plan", six_batches.replace("positives 1", "positives 2"))
    expect run_command("check plan")
      == CommandResult { exit_code: 1, stdout: "Batch 1 can be hidden by batches 3-4.\n" }
  })
}

test "check tries groups of up to as many batches as the plan expects" with scenarios {
  with_tool(() => {
    write_plan(7, 4, 2, "0f 13 25 49")
    expect run_command("check plan")
      == CommandResult { stdout: "No group of up to 2 batches can hide another batch.\n" }
    write_plan(7, 4, 3, "0f 13 25 49")
    expect run_command("check plan")
      == CommandResult { exit_code: 1, stdout: "Batch 1 can be hidden by batches 2-4.\n" }
  })
}

test "check finds the group that hides a batch in over 64 pools" with scenarios {
  with_tool(() => {
    write_plan(68, 2, 2, "400000001ffffffff 3ffffffffffffffff bfffffffe00000000")
    expect run_command("check plan")
      == CommandResult { exit_code: 1, stdout: "Batch 2 can be hidden by batches 1 3.\n" }
  })
}

test "a plan that's missing or wrong is refused" with scenarios {
  with_tool(() => {
    expect run_command("check other") == stopped(2, `"other": no such file or folder`)
    write_file("plan", six_batches.replace("batch 6: 9", "batch 6: 8"))
    expect run_command("check plan")
      == stopped(2, "plan:9: pool 1 doesn't match the batches' words")
    write_file("plan", six_batches.replace("dilution 3", "dilution 2"))
    expect run_command("check plan")
      == stopped(2, "plan: pool 1 holds 3 batches, but the dilution limit is 2")
  })
}

fn expect_report(results: Str, exit_code: u8, report: Str) {
  expect run_command("decode plan -", input: results)
    == CommandResult { exit_code, stdout: "{report}\n" }
}

test "decode clears every batch when every pool is negative" with scenarios {
  report = "Cleared: 6\n  batches 1-6\nImplicated: 0\nUncertain: 0\nRetests: 0"
  with_tool(() => expect_report("negative 1-4", 0, report))
}

test "decode finds the one positive" with scenarios {
  report = """
    Cleared: 5
      batches 1-2 4-6
    Implicated: 1
      batch 3: nothing else explains positive pool 1
    Uncertain: 0
    Retests: 0
    """
  with_tool(() => expect_report("positive 1 2\nnegative 3 4", 1, report))
}

test "decode asks for retests when there are more positives than expected" with scenarios {
  report = """
    Cleared: 3
      batches 2 4 6
    Implicated: 0
    Uncertain: 3
      batch 1: no pool clears it or singles it out
      batch 3: no pool clears it or singles it out
      batch 5: no pool clears it or singles it out
    Retests: 3
      test each alone: batches 1 3 5
    """
  with_tool(() => expect_report("positive 1-3\nnegative 4", 1, report))
}

test "decode reports a contradiction, and withdraws its clearances" with scenarios {
  report = """
    Contradictions: 1
      pool 1 is positive, but negative pools cleared all that it holds: batches 1 3 6
    Cleared: 3
      batches 2 4-5
    Implicated: 0
    Uncertain: 3
      batch 1: its clearance is withdrawn
      batch 3: its clearance is withdrawn
      batch 6: its clearance is withdrawn
    Retests: 3
      test each alone: batches 1 3 6
    """
  with_tool(() => expect_report("positive 1\nnegative 2-4", 1, report))
}

// The six batches, after a round in which batches 1, 3 and 6 were each tested alone.
const six_retested = """
  # This round takes 3 of 10 available tests: pools 5-7.
  batches 6
  pools 7
  dilution 3
  positives 1

  # The batches that go into each pool.
  pool 1: 1 3 6
  pool 2: 2 3 5
  pool 3: 1 4 5
  pool 4: 2 4 6
  pool 5: 1
  pool 6: 3
  pool 7: 6

  # Each batch's word, in hexadecimal. The lowest bit is pool 1.
  batch 1: 15
  batch 2: 0a
  batch 3: 23
  batch 4: 0c
  batch 5: 06
  batch 6: 49

  """

const three_withdrawn = """
  Cleared: 3
    batches 2 4-5
  Implicated: 0
  Uncertain: 3
    batch 1: its clearance is withdrawn
    batch 3: its clearance is withdrawn
    batch 6: its clearance is withdrawn
  Retests: 3
    test each alone: batches 1 3 6
  """

test "decode doubts a positive pool whose batches are each negative alone" with scenarios {
  report = """
    Contradictions: 1
      pool 1 is positive, but negative pools cleared all that it holds: batches 1 3 6
        doubt positive pool 1
    {three_withdrawn}
    """
  with_tool(() => {
    write_file("plan", six_retested)
    expect_report("positive 1\nnegative 2-7", 1, report)
    expect run_command("decode plan -", input: "invalid 1\nnegative 2-7").exit_code == 0
  })
}

const pool_2_doubted = """
  Contradictions: 2
    pool 1 is positive, but negative pools cleared all that it holds: batches 1 3 6
    pool 6 is positive, but negative pools cleared all that it holds: batch 3
      doubt negative pool 2
  {three_withdrawn}
  """

test "decode doubts the negative pool that holds a batch that's positive alone" with scenarios {
  with_tool(() => {
    write_file("plan", six_retested)
    expect_report("positive 1 6\nnegative 2-5 7", 1, pool_2_doubted)
    expect run_command("decode plan -", input: "positive 1 6\ninvalid 2\nnegative 3-5 7").stdout
      .starts_with("Cleared: 5\n  batches 1-2 4-6\nImplicated: 1\n  batch 3:")
  })
}

test "decode doubts every negative pool of a batch that's positive alone" with scenarios {
  report = """
    Contradictions: 1
      pool 3 is positive, but negative pools cleared all that it holds: batch 1
        doubt negative pools 1-2 4
    Cleared: 1
      batch 2
    Implicated: 0
    Uncertain: 1
      batch 1: its clearance is withdrawn
    Retests: 1
      test each alone: batch 1

    """
  with_tool(() => {
    write_plan(5, 2, 0, "0f 11")
    write_file("results", "negative 1-2 4\npositive 3\ninvalid 5\n")
    expect run_command("decode plan results") == CommandResult { exit_code: 1, stdout: report }
  })
}

test "decode fills every section, from results with a capital, a comment and CR LF" with scenarios {
  report = """
    Contradictions: 1
      pool 4 is positive, but it holds no batches
    Cleared: 2
      batches 1-2
    Implicated: 1
      batch 3: nothing else explains positive pool 2
    Uncertain: 2
      batch 4: no pool clears it or singles it out
      batch 5: no pool clears it or singles it out
    Retests: 2
      test each alone: batches 4-5
    """
  with_tool(() => {
    write_plan(4, 2, 0, "3 1 2 4 4")
    expect_report("Positive 4 2  # faint\r\n\r\nnegative 1\r\ninvalid 3\r\n", 1, report)
  })
}

test "decode isn't all clear if a batch's pools all failed, or an empty pool is positive"
    with scenarios {
  with_tool(() => {
    expect run_command("decode plan -", input: "invalid 1\nnegative 2-4").exit_code == 0
    expect run_command("decode plan -", input: "invalid 1 3\nnegative 2 4").exit_code == 1
    write_file("plan", "batches 1\npools 2\ndilution 1\npositives 1\nbatch 1: 1\n")
    expect run_command("decode plan -", input: "negative 1\npositive 2").exit_code == 1
  })
}

test "decode says nothing about any batch if the results are wrong" with scenarios {
  with_tool(() => {
    write_file("results", "negative 1-3\npositive 3 4\n")
    expect run_command("decode plan results")
      == stopped(2, "results:2: pool 3 already has a result")
    expect run_command("decode plan other") == stopped(2, `"other": no such file or folder`)
  })
}

test "a comment doesn't swallow the positive result on the line after a lone CR" with scenarios {
  with_tool(() => {
    expect run_command("decode plan -", input: "negative 1-4  # first reading\rpositive 2\r")
      == stopped(2, "-:1: a comment runs on past a line break. End each line with LF or CR LF.")
  })
}

// Writes a plan with no pool lines, whose batches have these words.
fn write_plan(pools: Int, dilution: Int, positives: Int, words: Str) {
  var text = "batches {words.words().count()}\npools {pools}\n"
  text.add("dilution {dilution}\npositives {positives}\n")
  for batch, word in words.words().list() { text.add("batch {batch + 1}: {word}\n") }

  write_file("plan", text)
}

fn write_three_pools_of_four() { write_plan(3, 4, 0, "1 1 1 1 2 2 2 2 4 4 4 4") }

// The report when the second of those pools is positive, but its batches are each negative alone.
fn second_pool_withdrawn(advice: Str) -> Text {
  """
    Contradictions: 1
      pool 2 is positive, but negative pools cleared all that it holds: batches 5-8{advice}
    Cleared: 8
      batches 1-4 9-12
    Implicated: 0
    Uncertain: 4
      batch 5: its clearance is withdrawn
      batch 6: its clearance is withdrawn
      batch 7: its clearance is withdrawn
      batch 8: its clearance is withdrawn
    Retests: 4
      test each alone: batches 5-8
    """
}

test "decode doesn't doubt a positive pool until each batch is negative twice" with scenarios {
  first_round = "negative 1 3\npositive 2\n"
  with_tool(() => {
    write_plan(7, 4, 0, "01 01 01 01 0a 12 22 42 04 04 04 04")
    expect_report("{first_round}negative 4-7", 1, second_pool_withdrawn(""))

    write_plan(11, 4, 0, "001 001 001 001 08a 112 222 442 004 004 004 004")
    expect_report("{first_round}negative 4-10\ninvalid 11", 1, second_pool_withdrawn(""))
    advice = "\n    doubt positive pool 2"
    expect_report("{first_round}negative 4-11", 1, second_pool_withdrawn(advice))
  })
}

// Runs `retest`, and checks its heading, its last pool lines and all of its words.
fn expect_round(results: Str, options: Str, takes: Str, new_pools: Str, words: Str) {
  CommandResult { exit_code, stdout, stderr } =
    run_command("retest plan - {options}", input: results)
  expect exit_code == 0 and stderr == ""
  expect stdout.starts_with("# This round takes {takes}.\nbatches ")
  expect stdout.contains("\n{new_pools}\n\n")
  batch_lines = stdout.lines().filter(line => line.starts_with("batch "))
  expect batch_lines.filter_map(line => line.cut_last(' ').1).join(" ") == words
}

test "retest prints the whole plan, with a pool for each withdrawn batch" with scenarios {
  with_tool(() => {
    write_file("results", "positive 1\nnegative 2-4\n")
    expect run_command("retest plan results --tests 10") == CommandResult { stdout: six_retested }
    expect run_command("retest plan results --tests 1") == stopped(1, "this round needs 3 tests")
  })
}

test "retest gives each uncertain batch a pool when there are tests to spare" with scenarios {
  with_tool(() => {
    write_three_pools_of_four()
    expect_round(
      "negative 1\npositive 2\nnegative 3",
      "--tests 1000",
      "4 of 1000 available tests: pools 4-7",
      "pool 4: 5\npool 5: 6\npool 6: 7\npool 7: 8",
      "01 01 01 01 0a 12 22 42 04 04 04 04",
    )
  })
}

test "retest shares the pools out when the batches outnumber the tests" with scenarios {
  with_tool(() => {
    write_three_pools_of_four()
    expect_round(
      "positive 1\nnegative 2\ninvalid 3",
      "--tests 3",
      "3 of 3 available tests: pools 4-6",
      "pool 4: 1 4 11\npool 5: 2 9 12\npool 6: 3 10",
      "09 11 21 09 02 02 02 02 14 24 0c 14",
    )
    expect_round(
      "negative 1-2\ninvalid 3",
      "--tests 1",
      "1 of 1 available test: pool 4",
      "pool 4: 9 10 11 12",
      "1 1 1 1 2 2 2 2 c c c c",
    )
  })
}

test "retest makes no pool whose result is known already" with scenarios {
  with_tool(() => {
    write_plan(4, 2, 1, "5 9 6 a")
    expect_round(
      "positive 1-4",
      "--tests 2",
      "2 of 2 available tests: pools 5-6",
      "pool 5: 1 4\npool 6: 2 3",
      "15 29 26 1a",
    )

    write_three_pools_of_four()
    expect run_command("retest plan - --tests 1", input: "negative 1\npositive 2\nnegative 3")
      == stopped(1, "this round needs 2 tests")
  })
}

test "retest --confirm tests an implicated batch alone, unless it has been" with scenarios {
  with_tool(() => {
    write_plan(5, 3, 0, "10 03 04 03 06 08 10 10")
    expect_round(
      "positive 1 3 4\nnegative 2\ninvalid 5",
      "--tests 5 --confirm",
      "5 of 5 available tests: pools 6-10",
      "pool 6: 2\npool 7: 3\npool 8: 4\npool 9: 1 8\npool 10: 7",
      "110 023 044 083 006 008 210 110",
    )
  })
}

test "retest says when there's nothing to retest" with scenarios {
  with_tool(() => {
    expect run_command("retest plan - --tests 4", input: "positive 1-2\nnegative 3-4")
      == stopped(1, "nothing to retest")
    expect run_command("retest plan - --tests 4 --confirm", input: "negative 1-4")
      == stopped(1, "nothing to retest")
  })
}

test "the number in a round's refusal has no commas" with scenarios {
  with_tool(() => {
    write_plan(2, 1250, 0, "3 ".repeat(1250))
    expect run_command("retest plan - --tests 1", input: "positive 1\nnegative 2")
      == stopped(1, "this round needs 1250 tests")
  })
}

test "retest and release refuse their files as decode does" with scenarios {
  command = each("retest --tests 9", "release")
  files = each("other results", "plan other", "results results", "plan results")
  with_tool(() => {
    write_file("results", "positive 1-3")
    result = run_command("{command} {files}")
    expect result.exit_code == 2 and result == run_command("decode {files}")
  })
}

test "retest needs at least one test" with scenarios {
  options = each("--confirm", "--tests 0", "--tests -1")
  with_tool(() => {
    result = run_command("retest plan - {options}", input: "positive 1-4")
    expect result.exit_code == 2 and result.stdout == ""
  })
}

// Runs `release` on a file and on standard input, and checks that `decode` exits the same way.
fn expect_sheet(results: Str, exit_code: u8, lines: Str, stderr: Str = "") {
  expected = CommandResult { exit_code, stdout: "batch,negative pools\n{lines}", stderr }
  write_file("results", results)
  expect run_command("release plan results") == expected
  expect run_command("release plan -", input: results) == expected
  expect run_command("decode plan results").exit_code == exit_code
}

fn hold_back(batches: Str) -> Text {
  "poolscreen: hold back {batches}, whatever an earlier sheet says\n"
}

test "release lists each cleared batch with its negative pools" with scenarios {
  with_tool(() => {
    expect_sheet("negative 1-4\n", 0, "1,1 3\n2,2 4\n3,1 2\n4,3 4\n5,2 3\n6,1 4\n")
    expect_sheet("positive 1 2\nnegative 3-4\n", 1, "1,3\n2,4\n4,3 4\n5,3\n6,4\n")
  })
}

test "release shows no invalid or positive pool, and may print only its heading" with scenarios {
  with_tool(() => {
    write_plan(4, 2, 1, "5 9 6 a")
    expect_sheet("invalid 1 3\nnegative 4 2\n", 1, "2,4\n3,2\n4,2 4\n")
    expect_sheet("positive 1-4\n", 1, "")
  })
}

test "release prints not even its heading if a result is missing" with scenarios {
  with_tool(() => {
    write_plan(4, 2, 1, "5 9 6 a")
    write_file("results", "negative 1-3\n")
    expect run_command("release plan results")
      == stopped(2, "results: pool 4 has no result. If its test failed, list it as invalid.")
  })
}

test "release refuses a plan that breaks the dilution limit" with scenarios {
  with_tool(() => {
    write_plan(1, 2, 0, "1 1 1")
    write_file("results", "negative 1\n")
    expect run_command("release plan results")
      == stopped(2, "plan: pool 1 holds 3 batches, but the dilution limit is 2")
  })
}

test "release takes a plan from a later round" with scenarios {
  with_tool(() => {
    write_plan(7, 4, 0, "01 01 01 01 0a 32 0a 52 04 04 04 04")
    expect_sheet(
      "negative 1 3\npositive 2\nnegative 4\npositive 5\nnegative 6\npositive 7\n",
      1,
      "1,1\n2,1\n3,1\n4,1\n5,4\n6,6\n7,4\n9,3\n10,3\n11,3\n12,3\n",
    )
  })
}

test "release writes every pool's number out, with no ranges or commas" with scenarios {
  words = "08{"0".repeat(248)}7 07{"f".repeat(248)}8 1{"0".repeat(250)}"
  with_tool(() => {
    write_plan(1001, 1, 1, words)
    expect_sheet("negative 1-3 1000-1001\ninvalid 4-999\n", 1, "1,1 2 3 1000\n3,1001\n")
  })
}

test "release leaves the withdrawn batches off until their contradiction is settled"
    with scenarios {
  (others, warning) = ("2,2 4\n4,3 4\n5,2 3\n", hold_back("batches 1 3 6"))
  with_tool(() => {
    expect_sheet("positive 1\nnegative 2-4", 1, others, warning)
    write_file("plan", six_retested)

    // Batch 3 is positive on its own, though pool 2 holds it and is negative.
    expect_sheet("positive 1 6\nnegative 2-5 7", 1, others, warning)
    expect_sheet("positive 1\nnegative 2-7", 1, others, warning)
    expect_sheet("invalid 1\nnegative 2-7", 0, "1,3 5\n2,2 4\n3,2 6\n4,3 4\n5,2 3\n6,4 7\n")
  })
}

test "release leaves a cleared batch off if decode doubts all its negative pools" with scenarios {
  results = "positive 1 6\ninvalid 4\nnegative 2 3 5 7\n"
  with_tool(() => {
    write_file("plan", six_retested)
    expect_report(results, 1, pool_2_doubted)
    expect_sheet(results, 1, "4,3\n5,2 3\n", hold_back("batches 1-3 6"))

    // Batch 2's two pools are doubted under different contradictions.
    write_plan(5, 2, 0, "05 03 0a 10")
    expect_sheet("negative 1 2 5\npositive 3 4\n", 1, "4,5\n", hold_back("batches 1-3"))
  })
}

test "a batch that stays on the sheet shows its doubted pools too" with scenarios {
  with_tool(() => {
    write_plan(3, 2, 0, "3 5")
    expect_sheet("negative 1 3\npositive 2\n", 1, "2,1 3\n", hold_back("batch 1"))
  })
}

test "release says to hold back the batches that a later round takes off the sheet" with scenarios {
  results = "positive 1 2\nnegative 3-4\nnegative 5\n"
  with_tool(() => {
    write_plan(5, 3, 1, "05 0a 13 0c 06 09")
    expect_sheet(results, 1, "4,3 4\n", hold_back("batches 1-3 5-6"))
  })
}

test "each batch in a negative pool is on the sheet or held back, and never both" (seed: u64)
    with scenarios {
  (plan, readings) = samples.random_screening(seed)
  var results = "", in_negative_pool = Set<Int>()
  for pool, reading in readings {
    results.add("{reading.name} {pool + 1}\n")
    if reading == :negative {
      in_negative_pool.extend(plan.pools[pool].map(batch => Int(batch) + 1))
    }
  }

  with_tool(() => {
    write_file("plan", plain_plan_file.write(plan))
    result = run_command("release plan -", input: results)
    shipped = result.stdout.lines().filter_map(line => line.cut(',').0.to_int())
    held_back = result.stderr.lines().flat_map(line => {
      samples.numbers_listed(line.trim_prefix("poolscreen: hold back ").cut(',').0)
    })

    expect (shipped + held_back).sorted() == in_negative_pool.keys().sorted()
  })
}

test "help is printed for the command that's named" with scenarios {
  help = """
    usage: poolscreen check PLAN
    check that no small group can hide a batch in a plan
      -h, --help
    """
  with_tool(() => {
    expect run_command("check --help") == CommandResult { stdout: "{help}\n" }
  })
}

test "lost output is reported, whatever was being printed" with scenarios {
  command = each(
    plan_command,
    "check plan",
    "decode plan results",
    "retest plan unsettled --tests 6",
    "release plan results",
    "--help",
    "plan -h",
    "help",
  )
  with_tool(() => {
    write_file("results", "negative 1-4")
    write_file("unsettled", "positive 1-4")
    process = start_command(command)
    process.close_output()
    expect process.wait_for_exit(1m) == 3
  })
}
