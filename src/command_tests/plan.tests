import server/scenarios { CommandResult, run_command }
import ../main { plan_command, six_batches, stopped, with_tool }

test "plan prints the pools and the words" with scenarios {
  with_tool(() => {
    expect run_command(plan_command) == CommandResult { stdout: six_batches }
  })
}

test "plan puts each batch in one pool if no positives are expected" with scenarios {
  plan = """
    # This plan takes 3 of 9 available tests.
    # No positives are expected, so any that turns up may need retests.
    batches 5
    pools 3
    dilution 2
    positives 0

    # The batches that go into each pool.
    pool 1: 1 2
    pool 2: 3 4
    pool 3: 5

    # Each batch's word, in hexadecimal. The lowest bit is pool 1.
    batch 1: 1
    batch 2: 1
    batch 3: 2
    batch 4: 2
    batch 5: 4

    """
  with_tool(() => {
    expect run_command("plan --batches 5 --tests 9 --dilution 2 --positives 0")
      == CommandResult { stdout: plan }
  })
}

test "the numbers in a plan's heading have no commas" with scenarios {
  with_tool(() => {
    expect run_command("plan --batches 1250 --tests 5000 --dilution 1 --positives 0").stdout
      .starts_with("# This plan takes 1250 of 5000 available tests.\n")
    expect run_command("plan --batches 2 --tests 1 --dilution 2 --positives 0").stdout
      .starts_with("# This plan takes 1 of 1 available test.\n")
  })
}

test "plan says what would fit when the tests are too few" with scenarios {
  with_tool(() => {
    expect run_command("plan --batches 6 --tests 1 --dilution 3 --positives 1")
      == stopped(1, "1 test can't hold every batch within the dilution limit. That alone takes 2.")
    expect run_command("plan --batches 6 --tests 5 --dilution 3 --positives 2") == stopped(
      1,
      "the smallest plan found for 2 positives takes 6 tests. "
        + "With 5 tests, there's a plan for --positives 1.",
    )
  })
}

test "the numbers in a plan's refusals have no commas" with scenarios {
  with_tool(() => {
    expect run_command("plan --batches 9000 --tests 1000 --dilution 2 --positives 2") == stopped(
      1,
      "1000 tests can't hold every batch within the dilution limit. That alone takes 4500.",
    )
    expect run_command("plan --batches 2000 --tests 1000 --dilution 2 --positives 1500") == stopped(
      1,
      "the smallest plan found for 1500 positives takes 2000 tests. "
        + "With 1000 tests, there's a plan for --positives 0.",
    )
    expect run_command("plan --batches 2 --tests 1 --dilution 2 --positives 1") == stopped(
      1,
      "the smallest plan found for 1 positive takes 2 tests. "
        + "With 1 test, there's a plan for --positives 0.",
    )
  })
}

test "a number that's missing or out of range is refused" with scenarios {
  options = each(
    "--batches 0 --tests 5 --dilution 3 --positives 1",
    "--batches 4294967296 --tests 5 --dilution 3 --positives 1",
    "--batches 6 --tests 0 --dilution 3 --positives 1",
    "--batches 6 --tests 5 --dilution 0 --positives 1",
    "--batches 6 --tests 5 --dilution 3 --positives -1",
    "--batches 6 --tests 5 --positives 1",
  )
  with_tool(() => {
    result = run_command("plan {options}")
    expect result.exit_code == 2 and result.stdout == ""
  })
}
