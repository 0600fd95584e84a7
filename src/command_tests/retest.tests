import server/scenarios { CommandResult, run_command, write_file }
import ../main { six_retested, stopped, with_tool, write_plan }

fn write_three_pools_of_four() { write_plan(3, 4, 0, "1 1 1 1 2 2 2 2 4 4 4 4") }

// Runs `retest`, and checks its heading, its last pool lines and all of its words.
fn expect_round(results: Str, options: Str, takes: Str, new_pools: Str, words: Str) {
  CommandResult { exit_code, stdout, stderr } =
    run_command("retest plan - {options}", input: results)
  expect exit_code == 0 and stderr == ""
  expect stdout.starts_with("# This round takes {takes}.\nbatches ")
  expect stdout.contains("\n{new_pools}\n\n")
  batch_lines = stdout.lines().filter(line => line.starts_with("batch "))
  expect batch_lines.filter_map(line => line.cut_last(' ').1).join(" ") == words
}

test "retest prints the whole plan, with a pool for each withdrawn batch" with scenarios {
  with_tool(() => {
    write_file("results", "positive 1\nnegative 2-4\n")
    expect run_command("retest plan results --tests 10") == CommandResult { stdout: six_retested }
    expect run_command("retest plan results --tests 1") == stopped(1, "this round needs 3 tests")
  })
}

test "retest gives each uncertain batch a pool when there are tests to spare" with scenarios {
  with_tool(() => {
    write_three_pools_of_four()
    expect_round(
      "negative 1\npositive 2\nnegative 3",
      "--tests 1000",
      "4 of 1000 available tests: pools 4-7",
      "pool 4: 5\npool 5: 6\npool 6: 7\npool 7: 8",
      "01 01 01 01 0a 12 22 42 04 04 04 04",
    )
  })
}

test "retest shares the pools out when the batches outnumber the tests" with scenarios {
  with_tool(() => {
    write_three_pools_of_four()
    expect_round(
      "positive 1\nnegative 2\ninvalid 3",
      "--tests 3",
      "3 of 3 available tests: pools 4-6",
      "pool 4: 1 4 11\npool 5: 2 9 12\npool 6: 3 10",
      "09 11 21 09 02 02 02 02 14 24 0c 14",
    )
    expect_round(
      "negative 1-2\ninvalid 3",
      "--tests 1",
      "1 of 1 available test: pool 4",
      "pool 4: 9 10 11 12",
      "1 1 1 1 2 2 2 2 c c c c",
    )
  })
}

test "retest makes no pool whose result is known already" with scenarios {
  with_tool(() => {
    write_plan(4, 2, 1, "5 9 6 a")
    expect_round(
      "positive 1-4",
      "--tests 2",
      "2 of 2 available tests: pools 5-6",
      "pool 5: 1 4\npool 6: 2 3",
      "15 29 26 1a",
    )

    write_three_pools_of_four()
    expect run_command("retest plan - --tests 1", input: "negative 1\npositive 2\nnegative 3")
      == stopped(1, "this round needs 2 tests")
  })
}

test "retest --confirm tests an implicated batch alone, unless it has been" with scenarios {
  with_tool(() => {
    write_plan(5, 3, 0, "10 03 04 03 06 08 10 10")
    expect_round(
      "positive 1 3 4\nnegative 2\ninvalid 5",
      "--tests 5 --confirm",
      "5 of 5 available tests: pools 6-10",
      "pool 6: 2\npool 7: 3\npool 8: 4\npool 9: 1 8\npool 10: 7",
      "110 023 044 083 006 008 210 110",
    )
  })
}

test "retest says when there's nothing to retest" with scenarios {
  with_tool(() => {
    expect run_command("retest plan - --tests 4", input: "positive 1-2\nnegative 3-4")
      == stopped(1, "nothing to retest")
    expect run_command("retest plan - --tests 4 --confirm", input: "negative 1-4")
      == stopped(1, "nothing to retest")
  })
}

test "the number in a round's refusal has no commas" with scenarios {
  with_tool(() => {
    write_plan(2, 1250, 0, "3 ".repeat(1250))
    expect run_command("retest plan - --tests 1", input: "positive 1\nnegative 2")
      == stopped(1, "this round needs 1250 tests")
  })
}

test "retest needs at least one test" with scenarios {
  options = each("--confirm", "--tests 0", "--tests -1")
  with_tool(() => {
    result = run_command("retest plan - {options}", input: "positive 1-4")
    expect result.exit_code == 2 and result.stdout == ""
  })
}
