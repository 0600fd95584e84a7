// These tests run the real main on a simulated machine. Each command's own are in command_tests/.
// This file has the plans and helpers that those share, and then the tests of several commands.
import server/scenarios { CommandResult, run_command, start_command, write_file }

pub const plan_command = "plan --batches 6 --tests 5 --dilution 3 --positives 1"

pub const six_batches = """
  # This plan takes 4 of 5 available tests.
  # No single batch can hide another.
  batches 6
  pools 4
  dilution 3
  positives 1

  # The batches that go into each pool.
  pool 1: 1 3 6
  pool 2: 2 3 5
  pool 3: 1 4 5
  pool 4: 2 4 6

  # Each batch's word, in hexadecimal. The lowest bit is pool 1.
  batch 1: 5
  batch 2: a
  batch 3: 3
  batch 4: c
  batch 5: 6
  batch 6: 9

  """

// The six batches, after a round in which batches 1, 3 and 6 were each tested alone.
pub const six_retested = """
  # This round takes 3 of 10 available tests: pools 5-7.
  batches 6
  pools 7
  dilution 3
  positives 1

  # The batches that go into each pool.
  pool 1: 1 3 6
  pool 2: 2 3 5
  pool 3: 1 4 5
  pool 4: 2 4 6
  pool 5: 1
  pool 6: 3
  pool 7: 6

  # Each batch's word, in hexadecimal. The lowest bit is pool 1.
  batch 1: 15
  batch 2: 0a
  batch 3: 23
  batch 4: 0c
  batch 5: 06
  batch 6: 49

  """

// Runs a test on a machine whose file "plan" has the six batches.
pub fn with_tool(scene: fn()) {
  scenarios.run(main, autostart: false, files: [("plan", six_batches)], scene)
}

// Writes a plan with no pool lines, whose batches have these words.
pub fn write_plan(pools: Int, dilution: Int, positives: Int, words: Str) {
  var text = "batches {words.words().count()}\npools {pools}\n"
  text.add("dilution {dilution}\npositives {positives}\n")
  for batch, word in words.words().list() { text.add("batch {batch + 1}: {word}\n") }

  write_file("plan", text)
}

pub fn stopped(exit_code: u8, message: Str) -> CommandResult {
  CommandResult { exit_code, stderr: "poolscreen: {message}\n" }
}

test "retest and release refuse their files as decode does" with scenarios {
  command = each("retest --tests 9", "release")
  files = each("other results", "plan other", "results results", "plan results")
  with_tool(() => {
    write_file("results", "positive 1-3")
    result = run_command("{command} {files}")
    expect result.exit_code == 2 and result == run_command("decode {files}")
  })
}

test "help is printed for the command that's named" with scenarios {
  help = """
    usage: poolscreen check PLAN
    check that no small group can hide a batch in a plan
      -h, --help
    """
  with_tool(() => {
    expect run_command("check --help") == CommandResult { stdout: "{help}\n" }
  })
}

test "lost output is reported, whatever was being printed" with scenarios {
  command = each(
    plan_command,
    "check plan",
    "decode plan results",
    "retest plan unsettled --tests 6",
    "release plan results",
    "--help",
    "plan -h",
    "help",
  )
  with_tool(() => {
    write_file("results", "negative 1-4")
    write_file("unsettled", "positive 1-4")
    process = start_command(command)
    process.close_output()
    expect process.wait_for_exit(1m) == 3
  })
}
