import server/scenarios { CommandResult, run_command, write_file }
import ../main { six_retested, stopped, with_tool, write_plan }

const three_withdrawn = """
  Cleared: 3
    batches 2 4-5
  Implicated: 0
  Uncertain: 3
    batch 1: its clearance is withdrawn
    batch 3: its clearance is withdrawn
    batch 6: its clearance is withdrawn
  Retests: 3
    test each alone: batches 1 3 6
  """

pub const pool_2_doubted = """
  Contradictions: 2
    pool 1 is positive, but negative pools cleared all that it holds: batches 1 3 6
    pool 6 is positive, but negative pools cleared all that it holds: batch 3
      doubt negative pool 2
  {three_withdrawn}
  """

// The report when the second of those pools is positive, but its batches are each negative alone.
fn second_pool_withdrawn(advice: Str) -> Text {
  """
    Contradictions: 1
      pool 2 is positive, but negative pools cleared all that it holds: batches 5-8{advice}
    Cleared: 8
      batches 1-4 9-12
    Implicated: 0
    Uncertain: 4
      batch 5: its clearance is withdrawn
      batch 6: its clearance is withdrawn
      batch 7: its clearance is withdrawn
      batch 8: its clearance is withdrawn
    Retests: 4
      test each alone: batches 5-8
    """
}

pub fn expect_report(results: Str, exit_code: u8, report: Str) {
  expect run_command("decode plan -", input: results)
    == CommandResult { exit_code, stdout: "{report}\n" }
}

test "decode clears every batch when every pool is negative" with scenarios {
  report = "Cleared: 6\n  batches 1-6\nImplicated: 0\nUncertain: 0\nRetests: 0"
  with_tool(() => expect_report("negative 1-4", 0, report))
}

test "decode finds the one positive" with scenarios {
  report = """
    Cleared: 5
      batches 1-2 4-6
    Implicated: 1
      batch 3: nothing else explains positive pool 1
    Uncertain: 0
    Retests: 0
    """
  with_tool(() => expect_report("positive 1 2\nnegative 3 4", 1, report))
}

test "decode asks for retests when there are more positives than expected" with scenarios {
  report = """
    Cleared: 3
      batches 2 4 6
    Implicated: 0
    Uncertain: 3
      batch 1: no pool clears it or singles it out
      batch 3: no pool clears it or singles it out
      batch 5: no pool clears it or singles it out
    Retests: 3
      test each alone: batches 1 3 5
    """
  with_tool(() => expect_report("positive 1-3\nnegative 4", 1, report))
}

test "decode reports a contradiction, and withdraws its clearances" with scenarios {
  report = """
    Contradictions: 1
      pool 1 is positive, but negative pools cleared all that it holds: batches 1 3 6
    Cleared: 3
      batches 2 4-5
    Implicated: 0
    Uncertain: 3
      batch 1: its clearance is withdrawn
      batch 3: its clearance is withdrawn
      batch 6: its clearance is withdrawn
    Retests: 3
      test each alone: batches 1 3 6
    """
  with_tool(() => expect_report("positive 1\nnegative 2-4", 1, report))
}

test "decode doubts a positive pool whose batches are each negative alone" with scenarios {
  report = """
    Contradictions: 1
      pool 1 is positive, but negative pools cleared all that it holds: batches 1 3 6
        doubt positive pool 1
    {three_withdrawn}
    """
  with_tool(() => {
    write_file("plan", six_retested)
    expect_report("positive 1\nnegative 2-7", 1, report)
    expect run_command("decode plan -", input: "invalid 1\nnegative 2-7").exit_code == 0
  })
}

test "decode doubts the negative pool that holds a batch that's positive alone" with scenarios {
  with_tool(() => {
    write_file("plan", six_retested)
    expect_report("positive 1 6\nnegative 2-5 7", 1, pool_2_doubted)
    expect run_command("decode plan -", input: "positive 1 6\ninvalid 2\nnegative 3-5 7").stdout
      .starts_with("Cleared: 5\n  batches 1-2 4-6\nImplicated: 1\n  batch 3:")
  })
}

test "decode doubts every negative pool of a batch that's positive alone" with scenarios {
  report = """
    Contradictions: 1
      pool 3 is positive, but negative pools cleared all that it holds: batch 1
        doubt negative pools 1-2 4
    Cleared: 1
      batch 2
    Implicated: 0
    Uncertain: 1
      batch 1: its clearance is withdrawn
    Retests: 1
      test each alone: batch 1

    """
  with_tool(() => {
    write_plan(5, 2, 0, "0f 11")
    write_file("results", "negative 1-2 4\npositive 3\ninvalid 5\n")
    expect run_command("decode plan results") == CommandResult { exit_code: 1, stdout: report }
  })
}

test "decode fills every section, from results with a capital, a comment and CR LF" with scenarios {
  report = """
    Contradictions: 1
      pool 4 is positive, but it holds no batches
    Cleared: 2
      batches 1-2
    Implicated: 1
      batch 3: nothing else explains positive pool 2
    Uncertain: 2
      batch 4: no pool clears it or singles it out
      batch 5: no pool clears it or singles it out
    Retests: 2
      test each alone: batches 4-5
    """
  with_tool(() => {
    write_plan(4, 2, 0, "3 1 2 4 4")
    expect_report("Positive 4 2  # faint\r\n\r\nnegative 1\r\ninvalid 3\r\n", 1, report)
  })
}

test "decode isn't all clear if a batch's pools all failed, or an empty pool is positive"
    with scenarios {
  with_tool(() => {
    expect run_command("decode plan -", input: "invalid 1\nnegative 2-4").exit_code == 0
    expect run_command("decode plan -", input: "invalid 1 3\nnegative 2 4").exit_code == 1
    write_file("plan", "batches 1\npools 2\ndilution 1\npositives 1\nbatch 1: 1\n")
    expect run_command("decode plan -", input: "negative 1\npositive 2").exit_code == 1
  })
}

test "decode says nothing about any batch if the results are wrong" with scenarios {
  with_tool(() => {
    write_file("results", "negative 1-3\npositive 3 4\n")
    expect run_command("decode plan results")
      == stopped(2, "results:2: pool 3 already has a result")
    expect run_command("decode plan other") == stopped(2, `"other": no such file or folder`)
  })
}

test "a comment doesn't swallow the positive result on the line after a lone CR" with scenarios {
  with_tool(() => {
    expect run_command("decode plan -", input: "negative 1-4  # first reading\rpositive 2\r")
      == stopped(2, "-:1: a comment runs on past a line break. End each line with LF or CR LF.")
  })
}

test "decode doesn't doubt a positive pool until each batch is negative twice" with scenarios {
  first_round = "negative 1 3\npositive 2\n"
  with_tool(() => {
    write_plan(7, 4, 0, "01 01 01 01 0a 12 22 42 04 04 04 04")
    expect_report("{first_round}negative 4-7", 1, second_pool_withdrawn(""))

    write_plan(11, 4, 0, "001 001 001 001 08a 112 222 442 004 004 004 004")
    expect_report("{first_round}negative 4-10\ninvalid 11", 1, second_pool_withdrawn(""))
    advice = "\n    doubt positive pool 2"
    expect_report("{first_round}negative 4-11", 1, second_pool_withdrawn(advice))
  })
}
