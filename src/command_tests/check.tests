import server/scenarios { CommandResult, run_command, write_file }
import ../main { six_batches, stopped, with_tool, write_plan }

test "check passes a sound plan, and names a group that hides a batch" with scenarios {
  with_tool(() => {
    expect run_command("check plan")
      == CommandResult { stdout: "No single batch can hide another.\n" }
    write_file("plan", six_batches.replace("positives 1", "positives 2"))
    expect run_command("check plan")
      == CommandResult { exit_code: 1, stdout: "Batch 1 can be hidden by batches 3-4.\n" }
  })
}

test "check tries groups of up to as many batches as the plan expects" with scenarios {
  with_tool(() => {
    write_plan(7, 4, 2, "0f 13 25 49")
    expect run_command("check plan")
      == CommandResult { stdout: "No group of up to 2 batches can hide another batch.\n" }
    write_plan(7, 4, 3, "0f 13 25 49")
    expect run_command("check plan")
      == CommandResult { exit_code: 1, stdout: "Batch 1 can be hidden by batches 2-4.\n" }
  })
}

test "check finds the group that hides a batch in over 64 pools" with scenarios {
  with_tool(() => {
    write_plan(68, 2, 2, "400000001ffffffff 3ffffffffffffffff bfffffffe00000000")
    expect run_command("check plan")
      == CommandResult { exit_code: 1, stdout: "Batch 2 can be hidden by batches 1 3.\n" }
  })
}

test "a plan that's missing or wrong is refused" with scenarios {
  with_tool(() => {
    expect run_command("check other") == stopped(2, `"other": no such file or folder`)
    write_file("plan", six_batches.replace("batch 6: 9", "batch 6: 8"))
    expect run_command("check plan")
      == stopped(2, "plan:9: pool 1 doesn't match the batches' words")
    write_file("plan", six_batches.replace("dilution 3", "dilution 2"))
    expect run_command("check plan")
      == stopped(2, "plan: pool 1 holds 3 batches, but the dilution limit is 2")
  })
}
