// Reads the command line and the files, and prints the answer. Only this module uses ports.
import cli
import io
import system
import ./plan { Dilution, Positives }
import ./plan_file
import ./planner { BatchCount, Refusal, Request, TestCount }

// Plans pooled screening of food batches, and works out what the results mean.
type Command =
  | plan(PlanOptions)  // assign the batches to pools, and print the plan

data PlanOptions {
  batches: BatchCount,   // how many batches there are
  tests: TestCount,      // how many tests are available
  dilution: Dilution,    // the most batches that one pool may hold
  positives: Positives,  // the most contaminated batches that you expect
}

Command is cli.Cli
PlanOptions is cli.Cli

const answer_is_no: u8 = 1
const output_lost: u8 = 3

data Answer { text: Text, exit_code: u8 = 0 }
data Stop { message: Text, exit_code: u8 }

fn run_plan(options: PlanOptions) -> Answer {
  PlanOptions { batches, tests, dilution, positives } = options
  request = Request { batches, tests, dilution, positives }
  plan = planner.make_plan(request) catch refusal {
    fail Stop { message: explain(refusal, request), exit_code: answer_is_no }
  }

  heading = "# This plan takes {plan.pool_count} of {tests.with_noun("available test")}.\n"
  Answer { text: "{heading}# {no_hiding(positives)}\n{plan_file.write(plan)}" }
}

fn explain(refusal: Refusal, request: Request) -> Text {
  available = request.tests.with_noun("test")
  match refusal {
    :no_room(needed) =>
      "{available} can't hold every batch within the dilution limit. That alone takes {needed}."
    :too_few_tests(needed, fits) =>
      "the smallest plan found for {request.positives.with_noun("positive")} takes {needed} tests. "
        + "With {available}, there's a plan for --positives {fits}."
  }
}

fn no_hiding(positives: Positives) -> Text {
  match positives {
    0 => "No positives are expected, so any that turns up may need retests."
    1 => "No single batch can hide another."
    else => "No group of up to {positives} batches can hide another batch."
  }
}

fn run(command: Command) -> u8 {
  answer = match command {
    :plan(options) => run_plan(options)
  }

  io.write_stdout(answer.text) catch e {
    fail Stop { message: "the output is incomplete: {e}", exit_code: output_lost }
  }

  answer.exit_code
}

fn main() -> u8 {
  command = cli.read<Command>("poolscreen") catch e { return cli.report(e) }
  run(command) catch stop {
    io.report(stop.exit_code, "poolscreen: {system.unquoted_line(stop.message)}")
  }
}
