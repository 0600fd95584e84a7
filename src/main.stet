// Reads the command line and the files, and prints the answer. Only this module uses ports.
import cli
import io
import system
import ./hiding/groups { can_be_hidden }
import ./hiding/hiding
import ./lines { Mistake }
import ./messages
import ./plan { Dilution, Plan, Positives }
import ./plan_file
import ./planner { BatchCount, Request, TestCount }
import ./ranges
import ./report
import ./results_file
import ./rounds
import ./screening { Findings, Reading, interpret }
import ./sheet

// Plans pooled screening of food batches, and works out what the results mean.
type Command =
  | plan(PlanOptions)  // assign the batches to pools, and print the plan
  | check(plan: cli.File)  // check that no small group can hide a batch in a plan
  | decode(plan: cli.File, results: cli.FileOrDash)  // say what the results mean for each batch
  | retest(plan: cli.File, results: cli.FileOrDash, RetestOptions)  // add a round of retests
  | release(plan: cli.File, results: cli.FileOrDash)  // print a sheet of the cleared batches

data PlanOptions {
  batches: BatchCount,   // how many batches there are
  tests: TestCount,      // how many tests are available
  dilution: Dilution,    // the most batches that one pool may hold
  positives: Positives,  // the most contaminated batches that you expect
}

data RetestOptions {
  tests: TestCount,  // how many tests are available for this round
  confirm: Bool,     // also test each implicated batch alone
}

Command is cli.Cli
PlanOptions is cli.Cli
RetestOptions is cli.Cli

type FailureCode = u8 where it > 0

const answer_is_no: FailureCode = 1
const bad_input: FailureCode = 2
const output_lost: FailureCode = 3

data Stop { message: Text, exit_code: FailureCode }

fn run_plan(options: PlanOptions) -> u8 {
  // The plan that's printed is for the options given, and no batch in it can be hidden.
  claim before print_plan(_, printed) {
    printed.words.count() == options.batches
      and printed.pools.size <= options.tests
      and (every members in printed.pools { members.size <= options.dilution })
      and printed.positives == options.positives
      and every batch in 0..options.batches { not can_be_hidden(printed, batch) }
  }

  // It's printed once, after its heading, and nothing else is.
  claim if succeeds {
    result == 0 and any print_plan(top, printed) returned _ {
      io.printed() == top.bytes + plan_file.whole_text(printed)
    }
  }

  PlanOptions { batches, tests, dilution, positives } = options
  request = Request { batches, tests, dilution, positives }
  plan = planner.make_plan(request) catch refusal {
    fail Stop { message: messages.plan_refusal(refusal, request), exit_code: answer_is_no }
  }

  print_plan(messages.plan_heading(plan, tests), plan)
  0
}

fn print_plan(heading: Str, plan: Plan) {
  claim if succeeds { io.printed() == heading.bytes + plan_file.whole_text(plan) }

  var piece = copy heading.bytes, written: Size = 0
  loop {
    invariant io.printed() is some(out)
      and out + piece == heading.bytes + plan_file.text_of_parts(plan, 0, written)

    end = plan_file.write_piece(edit piece, plan, written)
    proof plan_file.pieces_join(plan, written, end)
    print(piece)
    if end == plan_file.part_count(plan) { return }
    piece.clear()
    written = end
  }
}

fn run_check(plan: Plan) -> u8 {
  // A plan passes just when no batch can be hidden.
  claim if succeeds {
    (result == 0) == every batch in 0..plan.words.count() { not can_be_hidden(plan, batch) }
  }

  // Otherwise it prints the batch and the group that were found.
  claim if succeeds and result != 0 {
    any hiding.find(searched) returned some(hidden) {
      searched == plan
        and io.printed()
          == "Batch {hidden.batch + 1} can be hidden by ".bytes
            + ranges.listing(:batch, hidden.group)
            + ".\n"
    }
  }

  found = hiding.find(plan) else {
    print("{messages.no_hiding(plan.positives)}\n")
    return 0
  }

  print("{messages.hidden_batch(found)}\n")
  answer_is_no
}

fn run_decode(plan: Plan, results: cli.FileOrDash) -> u8 {
  // It prints the report on the results that it read.
  claim if succeeds {
    any results_file.read returned given {
      has_decoded(plan, results, given, result)
        and io.printed() == report.text_of(plan, given, interpret(plan, given))
    }
  }

  Decoded { readings, findings, exit_code } = decode(plan, results)
  print(report.write(plan, readings, findings))
  exit_code
}

fn run_retest(plan: Plan, results: cli.FileOrDash, options: RetestOptions) -> u8 {
  // After its heading, it prints just the round for the options and the results that it read.
  claim if succeeds {
    result == 0 and any rounds.add_round(earlier, used, tests, confirm) returned made {
      earlier == plan
        and has_read(results, used)
        and tests == options.tests
        and confirm == options.confirm
        and any messages.round_heading returned top {
          io.printed() == top.bytes + plan_file.whole_text(made)
        }
    }
  }

  readings = read_results(results, plan)
  next = rounds.add_round(plan, readings, options.tests, options.confirm) catch refusal {
    fail Stop { message: messages.round_refusal(refusal), exit_code: answer_is_no }
  }

  print_plan(messages.round_heading(plan.pool_count, next.pool_count, options.tests), next)
  0
}

fn run_release(plan: Plan, results: cli.FileOrDash) -> u8 {
  // It prints the sheet and the warning for the results that it read.
  claim if succeeds {
    any results_file.read returned given {
      findings = interpret(plan, given)
      has_decoded(plan, results, given, result)
        and io.printed() == sheet.text_of(plan, given, findings)
        and has_warned_of(
          sheet.held_back_batches(plan, given, findings.verdicts, plan.words.count())
        )
    }
  }

  Decoded { readings, findings, exit_code } = decode(plan, results)
  release = sheet.write(plan, readings, findings)

  // The warning comes first, since it's needed even if the sheet can't be written. It doesn't go
  // through `io.report`, which would cut a long list short.
  if not release.held_back.is_empty() {
    io.print_error("poolscreen: {messages.hold_back(release.held_back)}")
  }

  print(release.sheet)
  exit_code
}

spec fn has_warned_of(held_back: [Int]) -> Bool {
  io.print_error.calls.size == Int(held_back.size > 0)
    and every io.print_error(warning) returned _ {
      warning.bytes
        == "poolscreen: hold back ".bytes
          + ranges.listing(:batch, held_back)
          + ", whatever an earlier sheet says"
    }
}

// What `decode` and `release` both work from.
data Decoded { readings: List<Reading>, findings: Findings, exit_code: u8 }

fn decode(plan: Plan, results: cli.FileOrDash) -> Decoded {
  readings = read_results(results, plan)
  findings = interpret(plan, readings)
  proof screening.all_clear_means_no_positive(plan, readings)
  Decoded { readings, findings, exit_code: if findings.is_all_clear() { 0 } else { answer_is_no } }
}

// Says that these are the file's readings, and that the exit code is 0 just when all is clear.
spec fn has_decoded(
  plan: Plan,
  results: cli.FileOrDash,
  readings: [Reading],
  exit_code: u8,
) -> Bool {
  has_read(results, readings) and (exit_code == 0) == screening.all_test_negative(plan, readings)
}

fn read_plan(file: cli.File) -> Plan {
  parse_plan(file.path()) catch e {
    match e {
      Mistake(mistake) => fail stop_at(file.text(), mistake)
      io.Error(error) => fail Stop { message: "{error}", exit_code: bad_input }
    }
  }
}

fn parse_plan(path: Path) -> Plan {
  // No line that's refused is passed over, and the plan is the one that the parser makes.
  claim if succeeds {
    io.reader(path) returned _
      and plan_file.Parser.add_line never failed
      and io.Reader.each_line never failed
      and any plan_file.Parser.finish returned parsed { result == parsed }
  }

  var parser = plan_file.Parser.new()
  io.reader(path).each_line(line => parser.add_line(line))
  parser.finish()
}

fn read_results(file: cli.FileOrDash, plan: Plan) -> List<Reading> {
  results_file.read(read_text(file.path()), plan.pool_count) catch Mistake(mistake) {
    fail stop_at(file.text(), mistake)
  }
}

// Says that the file was read, and that its text gave these readings.
spec fn has_read(results: cli.FileOrDash, readings: [Reading]) -> Bool {
  any read_text(path) returned text {
    any results_file.read(parsed, _) returned given {
      identical(path, results.path()) and parsed == text and given == readings
    }
  }
}

// Reads standard input if there's no path. Only a comment can get away with not being UTF-8.
fn read_text(path: Path?) -> Text {
  claim if succeeds {
    io.reader_or_stdin(path) returned _
      and any io.Reader.read_all returned bytes { result == bytes.utf8_lossy() }
  }

  bytes = io.reader_or_stdin(path).read_all() catch e {
    fail Stop { message: "{e}", exit_code: bad_input }
  }

  bytes.utf8_lossy()
}

fn stop_at(file_name: Str, mistake: Mistake) -> Stop {
  place = if mistake.line_number is some(number) { ":{number}" } else { "" }
  Stop { message: "{file_name}{place}: {mistake.message}", exit_code: bad_input }
}

fn print(bytes: [u8]) {
  io.write_stdout(bytes) catch e {
    fail Stop { message: "the output is incomplete: {e}", exit_code: output_lost }
  }
}

// Returns the exit code.
fn run() -> u8 {
  command = cli.read<Command>("poolscreen", prints_help: false) catch e {
    if e.reason != :help { return cli.report(e) }
    for line in e.help { print("{line}\n") }
    return 0
  }

  match command {
    :plan(options) => run_plan(options)
    :check(file) => run_check(read_plan(file))
    :decode(file, results) => run_decode(read_plan(file), results)
    :retest(file, results, options) => run_retest(read_plan(file), results, options)
    :release(file, results) => run_release(read_plan(file), results)
  }
}

// Says that the command ran to its end, on the files that it names, and that its answer was yes.
spec fn has_passed(command: Command) -> Bool {
  match command {
    :plan(options) => run_plan(options) returned 0
    :check(file) => any parse_plan(path) returned plan {
      identical(path, file.path()) and run_check(plan) returned 0
    }
    :decode(file, results) => any parse_plan(path) returned plan {
      identical(path, file.path()) and any run_decode(decoded, source) returned 0 {
        decoded == plan and identical(source, results)
      }
    }
    :retest(file, results, options) => any parse_plan(path) returned plan {
      identical(path, file.path()) and any run_retest(retested, source, given) returned 0 {
        retested == plan and identical(source, results) and given == options
      }
    }
    :release(file, results) => any parse_plan(path) returned plan {
      identical(path, file.path()) and any run_release(released, source) returned 0 {
        released == plan and identical(source, results)
      }
    }
  }
}

fn main() -> u8 {
  // No failure passes for a yes, and no yes is lost.
  claim every cli.read<Command> returned command { (result == 0) == has_passed(command) }
  claim cli.read<Command> returned _ or any cli.read<Command> failed e {
    (result == 0) == (e.reason == :help and print never failed)
  }

  run() catch stop {
    io.report(stop.exit_code, "poolscreen: {system.unquoted_line(stop.message)}")
  }
}
