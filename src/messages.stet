// Words the commands' headings, refusals and one-line answers.
import ./hiding/hiding { Hiding }
import ./plan { Plan, Positives }
import ./planner { Request, TestCount }
import ./ranges { list_of }
import ./rounds

pub fn plan_heading(plan: Plan, tests: TestCount) -> Text {
  "# This plan takes {plan.pool_count} of {available_tests(tests)}.\n"
    + "# {no_hiding(plan.positives)}\n"
}

pub fn plan_refusal(refusal: planner.Refusal, request: Request) -> Text {
  available = counted(request.tests, "test")
  match refusal {
    :no_room(needed) =>
      "{available} can't hold every batch within the dilution limit. That alone takes {needed}."
    :too_few_tests(needed, fits) =>
      "the smallest plan found for {counted(request.positives, "positive")} takes {needed} tests. "
        + "With {available}, there's a plan for --positives {fits}."
  }
}

pub fn no_hiding(positives: Positives) -> Text {
  match positives {
    0 => "No positives are expected, so any that turns up may need retests."
    1 => "No single batch can hide another."
    else => "No group of up to {positives} batches can hide another batch."
  }
}

pub fn hidden_batch(found: Hiding) -> Text {
  "Batch {found.batch + 1} can be hidden by {list_of(:batch, found.group)}."
}

pub fn round_heading(first_pool: Size, pool_count: Size, tests: TestCount) -> Text {
  added: List<Size> = List.filled_by(pool_count - first_pool, at => first_pool + at)
  "# This round takes {added.size} of {available_tests(tests)}: {list_of(:pool, added)}.\n"
}

pub fn round_refusal(refusal: rounds.Refusal) -> Text {
  match refusal {
    :nothing_to_retest => "nothing to retest"
    :too_few_tests(needed) => "this round needs {needed} tests"
  }
}

pub fn hold_back(batches: [Size]) -> Text {
  "hold back {list_of(:batch, batches)}, whatever an earlier sheet says"
}

fn available_tests(tests: TestCount) -> Text { counted(tests, "available test") }

// Unlike `with_noun`, this puts no commas in the number.
fn counted(count: Int, noun: Str) -> Text {
  if count == 1 { "1 {noun}" } else { "{count} {noun}s" }
}
