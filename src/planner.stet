// Chooses the smallest layout that any design offers, and checks it before it becomes a plan.
import ./designs/layout { Layout }
import ./designs/packing
import ./designs/polynomials
import ./designs/subsets
import ./hiding
import ./plan { Dilution, Plan, Positives }
import ./words { Words }

// The designs' arithmetic needs some bound, and memory runs out well before this one.
pub type BatchCount = Int where 1 <= it < 1 << 32
pub type TestCount = Int where it >= 1

pub data Request { batches: BatchCount, tests: TestCount, dilution: Dilution, positives: Positives }

pub type Refusal =
  | no_room(needed: Int)  // The pools can't even hold every batch once.
  | too_few_tests(needed: Int, positives_that_fit: Int)

pub fn make_plan(request: Request) -> Plan {
  tested claim if succeeds {
    result.words.count() == request.batches
      and result.pool_count <= request.tests
      and result.dilution == request.dilution
      and result.positives == request.positives
  }

  tested claim if succeeds { hiding.find(result) is none }

  fewest = request.batches.ceil_div(request.dilution)
  if fewest > request.tests { fail Refusal.no_room(fewest) }

  best = smallest_layout(request)
  if best.pool_count > request.tests {
    fail Refusal.too_few_tests(best.pool_count, positives_that_fit(request))
  }

  var words = Words.new()
  for pools in best.pools_by_batch { words.add(pools.map(pool => u32(pool))) }
  if words.count() != request.batches { panic("a design has the wrong number of batches") }
  plan = Plan.new(words, best.pool_count, request.dilution, request.positives) catch _ {
    panic("a design overfills a pool or leaves a batch out")
  }

  if hiding.find(plan) is not none { panic("a design lets a group hide a batch") }
  plan
}

fn smallest_layout(request: Request) -> Layout {
  Request { batches, positives, .. } = request
  dilution = min(request.dilution, batches)
  if positives == 0 { return layout.in_runs(batches, dilution) }

  // A batch with no pool to itself has to be in more pools than there are positives. So unless a
  // pool holds more batches than that, pooling saves nothing.
  alone = layout.in_runs(batches, 1)
  if dilution - 1 <= positives { return alone }
  if positives == 1 {
    return subsets.design(batches, dilution, alone.pool_count) else alone
  }

  coded = polynomials.design(batches, dilution, positives, alone.pool_count) else alone
  packing.design(batches, dilution, positives, coded.pool_count) else coded
}

// Returns how many positives the tests would do for, when they do for none but not for the request.
fn positives_that_fit(request: Request) -> Int {
  var fits = 0, too_many = request.positives
  while too_many - fits > 1 {
    positives = fits + (too_many - fits) / 2
    if smallest_layout(Request { ..request, positives }).pool_count <= request.tests {
      fits = positives
    } else {
      too_many = positives
    }
  }

  fits
}
