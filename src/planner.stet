// Chooses the smallest layout that any design offers, and checks it before it becomes a plan.
import ./designs/packing { Attempts }
import ./designs/polynomials
import ./designs/runs
import ./designs/subsets
import ./hiding/groups { can_be_hidden }
import ./hiding/hiding
import ./plan { Dilution, Plan, Positives }
import ./words { Words }

// The designs' arithmetic needs some bound, and memory runs out well before this one.
pub type BatchCount = Int where 1 <= it < 1 << 32
pub type TestCount = Int where it >= 1

pub data Request { batches: BatchCount, tests: TestCount, dilution: Dilution, positives: Positives }

pub type Refusal =
  | no_room(needed: Int)  // The pools can't even hold every batch once.
  | too_few_tests(needed: Int, positives_that_fit: Int)

// What a design proposes. Only the one that's chosen is laid out, and that's checked before it's
// used.
data Proposal { pool_count: Size, design: Design }

type Design = runs(size: Int) | subsets(subsets.Shape) | coded(polynomials.Shape) | packed

pub fn make_plan(request: Request) -> Plan {
  claim if succeeds {
    result.words.count() == request.batches
      and result.pool_count <= request.tests
      and result.dilution == request.dilution
      and result.positives == request.positives
  }

  // No group of as many positives as expected, or fewer, can hide another batch.
  claim if succeeds {
    every batch in 0..request.batches { not can_be_hidden(result, batch) }
  }

  fewest = request.batches.ceil_div(request.dilution)
  if fewest > request.tests { fail Refusal.no_room(fewest) }

  (pool_count, words) = lay_out_smallest(request)
  if words.count() != request.batches { panic("a design has the wrong number of batches") }
  plan = Plan.new(words, pool_count, request.dilution, request.positives) catch _ {
    panic("a design overfills a pool or leaves a batch out")
  }

  if hiding.find(plan) is not none { panic("a design lets a group hide a batch") }
  plan
}

fn lay_out_smallest(request: Request) -> (Size, Words) {
  var attempts = packing.make_attempts(request.batches, (edit known) => {
    _ = choose(request, edit known) catch _ {}
  })

  Proposal { pool_count, design } = choose(request, edit attempts)
  words = match design {
    :runs(size) => runs.lay_out(request.batches, size)
    :subsets(shape) => shape.lay_out(request.batches)
    :coded(shape) => shape.lay_out(request.batches)
    :packed => attempts.lay_out(pool_count, request.positives)
  }

  (pool_count, words)
}

fn choose(request: Request, edit attempts: Attempts) -> Proposal {
  best = propose(request, edit attempts)
  if best.pool_count > request.tests {
    fail Refusal.too_few_tests(best.pool_count, positives_that_fit(request, edit attempts))
  }

  best
}

// Returns the smallest proposal. With a `goal`, it may return another on the same side of that.
fn propose(request: Request, edit attempts: Attempts, goal: Int? = none) -> Proposal {
  Request { batches, positives, .. } = request
  dilution = min(request.dilution, batches)
  if positives == 0 {
    return Proposal { pool_count: batches.ceil_div(dilution), design: :runs(dilution) }
  }

  // A batch with no pool to itself has to be in more pools than there are positives. So unless a
  // pool holds more batches than that, pooling saves nothing.
  var best = Proposal { pool_count: batches, design: :runs(1) }
  if dilution - 1 <= positives { return best }
  if positives == 1 {
    shape = subsets.design(batches, dilution, best.pool_count) else return best
    return Proposal { pool_count: shape.pool_count, design: :subsets(shape) }
  }

  if polynomials.design(batches, dilution, positives, best.pool_count) is some(shape) {
    best = Proposal { pool_count: shape.pool_count(batches), design: :coded(shape) }
  }

  pool_count = attempts.fewest_pools(dilution, positives, best.pool_count, goal)
  if pool_count < best.pool_count { Proposal { pool_count, design: :packed } } else { best }
}

// Returns how many positives the tests would do for, when they do for none but not for the request.
fn positives_that_fit(request: Request, edit attempts: Attempts) -> Int {
  var fits = 0, too_many = request.positives
  while too_many - fits > 1 {
    positives = fits + (too_many - fits) / 2
    proposal = propose(Request { ..request, positives }, edit attempts, request.tests)
    if proposal.pool_count <= request.tests { fits = positives } else { too_many = positives }
  }

  fits
}
