// A search for layouts in which each batch is in d + 1 pools, and no two batches share more than
// one. Then d batches can't cover all of another's pools. Unlike the polynomials, it can use any
// number of pools, so it does better when the dilution limit is tight.
import parallel
import ../words { Words }
import ./roomy_search { RoomySearch }
import ./search { Search, most_pools }

// Attempts that are further ahead than this are too often wasted on a wrong guess.
const attempts_at_once = 4

data Attempt { pool_count: Size, weight: Size }
type Outcome = running | failed | found(places: List<u16>)

// The attempts that have been made to pack one number of batches.
pub type Attempts {
  batches: Size,
  outcomes: List<(Attempt, Outcome)> = [],
  wanted: Attempt? = none,  // The first that was asked about and hasn't been started.
  may_guess: Bool = true,
}

// Makes every attempt that `ask` depends on, so that its answer then rests on no guess.
//
// Each attempt depends on how the last one went, but that's usually easy to guess. So `ask` is run
// on guesses, to see which attempt another core should start. A wrong guess only wastes that core.
pub fn make_attempts(batches: Size, ask: pure fn(edit Attempts)) -> Attempts {
  made = parallel.work_through(
    Attempts { batches },
    at_once: attempts_at_once,
    next: (edit attempts) => {
      ask(edit attempts)
      attempts.start_wanted()
    },
    run: (take job) => (job.0, make_attempt(batches, job.1)),
    finish: (edit attempts, take done) => { attempts.outcomes[done.0].1 = done.1 },
  )

  Attempts { ..made, may_guess: false }
}

// Returns the attempt to make next, and its place in `outcomes`.
fn Attempts.start_wanted(edit self) -> (Size, Attempt)? {
  attempt = try @wanted.take()
  @outcomes.push((attempt, :running))
  (@outcomes.size - 1, attempt)
}

// Returns the fewest pools that it can pack the batches into, or `to_beat` if that's no more. With
// a `goal`, it stops when it can tell which side of that they're on. The same arguments always give
// the same answer.
pub fn Attempts.fewest_pools(
  edit self,
  dilution: Int,
  positives: Int,
  to_beat: Size,
  goal: Int? = none,
) -> Size {
  require 1 <= positives < dilution <= @batches, to_beat <= @batches

  if to_beat > most_pools { return to_beat }
  weight = positives + 1
  var low = lower_bound(@batches, dilution, weight), high = to_beat

  // The bound is often reached, so it's tried first. After that, each attempt halves the range.
  var pool_count = low
  while low <= (goal else low) < high {
    if @works(Attempt { pool_count, weight }) { high = pool_count } else { low = pool_count + 1 }
    pool_count = (low + high) / 2
  }

  high
}

// Returns the layout behind an answer of `fewest_pools` that beat the other designs.
pub fn Attempts.lay_out(self, pool_count: Size, positives: Int) -> Words {
  weight = positives + 1
  some(:found(places)) =
    @outcome_of(Attempt { pool_count, weight }) else panic("the chosen attempt has succeeded")
  Words.of_weight(places.map(pool => u32(pool)), weight)
}

fn Attempts.outcome_of(self, attempt: Attempt) -> read Outcome? {
  (try @outcomes.first_where(entry => entry.0 == attempt)).1
}

fn Attempts.works(edit self, attempt: Attempt) -> Bool {
  match @outcome_of(attempt) {
    some(:found(_)) => return true
    some(:failed) => return false
    some(:running) => {}
    none => @wanted = @wanted else attempt
  }

  if not @may_guess {
    panic("every attempt that the answer depends on has been made")
  }

  // The effort is capped, so a larger search doesn't get as far.
  crowding(@batches, attempt) <= usual_reach(attempt.weight) - @batches * attempt.weight / 1000
}

// Returns how many thousandths of all the pairs of pools the batches would take up.
fn crowding(batches: Size, attempt: Attempt) -> Int {
  Attempt { pool_count, weight } = attempt
  1000 * batches * weight * (weight - 1) / (pool_count * (pool_count - 1))
}

// The most crowding that the search usually copes with, as measured. This only affects its speed.
table usual_reach(weight: Size) -> Int {
  0..=3 => 965
  4     => 860
  5     => 750
  else  => 3900 / weight
}

// Returns true if a trade will usually be found in a few tries, so that pricing 64 doesn't pay.
// That's so if most pairs stay free, or if the effort will run out while the early, easy trades
// last.
fn has_quick_trades(batches: Size, attempt: Attempt) -> Bool {
  weight = attempt.weight
  tries_per_place = effort(batches, weight) / (3 * weight) / (batches * weight)
  3 * crowding(batches, attempt) < usual_reach(weight) or tries_per_place < 32
}

fn make_attempt(batches: Size, attempt: Attempt) -> Outcome {
  Attempt { pool_count, weight } = attempt
  if has_quick_trades(batches, attempt) {
    var search = RoomySearch.new(batches, pool_count, weight)
    if search.untangle(effort(batches, weight)) { return :found(search.places) }
  } else {
    var search = Search.new(batches, pool_count, weight)
    if search.untangle(effort(batches, weight)) { return :found(search.places) }
  }

  :failed
}

// The fullest pool has to keep the dilution limit, and each of its batches needs other pools that
// none of the rest are in.
fn lower_bound(batches: Size, dilution: Int, weight: Int) -> Int {
  var pool_count = (batches * weight).ceil_div(dilution)
  while (batches * weight).ceil_div(pool_count) * (weight - 1) >= pool_count { pool_count += 1 }
  pool_count
}

// An attempt's effort is counted in lookups and not in time, so that every machine finds the same
// plan.
fn effort(batches: Size, weight: Size) -> Int { 256 * min(batches * weight, 512).pow(2) }
