// A search for layouts in which each batch is in d + 1 pools, and no two batches share more than
// one. Then d batches can't cover all of another's pools. Unlike the polynomials, it can use any
// number of pools, so it does better when the dilution limit is tight.
import ../words { Words }
import ./search { Search, most_pools }

pub data Packing { pool_count: Size, weight: Size, places: List<u16> }

pub fn Packing.lay_out(self) -> Words { Words.of_weight(@places.map(pool => u32(pool)), @weight) }

// Returns the smallest layout that it finds, if that has fewer pools than `to_beat`. The same
// arguments always give the same layout.
pub fn design(batches: Size, dilution: Int, positives: Int, to_beat: Size) -> Packing? {
  require 1 <= positives < dilution <= batches, to_beat <= batches

  if to_beat > most_pools { return none }
  weight = positives + 1
  var low = lower_bound(batches, dilution, weight), high = Int(to_beat), best: Packing? = none

  // The bound is often reached, so it's tried first. After that, each attempt halves the range.
  var pool_count = low
  while low < high {
    var search = Search.new(batches, pool_count, weight)
    if search.untangle(effort(batches, weight)) {
      best = Packing { pool_count, weight, places: search.places }
      high = pool_count
    } else {
      low = pool_count + 1
    }

    pool_count = (low + high) / 2
  }

  best
}

// The fullest pool has to keep the dilution limit, and each of its batches needs other pools that
// none of the rest are in.
fn lower_bound(batches: Size, dilution: Int, weight: Int) -> Int {
  var pool_count = (batches * weight).ceil_div(dilution)
  while (batches * weight).ceil_div(pool_count) * (weight - 1) >= pool_count { pool_count += 1 }
  pool_count
}

// An attempt's effort is counted in lookups and not in time, so that every machine finds the same
// plan.
fn effort(batches: Size, weight: Size) -> Int { 256 * min(batches * weight, 512).pow(2) }
