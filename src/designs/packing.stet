// A search for layouts in which each batch is in d + 1 pools, and no two batches share more than
// one. Then d batches can't cover all of another's pools. Unlike the polynomials, it can use any
// number of pools, so it does better when the dilution limit is tight.
//
// The batches are dealt evenly to the pools, and then trade places. Trades don't change the loads.
import random { Rng }
import ./layout { Layout }

// This bounds the search's table, and not the plan. A larger plan is left to the polynomials.
const most_pools = 2048

// One trade in this many may add a clash, which gets the search out of dead ends.
const uphill_odds = 200

type Search {
  pool_count: Size,
  weight: Size,
  places: List<u16>,  // Each batch's pools, `weight` to a batch.
  together: List<u32>,  // How many batches are in both of two pools, as a square table.
  clashes: Int,  // The sum, over pairs of pools, of the batches that they share after the first.
}

// Returns the smallest layout that it finds, if that has fewer pools than `to_beat`. The same
// arguments always give the same layout.
pub fn design(batches: Size, dilution: Int, positives: Int, to_beat: Size) -> Layout? {
  require 1 <= positives < dilution <= batches

  if to_beat > most_pools { return none }
  weight = positives + 1
  var low = lower_bound(batches, dilution, weight), high = Int(to_beat), best: Layout? = none

  // The bound is often reached, so it's tried first. After that, each attempt halves the range.
  var pool_count = low
  while low < high {
    var search = Search.new(batches, pool_count, weight)
    if search.untangle() {
      best = search.layout()
      high = pool_count
    } else {
      low = pool_count + 1
    }

    pool_count = (low + high) / 2
  }

  best
}

// The fullest pool has to keep the dilution limit, and each of its batches needs other pools that
// none of the rest are in.
fn lower_bound(batches: Size, dilution: Int, weight: Int) -> Int {
  var pool_count = (batches * weight).ceil_div(dilution)
  while (batches * weight).ceil_div(pool_count) * (weight - 1) >= pool_count { pool_count += 1 }
  pool_count
}

fn Search.new(batches: Size, pool_count: Size, weight: Size) -> Search {
  require weight <= pool_count <= most_pools

  var search = Search {
    pool_count,
    weight,
    places: List.filled_by(batches * weight, place => u16(place % pool_count)),
    together: List.filled(pool_count * pool_count, u32(0)),
    clashes: 0,
  }

  for start in 0..search.places.size by weight {
    for place in start..start + weight {
      for earlier in start..place { search.join(search.places[place], search.places[earlier]) }
    }
  }

  search
}

// Returns true if it removes every clash. Its effort is counted in table lookups and not in time,
// so that every machine finds the same plan. The most that it's given takes about a tenth of a
// second.
fn Search.untangle(edit self) -> Bool {
  var rng = random.new(1), left = 256 * min(@places.size, 512).pow(2)
  while @clashes > 0 and left > 0 {
    for place in 0..@places.size {
      left -= @weight
      if @count_shared(place, @places[place], 2) > 0 { left -= @trade_away(place, edit rng) }
      if left <= 0 { break }
    }
  }

  @clashes == 0
}

// Makes the first trade for this place that doesn't add clashes. Returns the lookups that it took.
fn Search.trade_away(edit self, place: Size, edit rng: Rng) -> Int {
  pool = @places[place]
  relief = @count_shared(place, pool, 2) + Int(rng.below(uphill_odds) == 0)
  first = rng.below(@places.size)
  for tried in 0..@places.size {
    other = (first + tried) % @places.size
    other_pool = @places[other]
    added = @count_shared(place, other_pool, 1) + @count_shared(other, pool, 1)
    if added > relief + @count_shared(other, other_pool, 2) { continue }
    if @batch_at(place).has(other_pool) or @batch_at(other).has(pool) { continue }

    @move(place, other_pool)
    @move(other, pool)
    return 3 * @weight * (tried + 1)
  }

  3 * @weight * @places.size
}

// Returns all the pools of the batch that this place belongs to.
inline fn Search.batch_at(self, place: Size) -> [u16] {
  start = place - place % @weight
  @places[start..start + @weight]
}

// Counts the batch's pools, apart from the one at `place`, that share this many batches with
// `pool`.
inline fn Search.count_shared(self, place: Size, pool: u16, at_least: u32) -> Int {
  row = @together[Int(pool) * @pool_count..]
  var count = -Int(row[@places[place]] >= at_least)
  for other in @batch_at(place) { count += Int(row[other] >= at_least) }
  count
}

fn Search.move(edit self, place: Size, to: u16) {
  start = place - place % @weight
  for other in start..start + @weight {
    if other == place { continue }
    @separate(@places[place], @places[other])
    @join(to, @places[other])
  }

  @places[place] = to
}

fn Search.join(edit self, a: u16, b: u16) {
  @clashes += Int(@together[Int(a) * @pool_count + b] > 0)
  @together[Int(a) * @pool_count + b] += 1
  @together[Int(b) * @pool_count + a] += 1
}

fn Search.separate(edit self, a: u16, b: u16) {
  @together[Int(a) * @pool_count + b] -= 1
  @together[Int(b) * @pool_count + a] -= 1
  @clashes -= Int(@together[Int(a) * @pool_count + b] > 0)
}

fn Search.layout(self) -> Layout {
  Layout {
    pool_count: @pool_count,
    pools_by_batch: @places.chunks(@weight).map(pools => pools.map(pool => Size(pool))),
  }
}
