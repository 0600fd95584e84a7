// A plain search, which tries one trade at a time. The fast one has to make the same trades.
import random { Rng }

// One trade in this many may add a clash, which gets the search out of dead ends.
const uphill_odds = 200

pub type Search {
  pool_count: Size,
  weight: Size,
  pub places: List<u16>,  // Each batch's pools, `weight` to a batch.
  together: List<u32>,    // How many batches are in both of two pools, as a square table.
  // The sum, over pairs of pools, of the batches that they share after the first.
  pub clashes: Int,
}

pub fn Search.new(batches: Size, pool_count: Size, weight: Size) -> Search {
  require weight <= pool_count

  var search = Search {
    pool_count,
    weight,
    places: List.filled_by(batches * weight, place => u16(place % pool_count)),
    together: List.filled(pool_count * pool_count, u32(0)),
    clashes: 0,
  }

  for start in 0..search.places.size by weight {
    for place in start..start + weight {
      for earlier in start..place { search.join(search.places[place], search.places[earlier]) }
    }
  }

  search
}

pub fn Search.untangle(edit self, effort: Int) -> Bool {
  var rng = random.new(1), left = effort
  while @clashes > 0 and left > 0 {
    for place in 0..@places.size {
      left -= @weight
      if @count_shared(place, @places[place], 2) > 0 { left -= @trade_away(place, edit rng) }
      if left <= 0 { break }
    }
  }

  @clashes == 0
}

// Makes the first trade for this place that doesn't add clashes. Returns the lookups that it took.
fn Search.trade_away(edit self, place: Size, edit rng: Rng) -> Int {
  pool = @places[place]
  relief = @count_shared(place, pool, 2) + Int(rng.below(uphill_odds) == 0)
  first = rng.below(@places.size)
  for tried in 0..@places.size {
    other = (first + tried) % @places.size
    other_pool = @places[other]
    added = @count_shared(place, other_pool, 1) + @count_shared(other, pool, 1)
    if added > relief + @count_shared(other, other_pool, 2) { continue }
    if @batch_at(place).has(other_pool) or @batch_at(other).has(pool) { continue }

    @move(place, other_pool)
    @move(other, pool)
    return 3 * @weight * (tried + 1)
  }

  3 * @weight * @places.size
}

// Returns all the pools of the batch that this place belongs to.
inline fn Search.batch_at(self, place: Size) -> [u16] {
  start = place - place % @weight
  @places[start..start + @weight]
}

// Counts the batch's pools, apart from the one at `place`, that share this many batches with
// `pool`.
inline fn Search.count_shared(self, place: Size, pool: u16, at_least: u32) -> Int {
  row = @together[Int(pool) * @pool_count..]
  var count = -Int(row[@places[place]] >= at_least)
  for other in @batch_at(place) { count += Int(row[other] >= at_least) }
  count
}

fn Search.move(edit self, place: Size, to: u16) {
  start = place - place % @weight
  for other in start..start + @weight {
    if other == place { continue }
    @separate(@places[place], @places[other])
    @join(to, @places[other])
  }

  @places[place] = to
}

fn Search.join(edit self, a: u16, b: u16) {
  @clashes += Int(@together[Int(a) * @pool_count + b] > 0)
  @together[Int(a) * @pool_count + b] += 1
  @together[Int(b) * @pool_count + a] += 1
}

fn Search.separate(edit self, a: u16, b: u16) {
  @together[Int(a) * @pool_count + b] -= 1
  @together[Int(b) * @pool_count + a] -= 1
  @clashes -= Int(@together[Int(a) * @pool_count + b] > 0)
}
