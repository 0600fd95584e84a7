// The same search as in search.stet, for when there's room for nearly any trade. Then it's quicker
// to try them one at a time, and that takes a fifth of the memory.
import random { Rng }
import ./search { most_pools, pair_index, uphill_odds }

pub type RoomySearch {
  weight: Size,
  pub readonly places: List<u16>,  // Each batch's pools, `weight` to a batch.
  together: List<u16>,             // How many batches are in both of two different pools.
  pub readonly clashes: Int = 0,
}

pub fn RoomySearch.new(batches: Size, pool_count: Size, weight: Size) -> RoomySearch {
  require 1 <= weight <= pool_count <= most_pools

  var search = RoomySearch {
    weight,
    places: List.filled_by(batches * weight, place => u16(place % pool_count)),
    together: List.filled(pair_index(u16(pool_count), 0), u16(0)),
  }

  for start in 0..search.places.size by weight {
    for place in start..start + weight {
      for earlier in start..place { search.join(search.places[place], search.places[earlier]) }
    }
  }

  search
}

pub fn RoomySearch.untangle(edit self, effort: Int) -> Bool {
  var rng = random.new(1), left = effort
  while @clashes > 0 {
    for start in 0..@places.size by @weight {
      for place in start..start + @weight {
        if left <= 0 { return false }
        left -= @weight
        clashing = @count_shared(start, place, @places[place], 2)
        if clashing == 0 { continue }
        left -= 3 * @weight * @trade_away(start, place, clashing, edit rng)
        if @clashes == 0 { return true }
      }
    }
  }

  true
}

// Makes the first trade for this place that doesn't add clashes. Returns how many it considered.
// Here and below, `start` is the first place of the same batch.
fn RoomySearch.trade_away(
  edit self,
  start: Size,
  place: Size,
  clashing: Int,
  edit rng: Rng,
) -> Int {
  pool = @places[place]
  relief = clashing + Int(rng.below(uphill_odds) == 0)
  first = rng.below(@places.size)
  for tried in 0..@places.size {
    other = (first + tried) % @places.size
    other_start = other - other % @weight
    other_pool = @places[other]
    added = @count_shared(start, place, other_pool, 1) + @count_shared(other_start, other, pool, 1)
    if added > relief and added > relief + @count_shared(other_start, other, other_pool, 2) {
      continue
    }

    if @batch_at(start).has(other_pool) or @batch_at(other_start).has(pool) { continue }

    @move(start, place, other_pool)
    @move(other_start, other, pool)
    return tried + 1
  }

  @places.size
}

inline fn RoomySearch.batch_at(self, start: Size) -> [u16] { @places[start..start + @weight] }

// Counts the batch's pools, apart from the one at `place`, that share this many batches with
// `pool`.
inline fn RoomySearch.count_shared(
  self,
  start: Size,
  place: Size,
  pool: u16,
  at_least: u16,
) -> Int {
  var count = -Int(@together[pair_index(pool, @places[place])] >= at_least)
  for other in @batch_at(start) { count += Int(@together[pair_index(pool, other)] >= at_least) }
  count
}

inline fn RoomySearch.move(edit self, start: Size, place: Size, to: u16) {
  for step in start..start + @weight - 1 {
    other = @places[step + Int(step >= place)]
    @separate(@places[place], other)
    @join(to, other)
  }

  @places[place] = to
}

inline fn RoomySearch.join(edit self, a: u16, b: u16) {
  @clashes += Int(@together[pair_index(a, b)] > 0)
  @together[pair_index(a, b)] += 1
}

inline fn RoomySearch.separate(edit self, a: u16, b: u16) {
  @together[pair_index(a, b)] -= 1
  @clashes -= Int(@together[pair_index(a, b)] > 0)
}
