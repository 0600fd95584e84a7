// One attempt to put each batch in `weight` pools, so that no two batches share more than one.
//
// The batches are dealt evenly to the pools, and then trade places. Trades don't change the loads.
// A place that clashes takes the first trade that adds no clashes, counting from a random place.
// That's often hundreds of places on, so the trades are priced 64 at a time.
import masks
import random { Rng }
import cpu/simd512

// This bounds the search's tables, and not the plan. A larger plan is left to the polynomials.
pub const most_pools = 2048

// With fewer pools than batches, weight^2 is at most the number of pools. So a price fits in a
// byte.
const most_weight = 45
type Weight = Size where 2 <= it <= most_weight
type PoolCount = Size where it <= most_pools

// One trade in this many may add a clash, which gets the search out of dead ends.
pub const uphill_odds = 200

const lanes = 64
type Row = [u8; lanes]

// A slot of 64 batches takes three rows of `cells`, which start at these offsets.
const unshared_row = 0  // How many of the pairs that the place is in belong to its batch alone.
const page_row = lanes  // Its pool / 64.
const offset_row = 2 * lanes  // Its pool % 64.
const slot_size = 3 * lanes

// Each pair of pools has room for one batch, which bounds these.
type Place = Size where it <= most_pools * most_pools
type Slot = Size where it < most_weight
type Cell = Size where it < 1 << 24

// A place is one of a batch's pools, and is numbered `batch * weight + slot`. For the vectors, it
// also has a cell: 64 batches make a block, which has rows of cells for each slot.
pub type Search {
  pool_count: PoolCount,
  weight: Weight,
  pub readonly places: List<u16>,  // Each place's pool.
  cells: List<u8>,
  clashes: Int,  // The sum, over pairs of pools, of the batches that they share after the first.

  pairs: List<u64>,  // For each pair of pools, the sum of the tags of the batches that are in both.
  linked: List<u8>,  // A square table, with 1 where two pools share a batch.
  stride: PoolCount,  // The length of that table's lines, which are whole rows.
}

// A price for each pool, in pages of 64.
type Prices = [Row; most_pools / lanes]

// The cells that fill out the last block count this many pairs, which prices them out of trades.
const no_batch: u8 = 127

// A price has this bit set if its pool shares a batch with the one that's being traded away.
const linked_bit: u8 = 128

pub fn Search.new(batches: Size, pool_count: PoolCount, weight: Weight) -> Search {
  require weight <= pool_count, batches * weight <= pool_count * most_pools

  stride = pool_count.round_up(lanes)
  var search = Search {
    pool_count,
    weight,
    places: List.filled(batches * weight, u16(0)),
    cells: List.filled(batches.ceil_div(lanes) * weight * slot_size, no_batch),
    clashes: 0,
    pairs: List.filled(line_start(u16(pool_count)), u64(0)),
    linked: List.filled(pool_count * stride, u8(0)),
    stride,
  }

  search.deal(batches)
  search
}

fn Search.deal(edit self, batches: Place) {
  var pool: u16 = 0
  for batch in 0..batches {
    for slot in 0..@weight {
      cell = cell_of(batch, slot, @weight)
      @set_pool(batch * @weight + slot, cell, pool)
      @cells[cell] = 0
      for earlier in 0..slot {
        other = @places[batch * @weight + earlier]
        own_tag = tag(cell_of(batch, 0, @weight), slot, earlier)
        met = @pairs[pair_index(pool, other)]
        @pairs[pair_index(pool, other)] = met +% own_tag
        if met == 0 {
          @set_linked(pool, other, 1)
          @notify(own_tag)
        } else {
          @clashes += 1
          if holders(met) == 1 { @notify(met | loss) }
        }
      }

      pool = if pool + 1 == @pool_count { 0 } else { pool + 1 }
    }
  }
}

inline fn cell_of(batch: Place, slot: Slot, weight: Weight) -> Cell {
  (batch / lanes * weight + slot) * slot_size + batch % lanes
}

// The table is a triangle, with a line for the higher pool. That makes the larger of the two sums.
pub inline fn pair_index(a: u16, b: u16) -> Int { max(line_start(a) + b, line_start(b) + a) }

inline fn line_start(pool: u16) -> Int { (Int(pool) * (Int(pool) + 1)) >> 1 }

// A tag has a 1 in its low 16 bits, and above that two of a batch's cells, in 24 bits each. So a
// sum of tags, which may wrap, counts a pair's holders, and names the cells when there's just one.
inline fn tag(first_cell: Cell, slot: Slot, other_slot: Slot) -> u64 {
  u64(first_cell) *% ((1 << 16) + (1 << 40)) +% first_batch_tags[slot][other_slot]
}

const first_batch_tags = make_first_batch_tags()

fn make_first_batch_tags() -> [[u64; most_weight]; most_weight] {
  var tags = [[u64(0); most_weight]; most_weight]
  for a in 0..most_weight {
    for b in 0..most_weight {
      tags[a][b] = 1 | (u64(min(a, b) * slot_size) << 16) | (u64(max(a, b) * slot_size) << 40)
    }
  }

  tags
}

inline fn holders(tags: u64) -> u16 { u16.wrap(tags) }

// As a notice, a tag tells its cells that they have a pair to themselves. With this in its low
// byte, which is -1 there, it tells them that they no longer do.
const loss: u64 = 0xff

inline fn Search.notify(edit self, notice: u64) {
  first = Int((notice >> 16) & 0xff_ffff)
  second = Int(notice >> 40)
  @cells[first] = @cells[first] +% u8.wrap(notice)
  @cells[second] = @cells[second] +% u8.wrap(notice)
}

inline fn Search.set_pool(edit self, place: Int, cell: Cell, pool: u16) {
  @places[place] = pool
  @cells[cell + page_row] = u8(pool / lanes)
  @cells[cell + offset_row] = u8(pool % lanes)
}

inline fn Search.set_linked(edit self, a: u16, b: u16, value: u8) {
  @linked[Int(a) * @stride + b] = value
  @linked[Int(b) * @stride + a] = value
}

// Returns true if it removes every clash before its effort runs out. Looking at a place uses up
// `weight` of that, and each trade that's considered three times as much.
pub fn Search.untangle(edit self, effort: Int) -> Bool {
  // The usual weights each get a copy of the code, in which the loops over slots are unrolled.
  match @weight {
    3 => sweep<3>(edit self, effort)
    4 => sweep<4>(edit self, effort)
    5 => sweep<5>(edit self, effort)
    6 => sweep<6>(edit self, effort)
    7 => sweep<7>(edit self, effort)
    8 => sweep<8>(edit self, effort)
    9 => sweep<9>(edit self, effort)
    2 | 10..=16 => sweep<16>(edit self, effort)
    else => sweep<most_weight>(edit self, effort)
  }

  @clashes == 0
}

// The copies with room for more than 9 slots serve several weights.
inline fn weight_for<slots>(search: Search) -> Weight {
  if slots <= 9 { slots } else { search.weight }
}

simd fn sweep<slots>(edit search: Search, effort: Int) {
  simd512.enable()
  weight = weight_for<slots>(search)
  size: Place = search.places.size
  var rng = random.new(1), left = effort, prices: Prices = [[0; lanes]; most_pools / lanes]
  while search.clashes > 0 and left > 0 {
    var place: Place = 0
    loop {
      place = search.next_clash(place, weight)
      if place == size { break }
      if left <= place * weight { return }
      left -= 3 * weight * trade_away<slots>(edit search, place, edit rng, edit prices)
      place += 1
    }

    left -= weight * size
  }
}

inline fn row_at(bytes: [u8], at: Int) -> Row {
  part = bytes[at..at + lanes]
  var row = [u8(0); lanes]
  for k in 0..lanes { row[k] = part[k] }
  row
}

inline fn Search.block(self, number: Place, weight: Weight) -> [u8] {
  start = number * weight * slot_size
  @cells[start..start + weight * slot_size]
}

// Returns the first place from `from` on that clashes, or else the number of places.
inline fn Search.next_clash(self, from: Place, weight: Weight) -> Place {
  all = u8(weight - 1)
  var batch: Place = from / weight, passed = from % weight
  while batch * weight < @places.size {
    block = @block(batch / lanes, weight)
    var clashing: u64 = 0
    for slot in reverse 0..weight {
      clashing = clashing +% clashing +% u64(Int(block[slot * slot_size + batch % lanes] < all))
    }

    if clashing >> passed != 0 {
      return batch * weight + passed + (clashing >> passed).trailing_zeros()
    }

    var least = [no_batch; lanes]
    for slot in 0..weight {
      unshared = row_at(block, slot * slot_size + unshared_row)
      for k in 0..lanes { least[k] = min(least[k], unshared[k]) }
    }

    later = masks.bitmask_x64(k => least[k] < all) & (~u64(1) <<% (batch % lanes))
    (batch, passed) = (batch / lanes * lanes + later.trailing_zeros(), 0)
  }

  @places.size
}

// Makes the first trade for this place that doesn't add clashes. Returns how many it considered.
inline fn trade_away<slots>(
  edit search: Search,
  place: Place,
  edit rng: Rng,
  edit prices: Prices,
) -> Int {
  weight = weight_for<slots>(search)
  size: Place = search.places.size
  clashing = weight - 1 - search.cells[cell_of(place / weight, place % weight, weight)]
  limit = u8(weight + clashing + Int(rng.below(uphill_odds) == 0))
  first = rng.below(size)
  search.set_prices(place, weight, edit prices)
  var from: Place = first, end = size
  loop {
    other = next_affordable<slots>(search, from, end, limit, prices)
    if other >= end {
      if end == first { return size }
      (from, end) = (0, first)
    } else if trade<slots>(edit search, place, other) {
      return other - first + 1 + if other < first { size } else { 0 }
    } else {
      from = other + 1
    }
  }
}

// A pool's price is how many of the batch's other pools it's linked to. If it isn't linked to the
// pool that's leaving, it costs one more, and if it is, it has `linked_bit`.
inline fn Search.set_prices(self, place: Place, weight: Weight, edit prices: Prices) {
  pools = @places[place / weight * weight..][..weight]
  leaving = @places[place]
  for page in 0..@stride / lanes {
    link = row_at(@linked, Int(leaving) * @stride + page * lanes)
    var sum = [u8(0); lanes]
    for k in 0..lanes {
      sum[k] = if link[k] == 0 { 1 } else { linked_bit - 1 }
    }

    for slot in 0..weight {
      row = row_at(@linked, Int(pools[slot]) * @stride + page * lanes)
      for k in 0..lanes { sum[k] = sum[k] +% row[k] }
    }

    for k in 0..lanes { prices[page][k] = sum[k] }
  }
}

// Returns the first place from `from` on whose trade costs at most `limit`. If there's none before
// `end`, it returns `end` or more.
//
// A trade's cost is the clashes that it adds, less those that this place gets out of, plus
// `weight`. That comes to the place's price, plus its unshared pairs, plus its batch's prices with
// `linked_bit`.
inline fn next_affordable<slots>(
  search: Search,
  from: Place,
  end: Place,
  limit: u8,
  prices: Prices,
) -> Place {
  weight = weight_for<slots>(search)
  var open = u64.max_value() <<% (from / weight % lanes), open_early = open <<% 1
  var costs = [[u8(0); lanes]; slots]
  for number in from / weight / lanes..(end + lanes * weight - 1) / (lanes * weight) {
    block = search.block(number, weight)
    for slot in 0..weight {
      found = look_up(prices[0], row_at(block, slot * slot_size + offset_row))
      for k in 0..lanes { costs[slot][k] = found[k] }
    }

    for page in 1..search.stride / lanes {
      for slot in 0..weight {
        pages = row_at(block, slot * slot_size + page_row)
        found = look_up(prices[page], row_at(block, slot * slot_size + offset_row))
        for k in 0..lanes {
          costs[slot][k] = if pages[k] == u8(page) { found[k] } else { costs[slot][k] }
        }
      }
    }

    var room = [limit; lanes], least = [u8(255); lanes]
    for slot in 0..weight {
      unshared = row_at(block, slot * slot_size + unshared_row)
      for k in 0..lanes {
        room[k] = if costs[slot][k] >= linked_bit { room[k] -% 1 } else { room[k] }
        costs[slot][k] = (costs[slot][k] & ~linked_bit) +% unshared[k]
        least[k] = min(least[k], costs[slot][k])
      }
    }

    if masks.bitmask_x64(k => least[k] <= room[k]) & open != 0 {
      var best = lanes * weight
      for slot in 0..weight {
        fits = masks.bitmask_x64(k => costs[slot][k] <= room[k])
        allowed = if slot < from % weight { open_early } else { open }
        best = min(best, (fits & allowed).trailing_zeros() * weight + slot)
      }

      if best < lanes * weight { return number * lanes * weight + best }
    }

    (open, open_early) = (u64.max_value(), u64.max_value())
  }

  end
}

inline fn look_up(page: Row, offsets: Row) -> Row {
  entries = row_at(page, 0)
  var found = [u8(0); lanes]
  for k in 0..lanes { found[k] = entries[Int(offsets[k] & 63)] }
  found
}

// Swaps the pools of two places, or returns false if that would put a batch in a pool twice.
simd fn trade<slots>(edit search: Search, place: Place, other: Place) -> Bool {
  weight = weight_for<slots>(search)
  (pool, other_pool) = (search.places[place], search.places[other])
  own = search.places[place / weight * weight..][..weight]
  others = search.places[other / weight * weight..][..weight]
  for slot in 0..weight {
    if own[slot] == other_pool or others[slot] == pool { return false }
  }

  var left = [u64(0); 2 * slots], met = [u64(0); 2 * slots]
  search.move(place, other_pool, weight, edit left[..weight - 1], edit met[..weight - 1])
  search.move(other, pool, weight, edit left[weight - 1..], edit met[weight - 1..])

  // Other batches may gain or lose a pair to themselves. Branching on each would be slow.
  var notices = [u64(0); 4 * slots], count: Size = 0
  for k in 0..2 * (weight - 1) {
    notices[count] = left[k]
    count += Int(holders(left[k]) == 1)
    notices[count] = met[k] | loss
    count += Int(holders(met[k]) == 1)
  }

  for notice in notices[..count] { search.notify(notice) }
  true
}

// Moves a place to another pool, and records the other holders of the pairs that it left and met.
inline fn Search.move(
  edit self,
  place: Place,
  to: u16,
  weight: Weight,
  edit left: [u64],
  edit met: [u64],
) {
  from = @places[place]
  slot = place % weight
  pools = @places[place - slot..][..weight]
  first_cell = cell_of(place / weight, 0, weight)
  var gained = 0
  for step in 0..weight - 1 {
    other_slot = step + Int(step >= slot)
    other = pools[other_slot]
    own_tag = tag(first_cell, slot, other_slot)

    left[step] = @pairs[pair_index(from, other)] -% own_tag
    @pairs[pair_index(from, other)] = left[step]
    @linked[Int(from) * @stride + other] = u8(Int(left[step] != 0))
    @linked[Int(other) * @stride + from] = u8(Int(left[step] != 0))

    met[step] = @pairs[pair_index(to, other)]
    @pairs[pair_index(to, other)] = met[step] +% own_tag
    @linked[Int(to) * @stride + other] = 1
    @linked[Int(other) * @stride + to] = 1

    gain = Int(left[step] != 0) - Int(met[step] != 0)
    edit unshared = @cells[first_cell + other_slot * slot_size]
    unshared = unshared +% u8.wrap(gain)
    gained += gain
  }

  cell = first_cell + slot * slot_size
  @cells[cell] = @cells[cell] +% u8.wrap(gained)
  @clashes -= gained
  @set_pool(place, cell, to)
}
