// Deals batches out to the pools that they share in a round of retests.
import bitset { BitSet }
import ./plan { Dilution, goes_into, is_ascending }

pub type Dealer {
  pub readonly is_waiting: List<Bool>,  // Whether each batch is to be dealt.
  pub readonly waiting_count: Size,
  pub readonly sets: List<List<u32>>,  // No pool may hold the whole of one of these.
  sets_ending_at: List<List<Size>>,    // Only its last batch can complete a set.
  dilution: Dilution,
}
  claim @waiting_count == @is_waiting.count(waits => waits)
  claim @sets_ending_at.size == @is_waiting.size and every at, set in @sets {
    is_set_of(set, @is_waiting.size) and any i in @sets_ending_at[set[set.size - 1]] { i == at }
  }

pub spec fn is_set_of(set: [u32], batch_count: Int) -> Bool {
  set.size > 1 and is_ascending(set) and set[set.size - 1] < batch_count
}

pub spec fn all_go_into(pool_of: [Size?], set: [u32], pool: Int) -> Bool {
  every batch in set { goes_into(pool_of, batch, pool) }
}

pub fn Dealer.new(
  take is_waiting: List<Bool>,
  take sets: List<List<u32>>,
  dilution: Dilution,
) -> Dealer {
  proved require every set in sets { is_set_of(set, is_waiting.size) }
  claim result.is_waiting == old is_waiting and result.sets == old sets

  var sets_ending_at = List.filled(is_waiting.size, List<Size>())
  for at, set in sets { sets_ending_at[set[set.size - 1]].push(at) }

  waiting_count = is_waiting.count(waits => waits)
  Dealer { is_waiting, waiting_count, sets, sets_ending_at, dilution }
}

// Puts each waiting batch in turn into the emptiest pool that can take it. Returns each batch's
// pool, or none if a batch has nowhere to go.
pub fn Dealer.deal(self, pool_count: Size) -> List<Size?>? {
  claim if result is some(pool_of) { @is_sound(pool_of) }

  if pool_count < @waiting_count.ceil_div(@dilution) { return none }

  var open = Heap.of(List.filled_by(pool_count, number => OpenPool { load: 0, number }), is_emptier)
  var pool_of = List<Size?>()
  for batch, waits in @is_waiting {
    invariant pool_of.size == batch

    // Only its last batch could complete a set, and that one is barred from the others' pool.
    invariant every set in @sets {
      every pool: Int { not all_go_into(pool_of, set, pool) }
    }

    if waits {
      pool = try add_to_emptiest(edit open, @barred_pools(batch, pool_of), @dilution)
      pool_of.push(pool)
    } else {
      pool_of.push(none)
    }
  }

  pool_of
}

// Says that just the waiting batches have a pool, and that no pool holds a whole set.
pub spec fn Dealer.is_sound(self, pool_of: [Size?]) -> Bool {
  pool_of.size == @is_waiting.size
    and (every batch, pool in pool_of { (pool is not none) == @is_waiting[batch] })
    and every set in @sets {
      every pool: Int { not all_go_into(pool_of, set, pool) }
    }
}

// Returns the pools in which this batch would complete a set.
fn Dealer.barred_pools(self, batch: Size, pool_of: [Size?]) -> BitSet {
  claim every set in @sets {
    every pool: Int {
      if set[set.size - 1] == batch and all_go_into(pool_of, set[..set.size - 1], pool) {
        result.has(pool)
      }
    }
  }

  var barred = BitSet.new()
  ending = @sets_ending_at[batch]
  for done, at in ending {
    invariant every i in 0..done {
      every pool: Int {
        if @sets.get(ending[i]) is some(set) and all_go_into(pool_of, set[..set.size - 1], pool) {
          barred.has(pool)
        }
      }
    }

    if pool_with_all_but_last(@sets[at], pool_of) is some(pool) { barred.add(pool) }
  }

  barred
}

fn pool_with_all_but_last(set: [u32], pool_of: [Size?]) -> Size? {
  require set.size > 1
  claim every pool: Int {
    all_go_into(pool_of, set[..set.size - 1], pool) == (result is some(found) and found == pool)
  }

  pool = pool_of[set[0]]
  if set[..set.size - 1].all(batch => pool_of[batch] == pool) { pool } else { none }
}

// A pool that's below the dilution limit.
data OpenPool { load: Size, number: Size }

fn is_emptier(a: OpenPool, b: OpenPool) -> Bool { (a.load, a.number) < (b.load, b.number) }

// Counts one more batch in the emptiest pool that isn't barred, and returns that pool.
fn add_to_emptiest(edit open: Heap<OpenPool>, barred: BitSet, dilution: Dilution) -> Size? {
  claim if result is some(chosen) { not barred.has(chosen) }

  var passed_over = List<OpenPool>(), pool = try open.pop(is_emptier)
  while barred.has(pool.number) {
    passed_over.push(pool)
    pool = try open.pop(is_emptier)
  }

  for other in passed_over { open.push(other, is_emptier) }

  pool.load += 1
  if pool.load < dilution { open.push(pool, is_emptier) }
  pool.number
}
