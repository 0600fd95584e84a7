// A plan says which batches go into which pools. Both are numbered from 0 in the code, and from 1
// in everything that a person reads or writes.
import ./words { Word, Words, has_no_repeats }

// The most batches that one pool may hold.
pub type Dilution = Int where it >= 1

// The most contaminated batches that a plan is made for.
pub type Positives = Int where it >= 0

pub type Plan {
  pub readonly words: Words,
  pub readonly pools: List<List<u32>>,  // Each pool's batches.
  pub readonly pool_count: Size,
  pub readonly dilution: Dilution,
  pub readonly positives: Positives,
}
  // No pool exceeds the dilution limit.
  claim every members in @pools { members.size <= @dilution }
  // Every batch is tested, and only in pools that exist.
  claim every batch in 0..@words.count() { is_tested(@words.at(batch), @pool_count) }
  // The lists of each pool's batches match the words.
  claim @pools.size == @pool_count and lists_match(@pools, @words, @words.count())
  // A pool's batches are in ascending order, so none is there twice.
  claim every members in @pools { is_ascending(members) }
  // No word has a pool twice.
  claim every batch in 0..@words.count() { has_no_repeats(@words.at(batch)) }

pub type Flaw =
  | untested(batch: Size)
  | no_such_pool(batch: Size, pool: Size)
  | repeated(batch: Size, pool: Size)
  | overfull(pool: Size, load: Int)

spec fn is_tested(word: Word, pool_count: Int) -> Bool {
  word.size > 0 and every pool in word { pool < pool_count }
}

pub spec fn is_ascending(items: [Int]) -> Bool {
  every j in 0..items.size {
    every i in 0..j { items[i] < items[j] }
  }
}

// Says that the pools list just those of the batches before `end` whose words have their bits.
spec fn lists_match(pools: [List<u32>], words: Words, end: Int) -> Bool {
  every pool, members in pools {
    every batch: Int {
      (any member in members { member == batch }) == (batch < end and words.has(batch, pool))
    }
  }
}

// This is the only way to make a Plan, so the designs and the file reader can't break its rules.
pub fn Plan.new(
  take words: Words,
  pool_count: Size,
  dilution: Dilution,
  positives: Positives,
) -> Plan {
  claim if succeeds {
    identical(result.words, old words)
      and result.pool_count == pool_count
      and result.dilution == dilution
      and result.positives == positives
  }

  var loads = List.filled(pool_count, 0)
  for batch in 0..words.count() {
    word = words.at(batch)
    if word.is_empty() { fail Flaw.untested(batch) }
    for pool in word {
      if pool >= pool_count {
        lowest = word.filter(bit => bit >= pool_count).min() else panic("this pool is among them")
        fail Flaw.no_such_pool(batch, lowest)
      }

      loads[pool] += 1
    }
  }

  pools = transpose(words, loads)
  for pool, members in pools {
    if members.size > dilution { fail Flaw.overfull(pool, members.size) }
  }

  Plan { words, pools, pool_count, dilution, positives }
}

// Returns the plan with `count` more pools after its own. `pool_of` says which of those each batch
// goes into, if any.
pub fn Plan.with_pools(self, count: Size, pool_of: [Size?]) -> Plan {
  require pool_of.size == @words.count()
  claim if succeeds {
    result.pool_count == @pool_count + count and result.extends(self)
  }

  claim if succeeds {
    every batch: Int {
      every pool: Int {
        result.words.has(batch, pool)
          == (@words.has(batch, pool) or goes_into(pool_of, batch, pool - @pool_count))
      }
    }
  }

  var words = Words.new()
  for batch, added in pool_of {
    invariant words.count() == batch
    invariant every b in 0..batch {
      every pool: Int {
        words.has(b, pool) == (@words.has(b, pool) or goes_into(pool_of, b, pool - @pool_count))
      }
    }

    var word = copy @words.at(batch)
    if added is some(pool) { word.push(u32(@pool_count + pool)) }
    words.add(word)
  }

  next = Plan.new(words, @pool_count + count, @dilution, @positives)
  prove every pool, members in @pools { next.pools[pool] == members } by {
    same_bits_give_same_list(self, next, pool)
  }

  next
}

pub spec fn goes_into(pool_of: [Size?], batch: Int, pool: Int) -> Bool {
  0 <= batch < pool_of.size and pool_of[batch] is some(chosen) and chosen == pool
}

// Says that it has the earlier plan's batches and settings, and each of its pools as it was.
pub spec fn Plan.extends(self, earlier: Plan) -> Bool {
  @words.count() == earlier.words.count()
    and @dilution == earlier.dilution
    and @positives == earlier.positives
    and @pools.size >= earlier.pools.size
    and every pool, members in earlier.pools { @pools[pool] == members }
}

proof fn same_bits_give_same_list(a: Plan, b: Plan, pool: Int) {
  require 0 <= pool < min(a.pool_count, b.pool_count)
  require every batch: Int { a.words.has(batch, pool) == b.words.has(batch, pool) }
  claim a.pools[pool] == b.pools[pool]

  prove every batch in a.pools[pool] { b.words.has(batch, pool) }
  prove every batch in b.pools[pool] { a.words.has(batch, pool) }
}

fn transpose(words: Words, loads: [Int]) -> List<List<u32>> {
  claim if succeeds {
    result.size == loads.size and lists_match(result, words, words.count())
  }

  claim if succeeds {
    every members in result { is_ascending(members) }
  }

  claim succeeds == every batch in 0..words.count() { has_no_repeats(words.at(batch)) }

  var pools = List.filled(loads.size, List<u32>())
  for pool, load in loads { pools[pool].reserve(load) }

  for batch in 0..words.count() {
    invariant every members in pools { is_ascending(members) }

    word = words.at(batch)
    for at, pool in word {
      invariant has_no_repeats(word[..at])
      invariant every p, members in pools {
        every b: Int {
          (any member in members { member == b })
            == ((b < batch and words.has(b, p)) or (b == batch and any i in 0..at { word[i] == p }))
        }
      }

      if pools[pool].last() == u32(batch) { fail Flaw.repeated(batch, pool) }
      prove every member in pools[pool] { member <= batch }
      pools[pool].push(u32(batch))
    }
  }

  pools
}
