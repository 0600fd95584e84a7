// A plan says which batches go into which pools. Both are numbered from 0 in the code, and from 1
// in everything that a person reads or writes.
import bitset { BitSet }

// A batch's word has bit p set if the batch goes into pool p.
pub type Word = BitSet

// The most batches that one pool may hold.
pub type Dilution = Int where it >= 1

// The most contaminated batches that a plan is made for.
pub type Positives = Int where it >= 0

pub type Plan {
  pub readonly words: List<Word>,
  pub readonly pool_count: Size,
  pub readonly dilution: Dilution,
  pub readonly positives: Positives,
}
  // No pool exceeds the dilution limit.
  claim every pool in 0..@pool_count { load(@words, pool) <= @dilution }
  // Every batch is tested, and only in pools that exist.
  claim every word in @words { is_tested(word, @pool_count) }

pub type Flaw =
  | untested(batch: Int)
  | no_such_pool(batch: Int, pool: Int)
  | overfull(pool: Int, load: Int)

spec fn load(words: [Word], pool: Int) -> Int { words.count(word => word.has(pool)) }

spec fn is_tested(word: Word, pool_count: Int) -> Bool {
  (any pool in 0..pool_count { word.has(pool) }) and every pool: Int {
    if word.has(pool) { pool < pool_count }
  }
}

// This is the only way to make a Plan, so the designs and the file reader can't break its rules.
pub fn Plan.new(
  take words: List<Word>,
  pool_count: Size,
  dilution: Dilution,
  positives: Positives,
) -> Plan {
  claim if succeeds {
    identical(result.words, old words)
      and result.pool_count == pool_count
      and result.dilution == dilution
      and result.positives == positives
  }

  for batch, word in words {
    if word.first_from(0) is none { fail Flaw.untested(batch) }
    if word.first_from(pool_count) is some(pool) { fail Flaw.no_such_pool(batch, pool) }
  }

  for pool, members in transpose(words, pool_count) {
    if members.size > dilution { fail Flaw.overfull(pool, members.size) }
  }

  Plan { words, pool_count, dilution, positives }
}

// Returns each pool's batches, in ascending order.
pub fn Plan.pools(self) -> List<List<Size>> {
  claim result.size == @pool_count
  claim every members in result { members.size <= @dilution }
  claim every pool, members in result {
    every batch: Size {
      members.has(batch) == (batch < @words.size and @words[batch].has(pool))
    }
  }

  transpose(@words, @pool_count)
}

fn transpose(words: [Word], pool_count: Size) -> List<List<Size>> {
  claim result.size == pool_count
  claim every pool in 0..pool_count { result[pool].size == load(words, pool) }
  claim every pool in 0..pool_count {
    every b: Size {
      result[pool].has(b) == (b < words.size and words[b].has(pool))
    }
  }

  var pools = List.filled(pool_count, List<Size>())
  for batch, word in words {
    var next = 0
    while word.first_from(next) is some(member_of) {
      invariant every pool in 0..pool_count {
        pools[pool].size == load(words[..batch], pool) + Int(pool < next and word.has(pool))
      }

      invariant every pool in 0..pool_count {
        every b: Size {
          pools[pool].has(b) == (b < batch + Int(pool < next) and words[b].has(pool))
        }
      }

      pools[member_of].push(batch)
      next = member_of + 1
    }
  }

  pools
}
