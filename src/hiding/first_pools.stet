// Passes a batch if no group could cover even its first few pools, since no other batch is in an
// equal part of those.
//
// Every design keeps the overlaps that small. Retests put the same batches together again and
// again, but their pools are numbered after the design's. So in a plan that `plan` made, every
// batch passes here, however many rounds have been added.
import ../plan { Plan }
import ./groups { can_be_hidden, times_in }

// How many times one batch has been met in the pools of another, the host. A count that was made
// for an earlier host stands for 0, so the counters never have to be cleared.
pub data Counter { host: u32 = 0, times: u32 = 0 }

inline fn Counter.times_for(self, host: u32) -> u32 {
  if @host == host { @times } else { 0 }
}

// Returns true if the batch's first pools, up to some point, show that it can't be hidden. There's
// a counter for each of the plan's batches, and they're reused from one batch to the next.
pub fn protect(plan: Plan, batch: Size, edit counters: [Counter]) -> Bool {
  require batch < plan.words.count(), counters.size == plan.words.count(), plan.positives >= 1
  claim if result { not can_be_hidden(plan, batch) }

  // A word's pools are in any order, and the design's have to come first.
  own_pools = plan.words.at(batch).sorted()
  equal_part = own_pools.size.ceil_div(plan.positives)
  host = u32(batch)
  var most = 0
  for at, pool in own_pools {
    // No other batch is in more of the pools so far than has been counted, or than `most`.
    invariant every other in 0..counters.size {
      other == batch
        or times_in(plan.words, own_pools[..at], other)
          <= min(counters[other].times_for(host), most)
    }

    members = plan.pools[pool]
    for done, member in members {
      invariant most >= 0 and every other in 0..counters.size {
        other == batch
          or times_in(plan.words, own_pools[..at], other)
              + Int(any i in 0..done { members[i] == other })
            <= min(counters[other].times_for(host), most)
      }

      if member == batch { continue }
      times = counters[member].times_for(host) + 1
      counters[member] = Counter { host, times }
      most = max(most, times)
    }

    // `most` never falls, so from here on the test below would fail even for all of the pools.
    if most >= equal_part { return false }

    // A group covers at most `most` of the pools so far for each member, and that leaves one over.
    if most * plan.positives <= at {
      proof groups.small_overlaps_hide_nothing(plan, batch, own_pools[..at + 1], most)
      return true
    }
  }

  false
}
