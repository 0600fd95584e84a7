part of rounds

spec fn uncleared_of(members: [u32], verdicts: [Verdict]) -> [u32] {
  members.filter(batch => is_uncleared(verdicts, batch))
}

// Says that the sets include those of the positive pools before `end`.
spec fn has_sets(
  sets: [List<u32>],
  plan: Plan,
  readings: [Reading],
  verdicts: [Verdict],
  end: Int,
) -> Bool {
  every pool, members in plan.pools {
    if pool < end
        and reads(readings, pool, :positive)
        and uncleared_of(members, verdicts).size > 1 {
      any set in sets { set == uncleared_of(members, verdicts) }
    }
  }
}

proof fn a_dealt_pool_is_not_foregone(
  plan: Plan,
  readings: [Reading],
  dealer: Dealer,
  further: [Size?],
  dealt: Int,
  next: Plan,
  pool: Int,
) {
  require readings.size == plan.pool_count

  spec verdicts = screening.interpret(plan, readings).verdicts

  require has_sets(dealer.sets, plan, readings, verdicts, plan.pool_count), dealer.is_sound(further)
  require every batch, waits in dealer.is_waiting {
    if waits { verdicts.get(batch) is some(:unresolved) }
  }

  require every batch: Int {
    next.words.has(batch, pool) == goes_into(further, batch, dealt)
  }

  claim not is_foregone(plan, readings, verdicts, next, pool)

  prove every positive, members in plan.pools {
    if reads(readings, positive, :positive) and uncleared_of(members, verdicts).size > 0 {
      not all_go_into(further, uncleared_of(members, verdicts), dealt)
    }
  } by {
    uncleared = uncleared_of(members, verdicts)
    if uncleared.size == 1 and reads(readings, positive, :positive) {
      // The pool singles this batch out, so it wasn't dealt.
      prove every batch in members {
        if is_uncleared(verdicts, batch) { batch == uncleared[0] }
      }

      prove screening.singles_out(plan.words, readings, positive, uncleared[0])
    }
  }
}

// Says that the own pools are in batch order and before `end`, and that the further ones follow.
spec fn is_numbered(
  pool_of: [Size?],
  needs: [Need],
  own_count: Int,
  further: [Size?],
  end: Int,
) -> Bool {
  (every batch, added in pool_of {
    if needs.get(batch) is some(:own_pool) {
      added is some(pool) and pool < end
    } else if added is some(pool) {
      goes_into(further, batch, pool - own_count)
    } else {
      further.get(batch) is some(none)
    }
  })
    and every b in 0..pool_of.size {
      every a in 0..b {
        if pool_of[a] is some(first)
            and pool_of[b] is some(second)
            and first < own_count
            and second < own_count {
          first < second
        }
      }
    }
}
