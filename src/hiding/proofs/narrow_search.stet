// Why the narrow search misses no group. Throughout, `live` has the shares that were untried when
// the choices from `start` on were pushed.
part of narrow_search

spec fn is_untried(stripes: [Stripe], share: Int) -> Bool {
  0 <= share < stripes.size * mask_bits
    and tally.has(stripes[share / mask_bits].untried, share % mask_bits)
}

// The shares, with 0 for each that has been tried.
spec fn untried_shares(shares: [u64], stripes: [Stripe]) -> [u64] {
  opaque

  claim result.size == shares.size
  claim every i in 0..shares.size {
    result[i] == if is_untried(stripes, i) { shares[i] } else { 0 }
  }

  range_list(0, shares.size)
    .map(i => if is_untried(stripes, i) { shares.get(i) else 0 } else { u64(0) })
}

spec fn NarrowSearch.is_back_to(self, before: NarrowSearch) -> Bool {
  @shares == before.shares
    and @choices == before.choices
    and untried_shares(@shares, @stripes) == untried_shares(before.shares, before.stripes)
}

spec fn is_found(found: Mask, stripe: Int, share: Int) -> Bool {
  share / mask_bits == stripe and tally.has(found, share % mask_bits)
}

// Says that the tally has counted all the uncovered bits of a stripe's shares, except for `bits`.
spec fn has_counted(
  counts: tally.Tally,
  shares: [u64],
  stripe: Int,
  goal: Int,
  uncovered: u64,
  bits: u64,
) -> Bool {
  every share in 0..shares.size {
    if share / mask_bits == stripe {
      tally.level(counts, share % mask_bits) == min(
        tally.limit
          - min(goal, tally.limit)
          + gain_of(shares[share], uncovered)
          - gain_of(shares[share], bits),
        tally.limit,
      )
    }
  }
}

proof fn first_bit_counts_once(shares: [u64], stripes: [Stripe], stripe: Int, bits: u64) {
  require holders_match(shares, stripes), 0 <= stripe < stripes.size, bits != 0
  claim masks.clear_first_set_bit(bits).count_ones() == bits.count_ones() - 1
  claim every share in 0..shares.size {
    if share / mask_bits == stripe {
      gain_of(shares[share], bits)
        == gain_of(shares[share], masks.clear_first_set_bit(bits))
          + Int(tally.has(stripes[stripe].holders[masks.first_set_bit(bits)], share % mask_bits))
    }
  } by {
    gain_without_first_bit(shares[share], bits)
  }
}

proof fn gain_without_first_bit(share: u64, bits: u64) {
  require bits != 0
  claim gain_of(share, bits)
    == gain_of(share, masks.clear_first_set_bit(bits))
      + Int(has_bit(share, masks.first_set_bit(bits)))

  prove (share & bits).count_ones()
    == (share & masks.clear_first_set_bit(bits)).count_ones()
      + Int(has_bit(share, masks.first_set_bit(bits)))
}

spec fn is_listed(choices: [Choice], start: Size, share: Int) -> Bool {
  opaque
  any i in start..choices.size { choices[i].share == share }
}

// Says that each choice is a live share that gains something, and has the right gain.
spec fn are_choices(choices: [Choice], start: Size, live: [u64], uncovered: u64) -> Bool {
  every i in start..choices.size {
    choices[i].share < live.size
      and 1 <= choices[i].gain
      and choices[i].gain == gain_of(live[choices[i].share], uncovered)
  }
}

// Says that the other shares gain little, and are too small for a group or all lack the first bit.
spec fn are_enough(
  choices: [Choice],
  start: Size,
  live: [u64],
  uncovered: u64,
  seats: Int,
  others_gain: Int,
) -> Bool {
  opaque
  uncovered != 0 and others_gain >= 0 and every share in 0..live.size {
    if not is_listed(choices, start, share) {
      gain_of(live[share], uncovered) <= others_gain
        and (seats * others_gain < uncovered.count_ones()
          or not has_bit(live[share], masks.first_set_bit(uncovered)))
    }
  }
}

spec fn is_largest_first(choices: [Choice], start: Size) -> Bool {
  every j in start..choices.size {
    every i in start..j { choices[i].gain >= choices[j].gain }
  }
}

proof fn more_choices(
  before: [Choice],
  choices: [Choice],
  start: Size,
  live: [u64],
  uncovered: u64,
) {
  require start <= before.size, before.is_prefix_of(choices)
  require are_choices(before, start, live, uncovered),
    are_choices(choices, before.size, live, uncovered)
  claim are_choices(choices, start, live, uncovered)
  claim every share in 0..live.size {
    if is_listed(before, start, share) or is_listed(choices, before.size, share) {
      is_listed(choices, start, share)
    }
  }
}

proof fn order_is_ignored(
  before: [Choice],
  choices: [Choice],
  start: Size,
  live: [u64],
  uncovered: u64,
  seats: Int,
  others_gain: Int,
) {
  require start <= before.size,
    before.size == choices.size,
    is_permutation(choices[start..], before[start..])
  require are_choices(before, start, live, uncovered),
    are_enough(before, start, live, uncovered, seats, others_gain)
  claim are_choices(choices, start, live, uncovered),
    are_enough(choices, start, live, uncovered, seats, others_gain)
}

// The live shares, once the choices from `start` to `at` have been set aside.
spec fn without(live: [u64], choices: [Choice], start: Size, at: Int) -> [u64] {
  require start <= at <= choices.size
  decreases at - start
  claim result.size == live.size
  claim every share in 0..live.size {
    result[share] == if any i in start..at { choices[i].share == share } { 0 } else { live[share] }
  }

  if at == start { return live }
  before = without(live, choices, start, at - 1)
  if choices[at - 1].share < live.size {
    before.with_item_at(choices[at - 1].share, 0)
  } else {
    before
  }
}

// Says that no choice before `at` is in a group with the shares that were left at its turn.
spec fn have_failed(
  live: [u64],
  choices: [Choice],
  start: Size,
  at: Int,
  uncovered: u64,
  seats: Int,
) -> Bool {
  require start <= at <= choices.size

  every i in start..at {
    choices[i].share < live.size
      and not can_cover(
        without(live, choices, start, i + 1),
        uncovered & ~live[choices[i].share],
        seats - 1,
      )
  }
}

proof fn failed_choices_are_needless(
  live: [u64],
  choices: [Choice],
  start: Size,
  at: Int,
  uncovered: u64,
  seats: Int,
) {
  require start <= at <= choices.size, have_failed(live, choices, start, at, uncovered, seats)
  decreases at - start
  claim if can_cover(live, uncovered, seats) {
    can_cover(without(live, choices, start, at), uncovered, seats)
  }

  if at > start {
    failed_choices_are_needless(live, choices, start, at - 1, uncovered, seats)
    with_or_without_choice(live, choices, start, at - 1, uncovered, seats)
  }
}

proof fn with_or_without_choice(
  live: [u64],
  choices: [Choice],
  start: Size,
  at: Int,
  wanted: u64,
  seats: Int,
) {
  require start <= at < choices.size, choices[at].share < live.size

  spec others = without(live, choices, start, at + 1)
  claim if can_cover(without(live, choices, start, at), wanted, seats) {
    can_cover(others, wanted, seats)
      or (seats > 0 and can_cover(others, wanted & ~live[choices[at].share], seats - 1))
  }

  (before, member) = (without(live, choices, start, at), choices[at].share)
  cover_lemmas.with_or_without(before, member, wanted, seats)
}

proof fn a_lesser_share_fails_too(
  live: [u64],
  choices: [Choice],
  start: Size,
  at: Int,
  uncovered: u64,
  seats: Int,
) {
  require start <= at < choices.size, are_choices(choices, start, live, uncovered)
  require have_failed(live, choices, start, at, uncovered, seats)
  require any i in start..at {
    (live[choices[at].share] & uncovered) & ~live[choices[i].share] == 0
  }

  claim not can_cover(
    without(live, choices, start, at + 1),
    uncovered & ~live[choices[at].share],
    seats - 1,
  )

  (others, share) = (without(live, choices, start, at + 1), live[choices[at].share])
  prove every i in start..at {
    if (share & uncovered) & ~live[choices[i].share] == 0 {
      not can_cover(others, uncovered & ~share, seats - 1)
    }
  } by {
    cover_lemmas.easier_to_cover(
      others,
      uncovered & ~share,
      seats - 1,
      without(live, choices, start, i + 1),
      uncovered & ~live[choices[i].share],
      seats - 1,
    )
  }
}

proof fn a_choice_is_needed(
  live: [u64],
  choices: [Choice],
  start: Size,
  uncovered: u64,
  seats: Int,
  others_gain: Int,
) {
  require start <= choices.size,
    seats >= 0,
    are_enough(choices, start, live, uncovered, seats, others_gain)

  spec others = without(live, choices, start, choices.size)
  claim not can_cover(others, uncovered, seats)
  claim others_gain >= 0 and every share in others { gain_of(share, uncovered) <= others_gain }

  unfold are_enough(choices, start, live, uncovered, seats, others_gain)

  if seats * others_gain < uncovered.count_ones() {
    small_shares_cover_little(others, uncovered, uncovered, seats, others_gain)
  } else {
    every_bit_needs_a_holder(others, uncovered, seats, masks.first_set_bit(uncovered))
  }
}

// How much more than `others_gain` each of the next `seats` choices gains, in all.
spec fn surplus(choices: [Choice], at: Int, seats: Int, others_gain: Int) -> Int {
  decreases max(seats, 0)
  claim result >= 0

  if seats <= 0 or not (0 <= at < choices.size) { return 0 }
  max(choices[at].gain - others_gain, 0) + surplus(choices, at + 1, seats - 1, others_gain)
}

spec fn limit_from(choices: [Choice], at: Int, seats: Int, others_gain: Int) -> Int {
  require 0 <= at < choices.size

  choices[at].gain + (seats - 1) * others_gain + surplus(choices, at + 1, seats - 1, others_gain)
}

proof fn surplus_shrinks(choices: [Choice], start: Size, at: Int, seats: Int, others_gain: Int) {
  require start <= at, is_largest_first(choices, start)
  decreases max(seats, 0)
  claim surplus(choices, at + 1, seats, others_gain) <= surplus(choices, at, seats, others_gain)

  if seats > 0 {
    surplus_shrinks(choices, start, at + 1, seats - 1, others_gain)
  }
}

proof fn later_choices_cover_little(
  live: [u64],
  choices: [Choice],
  start: Size,
  at: Int,
  uncovered: u64,
  wanted: u64,
  seats: Int,
  others_gain: Int,
) {
  require start <= at <= choices.size, seats >= 0, others_gain >= 0, wanted & ~uncovered == 0
  require are_choices(choices, start, live, uncovered), is_largest_first(choices, start)
  require every share in without(live, choices, start, choices.size) {
    gain_of(share, uncovered) <= others_gain
  }

  decreases choices.size - at
  claim if can_cover(without(live, choices, start, at), wanted, seats) {
    wanted.count_ones() <= seats * others_gain + surplus(choices, at, seats, others_gain)
  }

  if at == choices.size {
    small_shares_cover_little(
      without(live, choices, start, at),
      uncovered,
      wanted,
      seats,
      others_gain,
    )
    return
  }

  with_or_without_choice(live, choices, start, at, wanted, seats)
  later_choices_cover_little(live, choices, start, at + 1, uncovered, wanted, seats, others_gain)
  surplus_shrinks(choices, start, at, seats, others_gain)
  if seats > 0 {
    share = live[choices[at].share]
    cover_lemmas.a_share_covers_its_gain(share, uncovered, wanted)
    later_choices_cover_little(
      live,
      choices,
      start,
      at + 1,
      uncovered,
      wanted & ~share,
      seats - 1,
      others_gain,
    )
  }
}

proof fn the_rest_fall_short(
  live: [u64],
  choices: [Choice],
  start: Size,
  at: Int,
  uncovered: u64,
  seats: Int,
  others_gain: Int,
) {
  require start <= at < choices.size, seats >= 1, is_largest_first(choices, start)
  require are_choices(choices, start, live, uncovered),
    are_enough(choices, start, live, uncovered, seats, others_gain)
  require limit_from(choices, at, seats, others_gain) < uncovered.count_ones()
  decreases choices.size - at
  claim not can_cover(without(live, choices, start, at), uncovered, seats)

  share = live[choices[at].share]
  a_choice_is_needed(live, choices, start, uncovered, seats, others_gain)
  with_or_without_choice(live, choices, start, at, uncovered, seats)
  cover_lemmas.a_share_covers_its_gain(share, uncovered, uncovered)
  later_choices_cover_little(
    live,
    choices,
    start,
    at + 1,
    uncovered,
    uncovered & ~share,
    seats - 1,
    others_gain,
  )
  if at + 1 < choices.size {
    surplus_shrinks(choices, start, at + 1, seats - 1, others_gain)
    the_rest_fall_short(live, choices, start, at + 1, uncovered, seats, others_gain)
  }
}
