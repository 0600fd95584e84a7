// How a draft keeps up with the lines that have been read.
part of plan_file

spec fn setting_name(at: Int) -> [u8] {
  match at {
    0 => "batches"
    1 => "pools"
    2 => "dilution"
    else => "positives"
  }
}

spec fn Draft.is_read_from(self, entries: [Entry]) -> Bool {
  accounts_for(entries, @settings, @words, @pool_lines)
}

spec fn accounts_for(
  entries: [Entry],
  settings: [Int],
  words: Words,
  pool_lines: [PoolLine],
) -> Bool {
  opaque
  (every entry in entries { is_noted(entry, settings, words, pool_lines) })
    and (every at in 0..settings.size { has_setting(entries, setting_name(at)) })
    and every batch in 0..words.count() { has_word(entries, batch) }
}

spec fn is_noted(entry: Entry, settings: [Int], words: Words, pool_lines: [PoolLine]) -> Bool {
  opaque
  match entry {
    :blank => true
    :setting(name, value) => any at in 0..settings.size {
      name == setting_name(at) and value == settings[at]
    }
    :word(batch, digits) => is_word_of(digits, words, batch)
    :pool(pool, numbers) => 0 <= pool < pool_lines.size and pool_lines[pool].notes(numbers)
    :nonsense => false
  }
}

// A line that has no numbers is refused later.
spec fn PoolLine.notes(self, values: [Int]) -> Bool {
  if @numbers is some(numbers) { values == numbers } else { true }
}

spec fn Draft.has_same_plan(self, before: Draft) -> Bool {
  @settings == before.settings
    and identical(@words, before.words)
    and @pool_lines == before.pool_lines
}

spec fn has_one_more(words: Words, before: Words, digits: [u8]) -> Bool {
  words.count() == before.count() + 1
    and is_word_of(digits, words, before.count())
    and every batch in 0..before.count() { words.at(batch) == before.at(batch) }
}

// Says that the draft is what it was before, with this entry added.
spec fn Draft.follows(self, before: Draft, entry: Entry) -> Bool {
  same_settings = @settings == before.settings
  same_words = identical(@words, before.words)
  same_pools = @pool_lines == before.pool_lines
  match entry {
    :blank => same_settings and same_words and same_pools
    :setting(name, value) => same_words
      and same_pools
      and name == setting_name(before.settings.size)
      and @settings == before.settings + [value]
    :word(batch, digits) => same_settings
      and same_pools
      and batch == before.words.count()
      and has_one_more(@words, before.words, digits)
    :pool(pool, numbers) => same_settings
      and same_words
      and pool == before.pool_lines.size
      and @pool_lines.size == pool + 1
      and @pool_lines[..pool] == before.pool_lines
      and @pool_lines[pool].notes(numbers)
    :nonsense => false
  }
}

spec fn pool_lines_match(pool_lines: [PoolLine], plan: Plan, end: Int) -> Bool {
  end <= min(pool_lines.size, plan.pools.size) and every pool in 0..end {
    pool_lines[pool].numbers is some(numbers) and names_just(numbers, plan.pools[pool])
  }
}

proof fn a_finished_draft_is_described(draft: Draft, entries: [Entry], plan: Plan) {
  require draft.is_read_from(entries), identical(draft.words, plan.words)
  require draft.settings == [plan.words.count(), plan.pool_count, plan.dilution, plan.positives]
  require pool_lines_match(draft.pool_lines, plan, draft.pool_lines.size)
  claim describes(entries, plan)

  // Each of the four settings came from a line.
  prove has_setting(entries, setting_name(0))
    and has_setting(entries, setting_name(1))
    and has_setting(entries, setting_name(2))
    and has_setting(entries, setting_name(3))
}
