// What the lines of a plan's file mean. The parser's claims are in these terms.
import ./fields { fields_of, values_of }
import ./hex_words
import ./plan { Plan }
import ./words { Words }

pub spec type Entry =
  | blank
  | setting(name: List<u8>, value: Int)
  | word(batch: Int, digits: List<u8>)
  | pool(pool: Int, numbers: List<Int>)
  | nonsense

pub spec fn entry_of(line: [u8]) -> Entry {
  opaque
  all = fields_of(line)
  if all.size == 0 { return :blank }
  if all.size == 1 { return :nonsense }
  if all[0] == "batch" {
    if all.size == 3 and label_of(all[1]) is some(number) {
      :word(number - 1, all[2])
    } else {
      :nonsense
    }
  } else if all[0] == "pool" {
    if label_of(all[1]) is some(number) {
      :pool(number - 1, values_of(all[2..]))
    } else {
      :nonsense
    }
  } else {
    if all.size == 2 and all[1].parse_digits(10) is some(value) {
      :setting(all[0], value)
    } else {
      :nonsense
    }
  }
}

// The number in a field such as "12:".
pub spec fn label_of(field: [u8]) -> Int? {
  if field.last() == ':' { field[..field.size - 1].parse_digits(10) } else { none }
}

// Says that every line is true of the plan, and that the lines give all its settings and words.
pub spec fn describes(entries: [Entry], plan: Plan) -> Bool {
  (every entry in entries { is_true_of(entry, plan) })
    and has_setting(entries, "batches")
    and has_setting(entries, "pools")
    and has_setting(entries, "dilution")
    and has_setting(entries, "positives")
    and every batch in 0..plan.words.count() { has_word(entries, batch) }
}

pub spec fn is_true_of(entry: Entry, plan: Plan) -> Bool {
  opaque
  match entry {
    :blank => true
    :setting(name, value) => (name == "batches" and value == plan.words.count())
      or (name == "pools" and value == plan.pool_count)
      or (name == "dilution" and value == plan.dilution)
      or (name == "positives" and value == plan.positives)
    :word(batch, digits) => is_word_of(digits, plan.words, batch)
    :pool(pool, numbers) => 0 <= pool < plan.pools.size and names_just(numbers, plan.pools[pool])
    :nonsense => false
  }
}

pub spec fn is_word_of(digits: [u8], words: Words, batch: Int) -> Bool {
  0 <= batch < words.count() and hex_words.spells(digits, words.at(batch))
}

pub spec fn names_just(numbers: [Int], members: [u32]) -> Bool {
  opaque
  numbers.size == members.size
    and (every member in members {
      any number in numbers { number == member + 1 }
    })
    and every number in numbers {
      any member in members { number == member + 1 }
    }
}

pub spec fn has_setting(entries: [Entry], wanted: [u8]) -> Bool {
  any entry in entries { entry is :setting(name, _) and name == wanted }
}

pub spec fn has_word(entries: [Entry], wanted: Int) -> Bool {
  any entry in entries { entry is :word(batch, _) and batch == wanted }
}
