// A batch's word has bit p set if the batch goes into pool p. A word may be thousands of bits wide,
// with only a few of them set, so it's stored as the positions of those, in any order.
pub type Word = [u32]

pub spec fn has_bit(word: Word, pool: Int) -> Bool {
  any bit in word { bit == pool }
}

pub spec fn has_no_repeats(word: Word) -> Bool {
  every j in 0..word.size {
    every i in 0..j { word[i] != word[j] }
  }
}

// Every batch's word, end to end.
pub type Words { pub readonly bits: List<u32> = [], ends: List<Size> = [] }
  claim every at, end in @ends { end <= @bits.size and (at == 0 or @ends[at - 1] <= end) }
  claim @bits.size == (@ends.last() else 0)

pub fn Words.new() -> Words { Words {} }

// Cuts the bits into words that each have `weight` of them.
pub fn Words.of_weight(take bits: List<u32>, weight: Size) -> Words {
  require weight >= 1, bits.size % weight == 0

  ends: List<Size> = List.filled_by(bits.size / weight, batch => (batch + 1) * weight)
  Words { bits, ends }
}

pub inline fn Words.count(self) -> Size { @ends.size }

pub inline fn Words.at(self, batch: Int) -> Word {
  require 0 <= batch < @count()

  @bits[(if batch == 0 { 0 } else { @ends[batch - 1] })..@ends[batch]]
}

// Says that there's such a batch, and that its word has this pool's bit.
pub spec fn Words.has(self, batch: Int, pool: Int) -> Bool {
  0 <= batch < @count() and has_bit(@at(batch), pool)
}

pub fn Words.reserve(edit self, words: Size, bits: Size) {
  claim identical(self, old self)

  @ends.reserve(words)
  @bits.reserve(bits)
}

pub fn Words.add(edit self, word: Word) {
  claim @count() == (old self).count() + 1 and @at((old self).count()) == word
  claim every batch in 0..(old self).count() { @at(batch) == (old self).at(batch) }

  @bits.extend(word)
  @ends.push(@bits.size)
}

test "words of any weight follow each other" {
  var words = Words.of_weight([1, 2, 4, 3], 2)
  words.add([])
  words.add([70])
  expect words.count() == 4
  expect words.at(0) == [1, 2] and words.at(1) == [4, 3]
  expect words.at(2).is_empty() and words.at(3) == [70]
}
