// Why a bit is set for just the totals that can be made.
part of sums

spec fn is_set(words: [u64], bit: Int) -> Bool {
  0 <= bit < 64 * words.size and has_bit(words[bit / 64], bit % 64)
}

spec fn word_at(words: [u64], at: Int) -> u64 {
  if 0 <= at < words.size { words[at] } else { 0 }
}

// One word of a long number that's been shifted left.
spec fn shifted(words: [u64], shift: Int, at: Int) -> u64 {
  require 0 <= shift < 64

  (word_at(words, at) <<% shift) | ((word_at(words, at - 1) >> 1) >> (63 - shift))
}

proof fn shifts_by_words(from: [u64], padded: [u64], to: [u64], skip: Int, shift: Int, bit: Int) {
  require 0 <= shift < 64, skip >= 0, padded.size == from.size + skip + 1, to.size == padded.size
  require 0 <= bit < 64 * to.size, padded[bit / 64] == word_at(from, bit / 64)
  require to[bit / 64]
    == if bit / 64 < skip {
      padded[bit / 64]
    } else {
      padded[bit / 64] | shifted(from, shift, bit / 64 - skip)
    }

  claim is_set(to, bit) == (is_set(from, bit) or is_set(from, bit - 64 * skip - shift))
}

proof fn adds_totals(amounts: [Int], amount: Int, lowest: Int, before: [u64], after: [u64]) {
  require lowest == amounts.sum(each => min(each, 0)),
    amounts.sum(each => max(each, 0)) - lowest < 64 * before.size
  require every bit in 0..64 * before.size {
    is_set(before, bit) == can_make(amounts, lowest + bit)
  }

  require every bit in 0..64 * after.size {
    is_set(after, bit) == (is_set(before, bit) or is_set(before, bit - max(amount, -amount)))
  }

  claim every bit in 0..64 * after.size {
    is_set(after, bit) == can_make(amounts + [amount], lowest + min(amount, 0) + bit)
  }
}

proof fn top_bit_is_set(word: u64) {
  require word != 0
  claim has_bit(word, word.bit_width() - 1)
  claim every bit in 0..64 {
    if has_bit(word, bit) { bit < word.bit_width() }
  }
}
