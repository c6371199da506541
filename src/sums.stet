// Every total that can be made from some of a list of amounts, as a bit for each.
part proofs/sums

// Bit 0 stands for `lowest`, which is the total of the negative amounts.
pub type Sums {
  pub readonly amounts: List<Int> = [],
  pub readonly lowest: Int = 0,
  pub readonly highest: Int = 0,
  words: List<u64> = [1],
  spare_words: List<u64> = [],
}
  claim @lowest <= 0 <= @highest and @words.size == (@highest - @lowest) / 64 + 1
  claim @lowest == @amounts.sum(amount => min(amount, 0))
    and @highest == @amounts.sum(amount => max(amount, 0))
  claim every bit in 0..64 * @words.size {
    is_set(@words, bit) == can_make(@amounts, @lowest + bit)
  }

// Some of the amounts add up to the total.
pub spec fn can_make(amounts: [Int], total: Int) -> Bool {
  claim if result {
    amounts.sum(amount => min(amount, 0)) <= total <= amounts.sum(amount => max(amount, 0))
  }

  last = amounts.last() else return total == 0
  earlier = amounts[..amounts.size - 1]
  can_make(earlier, total) or can_make(earlier, total - last)
}

pub fn Sums.new() -> Sums {
  claim result.amounts == []

  Sums {}
}

// Leaving a negative amount out raises the lowest total as taking a positive one does.
pub fn Sums.add(edit self, amount: Int) {
  claim @amounts == old @amounts + [amount]

  @amounts.push(amount)
  @lowest += min(amount, 0)
  @highest += max(amount, 0)

  (skip, size) = (amount.abs() / 64, @words.size)
  swap(edit @words, edit @spare_words)
  @words.clear()
  @words.extend(@spare_words)
  @words.grow_by(skip + 1, 0)
  spec padded = @words
  add_shifted(@spare_words, amount.abs() % 64, edit @words[skip..skip + size + 1])
  prove every bit in 0..64 * @words.size {
    is_set(@words, bit) == (is_set(old @words, bit) or is_set(old @words, bit - amount.abs()))
  } by {
    shifts_by_words(old @words, padded, @words, skip, amount.abs() % 64, bit)
  }

  @words.truncate((@highest - @lowest) / 64 + 1)
  proof adds_totals(old @amounts, amount, old @lowest, old @words, @words)
}

simd fn add_shifted(from: [u64], shift: Int, edit to: [u64]) {
  require 0 <= shift < 64, from.size > 0, to.size == from.size + 1
  claim to.size == old to.size
  claim every at in 0..to.size { to[at] == old to[at] | shifted(from, shift, at) }

  to[0] |= from[0] <<% shift
  for at in 1..from.size {
    to[at] |= (from[at] <<% shift) | ((from[at - 1] >> 1) >> (63 - shift))
  }

  to[from.size] |= (from[from.size - 1] >> 1) >> (63 - shift)
}

// Returns the highest total that's within `limit`.
pub inline fn Sums.at_most(self, limit: Int) -> Int? {
  claim if result is some(total) { total <= limit and can_make(@amounts, total) }
  claim if can_make(@amounts, limit) { result == limit }

  if limit < @lowest { return none }

  bit = min(limit, @highest) - @lowest
  var at = bit / 64, word = @words[at] & (u64.max_value() >> (63 - bit % 64))
  spec (first, masked) = (at, word)
  while word == 0 {
    invariant 0 <= at <= first and word == if at == first { masked } else { @words[at] }
    invariant at == first or masked == 0

    at -= 1
    word = @words[at]
  }

  proof { top_bit_is_set(word) }

  prove is_set(@words, bit) == has_bit(masked, bit % 64)

  @lowest + 64 * at + word.bit_width() - 1
}

// Returns the positions of amounts that make a total. The last is as early as it can be, then the
// last but one, and so on.
pub fn Sums.parts_of(self, total: Int) -> List<Size> {
  claim every at in result { at < @amounts.size }
  claim every later in 0..result.size {
    every at in 0..later { result[at] > result[later] }
  }

  claim result.sum(at => @amounts[at]) == total

  var parts = List<Size>(), left = total
  while left != 0 {
    invariant parts.sum(at => @amounts[at]) + left == total
    invariant if parts.last() is some(end) { can_make(@amounts[..end], left) }

    var earliest = Sums()
    while earliest.at_most(left) != left {
      invariant earliest.amounts.size <= @amounts.size
        and earliest.amounts == @amounts[..earliest.amounts.size]
      invariant if parts.last() is some(end) { earliest.amounts.size <= end }
      invariant earliest.amounts.size == 0
        or not can_make(@amounts[..earliest.amounts.size - 1], left)

      earliest.add(@amounts[earliest.amounts.size])
    }

    last = earliest.amounts.size - 1
    parts.push(last)
    left -= @amounts[last]
  }

  parts
}
