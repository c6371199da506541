// Every total that can be made from some of a list of amounts, as a bit for each.

// Bit 0 stands for `lowest`, which is the total of the negative amounts.
pub type Sums {
  amounts: List<Int> = [],
  pub readonly lowest: Int = 0,
  pub readonly highest: Int = 0,
  words: List<u64> = [1],
  spare_words: List<u64> = [],
}

pub fn Sums.new() -> Sums { Sums {} }

// Leaving a negative amount out raises the lowest total as taking a positive one does.
pub fn Sums.add(edit self, amount: Int) {
  @amounts.push(amount)
  @lowest += min(amount, 0)
  @highest += max(amount, 0)

  (skip, size) = (amount.abs() / 64, @words.size)
  swap(edit @words, edit @spare_words)
  @words.clear()
  @words.extend(@spare_words)
  @words.grow_by(skip + 1, 0)
  add_shifted(@spare_words, amount.abs() % 64, edit @words[skip..skip + size + 1])
  @words.truncate((@highest - @lowest) / 64 + 1)
}

simd fn add_shifted(from: [u64], shift: Int, edit to: [u64]) {
  require 0 <= shift < 64, from.size > 0, to.size == from.size + 1

  to[0] |= from[0] <<% shift
  for at in 1..from.size {
    to[at] |= (from[at] <<% shift) | ((from[at - 1] >> 1) >> (63 - shift))
  }

  to[from.size] |= (from[from.size - 1] >> 1) >> (63 - shift)
}

// Returns the highest total that's within `limit`.
pub inline fn Sums.at_most(self, limit: Int) -> Int? {
  if limit < @lowest { return none }

  bit = min(limit, @highest) - @lowest
  var at = bit / 64, word = @words[at] & (u64.max_value() >> (63 - bit % 64))
  while word == 0 {
    at -= 1
    word = @words[at]
  }

  @lowest + 64 * at + word.bit_width() - 1
}

// Returns the positions of amounts that make a total. The last is as early as it can be, then the
// last but one, and so on.
pub fn Sums.parts_of(self, total: Int) -> List<Size> {
  var parts = List<Size>(), left = total
  while left != 0 {
    var earliest = Sums()
    while earliest.at_most(left) != left { earliest.add(@amounts[earliest.amounts.size]) }
    last = earliest.amounts.size - 1
    parts.push(last)
    left -= @amounts[last]
  }

  parts
}
