// The multiple-choice knapsack problem, which is to pick one option from each group, for the most
// relief that an allowance of water can buy.
//
// A table with a cell for each liter would be too slow, as an allowance runs to millions. So a
// greedy pass buys the most efficient upgrades until one doesn't fit, which sets a price for water.
// The exact methods all start from there, and solver.stet says which of them runs when.
part proofs/knapsack

import time
import ./barns { Cows, HourlyLiters }
import ./hours { HourSet, hours_per_day }

pub const max_gain = 200_000_000
pub type Gain = i32 where 0 <= it <= max_gain

// A group for each hour, whose options are a free one, a low one and a high one. Each uses more
// water and gains more than the one before, except that a group with fewer options repeats its
// last. An option's relief is its gain times the weight.
pub data Row {
  weight: Cows,
  low_liters: [HourlyLiters; hours_per_day] = [0; hours_per_day],
  low_gain: [Gain; hours_per_day] = [0; hours_per_day],
  high_liters: [HourlyLiters; hours_per_day] = [0; hours_per_day],
  high_gain: [Gain; hours_per_day] = [0; hours_per_day],
}

// 0 is the free option, 1 the low one and 2 the high one.
pub type Pick = i32 where 0 <= it <= 2
pub type Picks = [Pick; hours_per_day]

inline fn by_pick(pick: Pick, low: i32, high: i32) -> i32 {
  if pick == 0 { 0 } else if pick == 1 { low } else { high }
}

pub inline fn Row.liters(self, hour: time.Hour, pick: Pick) -> HourlyLiters {
  by_pick(pick, @low_liters[hour], @high_liters[hour])
}

pub inline fn Row.gain(self, hour: time.Hour, pick: Pick) -> Gain {
  by_pick(pick, @low_gain[hour], @high_gain[hour])
}

// A change of one group's pick, with the liters and relief that it adds. Both may be negative.
pub data Move { row: Size, hour: time.Hour, pick: Pick, liters: Int, relief: Int }

pub inline fn Move.new(rows: [Row], row: Size, hour: time.Hour, from: Pick, pick: Pick) -> Move {
  options = rows[row]
  liters = Int(options.liters(hour, pick)) - options.liters(hour, from)
  gain = Int(options.gain(hour, pick)) - options.gain(hour, from)
  Move { row, hour, pick, liters, relief: options.weight * gain }
}

pub inline fn Move.shares_group(self, other: Move) -> Bool {
  @row == other.row and @hour == other.hour
}

pub spec fn row_liters(row: Row, picks: Picks) -> Int {
  range_list(0, hours_per_day).sum(hour => Int(row.liters(hour, picks[hour])))
}

// The water that some picks use in all.
pub spec fn spent(rows: [Row], picks: [Picks]) -> Int {
  require picks.size == rows.size

  range_list(0, rows.size).sum(row => row_liters(rows[row], picks[row]))
}

// The move is to a group that exists, and its liters are what it would add to these picks.
pub spec fn is_move_from(rows: [Row], picks: [Picks], move: Move) -> Bool {
  move.row < rows.size == picks.size
    and move.liters
      == rows[move.row].liters(move.hour, move.pick)
        - rows[move.row].liters(move.hour, picks[move.row][move.hour])
}

pub inline fn make(rows: [Row], move: Move, edit picks: List<Picks>) {
  proved require is_move_from(rows, picks, move)
  claim picks.size == rows.size and spent(rows, picks) == spent(rows, old picks) + move.liters

  picks[move.row][move.hour] = move.pick
  proof one_pick_changed(rows, old picks, picks, move.row, move.hour)
}

// `price` is the first upgrade that didn't fit, and `spare` the liters that the picks left.
pub data Greedy { picks: List<Picks>, price: Move, spare: Int }

// `wanted` is the rows' `most_liters`.
pub fn Greedy.new(rows: [Row], wanted: Int, allowance: Int) -> Greedy {
  require 0 <= allowance < wanted
  claim result.picks.size == rows.size
    and 0 <= result.spare <= allowance - spent(rows, result.picks)

  upgrades = upgrades_of(rows)
  (low, high) = bracket_price(upgrades, wanted, allowance)
  var picks = picks_above(upgrades, high), spare = allowance - liters_above(upgrades, high)
  proof picks_are_paid_for(rows, upgrades, picks, high)
  var marginal = upgrades_between(rows, upgrades, low, high)
  marginal.sort_with((a, b) => i128(a.relief) * b.liters > i128(b.relief) * a.liters)
  for upgrade in marginal {
    // `spare` never counts water that the picks have already spent.
    invariant picks.size == rows.size and 0 <= spare <= allowance - spent(rows, picks)

    move = Move(rows, upgrade.row, upgrade.hour, picks[upgrade.row][upgrade.hour], upgrade.pick)
    if move.liters > spare { return Greedy { picks, price: move, spare } }

    make(rows, move, edit picks)
    spare -= move.liters
  }

  panic("the upgrades above the bracket's low end don't all fit")
}

pub simd fn most_liters(rows: [Row]) -> Int {
  claim result == range_list(0, rows.size).sum(at => row_liters(rows[at], [2; hours_per_day]))

  var total = 0
  for row in rows {
    var liters: i32 = 0
    for hour in 0..hours_per_day { liters += row.high_liters[hour] }
    total += liters
  }

  total
}

// Relief for each liter. Rounding can make two of these equal, but never swaps their order.
type Efficiency = F32

// A group's upgrades follow its convex hull, so the second is at most as efficient as the first. If
// the first goes straight to the high option, the second has its efficiency and no liters.
type Upgrades {
  first: [Efficiency; hours_per_day] = [0.0; hours_per_day],
  second: [Efficiency; hours_per_day] = [0.0; hours_per_day],
  first_liters: [HourlyLiters; hours_per_day] = [0; hours_per_day],
  second_liters: [HourlyLiters; hours_per_day] = [0; hours_per_day],
}

simd fn upgrades_of(rows: [Row]) -> List<Upgrades> {
  claim result.size == rows.size
  claim every at, row in rows {
    every hour: time.Hour { pays_for(result[at], row, hour) }
  }

  var all = List.filled(rows.size, Upgrades {})
  for at, row in rows {
    edit upgrades = all[at]
    weight = F64(row.weight)
    for hour in 0..hours_per_day {
      // Every product here is a whole number below 2^53, and so is exact.
      (low_liters, high_liters) = (F64(row.low_liters[hour]), F64(row.high_liters[hour]))
      (low_gain, high_gain) = (F64(row.low_gain[hour]), F64(row.high_gain[hour]))
      has_two = (high_gain * low_liters <= low_gain * high_liters) & (low_liters < high_liters)
      first_liters = if has_two { low_liters } else { high_liters }
      first_gain = if has_two { low_gain } else { high_gain }
      last_liters = if has_two { high_liters - low_liters } else { high_liters }
      last_gain = if has_two { high_gain - low_gain } else { high_gain }
      first = F32(weight * first_gain / if first_liters > 1.0 { first_liters } else { 1.0 })
      last = F32(weight * last_gain / if last_liters > 1.0 { last_liters } else { 1.0 })

      // `last` is never the greater. Choosing it this way shows that without following the
      // rounding.
      upgrades.first[hour] = first
      upgrades.second[hour] = if has_two & (last < first) { last } else { first }
      upgrades.first_liters[hour] = if has_two {
        row.low_liters[hour]
      } else {
        row.high_liters[hour]
      }

      upgrades.second_liters[hour] = if has_two {
        max(row.high_liters[hour] - row.low_liters[hour], 0)
      } else {
        0
      }
    }
  }

  all
}

// Returns two efficiencies that few upgrades are between. The allowance buys all that are above the
// second, but not all that are above the first.
simd fn bracket_price(
  upgrades: [Upgrades],
  wanted: Int,
  allowance: Int,
) -> (Efficiency, Efficiency) {
  proved require allowance >= 0
  proved require every each in upgrades {
    every hour: time.Hour { each.second[hour] <= each.first[hour] }
  }

  claim all_above(upgrades, result.1) <= allowance

  var highs = [F32(0); hours_per_day]
  for at, each in upgrades {
    invariant every hour: time.Hour {
      highs[hour] >= 0.0
        and every before in 0..at { not upgrades[before].first[hour] > highs[hour] }
    }

    for hour in 0..hours_per_day {
      highs[hour] = if each.first[hour] > highs[hour] { each.first[hour] } else { highs[hour] }
    }
  }

  var low = F32(0), high = highs.max() else panic("a day has hours")
  var above_low = wanted, above_high = 0
  prove every each in upgrades {
    every hour: time.Hour { group_above(each, hour, high) == 0 }
  }

  while (above_low - above_high) * upgrades.size * 4 > wanted and high > low * 1.0005 {
    // Nothing is above the first `high`, and it only moves to where the upgrades still fit.
    invariant all_above(upgrades, high) <= allowance

    middle = (low + high) / 2.0
    liters = liters_above(upgrades, middle)
    if liters > allowance {
      (low, above_low) = (middle, liters)
    } else {
      (high, above_high) = (middle, liters)
    }
  }

  (low, high)
}

simd fn liters_above(upgrades: [Upgrades], efficiency: Efficiency) -> Int {
  claim result == all_above(upgrades, efficiency)

  var total = 0
  for part in upgrades.chunks(1000) { total += liters_above_in_part(part, efficiency) }
  total
}

inline fn liters_above_in_part(upgrades: [Upgrades], efficiency: Efficiency) -> Int {
  require upgrades.size <= 1000
  claim result == all_above(upgrades, efficiency)

  var sums = [i32(0); hours_per_day]
  for at, each in upgrades {
    // This is why a part has 1,000 rows, and it spares the vector code its overflow guards.
    invariant every hour in 0..hours_per_day { 0 <= sums[hour] <= 2_000_000 * at }
    invariant sums.sum() == all_above(upgrades[..at], efficiency)

    spec before = sums
    for hour in 0..hours_per_day {
      invariant sums.sum()
        == before.sum() + range_list(0, hour).sum(done => group_above(each, done, efficiency))

      first = if each.first[hour] > efficiency { each.first_liters[hour] } else { 0 }
      second = if each.second[hour] > efficiency { each.second_liters[hour] } else { 0 }
      sums[hour] += first + second
    }
  }

  var total = 0
  for hour in 0..hours_per_day { total += sums[hour] }
  total
}

simd fn picks_above(upgrades: [Upgrades], efficiency: Efficiency) -> List<Picks> {
  claim result.size == upgrades.size
  claim every at, each in upgrades {
    every hour: time.Hour { result[at][hour] == pick_above(each, hour, efficiency) }
  }

  var picks = List<Picks>.filled(upgrades.size, [0; hours_per_day])
  for at, each in upgrades {
    edit row = picks[at]
    for hour in 0..hours_per_day {
      row[hour] = if each.second[hour] > efficiency {
        2
      } else if each.first[hour] > efficiency {
        1
      } else {
        0
      }
    }
  }

  picks
}

// These are in the order of their groups, which settles ties.
simd fn upgrades_between(
  rows: [Row],
  upgrades: [Upgrades],
  low: Efficiency,
  high: Efficiency,
) -> List<Move> {
  var moves = List<Move>()
  for row, each in upgrades {
    firsts = HourSet.where_true(hour => (low < each.first[hour]) & (each.first[hour] <= high))
    seconds = HourSet.where_true(hour => (low < each.second[hour]) & (each.second[hour] <= high))
    var left = HourSet { bits: firsts.bits | seconds.bits }
    while left.pop_first() is some(hour) {
      has_two = each.second_liters[hour] > 0
      if firsts.has(hour) {
        moves.push(Move(rows, row, hour, 0, if has_two { 1 } else { 2 }))
      }

      if seconds.has(hour) and has_two { moves.push(Move(rows, row, hour, 1, 2)) }
    }
  }

  moves
}

// The water that some picks use in all, and the relief that they give.
pub data Totals { liters: Int, relief: i128 }

pub fn totals(rows: [Row], picks: [Picks]) -> Totals {
  claim if picks.size == rows.size { result.liters == spent(rows, picks) }

  var liters = 0, relief: i128 = 0
  for at, row in rows {
    var gain = 0
    for hour, pick in picks[at] {
      liters += row.liters(hour, pick)
      gain += row.gain(hour, pick)
    }

    relief += row.weight * gain
  }

  Totals { liters, relief }
}
