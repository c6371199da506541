// Knapsack problems for the tests, and a textbook table of their answers.
import random
import ./hours { HourSet }
import ./knapsack { Picks, Row, Totals, totals }
import ./plain_knapsack { Option }

pub fn group_of(paid: [(Int, Int)]) -> List<Option> {
  var options: List<Option> = [Option { liters: 0, relief: 0 }]
  for (liters, relief) in paid { options.push(Option { liters, relief }) }
  options
}

// How relief follows water. The closer it does, the more ties the search meets.
pub type Pattern = unrelated | coarse | nearly_proportional | proportional | mostly_multiples

// A barn has at most two paid options, and only the plain version takes more.
pub fn random_group(edit rng: random.Rng, pattern: Pattern, max_paid: Int = 2) -> List<Option> {
  var paid = List<(Int, Int)>(), liters = 0, relief = 0
  for _ in 0..rng.below(max_paid + 1) {
    is_multiple = pattern is :mostly_multiples and rng.chance(0.85)
    more = if is_multiple { 6 * rng.between(1, 5) } else { rng.between(1, 30) }
    liters += more
    relief += match pattern {
      :unrelated => rng.between(1, 1000)
      :coarse => rng.between(1, 3)
      :nearly_proportional => 10 * more + rng.below(3)
      :proportional => 7 * more
      :mostly_multiples => if is_multiple { 5 * more } else { rng.between(1, 200) }
    }

    paid.push((liters, relief))
  }

  group_of(paid)
}

pub const three_hours = HourSet { bits: 0b111 }

// Lays the groups out over some of each row's hours.
pub fn rows_for(groups: [List<Option>], hours: HourSet) -> List<Row> {
  require groups.all(options => options.size <= 3)

  listed = hours.list()
  var rows = List.filled(groups.size.ceil_div(listed.size), Row { weight: 1 })
  for at, options in groups {
    edit row = rows[at / listed.size]
    hour = listed[at % listed.size]
    (low, high) = (options[min(1, options.size - 1)], options[options.size - 1])
    (row.low_liters[hour], row.low_gain[hour]) = (i32(low.liters), i32(low.relief))
    (row.high_liters[hour], row.high_gain[hour]) = (i32(high.liters), i32(high.relief))
  }

  rows
}

// Returns the most relief for each allowance from 0 up, by the textbook table.
pub fn relief_by_allowance(groups: [List<Option>], allowance: Size) -> List<Int> {
  var most = List.filled(allowance + 1, 0)
  for options in groups {
    before = copy most
    for option in options {
      for liters in option.liters..=allowance {
        most[liters] = max(most[liters], before[liters - option.liters] + option.relief)
      }
    }
  }

  most
}

// The positions in the groups give the most relief, for the least water.
pub fn expect_best_positions(groups: [List<Option>], allowance: Size, positions: [Size]) {
  var liters = 0, relief = 0
  for group, pick in positions {
    liters += groups[group][pick].liters
    relief += groups[group][pick].relief
  }

  most = relief_by_allowance(groups, allowance)
  expect relief == most[allowance]
  expect most.find(relief) == liters
}

// `most` is the textbook table, up to the allowance.
pub fn expect_best_totals(rows: [Row], picks: [Picks], most: [Int]) {
  Totals { liters, relief } = totals(rows, picks)
  expect Int(relief) == most.last() and liters == most.find(Int(relief))
}

// The first of these three rows is large, and every figure is near its limit.
pub fn largest_rows(edit rng: random.Rng) -> List<Row> {
  groups = List.filled_by(9, at => {
    liters = (if at < 3 { 1_000_000 } else { 400_000 }) - rng.below(40)
    group_of([(liters, 200 * liters - rng.below(3))])
  })

  rows_for(groups, three_hours).map(row => Row { ..row, weight: 100_000 })
}
