// Why the greedy pass keeps within the allowance.
part of knapsack

// The liters of one group's upgrades that are above an efficiency.
spec fn group_above(upgrades: Upgrades, hour: time.Hour, efficiency: Efficiency) -> Int {
  (if upgrades.first[hour] > efficiency { Int(upgrades.first_liters[hour]) } else { 0 })
    + if upgrades.second[hour] > efficiency { Int(upgrades.second_liters[hour]) } else { 0 }
}

spec fn row_above(upgrades: Upgrades, efficiency: Efficiency) -> Int {
  range_list(0, hours_per_day).sum(hour => group_above(upgrades, hour, efficiency))
}

spec fn all_above(upgrades: [Upgrades], efficiency: Efficiency) -> Int {
  upgrades.sum(each => row_above(each, efficiency))
}

// A group's upgrades cover the liters of the picks that they lead to.
spec fn pays_for(upgrades: Upgrades, row: Row, hour: time.Hour) -> Bool {
  (upgrades.second[hour] <= upgrades.first[hour])
    and row.high_liters[hour] <= upgrades.first_liters[hour] + upgrades.second_liters[hour]
    and (upgrades.first_liters[hour] == row.low_liters[hour]
      or upgrades.second[hour] == upgrades.first[hour])
}

spec fn pick_above(upgrades: Upgrades, hour: time.Hour, efficiency: Efficiency) -> Int {
  if upgrades.second[hour] > efficiency { 2 } else { Int(upgrades.first[hour] > efficiency) }
}

proof fn picks_are_paid_for(
  rows: [Row],
  upgrades: [Upgrades],
  picks: [Picks],
  efficiency: Efficiency,
) {
  require rows.size == upgrades.size == picks.size
  require every at, row in rows {
    every hour: time.Hour { pays_for(upgrades[at], row, hour) }
  }

  require every at, each in upgrades {
    every hour: time.Hour { picks[at][hour] == pick_above(each, hour, efficiency) }
  }

  claim spent(rows, picks) <= all_above(upgrades, efficiency)

  prove every at, row in rows {
    row_liters(row, picks[at]) <= row_above(upgrades[at], efficiency)
  }
}

proof fn one_pick_changed(
  rows: [Row],
  before: [Picks],
  after: [Picks],
  row: Size,
  hour: time.Hour,
) {
  require row < rows.size, rows.size == before.size == after.size
  require every other in 0..rows.size { other == row or after[other] == before[other] }
  require every other: time.Hour { other == hour or after[row][other] == before[row][other] }
  claim spent(rows, after) - spent(rows, before)
    == rows[row].liters(hour, after[row][hour]) - rows[row].liters(hour, before[row][hour])

  sum_differs_at(
    range_list(0, hours_per_day),
    hour,
    at => Int(rows[row].liters(at, after[row][at])),
    at => Int(rows[row].liters(at, before[row][at])),
  )
  sum_differs_at(
    range_list(0, rows.size),
    row,
    at => row_liters(rows[at], after[at]),
    at => row_liters(rows[at], before[at]),
  )
}
