// Relief of which some is urgent, so that no amount of the rest outweighs any of that. These
// functions recast such rows as ordinary knapsack problems, which solver.stet solves in stages.
import time
import ./hours { hours_per_day }
import ./knapsack { Gain, Pick, Picks, Row }

// How much of each group's gain is urgent. An option's gain beyond that is ordinary.
pub type Urgency = [Gain; hours_per_day]

// The cheapest pick that has all the urgent gain there is.
pub inline fn enough(row: Row, urgency: Urgency, hour: time.Hour) -> Pick {
  most = min(urgency[hour], row.high_gain[hour])
  if most == 0 { 0 } else if row.low_gain[hour] >= most { 1 } else { 2 }
}

pub spec fn row_need(row: Row, urgency: Urgency) -> Int {
  range_list(0, hours_per_day).sum(hour => Int(row.liters(hour, enough(row, urgency, hour))))
}

// The same groups with only their urgent gain, and without the options that add none.
pub fn urgent_part(row: Row, urgency: Urgency) -> Row {
  claim every hour: time.Hour {
    result.high_liters[hour] == row.liters(hour, enough(row, urgency, hour))
  }

  var part = Row { weight: row.weight }
  for hour in 0..hours_per_day {
    high = enough(row, urgency, hour)
    low = min(high, 1)
    part.low_liters[hour] = row.liters(hour, low)
    part.low_gain[hour] = min(row.gain(hour, low), urgency[hour])
    part.high_liters[hour] = row.liters(hour, high)
    part.high_gain[hour] = min(row.gain(hour, high), urgency[hour])
  }

  part
}

// The rows with as many more times their urgent gain as every group has room for.
pub fn weighted(rows: [Row], urgent: [Row]) -> List<Row> {
  claim result.size == rows.size and every at, row in rows {
    result[at].low_liters == row.low_liters and result[at].high_liters == row.high_liters
  }

  var most: Gain = 0, most_urgent: Gain = 1
  for at, row in rows {
    for hour in 0..hours_per_day {
      most = max(most, row.high_gain[hour])
      most_urgent = max(most_urgent, urgent[at].high_gain[hour])
    }
  }

  times = (knapsack.max_gain - most) / most_urgent
  var all = copy rows
  for at, part in urgent {
    for hour in 0..hours_per_day {
      all[at].low_gain[hour] += times * part.low_gain[hour]
      all[at].high_gain[hour] += times * part.high_gain[hour]
    }
  }

  all
}

// An urgent part repeats its last option, where the whole row may have a dearer one. Lowering the
// picks makes them mean the same in both.
pub fn at_most_enough(rows: [Row], urgencies: [Urgency], picks: [Picks]) -> List<Picks> {
  proved require urgencies.size == picks.size == rows.size
  claim result.size == rows.size and every at, row in rows {
    every hour: time.Hour {
      result[at][hour] == min(picks[at][hour], enough(row, urgencies[at], hour))
    }
  }

  var lowered = List<Picks>.filled(rows.size, [0; hours_per_day])
  for at, row in rows {
    for hour in 0..hours_per_day {
      lowered[at][hour] = min(picks[at][hour], enough(row, urgencies[at], hour))
    }
  }

  lowered
}

// What each group has to offer beyond its pick, which becomes its free option.
pub fn part_above(row: Row, picks: Picks) -> Row {
  claim every hour: time.Hour {
    every more: Pick {
      row.liters(hour, picks[hour]) + result.liters(hour, more)
        == row.liters(hour, min(picks[hour] + more, 2))
    }
  }

  var part = Row { weight: row.weight }
  for hour, pick in picks {
    low = min(pick + 1, 2)
    part.low_liters[hour] = row.liters(hour, low) - row.liters(hour, pick)
    part.low_gain[hour] = row.gain(hour, low) - row.gain(hour, pick)
    part.high_liters[hour] = row.high_liters[hour] - row.liters(hour, pick)
    part.high_gain[hour] = row.high_gain[hour] - row.gain(hour, pick)
  }

  part
}

pub fn raised(picks: Picks, more: Picks) -> Picks {
  claim every hour: time.Hour { result[hour] == min(picks[hour] + more[hour], 2) }

  var sums = picks
  for hour in 0..hours_per_day { sums[hour] = min(picks[hour] + more[hour], 2) }
  sums
}
