// The knapsack problem in which some of the relief is urgent, and no amount of the rest outweighs
// any of that.
//
// The usual search finds the most urgent relief that there can be. It's then run with that relief
// weighted as heavily as a Gain allows, which is nearly always enough to get as much again. If not,
// ties.stet finds the ways to get it. Each is topped up with the water that it leaves, and the best
// one wins. If that's slow because a few rows are far larger than the rest, large.stet takes over.
import time
import ./hours { HourSet, hours_per_day }
import ./knapsack { Gain, Greedy, Pick, Picks, Row, row_liters, spent }
import ./large
import ./ties

// How much of each group's gain is urgent. An option's gain beyond that is ordinary.
pub type Urgency = [Gain; hours_per_day]

// The cheapest pick that has all the urgent gain there is.
pub inline fn enough(row: Row, urgency: Urgency, hour: time.Hour) -> Pick {
  most = min(urgency[hour], row.high_gain[hour])
  if most == 0 { 0 } else if row.low_gain[hour] >= most { 1 } else { 2 }
}

pub spec fn row_need(row: Row, urgency: Urgency) -> Int {
  range_list(0, hours_per_day).sum(hour => Int(row.liters(hour, enough(row, urgency, hour))))
}

// Returns the picks, and the least allowance that would buy all the urgent relief. Of the picks
// with the most urgent relief, they have the most relief in all, and then use the least water.
pub fn solve(
  rows: [Row],
  urgencies: [Urgency],
  hours: HourSet,
  allowance: Int,
) -> (List<Picks>, Int) {
  require allowance >= 0, urgencies.size == rows.size
  claim result.0.size == rows.size and spent(rows, result.0) <= allowance
  claim result.1 == range_list(0, rows.size).sum(at => row_need(rows[at], urgencies[at]))
  claim if allowance >= result.1 {
    every at, row in rows {
      every hour: time.Hour { result.0[at][hour] >= enough(row, urgencies[at], hour) }
    }
  }

  urgent = List.filled_by(rows.size, at => urgent_part(rows[at], urgencies[at]))
  need = knapsack.most_liters(urgent)
  prove every at, row in rows {
    row_liters(urgent[at], [2; hours_per_day]) == row_need(row, urgencies[at])
  }

  if need <= allowance {
    highest = List<Picks>.filled(rows.size, [2; hours_per_day])
    return (top_up(rows, hours, at_most_enough(rows, urgencies, highest), allowance), need)
  }

  found = at_most_enough(rows, urgencies, knapsack.solve(urgent, hours, allowance))

  // Whatever the weight, picks that have the most urgent relief were ranked by the rest.
  heavier = weighted(rows, urgent)
  proposed = knapsack.solve(heavier, hours, allowance)
  prove every at, row in rows {
    row_liters(heavier[at], proposed[at]) == row_liters(row, proposed[at])
  }

  if knapsack.totals(urgent, proposed).relief == knapsack.totals(urgent, found).relief {
    return (proposed, need)
  }

  var greedy = Greedy(urgent, need, allowance), effort = knapsack.usual_effort
  greedy.picks = at_most_enough(rows, urgencies, greedy.picks)
  loop {
    if ties.rivals(rows, urgent, hours, greedy, found, effort) is some(rivals) {
      return (best_topped_up(rows, hours, found, rivals, allowance), need)
    }

    split = large.solve(rows, urgencies, urgent, hours, greedy, allowance, effort)
    if split is some(picks) { return (picks, need) }
    effort *= 4
  }
}

fn best_topped_up(
  rows: [Row],
  hours: HourSet,
  found: [Picks],
  rivals: [List<Picks>],
  allowance: Int,
) -> List<Picks> {
  claim result.size == rows.size and spent(rows, result) <= allowance

  var best = top_up(rows, hours, found, allowance)
  for rival in rivals {
    picks = top_up(rows, hours, rival, allowance)
    (ours, theirs) = (knapsack.totals(rows, best), knapsack.totals(rows, picks))
    if (theirs.relief, -theirs.liters) > (ours.relief, -ours.liters) { best = picks }
  }

  best
}

// The same groups with only their urgent gain, and without the options that add none.
pub fn urgent_part(row: Row, urgency: Urgency) -> Row {
  claim every hour: time.Hour {
    result.high_liters[hour] == row.liters(hour, enough(row, urgency, hour))
  }

  var part = Row { weight: row.weight }
  for hour in 0..hours_per_day {
    high = enough(row, urgency, hour)
    low = min(high, 1)
    part.low_liters[hour] = row.liters(hour, low)
    part.low_gain[hour] = min(row.gain(hour, low), urgency[hour])
    part.high_liters[hour] = row.liters(hour, high)
    part.high_gain[hour] = min(row.gain(hour, high), urgency[hour])
  }

  part
}

// The rows with as many more times their urgent gain as every group has room for.
fn weighted(rows: [Row], urgent: [Row]) -> List<Row> {
  claim result.size == rows.size and every at, row in rows {
    result[at].low_liters == row.low_liters and result[at].high_liters == row.high_liters
  }

  var most: Gain = 0, most_urgent: Gain = 1
  for at, row in rows {
    for hour in 0..hours_per_day {
      most = max(most, row.high_gain[hour])
      most_urgent = max(most_urgent, urgent[at].high_gain[hour])
    }
  }

  times = (knapsack.max_gain - most) / most_urgent
  var all = copy rows
  for at, part in urgent {
    for hour in 0..hours_per_day {
      all[at].low_gain[hour] += times * part.low_gain[hour]
      all[at].high_gain[hour] += times * part.high_gain[hour]
    }
  }

  all
}

// An urgent part repeats its last option, where the whole row may have a dearer one. Lowering the
// picks makes them mean the same in both.
pub fn at_most_enough(rows: [Row], urgencies: [Urgency], picks: [Picks]) -> List<Picks> {
  proved require urgencies.size == picks.size == rows.size
  claim result.size == rows.size and every at, row in rows {
    every hour: time.Hour {
      result[at][hour] == min(picks[at][hour], enough(row, urgencies[at], hour))
    }
  }

  var lowered = List<Picks>.filled(rows.size, [0; hours_per_day])
  for at, row in rows {
    for hour in 0..hours_per_day {
      lowered[at][hour] = min(picks[at][hour], enough(row, urgencies[at], hour))
    }
  }

  lowered
}

// Spends what the picks leave of the allowance on the most relief, and lowers none of them.
fn top_up(rows: [Row], hours: HourSet, picks: [Picks], allowance: Int) -> List<Picks> {
  require picks.size == rows.size
  claim result.size == rows.size and spent(rows, result) <= allowance
  claim every at, each in picks {
    every hour: time.Hour { result[at][hour] >= each[hour] }
  }

  left = allowance - knapsack.totals(rows, picks).liters
  if left < 0 { panic("the picks to top up are within the allowance") }

  upgrades = List.filled_by(rows.size, at => part_above(rows[at], picks[at]))
  more = knapsack.solve(upgrades, hours, left)
  topped = List.filled_by(rows.size, at => raised(picks[at], more[at]))
  prove every at, row in rows {
    row_liters(row, topped[at]) == row_liters(row, picks[at]) + row_liters(upgrades[at], more[at])
  }

  topped
}

// What each group has to offer beyond its pick, which becomes its free option.
fn part_above(row: Row, picks: Picks) -> Row {
  claim every hour: time.Hour {
    every more: Pick {
      row.liters(hour, picks[hour]) + result.liters(hour, more)
        == row.liters(hour, min(picks[hour] + more, 2))
    }
  }

  var part = Row { weight: row.weight }
  for hour, pick in picks {
    low = min(pick + 1, 2)
    part.low_liters[hour] = row.liters(hour, low) - row.liters(hour, pick)
    part.low_gain[hour] = row.gain(hour, low) - row.gain(hour, pick)
    part.high_liters[hour] = row.high_liters[hour] - row.liters(hour, pick)
    part.high_gain[hour] = row.high_gain[hour] - row.gain(hour, pick)
  }

  part
}

fn raised(picks: Picks, more: Picks) -> Picks {
  claim every hour: time.Hour { result[hour] == min(picks[hour] + more[hour], 2) }

  var sums = picks
  for hour in 0..hours_per_day { sums[hour] = min(picks[hour] + more[hour], 2) }
  sums
}
