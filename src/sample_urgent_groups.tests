// Knapsack problems with urgent relief for the tests, and a textbook table of their answers.
import random
import ./hours { HourSet, hours_per_day }
import ./knapsack { Row }
import ./urgent { Urgency }

// One group's paid options as their liters and gains, and how much of a gain is urgent.
pub data UrgentGroup { weight: Int, urgency: Int, paid: List<(Int, Int)> }

// Its urgent relief and all of its relief, which compare in that order.
pub type Score = (Int, Int)

pub fn UrgentGroup.score(self, gain: Int) -> Score {
  (@weight * min(gain, @urgency), @weight * gain)
}

// Each of these but the first has its own kind of tie in urgent relief.
pub type TieKind = unrelated | coarse | same_urgency | by_the_cow

pub fn random_urgent_group(edit rng: random.Rng, kind: TieKind) -> UrgentGroup {
  weight = if kind is :same_urgency { 1 } else { rng.between(1, 5) }
  var paid = List<(Int, Int)>(), liters = 0, gain = 0
  for _ in 0..rng.below(3) {
    is_sized = kind is :by_the_cow and rng.chance(0.85)
    liters += if is_sized { 3 * weight } else { rng.between(1, 15) }
    gain += match kind {
      :unrelated | :same_urgency => rng.between(1, 100)
      :coarse => rng.between(1, 3)
      :by_the_cow => if is_sized { 20 + Int(rng.chance(0.2)) } else { rng.between(1, 40) }
    }

    paid.push((liters, gain))
  }

  urgency = match kind {
    :unrelated => rng.below(200)
    :coarse => rng.below(4)
    :same_urgency => 5
    :by_the_cow => [20, 20, 40, 999][rng.below(4)]
  }

  UrgentGroup { weight, urgency: if rng.chance(0.2) { 0 } else { urgency }, paid }
}

pub const one_hour = HourSet { bits: 1 << 5 }

// Gives each group a row of its own.
pub fn rows_and_urgencies(groups: [UrgentGroup]) -> (List<Row>, List<Urgency>) {
  var rows = List<Row>(), urgencies = List<Urgency>()
  for group in groups {
    (low, high) = (group.paid.first() else (0, 0), group.paid.last() else (0, 0))
    var row = Row { weight: group.weight }, urgency: Urgency = [0; hours_per_day]
    (row.low_liters[5], row.low_gain[5]) = (i32(low.0), i32(low.1))
    (row.high_liters[5], row.high_gain[5]) = (i32(high.0), i32(high.1))
    urgency[5] = i32(group.urgency)
    rows.push(row)
    urgencies.push(urgency)
  }

  (rows, urgencies)
}

// Returns the best score for each allowance from 0 up, by the textbook table.
pub fn best_scores(groups: [UrgentGroup], allowance: Size) -> List<Score> {
  var best = List<Score>.filled(allowance + 1, (0, 0))
  for group in groups {
    before = copy best
    for (liters, gain) in group.paid {
      added = group.score(gain)
      for spent in liters..=allowance {
        score = (before[spent - liters].0 + added.0, before[spent - liters].1 + added.1)
        if score > best[spent] { best[spent] = score }
      }
    }
  }

  best
}
