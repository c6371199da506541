import random

// One group's paid options as their liters and gains, and how much of a gain is urgent.
data Group { weight: Int, urgency: Int, paid: List<(Int, Int)> }

// Its urgent relief and all of its relief, which compare in that order.
type Score = (Int, Int)

fn Group.score(self, gain: Int) -> Score { (@weight * min(gain, @urgency), @weight * gain) }

const one_hour = HourSet { bits: 1 << 5 }

// Gives each group a row of its own.
fn rows_for(groups: [Group]) -> (List<Row>, List<Urgency>) {
  var rows = List<Row>(), urgencies = List<Urgency>()
  for group in groups {
    (low, high) = (group.paid.first() else (0, 0), group.paid.last() else (0, 0))
    var row = Row { weight: group.weight }, urgency: Urgency = [0; hours_per_day]
    (row.low_liters[5], row.low_gain[5]) = (i32(low.0), i32(low.1))
    (row.high_liters[5], row.high_gain[5]) = (i32(high.0), i32(high.1))
    urgency[5] = i32(group.urgency)
    rows.push(row)
    urgencies.push(urgency)
  }

  (rows, urgencies)
}

// Returns the liters and gain that each group gets, and the need.
fn solve_groups(groups: [Group], allowance: Int) -> (List<(Int, Int)>, Int) {
  (rows, urgencies) = rows_for(groups)
  (picks, need) = solve(rows, urgencies, one_hour, allowance)
  chosen = List.filled_by(rows.size, at => {
    (Int(rows[at].liters(5, picks[at][5])), Int(rows[at].gain(5, picks[at][5])))
  })

  (chosen, need)
}

fn liters_given(groups: [Group], allowance: Int) -> List<Int> {
  solve_groups(groups, allowance).0.map(each => each.0)
}

test "no amount of ordinary relief outweighs the least urgent relief" {
  most = Group { weight: 100_000, urgency: 0, paid: [(1, 200_000_000)] }
  least = Group { weight: 1, urgency: 1, paid: [(1000, 1)] }
  groups = List.filled(1000, most) + [least]
  expect liters_given(groups, 999) == List.filled(999, 1) + [0, 0]
  expect liters_given(groups, 1000) == List.filled(1000, 0) + [1000]
}

test "a tie in urgent relief can go to the dearer option, or to one that leaves water over" {
  cheap = Group { weight: 1, urgency: 10, paid: [(3, 11)] }
  cool = Group { weight: 1, urgency: 10, paid: [(4, 13)] }
  expect liters_given([cheap, cool], 4) == [0, 4]
  expect liters_given([cheap, cool, Group { weight: 1, urgency: 0, paid: [(1, 3)] }], 4)
    == [3, 0, 1]
}

// Returns the best score for each allowance from 0 up, by the textbook table.
fn best_scores(groups: [Group], allowance: Size) -> List<Score> {
  var best = List<Score>.filled(allowance + 1, (0, 0))
  for group in groups {
    before = copy best
    for (liters, gain) in group.paid {
      added = group.score(gain)
      for spent in liters..=allowance {
        score = (before[spent - liters].0 + added.0, before[spent - liters].1 + added.1)
        if score > best[spent] { best[spent] = score }
      }
    }
  }

  best
}

// Each of these but the first has its own kind of tie in urgent relief.
type Pattern = unrelated | coarse | same_urgency | by_the_cow

fn random_group(edit rng: random.Rng, pattern: Pattern) -> Group {
  weight = if pattern is :same_urgency { 1 } else { rng.between(1, 5) }
  var paid = List<(Int, Int)>(), liters = 0, gain = 0
  for _ in 0..rng.below(3) {
    is_sized = pattern is :by_the_cow and rng.chance(0.85)
    liters += if is_sized { 3 * weight } else { rng.between(1, 15) }
    gain += match pattern {
      :unrelated | :same_urgency => rng.between(1, 100)
      :coarse => rng.between(1, 3)
      :by_the_cow => if is_sized { 20 + Int(rng.chance(0.2)) } else { rng.between(1, 40) }
    }

    paid.push((liters, gain))
  }

  urgency = match pattern {
    :unrelated => rng.below(200)
    :coarse => rng.below(4)
    :same_urgency => 5
    :by_the_cow => [20, 20, 40, 999][rng.below(4)]
  }

  Group { weight, urgency: if rng.chance(0.2) { 0 } else { urgency }, paid }
}

// Gains this large leave no room for a weight, so the ties have to be searched.
fn magnified(groups: [Group]) -> List<Group> {
  most = groups.flat_map(group => [group.urgency] + group.paid.map(each => each.1)).max() else 0
  times = knapsack.max_gain / max(most, 1)
  groups.map(group => Group {
    ..group,
    urgency: times * group.urgency,
    paid: group.paid.map(((liters, gain)) => (liters, times * gain)),
  })
}

fn expect_best_picks(edit rng: random.Rng, groups: [Group]) {
  plenty = groups.sum(group => (group.paid.last() else (0, 0)).0)
  best = best_scores(groups, plenty)
  need = best.find_where(score => score.0 == best[plenty].0) else panic("plenty is enough")
  for allowance in [need, max(need - 1, 0), rng.between(need, plenty)]
      + List.filled_by(5, _ => rng.between(0, need)) {
    (chosen, stated_need) = solve_groups(groups, allowance)
    scores = List.filled_by(groups.size, at => groups[at].score(chosen[at].1))
    expect (scores.sum(score => score.0), scores.sum(score => score.1)) == best[allowance]
    expect chosen.sum(each => each.0) == best.find(best[allowance])
    expect stated_need == need
  }
}

test "the picks give the most urgent relief, then the most in all, for the least water" (
  seed: u64,
  pattern: Pattern,
) {
  var rng = random.new(seed)
  groups = List.filled_by(rng.between(1, 60), _ => random_group(edit rng, pattern))
  expect_best_picks(edit rng, groups)
  expect_best_picks(edit rng, magnified(groups))
}

// With few groups, the greedy picks are often far from the best.
test "many small problems are solved exactly" {
  set_time_limit(120s)
  var rng = random.new(1)
  for _ in 0..4000 {
    pattern = Pattern.all[rng.below(Pattern.all.size)]
    groups = List.filled_by(rng.between(2, 7), _ => random_group(edit rng, pattern))
    expect_best_picks(edit rng, groups)
    expect_best_picks(edit rng, magnified(groups))
  }
}

test "fixing the large rows' picks first settles ties as well" (seed: u64, pattern: Pattern) {
  var rng = random.new(seed)
  var groups: List<Group> = [
    Group { weight: 1, urgency: 5, paid: [(1, 7)] },
    Group { weight: 70, urgency: 5, paid: [(70, 7)] },
  ]

  for at in 0..rng.between(1, 30) {
    (group, times) = (random_group(edit rng, pattern), if at % 5 == 0 { 70 } else { 1 })
    paid = group.paid.map(((liters, gain)) => (times * liters, gain))
    groups.push(Group { ..group, weight: times * group.weight, paid })
  }

  (rows, urgencies) = rows_for(groups)
  urgent = List.filled_by(rows.size, at => urgent_part(rows[at], urgencies[at]))
  need = knapsack.most_liters(urgent)
  best = best_scores(groups, need)
  for _ in 0..8 {
    allowance = rng.below(need)
    var greedy = Greedy(urgent, need, allowance)
    greedy.picks = at_most_enough(rows, urgencies, greedy.picks)
    found = large.solve(rows, urgencies, urgent, one_hour, greedy, allowance, 1 << 40)
    picks = found else panic("some rows stand out")
    whole = knapsack.totals(rows, picks)
    expect (Int(knapsack.totals(urgent, picks).relief), Int(whole.relief)) == best[allowance]
    expect whole.liters == best.find(best[allowance])
  }
}

test "ties among the largest figures don't overflow" {
  groups = List.filled_by(300, at => {
    Group { weight: 100_000, urgency: 199_000_000, paid: [(1_000_000, 200_000_000 - at * 7 % 300)] }
  })

  (chosen, need) = solve_groups(groups, 100_999_999)
  expect need == 300_000_000
  expect chosen.map(each => each.1).filter(gain => gain > 0).sorted()
    == List.filled_by(100, at => 199_999_901 + at)
}

// Trying every sum here would take billions of steps.
test "thousands of groups that tie are solved quickly" {
  var rng = random.new(1)
  groups = List.filled_by(2400, _ => {
    cows = rng.between(1000, 9000)
    Group { weight: cows, urgency: 400, paid: [(10 * cows, 613)] }
  })

  expect liters_given(groups, 40_000_007).sum() == 40_000_000
}
