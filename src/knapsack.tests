import random
import ./hours { whole_day }
import ./plain_knapsack { Option }
import ./sample_groups { Pattern, group_of, random_group, relief_by_allowance, rows_for }

fn solve_without_shortcuts(rows: [Row], hours: HourSet, allowance: Int) -> List<Picks> {
  wanted = most_liters(rows)
  if wanted <= allowance { return solve(rows, hours, allowance) }

  var start = Greedy(rows, wanted, allowance)
  expect search.improve(rows, hours, start.price, start.spare, edit start.picks, _ => false)
  start.picks
}

// Returns the search's position in each group. A shortcut may pick others that are just as good.
fn solve_in_rows(groups: [List<Option>], hours: HourSet, allowance: Int) -> List<Size> {
  listed = hours.list()
  rows = rows_for(groups, hours)
  picks = solve_without_shortcuts(rows, hours, allowance)
  expect totals(rows, solve(rows, hours, allowance)) == totals(rows, picks)
  List.filled_by(groups.size, at => {
    min(Int(picks[at / listed.size][listed[at % listed.size]]), groups[at].size - 1)
  })
}

// Also checks that the picks are the plain version's, even where others are as good. Only that
// version takes a group of more than three options, which no barn has.
fn solve_groups(groups: [List<Option>], allowance: Int) -> List<Size> {
  picks = plain_knapsack.solve(groups, allowance)
  if groups.all(options => options.size <= 3) {
    hours = if allowance % 2 == 0 { whole_day } else { HourSet { bits: 0b1000_0110 } }
    expect solve_in_rows(groups, hours, allowance) == picks
  }

  picks
}

test "no water buys nothing, and plenty buys the best of each group" {
  groups = [group_of([(1, 5), (9, 6)]), group_of([]), group_of([(4, 1)])]
  expect solve_groups(groups, 0) == [0, 0, 0]
  expect solve_groups(groups, 12) == [1, 0, 1]  // [2, 0, 0] relieves as much, with more water.
  expect solve_groups(groups, each(13, Int.max_value())) == [2, 0, 1]
  expect solve_groups([], 5).is_empty()
}

test "the most efficient option is given up when two others fit better" {
  expect solve_groups([group_of([(6, 70)]), group_of([(5, 50)]), group_of([(5, 50)])], 10)
    == [0, 1, 1]
}

test "an inefficient option is picked when it's all that fits" {
  expect solve_groups([group_of([(5, 1), (10, 100)])], 9) == [1]
}

fn expect_best_picks(groups: [List<Option>], allowance: Size) {
  var liters = 0, relief = 0
  for group, pick in solve_groups(groups, allowance) {
    liters += groups[group][pick].liters
    relief += groups[group][pick].relief
  }

  most = relief_by_allowance(groups, allowance)
  expect relief == most[allowance]
  expect most.find(relief) == liters
}

test "the picks give the most relief, for the least water" (seed: u64, pattern: Pattern) {
  var rng = random.new(seed)
  max_paid = each(2, 3)
  groups = List.filled_by(rng.between(1, 20), _ => random_group(edit rng, pattern, max_paid))
  for _ in 0..5 { expect_best_picks(groups, rng.between(0, 25 * groups.size)) }
}

// With few groups, the moves often have common divisors by chance.
test "many small problems are solved exactly" {
  set_time_limit(120s)
  var rng = random.new(1)
  for _ in 0..50_000 {
    groups = List.filled_by(rng.between(2, 4), _ => {
      pattern = Pattern.all[rng.below(Pattern.all.size)]
      random_group(edit rng, pattern, 3)
    })

    expect_best_picks(groups, rng.below(60))
  }
}

test "a best state that's off the divisors' grid doesn't hide a better one" {
  groups = [group_of([(22, 2), (51, 4)]), group_of([(2, 1), (28, 3), (46, 6)])]
  expect solve_groups(groups, 29) == [1, 1]
}

test "larger problems get the plain version's picks" (seed: u64, pattern: Pattern) {
  var rng = random.new(seed)
  max_paid = each(1, 2)
  groups = List.filled_by(rng.between(20, 150), _ => random_group(edit rng, pattern, max_paid))
  for _ in 0..5 {
    _ = solve_groups(groups, rng.between(0, 9 * max_paid * groups.size))
  }
}

// Most of these tie and are multiples of 9 liters. A few with a little regret can fill the gap.
test "misters that are sized by the cow get the plain version's picks" (seed: u64) {
  var rng = random.new(seed)
  groups = List.filled_by(rng.between(10, 50), _ => {
    cows = rng.between(10, 60)
    if rng.chance(0.2) {
      group_of([(9 * cows + rng.below(3), 400 * cows + rng.below(90))])
    } else {
      group_of([(9 * cows, cows * (400 + Int(rng.chance(0.2)) - Int(rng.chance(0.2))))])
    }
  })

  for _ in 0..5 { _ = solve_groups(groups, rng.between(0, 300 * groups.size)) }
}

// Regrets here are far beyond what a float holds exactly.
test "near ties among the largest figures get the plain version's picks" (seed: u64) {
  var rng = random.new(seed), row = Row { weight: 100_000 }, groups = List<List<Option>>()
  for hour in 0..12 {
    liters = 1_000_000 - rng.below(40)
    gain = 200 * liters - rng.below(3)
    (row.low_liters[hour], row.high_liters[hour]) = (i32(liters), i32(liters))
    (row.low_gain[hour], row.high_gain[hour]) = (i32(gain), i32(gain))
    groups.push(group_of([(liters, row.weight * gain)]))
  }

  allowance = rng.between(1, 11) * 1_000_000 - rng.below(200)
  expect solve([row], whole_day, allowance)[0][..12].map(pick => min(Int(pick), 1))
    == plain_knapsack.solve(groups, allowance).map(pick => Int(pick))
}

// Trying every sum here would take billions of steps.
test "the search stops when no closer fit can exist" {
  var rng = random.new(1), groups = List<List<Option>>()
  for _ in 0..2400 {
    cows = rng.between(1000, 9000)
    groups.push(group_of([(10 * cows, 613 * cows)]))
  }

  var liters = 0
  for group, pick in solve_groups(groups, 40_000_007) { liters += groups[group][pick].liters }
  expect liters == 40_000_000
}
