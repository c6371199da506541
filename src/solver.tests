import random
import ./hours { whole_day }
import ./plain_knapsack { Option }
import ./sample_groups { Pattern, expect_best_positions, group_of, random_group, rows_for }

// Some problems fill whole days, and the others skip most hours.
fn hours_for(allowance: Int) -> HourSet {
  if allowance % 2 == 0 { whole_day } else { HourSet { bits: 0b1000_0110 } }
}

// Returns the position that's picked in each group.
fn positions(groups: [List<Option>], hours: HourSet, picks: [Picks]) -> List<Size> {
  listed = hours.list()
  List.filled_by(groups.size, at => {
    min(Int(picks[at / listed.size][listed[at % listed.size]]), groups[at].size - 1)
  })
}

fn solve_groups(groups: [List<Option>], allowance: Int) -> List<Size> {
  hours = hours_for(allowance)
  positions(groups, hours, solve(rows_for(groups, hours), hours, allowance))
}

fn solve_without_shortcuts(rows: [Row], hours: HourSet, allowance: Int) -> List<Picks> {
  wanted = most_liters(rows)
  if wanted <= allowance { return solve(rows, hours, allowance) }

  var start = Greedy(rows, wanted, allowance)
  expect search.improve(rows, hours, start.price, start.spare, edit start.picks, _ => false)
  start.picks
}

// The search by itself gives the plain version's picks, even where others are as good. A shortcut
// may pick those others.
fn expect_plain_picks(groups: [List<Option>], allowance: Int) {
  hours = hours_for(allowance)
  rows = rows_for(groups, hours)
  searched = solve_without_shortcuts(rows, hours, allowance)
  expect positions(groups, hours, searched) == plain_knapsack.solve(groups, allowance)
  expect totals(rows, solve(rows, hours, allowance)) == totals(rows, searched)
}

fn expect_picks(groups: [List<Option>], allowance: Int, picks: [Size]) {
  expect solve_groups(groups, allowance) == picks
  expect_plain_picks(groups, allowance)
}

fn expect_best_picks(groups: [List<Option>], allowance: Size) {
  expect_best_positions(groups, allowance, solve_groups(groups, allowance))
  expect_plain_picks(groups, allowance)
}

test "no water buys nothing, and plenty buys the best of each group" {
  groups = [group_of([(1, 5), (9, 6)]), group_of([]), group_of([(4, 1)])]
  expect_picks(groups, 0, [0, 0, 0])
  expect_picks(groups, 12, [1, 0, 1])  // [2, 0, 0] relieves as much, with more water.
  expect_picks(groups, each(13, Int.max_value()), [2, 0, 1])
  expect_picks([], 5, [])
}

test "the most efficient option is given up when two others fit better" {
  expect_picks([group_of([(6, 70)]), group_of([(5, 50)]), group_of([(5, 50)])], 10, [0, 1, 1])
}

test "an inefficient option is picked when it's all that fits" {
  expect_picks([group_of([(5, 1), (10, 100)])], 9, [1])
}

test "the picks give the most relief, for the least water" (seed: u64, pattern: Pattern) {
  var rng = random.new(seed)
  groups = List.filled_by(rng.between(1, 20), _ => random_group(edit rng, pattern))
  for _ in 0..5 { expect_best_picks(groups, rng.between(0, 25 * groups.size)) }
}

// With few groups, the moves often have common divisors by chance.
test "many small problems are solved exactly" {
  set_time_limit(120s)
  var rng = random.new(1)
  for _ in 0..50_000 {
    groups = List.filled_by(rng.between(2, 4), _ => {
      pattern = Pattern.all[rng.below(Pattern.all.size)]
      random_group(edit rng, pattern)
    })

    expect_best_picks(groups, rng.below(60))
  }
}

test "larger problems get the plain version's picks" (seed: u64, pattern: Pattern) {
  var rng = random.new(seed)
  max_paid = each(1, 2)
  groups = List.filled_by(rng.between(20, 150), _ => random_group(edit rng, pattern, max_paid))
  for _ in 0..5 {
    expect_plain_picks(groups, rng.between(0, 9 * max_paid * groups.size))
  }
}

// Most of these tie and are multiples of 9 liters. A few with a little regret can fill the gap.
test "misters that are sized by the cow get the plain version's picks" (seed: u64) {
  var rng = random.new(seed)
  groups = List.filled_by(rng.between(10, 50), _ => {
    cows = rng.between(10, 60)
    if rng.chance(0.2) {
      group_of([(9 * cows + rng.below(3), 400 * cows + rng.below(90))])
    } else {
      group_of([(9 * cows, cows * (400 + Int(rng.chance(0.2)) - Int(rng.chance(0.2))))])
    }
  })

  for _ in 0..5 {
    expect_plain_picks(groups, rng.between(0, 300 * groups.size))
  }
}

// Regrets here are far beyond what a float holds exactly.
test "near ties among the largest figures get the plain version's picks" (seed: u64) {
  var rng = random.new(seed), row = Row { weight: 100_000 }, groups = List<List<Option>>()
  for hour in 0..12 {
    liters = 1_000_000 - rng.below(40)
    gain = 200 * liters - rng.below(3)
    (row.low_liters[hour], row.high_liters[hour]) = (i32(liters), i32(liters))
    (row.low_gain[hour], row.high_gain[hour]) = (i32(gain), i32(gain))
    groups.push(group_of([(liters, row.weight * gain)]))
  }

  allowance = rng.between(1, 11) * 1_000_000 - rng.below(200)
  expect solve([row], whole_day, allowance)[0][..12].map(pick => min(Int(pick), 1))
    == plain_knapsack.solve(groups, allowance).map(pick => Int(pick))
}

// Trying every sum here would take billions of steps.
test "the search stops when no closer fit can exist" {
  var rng = random.new(1), groups = List<List<Option>>()
  for _ in 0..2400 {
    cows = rng.between(1000, 9000)
    groups.push(group_of([(10 * cows, 613 * cows)]))
  }

  var liters = 0
  for group, pick in solve_groups(groups, 40_000_007) { liters += groups[group][pick].liters }
  expect liters == 40_000_000
  expect_plain_picks(groups, 40_000_007)
}
