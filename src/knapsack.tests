import random
import ./hours { whole_day }
import ./plain_knapsack { Option }

// Lays the groups out over some of each row's hours.
fn rows_for(groups: [List<Option>], hours: HourSet) -> List<Row> {
  listed = hours.list()
  var rows = List.filled(groups.size.ceil_div(listed.size), Row { weight: 1 })
  for at, options in groups {
    edit row = rows[at / listed.size]
    hour = listed[at % listed.size]
    (low, high) = (options[min(1, options.size - 1)], options[options.size - 1])
    (row.low_liters[hour], row.low_gain[hour]) = (i32(low.liters), i32(low.relief))
    (row.high_liters[hour], row.high_gain[hour]) = (i32(high.liters), i32(high.relief))
  }

  rows
}

fn solve_without_shortcuts(rows: [Row], hours: HourSet, allowance: Int) -> List<Picks> {
  wanted = most_liters(rows)
  if wanted <= allowance { return solve(rows, hours, allowance) }

  var start = Greedy(rows, wanted, allowance)
  expect search.improve(rows, hours, start.price, start.spare, edit start.picks, _ => false)
  start.picks
}

// Returns the search's position in each group. A shortcut may pick others that are just as good.
fn solve_in_rows(groups: [List<Option>], hours: HourSet, allowance: Int) -> List<Size> {
  listed = hours.list()
  rows = rows_for(groups, hours)
  picks = solve_without_shortcuts(rows, hours, allowance)
  expect totals(rows, solve(rows, hours, allowance)) == totals(rows, picks)
  List.filled_by(groups.size, at => {
    min(Int(picks[at / listed.size][listed[at % listed.size]]), groups[at].size - 1)
  })
}

// Also checks that the picks are the plain version's, even where others are as good. Only that
// version takes a group of more than three options, which no barn has.
fn solve_groups(groups: [List<Option>], allowance: Int) -> List<Size> {
  picks = plain_knapsack.solve(groups, allowance)
  if groups.all(options => options.size <= 3) {
    hours = if allowance % 2 == 0 { whole_day } else { HourSet { bits: 0b1000_0110 } }
    expect solve_in_rows(groups, hours, allowance) == picks
  }

  picks
}

fn group_of(paid: [(Int, Int)]) -> List<Option> {
  var options: List<Option> = [Option { liters: 0, relief: 0 }]
  for (liters, relief) in paid { options.push(Option { liters, relief }) }
  options
}

test "no water buys nothing, and plenty buys the best of each group" {
  groups = [group_of([(1, 5), (9, 6)]), group_of([]), group_of([(4, 1)])]
  expect solve_groups(groups, 0) == [0, 0, 0]
  expect solve_groups(groups, 12) == [1, 0, 1]  // [2, 0, 0] relieves as much, with more water.
  expect solve_groups(groups, each(13, Int.max_value())) == [2, 0, 1]
  expect solve_groups([], 5).is_empty()
}

test "the most efficient option is given up when two others fit better" {
  expect solve_groups([group_of([(6, 70)]), group_of([(5, 50)]), group_of([(5, 50)])], 10)
    == [0, 1, 1]
}

test "an inefficient option is picked when it's all that fits" {
  expect solve_groups([group_of([(5, 1), (10, 100)])], 9) == [1]
}

// Returns the most relief for each allowance from 0 up, by the textbook table.
fn relief_by_allowance(groups: [List<Option>], allowance: Size) -> List<Int> {
  var most = List.filled(allowance + 1, 0)
  for options in groups {
    before = copy most
    for option in options {
      for liters in option.liters..=allowance {
        most[liters] = max(most[liters], before[liters - option.liters] + option.relief)
      }
    }
  }

  most
}

// How relief follows water. The closer it does, the more ties the search meets.
type Pattern = unrelated | coarse | nearly_proportional | proportional | mostly_multiples

fn random_group(edit rng: random.Rng, pattern: Pattern, max_paid: Int = 3) -> List<Option> {
  var paid = List<(Int, Int)>(), liters = 0, relief = 0
  for _ in 0..rng.below(max_paid + 1) {
    is_multiple = pattern is :mostly_multiples and rng.chance(0.85)
    more = if is_multiple { 6 * rng.between(1, 5) } else { rng.between(1, 30) }
    liters += more
    relief += match pattern {
      :unrelated => rng.between(1, 1000)
      :coarse => rng.between(1, 3)
      :nearly_proportional => 10 * more + rng.below(3)
      :proportional => 7 * more
      :mostly_multiples => if is_multiple { 5 * more } else { rng.between(1, 200) }
    }

    paid.push((liters, relief))
  }

  group_of(paid)
}

fn expect_best_picks(groups: [List<Option>], allowance: Size) {
  var liters = 0, relief = 0
  for group, pick in solve_groups(groups, allowance) {
    liters += groups[group][pick].liters
    relief += groups[group][pick].relief
  }

  most = relief_by_allowance(groups, allowance)
  expect relief == most[allowance]
  expect most.find(relief) == liters
}

test "the picks give the most relief, for the least water" (seed: u64, pattern: Pattern) {
  var rng = random.new(seed)
  max_paid = each(2, 3)
  groups = List.filled_by(rng.between(1, 20), _ => random_group(edit rng, pattern, max_paid))
  for _ in 0..5 { expect_best_picks(groups, rng.between(0, 25 * groups.size)) }
}

// With few groups, the moves often have common divisors by chance.
test "many small problems are solved exactly" {
  set_time_limit(120s)
  var rng = random.new(1)
  for _ in 0..50_000 {
    groups = List.filled_by(rng.between(2, 4), _ => {
      pattern = Pattern.all[rng.below(Pattern.all.size)]
      random_group(edit rng, pattern)
    })

    expect_best_picks(groups, rng.below(60))
  }
}

test "a best state that's off the divisors' grid doesn't hide a better one" {
  groups = [group_of([(22, 2), (51, 4)]), group_of([(2, 1), (28, 3), (46, 6)])]
  expect solve_groups(groups, 29) == [1, 1]
}

test "larger problems get the plain version's picks" (seed: u64, pattern: Pattern) {
  var rng = random.new(seed)
  max_paid = each(1, 2)
  groups = List.filled_by(rng.between(20, 150), _ => random_group(edit rng, pattern, max_paid))
  for _ in 0..5 {
    _ = solve_groups(groups, rng.between(0, 9 * max_paid * groups.size))
  }
}

// Most of these tie and are multiples of 9 liters. A few with a little regret can fill the gap.
test "misters that are sized by the cow get the plain version's picks" (seed: u64) {
  var rng = random.new(seed)
  groups = List.filled_by(rng.between(10, 50), _ => {
    cows = rng.between(10, 60)
    if rng.chance(0.2) {
      group_of([(9 * cows + rng.below(3), 400 * cows + rng.below(90))])
    } else {
      group_of([(9 * cows, cows * (400 + Int(rng.chance(0.2)) - Int(rng.chance(0.2))))])
    }
  })

  for _ in 0..5 { _ = solve_groups(groups, rng.between(0, 300 * groups.size)) }
}

// Regrets here are far beyond what a float holds exactly.
test "near ties among the largest figures get the plain version's picks" (seed: u64) {
  var rng = random.new(seed), row = Row { weight: 100_000 }, groups = List<List<Option>>()
  for hour in 0..12 {
    liters = 1_000_000 - rng.below(40)
    gain = 200 * liters - rng.below(3)
    (row.low_liters[hour], row.high_liters[hour]) = (i32(liters), i32(liters))
    (row.low_gain[hour], row.high_gain[hour]) = (i32(gain), i32(gain))
    groups.push(group_of([(liters, row.weight * gain)]))
  }

  allowance = rng.between(1, 11) * 1_000_000 - rng.below(200)
  expect solve([row], whole_day, allowance)[0][..12].map(pick => min(Int(pick), 1))
    == plain_knapsack.solve(groups, allowance).map(pick => Int(pick))
}

// Trying every sum here would take billions of steps.
test "the search stops when no closer fit can exist" {
  var rng = random.new(1), groups = List<List<Option>>()
  for _ in 0..2400 {
    cows = rng.between(1000, 9000)
    groups.push(group_of([(10 * cows, 613 * cows)]))
  }

  var liters = 0
  for group, pick in solve_groups(groups, 40_000_007) { liters += groups[group][pick].liters }
  expect liters == 40_000_000
}

const three_hours = HourSet { bits: 0b111 }

// `most` is the textbook table, up to the allowance.
fn expect_best_totals(rows: [Row], picks: [Picks], most: [Int]) {
  Totals { liters, relief } = totals(rows, picks)
  expect Int(relief) == most.last() and liters == most.find(Int(relief))
}

fn large_first(rows: [Row], allowance: Int, effort: Int) -> List<Picks>? {
  start = Greedy(rows, most_liters(rows), allowance)
  large.solve(rows, none, rows, three_hours, start, allowance, effort)
}

test "large rows' picks are fixed first with no loss, or not at all" (seed: u64, pattern: Pattern) {
  var rng = random.new(seed), groups = List<List<Option>>()
  for times in [1, 130] + List.filled_by(rng.below(7), _ => [1, 1, 1, 9, 130][rng.below(5)]) {
    groups.push(group_of([(times * 30, times * rng.between(1, 300))]))
    for _ in 0..2 {
      paid = random_group(edit rng, pattern, 2)
      groups.push(paid.map(each => Option {
        liters: times * each.liters,
        relief: times * each.relief,
      }))
    }
  }

  rows = rows_for(groups, three_hours)
  wanted = most_liters(rows)
  most = relief_by_allowance(groups, wanted)
  for _ in 0..8 {
    allowance = rng.below(wanted)
    picks = large_first(rows, allowance, 1 << 40) else panic("some rows stand out")
    expect_best_totals(rows, picks, most[..allowance + 1])
    if large_first(rows, allowance, rng.below(2000)) is some(hurried) {
      expect_best_totals(rows, hurried, most[..allowance + 1])
    }
  }
}

fn by_remainders(rows: [Row], allowance: Int, effort: Int) -> List<Picks>? {
  remainders.solve(rows, three_hours, Greedy(rows, most_liters(rows), allowance), allowance, effort)
}

test "a table of remainders gives the best picks or none, whatever its size" (
  seed: u64,
  pattern: Pattern,
) {
  var rng = random.new(seed)
  groups =
    [group_of([(6, 30)])] + List.filled_by(rng.below(40), _ => random_group(edit rng, pattern, 2))
  rows = rows_for(groups, three_hours)
  wanted = most_liters(rows)
  most = relief_by_allowance(groups, wanted)
  for _ in 0..5 {
    allowance = rng.below(wanted)
    for doublings in 0..10 {
      if by_remainders(rows, allowance, rng.below(4 << doublings)) is some(picks) {
        expect_best_totals(rows, picks, most[..allowance + 1])
      }
    }

    whole =
      by_remainders(rows, allowance, wanted * groups.size) else panic("no totals share a cell")
    expect_best_totals(rows, whole, most[..allowance + 1])
  }
}

// Soaking alone leaves up to 11 liters unused, and misting is nearly as efficient.
test "a small table of remainders settles a steady day" {
  groups = List.filled_by(90, at => {
    cows = 10 + at / 3 * 7 % 40
    group_of([(5 * cows, 326 * cows), (12 * cows, 785 * cows)])
  })

  (rows, most) = (rows_for(groups, three_hours), relief_by_allowance(groups, 15_012))
  for allowance in 15_000..15_012 {
    picks = by_remainders(rows, allowance, 60_000) else panic("some 1,300 cells are enough")
    expect_best_totals(rows, picks, most[..allowance + 1])
  }
}

test "the largest figures don't overflow either shortcut" (seed: u64) {
  var rng = random.new(seed)
  groups = List.filled_by(9, at => {
    liters = (if at < 3 { 1_000_000 } else { 400_000 }) - rng.below(40)
    group_of([(liters, 200 * liters - rng.below(3))])
  })

  rows = rows_for(groups, three_hours).map(row => Row { ..row, weight: 100_000 })
  allowance = rng.below(most_liters(rows))
  best = totals(rows, solve(rows, three_hours, allowance))
  expect large_first(rows, allowance, 1 << 40).map(picks => totals(rows, picks)) == best
  if by_remainders(rows, allowance, 1_000_000) is some(picks) { expect totals(rows, picks) == best }
}
