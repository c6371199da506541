import random
import ./knapsack { most_liters }
import ./plain_knapsack { Option }
import ./sample_groups {
  Pattern, expect_best_totals, group_of, random_group, relief_by_allowance, rows_for, three_hours,
}

fn large_first(rows: [Row], allowance: Int, effort: Int) -> List<Picks>? {
  start = Greedy(rows, most_liters(rows), allowance)
  solve(rows, none, rows, three_hours, start, allowance, effort)
}

test "large rows' picks are fixed first with no loss, or not at all" (seed: u64, pattern: Pattern) {
  var rng = random.new(seed), groups = List<List<Option>>()
  for times in [1, 130] + List.filled_by(rng.below(7), _ => [1, 1, 1, 9, 130][rng.below(5)]) {
    groups.push(group_of([(times * 30, times * rng.between(1, 300))]))
    for _ in 0..2 {
      paid = random_group(edit rng, pattern)
      groups.push(paid.map(each => Option {
        liters: times * each.liters,
        relief: times * each.relief,
      }))
    }
  }

  rows = rows_for(groups, three_hours)
  wanted = most_liters(rows)
  most = relief_by_allowance(groups, wanted)
  for _ in 0..8 {
    allowance = rng.below(wanted)
    picks = large_first(rows, allowance, 1 << 40) else panic("some rows stand out")
    expect_best_totals(rows, picks, most[..allowance + 1])
    if large_first(rows, allowance, rng.below(2000)) is some(hurried) {
      expect_best_totals(rows, hurried, most[..allowance + 1])
    }
  }
}

test "the largest figures don't overflow when the large rows come first" (seed: u64) {
  var rng = random.new(seed)
  rows = sample_groups.largest_rows(edit rng)
  allowance = rng.below(most_liters(rows))
  best = totals(rows, knapsack.solve(rows, three_hours, allowance))
  expect large_first(rows, allowance, 1 << 40).map(picks => totals(rows, picks)) == best
}
