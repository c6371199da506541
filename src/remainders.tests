import random
import ./knapsack { most_liters, totals }
import ./sample_groups {
  Pattern, expect_best_totals, group_of, random_group, relief_by_allowance, rows_for, three_hours,
}
import ./solver

fn by_remainders(rows: [Row], allowance: Int, effort: Int) -> List<Picks>? {
  solve(rows, three_hours, Greedy(rows, most_liters(rows), allowance), allowance, Budget(effort))
}

test "a table of remainders gives the best picks or none, whatever its size" (
  seed: u64,
  pattern: Pattern,
) {
  var rng = random.new(seed)
  groups =
    [group_of([(6, 30)])] + List.filled_by(rng.below(40), _ => random_group(edit rng, pattern))
  rows = rows_for(groups, three_hours)
  wanted = most_liters(rows)
  most = relief_by_allowance(groups, wanted)
  for _ in 0..5 {
    allowance = rng.below(wanted)
    for doublings in 0..10 {
      if by_remainders(rows, allowance, rng.below(4 << doublings)) is some(picks) {
        expect_best_totals(rows, picks, most[..allowance + 1])
      }
    }

    whole =
      by_remainders(rows, allowance, wanted * groups.size) else panic("no totals share a cell")
    expect_best_totals(rows, whole, most[..allowance + 1])
  }
}

// Soaking alone leaves up to 11 liters unused, and misting is nearly as efficient.
test "a small table of remainders settles a steady day" {
  groups = List.filled_by(90, at => {
    cows = 10 + at / 3 * 7 % 40
    group_of([(5 * cows, 326 * cows), (12 * cows, 785 * cows)])
  })

  (rows, most) = (rows_for(groups, three_hours), relief_by_allowance(groups, 15_012))
  for allowance in 15_000..15_012 {
    picks = by_remainders(rows, allowance, 60_000) else panic("some 1,300 cells are enough")
    expect_best_totals(rows, picks, most[..allowance + 1])
  }
}

test "the largest figures don't overflow the table" (seed: u64) {
  var rng = random.new(seed)
  rows = sample_groups.largest_rows(edit rng)
  allowance = rng.below(most_liters(rows))
  if by_remainders(rows, allowance, 1_000_000) is some(picks) {
    expect totals(rows, picks) == totals(rows, solver.solve(rows, three_hours, allowance))
  }
}
