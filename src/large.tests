import random
import ./knapsack { most_liters }
import ./plain_knapsack { Option }
import ./sample_groups {
  Pattern, expect_best_totals, group_of, random_group, relief_by_allowance, rows_for, three_hours,
}
import ./sample_urgent_groups {
  TieKind, UrgentGroup, best_scores, one_hour, random_urgent_group, rows_and_urgencies,
}
import ./solver
import ./urgent

fn large_first(rows: [Row], allowance: Int, turn: Int) -> List<Picks>? {
  start = Greedy(rows, most_liters(rows), allowance)
  solver.large_first(Problem { rows, hours: three_hours, allowance }, start, turn)
}

test "large rows' picks are fixed first with no loss, or not at all" (seed: u64, pattern: Pattern) {
  var rng = random.new(seed), groups = List<List<Option>>()
  for times in [1, 130] + List.filled_by(rng.below(7), _ => [1, 1, 1, 9, 130][rng.below(5)]) {
    groups.push(group_of([(times * 30, times * rng.between(1, 300))]))
    for _ in 0..2 {
      paid = random_group(edit rng, pattern)
      groups.push(paid.map(each => Option {
        liters: times * each.liters,
        relief: times * each.relief,
      }))
    }
  }

  rows = rows_for(groups, three_hours)
  wanted = most_liters(rows)
  most = relief_by_allowance(groups, wanted)
  for _ in 0..8 {
    allowance = rng.below(wanted)
    picks = large_first(rows, allowance, 1 << 40) else panic("some rows stand out")
    expect_best_totals(rows, picks, most[..allowance + 1])
    if large_first(rows, allowance, rng.below(2000)) is some(hurried) {
      expect_best_totals(rows, hurried, most[..allowance + 1])
    }
  }
}

test "the largest figures don't overflow when the large rows come first" (seed: u64) {
  var rng = random.new(seed)
  rows = sample_groups.largest_rows(edit rng)
  allowance = rng.below(most_liters(rows))
  best = totals(rows, solver.solve(rows, three_hours, allowance))
  expect large_first(rows, allowance, 1 << 40).map(picks => totals(rows, picks)) == best
}

test "fixing the large rows' picks first settles ties as well" (seed: u64, kind: TieKind) {
  var rng = random.new(seed)
  var groups: List<UrgentGroup> = [
    UrgentGroup { weight: 1, urgency: 5, paid: [(1, 7)] },
    UrgentGroup { weight: 70, urgency: 5, paid: [(70, 7)] },
  ]

  for at in 0..rng.between(1, 30) {
    (group, times) = (random_urgent_group(edit rng, kind), if at % 5 == 0 { 70 } else { 1 })
    paid = group.paid.map(((liters, gain)) => (times * liters, gain))
    groups.push(UrgentGroup { ..group, weight: times * group.weight, paid })
  }

  (rows, urgencies) = rows_and_urgencies(groups)
  parts = List.filled_by(rows.size, at => urgent.urgent_part(rows[at], urgencies[at]))
  need = most_liters(parts)
  best = best_scores(groups, need)
  for _ in 0..8 {
    allowance = rng.below(need)
    var greedy = Greedy(parts, need, allowance)
    greedy.picks = urgent.at_most_enough(rows, urgencies, greedy.picks)
    problem = Problem { rows, hours: one_hour, allowance, aim: :urgent_first(urgencies, parts) }
    picks = solver.large_first(problem, greedy, 1 << 40) else panic("some rows stand out")
    whole = totals(rows, picks)
    expect (Int(totals(parts, picks).relief), Int(whole.relief)) == best[allowance]
    expect whole.liters == best.find(best[allowance])
  }
}
