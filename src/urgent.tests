import random
import ./solver
import ./sample_urgent_groups {
  TieKind, UrgentGroup, best_scores, one_hour, random_urgent_group, rows_and_urgencies,
}

// Returns the liters and gain that each group gets, and the need.
fn solve_urgent_groups(groups: [UrgentGroup], allowance: Int) -> (List<(Int, Int)>, Int) {
  (rows, urgencies) = rows_and_urgencies(groups)
  (picks, need) = solver.solve_urgent_first(rows, urgencies, one_hour, allowance)
  chosen = List.filled_by(rows.size, at => {
    (Int(rows[at].liters(5, picks[at][5])), Int(rows[at].gain(5, picks[at][5])))
  })

  (chosen, need)
}

fn liters_given(groups: [UrgentGroup], allowance: Int) -> List<Int> {
  solve_urgent_groups(groups, allowance).0.map(each => each.0)
}

test "no amount of ordinary relief outweighs the least urgent relief" {
  most = UrgentGroup { weight: 100_000, urgency: 0, paid: [(1, 200_000_000)] }
  least = UrgentGroup { weight: 1, urgency: 1, paid: [(1000, 1)] }
  groups = List.filled(1000, most) + [least]
  expect liters_given(groups, 999) == List.filled(999, 1) + [0, 0]
  expect liters_given(groups, 1000) == List.filled(1000, 0) + [1000]
}

test "a tie in urgent relief can go to the dearer option, or to one that leaves water over" {
  cheap = UrgentGroup { weight: 1, urgency: 10, paid: [(3, 11)] }
  cool = UrgentGroup { weight: 1, urgency: 10, paid: [(4, 13)] }
  expect liters_given([cheap, cool], 4) == [0, 4]
  expect liters_given([cheap, cool, UrgentGroup { weight: 1, urgency: 0, paid: [(1, 3)] }], 4)
    == [3, 0, 1]
}

// Gains this large leave no room for a weight, so the ties have to be searched.
fn magnified(groups: [UrgentGroup]) -> List<UrgentGroup> {
  most = groups.flat_map(group => [group.urgency] + group.paid.map(each => each.1)).max() else 0
  times = knapsack.max_gain / max(most, 1)
  groups.map(group => UrgentGroup {
    ..group,
    urgency: times * group.urgency,
    paid: group.paid.map(((liters, gain)) => (liters, times * gain)),
  })
}

fn expect_best_scores(edit rng: random.Rng, groups: [UrgentGroup]) {
  plenty = groups.sum(group => (group.paid.last() else (0, 0)).0)
  best = best_scores(groups, plenty)
  need = best.find_where(score => score.0 == best[plenty].0) else panic("plenty is enough")
  for allowance in [need, max(need - 1, 0), rng.between(need, plenty)]
      + List.filled_by(5, _ => rng.between(0, need)) {
    (chosen, stated_need) = solve_urgent_groups(groups, allowance)
    scores = List.filled_by(groups.size, at => groups[at].score(chosen[at].1))
    expect (scores.sum(score => score.0), scores.sum(score => score.1)) == best[allowance]
    expect chosen.sum(each => each.0) == best.find(best[allowance])
    expect stated_need == need
  }
}

test "the picks give the most urgent relief, then the most in all, for the least water" (
  seed: u64,
  kind: TieKind,
) {
  var rng = random.new(seed)
  groups = List.filled_by(rng.between(1, 60), _ => random_urgent_group(edit rng, kind))
  expect_best_scores(edit rng, groups)
  expect_best_scores(edit rng, magnified(groups))
}

// With few groups, the greedy picks are often far from the best.
test "many small problems with urgent relief are solved exactly" {
  set_time_limit(120s)
  var rng = random.new(1)
  for _ in 0..4000 {
    kind = TieKind.all[rng.below(TieKind.all.size)]
    groups = List.filled_by(rng.between(2, 7), _ => random_urgent_group(edit rng, kind))
    expect_best_scores(edit rng, groups)
    expect_best_scores(edit rng, magnified(groups))
  }
}

test "ties among the largest figures don't overflow" {
  groups = List.filled_by(300, at => {
    UrgentGroup {
      weight: 100_000,
      urgency: 199_000_000,
      paid: [(1_000_000, 200_000_000 - at * 7 % 300)],
    }
  })

  (chosen, need) = solve_urgent_groups(groups, 100_999_999)
  expect need == 300_000_000
  expect chosen.map(each => each.1).filter(gain => gain > 0).sorted()
    == List.filled_by(100, at => 199_999_901 + at)
}

// Trying every sum here would take billions of steps.
test "thousands of groups that tie are solved quickly" {
  var rng = random.new(1)
  groups = List.filled_by(2400, _ => {
    cows = rng.between(1000, 9000)
    UrgentGroup { weight: cows, urgency: 400, paid: [(10 * cows, 613)] }
  })

  expect liters_given(groups, 40_000_007).sum() == 40_000_000
}
