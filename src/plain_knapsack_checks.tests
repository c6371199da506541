// Tests of the plain version itself. Their groups have up to four options, which no barn has and
// the real solver doesn't take.
import random
import ./plain_knapsack { Option }
import ./sample_groups { Pattern, expect_best_positions, group_of, random_group }

fn expect_plain_is_best(groups: [List<Option>], allowance: Size) {
  expect_best_positions(groups, allowance, plain_knapsack.solve(groups, allowance))
}

test "the plain version gives the most relief, for the least water" (seed: u64, pattern: Pattern) {
  var rng = random.new(seed)
  groups = List.filled_by(rng.between(1, 20), _ => random_group(edit rng, pattern, max_paid: 3))
  for _ in 0..5 {
    expect_plain_is_best(groups, rng.between(0, 25 * groups.size))
  }
}

// With few groups, the moves often have common divisors by chance.
test "the plain version solves many small problems exactly" {
  set_time_limit(120s)
  var rng = random.new(1)
  for _ in 0..50_000 {
    groups = List.filled_by(rng.between(2, 4), _ => {
      pattern = Pattern.all[rng.below(Pattern.all.size)]
      random_group(edit rng, pattern, max_paid: 3)
    })

    expect_plain_is_best(groups, rng.below(60))
  }
}

test "a best state that's off the divisors' grid doesn't hide a better one" {
  groups = [group_of([(22, 2), (51, 4)]), group_of([(2, 1), (28, 3), (46, 6)])]
  expect plain_knapsack.solve(groups, 29) == [1, 1]
}
