import random

fn group_of(paid: [(Int, Int)]) -> List<Option> {
  var options: List<Option> = [Option { liters: 0, relief: 0 }]
  for (liters, relief) in paid { options.push(Option { liters, relief }) }
  options
}

test "no water buys nothing, and plenty buys the best of each group" {
  groups = [group_of([(1, 5), (9, 6)]), group_of([]), group_of([(4, 1)])]
  expect solve(groups, 0) == [0, 0, 0]
  expect solve(groups, 12) == [1, 0, 1]  // [2, 0, 0] relieves as much, with more water.
  expect solve(groups, each(13, Int.max_value())) == [2, 0, 1]
  expect solve([], 5).is_empty()
}

test "the most efficient option is given up when two others fit better" {
  expect solve([group_of([(6, 70)]), group_of([(5, 50)]), group_of([(5, 50)])], 10) == [0, 1, 1]
}

test "an inefficient option is picked when it's all that fits" {
  expect solve([group_of([(5, 1), (10, 100)])], 9) == [1]
}

// Returns the most relief for each allowance from 0 up, by the textbook table.
fn relief_by_allowance(groups: [List<Option>], allowance: Size) -> List<Int> {
  var most = List.filled(allowance + 1, 0)
  for options in groups {
    before = copy most
    for option in options {
      for liters in option.liters..=allowance {
        most[liters] = max(most[liters], before[liters - option.liters] + option.relief)
      }
    }
  }

  most
}

// How relief follows water. The closer it does, the more ties the search meets.
type Pattern = unrelated | coarse | nearly_proportional | proportional

fn random_group(edit rng: random.Rng, pattern: Pattern) -> List<Option> {
  var paid = List<(Int, Int)>(), liters = 0, relief = 0
  for _ in 0..rng.below(4) {
    more = rng.between(1, 30)
    liters += more
    relief += match pattern {
      :unrelated => rng.between(1, 1000)
      :coarse => rng.between(1, 3)
      :nearly_proportional => 10 * more + rng.below(3)
      :proportional => 7 * more
    }

    paid.push((liters, relief))
  }

  group_of(paid)
}

test "the picks give the most relief, for the least water" (seed: u64, pattern: Pattern) {
  var rng = random.new(seed), groups = List<List<Option>>()
  for _ in 0..rng.between(1, 20) { groups.push(random_group(edit rng, pattern)) }
  most = relief_by_allowance(groups, 25 * groups.size)

  for _ in 0..5 {
    allowance = rng.below(most.size)
    var liters = 0, relief = 0
    for group, pick in solve(groups, allowance) {
      liters += groups[group][pick].liters
      relief += groups[group][pick].relief
    }

    expect relief == most[allowance]
    expect most.find(relief) == liters
  }
}
