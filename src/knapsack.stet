// Picks one option from each group, for the most relief that an allowance of water can buy. This is
// the multiple-choice knapsack problem, and it's solved exactly.
//
// A table with a cell for each liter would be too slow, as an allowance runs to millions. So a
// greedy pass buys the most efficient upgrades until one doesn't fit, which sets a price for water.
// At that price, every move away from the greedy picks loses something, which is its *regret*. A
// better answer can afford very little regret, so the search only has to combine a few moves.

import ./barns { Cows, HourlyLiters }
import ./hours { HourSet, hours_per_day }

pub type Gain = i32 where 0 <= it <= 200_000_000

// A group for each hour, whose options are a free one, a low one and a high one. Each uses more
// water and gains more than the one before, except that a group with fewer options repeats its
// last. An option's relief is its gain times the weight.
pub data Row {
  weight: Cows,
  low_liters: [HourlyLiters; hours_per_day] = [0; hours_per_day],
  low_gain: [Gain; hours_per_day] = [0; hours_per_day],
  high_liters: [HourlyLiters; hours_per_day] = [0; hours_per_day],
  high_gain: [Gain; hours_per_day] = [0; hours_per_day],
}

// 0 is the free option, 1 the low one and 2 the high one.
pub type Pick = i32 where 0 <= it <= 2
pub type Picks = [Pick; hours_per_day]

// Of the picks with the most relief, these use the least water. Groups outside `hours` have only
// their free option.
pub fn solve(rows: [Row], hours: HourSet, allowance: Int) -> List<Picks> {
  listed = hours.list()
  var groups = List<List<Option>>()
  for row in rows {
    for hour in listed {
      var options: List<Option> = [
        Option { liters: 0, relief: 0 },
        Option { liters: row.low_liters[hour], relief: row.weight * row.low_gain[hour] },
        Option { liters: row.high_liters[hour], relief: row.weight * row.high_gain[hour] },
      ]
      options.dedup()
      groups.push(options)
    }
  }

  var picks = List<Picks>.filled(rows.size, [0; hours_per_day])
  for group, pick in solve_groups(groups, allowance) {
    picks[group / listed.size][listed[group % listed.size]] = i32(pick)
  }

  picks
}

pub data Option { liters: Int, relief: Int }

// The first option is free, and each later one uses more water and gives more relief.
pub fn is_group(options: [Option]) -> Bool {
  options.size > 0 and options[0].liters == 0 and every at in 1..options.size {
    options[at - 1].liters < options[at].liters and options[at - 1].relief < options[at].relief
  }
}

// Returns a position in each group. Of the picks with the most relief, they use the least water.
fn solve_groups(groups: [List<Option>], allowance: Int) -> List<Size> {
  require allowance >= 0, groups.all(group => is_group(group))

  var picks: List<Size> = List.filled(groups.size, 0), spare = allowance
  for upgrade in upgrades_by_efficiency(groups) {
    if upgrade.liters > spare {
      var search = Search { price: upgrade, spare }
      search.run(groups, picks)
      search.apply_best(edit picks)
      break
    }

    picks[upgrade.group] = upgrade.pick
    spare -= upgrade.liters
  }

  picks
}

// A change of one group's pick, with the liters and relief that it adds. Both may be negative.
type Move { group: Size, pick: Size, liters: Int, relief: Int }

fn Move.new(groups: [List<Option>], group: Size, from: Size, pick: Size) -> Move {
  (before, after) = (groups[group][from], groups[group][pick])
  Move { group, pick, liters: after.liters - before.liters, relief: after.relief - before.relief }
}

fn Move.is_more_efficient(self, other: Move) -> Bool {
  i128(@relief) * other.liters > i128(other.relief) * @liters
}

// A group's upgrades follow its convex hull, so each is at most as efficient as the one before, and
// the stable sort keeps them in order.
fn upgrades_by_efficiency(groups: [List<Option>]) -> List<Move> {
  var upgrades = List<Move>()
  for group, options in groups {
    var from: Size = 0
    while from + 1 < options.size {
      var best = Move(groups, group, from, from + 1)
      for pick in from + 2..options.size {
        move = Move(groups, group, from, pick)
        if move.is_more_efficient(best) { best = move }
      }

      upgrades.push(best)
      from = best.pick
    }
  }

  upgrades.sort_with((a, b) => a.is_more_efficient(b))
  upgrades
}

// A list of moves whose tail is shared with other lists, and freed with the last of them.
type Trail { group: Size, pick: Size, earlier: Frozen<Trail>? }

// A set of moves, with the liters and relief that they add to the greedy picks.
type State { liters: Int = 0, relief: i128 = 0, trail: Frozen<Trail>? = none }

type Search {
  price: Move,  // the first upgrade that didn't fit
  spare: Int,   // the liters that the greedy picks left
  best: State = State {},
  max_regret: i128 = i128.max_value(),

  // These rise in both liters and relief. One may be over the allowance, since a later move can
  // give water back.
  states: List<State> = [State {}],
}

// Returns how far some relief falls short of what its liters are worth at the price. It's
// multiplied by the price's liters, to keep it whole.
fn Search.regret(self, liters: Int, relief: i128) -> i128 {
  i128(@price.relief) * liters - relief * @price.liters
}

// Lowers `max_regret` to the most that a state can have and still beat the best one, either by more
// relief from the spare water or by the same relief from less.
//
// Equipment is often sized by the cow, so that many moves tie and all are multiples of one amount.
// Without their common divisors, the search would try every sum of them for a fit that can't exist.
fn Search.tighten(edit self, candidates: [Candidate]) {
  var liter_step = 0, relief_step = 0
  for candidate in candidates {
    if candidate.least_regret > @max_regret { break }
    for move in candidate.moves {
      if @regret(move.liters, move.relief) > @max_regret { continue }
      liter_step = liter_step.gcd(move.liters)
      relief_step = relief_step.gcd(move.relief)
    }
  }

  if liter_step == 0 { return }  // No move is affordable, so the search is over.

  // The best state may hold a move that's no longer affordable, so its totals needn't be multiples.
  more_relief = (@best.relief.floor_div(relief_step) + 1) * relief_step
  less_water = (@best.liters - 1).floor_div(liter_step) * liter_step
  most_water = @spare.floor_div(liter_step) * liter_step
  lower = max(@regret(most_water, more_relief), @regret(less_water, @best.relief))
  if lower < @max_regret {
    // Fewer moves are affordable now, and they may have larger divisors.
    @max_regret = lower
    @tighten(candidates)
  }
}

// One group's moves away from its greedy pick.
type Candidate { moves: List<Move>, least_regret: i128 }

fn Search.candidates(self, groups: [List<Option>], picks: [Size]) -> List<Candidate> {
  var candidates = List<Candidate>()
  for group, from in picks {
    var moves = List<Move>()
    for pick in 0..groups[group].size {
      if pick != from { moves.push(Move(groups, group, from, pick)) }
    }

    least_regret = moves.map(move => @regret(move.liters, move.relief)).min() else continue
    candidates.push(Candidate { moves, least_regret })
  }

  // In a tie, the groups before the price's were upgraded and those after it weren't. Working
  // outward from there alternates giving water and taking it, which finds a close fit early.
  candidates.sort_by(each => (each.least_regret, (each.moves[0].group - @price.group).abs()))
  candidates
}

fn Search.run(edit self, groups: [List<Option>], picks: [Size]) {
  candidates = @candidates(groups, picks)
  @tighten(candidates)
  for candidate in candidates {
    // Every state has been compared with the best, so it's only of use if it can make another move.
    leeway = @max_regret - candidate.least_regret
    var states = replace(edit @states, [])
    states.retain(state => @regret(state.liters, state.relief) <= leeway)
    if states.is_empty() { return }

    var next = copy states
    for move in candidate.moves { next = @merge_moved(next, states, move) }

    if next.last_where(state => state.liters <= @spare) is some(state)
        and (state.relief, -state.liters) > (@best.relief, -@best.liters) {
      @best = state
      @tighten(candidates)
    }

    @states = next
  }
}

// Returns `kept` merged with the states that `move` makes from `sources`. It leaves out any state
// that uses more water than another for no more relief, and new ones with too much regret.
fn Search.merge_moved(self, kept: [State], sources: [State], move: Move) -> List<State> {
  var merged = List<State>(), at = 0
  for source in sources {
    liters = source.liters + move.liters
    relief = source.relief + move.relief
    if @regret(liters, relief) > @max_regret { continue }

    while at < kept.size and (kept[at].liters, -kept[at].relief) <= (liters, -relief) {
      if adds_relief(merged, kept[at].relief) { merged.push(kept[at]) }
      at += 1
    }

    if adds_relief(merged, relief) {
      trail = Frozen.of(Trail { group: move.group, pick: move.pick, earlier: source.trail })
      merged.push(State { liters, relief, trail })
    }
  }

  for state in kept[at..] {
    if adds_relief(merged, state.relief) { merged.push(state) }
  }

  merged
}

fn adds_relief(states: [State], relief: i128) -> Bool {
  states.is_empty() or states[states.size - 1].relief < relief
}

fn Search.apply_best(self, edit picks: [Size]) {
  var trail = copy @best.trail
  while trail is some(step) {
    picks[step.group] = step.pick
    trail = step.earlier
  }
}
