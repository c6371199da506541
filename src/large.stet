// Solves a knapsack problem in which a few rows use far more water than the rest.
//
// A large upgrade that doesn't fit sets a price that the small rows can't match. Every answer then
// has a great loss, so the usual search can rule out few of their moves. Here the large rows' picks
// are fixed first, and the small rows share the water that's left at a price of their own. Few ways
// to fix them come close to the best.
import ./candidates { regret }
import ./frontier { Goal, Step }
import ./hours { HourSet, hours_per_day }
import ./knapsack { Greedy, Picks, Row, row_liters, spent, totals }
import ./urgent { Urgency }

// The effort of a greedy pass for each row, and that of an easy search.
const greedy_effort = 20
const search_effort = 200

// Does as well as `urgent.solve`, or as `knapsack.solve` if there are no urgencies. `leading` has
// the rows' urgent parts, or else the whole rows, and `greedy` is its greedy pass. Returns none if
// no rows stand out, or once it has used a few times `effort`.
pub fn solve(
  rows: [Row],
  urgencies: [Urgency]?,
  leading: [Row],
  hours: HourSet,
  greedy: Greedy,
  allowance: Int,
  effort: Int,
) -> List<Picks>? {
  require leading.size == rows.size
  claim if result is some(picks) { picks.size == rows.size and spent(rows, picks) <= allowance }

  (is_large, jump) = try find_large(rows)
  (all, first) = (Split(rows, is_large), Split(leading, is_large))

  // The more they stand out, the likelier this is to repay its effort.
  var effort_left = effort * min(jump, 32) / 4

  // A first answer limits the regret that a better one can have.
  var best = try all.complete(greedy.picks, urgencies, hours, allowance, edit effort_left)
  var best_rank = rank(rows, leading, best)
  fixed = totals(first.large, greedy.picks)
  added = Int(best_rank.0 - totals(leading, greedy.picks).relief)
  goal = Goal {
    price: greedy.price,
    min_liters: -fixed.liters,
    max_liters: allowance - fixed.liters,
    max_regret: regret(greedy.price, greedy.spare, added),
  }

  var steps = List<Step>()
  for row, picks in greedy.picks {
    for hour, pick in picks {
      frontier.add_steps(all.large, first.large, row, hour, pick, goal, edit steps)
    }
  }

  ways = try frontier.find(steps, goal, edit effort_left)
  effort_left -= ways.states.size * rows.size * greedy_effort
  if effort_left < 0 { return none }

  var hopes = ways.states.map(state => {
    (fixed.relief + state.urgent + most_relief(first.small, goal.max_liters - state.liters), state)
  })

  hopes.sort_with((a, b) => a.0 > b.0)
  for (most, state) in hopes {
    if most < best_rank.0 { break }
    effort_left -= rows.size * search_effort
    if effort_left < 0 { return none }

    picks = try all.complete(
      ways.picks(state, greedy.picks),
      urgencies,
      hours,
      allowance,
      edit effort_left,
    )
    ranked = rank(rows, leading, picks)
    if ranked > best_rank { (best, best_rank) = (picks, ranked) }
  }

  best
}

fn rank(rows: [Row], leading: [Row], picks: [Picks]) -> (i128, i128, Int) {
  whole = totals(rows, picks)
  (totals(leading, picks).relief, whole.relief, -whole.liters)
}

// No picks within the allowance give more than this.
fn most_relief(rows: [Row], allowance: Int) -> i128 {
  wanted = knapsack.most_liters(rows)
  if wanted <= allowance {
    return totals(rows, List<Picks>.filled(rows.size, [2; hours_per_day])).relief
  }

  Greedy { picks, price, spare } = Greedy(rows, wanted, allowance)
  totals(rows, picks).relief + i128(price.relief) * spare / price.liters
}

// Looks for a jump in size of at least double, and prefers a wide one with many rows below it.
// Returns which rows are above it, and by how many times.
fn find_large(rows: [Row]) -> (List<Bool>, Int)? {
  sizes = rows.map(row => Int(row.high_liters.max() else panic("a day has hours")))
  rising = sizes.filter(size => size > 0).sorted()
  var jumps = List<Int>()
  for at in 1..rising.size {
    if rising[at] >= 2 * rising[at - 1] { jumps.push(at) }
  }

  chosen = try jumps.max_by(at => at * rising[at] / rising[at - 1])
  (sizes.map(size => size >= rising[chosen]), rising[chosen] / rising[chosen - 1])
}

// Each row is in one of these lists, and has a blank row in its place in the other.
type Split { rows: [Row], is_large: [Bool], large: List<Row>, small: List<Row> }
  claim @large.size == @small.size == @is_large.size == @rows.size
  claim every at, row in @rows {
    (@large[at], @small[at]) == if @is_large[at] { (row, blank) } else { (blank, row) }
  }

const blank = Row { weight: 0 }

fn Split.new(rows: [Row], is_large: [Bool]) -> Split {
  require is_large.size == rows.size
  claim result.rows == rows

  Split {
    rows,
    is_large,
    large: List.filled_by(rows.size, at => if is_large[at] { rows[at] } else { blank }),
    small: List.filled_by(rows.size, at => if is_large[at] { blank } else { rows[at] }),
  }
}

// Keeps the large rows' picks, and gives the small rows the water that those leave.
fn Split.complete(
  self,
  picks: [Picks],
  urgencies: [Urgency]?,
  hours: HourSet,
  allowance: Int,
  edit effort: Int,
) -> List<Picks>? {
  require picks.size == @rows.size
  claim if result is some(all) { all.size == @rows.size and spent(@rows, all) <= allowance }

  left = allowance - totals(@large, picks).liters
  rest = if urgencies is some(each) {
    urgent.solve(@small, each, hours, left).0
  } else {
    try knapsack.solve_within(@small, hours, left, edit effort)
  }

  joined = List.filled_by(picks.size, at => if @is_large[at] { picks[at] } else { rest[at] })
  proof liters_add_up(self, picks, rest, joined)
  joined
}

proof fn liters_add_up(split: Split, fixed: [Picks], rest: [Picks], joined: [Picks]) {
  require fixed.size == rest.size == joined.size == split.rows.size
  require every at, each in joined {
    each == if split.is_large[at] { fixed[at] } else { rest[at] }
  }

  claim spent(split.rows, joined) == spent(split.large, fixed) + spent(split.small, rest)

  prove every at, row in split.rows {
    row_liters(row, joined[at])
      == row_liters(split.large[at], fixed[at]) + row_liters(split.small[at], rest[at])
  }
}
