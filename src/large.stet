// Solves a knapsack problem in which a few rows use far more water than the rest.
//
// A large upgrade that doesn't fit sets a price that the small rows can't match. Every answer then
// has a great loss, so the usual search can rule out few of their moves. Here the large rows' picks
// are fixed first, and the small rows share the water that's left at a price of their own. Few ways
// to fix them come close to the best.
import ./candidates { regret }
import ./frontier { Goal, Step }
import ./hours { hours_per_day }
import ./knapsack { Greedy, Picks, Row, row_liters, spent, totals }

// The effort of a greedy pass for each row, and that of an easy search.
const greedy_effort = 20
const search_effort = 200

// Returns none if no rows stand out, or once it has used a few times `effort`. `urgent` has the
// part of each row that comes first, which may be all of it, and `greedy` is its greedy pass.
// `solve_small` takes the rows with the large ones blank, an allowance and the effort that's left.
pub fn solve(
  rows: [Row],
  urgent: [Row],
  greedy: Greedy,
  allowance: Int,
  effort: Int,
  solve_small: fn([Row], Int, edit Int) -> List<Picks>?,
) -> List<Picks>? {
  require urgent.size == rows.size
  claim if result is some(picks) { picks.size == rows.size and spent(rows, picks) <= allowance }

  (is_large, jump) = try find_large(rows)
  (all, first) = (Split(rows, is_large), Split(urgent, is_large))

  // The more they stand out, the likelier this is to repay its effort.
  var effort_left = effort * min(jump, 32) / 4

  // A first answer limits the regret that a better one can have.
  var best = try all.complete(greedy.picks, allowance, edit effort_left, solve_small)
  var best_rank = rank(rows, urgent, best)
  fixed = totals(first.large, greedy.picks)
  added = Int(best_rank.0 - totals(urgent, greedy.picks).relief)
  goal = Goal {
    price: greedy.price,
    min_liters: -fixed.liters,
    max_liters: allowance - fixed.liters,
    max_regret: regret(greedy.price, greedy.spare, added),
  }

  var steps = List<Step>()
  for row, picks in greedy.picks {
    for hour, pick in picks {
      frontier.add_steps(all.large, first.large, row, hour, pick, goal, edit steps)
    }
  }

  ways = try frontier.find(steps, goal, edit effort_left)
  effort_left -= ways.states.size * rows.size * greedy_effort
  if effort_left < 0 { return none }

  var hopes = ways.states.map(state => {
    (fixed.relief + state.urgent + most_relief(first.small, goal.max_liters - state.liters), state)
  })

  hopes.sort_with((a, b) => a.0 > b.0)
  for (most, state) in hopes {
    if most < best_rank.0 { break }
    effort_left -= rows.size * search_effort
    if effort_left < 0 { return none }

    picks =
      try all.complete(ways.picks(state, greedy.picks), allowance, edit effort_left, solve_small)
    ranked = rank(rows, urgent, picks)
    if ranked > best_rank { (best, best_rank) = (picks, ranked) }
  }

  best
}

fn rank(rows: [Row], urgent: [Row], picks: [Picks]) -> (i128, i128, Int) {
  whole = totals(rows, picks)
  (totals(urgent, picks).relief, whole.relief, -whole.liters)
}

// No picks within the allowance give more than this.
fn most_relief(rows: [Row], allowance: Int) -> i128 {
  wanted = knapsack.most_liters(rows)
  if wanted <= allowance {
    return totals(rows, List<Picks>.filled(rows.size, [2; hours_per_day])).relief
  }

  Greedy { picks, price, spare } = Greedy(rows, wanted, allowance)
  totals(rows, picks).relief + i128(price.relief) * spare / price.liters
}

// Looks for a jump in size of at least double, and prefers a wide one with many rows below it.
// Returns which rows are above it, and by how many times.
fn find_large(rows: [Row]) -> (List<Bool>, Int)? {
  sizes = rows.map(row => Int(row.high_liters.max() else panic("a day has hours")))
  rising = sizes.filter(size => size > 0).sorted()
  var jumps = List<Int>()
  for at in 1..rising.size {
    if rising[at] >= 2 * rising[at - 1] { jumps.push(at) }
  }

  chosen = try jumps.max_by(at => at * rising[at] / rising[at - 1])
  (sizes.map(size => size >= rising[chosen]), rising[chosen] / rising[chosen - 1])
}

// Each row is in one of these lists, and has a blank row in its place in the other.
type Split { is_large: [Bool], large: List<Row>, small: List<Row> }

fn Split.new(rows: [Row], is_large: [Bool]) -> Split {
  blank = Row { weight: 0 }
  Split {
    is_large,
    large: List.filled_by(rows.size, at => if is_large[at] { rows[at] } else { blank }),
    small: List.filled_by(rows.size, at => if is_large[at] { blank } else { rows[at] }),
  }
}

// Keeps the large rows' picks, and gives the small rows the water that those leave.
fn Split.complete(
  self,
  picks: [Picks],
  allowance: Int,
  edit effort: Int,
  solve_small: fn([Row], Int, edit Int) -> List<Picks>?,
) -> List<Picks>? {
  rest = try solve_small(@small, allowance - totals(@large, picks).liters, edit effort)
  List.filled_by(picks.size, at => if @is_large[at] { picks[at] } else { rest[at] })
}
