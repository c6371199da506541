// Splits a knapsack problem in which a few rows use far more water than the rest.
//
// A large upgrade that doesn't fit sets a price that the small rows can't match. Every answer then
// has a great loss, so the usual search can rule out few of their moves. So the large rows' picks
// are fixed first, and the small rows share the water that's left at a price of their own. Few ways
// to fix them come close to the best. This module lists those, and `solver.large_first` tries them.
part proofs/large

import ./budget { Budget }
import ./candidates { regret }
import ./frontier { Change, Frontier, Goal, Way }
import ./hours { hours_per_day }
import ./knapsack { Greedy, Picks, Row, row_liters, spent, totals }
import ./problem { Problem, Rank }

// Each row is in one of the two lists, and has a blank row in its place in the other. The least of
// the large rows uses `jump` times as much water as any small one.
pub type Split {
  pub readonly rows: [Row],
  pub readonly jump: Int,
  is_large: List<Bool>,
  pub readonly large: List<Row>,
  pub readonly small: List<Row>,
}
  claim @large.size == @small.size == @is_large.size == @rows.size
  claim every at, row in @rows {
    (@large[at], @small[at]) == if @is_large[at] { (row, blank) } else { (blank, row) }
  }

const blank = Row { weight: 0 }

fn Split.new(rows: [Row], is_large: [Bool], jump: Int) -> Split {
  require is_large.size == rows.size
  claim result.rows == rows

  Split {
    rows,
    jump,
    is_large,
    large: List.filled_by(rows.size, at => if is_large[at] { rows[at] } else { blank }),
    small: List.filled_by(rows.size, at => if is_large[at] { blank } else { rows[at] }),
  }
}

// Looks for a jump in size of at least double, and prefers a wide one with many rows below it.
pub fn find_split(rows: [Row]) -> Split? {
  claim if result is some(split) { split.rows == rows }

  sizes = rows.map(row => Int(row.high_liters.max() else panic("a day has hours")))
  rising = sizes.filter(size => size > 0).sorted()
  var jumps = List<Int>()
  for at in 1..rising.size {
    if rising[at] >= 2 * rising[at - 1] { jumps.push(at) }
  }

  chosen = try jumps.max_by(at => at * rising[at] / rising[at - 1])
  Split(rows, sizes.map(size => size >= rising[chosen]), rising[chosen] / rising[chosen - 1])
}

// Takes the large rows' picks from `fixed`, and the small rows' from `rest`.
pub fn Split.join(self, fixed: [Picks], rest: [Picks]) -> List<Picks> {
  require fixed.size == rest.size == @rows.size
  claim result.size == @rows.size
    and spent(@rows, result) == spent(@large, fixed) + spent(@small, rest)

  joined = List.filled_by(fixed.size, at => if @is_large[at] { fixed[at] } else { rest[at] })
  proof liters_add_up(self, fixed, rest, joined)
  joined
}

// The effort of a greedy pass, for each row.
const greedy_effort = 20

// A way to fix the large rows' picks, and the most leading relief that it could give in all.
pub data Hope { way: Way, most: i128 }

pub type Hopes { unbeaten: Frontier, pub readonly best_first: List<Hope> }

pub fn Hopes.picks(self, hope: Hope, greedy: Greedy) -> List<Picks> {
  @unbeaten.picks(hope.way, greedy.picks)
}

// Lists the ways that might do as well as an answer of the `known` rank. `greedy` is the greedy
// pass for the leading relief. Returns none if the budget runs out.
pub fn Split.hopes(
  self,
  problem: Problem,
  greedy: Greedy,
  known: Rank,
  edit budget: Budget,
) -> Hopes? {
  leading = Split(problem.leading_rows(), @is_large, @jump)
  fixed = totals(leading.large, greedy.picks)
  added = Int(known.leading - totals(leading.rows, greedy.picks).relief)
  goal = Goal {
    price: greedy.price,
    min_liters: -fixed.liters,
    max_liters: problem.allowance - fixed.liters,
    max_regret: regret(greedy.price, greedy.spare, added),
  }

  var changes = List<Change>()
  for row, picks in greedy.picks {
    if not @is_large[row] { continue }
    for hour, pick in picks {
      frontier.add_changes(problem, row, hour, pick, goal, edit changes)
    }
  }

  unbeaten = try frontier.find(changes, goal, edit budget)
  budget.spend(unbeaten.ways.size * @rows.size * greedy_effort)
  if budget.is_overdrawn() { return none }

  var best_first = unbeaten.ways.map(way => {
    from_small = most_relief(leading.small, goal.max_liters - way.liters)
    Hope { way, most: fixed.relief + way.leading + from_small }
  })

  best_first.sort_with((a, b) => a.most > b.most)
  Hopes { unbeaten, best_first }
}

// No picks within the allowance give more than this.
fn most_relief(rows: [Row], allowance: Int) -> i128 {
  wanted = knapsack.most_liters(rows)
  if wanted <= allowance {
    return totals(rows, List<Picks>.filled(rows.size, [2; hours_per_day])).relief
  }

  Greedy { picks, price, spare } = Greedy(rows, wanted, allowance)
  totals(rows, picks).relief + i128(price.relief) * spare / price.liters
}
