// Solves a knapsack problem in which hundreds of moves tie, or nearly do, as in steady weather.
//
// Such moves can make almost any total that has the right remainder, and the usual search lists all
// of those totals to show that none fits better. Here the textbook table, with a cell for each
// liter, is wrapped around so that totals with the same remainder share a cell. That can only
// flatter an answer, so if the best one there really fits as its cell says, it's the best of all.
import ./budget { Budget }
import ./candidates { Candidate, Candidates, regret }
import ./hours { HourSet }
import ./knapsack { Greedy, Picks, Row, spent }

// Vectors fill this many cells in the time that the search takes to visit a state.
const cells_per_effort = 4

// Each move takes a byte for each cell. The search goes on alone if that isn't enough.
const max_bytes = 1 << 27

// Returns none if the budget doesn't buy a table that's large enough.
pub fn solve(
  rows: [Row],
  hours: HourSet,
  greedy: Greedy,
  allowance: Int,
  budget: Budget,
) -> List<Picks>? {
  require greedy.picks.size == rows.size
  claim if result is some(picks) { picks.size == rows.size and spent(rows, picks) <= allowance }

  // No answer of use has more regret than the greedy picks' loss, and two such have to fit an Int.
  most = regret(greedy.price, greedy.spare, 0)
  if most >= Int.max_value() / 2 { return none }

  var queue = Candidates(rows, greedy.picks, hours, greedy.price)
  queue.list_up_to(most)

  // The moves with no regret come last, so that they can make up for the water of the others.
  steps = queue.listed.filter(each => each.regret <= most).reversed()

  // If those are all multiples of a unit, so is the table, or wrapping would fill any gap for free.
  var unit = greedy.price.liters
  for step in steps {
    if step.regret == 0 { unit = unit.gcd(step.move.liters) }
  }

  size = min(cells_per_effort * budget.left, max_bytes) / steps.size / unit * unit
  if size == 0 { return none }

  var cells = Cells(size, greedy.spare, Int(most))
  taken = cells.take_steps(steps)
  unused = cells.best(greedy.price.relief)

  var picks = copy greedy.picks, cell = unused
  for at, step in reverse steps {
    move = step.move
    has_moved = picks[move.row][move.hour] != greedy.picks[move.row][move.hour]
    if taken[at * size + cell] and not has_moved {
      picks[move.row][move.hour] = move.pick
      cell = (cell + move.liters).floor_mod(size)
    }
  }

  if allowance - knapsack.totals(rows, picks).liters == unused { picks } else { none }
}

// For each remainder of the water that's left, the least regret that leaves it, and the liters that
// are really left. In a tie those are the nearest to 0, which are the likeliest to fit.
type Cells { regrets: List<Int>, unused: List<Int> }

fn Cells.new(size: Size, spare: Int, max_regret: Int) -> Cells {
  var cells = Cells { regrets: List.filled(size, max_regret + 1), unused: List.filled(size, spare) }
  cells.regrets[spare % size] = 0
  cells
}

// Returns whether each step improved each cell.
simd fn Cells.take_steps(edit self, steps: [Candidate]) -> List<Bool> {
  size = @regrets.size
  var taken = List.filled(steps.size * size, false), sources = copy self
  for at, step in steps {
    // A group makes one move at most, so both of its moves start from the same cells.
    if at > 0 and not steps[at - 1].move.shares_group(step.move) {
      sources.regrets.copy_from(@regrets)
      sources.unused.copy_from(@unused)
    }

    shift = step.move.liters.floor_mod(size)
    edit marks = taken[at * size..(at + 1) * size]
    @take_step(step, sources, shift, 0, edit marks[..size - shift])
    @take_step(step, sources, 0, size - shift, edit marks[size - shift..])
  }

  taken
}

inline fn Cells.take_step(
  edit self,
  step: Candidate,
  sources: Cells,
  from: Size,
  to: Size,
  edit taken: [Bool],
) {
  (count, lost, liters) = (taken.size, Int(step.regret), step.move.liters)
  (source_regrets, source_unused) =
    (sources.regrets[from..from + count], sources.unused[from..from + count])
  edit regrets = @regrets[to..to + count]
  edit unused = @unused[to..to + count]
  for at in 0..count {
    (total, left) = (source_regrets[at] + lost, source_unused[at] - liters)
    is_better = (total < regrets[at]) | ((total == regrets[at]) & (left.abs() < unused[at].abs()))
    regrets[at] = if is_better { total } else { regrets[at] }
    unused[at] = if is_better { left } else { unused[at] }
    taken[at] = is_better
  }
}

// Returns the cell with the least loss, and of those the one that leaves the most water.
fn Cells.best(self, liter_worth: Int) -> Size {
  var best: Size = 0
  for cell, lost in @regrets {
    if i128(liter_worth) * (cell - best) <= @regrets[best] - lost { best = cell }
  }

  best
}
