// Finds the picks that tie for the most urgent relief, so that ordinary relief can settle the tie.
//
// Knowing that most fixes the regret that such picks can have, and usually few groups have a move
// with so little.
import ./budget { Budget }
import ./candidates { Candidates, regret }
import ./frontier { Change, Goal }
import ./knapsack { Greedy, Move, Picks, totals }
import ./problem { Problem }

// `greedy` is the greedy pass for the leading relief, and `found` gives the most of that for the
// least water. Any picks that give as much are matched by topping up one of these. Returns none if
// the budget runs out.
pub fn rivals(
  problem: Problem,
  greedy: Greedy,
  found: [Picks],
  take budget: Budget,
) -> List<List<Picks>>? {
  leading_rows = problem.leading_rows()
  (start, end) = (totals(leading_rows, greedy.picks), totals(leading_rows, found))
  added = Int(end.relief - start.relief)
  goal = Goal {
    price: greedy.price,
    min_liters: end.liters - start.liters,
    max_liters: greedy.spare,
    max_regret: regret(greedy.price, greedy.spare, added),
  }

  unbeaten = try frontier.find(affordable_changes(problem, greedy.picks, goal), goal, edit budget)
  unbeaten.ways.filter(way => way.leading == added).map(way => unbeaten.picks(way, greedy.picks))
}

// Lists the changes of each group whose leading relief might differ from its greedy pick's. Those
// with the most regret come first, since few of them combine, and so the list of ways stays short.
fn affordable_changes(problem: Problem, picks: [Picks], goal: Goal) -> List<Change> {
  require picks.size == problem.leading_rows().size

  leading_rows = problem.leading_rows()
  var queue = Candidates(leading_rows, picks, problem.hours, goal.price), changes = List<Change>()
  queue.list_up_to(goal.max_regret)
  for at, candidate in reverse queue.listed {
    if at > 0 and queue.listed[at - 1].move.shares_group(candidate.move) { continue }

    Move { row, hour, .. } = candidate.move
    frontier.add_changes(problem, row, hour, picks[row][hour], goal, edit changes)
  }

  changes
}
