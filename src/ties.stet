// Finds the picks that tie for the most urgent relief, so that ordinary relief can settle the tie.
//
// Knowing that most fixes the regret that such picks can have, and usually few groups have a move
// with so little.
import ./candidates { Candidates, regret }
import ./frontier { Goal, Step }
import ./hours { HourSet }
import ./knapsack { Greedy, Move, Picks, Row }

// `urgent` has the urgent part of each row, and `greedy` is its greedy pass. `found` gives its most
// relief for the least water. Any picks that give as much are matched by topping up one of these.
// Returns none if it would take more than `effort`.
pub fn rivals(
  rows: [Row],
  urgent: [Row],
  hours: HourSet,
  greedy: Greedy,
  found: [Picks],
  effort: Int,
) -> List<List<Picks>>? {
  (start, end) = (knapsack.totals(urgent, greedy.picks), knapsack.totals(urgent, found))
  added = Int(end.relief - start.relief)
  goal = Goal {
    price: greedy.price,
    min_liters: end.liters - start.liters,
    max_liters: greedy.spare,
    max_regret: regret(greedy.price, greedy.spare, added),
  }

  steps = affordable_steps(rows, urgent, hours, greedy.picks, goal)
  var effort_left = effort
  ways = try frontier.find(steps, goal, edit effort_left)
  ways.states.filter(state => state.urgent == added).map(state => ways.picks(state, greedy.picks))
}

// Lists the steps of each group whose urgent relief might differ from its greedy pick's. Those with
// the most regret come first, since few of them combine, and so the list of states stays short.
fn affordable_steps(
  rows: [Row],
  urgent: [Row],
  hours: HourSet,
  picks: [Picks],
  goal: Goal,
) -> List<Step> {
  require picks.size == urgent.size

  var queue = Candidates(urgent, picks, hours, goal.price), steps = List<Step>()
  queue.list_up_to(goal.max_regret)
  for at, candidate in reverse queue.listed {
    if at > 0 and queue.listed[at - 1].move.shares_group(candidate.move) { continue }

    Move { row, hour, .. } = candidate.move
    frontier.add_steps(rows, urgent, row, hour, picks[row][hour], goal, edit steps)
  }

  steps
}
