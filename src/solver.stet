// Solves a day's knapsack problem exactly. This is the one place that decides which method runs
// when.
//
// For the most relief, in `solve`:
// 1. If the allowance buys everything, there's nothing to choose.
// 2. Otherwise search.stet improves on the greedy picks, and on most days soon finishes.
// 3. A long search takes turns with two shortcuts, since it's hard to tell which of the three will
//    be quickest. remainders.stet suits a day of many ties, as in steady weather. large.stet suits
//    a farm with a few large barns, and leaves the small ones as a problem that's solved here in
//    the same way.
//
// For urgent relief first, in `solve_urgent_first`, which uses `solve` at each stage:
// 1. If the allowance buys all the urgent relief, the rest of it tops that up.
// 2. Otherwise one pass finds the most urgent relief that there can be. A second weights that
//    relief as heavily as a Gain allows, which is nearly always enough to get as much again.
// 3. If not, ties.stet lists the ways to get it, and each is topped up. That's slow with a few
//    large barns, so it takes turns with large.stet.
//
// Every method gives an answer that's as good, but not always the same one, and the first to finish
// wins. So a change to any figure for effort can change which schedule a hard day gets.
import time
import ./budget { Budget }
import ./hours { HourSet, hours_per_day }
import ./knapsack { Greedy, Picks, Row, most_liters, row_liters, spent, totals }
import ./large { Split }
import ./problem { Problem }
import ./remainders
import ./search
import ./ties
import ./urgent { Urgency }

// A turn is the effort that a method is offered at one time. The search finishes most days before
// the first. Each is several times the last, so all the earlier ones add up to less than it.
const first_turn = 20_000
const turn_growth = 4

// Less than this for each group seldom buys a table of remainders that repays listing the moves.
const least_table_effort = 300

// The more the large rows stand out, the likelier they are to be what slows the search. So their
// budget grows with the jump in size, from half a turn if it's 2 to eight turns if it's 32.
// Stopping there limits what a day loses if they weren't the cause.
const jump_per_turn = 4
const max_jump = 8 * jump_per_turn

// What an easy search costs for each row, besides the states that it visits.
const easy_search_effort = 200

// Of the picks with the most relief, these use the least water. Groups outside `hours` have only
// their free option.
pub fn solve(rows: [Row], hours: HourSet, allowance: Int) -> List<Picks> {
  require allowance >= 0
  claim result.size == rows.size and spent(rows, result) <= allowance

  var budget = Budget(Int.max_value())
  solve_within(rows, hours, allowance, edit budget) else panic("that budget never runs out")
}

// Returns none if the budget runs out.
fn solve_within(rows: [Row], hours: HourSet, allowance: Int, edit budget: Budget) -> List<Picks>? {
  require allowance >= 0
  claim if result is some(picks) { picks.size == rows.size and spent(rows, picks) <= allowance }

  wanted = most_liters(rows)
  if wanted <= allowance { return List<Picks>.filled(rows.size, [2; hours_per_day]) }

  start = Greedy(rows, wanted, allowance)
  var picks = copy start.picks, found: List<Picks>? = none, searched = 0, next_turn = first_turn
  is_finished = search.improve(rows, hours, start.price, start.spare, edit picks, visits => {
    invariant if found is some(best) { best.size == rows.size and spent(rows, best) <= allowance }

    searched += visits
    budget.spend(visits)

    // The shortcuts' turn is as long as the whole search so far.
    if searched >= next_turn and budget.left >= searched {
      next_turn = turn_growth * searched
      budget.spend(searched)
      found = shortcut(rows, hours, start, allowance, turn: searched)
    }

    found is not none or budget.is_overdrawn()
  })

  if is_finished { picks } else { found }
}

// Gives each shortcut a turn. Returns picks that are as good as the search's, or none.
fn shortcut(rows: [Row], hours: HourSet, start: Greedy, allowance: Int, turn: Int) -> List<Picks>? {
  claim if result is some(picks) { picks.size == rows.size and spent(rows, picks) <= allowance }

  if turn >= least_table_effort * rows.size * hours.count()
      and remainders.solve(rows, hours, start, allowance, Budget(turn)) is some(picks) {
    return picks
  }

  large_first(Problem { rows, hours, allowance }, start, turn)
}

// Returns the picks, and the least allowance that would buy all the urgent relief. Of the picks
// with the most urgent relief, they have the most relief in all, and then use the least water.
pub fn solve_urgent_first(
  rows: [Row],
  urgencies: [Urgency],
  hours: HourSet,
  allowance: Int,
) -> (List<Picks>, Int) {
  require allowance >= 0, urgencies.size == rows.size
  claim result.0.size == rows.size and spent(rows, result.0) <= allowance
  claim result.1 == range_list(0, rows.size).sum(at => urgent.row_need(rows[at], urgencies[at]))
  claim if allowance >= result.1 {
    every at, row in rows {
      every hour: time.Hour {
        result.0[at][hour] >= urgent.enough(row, urgencies[at], hour)
      }
    }
  }

  parts = List.filled_by(rows.size, at => urgent.urgent_part(rows[at], urgencies[at]))
  need = most_liters(parts)
  prove every at, row in rows {
    row_liters(parts[at], [2; hours_per_day]) == urgent.row_need(row, urgencies[at])
  }

  if need <= allowance {
    highest = List<Picks>.filled(rows.size, [2; hours_per_day])
    return (top_up(rows, hours, urgent.at_most_enough(rows, urgencies, highest), allowance), need)
  }

  found = urgent.at_most_enough(rows, urgencies, solve(parts, hours, allowance))

  // Whatever the weight, picks that have the most urgent relief were ranked by the rest.
  heavier = urgent.weighted(rows, parts)
  proposed = solve(heavier, hours, allowance)
  prove every at, row in rows {
    row_liters(heavier[at], proposed[at]) == row_liters(row, proposed[at])
  }

  if totals(parts, proposed).relief == totals(parts, found).relief { return (proposed, need) }

  var greedy = Greedy(parts, need, allowance)
  greedy.picks = urgent.at_most_enough(rows, urgencies, greedy.picks)
  problem = Problem { rows, hours, allowance, aim: :urgent_first(urgencies, parts) }
  (settle_ties(problem, greedy, found), need)
}

// `found` has the most urgent relief, and `greedy` is the greedy pass for that.
fn settle_ties(problem: Problem, greedy: Greedy, found: [Picks]) -> List<Picks> {
  claim result.size == problem.rows.size and spent(problem.rows, result) <= problem.allowance

  var turn = first_turn
  loop {
    if ties.rivals(problem, greedy, found, Budget(turn)) is some(rivals) {
      return best_topped_up(problem, found, rivals)
    }

    if large_first(problem, greedy, turn) is some(picks) { return picks }
    turn *= turn_growth
  }
}

fn best_topped_up(problem: Problem, found: [Picks], rivals: [List<Picks>]) -> List<Picks> {
  claim result.size == problem.rows.size and spent(problem.rows, result) <= problem.allowance

  Problem { rows, hours, allowance, .. } = problem
  var best = top_up(rows, hours, found, allowance)
  for rival in rivals {
    picks = top_up(rows, hours, rival, allowance)
    (ours, theirs) = (totals(rows, best), totals(rows, picks))
    if (theirs.relief, -theirs.liters) > (ours.relief, -ours.liters) { best = picks }
  }

  best
}

// Spends what the picks leave of the allowance on the most relief, and lowers none of them.
fn top_up(rows: [Row], hours: HourSet, picks: [Picks], allowance: Int) -> List<Picks> {
  require picks.size == rows.size
  claim result.size == rows.size and spent(rows, result) <= allowance
  claim every at, each in picks {
    every hour: time.Hour { result[at][hour] >= each[hour] }
  }

  left = allowance - totals(rows, picks).liters
  if left < 0 { panic("the picks to top up are within the allowance") }

  upgrades = List.filled_by(rows.size, at => urgent.part_above(rows[at], picks[at]))
  more = solve(upgrades, hours, left)
  topped = List.filled_by(rows.size, at => urgent.raised(picks[at], more[at]))
  prove every at, row in rows {
    row_liters(row, topped[at]) == row_liters(row, picks[at]) + row_liters(upgrades[at], more[at])
  }

  topped
}

// Tries each hopeful way to fix the large rows' picks, and returns the best answer. `greedy` is the
// greedy pass for the leading relief. Returns none if no rows stand out, or their budget runs out.
pub fn large_first(problem: Problem, greedy: Greedy, turn: Int) -> List<Picks>? {
  claim if result is some(picks) {
    picks.size == problem.rows.size and spent(problem.rows, picks) <= problem.allowance
  }

  split = try large.find_split(problem.rows)
  var budget = Budget(turn * min(split.jump, max_jump) / jump_per_turn)

  // A first answer limits the regret that a better one can have.
  var best = try complete(problem, split, greedy.picks, edit budget)
  var best_rank = problem.rank(best)
  hopes = try split.hopes(problem, greedy, best_rank, edit budget)
  for hope in hopes.best_first {
    if hope.most < best_rank.leading { break }
    budget.spend(problem.rows.size * easy_search_effort)
    if budget.is_overdrawn() { return none }

    picks = try complete(problem, split, hopes.picks(hope, greedy), edit budget)
    rank = problem.rank(picks)
    if rank > best_rank { (best, best_rank) = (picks, rank) }
  }

  best
}

// Keeps the large rows' picks, and solves for the small rows with the water that those leave. With
// urgent relief that has no limit, and takes nothing from the budget.
fn complete(problem: Problem, split: Split, fixed: [Picks], edit budget: Budget) -> List<Picks>? {
  require fixed.size == split.rows.size
  claim if result is some(all) {
    all.size == split.rows.size and spent(split.rows, all) <= problem.allowance
  }

  left = problem.allowance - totals(split.large, fixed).liters
  rest = match problem.aim {
    :most_relief => try solve_within(split.small, problem.hours, left, edit budget)
    :urgent_first(urgencies, _) => solve_urgent_first(split.small, urgencies, problem.hours, left).0
  }

  split.join(fixed, rest)
}
