// Solves a day's knapsack problem exactly, and decides which method runs when.
import time
import ./hours { HourSet, hours_per_day }
import ./knapsack { Greedy, Picks, Row, most_liters, row_liters, spent, totals }
import ./large { Split }
import ./problem { Problem }
import ./remainders
import ./search
import ./ties
import ./urgent { Urgency }

// Of the picks with the most relief, these use the least water. Groups outside `hours` have only
// their free option.
pub fn solve(rows: [Row], hours: HourSet, allowance: Int) -> List<Picks> {
  require allowance >= 0
  claim result.size == rows.size and spent(rows, result) <= allowance

  var effort = Int.max_value()
  solve_within(rows, hours, allowance, edit effort) else panic("that much effort never runs out")
}

// Effort is counted in visits to a state, and never by the clock, so the input alone fixes the
// answer. The search finishes most days with less than this.
const usual_effort = 20_000

// Takes what it uses from `effort`, and returns none if that runs out.
fn solve_within(rows: [Row], hours: HourSet, allowance: Int, edit effort: Int) -> List<Picks>? {
  require allowance >= 0
  claim if result is some(picks) { picks.size == rows.size and spent(rows, picks) <= allowance }

  wanted = most_liters(rows)
  if wanted <= allowance { return List<Picks>.filled(rows.size, [2; hours_per_day]) }

  start = Greedy(rows, wanted, allowance)
  var picks = copy start.picks, found: List<Picks>? = none, searched = 0, next_turn = usual_effort
  is_finished = search.improve(rows, hours, start.price, start.spare, edit picks, visits => {
    invariant if found is some(best) { best.size == rows.size and spent(rows, best) <= allowance }

    searched += visits
    effort -= visits

    // It's hard to tell which way will be quickest, so a long search takes turns with the others.
    if searched >= next_turn and effort >= searched {
      next_turn = 4 * searched
      effort -= searched
      found = shortcut(rows, hours, start, allowance, searched)
    }

    found is not none or effort < 0
  })

  if is_finished { picks } else { found }
}

// Less than this for each group seldom buys a table of remainders that repays listing the moves.
const least_table_effort = 300

// Gives picks that are as good as the search's, or none.
fn shortcut(
  rows: [Row],
  hours: HourSet,
  start: Greedy,
  allowance: Int,
  effort: Int,
) -> List<Picks>? {
  claim if result is some(picks) { picks.size == rows.size and spent(rows, picks) <= allowance }

  if effort >= least_table_effort * rows.size * hours.count()
      and remainders.solve(rows, hours, start, allowance, effort) is some(picks) {
    return picks
  }

  large_first(Problem { rows, hours, allowance }, start, effort)
}

// Returns the picks, and the least allowance that would buy all the urgent relief. Of the picks
// with the most urgent relief, they have the most relief in all, and then use the least water.
pub fn solve_urgent_first(
  rows: [Row],
  urgencies: [Urgency],
  hours: HourSet,
  allowance: Int,
) -> (List<Picks>, Int) {
  require allowance >= 0, urgencies.size == rows.size
  claim result.0.size == rows.size and spent(rows, result.0) <= allowance
  claim result.1 == range_list(0, rows.size).sum(at => urgent.row_need(rows[at], urgencies[at]))
  claim if allowance >= result.1 {
    every at, row in rows {
      every hour: time.Hour {
        result.0[at][hour] >= urgent.enough(row, urgencies[at], hour)
      }
    }
  }

  parts = List.filled_by(rows.size, at => urgent.urgent_part(rows[at], urgencies[at]))
  need = most_liters(parts)
  prove every at, row in rows {
    row_liters(parts[at], [2; hours_per_day]) == urgent.row_need(row, urgencies[at])
  }

  if need <= allowance {
    highest = List<Picks>.filled(rows.size, [2; hours_per_day])
    return (top_up(rows, hours, urgent.at_most_enough(rows, urgencies, highest), allowance), need)
  }

  found = urgent.at_most_enough(rows, urgencies, solve(parts, hours, allowance))

  // Whatever the weight, picks that have the most urgent relief were ranked by the rest.
  heavier = urgent.weighted(rows, parts)
  proposed = solve(heavier, hours, allowance)
  prove every at, row in rows {
    row_liters(heavier[at], proposed[at]) == row_liters(row, proposed[at])
  }

  if totals(parts, proposed).relief == totals(parts, found).relief { return (proposed, need) }

  var greedy = Greedy(parts, need, allowance)
  greedy.picks = urgent.at_most_enough(rows, urgencies, greedy.picks)
  problem = Problem { rows, hours, allowance, aim: :urgent_first(urgencies, parts) }
  (settle_ties(problem, greedy, found), need)
}

// `found` has the most urgent relief, and `greedy` is the greedy pass for that.
fn settle_ties(problem: Problem, greedy: Greedy, found: [Picks]) -> List<Picks> {
  claim result.size == problem.rows.size and spent(problem.rows, result) <= problem.allowance

  var effort = usual_effort
  loop {
    if ties.rivals(problem, greedy, found, effort) is some(rivals) {
      return best_topped_up(problem, found, rivals)
    }

    if large_first(problem, greedy, effort) is some(picks) { return picks }
    effort *= 4
  }
}

fn best_topped_up(problem: Problem, found: [Picks], rivals: [List<Picks>]) -> List<Picks> {
  claim result.size == problem.rows.size and spent(problem.rows, result) <= problem.allowance

  Problem { rows, hours, allowance, .. } = problem
  var best = top_up(rows, hours, found, allowance)
  for rival in rivals {
    picks = top_up(rows, hours, rival, allowance)
    (ours, theirs) = (totals(rows, best), totals(rows, picks))
    if (theirs.relief, -theirs.liters) > (ours.relief, -ours.liters) { best = picks }
  }

  best
}

// Spends what the picks leave of the allowance on the most relief, and lowers none of them.
fn top_up(rows: [Row], hours: HourSet, picks: [Picks], allowance: Int) -> List<Picks> {
  require picks.size == rows.size
  claim result.size == rows.size and spent(rows, result) <= allowance
  claim every at, each in picks {
    every hour: time.Hour { result[at][hour] >= each[hour] }
  }

  left = allowance - totals(rows, picks).liters
  if left < 0 { panic("the picks to top up are within the allowance") }

  upgrades = List.filled_by(rows.size, at => urgent.part_above(rows[at], picks[at]))
  more = solve(upgrades, hours, left)
  topped = List.filled_by(rows.size, at => urgent.raised(picks[at], more[at]))
  prove every at, row in rows {
    row_liters(row, topped[at]) == row_liters(row, picks[at]) + row_liters(upgrades[at], more[at])
  }

  topped
}

// The effort of an easy search, for each row.
const search_effort = 200

// Tries each hopeful way to fix the large rows' picks, and returns the best answer. `greedy` is the
// greedy pass for the leading relief. Returns none if no rows stand out, or once it has used a few
// times `effort`.
pub fn large_first(problem: Problem, greedy: Greedy, effort: Int) -> List<Picks>? {
  claim if result is some(picks) {
    picks.size == problem.rows.size and spent(problem.rows, picks) <= problem.allowance
  }

  split = try large.find_split(problem.rows)

  // The more they stand out, the likelier this is to repay its effort.
  var effort_left = effort * min(split.jump, 32) / 4

  // A first answer limits the regret that a better one can have.
  var best = try complete(problem, split, greedy.picks, edit effort_left)
  var best_rank = problem.rank(best)
  hopes = try split.hopes(problem, greedy, best_rank, edit effort_left)
  for hope in hopes.best_first {
    if hope.most < best_rank.leading { break }
    effort_left -= problem.rows.size * search_effort
    if effort_left < 0 { return none }

    picks = try complete(problem, split, hopes.picks(hope, greedy), edit effort_left)
    rank = problem.rank(picks)
    if rank > best_rank { (best, best_rank) = (picks, rank) }
  }

  best
}

// Keeps the large rows' picks, and solves for the small rows with the water that those leave.
fn complete(problem: Problem, split: Split, fixed: [Picks], edit effort: Int) -> List<Picks>? {
  require fixed.size == split.rows.size
  claim if result is some(all) {
    all.size == split.rows.size and spent(split.rows, all) <= problem.allowance
  }

  left = problem.allowance - totals(split.large, fixed).liters
  rest = match problem.aim {
    :most_relief => try solve_within(split.small, problem.hours, left, edit effort)
    :urgent_first(urgencies, _) => solve_urgent_first(split.small, urgencies, problem.hours, left).0
  }

  split.join(fixed, rest)
}
