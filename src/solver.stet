// Solves a day's knapsack problem exactly, and decides which method runs when.
import time
import ./hours { HourSet, hours_per_day }
import ./knapsack { Greedy, Picks, Row, most_liters, row_liters, spent, totals }
import ./large { Split }
import ./remainders
import ./search
import ./ties
import ./urgent { Urgency }

// Of the picks with the most relief, these use the least water. Groups outside `hours` have only
// their free option.
pub fn solve(rows: [Row], hours: HourSet, allowance: Int) -> List<Picks> {
  require allowance >= 0
  claim result.size == rows.size and spent(rows, result) <= allowance

  var effort = Int.max_value()
  solve_within(rows, hours, allowance, edit effort) else panic("that much effort never runs out")
}

// Effort is counted in visits to a state, and never by the clock, so the input alone fixes the
// answer. The search finishes most days with less than this.
const usual_effort = 20_000

// Takes what it uses from `effort`, and returns none if that runs out.
fn solve_within(rows: [Row], hours: HourSet, allowance: Int, edit effort: Int) -> List<Picks>? {
  require allowance >= 0
  claim if result is some(picks) { picks.size == rows.size and spent(rows, picks) <= allowance }

  wanted = most_liters(rows)
  if wanted <= allowance { return List<Picks>.filled(rows.size, [2; hours_per_day]) }

  start = Greedy(rows, wanted, allowance)
  var picks = copy start.picks, found: List<Picks>? = none, searched = 0, next_turn = usual_effort
  is_finished = search.improve(rows, hours, start.price, start.spare, edit picks, visits => {
    invariant if found is some(best) { best.size == rows.size and spent(rows, best) <= allowance }

    searched += visits
    effort -= visits

    // It's hard to tell which way will be quickest, so a long search takes turns with the others.
    if searched >= next_turn and effort >= searched {
      next_turn = 4 * searched
      effort -= searched
      found = shortcut(rows, hours, start, allowance, searched)
    }

    found is not none or effort < 0
  })

  if is_finished { picks } else { found }
}

// Less than this for each group seldom buys a table of remainders that repays listing the moves.
const least_table_effort = 300

// Gives picks that are as good as the search's, or none.
fn shortcut(
  rows: [Row],
  hours: HourSet,
  start: Greedy,
  allowance: Int,
  effort: Int,
) -> List<Picks>? {
  claim if result is some(picks) { picks.size == rows.size and spent(rows, picks) <= allowance }

  if effort >= least_table_effort * rows.size * hours.count()
      and remainders.solve(rows, hours, start, allowance, effort) is some(picks) {
    return picks
  }

  large_first(rows, none, rows, hours, start, allowance, effort)
}

// Returns the picks, and the least allowance that would buy all the urgent relief. Of the picks
// with the most urgent relief, they have the most relief in all, and then use the least water.
pub fn solve_urgent_first(
  rows: [Row],
  urgencies: [Urgency],
  hours: HourSet,
  allowance: Int,
) -> (List<Picks>, Int) {
  require allowance >= 0, urgencies.size == rows.size
  claim result.0.size == rows.size and spent(rows, result.0) <= allowance
  claim result.1 == range_list(0, rows.size).sum(at => urgent.row_need(rows[at], urgencies[at]))
  claim if allowance >= result.1 {
    every at, row in rows {
      every hour: time.Hour {
        result.0[at][hour] >= urgent.enough(row, urgencies[at], hour)
      }
    }
  }

  parts = List.filled_by(rows.size, at => urgent.urgent_part(rows[at], urgencies[at]))
  need = most_liters(parts)
  prove every at, row in rows {
    row_liters(parts[at], [2; hours_per_day]) == urgent.row_need(row, urgencies[at])
  }

  if need <= allowance {
    highest = List<Picks>.filled(rows.size, [2; hours_per_day])
    return (top_up(rows, hours, urgent.at_most_enough(rows, urgencies, highest), allowance), need)
  }

  found = urgent.at_most_enough(rows, urgencies, solve(parts, hours, allowance))

  // Whatever the weight, picks that have the most urgent relief were ranked by the rest.
  heavier = urgent.weighted(rows, parts)
  proposed = solve(heavier, hours, allowance)
  prove every at, row in rows {
    row_liters(heavier[at], proposed[at]) == row_liters(row, proposed[at])
  }

  if totals(parts, proposed).relief == totals(parts, found).relief { return (proposed, need) }

  var greedy = Greedy(parts, need, allowance), effort = usual_effort
  greedy.picks = urgent.at_most_enough(rows, urgencies, greedy.picks)
  loop {
    if ties.rivals(rows, parts, hours, greedy, found, effort) is some(rivals) {
      return (best_topped_up(rows, hours, found, rivals, allowance), need)
    }

    split = large_first(rows, urgencies, parts, hours, greedy, allowance, effort)
    if split is some(picks) { return (picks, need) }
    effort *= 4
  }
}

fn best_topped_up(
  rows: [Row],
  hours: HourSet,
  found: [Picks],
  rivals: [List<Picks>],
  allowance: Int,
) -> List<Picks> {
  claim result.size == rows.size and spent(rows, result) <= allowance

  var best = top_up(rows, hours, found, allowance)
  for rival in rivals {
    picks = top_up(rows, hours, rival, allowance)
    (ours, theirs) = (totals(rows, best), totals(rows, picks))
    if (theirs.relief, -theirs.liters) > (ours.relief, -ours.liters) { best = picks }
  }

  best
}

// Spends what the picks leave of the allowance on the most relief, and lowers none of them.
fn top_up(rows: [Row], hours: HourSet, picks: [Picks], allowance: Int) -> List<Picks> {
  require picks.size == rows.size
  claim result.size == rows.size and spent(rows, result) <= allowance
  claim every at, each in picks {
    every hour: time.Hour { result[at][hour] >= each[hour] }
  }

  left = allowance - totals(rows, picks).liters
  if left < 0 { panic("the picks to top up are within the allowance") }

  upgrades = List.filled_by(rows.size, at => urgent.part_above(rows[at], picks[at]))
  more = solve(upgrades, hours, left)
  topped = List.filled_by(rows.size, at => urgent.raised(picks[at], more[at]))
  prove every at, row in rows {
    row_liters(row, topped[at]) == row_liters(row, picks[at]) + row_liters(upgrades[at], more[at])
  }

  topped
}

// The effort of an easy search, for each row.
const search_effort = 200

// Does as well as `solve_urgent_first`, or as `solve` if there are no urgencies. `leading` has
// the rows' urgent parts, or else the whole rows, and `greedy` is its greedy pass. Returns none if
// no rows stand out, or once it has used a few times `effort`.
pub fn large_first(
  rows: [Row],
  urgencies: [Urgency]?,
  leading: [Row],
  hours: HourSet,
  greedy: Greedy,
  allowance: Int,
  effort: Int,
) -> List<Picks>? {
  require leading.size == rows.size
  claim if result is some(picks) { picks.size == rows.size and spent(rows, picks) <= allowance }

  split = try large.find_split(rows)

  // The more they stand out, the likelier this is to repay its effort.
  var effort_left = effort * min(split.jump, 32) / 4

  // A first answer limits the regret that a better one can have.
  var best = try complete(split, greedy.picks, urgencies, hours, allowance, edit effort_left)
  var best_rank = rank(rows, leading, best)
  hopes = try split.hopes(leading, greedy, allowance, best_rank.0, edit effort_left)
  for hope in hopes.best_first {
    if hope.most < best_rank.0 { break }
    effort_left -= rows.size * search_effort
    if effort_left < 0 { return none }

    fixed = hopes.picks(hope, greedy)
    picks = try complete(split, fixed, urgencies, hours, allowance, edit effort_left)
    ranked = rank(rows, leading, picks)
    if ranked > best_rank { (best, best_rank) = (picks, ranked) }
  }

  best
}

fn rank(rows: [Row], leading: [Row], picks: [Picks]) -> (i128, i128, Int) {
  whole = totals(rows, picks)
  (totals(leading, picks).relief, whole.relief, -whole.liters)
}

// Keeps the large rows' picks, and gives the small rows the water that those leave.
fn complete(
  split: Split,
  fixed: [Picks],
  urgencies: [Urgency]?,
  hours: HourSet,
  allowance: Int,
  edit effort: Int,
) -> List<Picks>? {
  require fixed.size == split.rows.size
  claim if result is some(all) {
    all.size == split.rows.size and spent(split.rows, all) <= allowance
  }

  left = allowance - totals(split.large, fixed).liters
  rest = if urgencies is some(each) {
    solve_urgent_first(split.small, each, hours, left).0
  } else {
    try solve_within(split.small, hours, left, edit effort)
  }

  split.join(fixed, rest)
}
