// Finds the picks that tie for the most urgent relief, so that ordinary relief can settle the tie.
//
// Knowing that most fixes the regret that such picks can have, and usually few groups have a move
// with so little. Their moves are combined one group at a time, in a list of states.
import ./candidates { Candidates, each_move, regret }
import ./hours { HourSet }
import ./knapsack { Greedy, Move, Picks, Row }
import ./states { Trail }

// A move away from the greedy picks, with the part of its relief that's urgent.
type Step { move: Move, urgent: Int }

// A set of steps, with what they add to the greedy picks. `link` leads to its last step.
type State { liters: Int = 0, urgent: Int = 0, relief: Int = 0, link: u32 = 0 }

// What a state has to add if it's to tie. None does that for less than `min_liters`.
type Goal { price: Move, urgent: Int, min_liters: Int, max_liters: Int, max_regret: i128 }

// `urgent` has the urgent part of each row, and `greedy` is its greedy pass. `found` gives its most
// relief for the least water. Any picks that give as much are matched by topping up one of these.
pub fn rivals(
  rows: [Row],
  urgent: [Row],
  hours: HourSet,
  greedy: Greedy,
  found: [Picks],
) -> List<List<Picks>> {
  (start, end) = (knapsack.totals(urgent, greedy.picks), knapsack.totals(urgent, found))
  added = Int(end.relief - start.relief)
  goal = Goal {
    price: greedy.price,
    urgent: added,
    min_liters: end.liters - start.liters,
    max_liters: greedy.spare,
    max_regret: regret(greedy.price, greedy.spare, added),
  }

  steps = affordable_steps(rows, urgent, hours, greedy.picks, goal)
  var links: List<Trail> = [Trail {}]
  states_at_goal(steps, goal, edit links).map(state => {
    var picks = copy greedy.picks, trail = links[Int(state.link)]
    while trail.last != 0 {
      move = steps[Int(trail.last) - 1].move
      picks[move.row][move.hour] = move.pick
      trail = links[Int(trail.earlier)]
    }

    picks
  })
}

inline fn Goal.can_afford(self, liters: Int, urgent: Int) -> Bool {
  regret(@price, liters, urgent) <= @max_regret
}

// Lists the steps of each group whose urgent relief might differ from its greedy pick's. Those with
// the most regret come first, since few of them combine, and so the list of states stays short.
fn affordable_steps(
  rows: [Row],
  urgent: [Row],
  hours: HourSet,
  picks: [Picks],
  goal: Goal,
) -> List<Step> {
  require picks.size == urgent.size

  var queue = Candidates(urgent, picks, hours, goal.price), steps = List<Step>()
  queue.list_up_to(goal.max_regret)
  for at, candidate in reverse queue.listed {
    if at > 0 and queue.listed[at - 1].move.shares_group(candidate.move) { continue }

    Move { row, hour, .. } = candidate.move
    each_move(rows, row, hour, picks[row][hour], move => {
      step = Step { move, urgent: Move(urgent, row, hour, picks[row][hour], move.pick).relief }
      if goal.can_afford(move.liters, step.urgent) { steps.push(step) }
    })
  }

  steps
}

// The most that some steps can do between them.
type Reach { giving: Int = 0, taking: Int = 0 }

// Returns the reach of the steps from each position on, and lastly that of no steps.
fn reaches(steps: [Step]) -> List<Reach> {
  var all = List.filled(steps.size + 1, Reach {})
  for at, step in reverse steps {
    later = all[at + 1]
    all[at] = Reach {
      giving: later.giving + max(-step.move.liters, 0),
      taking: later.taking + max(step.move.liters, 0),
    }
  }

  all
}

inline fn Goal.is_in_reach(self, state: State, reach: Reach) -> Bool {
  state.liters - reach.giving <= @max_liters and state.liters + reach.taking >= @min_liters
}

fn states_at_goal(steps: [Step], goal: Goal, edit links: List<Trail>) -> List<State> {
  reach = reaches(steps)
  var kept: List<State> = [State {}], sources = List<State>(), merged = List<State>()
  for at, step in steps {
    // A group takes one step at most, so both of its steps start from the same states.
    if at == 0 or not steps[at - 1].move.shares_group(step.move) {
      kept.retain(state => goal.is_in_reach(state, reach[at]))
      sources.clear()
      sources.extend(kept)
    }

    merge_step(kept, sources, step, u32(at + 1), goal, edit links, edit merged)
    swap(edit kept, edit merged)
  }

  kept.filter(state => state.urgent == goal.urgent and goal.is_in_reach(state, Reach {}))
}

// Fills `merged` with `kept` and the states that the step makes from `sources`, from the least
// water up. It leaves out any that does no better than one before it.
fn merge_step(
  kept: [State],
  sources: [State],
  step: Step,
  number: u32,
  goal: Goal,
  edit links: List<Trail>,
  edit merged: List<State>,
) {
  merged.clear()
  var at: Size = 0
  for source in sources {
    moved = State {
      liters: source.liters + step.move.liters,
      urgent: source.urgent + step.urgent,
      relief: source.relief + step.move.relief,
      link: u32(links.size),
    }

    if not goal.can_afford(moved.liters, moved.urgent) { continue }
    while at < kept.size and kept[at].comes_before(moved) {
      if kept[at].beats_all(merged) { merged.push(kept[at]) }
      at += 1
    }

    if moved.beats_all(merged) {
      merged.push(moved)
      links.push(Trail { last: number, earlier: source.link })
    }
  }

  for state in kept[at..] {
    if state.beats_all(merged) { merged.push(state) }
  }
}

inline fn State.comes_before(self, other: State) -> Bool {
  (@liters, -@urgent, -@relief) <= (other.liters, -other.urgent, -other.relief)
}

inline fn State.beats_all(self, merged: [State]) -> Bool {
  best = merged.last() else return true
  (@urgent, @relief) > (best.urgent, best.relief)
}
