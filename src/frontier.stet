// Lists the sets of some moves that no other set beats, where search.stet finds only the best. One
// set beats another if it uses no more water, and gives more urgent relief, or as much of that and
// no less in all. The moves are combined one group at a time, in a list of states.
import time
import ./candidates { each_move, regret }
import ./knapsack { Move, Pick, Picks, Row }
import ./states { Trail }

// A move away from the greedy picks, with the part of its relief that's urgent.
pub type Step { move: Move, urgent: Int }

// A set of steps, with what they add to the greedy picks. `link` leads to its last step.
pub data State { liters: Int = 0, urgent: Int = 0, relief: Int = 0, link: u32 = 0 }

// Which states are wanted. The price and the regret are those of urgent relief.
pub data Goal { price: Move, min_liters: Int, max_liters: Int, max_regret: i128 }

pub type Frontier { steps: List<Step>, links: List<Trail>, pub readonly states: List<State> }

pub fn Frontier.picks(self, state: State, greedy_picks: [Picks]) -> List<Picks> {
  var picks = copy greedy_picks, trail = @links[Int(state.link)]
  while trail.last != 0 {
    move = @steps[Int(trail.last) - 1].move
    picks[move.row][move.hour] = move.pick
    trail = @links[Int(trail.earlier)]
  }

  picks
}

inline fn Goal.can_afford(self, liters: Int, urgent: Int) -> Bool {
  regret(@price, liters, urgent) <= @max_regret
}

// Adds those of one group's steps that the goal can afford.
pub fn add_steps(
  rows: [Row],
  urgent: [Row],
  row: Size,
  hour: time.Hour,
  from: Pick,
  goal: Goal,
  edit steps: List<Step>,
) {
  each_move(rows, row, hour, from, move => {
    step = Step { move, urgent: Move(urgent, row, hour, from, move.pick).relief }
    if goal.can_afford(move.liters, step.urgent) { steps.push(step) }
  })
}

// The most that some steps can do between them.
type Reach { giving: Int = 0, taking: Int = 0 }

// Returns the reach of the steps from each position on, and lastly that of no steps.
fn reaches(steps: [Step]) -> List<Reach> {
  var all = List.filled(steps.size + 1, Reach {})
  for at, step in reverse steps {
    later = all[at + 1]
    all[at] = Reach {
      giving: later.giving + max(-step.move.liters, 0),
      taking: later.taking + max(step.move.liters, 0),
    }
  }

  all
}

inline fn Goal.is_in_reach(self, state: State, reach: Reach) -> Bool {
  state.liters - reach.giving <= @max_liters and state.liters + reach.taking >= @min_liters
}

// A group's steps have to be next to each other. Returns none if the effort runs out.
pub fn find(take steps: List<Step>, goal: Goal, edit effort: Int) -> Frontier? {
  reach = reaches(steps)
  var links: List<Trail> = [Trail {}]
  var kept: List<State> = [State {}], sources = List<State>(), merged = List<State>()
  for at, step in steps {
    // A group takes one step at most, so both of its steps start from the same states.
    if at == 0 or not steps[at - 1].move.shares_group(step.move) {
      kept.retain(state => goal.is_in_reach(state, reach[at]))
      sources.clear()
      sources.extend(kept)
    }

    effort -= kept.size
    if effort < 0 { return none }

    merge_step(kept, sources, step, u32(at + 1), goal, edit links, edit merged)
    swap(edit kept, edit merged)
  }

  Frontier { steps, links, states: kept.filter(state => goal.is_in_reach(state, Reach {})) }
}

// Fills `merged` with `kept` and the states that the step makes from `sources`, from the least
// water up. It leaves out any that does no better than one before it.
fn merge_step(
  kept: [State],
  sources: [State],
  step: Step,
  number: u32,
  goal: Goal,
  edit links: List<Trail>,
  edit merged: List<State>,
) {
  merged.clear()
  var at: Size = 0
  for source in sources {
    moved = State {
      liters: source.liters + step.move.liters,
      urgent: source.urgent + step.urgent,
      relief: source.relief + step.move.relief,
      link: u32(links.size),
    }

    if not goal.can_afford(moved.liters, moved.urgent) { continue }
    while at < kept.size and kept[at].comes_before(moved) {
      if kept[at].beats_all(merged) { merged.push(kept[at]) }
      at += 1
    }

    if moved.beats_all(merged) {
      merged.push(moved)
      links.push(Trail { last: number, earlier: source.link })
    }
  }

  for state in kept[at..] {
    if state.beats_all(merged) { merged.push(state) }
  }
}

inline fn State.comes_before(self, other: State) -> Bool {
  (@liters, -@urgent, -@relief) <= (other.liters, -other.urgent, -other.relief)
}

inline fn State.beats_all(self, merged: [State]) -> Bool {
  best = merged.last() else return true
  (@urgent, @relief) > (best.urgent, best.relief)
}
