// Lists the ways to change the greedy picks that no other way beats, where search.stet finds only
// the best. One way beats another if it uses no more water, and gives more leading relief, or as
// much of that and no less in all. The changes are combined one group at a time.
import time
import ./budget { Budget }
import ./candidates { each_move, regret }
import ./knapsack { Move, Pick, Picks }
import ./problem { Problem }
import ./states { Trail }

// A move away from the greedy picks, with the leading part of its relief.
pub type Change { move: Move, leading: Int }

// A set of changes, with what they add to the greedy picks. `link` leads to its last change.
pub data Way { liters: Int = 0, leading: Int = 0, relief: Int = 0, link: u32 = 0 }

// Which ways are wanted. The price and the regret are those of leading relief.
pub data Goal { price: Move, min_liters: Int, max_liters: Int, max_regret: i128 }

pub type Frontier { changes: List<Change>, links: List<Trail>, pub readonly ways: List<Way> }

pub fn Frontier.picks(self, way: Way, greedy_picks: [Picks]) -> List<Picks> {
  var picks = copy greedy_picks, trail = @links[Int(way.link)]
  while trail.last != 0 {
    move = @changes[Int(trail.last) - 1].move
    picks[move.row][move.hour] = move.pick
    trail = @links[Int(trail.earlier)]
  }

  picks
}

inline fn Goal.can_afford(self, liters: Int, leading: Int) -> Bool {
  regret(@price, liters, leading) <= @max_regret
}

// Adds those of one group's changes that the goal can afford.
pub fn add_changes(
  problem: Problem,
  row: Size,
  hour: time.Hour,
  from: Pick,
  goal: Goal,
  edit changes: List<Change>,
) {
  leading_rows = problem.leading_rows()
  each_move(problem.rows, row, hour, from, move => {
    change = Change { move, leading: Move(leading_rows, row, hour, from, move.pick).relief }
    if goal.can_afford(move.liters, change.leading) { changes.push(change) }
  })
}

// The most that some changes can do between them.
type Reach { giving: Int = 0, taking: Int = 0 }

// Returns the reach of the changes from each position on, and lastly that of no changes.
fn reaches(changes: [Change]) -> List<Reach> {
  var all = List.filled(changes.size + 1, Reach {})
  for at, change in reverse changes {
    later = all[at + 1]
    all[at] = Reach {
      giving: later.giving + max(-change.move.liters, 0),
      taking: later.taking + max(change.move.liters, 0),
    }
  }

  all
}

inline fn Goal.is_in_reach(self, way: Way, reach: Reach) -> Bool {
  way.liters - reach.giving <= @max_liters and way.liters + reach.taking >= @min_liters
}

// A group's changes have to be next to each other. Returns none if the budget runs out.
pub fn find(take changes: List<Change>, goal: Goal, edit budget: Budget) -> Frontier? {
  reach = reaches(changes)
  var links: List<Trail> = [Trail {}]
  var kept: List<Way> = [Way {}], sources = List<Way>(), merged = List<Way>()
  for at, change in changes {
    // A group makes one change at most, so both of its changes start from the same ways.
    if at == 0 or not changes[at - 1].move.shares_group(change.move) {
      kept.retain(way => goal.is_in_reach(way, reach[at]))
      sources.clear()
      sources.extend(kept)
    }

    budget.spend(kept.size)
    if budget.is_overdrawn() { return none }

    merge_change(kept, sources, change, u32(at + 1), goal, edit links, edit merged)
    swap(edit kept, edit merged)
  }

  Frontier { changes, links, ways: kept.filter(way => goal.is_in_reach(way, Reach {})) }
}

// Fills `merged` with `kept` and the ways that the change makes from `sources`, from the least
// water up. It leaves out any that does no better than one before it.
fn merge_change(
  kept: [Way],
  sources: [Way],
  change: Change,
  number: u32,
  goal: Goal,
  edit links: List<Trail>,
  edit merged: List<Way>,
) {
  merged.clear()
  var at: Size = 0
  for source in sources {
    moved = Way {
      liters: source.liters + change.move.liters,
      leading: source.leading + change.leading,
      relief: source.relief + change.move.relief,
      link: u32(links.size),
    }

    if not goal.can_afford(moved.liters, moved.leading) { continue }
    while at < kept.size and kept[at].comes_before(moved) {
      if kept[at].beats_all(merged) { merged.push(kept[at]) }
      at += 1
    }

    if moved.beats_all(merged) {
      merged.push(moved)
      links.push(Trail { last: number, earlier: source.link })
    }
  }

  for way in kept[at..] {
    if way.beats_all(merged) { merged.push(way) }
  }
}

inline fn Way.comes_before(self, other: Way) -> Bool {
  (@liters, -@leading, -@relief) <= (other.liters, -other.leading, -other.relief)
}

inline fn Way.beats_all(self, merged: [Way]) -> Bool {
  best = merged.last() else return true
  (@leading, @relief) > (best.leading, best.relief)
}
