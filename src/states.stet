// Lists of the sets of moves that the search still has a use for. Each list rises in both liters
// and relief. These loops are the search's hot ones, and their choices are as good as random, so
// they're written without branches.

// A set of moves, as the number of the last one and the link that has the rest. Number 0 is no
// move, and link 0 is the empty set.
pub data Trail { last: u32 = 0, earlier: u32 = 0 }

// A set of moves, with the liters and relief that they add to the greedy picks. It may be over the
// allowance, since another move can give water back. Its regret is only used to drop it, so a float
// will do, and the limits that it's compared with leave a margin for rounding.
pub data State { liters: Int = 0, relief: Int = 0, regret: F64 = 0.0, trail: Trail = Trail {} }

// The least regret of the moves that are still to come and go one way, and the least for a liter.
pub data Cheapest { each: F64 = 1e30, per_liter: F64 = 1e30 }

// What a state needs if it's to lead to a better answer. Below `min_liters` it has to take more
// water or leave some unused, and above `max_liters` it has to give some back.
pub data Prospects {
  max_regret: F64,
  max_loss: F64,
  min_liters: Int,
  max_liters: Int,
  unused_liter: F64,
  taking: Cheapest,
  giving: Cheapest,
}

inline fn smaller(a: F64, b: F64) -> F64 {
  if a < b { a } else { b }
}

inline fn larger(a: F64, b: F64) -> F64 {
  if a > b { a } else { b }
}

pub simd fn keep_promising(edit states: List<State>, prospects: Prospects) {
  Prospects { max_regret, max_loss, min_liters, max_liters, unused_liter, taking, giving } =
    prospects
  var kept: Size = 0
  edit items = states[..]
  for at in 0..items.size {
    state = items[at]
    (short, over) = (F64(min_liters - state.liters), F64(state.liters - max_liters))
    filling = smaller(short * unused_liter, larger(taking.each, short * taking.per_liter))
    emptying = smaller(over * 1e30, larger(giving.each, over * giving.per_liter))
    items[kept] = state
    kept += Int(
      (state.regret <= max_regret) & (state.regret + larger(filling, emptying) <= max_loss)
    )
  }

  states.truncate(kept)
}

// Moves each state's last move into a link, so that it has room for another.
pub fn link(edit states: [State], edit links: List<Trail>) {
  var count = links.size
  links.grow_by(states.size, Trail {})
  for edit state in states {
    trail = state.trail
    links[count] = trail
    state.trail = Trail { earlier: if trail.last == 0 { trail.earlier } else { u32(count) } }
    count += Int(trail.last != 0)
  }

  links.truncate(count)
}

pub fn add_step(sources: [State], step: State, max_regret: F64, edit moved: List<State>) {
  moved.grow_to(sources.size, State {})
  var count: Size = 0
  for source in sources {
    total = source.regret + step.regret
    moved[count] = State {
      liters: source.liters + step.liters,
      relief: source.relief + step.relief,
      regret: total,
      trail: Trail { last: step.trail.last, earlier: source.trail.earlier },
    }

    count += Int(total <= max_regret)
  }

  moved.truncate(count)
}

// Leaves out any state that uses as much water as another for no more relief. In a tie, the one in
// `kept` stays.
pub fn merge(kept: [State], moved: [State], edit merged: List<State>) {
  merged.grow_to(kept.size + moved.size, State {})
  var a: Size = 0, b: Size = 0, count: Size = 0, most_relief = Int.min_value()
  while a < kept.size and b < moved.size {
    is_kept = (kept[a].liters < moved[b].liters)
      | ((kept[a].liters == moved[b].liters) & (kept[a].relief >= moved[b].relief))
    state = if is_kept { kept[a] } else { moved[b] }
    merged[count] = state
    count += Int(state.relief > most_relief)
    most_relief = max(most_relief, state.relief)
    a += Int(is_kept)
    b += Int(not is_kept)
  }

  for state in if a < kept.size { kept[a..] } else { moved[b..] } {
    merged[count] = state
    count += Int(state.relief > most_relief)
  }

  merged.truncate(count)
}
