// Lists of the sets of moves that the search still has a use for. Each list rises in both liters
// and relief. These loops are the search's hot ones, and their choices are as good as random, so
// they're written without branches.

// A set of moves, as the number of the last one and the link that has the rest. Number 0 is no
// move, and link 0 is the empty set.
pub data Trail { last: u32 = 0, earlier: u32 = 0 }

// A set of moves, with the liters and relief that they add to the greedy picks. It may be over the
// allowance, since another move can give water back. Its regret is only used to drop it, so a float
// will do, and the limits that it's compared with leave a margin for rounding.
pub data State { liters: Int = 0, relief: Int = 0, regret: F64 = 0.0, trail: Trail = Trail {} }

// The least regret of the moves that are still to come and go one way, and the least for a liter.
pub data Cheapest { each: F64 = 1e30, per_liter: F64 = 1e30 }

// What a state needs if it's to lead to a better answer. Below `min_liters` it has to take more
// water or leave some unused, and above `max_liters` it has to give some back.
pub data Prospects {
  max_regret: F64,
  max_loss: F64,
  min_liters: Int,
  max_liters: Int,
  unused_liter: F64,
  taking: Cheapest,
  giving: Cheapest,
}

pub inline fn smaller(a: F64, b: F64) -> F64 {
  if a < b { a } else { b }
}

inline fn larger(a: F64, b: F64) -> F64 {
  if a > b { a } else { b }
}

// This has room for more states than it holds, so that a loop can store one before it knows
// whether to keep it.
pub type States { room: List<State> = [], pub readonly size: Size = 0 } where size <= room.size

pub fn States.new() -> States { States {} }

pub inline fn States.items(self) -> [State] { @room[..@size] }

// Leaves only the state with no moves.
pub fn States.restart(edit self) {
  @refill(1, (edit room) => {
    room[0] = State {}
    1
  })
}

pub fn States.copy_of(edit self, other: States) {
  @refill(other.size, (edit room) => {
    room.copy_from(other.items())
    room.size
  })
}

inline fn States.refill(edit self, most: Size, fill: fn(edit [State]) -> Size) {
  if @room.size < most { @room.grow_to(most + 16, State {}) }
  @size = fill(edit @room[..most])
}

pub fn States.keep_promising(edit self, prospects: Prospects) {
  Prospects { max_regret, max_loss, min_liters, max_liters, unused_liter, taking, giving } =
    prospects
  edit items = @room[..@size]
  var at: Size = 0, kept: Size = 0
  while at < items.size and items[at].liters < min_liters {
    short = F64(min_liters - items[at].liters)
    filling = smaller(short * unused_liter, larger(taking.each, short * taking.per_liter))
    keep_if_within(edit items, at, edit kept, smaller(max_regret, max_loss - filling))
    at += 1
  }

  while at < items.size and items[at].liters <= max_liters {
    keep_if_within(edit items, at, edit kept, max_regret)
    at += 1
  }

  while at < items.size {
    emptying = larger(giving.each, F64(items[at].liters - max_liters) * giving.per_liter)
    keep_if_within(edit items, at, edit kept, smaller(max_regret, max_loss - emptying))
    at += 1
  }

  @size = kept
}

inline fn keep_if_within(edit items: [State], at: Size, edit kept: Size, max_regret: F64) {
  is_kept = items[at].regret <= max_regret
  items.copy_items(at, kept, 1)
  kept += Int(is_kept)
}

pub fn States.keep_within(edit self, max_regret: F64) {
  edit items = @room[..@size]
  var kept: Size = 0
  for at in 0..items.size { keep_if_within(edit items, at, edit kept, max_regret) }
  @size = kept
}

// Fills this with the states that one more move makes from the sources, if they can afford it.
pub fn States.take_step(edit self, sources: States, step: State, max_regret: F64) {
  @refill(sources.size, (edit room) => {
    var count: Size = 0
    for source in sources.items() {
      total = source.regret + step.regret
      room[count] = State {
        liters: source.liters + step.liters,
        relief: source.relief + step.relief,
        regret: total,
        trail: Trail { last: step.trail.last, earlier: source.trail.earlier },
      }

      count += Int(total <= max_regret)
    }

    count
  })
}

// Moves each state's last move into a link, so that it has room for another.
pub fn States.link(edit self, edit links: List<Trail>) {
  var count = u32(links.size)
  links.grow_by(@size, Trail {})
  edit room = links[..]
  for edit state in @room[..@size] {
    trail = state.trail
    room[Int(count)] = trail
    state.trail = Trail { earlier: if trail.last == 0 { trail.earlier } else { count } }
    count += u32(trail.last != 0)
  }

  links.truncate(Int(count))
}

// Leaves out any state that uses as much water as another for no more relief. In a tie, the one in
// `kept` stays.
pub fn States.merge(edit self, kept: [State], moved: [State]) {
  @refill(kept.size + moved.size, (edit room) => {
    var a: Size = 0, b: Size = 0, count: Size = 0, most_relief = Int.min_value()
    while a < kept.size and b < moved.size {
      is_kept = if kept[a].liters == moved[b].liters {
        kept[a].relief >= moved[b].relief
      } else {
        kept[a].liters < moved[b].liters
      }

      // Both are stored, and the second either replaces the first or lands in the next place.
      room[count] = kept[a]
      room[count + Int(is_kept)] = moved[b]
      relief = if is_kept { kept[a].relief } else { moved[b].relief }
      count += Int(relief > most_relief)
      most_relief = max(most_relief, relief)
      a += Int(is_kept)
      b += Int(not is_kept)
    }

    rest = if a < kept.size { kept[a..] } else { moved[b..] }
    var first: Size = 0
    while first < rest.size and rest[first].relief <= most_relief { first += 1 }
    room[count..count + rest.size - first].copy_from(rest[first..])
    count + rest.size - first
  })
}

// Counts the states with at most so many liters. It's quickest if only the last few have more.
pub inline fn count_within(states: [State], liters: Int) -> Size {
  var end = states.size
  while end >= 6 {
    var over = 0
    for back in 1..=6 { over += Int(states[end - back].liters > liters) }
    end -= over
    if over < 6 { return end }
  }

  while end > 0 and states[end - 1].liters > liters { end -= 1 }
  end
}
