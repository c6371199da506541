// Lists of the sets of moves that the search still has a use for. Each list rises in both liters
// and relief. These loops are the search's hot ones, and their choices are as good as random, so
// they're written without branches.

// A set of moves, as the number of the last one and the link that has the rest. Number 0 is no
// move, and link 0 is the empty set.
pub data Trail { last: u32 = 0, earlier: u32 = 0 }

// A set of moves, with the liters and relief that they add to the greedy picks. It may be over the
// allowance, since another move can give water back. Its regret is only used to drop it, so a float
// will do, and the limits that it's compared with leave a margin for rounding.
pub data State { liters: Int = 0, relief: Int = 0, regret: F64 = 0.0, trail: Trail = Trail {} }

// Some state in the list has these moves and liters.
pub spec fn has_state(states: [State], trail: Trail, liters: Int) -> Bool {
  any state in states { state.trail == trail and state.liters == liters }
}

pub spec fn are_among(some_states: [State], states: [State]) -> Bool {
  every state in some_states { has_state(states, state.trail, state.liters) }
}

pub spec fn rises(states: [State]) -> Bool {
  every later in 0..states.size {
    every at in 0..later { states[at].liters <= states[later].liters }
  }
}

// The least regret of the moves that are still to come and go one way, and the least for a liter.
pub data Cheapest { each: F64 = 1e30, per_liter: F64 = 1e30 }

// What a state needs if it's to lead to a better answer. Below `min_liters` it has to take more
// water or leave some unused, and above `max_liters` it has to give some back.
pub data Prospects {
  max_regret: F64,
  max_loss: F64,
  min_liters: Int,
  max_liters: Int,
  unused_liter: F64,
  taking: Cheapest,
  giving: Cheapest,
}

pub inline fn smaller(a: F64, b: F64) -> F64 {
  if a < b { a } else { b }
}

inline fn larger(a: F64, b: F64) -> F64 {
  if a > b { a } else { b }
}

// This has room for more states than it holds, so that a loop can store one before it knows
// whether to keep it.
pub type States { room: List<State> = [], pub readonly size: Size = 0 } where size <= room.size

pub fn States.new() -> States { States {} }

pub inline fn States.items(self) -> [State] { @room[..@size] }

// Leaves only the state with no moves.
pub fn States.restart(edit self) {
  claim @size == 1 and @items()[0].trail == Trail {} and @items()[0].liters == 0

  @refill(1, (edit room) => {
    room[0] = State {}
    1
  })
}

pub fn States.copy_of(edit self, other: States) {
  claim identical(@items(), other.items())

  @refill(other.size, (edit room) => {
    room.copy_from(other.items())
    room.size
  })
}

inline fn States.refill(edit self, most: Size, fill: fn(edit [State]) -> Size) {
  if @room.size < most { @room.grow_to(most + 16, State {}) }
  @size = fill(edit @room[..most])
}

pub fn States.keep_promising(edit self, prospects: Prospects) {
  proved require rises(@items())
  claim rises(@items()) and are_among(@items(), (old self).items())

  Prospects { max_regret, max_loss, min_liters, max_liters, unused_liter, taking, giving } =
    prospects
  edit items = @room[..@size]
  var at: Size = 0, kept: Size = 0
  while at < items.size and items[at].liters < min_liters {
    short = F64(min_liters - items[at].liters)
    filling = smaller(short * unused_liter, larger(taking.each, short * taking.per_liter))
    keep_if_within(edit items, at, edit kept, smaller(max_regret, max_loss - filling))
    at += 1
  }

  while at < items.size and items[at].liters <= max_liters {
    keep_if_within(edit items, at, edit kept, max_regret)
    at += 1
  }

  while at < items.size {
    invariant is_sifted(old @room[..old @size], items, at, kept)

    emptying = larger(giving.each, F64(items[at].liters - max_liters) * giving.per_liter)
    keep_if_within(edit items, at, edit kept, smaller(max_regret, max_loss - emptying))
    at += 1
  }

  @size = kept
}

// The first `kept` items are some of those that were before `at`, and the rest are untouched.
spec fn is_sifted(before: [State], items: [State], at: Int, kept: Int) -> Bool {
  0 <= kept <= at <= items.size == before.size
    and identical(items[at..], before[at..])
    and rises(items[..kept])
    and are_among(items[..kept], before[..at])
}

inline fn keep_if_within(edit items: [State], at: Size, edit kept: Size, max_regret: F64) {
  is_kept = items[at].regret <= max_regret
  items.copy_items(at, kept, 1)
  kept += Int(is_kept)
}

pub fn States.keep_within(edit self, max_regret: F64) {
  proved require rises(@items())
  claim rises(@items()) and are_among(@items(), (old self).items())

  edit items = @room[..@size]
  var kept: Size = 0
  for at in 0..items.size { keep_if_within(edit items, at, edit kept, max_regret) }

  @size = kept
}

pub spec fn follows(state: State, source: State, step: State) -> Bool {
  state.liters == source.liters + step.liters
    and state.trail == Trail { last: step.trail.last, earlier: source.trail.earlier }
}

// Fills this with the states that one more move makes from the sources, if they can afford it.
pub fn States.take_step(edit self, sources: States, step: State, max_regret: F64) {
  proved require rises(sources.items())
  claim rises(@items())
  claim every state in @items() {
    any source in sources.items() { follows(state, source, step) }
  }

  @refill(sources.size, (edit room) => {
    var count: Size = 0
    for at, source in sources.items() {
      invariant every i in 0..count {
        any before in 0..at { follows(room[i], sources.items()[before], step) }
      }

      total = source.regret + step.regret
      room[count] = State {
        liters: source.liters + step.liters,
        relief: source.relief + step.relief,
        regret: total,
        trail: Trail { last: step.trail.last, earlier: source.trail.earlier },
      }

      count += Int(total <= max_regret)
    }

    count
  })
}

// The state has the moves that it had before, but they're all in links.
pub spec fn is_relinked(state: State, before: State, links: [Trail], first_new: Int) -> Bool {
  state.liters == before.liters
    and state.trail.last == 0
    and if before.trail.last == 0 {
      state.trail == before.trail
    } else {
      first_new <= state.trail.earlier < links.size
        and links[Int(state.trail.earlier)] == before.trail
    }
}

// Moves each state's last move into a link, so that it has room for another.
pub fn States.link(edit self, edit links: List<Trail>) {
  proved require every state in @items() { state.trail.earlier < links.size }
  claim @size == old @size and (old links).is_prefix_of(links)
  claim every at in old links.size..links.size { links[at].earlier < at }
  claim every at, state in @items() {
    is_relinked(state, (old self).items()[at], links, old links.size)
  }

  var count = u32(links.size)
  links.grow_by(@size, Trail {})
  edit room = links[..]
  for edit state in @room[..@size] {
    trail = state.trail
    room[Int(count)] = trail
    state.trail = Trail { earlier: if trail.last == 0 { trail.earlier } else { count } }
    count += u32(trail.last != 0)
  }

  links.truncate(Int(count))
}

// Leaves out any state that uses as much water as another for no more relief. In a tie, the one in
// `kept` stays.
pub fn States.merge(edit self, kept: [State], moved: [State]) {
  proved require rises(kept) and rises(moved)
  claim rises(@items())
  claim every state in @items() {
    has_state(kept, state.trail, state.liters) or has_state(moved, state.trail, state.liters)
  }

  @refill(kept.size + moved.size, (edit room) => {
    var a: Size = 0, b: Size = 0, count: Size = 0, most_relief = Int.min_value()
    while a < kept.size and b < moved.size {
      invariant count <= a + b and rises(room[..count])
      invariant every i in 0..count {
        (has_state(kept, room[i].trail, room[i].liters)
            or has_state(moved, room[i].trail, room[i].liters))
          and (a >= kept.size or room[i].liters <= kept[a].liters)
          and (b >= moved.size or room[i].liters <= moved[b].liters)
      }

      is_kept = if kept[a].liters == moved[b].liters {
        kept[a].relief >= moved[b].relief
      } else {
        kept[a].liters < moved[b].liters
      }

      // Both are stored, and the second either replaces the first or lands in the next place.
      room[count] = kept[a]
      room[count + Int(is_kept)] = moved[b]
      relief = if is_kept { kept[a].relief } else { moved[b].relief }
      count += Int(relief > most_relief)
      most_relief = max(most_relief, relief)
      a += Int(is_kept)
      b += Int(not is_kept)
    }

    rest = if a < kept.size { kept[a..] } else { moved[b..] }
    var first: Size = 0
    while first < rest.size and rest[first].relief <= most_relief { first += 1 }
    room[count..count + rest.size - first].copy_from(rest[first..])
    count + rest.size - first
  })
}

// Counts the states with at most so many liters. It's quickest if only the last few have more.
pub inline fn count_within(states: [State], liters: Int) -> Size {
  proved require rises(states)
  claim result <= states.size and (result == 0 or states[result - 1].liters <= liters)

  var end = states.size
  while end >= 6 {
    var over = 0
    for back in 1..=6 { over += Int(states[end - back].liters > liters) }
    end -= over
    if over < 6 { return end }
  }

  while end > 0 and states[end - 1].liters > liters { end -= 1 }
  end
}
